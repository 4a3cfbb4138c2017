// A store keeps all of its tables and indexes in one tree, where each has its own space of keys.
// Every key in that tree begins with the number of its space.
//
// Where two spaces meet, they share a block, so one table's large rows could slow the reading of
// its neighbors. To prevent that, a reader keeps to the space of the key that it last sought. It
// has no entry once it passes the end of that space, so it can do without the others' large ones.
//
// The empty key names no one space, so a reader that seeks to it sees them all. That's how a whole
// tree is walked.

// A space's number is big-endian, so its keys sort together.
pub const number_bytes = 4

// A table's number is its position in the schema, and the indexes' numbers start here.
pub const first_index_number: u32 = 1 << 31

// Only the tree of rows is divided. All the keys of any other tree are in one space.
pub table Division | prefix_bytes: Size {
  undivided        | 0
  by_number        | number_bytes
}

// Returns the part of a key that names its space. A reader that has sought this key sees just the
// keys that begin with that.
pub fn Division.space_of(self, key: [u8]) -> [u8] {
  from key

  key.first_items(@prefix_bytes)
}
