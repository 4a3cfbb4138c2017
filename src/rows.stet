// How rows are laid out in a store's tree, which is divided into spaces (spaces.stet).
//
//   a row:           the table's space, the row's key                      -> the whole row
//   an index entry:  the index's space, the indexed values, the row's key  -> nothing
//
// So the children of a row are next to each other in their reference's index, in order of key. The
// first of these two keys is the row's id.
import io
import ./cursors { Range }
import ./problems { Damaged }
import ./schemas { Index, Reference, Schema, Table }
import ./spaces
import ./trees { Tree }
import ./values { Row, Value }

pub type Id = List<u8>

// Returns what every key of the index begins with, if its first values are these.
pub fn prefix(index: Index, leading: [Value]) -> List<u8> {
  var key = List<u8>()
  key.put_be32(index.space)
  for value in leading { value.encode_to(edit key) }
  key
}

// The keys that consist of `start` and any further values.
pub fn starting_with(start: [u8]) -> Range {
  Range { low: start, high: start + [values.above_all] }
}

pub fn whole(index: Index) -> Range { starting_with(prefix(index, [])) }

// The key that has these columns of the row, in this space.
pub spec fn laid_out(space: u32, row: [Value], columns: [Size]) -> [u8] {
  opaque
  big_endian_bytes(space, spaces.number_bytes)
    + columns.flat_map(at => values.encoded(row.get(at) else :null))
}

// A key depends only on its own columns.
pub proof fn same_values_same_key(space: u32, first: [Value], second: [Value], columns: [Size]) {
  require every at in columns { first.get(at) == second.get(at) }
  decreases columns.size

  claim laid_out(space, first, columns) == laid_out(space, second, columns)

  if not columns.is_empty() {
    same_values_same_key(space, first, second, columns[..columns.size - 1])
  }
}

// The id is that of a row of the table at this position.
pub spec fn is_in(id: [u8], table: Int) -> Bool { id.be32(0) is some(space) and space == table }

// A reference is followed unless a part of it is null. Its columns then hold the parent's key.
pub spec fn refers_to(schema: Schema, reference: Reference, row: [Value], parent: [u8]) -> Bool {
  table = schema.tables.get(reference.parent) else return false
  (every at in reference.index.columns { row.get(at) != Value.null })
    and parent == laid_out(table.key.space, row, reference.index.columns)
}

fn key_of(space: u32, row: [Value], first: [Size], second: [Size] = []) -> List<u8> {
  claim result == laid_out(space, row, first + second)

  var key = List<u8>()
  key.put_be32(space)
  for at in first { row[at].encode_to(edit key) }
  for at in second { row[at].encode_to(edit key) }
  key
}

pub fn id_of(table: Table, row: [Value]) -> Id { key_of(table.key.space, row, table.key.columns) }

pub fn entry_of(table: Table, index: Index, row: [Value]) -> List<u8> {
  key_of(index.space, row, index.columns, table.key.columns)
}

pub fn insert(edit tree: Tree, folder: io.Folder, table: Table, row: [Value]) {
  tree.insert(folder, id_of(table, row), values.encode(row))
  for index in table.indexes { tree.insert(folder, entry_of(table, index, row), []) }
}

pub fn decode(table: Table, stored: [u8]) -> Row {
  if values.decode(stored) is some(row) and row.size == table.columns.size { return row }
  fail Damaged { what: "a row of {table.name} can't be read" }
}

fn unreadable_key() -> Damaged { Damaged { what: "a key can't be read" } }

fn values_in(key: [u8]) -> Row {
  values.decode(key.slice(spaces.number_bytes, key.size) else fail unreadable_key())
    else fail unreadable_key()
}

// Returns the position of the table that an id or an index entry belongs to.
pub fn table_of(schema: Schema, key: [u8]) -> Size {
  space = key.be32(0) else fail unreadable_key()
  if space < schema.tables.size { return space }
  schema.tables.find_where(table => table.indexes.any(index => index.space == space))
    else fail unreadable_key()
}

// Like `table_of`, for what has to be an id.
pub fn table_of_id(schema: Schema, id: [u8]) -> Size {
  claim if succeeds { is_in(id, result) }

  if id.be32(0) is some(space) and space < schema.tables.size { return space }
  fail unreadable_key()
}

// Returns the row that an entry of one of the table's indexes stands for.
pub fn id_of_entry(table: Table, entry: [u8]) -> Id {
  prefix(table.key, values_in(entry).last_items(table.key.columns.size))
}

// Names the row that an id or an index entry stands for, as in `lines (7, 2)`.
pub fn name_of(schema: Schema, key: [u8]) -> Text {
  table = schema.tables[table_of(schema, key)]
  parts = values_in(key).last_items(table.key.columns.size).map(value => value.literal())
  "{table.name} ({parts.join(", ")})"
}

// Returns the row that an entry of the reference's index refers to, if it refers to one.
pub fn parent_of_entry(schema: Schema, reference: Reference, entry: [u8]) -> Id? {
  all = values_in(entry)
  referred = all.first_items(reference.index.columns.size)
  if referred.has(:null) { return none }
  prefix(schema.tables[reference.parent].key, referred)
}

// Returns the row that this one refers to, if it refers to one.
pub fn parent_of(schema: Schema, reference: Reference, row: [Value]) -> Id? {
  require reference.index.columns.all(at => at < row.size)

  // A reference is followed unless a part of it is null.
  claim (result is none) == reference.index.columns.any(at => row[at] is :null)
  claim every parent: Id {
    (result == parent) == refers_to(schema, reference, row, parent)
  }

  if reference.index.columns.any(at => row[at] is :null) { return none }
  key_of(schema.tables[reference.parent].key.space, row, reference.index.columns)
}

// Returns what the entries of a row's children begin with, in the reference's index.
pub fn children_prefix(reference: Reference, parent: [u8]) -> List<u8> {
  prefix(reference.index, []) + parent[spaces.number_bytes..]
}
