// Reads many keys at once, by a lookup for each or by one scan across them all.
import ./cursors { Cursor, Range }
import ./problems { Damaged }
import ./rows { Id }
import ./schemas { Reference, Schema, Table }
import ./values { Row }

pub type Method = lookups | scan

// A lookup costs about as much as stepping over this many entries.
pub const lookup_cost = 8

// Chooses how to read the entries that begin with these sorted prefixes. They then have to be read
// in order, each once, with nothing else moving the cursor.
fn begin(edit cursor: Cursor, prefixes: [List<u8>]) -> Method {
  if prefixes.size < 2 { return :lookups }
  span = Range { low: prefixes[0], high: rows.starting_with(prefixes[prefixes.size - 1]).high }

  // Counting leaves the cursor where a scan starts.
  if cursor.count(span) <= prefixes.size * lookup_cost { :scan } else { :lookups }
}

fn move_to(edit cursor: Cursor, method: Method, prefix: [u8]) {
  if method is :lookups { cursor.seek(prefix) }
  while cursor.is_below(prefix) { cursor.next() }
}

// Prepares to read the children of each of these sorted parents in turn.
pub fn begin_children(edit cursor: Cursor, reference: Reference, parents: [Id]) -> Method {
  proved require parents.is_sorted()

  begin(edit cursor, parents.map(parent => rows.children_prefix(reference, parent)))
}

// Returns the parent's next child in order of key. `taken` counts those that have been returned.
pub fn read_child(
  edit cursor: Cursor,
  method: Method,
  schema: Schema,
  reference: Reference,
  parent: Id,
  taken: Size,
) -> Id? {
  prefix = rows.children_prefix(reference, parent)
  if taken == 0 { move_to(edit cursor, method, prefix) } else { cursor.next() }
  if not cursor.is_at_prefix(prefix) { return none }
  rows.id_of_entry(schema.tables[reference.child], cursor.key())
}

// Prepares to read each of these rows in turn.
pub fn begin_rows(edit cursor: Cursor, ids: [Id]) -> Method {
  proved require ids.is_sorted()

  begin(edit cursor, ids)
}

// The id came from the store itself, so the row has to be there.
pub fn read_row(edit cursor: Cursor, method: Method, table: Table, id: Id) -> Row {
  move_to(edit cursor, method, id)
  if not cursor.has_entry() or cursor.key() != id {
    fail Damaged { what: "a row of {table.name} is missing" }
  }

  rows.decode(table, cursor.value())
}
