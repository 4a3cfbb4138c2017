// Reads many keys at once, by a lookup for each or by one scan across them all.
import ./cursors { Cursor, Range }
import ./problems { Damaged }
import ./rows { Id }
import ./schemas { Table }
import ./values { Row }

pub type Method = lookups | scan

// A lookup costs about as much as stepping over this many entries.
pub const lookup_cost = 8

fn choose_method(edit cursor: Cursor, prefixes: [List<u8>]) -> Method {
  if prefixes.size < 2 { return :lookups }
  span = Range { low: prefixes[0], high: rows.starting_with(prefixes[prefixes.size - 1]).high }
  if cursor.count(span) <= prefixes.size * lookup_cost { :scan } else { :lookups }
}

fn read_by<E>(
  method: Method,
  edit cursor: Cursor,
  prefixes: [List<u8>],
  limit: Size?,
  visit: fn(Size, [u8], [u8]) fails E,
) {
  for at, prefix in prefixes {
    if method is :lookups or at == 0 { cursor.seek(prefix) }
    while cursor.is_below(prefix) { cursor.next() }

    var taken = 0
    while taken != limit and cursor.is_at_prefix(prefix) {
      visit(at, cursor.key(), cursor.value())
      taken += 1
      cursor.next()
    }
  }
}

// Visits the first `limit` entries that begin with each prefix, and gives the prefix's position
// with each. The prefixes have to be sorted and different, and have the same number of values.
pub fn read<E>(
  edit cursor: Cursor,
  prefixes: [List<u8>],
  limit: Size?,
  visit: fn(Size, [u8], [u8]) fails E,
) -> Method {
  method = choose_method(edit cursor, prefixes)
  read_by(method, edit cursor, prefixes, limit, visit)
  method
}

// Visits the rows with these sorted ids. They came from the store itself, so all have to be there.
pub fn read_rows<E>(
  edit cursor: Cursor,
  table: Table,
  ids: [Id],
  visit: fn(Id, Row) fails E,
) -> Method {
  var found = 0
  method = read(edit cursor, ids, 1, (at, _, stored) => {
    visit(ids[at], rows.decode(table, stored))
    found += 1
  })

  if found != ids.size { fail Damaged { what: "a row of {table.name} is missing" } }
  method
}
