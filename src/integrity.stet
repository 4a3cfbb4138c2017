// Checks that a store's keys are unique and that its references lead somewhere.
import xxh
import ./cursors { Cursor, DuplicateKey }
import ./problems { Damaged, Refused }
import ./rows
import ./schemas { Reference, Schema, Table }
import ./trees { Tree }

// Checks one reference of the rows in `children`. Its index is in order of parent, so this goes
// through both sides once.
pub fn check_reference(
  schema: Schema,
  reference: Reference,
  edit children: Cursor,
  edit parents: Cursor,
) {
  children.for_each(rows.whole(reference.index), (entry, _) => {
    parent = rows.parent_of_entry(schema, reference, entry) else return
    if not parents.find(parent) {
      child_name = rows.name_of(schema, entry)
      parent_name = rows.name_of(schema, parent)
      fail Refused { message: "{child_name} refers to {parent_name}, which isn't there" }
    }
  })
}

fn check_references(schema: Schema, edit children: Cursor, edit parents: Cursor) {
  for reference in schema.references {
    check_reference(schema, reference, edit children, edit parents)
  }
}

// Checks just the rows that were inserted since the last save. The tree has to have been flushed.
pub fn check_new_rows(schema: Schema, tree: Tree) {
  var added = tree.unsaved_cursor(), earlier = tree.saved_cursor(), all = tree.cursor()
  for table in schema.tables {
    added.for_each(rows.whole(table.key), (id, _) => {
      if earlier.find(id) { fail DuplicateKey { key: id } }
    })
  }

  check_references(schema, edit added, edit all)
}

// Checks that the rows are under their own keys, and that each index has an entry for each row and
// no others. An index is in another order than the rows, so this compares sums of hashes, which
// takes one pass over each and not a lookup for every row. Returns the number of rows.
fn check_table(table: Table, edit cursor: Cursor) -> Int {
  var count = 0, expected_sums = List.filled(table.indexes.size, u64(0))
  cursor.for_each(rows.whole(table.key), (id, stored) => {
    row = rows.decode(table, stored)
    if rows.id_of(table, row) != id {
      fail Damaged { what: "a row of {table.name} is under the wrong key" }
    }

    for at, index in table.indexes {
      expected_sums[at] +%= xxh.xxh64(rows.entry_of(table, index, row), 0)
    }

    count += 1
  })

  for at, index in table.indexes {
    var sum: u64 = 0
    cursor.for_each(rows.whole(index), (entry, _) => sum +%= xxh.xxh64(entry, 0))
    if sum != expected_sums[at] {
      fail Damaged { what: "the index on {table.name} {table.column_list(index)} is wrong" }
    }
  }

  count
}

// Checks that no row is there twice, and that every reference leads to a row. The references are
// read from the indexes, so those are first compared with the rows. Returns the number of rows in
// each table.
pub fn check_all(schema: Schema, tree: Tree) -> ignorable List<Int> {
  var cursor = tree.cursor(), parents = tree.cursor()
  counts = schema.tables.map(table => check_table(table, edit cursor))
  check_references(schema, edit cursor, edit parents)
  counts
}
