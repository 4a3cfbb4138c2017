// Checks that a store's keys are unique and that its references lead somewhere.
import ./cursors { Cursor, DuplicateKey }
import ./problems { Refused }
import ./rows
import ./schemas { Schema }
import ./trees { Tree }

// Checks the references of the rows in `children`. Each index is in order of parent, so this goes
// through both sides once.
fn check_references(schema: Schema, edit children: Cursor, edit parents: Cursor) {
  for reference in schema.references {
    children.for_each(rows.whole(reference.index), (entry, _) => {
      parent = rows.parent_of_entry(schema, reference, entry) else return
      if not parents.find(parent) {
        child_name = rows.name_of(schema, entry)
        parent_name = rows.name_of(schema, parent)
        fail Refused { message: "{child_name} refers to {parent_name}, which isn't there" }
      }
    })
  }
}

// Checks just the rows that were inserted since the last save. The tree has to have been flushed.
pub fn check_new_rows(schema: Schema, tree: Tree) {
  var added = tree.unsaved_cursor(), earlier = tree.saved_cursor(), all = tree.cursor()
  for table in schema.tables {
    added.for_each(rows.whole(table.key), (id, _) => {
      if earlier.find(id) { fail DuplicateKey { key: id } }
    })
  }

  check_references(schema, edit added, edit all)
}
