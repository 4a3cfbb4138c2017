// Replaces the values in a row's masked columns, just before the row is written to a copy. So the
// real ones reach neither its rows nor the index entries that are made from them.
import scan
import ./integrity
import ./plans { Mask }
import ./problems { Refused }
import ./rows
import ./schemas { Schema }
import ./trees { Tree }
import ./values { Row, Value }

// A column shows its mask's value, unless it has no mask or its real value is null.
pub spec fn shows(masks: [Mask], table: Int, column: Int, real: Value, shown: Value) -> Bool {
  if real is :null or not plans.has_mask(masks, table, column) { return shown == real }
  any mask in masks {
    mask.table == table and mask.column == column and shown == mask.value
  }
}

// `row` is what the masks make of `real`.
pub spec fn is_masked_form(row: [Value], real: [Value], masks: [Mask], table: Int) -> Bool {
  row.size == real.size and every at in 0..row.size { shows(masks, table, at, real[at], row[at]) }
}

// `position` is that of the row's table.
pub fn apply(edit row: Row, masks: [Mask], position: Size) {
  claim is_masked_form(row, old row, masks, position)

  for mask in masks {
    if mask.table == position and row[mask.column] is not :null { row[mask.column] = mask.value }
  }
}

// The mask whose value is written here in the plan would leave a reference leading nowhere.
pub data Dangling { at: scan.Position, message: Text }

// Refuses a mask that's the whole of a reference, and names a row that not even the source has.
pub fn check_source(schema: Schema, masks: [Mask], source: Tree) {
  var cursor = source.cursor()
  for reference in schema.references {
    if reference.index.columns.size > 1 { continue }
    mask = masks.first_where(each => each.redirects(reference)) else continue
    parent = rows.prefix(schema.tables[reference.parent].key, [copy mask.value])
    if not cursor.find(parent) {
      message = "this mask refers to {rows.name_of(schema, parent)}, which isn't in the source"
      fail Dangling { at: mask.written_at, message }
    }
  }
}

// Refuses a mask that has left one of the copy's references leading out of it. The check of the
// whole copy would find that too, but couldn't say which line of the plan to change.
pub fn check_copy(schema: Schema, masks: [Mask], copied: Tree) {
  var children = copied.cursor(), parents = copied.cursor()
  for reference in schema.references {
    mask = masks.first_where(each => each.redirects(reference)) else continue
    integrity.check_reference(schema, reference, edit children, edit parents) catch Refused(e) {
      fail Dangling { at: mask.written_at, message: "with this mask, {e.message}" }
    }
  }
}
