// Replaces the values in a row's masked columns, just before the row is written to a copy. So the
// real ones reach neither its rows nor the index entries that are made from them.
import ./plans { Mask }
import ./values { Row }

// `position` is that of the row's table.
pub fn apply(edit row: Row, masks: [Mask], position: Size) {
  for mask in masks {
    if mask.table == position and row[mask.column] is not :null { row[mask.column] = mask.value }
  }
}
