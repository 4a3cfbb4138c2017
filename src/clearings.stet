// Clears the cut references that lead out of a copy.
import ./plans { Cut }
import ./rows { Id }
import ./schemas { Schema }
import ./values { Row }

// A row refers to `parent`, by the reference of the plan's cut that has this number.
pub data CutReference { cut: Size, parent: Id }

// Returns what a row refers to by cut references. `position` is its table's.
pub fn references_of(schema: Schema, cuts: [Cut], position: Size, row: Row) -> List<CutReference> {
  var found = List<CutReference>()
  for number, cut in cuts {
    reference = schema.references[cut.reference]
    if reference.child != position { continue }
    parent = rows.parent_of(schema, reference, row) else continue
    found.push(CutReference { cut: number, parent })
  }

  found
}

pub fn clear(edit row: Row, cuts: [Cut], references: [CutReference]) {
  for reference in references {
    for column in cuts[reference.cut].columns { row[column] = :null }
  }
}
