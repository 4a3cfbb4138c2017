// Clears the cut references that lead out of a copy. The copy keeps a record of them, in a tree:
//
//   the cut's number in the plan, the row's id  ->  the id of the row that it referred to
//
// So each cut's entries are one range, which the tree can count without reading it. If a column of
// the reference is masked, its entries' values are empty, since the id would give it away.
import io
import ./cursors { Range }
import ./plans { Cut, Plan }
import ./requests { Request }
import ./rows { Id }
import ./schemas { Schema }
import ./trees { Tree }
import ./values { Row, Value }

// A row refers to `parent`, by the reference of the plan's cut that has this number.
pub data CutReference { cut: Size, parent: Id }

// Returns what a row refers to by cut references. `position` is its table's.
pub fn references_of(schema: Schema, cuts: [Cut], position: Size, row: Row) -> List<CutReference> {
  claim every request: Request, id: Id {
    if request.is_for(schema) and request.plan.cuts == cuts and request.has_row(position, id, row) {
      request.are_cut(id, cuts.size, result)
    }
  }

  var found = List<CutReference>()
  for number, cut in cuts {
    invariant every request: Request, id: Id {
      if request.is_for(schema)
          and request.plan.cuts == cuts
          and request.has_row(position, id, row) {
        request.are_cut(id, number, found)
      }
    }

    reference = schema.references[cut.reference]
    if reference.child != position { continue }
    parent = rows.parent_of(schema, reference, row) else continue
    found.push(CutReference { cut: number, parent })
  }

  found
}

pub spec fn clear_column(references: [CutReference], cuts: [Cut], column: Int) -> Bool {
  any each in references {
    cuts.get(each.cut) is some(cut) and any own in cut.columns { own == column }
  }
}

pub fn clear(edit row: Row, cuts: [Cut], references: [CutReference]) {
  claim row.size == old row.size
  claim every at in 0..row.size {
    row[at] == if clear_column(references, cuts, at) { Value.null } else { (old row)[at] }
  }

  for at in 0..row.size {
    if references.any(each => cuts[each.cut].columns.has(at)) { row[at] = :null }
  }
}

fn key_of(cut: Int, id: [u8]) -> List<u8> { concat([u64(cut).be_bytes(), id]) }

// Notes that these references were cleared in this row.
pub fn record(
  edit tree: Tree,
  folder: io.Folder,
  schema: Schema,
  plan: Plan,
  id: Id,
  references: [CutReference],
) {
  // It keeps only what was held by references that have no mask.
  claim before Tree.insert(_, _, _, kept) {
    kept.is_empty() or any each in references {
      kept == each.parent
        and plan.cuts.get(each.cut) is some(cut)
        and schema.references.get(cut.reference) is some(reference)
        and every column in reference.index.columns {
          not plans.has_mask(plan.masks, reference.child, column)
        }
    }
  }

  for each in references {
    has_mask = plan.has_mask_on(schema.references[plan.cuts[each.cut].reference])
    tree.insert(folder, key_of(each.cut, id), if has_mask { [] } else { each.parent })
  }
}

// The row that a cleared reference referred to. Its key is withheld if the reference has a mask.
pub type FormerParent = known(Id) | withheld

// Returns what the record says that this row referred to, if this cut cleared that reference.
pub fn former_parent(edit tree: Tree, cut: Size, id: [u8]) -> FormerParent? {
  kept = try tree.get(key_of(cut, id))
  if kept.is_empty() { :withheld } else { :known(kept) }
}

// Counts the references that were cleared by the cuts from `first` up to, but not including, `end`.
pub fn count(tree: Tree, first: Size, end: Size) -> Int {
  var cursor = tree.cursor()
  cursor.count(Range { low: key_of(first, []), high: key_of(end, []) })
}

// Reads the whole record, to find any damaged block.
pub fn check(tree: Tree) {
  var cursor = tree.cursor()
  cursor.for_each_entry((_, _) => {})
}
