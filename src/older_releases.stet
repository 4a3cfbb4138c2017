// What's done only for files that an older release wrote. To follow how today's files work, skip
// this module, the calls of it, and `Run.read_unsealed`.
//
// Older releases differed in two ways that matter here:
// - Their runs had no seals, so a copy's record of such a source has only its roots' pointers.
// - Their copies kept the key that a cleared reference held, even if that reference had a mask.
import ./catalogs { Catalog, Extraction, Origin }
import ./clearings { FormerParent }
import ./masking
import ./plans { Plan }
import ./rows
import ./runs { Layout }
import ./schemas { Reference, Schema }
import ./trees { Saved, SavedRun, Tree }
import ./values { Row }
import ./work_lists { WorkList }

fn unsealed(run: SavedRun) -> SavedRun {
  SavedRun { ..run, layout: Layout { ..run.layout, root_seal: none } }
}

// True if the record differs from these runs, but only by seals that it lacks. That's so if an
// older release built a copy's source, and this one has rebuilt it by the same loads.
pub fn lacks_only_seals(recorded: Saved, current: Saved) -> Bool {
  // So a record that has all of its seals gets no such allowance.
  claim if result { recorded.runs.any(run => run.layout.root_seal is none) }

  // Even a record that lacks some seals has to agree on every root, and on the seals that it has.
  claim if result {
    current.runs.size == recorded.runs.size and every at, run in recorded.runs {
      current.runs[at].layout.root == run.layout.root
        and (run.layout.root_seal is none or current.runs[at] == run)
    }
  }

  if current.next_number != recorded.next_number or current.runs.size != recorded.runs.size {
    return false
  }

  for at, run in current.runs {
    if recorded.runs[at] != run and recorded.runs[at] != unsealed(run) { return false }
  }

  recorded != current
}

// Returns a copy's catalog with the source's seals added to its record, if they're all that it
// lacks.
pub fn with_seals(catalog: Catalog, source_runs: Saved) -> Catalog? {
  claim if result is some(sealed) {
    sealed.work == catalog.work
      and (sealed.extraction, catalog.extraction) is (some(resumed), some(earlier))
      and resumed.progress == earlier.progress
      and resumed.origin.plan == earlier.origin.plan
      and lacks_only_seals(earlier.origin.source, resumed.origin.source)
      and sealed.schema == catalog.schema
  }

  earlier = try catalog.extraction
  if not lacks_only_seals(earlier.origin.source, source_runs) { return none }
  origin = Origin { ..earlier.origin, source: source_runs }
  Catalog { ..catalog, extraction: Extraction { ..earlier, origin } }
}

type Disagreement {}

// True if the source has each row that a copy has listed, with the values that it has copied. A
// record that lacks seals has only CRCs, which can miss a change, so this makes up for some of
// that.
pub fn rows_agree(
  schema: Schema,
  plan: Plan,
  work: WorkList,
  copy_rows: Tree,
  source_rows: Tree,
) -> Bool {
  var listed = work.cursor(), copied = copy_rows.cursor(), original = source_rows.cursor()
  listed.for_each_entry((id, _) => {
    if not original.find(id) { fail Disagreement {} }
    if not copied.find(id) { return }
    position = rows.table_of_id(schema, id)
    row = rows.decode(schema.tables[position], copied.value())
    real = rows.decode(schema.tables[position], original.value())
    if not could_become(schema, plan, position, real, row) { fail Disagreement {} }
  }) catch Disagreement(_) {
    return false
  }

  true
}

// True if the plan's masks and cuts account for all that differs. `position` is the rows' table's.
fn could_become(schema: Schema, plan: Plan, position: Size, take real: Row, copied: Row) -> Bool {
  cleared = clearings.references_of(schema, plan.cuts, position, real)
    .filter(each => plan.cuts[each.cut].columns.all(at => copied[at] is :null))
  clearings.clear(edit real, plan.cuts, cleared)
  masking.apply(edit real, plan.masks, position)
  real == copied
}

// Withholds a key that an older copy recorded, and that today's copy wouldn't have.
pub fn withhold_masked_key(
  take recorded: FormerParent,
  plan: Plan,
  reference: Reference,
) -> FormerParent {
  if plan.has_mask_on(reference) { :withheld } else { recorded }
}
