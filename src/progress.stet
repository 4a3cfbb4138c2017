// How far an extraction has got.
import bytes { Bytes }
import ./batches { Method }
import ./searches { Search }

// The stages that extraction.stet describes. `number` is a position in the plan's starts, and
// `next` is one in the work list.
pub type Stage =
  | starting(number: Size, search: Search?)
  | adding_children(next: Size)
  | adding_parents(next: Size)
  | clearing(next: Size)
  | finished

// Catalogs have that stage under its earlier name.
pub Stage is Bytes { adding_parents as "copying" }

// `lookups` and `scans` count the batches of keys that were read in each way.
pub data Progress { stage: Stage = :starting(0, none), lookups: Size = 0, scans: Size = 0 }

pub fn Progress.count_read(edit self, method: Method) {
  match method {
    :lookups => @lookups += 1
    :scan => @scans += 1
  }
}
