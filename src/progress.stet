// How far an extraction has got.
import ./batches { Method }
import ./searches { Search }

// `number` is a position in the plan's starts, and `next` is one in the work list. Only a plan
// with cuts comes to `clearing`, and its rows aren't written until then.
pub type Stage =
  | starting(number: Size, search: Search?)
  | adding_children(next: Size)
  | copying(next: Size)
  | clearing(next: Size)
  | finished

// `lookups` and `scans` count the batches of keys that were read in each way.
pub data Progress { stage: Stage = :starting(0, none), lookups: Size = 0, scans: Size = 0 }

pub fn Progress.count_read(edit self, method: Method) {
  match method {
    :lookups => @lookups += 1
    :scan => @scans += 1
  }
}
