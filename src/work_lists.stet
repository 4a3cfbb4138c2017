// The rows that an extraction has included, kept on disk in two trees. `reasons` says whether a row
// is included and why, and `queue` lists the rows in the order that they were found.
import bytes { Bytes }
import ./problems { Damaged }
import ./rows { Id }
import ./trees { Tree, Tuning }

// The numbers are positions in the plan's starts, the plan's children and the schema's references.
// The row that a reason names was included earlier, so a chain of reasons always ends at a start.
pub type Reason = start(Size) | child(rule: Size, parent: Id) | parent(reference: Size, child: Id)

pub Reason is Bytes

pub data Found { id: Id, reason: Reason }

pub data Saved {
  size: Size = 0,
  reasons: trees.Saved = trees.Saved {},
  queue: trees.Saved = trees.Saved {},
}

pub type WorkList { pub readonly size: Size, reasons: Tree, queue: Tree }

pub fn open(folder: Path, saved: Saved, tuning: Tuning) -> WorkList {
  WorkList {
    size: saved.size,
    reasons: trees.open(folder, "reasons", saved.reasons, tuning),
    queue: trees.open(folder, "queue", saved.queue, tuning),
  }
}

pub fn WorkList.save(edit self) -> Saved {
  Saved { size: @size, reasons: @reasons.save(), queue: @queue.save() }
}

pub fn remove_unused_runs(folder: Path, saved: Saved) {
  trees.remove_unused_runs(folder, "reasons", saved.reasons)
  trees.remove_unused_runs(folder, "queue", saved.queue)
}

// Adds the rows that aren't on the list yet. A row keeps the first reason that it's given.
pub fn WorkList.add(edit self, take found: List<Found>) {
  found.sort_by(each => each.id[..])  // Lookups in order of key share their blocks.
  for each in found {
    if @reasons.get(each.id) is not none { continue }
    @reasons.insert(each.id, bytes.encode(each.reason))
    @queue.insert(u64(@size).be_bytes(), each.id)
    @size += 1
  }
}

fn unreadable() -> Damaged { Damaged { what: "the list of included rows can't be read" } }

// Returns up to `count` rows, beginning with the one at `first`.
pub fn WorkList.batch(edit self, first: Size, count: Size) -> List<Id> {
  require first <= @size

  List.filled_by(min(count, @size - first), offset => {
    @queue.get(u64(first + offset).be_bytes()) else fail unreadable()
  })
}

pub fn WorkList.reason(edit self, id: [u8]) -> Reason? {
  bytes.try_decode<Reason>(try @reasons.get(id)) else fail unreadable()
}

// Reads all the reasons, to find any damage.
pub fn WorkList.check_reasons(self) {
  var cursor = @reasons.cursor(), count = 0
  cursor.seek([])
  while cursor.has_entry() {
    if bytes.try_decode<Reason>(cursor.value()) is none { fail unreadable() }
    count += 1
    cursor.next()
  }

  if count != @size { fail unreadable() }
}

// A finished extraction needs only the reasons.
pub fn WorkList.drop_queue(edit self) { @queue.clear() }
