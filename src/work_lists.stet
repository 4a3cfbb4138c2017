// The rows that an extraction has included, kept on disk in two trees. `reasons` says whether a row
// is included and why, and `queue` lists the rows in the order that they were found.
import bytes { Bytes }
import io
import ./cursors { Cursor }
import ./problems { Damaged }
import ./rows { Id }
import ./trees { Tree, Tuning }

// The numbers are positions in the plan's starts, the plan's children and the schema's references.
// The row that a reason names was included earlier, so a chain of reasons always ends at a start.
pub type Reason = start(Size) | child(rule: Size, parent: Id) | parent(reference: Size, child: Id)

pub Reason is Bytes

pub data Found { id: Id, reason: Reason }

pub data Saved {
  size: Size = 0,
  reasons: trees.Saved = trees.Saved {},
  queue: trees.Saved = trees.Saved {},
}

pub type WorkList { pub readonly size: Size, reasons: Tree, queue: Tree }

pub fn open(folder: io.Folder, saved: Saved, tuning: Tuning) -> WorkList {
  WorkList {
    size: saved.size,
    reasons: trees.open(folder, "reasons", saved.reasons, tuning, :undivided),
    queue: trees.open(folder, "queue", saved.queue, tuning, :undivided),
  }
}

pub fn WorkList.save(edit self, folder: io.Folder) -> Saved {
  claim if succeeds {
    Tree.save returned result.reasons and Tree.save returned result.queue
  }

  Saved { size: @size, reasons: @reasons.save(folder), queue: @queue.save(folder) }
}

pub fn remove_unused_runs(folder: io.Folder, saved: Saved) {
  trees.remove_unused_runs(folder, "reasons", saved.reasons)
  trees.remove_unused_runs(folder, "queue", saved.queue)
}

fn unreadable() -> Damaged { Damaged { what: "the list of included rows can't be read" } }

fn WorkList.has(edit self, id: [u8]) -> Bool { @reasons.get(id) is not none }

fn WorkList.id_at(edit self, at: Size) -> Id {
  require at < @size

  @queue.get(u64(at).be_bytes()) else fail unreadable()
}

fn WorkList.push(edit self, folder: io.Folder, each: Found) {
  @reasons.insert(folder, each.id, bytes.encode(each.reason))
  @queue.insert(folder, u64(@size).be_bytes(), each.id)
  @size += 1
}

// Where the row first appears in the list, or the list's size if it doesn't.
pub spec fn place(list: [Found], id: [u8]) -> Int {
  opaque

  claim 0 <= result <= list.size
  claim result == list.size or list[result].id == id
  claim every at in 0..result { list[at].id != id }

  list.find_where(each => each.id == id) else list.size
}

// What the proofs assume of the trees: that the three methods above have so far acted as they would
// on a plain list. A work list only grows, so `list` can be all that it ever holds, of which it now
// has the first `size` rows.
pub spec fn holds(list: [Found]) -> Bool {
  (every WorkList.has(work, id) returned is_listed { is_listed == (place(list, id) < work.size) })
    and (every WorkList.id_at(_, at) returned id { at < list.size and list[at].id == id })
    and (every WorkList.push(work, _, each) returned _ { list.get(work.size - 1) == each })
}

// True if the list went from one size to the other by gaining those of `found` that it lacked.
pub spec fn adds(list: [Found], before: Size, after: Size, found: [Found]) -> Bool {
  before <= after <= list.size
    and (every each in found { place(list, each.id) < after })
    and every at in before..after { found.has(list[at]) and place(list, list[at].id) == at }
}

// Adds the rows that aren't on the list yet. A row keeps the first reason that it's given.
pub fn WorkList.add(edit self, folder: io.Folder, take found: List<Found>) {
  // Each of these rows is then listed. Nothing else is added, and no row is added a second time.
  claim @size >= old @size
  claim every list: List<Found> {
    if succeeds and holds(list) and old @size <= list.size { adds(list, old @size, @size, found) }
  }

  found.sort_by(each => each.id[..])  // Lookups in order of key share their blocks.
  for done, each in found {
    invariant @size >= old @size
    invariant every list: List<Found> {
      if holds(list) and old @size <= list.size { adds(list, old @size, @size, found[..done]) }
    }

    if not @has(each.id) { @push(folder, each) }
  }
}

// Returns those of these rows that aren't on the list.
pub fn WorkList.missing(edit self, take ids: List<Id>) -> Set<Id> {
  claim @size == old @size
  claim every list: List<Found>, id: Id {
    if succeeds and holds(list) { result.has(id) == (ids.has(id) and place(list, id) >= @size) }
  }

  ids.sort()  // Lookups in order of key share their blocks.
  var missing = Set<Id>()
  for done, id in ids {
    invariant every list: List<Found>, each: Id {
      if holds(list) {
        missing.has(each) == (ids[..done].has(each) and place(list, each) >= @size)
      }
    }

    if not @has(id) { missing.add(id) }
  }

  missing
}

// Returns up to `count` rows, beginning with the one at `first`.
pub fn WorkList.batch(edit self, first: Size, count: Size) -> List<Id> {
  require first <= @size

  claim @size == old @size
  claim if succeeds { result.size == min(count, @size - first) }
  claim every list: List<Found> {
    if succeeds and holds(list) {
      every offset, id in result { first + offset < list.size and list[first + offset].id == id }
    }
  }

  List.filled_by(min(count, @size - first), offset => @id_at(first + offset))
}

pub fn WorkList.reason(edit self, id: [u8]) -> Reason? {
  bytes.try_decode<Reason>(try @reasons.get(id)) else fail unreadable()
}

// Visits the reason of each listed row, and fails unless there's just one for each.
pub fn WorkList.for_each_reason<E>(self, visit: fn(Reason) fails E) {
  var cursor = @reasons.cursor(), count = 0
  cursor.for_each_entry((_, stored) => {
    visit(bytes.try_decode<Reason>(stored) else fail unreadable())
    count += 1
  })

  if count != @size { fail unreadable() }
}

// Its keys are the ids of the listed rows. The list has to be as it was last saved.
pub fn WorkList.cursor(self) -> Cursor { @reasons.cursor() }

// Reads all the reasons, to find any damage.
pub fn WorkList.check_reasons(self) {
  @for_each_reason(_ => {})
}

// A finished extraction needs only the reasons.
pub fn WorkList.drop_queue(edit self) { @queue.clear() }
