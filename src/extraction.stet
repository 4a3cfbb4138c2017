// Copies a plan's rows, and all that they require, from one store to another.
//
// It goes in three stages, each of which adds to the same work list:
// 1. Find the starting rows.
// 2. Go down the list, and add the children that the plan asks for. They join the end of the list,
//    so they get their turn. When this catches up, the list has all the chosen rows.
// 3. Go down the list again, copy each row, and add the parents that it refers to.
//
// No required parent is listed until stage 2 is over, so none can bring in children. No row is
// listed twice, so each stage ends, even if the references go in circles.
import ./batches { Method }
import ./catalogs { Extraction, Origin }
import ./cursors { Cursor }
import ./integrity
import ./plans { Plan }
import ./progress { Progress, Stage }
import ./rows { Id }
import ./schemas { Schema }
import ./searches { Search }
import ./stores { Store }
import ./trees { Tuning }
import ./values { Row }
import ./work_lists { Found, WorkList }

pub type Count = Int where 1 <= it <= 1 << 56

// `stop_after` is a number of batches. None of these changes which rows are copied.
pub data Pace { batch_size: Count, checkpoint_rows: Count, stop_after: Count? = none }

type Job { schema: read Schema, plan: read Plan, source: Cursor, batch_size: Count }

// Returns the next stage.
fn Job.find_starts(edit self, edit work: WorkList, number: Size, begun: Search?) -> Stage {
  batch = searches.next_batch(edit @source, @schema, @plan.starts[number], begun, @batch_size)
  work.add(batch.matches.map(id => Found { id, reason: :start(number) }))
  if not batch.rest.is_finished() {
    :starting(number, batch.rest)
  } else if number + 1 < @plan.starts.size {
    :starting(number + 1, none)
  } else {
    :adding_children(0)
  }
}

// Groups the ids by table, and sorts each group.
fn by_table(schema: Schema, ids: [Id]) -> Map<Size, List<Id>> {
  claim if succeeds {
    every _, group in result { group.is_sorted() }
  }

  in_order = ids.sorted()
  var groups = Map<Size, List<Id>>()
  for at, id in in_order {
    invariant every _, group in groups {
      group.is_sorted() and every member in group { at > 0 and member <= in_order[at - 1] }
    }

    groups.get_or_insert(rows.table_of_id(schema, id), []).push(id)
  }

  groups
}

// Adds the children that one of the plan's rules chooses for these parents.
fn Job.apply_rule(edit self, edit work: WorkList, number: Size, parents: [Id]) -> Method {
  proved require parents.is_sorted()

  rule = @plan.children[number]
  reference = @schema.references[rule.reference]
  method = batches.begin_children(edit @source, reference, parents)
  var found = List<Found>()
  for parent in parents {
    var taken: Size = 0
    while taken != rule.limit {
      id = batches.read_child(edit @source, method, @schema, reference, parent, taken) else break
      found.push(Found { id, reason: :child(number, parent) })
      taken += 1

      // One parent may have more children than fit in memory.
      if found.size == @batch_size { work.add(found.take()) }
    }
  }

  work.add(found)
  method
}

fn Job.add_children(edit self, edit work: WorkList, edit done: Progress, batch: [Id]) {
  parents_by_table = by_table(@schema, batch)
  for number, rule in @plan.children {
    parents = parents_by_table.get(@schema.references[rule.reference].parent) else continue
    done.count_read(@apply_rule(edit work, number, parents))
  }
}

// Notes the rows that this one refers to. `position` is its table's.
fn find_parents(schema: Schema, position: Size, id: Id, row: Row, edit found: List<Found>) {
  for number, reference in schema.references {
    if reference.child != position { continue }
    parent = rows.parent_of(schema, reference, row) else continue
    found.push(Found { id: parent, reason: :parent(number, id) })
  }
}

fn Job.copy_and_add_parents(edit self, edit target: Store, edit done: Progress, batch: [Id]) {
  var found = List<Found>()
  for position, ids in by_table(@schema, batch) {
    table = @schema.tables[position]
    method = batches.read_rows(edit @source, table, ids, (id, row) => {
      rows.insert(edit target.rows, table, row)
      find_parents(@schema, position, id, row, edit found)
    })

    done.count_read(method)
  }

  target.work.add(found)
}

// Checks the copy by itself, without relying on how it was made.
fn finish(edit target: Store, edit done: Progress) {
  target.rows.flush()
  integrity.check_all(target.schema, target.rows)
  target.work.drop_queue()
  done.stage = :finished
}

// Does one batch of work, and returns about how many rows it looked at.
fn Job.step(edit self, edit target: Store, edit done: Progress) -> Int {
  // Required parents are listed only in the last stage, which adds no children and never goes back.
  claim if old done.stage is :copying(_) | :finished {
    Job.add_children never called and done.stage is :copying(_) | :finished
  } else {
    Job.copy_and_add_parents never called
  }

  // A copy isn't finished until it has passed its check.
  claim if done.stage is :finished and old done.stage is not :finished {
    integrity.check_all returned _
  }

  match done.stage {
    :starting(number, search) => {
      done.stage = @find_starts(edit target.work, number, search)
      @batch_size
    }
    :adding_children(next) => {
      batch = target.work.batch(next, @batch_size)
      size_before = target.work.size
      @add_children(edit target.work, edit done, batch)
      reached = next + batch.size
      done.stage = if reached < target.work.size { :adding_children(reached) } else { :copying(0) }
      batch.size + target.work.size - size_before
    }
    :copying(next) => {
      batch = target.work.batch(next, @batch_size)
      @copy_and_add_parents(edit target, edit done, batch)
      reached = next + batch.size
      done.stage = :copying(reached)
      if reached == target.work.size { finish(edit target, edit done) }
      batch.size
    }
    :finished => 0
  }
}

// Commits the copied rows, the work list and the progress together. This happens only between
// batches, so a resumed run does just what this one would have done next.
fn checkpoint(edit target: Store, origin: Origin, done: Progress) {
  target.extraction = Extraction { origin, progress: done }
  target.commit()
}

pub data Outcome { rows: Size, progress: Progress }

// Begins or resumes the extraction into this folder.
pub fn extract(source: Store, plan: Plan, folder: Path, tuning: Tuning, pace: Pace) -> Outcome {
  var target = stores.open_copy(folder, source, plan.text(source.schema), tuning)
  begun = target.extraction else panic("a copy has an extraction")
  var job = Job {
    schema: source.schema,
    plan,
    source: source.rows.cursor(),
    batch_size: pace.batch_size,
  }

  var done = begun.progress, batch_count = 0, unsaved_rows = 0, is_over = done.stage is :finished
  while not is_over {
    unsaved_rows += job.step(edit target, edit done)
    batch_count += 1
    is_over = done.stage is :finished or batch_count == pace.stop_after
    if is_over or unsaved_rows >= pace.checkpoint_rows {
      checkpoint(edit target, begun.origin, done)
      unsaved_rows = 0
    }
  }

  Outcome { rows: target.work.size, progress: done }
}
