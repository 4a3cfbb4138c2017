// Copies a plan's rows, and all that they require, from one store to another.
//
// It goes in up to four stages, which share one work list:
// 1. Starting: list the starting rows.
// 2. Adding children: go down the list, and add the children that the plan asks for. They join the
//    end of the list, so they get their turn. When this catches up, it has all the chosen rows.
// 3. Adding parents: go down the list again, and add the parents that each row requires. If the
//    plan has no cuts, copy each row too, and that's the end.
// 4. Clearing, only if the plan has cuts: go down the list once more, clear the cut references that
//    lead out of it, and copy each row.
//
// No required parent is listed until stage 2 is over, so none can bring in children. No row is
// listed twice, so each stage ends, even if the references go in circles.
//
// A cut reference adds no parent, and whether it keeps its value isn't known until the list is
// complete. A row can't change once it's written, which is why cuts put off the copying.
//
// Masks come last, as a row is copied, so they change nothing that's listed or cleared.
//
// histories.stet defines the words that the claims use. `stet doc src/extraction.stet --code`
// prints this file without them.
import io
import ./batches { Method }
import ./catalogs { Extraction, Origin }
import ./clearings
import ./cursors { Cursor }
import ./histories { History, copied_count }
import ./integrity
import ./masking
import ./plans { Mask, Plan }
import ./progress { Progress, Stage }
import ./requests { Request }
import ./rows { Id }
import ./schemas { Schema }
import ./searches { Search }
import ./stores { Store }
import ./trees { Tree, Tuning }
import ./values { Row }
import ./work_lists { Found, WorkList }

pub type Count = Int where 1 <= it <= 1 << 56

// `stop_after` is a number of batches. None of these changes which rows are copied.
pub data Pace { batch_size: Count, checkpoint_rows: Count, stop_after: Count? = none }

type Job { schema: read Schema, plan: read Plan, source: Cursor, batch_size: Count }

fn Job.has_cuts(self) -> Bool { not @plan.cuts.is_empty() }

// The history is of this job's schema and plan, and agrees with all that has been read and listed.
// The claims below hold of every such history.
spec fn Job.fits(self, history: History) -> Bool {
  history.request.is_for(@schema) and identical(history.request.plan, @plan) and history.is_real()
}

// Returns the next stage, and how many rows it tested.
fn Job.find_starts(
  edit self,
  edit work: WorkList,
  folder: io.Folder,
  number: Size,
  begun: Search?,
) -> (Stage, Size) {
  spec size = old work.size
  claim if succeeds { result.0 is :starting(_, _) | :adding_children(_) }
  claim every history: History {
    if succeeds and @fits(history) and history.is_right_at(:starting(number, begun), size) {
      history.is_right_at(result.0, work.size)
    }
  }

  batch = searches.next_batch(edit @source, @schema, @plan.starts[number], begun, @batch_size)
  found = batch.matches.map(id => Found { id, reason: :start(number) })
  work.add(folder, found)
  prove every history: History {
    if @fits(history) and history.is_right_at(:starting(number, begun), size) {
      history.is_right_at(:starting(number, batch.rest), work.size)
    }
  } by {
    histories.search_goes_on(history, number, begun, batch.rest, size, work.size)
  }

  next: Stage = if not batch.rest.is_finished() {
    :starting(number, batch.rest)
  } else if number + 1 < @plan.starts.size {
    :starting(number + 1, none)
  } else {
    :adding_children(0)
  }

  (next, batch.tested_count)
}

spec fn are_grouped(ids: [Id], groups: Map<Size, List<Id>>) -> Bool {
  groups.entry_list().sum(entry => entry.value.size) == ids.size
    and (every position, group in groups {
      group.is_sorted() and every id in group { ids.has(id) and rows.is_in(id, position) }
    })
    and every id in ids {
      id.be32(0) is some(space) and groups.get(space) is some(group) and group.has(id)
    }
}

// Groups the ids by table, and sorts each group.
fn by_table(schema: Schema, ids: [Id]) -> Map<Size, List<Id>> {
  claim if succeeds { are_grouped(ids, result) }

  in_order = ids.sorted()
  var groups = Map<Size, List<Id>>()
  for at, id in in_order {
    invariant are_grouped(in_order[..at], groups)
    invariant every _, group in groups {
      every member in group { at > 0 and member <= in_order[at - 1] }
    }

    groups.get_or_insert(rows.table_of_id(schema, id), []).push(id)
  }

  groups
}

// Adds the children that one of the plan's rules chooses for these parents.
fn Job.apply_rule(
  edit self,
  edit work: WorkList,
  folder: io.Folder,
  number: Size,
  parents: [Id],
) -> Method {
  spec size = old work.size
  proved require parents.is_sorted()

  claim every history: History {
    if succeeds and @fits(history) and history.suit_rule(number, parents, size) {
      history.grew(size, work.size, false)
        and history.finds_children(number, parents, work.size, [])
    }
  }

  // It holds no more than a batch of children in memory.
  claim before WorkList.add(_, _, children) { children.size <= old @batch_size }

  rule = @plan.children[number]
  reference = @schema.references[rule.reference]
  method = batches.begin_children(edit @source, reference, parents)
  var found = List<Found>()
  for at, parent in parents {
    invariant every history: History {
      if @fits(history) and history.suit_rule(number, parents, size) {
        history.is_adding(size, work.size, found, false)
          and history.finds_children(number, parents[..at], work.size, found)
      }
    }

    var taken: Size = 0
    while taken != rule.limit {
      invariant taken <= (rule.limit else taken)
      invariant every history: History {
        if @fits(history) and history.suit_rule(number, parents, size) {
          history.is_adding(size, work.size, found, false)
            and history.finds_children(number, parents[..at], work.size, found)
            and history.finds_first(
              history.request.children(reference, parent),
              taken,
              work.size,
              found,
            )
        }
      }

      id = batches.read_child(edit @source, method, @schema, reference, parent, taken) else break
      found.push(Found { id, reason: :child(number, parent) })
      taken += 1

      // One parent may have more children than fit in memory.
      if found.size == @batch_size { work.add(folder, found.take()) }
    }
  }

  work.add(folder, found)
  method
}

// Does a batch of stage 2.
fn Job.add_children(
  edit self,
  edit work: WorkList,
  folder: io.Folder,
  edit done: Progress,
  batch: [Id],
) {
  spec size = old work.size
  claim every history: History {
    if succeeds and @fits(history) and history.are_chosen(batch, size) {
      history.grew(size, work.size, false)
        and history.lists_children(@plan.children.size, batch, work.size)
    }
  }

  parents_by_table = by_table(@schema, batch)
  for number, rule in @plan.children {
    invariant every history: History {
      if @fits(history) and history.are_chosen(batch, size) {
        history.grew(size, work.size, false) and history.lists_children(number, batch, work.size)
      }
    }

    parents = parents_by_table.get(@schema.references[rule.reference].parent) else continue
    done.count_read(@apply_rule(edit work, folder, number, parents))
  }
}

// Returns the rows that this one requires. `position` is its table's.
fn parents_of(schema: Schema, plan: Plan, position: Size, id: Id, row: Row) -> List<Found> {
  claim every request: Request {
    if request.is_for(schema)
        and identical(request.plan, plan)
        and request.has_row(position, id, row) {
      request.are_required_by([id], schema.references.size, result)
    }
  }

  var found = List<Found>()
  for number, reference in schema.references {
    if reference.child != position or plan.is_cut(number) { continue }
    parent = rows.parent_of(schema, reference, row) else continue
    found.push(Found { id: parent, reason: :parent(number, id) })
  }

  found
}

// Returns the parents that these rows of one table require. If the plan has no cuts, it copies the
// rows too, which saves reading them again.
fn Job.find_parents_and_maybe_copy(
  edit self,
  edit tree: Tree,
  folder: io.Folder,
  edit done: Progress,
  position: Size,
  ids: [Id],
) -> List<Found> {
  proved require ids.is_sorted(), every id in ids { rows.is_in(id, position) }

  claim if succeeds {
    rows.insert.calls.size == if @has_cuts() { 0 } else { ids.size }
  }

  claim every history: History {
    if succeeds and @fits(history) {
      history.request.are_required_by(ids, @schema.references.size, result)
        and (@has_cuts() or history.request.were_written(ids))
    }
  }

  table = @schema.tables[position]
  method = batches.begin_rows(edit @source, ids)
  var found = List<Found>()
  for at, id in ids {
    invariant rows.insert.calls.size == if @has_cuts() { 0 } else { at }
    invariant every history: History {
      if @fits(history) {
        history.request.are_required_by(ids[..at], @schema.references.size, found)
          and (@has_cuts() or history.request.were_written(ids[..at]))
      }
    }

    var row = batches.read_row(edit @source, method, table, id)
    found.append(parents_of(@schema, @plan, position, id, row))
    if @has_cuts() { continue }
    masking.apply(edit row, @plan.masks, position)
    rows.insert(edit tree, folder, table, row)
  }

  done.count_read(method)
  found
}

// Does a batch of stage 3.
fn Job.add_parents_and_maybe_copy(edit self, edit target: Store, edit done: Progress, batch: [Id]) {
  spec size = old target.work.size
  claim if succeeds {
    rows.insert.calls.size == if @has_cuts() { 0 } else { batch.size }
  }

  claim every history: History {
    if succeeds and @fits(history) { @has_cuts() or history.request.were_written(batch) }
  }

  claim every history: History {
    if succeeds and @fits(history) and history.are_listed(batch, size) {
      history.grew(size, target.work.size, true) and history.lists_parents(batch, target.work.size)
    }
  }

  var found = List<Found>()
  groups = by_table(@schema, batch)
  spec var handled = List<Id>()
  for position, ids in groups {
    invariant every id in handled { batch.has(id) }
    invariant if @has_cuts() {
      rows.insert.calls.size == 0
    } else {
      rows.insert.calls.size + _rest.entry_list().sum(entry => entry.value.size) == batch.size
    }

    invariant every each, group in groups {
      _rest.has(each) or every id in group { handled.has(id) }
    }

    invariant every history: History {
      if @fits(history) {
        history.request.are_required_by(handled, @schema.references.size, found)
          and (@has_cuts() or history.request.were_written(handled))
      }
    }

    found.append(
      @find_parents_and_maybe_copy(edit target.rows, target.folder, edit done, position, ids)
    )
    spec handled += ids
  }

  spec parents = found
  target.work.add(target.folder, found)
  prove every id in batch { handled.has(id) }
  prove every history: History {
    if @fits(history) and history.are_listed(batch, size) {
      history.grew(size, target.work.size, true) and history.lists_parents(batch, target.work.size)
    }
  } by {
    histories.parents_are_listed(history, batch, handled, parents, size, target.work.size)
  }
}

// Returns the rows that aren't listed, of those that these rows of one table refer to by a cut.
fn Job.missing_parents(edit self, edit work: WorkList, position: Size, ids: [Id]) -> Set<Id> {
  proved require ids.is_sorted(), every id in ids { rows.is_in(id, position) }

  claim work.size == old work.size
  claim every history: History {
    if succeeds and @fits(history) and work.size <= history.list.size {
      history.are_missing(ids, result, work.size)
    }
  }

  if @plan.cuts.all(cut => @schema.references[cut.reference].child != position) { return Set() }

  method = batches.begin_rows(edit @source, ids)
  var parents = List<Id>()
  for at, id in ids {
    invariant every history: History, number: Size, parent: Id {
      every child in ids[..at] {
        if @fits(history) and history.request.refers_by_cut(number, child, parent) {
          parents.has(parent)
        }
      }
    }

    row = batches.read_row(edit @source, method, @schema.tables[position], id)
    references = clearings.references_of(@schema, @plan.cuts, position, row)
    parents.append(references.map(each => copy each.parent))
  }

  work.missing(parents)
}

// Copies these rows of one table, without their references to missing rows. It reads them twice,
// since a batch of wide rows may not fit in memory.
fn Job.clear_and_copy_rows(edit self, edit target: Store, position: Size, ids: [Id]) {
  proved require ids.is_sorted(), every id in ids { rows.is_in(id, position) }

  spec size = old target.work.size
  claim target.work.size == size
  claim if succeeds { rows.insert.calls.size == ids.size }
  claim every history: History {
    if succeeds and @fits(history) and size <= history.list.size {
      every id in ids { history.was_cleared(id, size) }
    }
  }

  table = @schema.tables[position]
  missing = @missing_parents(edit target.work, position, ids)
  method = batches.begin_rows(edit @source, ids)
  for at, id in ids {
    invariant rows.insert.calls.size == at
    invariant every history: History {
      if @fits(history) and size <= history.list.size {
        every earlier in ids[..at] { history.was_cleared(earlier, size) }
      }
    }

    var row = batches.read_row(edit @source, method, table, id)
    references = clearings.references_of(@schema, @plan.cuts, position, row)
    cleared = references.filter(each => missing.has(each.parent))
    spec stored = row
    clearings.clear(edit row, @plan.cuts, cleared)
    spec unmasked = row
    masking.apply(edit row, @plan.masks, position)
    prove every history: History {
      if @fits(history) and size <= history.list.size {
        history.are_cleared(id, cleared, size) and history.is_copy_of(id, row, size)
      }
    } by {
      prove history.are_cleared(id, cleared, size)
      histories.row_was_cleared(history, id, position, stored, unmasked, row, cleared, size)
    }

    rows.insert(edit target.rows, target.folder, table, row)
    clearings.record(edit target.cleared, target.folder, @schema, @plan, id, cleared)
  }
}

// Does a batch of stage 4.
fn Job.clear_and_copy(edit self, edit target: Store, batch: [Id]) {
  spec size = old target.work.size
  claim target.work.size == size
  claim if succeeds { rows.insert.calls.size == batch.size }
  claim every history: History {
    if succeeds and @fits(history) and size <= history.list.size {
      every id in batch { history.was_cleared(id, size) }
    }
  }

  groups = by_table(@schema, batch)
  for position, ids in groups {
    invariant rows.insert.calls.size + _rest.entry_list().sum(entry => entry.value.size)
      == batch.size
    invariant every history: History {
      if @fits(history) and size <= history.list.size {
        every each, group in groups {
          _rest.has(each) or every id in group { history.was_cleared(id, size) }
        }
      }
    }

    @clear_and_copy_rows(edit target, position, ids)
  }
}

// Checks the copy by itself, without relying on how it was made.
fn finish(edit target: Store, edit done: Progress, masks: [Mask]) {
  claim target.work.size == old target.work.size
  claim if succeeds { done.stage is :finished and integrity.check_all returned _ }
  claim if fails { done.stage == old done.stage }

  target.rows.flush(target.folder)
  masking.check_copy(target.schema, masks, target.rows)
  integrity.check_all(target.schema, target.rows)
  target.work.drop_queue()
  done.stage = :finished
}

// Does one batch of work, and returns about how many rows it looked at.
fn Job.step(edit self, edit target: Store, edit done: Progress) -> Int {
  // Whatever the batch size, a list that's right for its stage is still right after a step.
  claim every history: History {
    if succeeds and @fits(history) and history.is_right_at(old done.stage, old target.work.size) {
      history.is_right_at(done.stage, target.work.size)
    }
  }

  // It writes just the rows of the list that it passes.
  claim every history: History {
    if succeeds and @fits(history) and history.is_right_at(old done.stage, old target.work.size) {
      history.wrote(
        copied_count(@plan, old done.stage, old target.work.size),
        copied_count(@plan, done.stage, target.work.size),
        target.work.size,
      )
    }
  }

  // Required parents aren't listed before stage 3. From then on it adds no children, and never goes
  // back to doing so.
  claim if old done.stage is :adding_parents(_) | :clearing(_) | :finished {
    Job.add_children never called and done.stage is :adding_parents(_) | :clearing(_) | :finished
  } else {
    Job.add_parents_and_maybe_copy never called
  }

  // No row is listed once clearing has begun, so none can arrive after a reference to it is
  // cleared.
  claim if old done.stage is :clearing(_) | :finished {
    target.work.size == old target.work.size and done.stage is :clearing(_) | :finished
  }

  // A copy isn't finished until it has passed its check.
  claim if done.stage is :finished and old done.stage is not :finished {
    integrity.check_all returned _
  }

  match done.stage {
    :starting(number, search) => {
      (next, tested_count) = @find_starts(edit target.work, target.folder, number, search)
      done.stage = next
      max(tested_count, 1)  // A search that has no rows to test is work too.
    }
    :adding_children(next) => {
      batch = target.work.batch(next, @batch_size)
      size_before = target.work.size
      @add_children(edit target.work, target.folder, edit done, batch)
      reached = next + batch.size
      done.stage = if reached < target.work.size {
        :adding_children(reached)
      } else {
        :adding_parents(0)
      }

      prove every history: History {
        if @fits(history) and history.is_right_at(:adding_children(next), size_before) {
          history.is_right_at(done.stage, target.work.size)
        }
      } by {
        histories.children_were_added(history, next, batch, size_before, target.work.size)
      }

      batch.size + target.work.size - size_before
    }
    :adding_parents(next) => {
      batch = target.work.batch(next, @batch_size)
      @add_parents_and_maybe_copy(edit target, edit done, batch)
      reached = next + batch.size
      done.stage = :adding_parents(reached)
      if reached == target.work.size {
        if @has_cuts() {
          done.stage = :clearing(0)
        } else {
          finish(edit target, edit done, @plan.masks)
        }
      }

      prove every history: History {
        if @fits(history) and history.is_right_at(:adding_parents(next), old target.work.size) {
          history.is_right_at(done.stage, target.work.size)
        }
      } by {
        histories.parents_were_added(history, next, batch, old target.work.size, target.work.size)
      }

      batch.size
    }
    :clearing(next) => {
      batch = target.work.batch(next, @batch_size)
      @clear_and_copy(edit target, batch)
      reached = next + batch.size
      done.stage = :clearing(reached)
      if reached == target.work.size { finish(edit target, edit done, @plan.masks) }
      batch.size
    }
    :finished => 0
  }
}

// Commits the copied rows, the work list and the progress together. This happens only between
// batches, so a resumed run does just what this one would have done next.
fn checkpoint(edit target: Store, origin: Origin, done: Progress) {
  claim target.work.size == old target.work.size

  target.extraction = Extraction { origin, progress: done }
  target.commit()
}

pub data Outcome { rows: Size, cleared: Int, progress: Progress }

spec fn is_right(history: History, store: Store) -> Bool {
  store.extraction is some(extraction)
    and history.is_right_at(extraction.progress.stage, store.work.size)
}

// The history agrees with this whole run, and the copy was right when it was opened.
spec fn began_rightly(history: History, schema: Schema, plan: Plan) -> Bool {
  history.request.is_for(schema)
    and identical(history.request.plan, plan)
    and history.is_real()
    and every stores.open_copy(_, _, _, _) returned opened { is_right(history, opened) }
}

spec fn rows_copied(plan: Plan, store: Store) -> Size {
  extraction = store.extraction else return 0
  copied_count(plan, extraction.progress.stage, store.work.size)
}

// Earlier runs had copied this many rows.
spec fn began_after(plan: Plan, count: Size) -> Bool {
  every stores.open_copy(_, _, _, _) returned opened { rows_copied(plan, opened) == count }
}

// Begins or resumes the extraction into this folder.
pub fn extract(source: Store, plan: Plan, folder: Path, tuning: Tuning, pace: Pace) -> Outcome {
  // If the copy is right when it's opened, so is all that's committed, wherever this run stops.
  claim before Store.commit(saved) {
    every history: History {
      if began_rightly(history, source.schema, plan) { is_right(history, saved) }
    }
  }

  // Each commit has this run's share of the rows: those that the list has passed since it began.
  claim before Store.commit(saved) {
    every history: History, first: Size {
      if began_rightly(history, source.schema, plan) and began_after(plan, first) {
        history.wrote(first, rows_copied(plan, saved), saved.work.size)
      }
    }
  }

  // What it reports is right too, and no step is left uncommitted.
  claim if succeeds {
    after Job.step(_, _, _) returned _ { Store.commit returned _ }
  }

  claim every history: History {
    if succeeds and began_rightly(history, source.schema, plan) {
      history.is_right_at(result.progress.stage, result.rows)
    }
  }

  var target = stores.open_copy(folder, source, plan.text(source.schema), tuning)
  begun = target.extraction else panic("a copy has an extraction")
  var job = Job {
    schema: source.schema,
    plan,
    source: source.rows.cursor(),
    batch_size: pace.batch_size,
  }

  var done = begun.progress, batch_count = 0, unsaved_rows = 0, is_over = done.stage is :finished
  while not is_over {
    invariant every history: History {
      if began_rightly(history, source.schema, plan) {
        history.is_right_at(done.stage, target.work.size)
      }
    }

    invariant every history: History, first: Size {
      if began_rightly(history, source.schema, plan) and began_after(plan, first) {
        history.wrote(first, copied_count(plan, done.stage, target.work.size), target.work.size)
      }
    }

    unsaved_rows += job.step(edit target, edit done)
    batch_count += 1
    is_over = done.stage is :finished or batch_count == pace.stop_after
    if is_over or unsaved_rows >= pace.checkpoint_rows {
      checkpoint(edit target, begun.origin, done)
      unsaved_rows = 0
    }
  }

  cleared = clearings.count(target.cleared, 0, plan.cuts.size)
  Outcome { rows: target.work.size, cleared, progress: done }
}
