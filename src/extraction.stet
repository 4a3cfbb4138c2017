// Copies a plan's rows, and all that they require, from one store to another.
//
// It goes in three stages, each of which adds to the same work list:
// 1. Find the starting rows.
// 2. Go down the list, and add the children that the plan asks for. They join the end of the list,
//    so they get their turn. When this catches up, the list has all the chosen rows.
// 3. Go down the list again, copy each row, and add the parents that it refers to.
//
// No required parent is listed until stage 2 is over, so none can bring in children. No row is
// listed twice, so each stage ends, even if the references go in circles.
import ./batches
import ./cursors { Cursor }
import ./integrity
import ./plans { Plan }
import ./progress { Progress }
import ./rows { Id }
import ./schemas { Schema }
import ./searches { Search }
import ./stores { Store }
import ./work_lists { Found }

pub type Count = Int where 1 <= it <= 1 << 56

pub data Pace { batch_size: Count }

type Job { schema: read Schema, plan: read Plan, source: Cursor, batch_size: Count }

fn Job.find_starts(
  edit self,
  edit target: Store,
  edit done: Progress,
  number: Size,
  begun: Search?,
) {
  start = @plan.starts[number]
  table = @schema.tables[start.table]
  var search = begun else searches.choose(edit @source, table, start.conditions)
  matches = search.advance(edit @source, table, start.conditions, @batch_size)
  target.work.add(matches.map(id => Found { id, reason: :start(number) }))
  done.stage = if not search.is_finished() {
    :starting(number, search)
  } else if number + 1 < @plan.starts.size {
    :starting(number + 1, none)
  } else {
    :adding_children(0)
  }
}

// Groups the ids by table, and sorts each group.
fn by_table(schema: Schema, ids: [Id]) -> Map<Size, List<Id>> {
  ids.sorted().group_by(id => rows.table_of(schema, id))
}

fn Job.add_children(edit self, edit target: Store, edit done: Progress, batch: [Id]) {
  parents_by_table = by_table(@schema, batch)
  for number, rule in @plan.children {
    reference = @schema.references[rule.reference]
    parents = parents_by_table.get(reference.parent) else continue
    prefixes = parents.map(parent => rows.children_prefix(reference, parent))
    var found = List<Found>()
    method = batches.read(edit @source, prefixes, rule.limit, (at, entry, _) => {
      id = rows.id_of_entry(@schema.tables[reference.child], entry)
      found.push(Found { id, reason: :child(number, parents[at]) })

      // One parent may have more children than fit in memory.
      if found.size == @batch_size { target.work.add(found.take()) }
    })

    target.work.add(found)
    done.count_read(method)
  }
}

fn Job.copy_and_add_parents(edit self, edit target: Store, edit done: Progress, batch: [Id]) {
  var found = List<Found>()
  for position, ids in by_table(@schema, batch) {
    table = @schema.tables[position]
    method = batches.read_rows(edit @source, table, ids, (id, row) => {
      rows.insert(edit target.rows, table, row)
      for number, reference in @schema.references {
        if reference.child != position { continue }
        parent = rows.parent_of(@schema, reference, row) else continue
        found.push(Found { id: parent, reason: :parent(number, id) })
      }
    })

    done.count_read(method)
  }

  target.work.add(found)
}

// Checks the copy by itself, without relying on how it was made.
fn finish(edit target: Store, edit done: Progress) {
  target.rows.flush()
  integrity.check_keys_and_references(target.schema, target.rows)
  target.work.drop_queue()
  done.stage = :finished
}

// Does one batch of work.
fn Job.step(edit self, edit target: Store, edit done: Progress) {
  match done.stage {
    :starting(number, search) => @find_starts(edit target, edit done, number, search)
    :adding_children(next) => {
      batch = target.work.batch(next, @batch_size)
      @add_children(edit target, edit done, batch)
      reached = next + batch.size
      done.stage = if reached < target.work.size { :adding_children(reached) } else { :copying(0) }
    }
    :copying(next) => {
      batch = target.work.batch(next, @batch_size)
      @copy_and_add_parents(edit target, edit done, batch)
      reached = next + batch.size
      done.stage = :copying(reached)
      if reached == target.work.size { finish(edit target, edit done) }
    }
    :finished => {}
  }
}

pub fn extract(source: Store, plan: Plan, edit target: Store, pace: Pace) -> Progress {
  var job = Job {
    schema: source.schema,
    plan,
    source: source.rows.cursor(),
    batch_size: pace.batch_size,
  }

  var done = Progress {}
  while done.stage is not :finished { job.step(edit target, edit done) }
  target.commit()
  done
}
