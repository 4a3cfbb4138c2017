import random
import system { FakeDisk }
import ./model { Link, Place, World }
import ./older_releases
import ./problems { Damaged, Refused }
import ./values { Row }

with Fs, Disk, FileInfo, FileControl = FakeDisk.new()

// Small enough that a few rows make several runs, each with branches.
const tiny = Tuning { buffer_bytes: 1500, block_bytes: 80 }

type BatchSize = Int where 1 <= it <= 6

fn world_of(seed: u64, has_cuts: Bool, has_masks: Bool = false) -> World {
  var world = model.random_world(seed)
  if has_cuts { world = world.with_cuts(seed) }
  if has_masks { world.with_masks(seed) } else { world }
}

fn make_source(world: World) -> Store {
  stores.create("source", schemas.parse(model.schema_source))
  var store = stores.open_to_write("source", tiny)
  for at, table in store.schema.tables {
    for row in world.tables[at] { rows.insert(edit store.rows, store.folder, table, row) }
  }

  store.commit()
  stores.open_to_read("source")
}

fn contents(store: Store) -> List<List<Row>> {
  store.schema.tables.map(table => {
    var cursor = store.rows.cursor(), found = List<Row>()
    cursor.for_each(rows.whole(table.key), (_, stored) => found.push(rows.decode(table, stored)))
    found
  })
}

fn plan_of(world: World, source: Store) -> Plan { plans.parse(world.plan_source(), source.schema) }

fn place_of(world: World, schema: Schema, id: [u8]) -> Place {
  table = rows.table_of(schema, id)
  at = world.tables[table].find_where(row => rows.id_of(schema.tables[table], row) == id)
  (table, at else panic("a reason names a row of the source"))
}

// Checks each step from this row back to a start, and returns true if the row was chosen. The
// model's links are in the order of the schema's references.
fn expect_true_reason(world: World, edit made: Store, id: Id, steps_left: Int) -> Bool {
  expect steps_left > 0 and made.rows.get(id) is not none
  place = place_of(world, made.schema, id)
  reason = made.work.reason(id) else panic("each row has a reason")
  match reason {
    :start(number) => expect world.starting_rows(world.starts[number]).has(place)
    :child(rule, parent) => {
      link = world.limits.keys()[rule]
      expect world.chosen_children(link, place_of(world, made.schema, parent)).has(place)
      expect expect_true_reason(world, edit made, parent, steps_left - 1)
    }
    :parent(reference, child) => {
      expect world.parent(Link.all[reference], place_of(world, made.schema, child)) == place
      expect not world.cuts.has(Link.all[reference])
      _ = expect_true_reason(world, edit made, child, steps_left - 1)
    }
  }

  reason is not :parent(_, _)
}

fn expect_right_record(world: World, edit made: Store) {
  expected = world.cleared()
  for number, link in world.cuts.keys() {
    expect clearings.count(made.cleared, number, number + 1)
      == expected.count((key, _) => key.0 == link)
    for position, table in made.schema.tables {
      for at, row in world.tables[position] {
        parent = clearings.former_parent(edit made.cleared, number, rows.id_of(table, row))
        former = expected.get((link, (position, at)))
        match parent {
          none => expect former is none
          some(:withheld) => expect former is not none and world.has_mask_on(link)
          some(:known(id)) =>
            expect former == place_of(world, made.schema, id) and not world.has_mask_on(link)
        }
      }
    }
  }
}

fn expect_right_copy(world: World) {
  var made = stores.open_to_read("copy")
  expect contents(made) == world.expected_copy()
  expect integrity.check_all(made.schema, made.rows) succeeds
  expect_right_record(world, edit made)
  for at, table_rows in contents(made) {
    for row in table_rows {
      id = rows.id_of(made.schema.tables[at], row)
      _ = expect_true_reason(world, edit made, id, made.work.size)
    }
  }
}

test "a copy has just the rows that the model says" (seed: u64, batch_size: BatchSize) {
  world = world_of(seed, each(false, true), each(false, true))
  source = make_source(world)
  _ = extract(source, plan_of(world, source), "copy", tiny, Pace {
    batch_size,
    checkpoint_rows: 50,
  })

  expect_right_copy(world)
}

test "a copy agrees with its source wherever it's paused, and not with one that lacks its rows" (
  seed: u64,
  batches: u8,
) {
  world = world_of(seed, each(false, true), each(false, true))
  source = make_source(world)
  plan = plan_of(world, source)
  pace = Pace { batch_size: 4, checkpoint_rows: 50, stop_after: 1 + Int(batches) % 30 }
  outcome = extract(source, plan, "copy", tiny, pace)
  made = stores.open_copy("copy", source, plan.text(source.schema), tiny)
  expect older_releases.rows_agree(made.schema, plan, made.work, made.rows, source.rows)

  stores.create("empty", source.schema)
  empty = stores.open_to_read("empty")
  expect older_releases.rows_agree(made.schema, plan, made.work, made.rows, empty.rows)
    == (outcome.rows == 0)
}

test "a mask on a reference is refused just when it would leave one dangling" (
  seed: u64,
  batch_size: BatchSize,
) {
  world = world_of(seed, each(false, true)).with_redirections(seed)
  source = make_source(world)
  plan = plan_of(world, source)
  masking.check_source(source.schema, plan.masks, source.rows)
  pace = Pace { batch_size, checkpoint_rows: 5 }
  if model.has_dangling_reference(world.expected_copy()) {
    expect extract(source, plan, "copy", tiny, pace) fails masking.Dangling { .. }
    expect stores.open_to_read("copy") fails Refused { .. }
  } else {
    _ = extract(source, plan, "copy", tiny, pace)
    expect_right_copy(world)
  }
}

// Pauses an extraction after every batch, to note what its work list has gained. The last batch
// adds nothing. A proof would say nothing if no real run met its conditions, so this checks them.
fn history_of(seed: u64, has_cuts: Bool, has_masks: Bool, batch_size: BatchSize) -> History {
  tested claim if succeeds {
    began_rightly(result, result.request.schema, result.request.plan)
  }

  world = world_of(seed, has_cuts, has_masks)
  source = make_source(world)
  plan = plan_of(world, source)
  var request = Request { schema: source.schema, plan, source: Map() }, list = List<Found>()
  for at, table in source.schema.tables {
    for row in world.tables[at] { request.source[rows.id_of(table, row)] = row }
  }

  pace = Pace { batch_size, checkpoint_rows: 50, stop_after: 1 }
  while extract(source, plan, "copy", tiny, pace).progress.stage is not :finished {
    var paused = stores.open_copy("copy", source, plan.text(source.schema), tiny)
    for id in paused.work.batch(list.size, paused.work.size) {
      list.push(Found { id, reason: paused.work.reason(id) else panic("each row has a reason") })
    }
  }

  History { request, list }
}

test "each run of an extraction is as the proofs assume" (
  seed: u64,
  has_masks: Bool,
  batch_size: BatchSize,
) {
  set_time_limit(120s)
  history = history_of(seed, each(false, true), has_masks, batch_size)
  expect history.list.size == stores.open_to_read("copy").work.size
}

test "pausing after every batch, and changing its size, gives the same rows" (seed: u64) {
  set_time_limit(120s)
  world = world_of(seed, each(false, true), each(false, true))
  source = make_source(world)
  plan = plan_of(world, source)
  var rng = random.new(seed)
  loop {
    pace = Pace { batch_size: 1 + rng.below(8), checkpoint_rows: 50, stop_after: 1 }
    if extract(source, plan, "copy", tiny, pace).progress.stage is :finished { break }
    expect stores.open_to_read("copy") fails Refused { .. }
  }

  expect_right_copy(world)
}

test "a copy with a dangling reference is never finished, whether or not its index shows it" {
  source = make_source(World { tables: [[], [], []], starts: [], limits: Map() })
  plan = plans.parse("start a", source.schema)
  table = source.schema.tables[2]
  stray: Row = [:text("nowhere"), :int(0), :int(0)]
  is_indexed = each(true, false)
  {
    var target = stores.open_copy("copy", source, plan.text(source.schema), tiny)
    if is_indexed {
      rows.insert(edit target.rows, target.folder, table, stray)
    } else {
      target.rows.insert(target.folder, rows.id_of(table, stray), values.encode(stray))
    }

    target.commit()
  }

  pace = Pace { batch_size: 1, checkpoint_rows: 1 }
  if is_indexed {
    expect extract(source, plan, "copy", tiny, pace) fails Refused {
      message: "c ('nowhere', 0) refers to b ('nowhere'), which isn't there",
    }
  } else {
    expect extract(source, plan, "copy", tiny, pace) fails Damaged {
      what: "the index on c (b_id) is wrong",
    }
  }

  expect stores.open_to_read("copy") fails Refused { .. }
}

type CheckpointRows = Int where 1 <= it <= 200

// The most that an extraction can have to look at: a whole table for each start, and then each row
// of the copy as a child, as a parent of children, to copy it, and with cuts, to clear it.
fn most_rows_handled(world: World) -> Int {
  passes = if world.cuts.is_empty() { 3 } else { 4 }
  world.starts.sum(start => world.tables[start.table].size)
    + passes * world.expected_copy().sum(table_rows => table_rows.size)
}

test "whatever the batch size, each checkpoint but the last waits for its rows" (
  seed: u64,
  batch_size: Count,
  checkpoint_rows: CheckpointRows,
) {
  world = world_of(seed, each(false, true))
  source = make_source(world)
  saves_before = Disk.publish.calls.size
  _ = extract(source, plan_of(world, source), "copy", tiny, Pace { batch_size, checkpoint_rows })

  // Each save of a catalog is one `publish`. One begins the copy, and one finishes it.
  saves = Disk.publish.calls.size - saves_before
  expect 2 <= saves <= 2 + most_rows_handled(world) / checkpoint_rows
}

test "rows that a start tests count toward a checkpoint, even if none matches" (seed: u64) {
  world = model.random_world(seed)
  source = make_source(world)
  plan = plans.parse("start c where tag < 0", source.schema)
  saves_before = Disk.publish.calls.size
  _ = extract(source, plan, "copy", tiny, Pace { batch_size: 2, checkpoint_rows: 4 })
  expect Disk.publish.calls.size - saves_before == 2 + world.tables[2].size / 4
}

// Where a doc's large text goes: just in its row, in an index too, or in its key.
table Bulk | lines: Str {
  in_row   | "key (id)"
  in_index | "key (id) index (body)"
  in_key   | "key (body)"
}

type Third = Int where 0 <= it < 3
type DocLoads = List<Third> where 1 <= it.size <= 5

// `position` is the table's in the schema. There's a doc for each of `loads`, in that load.
data Docs { bulk: Bulk, position: Third, loads: DocLoads }

const doc_bytes = 100_000
const chain_size = 12

// Invoice N refers to order N, which refers to invoice N - 1. The first and the last invoices have
// a note of this size.
fn make_chain(docs: Docs, order_load: Third, invoice_load: Third, note_bytes: Size) -> Store {
  var tables: List<Text> = [
    `table orders { id: int prev: int? key (id) reference (prev) to invoices }`,
    `table invoices { id: int o: int note: text key (id) reference (o) to orders }`,
  ]
  tables.insert(docs.position, "table docs \{ id: int body: text {docs.bulk.lines} }")
  stores.create("source", schemas.parse(tables.join("\n")))

  var all = List<(Third, Text, Row)>()
  for n, load in docs.loads {
    all.push((load, "docs", [:int(n), :text("{n}".repeat(doc_bytes))]))
  }

  for n in 0..chain_size {
    note = "n".repeat(if n == 0 or n == chain_size - 1 { note_bytes } else { 0 })
    all.push((order_load, "orders", [:int(n), if n == 0 { :null } else { :int(n - 1) }]))
    all.push((invoice_load, "invoices", [:int(n), :int(n), :text(note)]))
  }

  for number in 0..3 {
    var store = stores.open_to_write("source", Tuning { block_bytes: 150 })
    for (load, table, row) in all {
      if load == number {
        rows.insert(edit store.rows, store.folder, store.table(table), row)
      }
    }

    store.commit()
  }

  stores.open_to_read("source")
}

test "an extraction doesn't go back to large rows in a table that it never reaches" (
  docs: Docs,
  order_load: Third,
  invoice_load: Third,
  note_size: Third,
) {
  set_time_limit(120s)
  source = make_chain(docs, order_load, invoice_load, note_size * 8000)
  written = each(
    "start invoices where id = {chain_size - 1}",
    List.filled_by(chain_size, n => "start invoices where o = {n}\n").join(""),
    "start orders where id = 0 children of orders in invoices (o) children of invoices in orders (prev)",
  )
  plan = plans.parse(written, source.schema)
  reads_before = Disk.read_at.calls.size
  _ = extract(source, plan, "copy", Tuning {}, Pace { batch_size: 5, checkpoint_rows: 1000 })

  // Each block with a doc may be read once, or twice if it has a large note too.
  times = if note_size == 0 { 1 } else { 2 }
  bytes_read = Disk.read_at.calls[reads_before..].sum(call => {
    if call.result is :ok(size) and size >= doc_bytes { size } else { 0 }
  })

  expect bytes_read <= times * io.list("source").sum(entry => entry.stat.size)

  var expected = contents(source)
  expect expected[docs.position].take().map(row => row[1].literal().size)
    == docs.loads.map(_ => doc_bytes + 2)
  expect contents(stores.open_to_read("copy")) == expected
}
