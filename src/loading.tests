import io
import random
import system { FakeDisk }
import ./model
import ./schemas
import ./trees { Tuning }
import ./values { Row }

with Fs, Disk, FileInfo, FileControl = FakeDisk.new()

const tiny = Tuning { buffer_bytes: 1500, block_bytes: 80 }

fn create_store() { stores.create("store", schemas.parse(model.schema_source)) }

// Loads these rows of the model's tables. Returns the reason if that's refused.
fn refusal_of(tables: [List<Row>]) -> Text? {
  store = stores.open_to_write("store", tiny)
  var sources = List<Source>()
  for at, table in store.schema.tables {
    path: Path = "./{table.name}.csv"
    io.save(path, csv_files.header_line(table) + tables[at].map(csv_files.row_line).join(""))
    sources.push(Source { table, path })
  }

  _ = load(store, sources) catch Refused(refused) { return refused.message }
  none
}

fn row_counts() -> List<Int> {
  store = stores.open_to_read("store")
  integrity.check_all(store.schema, store.rows)
}

test "a reference of two columns needs a row that has both, unless one is null" {
  create_store()
  a_rows: List<Row> = [[:int(1), :null, :null, :int(0)]]
  b_rows: List<Row> = ["x", "y"].map(id => [:text(id), :int(1), :null, :null, :null, :int(0)])
  c_rows: List<Row> = [[:text("x"), :int(1), :int(0)], [:text("y"), :int(2), :int(0)]]
  expect refusal_of([a_rows, b_rows, c_rows]) is none

  cases: List<(Row, Text?)> = [
    ([:text("x"), :int(1)], none),
    ([:text("nowhere"), :null], none),
    ([:null, :int(9)], none),
    ([:text("x"), :int(2)], "b ('z') refers to c ('x', 2), which isn't there"),
    ([:text(""), :int(1)], "b ('z') refers to c ('', 1), which isn't there"),
  ]
  (pair, expected) = cases[each(0..cases.size)]
  leading: Row = [:text("z"), :int(1), :null]
  expect refusal_of([[], [leading + pair + [:int(0)]], []]) == expected
}

// Each load offers most of the rows that aren't there yet, and now and then one that is.
test "a load is refused just when it would repeat a key or leave a reference dangling" (seed: u64) {
  world = model.random_world(seed)
  var rng = random.new(seed), stored: List<List<Row>> = [[], [], []]
  create_store()
  for _ in 0..3 {
    var offered: List<List<Row>> = [[], [], []], after = stored, has_repeat = false
    for at, table_rows in world.tables {
      for row in table_rows {
        is_rare = rng.below(4 * table_rows.size) == 0
        if stored[at].has(row) != is_rare { continue }
        has_repeat = has_repeat or is_rare
        offered[at].push(row)
        after[at].push(row)
      }
    }

    is_valid = not has_repeat and not model.has_dangling_reference(after)
    expect (refusal_of(offered) is none) == is_valid
    if is_valid { stored = after }
    expect row_counts() == stored.map(table_rows => Int(table_rows.size))
  }
}
