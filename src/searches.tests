import system { FakeDisk }
import ./conditions { Comparison }
import ./plans
import ./trees { Tree, Tuning }
import ./value_lists { ValueList }

with Fs, Disk, FileInfo, FileControl = FakeDisk.new()

const schema_source =
  `table t { a: int b: text c: int? d: text? key (a, b) index (c, d) index (d) }`

// Rows in order of key, with few different values, and with nulls in the optional columns.
fn sample_rows() -> List<Row> {
  var all = List<Row>()
  for n in 0..48 {
    c: Value = if n % 4 == 3 { :null } else { :int(n % 4 - 1) }
    d: Value = if n % 5 == 4 { :null } else { :text("a".repeat(n % 5)) }
    all.push([:int(n / 3 - 1), :text("a".repeat(n % 3)), c, d])
  }

  all
}

fn tree_of(table: Table) -> Tree {
  rows.filled_tree("t", Tuning { block_bytes: 100 }, (edit tree, folder) => {
    for row in sample_rows() { rows.insert(edit tree, folder, table, row) }
  })
}

type Small = Int where 0 <= it < 4

type Draw =
  | is_null(Small)
  | is_not_null(Small)
  | compare(Small, Comparison, Small)
  | fix(Small, Small)
  | one_of(Small, Small, List<Small>)

type Draws = List<Draw> where it.size <= 4

fn sample_value(column: Small, n: Small) -> Value {
  if column % 2 == 0 { :int(n - 1) } else { :text("a".repeat(n)) }
}

fn Draw.condition(self) -> Condition {
  match self {
    :is_null(column) => Condition { column, test: :is_null }
    :is_not_null(column) => Condition { column, test: :is_not_null }
    :fix(column, n) => Draw.compare(column, :equal, n).condition()
    :compare(column, comparison, n) => Condition {
      column,
      test: :compare(comparison, sample_value(column, n)),
    }
    :one_of(column, first, others) => {
      listed = (others + [first]).map(n => sample_value(column, n))
      Condition { column, test: :one_of(ValueList(listed)) }
    }
  }
}

test "every way of searching finds just the matching rows" (draws: Draws, extra: Small) {
  table = schemas.parse(schema_source).tables[0]
  tree = tree_of(table)
  tests = draws.map(draw => draw.condition())
  matching = sample_rows().filter(row => conditions.all_hold(tests, row))
  for at in 0..=table.indexes.size {
    var search = Search(table, Size.of(at - 1)), cursor = tree.cursor(), found = List<Id>()
    var untested = search.count(edit cursor, table, tests)
    while not search.is_finished() {
      (matches, tested_count) = search.advance(edit cursor, table, tests, 1 + 5 * extra)
      found.append(matches)
      untested -= tested_count
    }

    expect untested == 0  // It tested as many rows as `preview` would say.
    expect found.sorted() == matching.map(row => rows.id_of(table, row))
  }
}

test "an index is chosen only if it narrows the search enough" {
  schema = schemas.parse(schema_source)
  table = schema.tables[0]
  tree = tree_of(table)
  cases: List<(Text, Text)> = [
    ("c = 0 and d is null", "look up 2 of 48 rows by the index on (c, d)"),
    ("c = 0 and d > 'aa'", "look up 2 of 48 rows by the index on (c, d)"),
    ("d > 'b'", "look up 0 of 48 rows by the index on (d)"),
    ("c >= 0", "scan 48 of 48 rows"),
    ("a >= 2 and a < 4 and c = 0 and d is null", "scan 6 of 48 rows"),
    ("a = 1 and b <= 'a'", "scan 2 of 48 rows"),
    ("a = 1 and a = 2", "scan 0 of 48 rows"),
    ("a in (14, -1, 99)", "scan 6 of 48 rows"),
    ("a in (14, -1) and b = 'a'", "scan 2 of 48 rows"),
    ("a in (14, -1) and b in ('', 'aa')", "scan 4 of 48 rows"),
    ("a = 3 and b in ('', 'aa')", "scan 2 of 48 rows"),
    ("a in (0, 3, 6, 9, 14) and a in (0, 1, 9, 14) and a != 9 and a > 0", "scan 3 of 48 rows"),
    ("b in ('', 'b')", "scan 48 of 48 rows"),
    ("c in (-1, 1) and d is null", "look up 5 of 48 rows by the index on (c, d)"),
    ("d in ('A', 'b')", "look up 0 of 48 rows by the index on (d)"),
    ("d in ('', 'aa')", "scan 48 of 48 rows"),
  ]
  for (written, expected) in cases {
    var cursor = tree.cursor()
    tests = plans.parse("start t where {written}", schema).starts[0].conditions
    expect choose(edit cursor, table, tests).text(edit cursor, table, tests) == expected
  }
}

type Lists = [(List<Small>, Small); 2]

test "lists on the first columns lead to the rows that they name, and no others" (
  lists: Lists,
  column_count: Small,
) {
  table = schemas.parse(schema_source).tables[0]
  tree = tree_of(table)
  for at, index in [table.key] + table.indexes {
    var tests = List<Condition>(), cursor = tree.cursor()
    for depth, column in index.columns.first_items(column_count) {
      tests.push(Draw.one_of(column, lists[depth].1, lists[depth].0).condition())
    }

    var search = Search(table, Size.of(at - 1))
    (matches, tested_count) = search.advance(edit cursor, table, tests, 100)
    expect search.is_finished() and tested_count == matches.size
    expect matches.size == sample_rows().count(row => conditions.all_hold(tests, row))
  }
}

test "a search that an earlier release saved, with only its own range left, goes on from there" {
  schema = schemas.parse(schema_source)
  table = schema.tables[0]
  tree = tree_of(table)
  start = plans.parse("start t where a >= 2 and a < 4", schema).starts[0]
  ids = sample_rows().map(row => rows.id_of(table, row))
  remaining = Range { low: ids[11], high: rows.prefix(table.key, [:int(4)]) }
  var cursor = tree.cursor()
  batch = next_batch(edit cursor, schema, start, Search { index: none, remaining }, 4)
  expect batch.matches == ids[11..15] and batch.rest.is_finished()
}

test "a short list reads only a few of a large table's blocks, however far apart its rows are" {
  schema = schemas.parse(schema_source)
  tree = rows.filled_tree("t", Tuning { block_bytes: 500 }, (edit filling, folder) => {
    for n in 0..10_000 {
      rows.insert(edit filling, folder, schema.tables[0], [:int(n), :text(""), :int(-n), :null])
    }
  })

  written = each("a in (0, 5000, 9999)", "c in (0, -5000, -9999)")
  start = plans.parse("start t where {written}", schema).starts[0]
  var cursor = tree.cursor()
  reads_before = Disk.read_at.calls.size
  batch = next_batch(edit cursor, schema, start, none, 100)
  expect batch.matches.size == 3 and batch.rest.is_finished()

  // The rows fill some 800 blocks, and the index on (c, d) some 500.
  expect 3 <= Disk.read_at.calls.size - reads_before <= 80
}
