// No command can make these faults, so the tests write them straight into a tree.
import random
import system { FakeDisk }
import ./model
import ./trees { Tuning }
import ./values { Row }

with Fs, Disk, FileInfo, FileControl = FakeDisk.new()

type Fault = sound | dangling | wrong_key | unindexed | misindexed | extra_entry

fn verdict(fault: Fault) -> Text {
  schema = schemas.parse(`table t { id: int  up: int?  key (id)  reference (up) to t }`)
  table = schema.tables[0]
  index = table.indexes[0]
  row: Row = [:int(2), :int(if fault is :dangling { 7 } else { 1 })]
  other: Row = [:int(3), :int(1)]
  faulty = rows.filled_tree(fault.name, Tuning {}, (edit tree, folder) => {
    rows.insert(edit tree, folder, table, [:int(1), :null])
    id = rows.id_of(table, if fault is :wrong_key { other } else { row })
    tree.insert(folder, id, values.encode(row))
    if fault is not (:unindexed | :misindexed) {
      tree.insert(folder, rows.entry_of(table, index, row), [])
    }

    if fault is :misindexed | :extra_entry {
      tree.insert(folder, rows.entry_of(table, index, other), [])
    }
  })

  counts = check_all(schema, faulty) catch failure {
    return match failure {
      Damaged(damaged) => damaged.what
      Refused(refused) => refused.message
      else => fail failure
    }
  }

  "{counts}"
}

test "each kind of fault is found" {
  expect verdict(:sound) == "[2]"
  expect verdict(:dangling) == "t (2) refers to t (7), which isn't there"
  expect verdict(:wrong_key) == "a row of t is under the wrong key"
  expect verdict(each(:unindexed, :misindexed, :extra_entry)) == "the index on t (up) is wrong"
}

// Writes the rows with all their index entries, except the one whose number is `skipped`.
fn tree_of(schema: Schema, tables: [List<Row>], skipped: Int? = none) -> Tree {
  rows.filled_tree("rows", Tuning { buffer_bytes: 4000 }, (edit tree, folder) => {
    var number = 0
    for at, table in schema.tables {
      for row in tables[at] {
        tree.insert(folder, rows.id_of(table, row), values.encode(row))
        for index in table.indexes {
          if number != skipped { tree.insert(folder, rows.entry_of(table, index, row), []) }
          number += 1
        }
      }
    }
  })
}

test "a missing row is noticed just when another refers to it" (seed: u64) {
  schema = schemas.parse(model.schema_source)
  var tables = model.random_world(seed).tables, rng = random.new(seed)
  edit shortened = tables[each(0..3)]
  _ = shortened.remove(rng.below(shortened.size))
  tree = tree_of(schema, tables)
  if model.has_dangling_reference(tables) {
    expect check_all(schema, tree) fails Refused { .. }
  } else {
    expect check_all(schema, tree) == tables.map(table_rows => Int(table_rows.size))
  }
}

test "an entry that's missing from any index of any table is noticed" {
  schema = schemas.parse(model.schema_source)
  tables: List<List<Row>> = [
    [[:int(1), :int(1), :null, :int(0)]],
    [[:text("x"), :int(1), :null, :text("x"), :int(2), :int(0)]],
    [[:text("x"), :int(2), :int(0)]],
  ]
  skipped = each(0..schema.tables.sum(table => table.indexes.size))
  expect check_all(schema, tree_of(schema, tables, skipped)) fails Damaged { .. }
}
