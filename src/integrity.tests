// No command can make these faults, so the tests write them straight into a tree.
import system { FakeDisk }
import ./values { Row }

with Fs, Disk, FileInfo, FileControl = FakeDisk.new()

type Fault = sound | dangling | wrong_key | unindexed | misindexed | extra_entry

fn verdict(fault: Fault) -> Text {
  schema = schemas.parse(`table t { id: int  up: int?  key (id)  reference (up) to t }`)
  table = schema.tables[0]
  index = table.indexes[0]
  var tree = trees.open(".", fault.name, trees.Saved {}, trees.Tuning {})
  rows.insert(edit tree, table, [:int(1), :null])

  row: Row = [:int(2), :int(if fault is :dangling { 7 } else { 1 })]
  other: Row = [:int(3), :int(1)]
  tree.insert(rows.id_of(table, if fault is :wrong_key { other } else { row }), values.encode(row))
  if fault is not (:unindexed | :misindexed) { tree.insert(rows.entry_of(table, index, row), []) }
  if fault is :misindexed | :extra_entry { tree.insert(rows.entry_of(table, index, other), []) }
  tree.flush()

  counts = check_all(schema, tree) catch failure {
    return match failure {
      Damaged(damaged) => damaged.what
      Refused(refused) => refused.message
      else => fail failure
    }
  }

  "{counts}"
}

test "each kind of fault is found" {
  expect verdict(:sound) == "[2]"
  expect verdict(:dangling) == "t (2) refers to t (7), which isn't there"
  expect verdict(:wrong_key) == "a row of t is under the wrong key"
  expect verdict(each(:unindexed, :misindexed, :extra_entry)) == "the index on t (up) is wrong"
}
