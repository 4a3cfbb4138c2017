import system { FakeDisk }
import ./schemas { Index }
import ./trees { Tree }

with Fs, Disk, FileInfo, FileControl = FakeDisk.new()

type Small = Int where 0 <= it < 6

const pairs = Index { space: 0, columns: [0, 1] }

fn key_of(numbers: [Int]) -> List<u8> { rows.prefix(pairs, numbers.map(number => :int(number))) }

fn tree_of(keys: [List<u8>]) -> Tree {
  var tree =
    trees.open(".", "t", trees.Saved {}, trees.Tuning { buffer_bytes: 900, block_bytes: 60 })
  for key in keys { tree.insert(key, values.encode([:int(0)])) }
  tree.flush()
  tree
}

test "lookups and a scan both find each parent's first children" (
  entries: Set<(Small, Small)>,
  wanted: Set<Small>,
  limit: Small?,
) {
  tree = tree_of(entries.map(((parent, child)) => key_of([parent, child])))
  parents = wanted.keys().sorted()
  var expected = List<(Int, List<u8>)>()
  for parent in parents {
    children = entries.keys().filter(entry => entry.0 == parent).sorted()
    for (_, child) in children.first_items(limit else children.size) {
      expected.push((parent, key_of([parent, child])))
    }
  }

  for method in [Method.lookups, :scan] {
    var cursor = tree.cursor(), found = List<(Int, List<u8>)>()
    prefixes = parents.map(parent => key_of([parent]))
    read_by(method, edit cursor, prefixes, limit, (at, key, _) => found.push((parents[at], key)))
    expect found == expected
  }
}

test "keys that are close together are scanned, and a missing row is damage" {
  table = schemas.parse(`table t { id: int key (id) }`).tables[0]
  tree = tree_of(List.filled_by(100, id => key_of([id])))
  var cursor = tree.cursor()
  expect read_rows(edit cursor, table, [40, 43, 47].map(id => key_of([id])), (_, _) => {}) == :scan
  expect read_rows(edit cursor, table, [0, 43, 99].map(id => key_of([id])), (_, _) => {})
    == :lookups
  expect read_rows(edit cursor, table, [key_of([100])], (_, _) => {}) fails Damaged {
    what: "a row of t is missing",
  }
}
