import system { FakeDisk }
import ./schemas { Index }
import ./trees { Tree, Tuning }

with Fs, Disk, FileInfo, FileControl = FakeDisk.new()

type Small = Int where 0 <= it < 6

const pairs = Index { space: 0, columns: [0, 1] }

fn key_of(numbers: [Int]) -> List<u8> { rows.prefix(pairs, numbers.map(number => :int(number))) }

fn tree_of(keys: [List<u8>]) -> Tree {
  rows.filled_tree("t", Tuning { buffer_bytes: 900, block_bytes: 60 }, (edit tree, folder) => {
    for key in keys { tree.insert(folder, key, values.encode([:int(0)])) }
  })
}

const family =
  `table p { id: int key (id) } table c { p: int n: int key (p, n) reference (p) to p }`

test "lookups and a scan both find each parent's first children" (
  entries: Set<(Small, Small)>,
  wanted: Set<Small>,
  limit: Small?,
) {
  schema = schemas.parse(family)
  (table, reference) = (schema.tables[1], schema.references[0])
  tree = tree_of(entries.map(((p, n)) => rows.entry_of(table, reference.index, [:int(p), :int(n)])))
  for method in [Method.lookups, :scan] {
    var cursor = tree.cursor()
    cursor.seek([])
    for parent in wanted.keys().sorted() {
      var found = List<Id>()
      while found.size != limit {
        child = read_child(edit cursor, method, schema, reference, key_of([parent]), found.size)
        found.push(child else break)
      }

      children = entries.keys().filter(entry => entry.0 == parent).sorted()
      expected = children.first_items(limit else children.size)
      expect found == expected.map(((p, n)) => rows.id_of(table, [:int(p), :int(n)]))
    }
  }
}

fn read_rows(edit cursor: Cursor, table: Table, ids: [Id]) -> Method {
  method = begin_rows(edit cursor, ids)
  for id in ids { _ = read_row(edit cursor, method, table, id) }
  method
}

test "keys that are close together are scanned, and a missing row is damage" {
  table = schemas.parse(`table t { id: int key (id) }`).tables[0]
  tree = tree_of(List.filled_by(100, id => key_of([id])))
  var cursor = tree.cursor()
  expect read_rows(edit cursor, table, [40, 43, 47].map(id => key_of([id]))) == :scan
  expect read_rows(edit cursor, table, [0, 43, 99].map(id => key_of([id]))) == :lookups
  gaps: List<List<Int>> = [[100], [-1], [-1, 0, 1], [98, 99, 100]]
  missing = gaps[each(0..gaps.size)].map(id => key_of([id]))
  expect read_rows(edit cursor, table, missing) fails Damaged { what: "a row of t is missing" }
}
