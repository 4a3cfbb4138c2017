import system { FakeDisk }
import ./cursors { Range }

with Fs, Disk, FileInfo, FileControl = FakeDisk.new()

// The buffer holds three entries, and a block two or three.
const tiny = Tuning { buffer_bytes: 3 * entry_overhead_bytes, block_bytes: 10 }

type Step = insert(u8, u8) | get(u8) | read_range(u8, u8) | save | reopen

test "a tree agrees with a map" (steps: List<Step>) {
  folder = io.Folder.open_to_edit(".")
  var tree = open(folder, "t", Saved {}, tiny, :undivided), model = Map<u8, u8>()
  for step in steps {
    match step {
      :insert(key, value) => if not model.has(key) {
        tree.insert(folder, [key], [value])
        model[key] = value
      }
      :get(key) => expect tree.get([key]).map(value => value[0]) == model.get(key)
      :read_range(low, high) => {
        tree.flush(folder)
        range = Range { low: [low], high: [high] }
        var cursor = tree.cursor(), found = List<(u8, u8)>()
        cursor.for_each(range, (key, value) => found.push((key[0], value[0])))
        expect found
          == model.map((key, value) => (key, value)).filter(pair => low <= pair.0 < high).sorted()
        expect cursor.count(range) == found.size
      }
      :save => _ = tree.save(folder)
      :reopen => tree = open(folder, "t", tree.save(folder), tiny, :undivided)
    }
  }

  for key, value in model { expect tree.get([key]) == [value] }
}

test "many flushes leave few files, and a saved tree is still there after later merges" {
  folder = io.Folder.open_to_edit(".")
  var tree = open(folder, "t", Saved {}, tiny, :undivided)
  for key in 0..10 { tree.insert(folder, [u8(key)], []) }
  saved = tree.save(folder)
  for key in 10..250 { tree.insert(folder, [u8(key)], []) }
  expect Fs.files.size <= saved.runs.size + 7

  earlier = open(folder, "t", saved, tiny, :undivided)
  var cursor = earlier.cursor()
  expect cursor.count(Range { low: [], high: [255] }) == 10
}

fn insert_and_read(keys: [Int]) {
  folder = io.Folder.open_to_edit(".")
  var tree = open(folder, "t", Saved {}, tiny, :undivided)
  for key in keys { tree.insert(folder, [u8(key)], []) }
  tree.flush(folder)
  var cursor = tree.cursor()
  cursor.for_each(Range { low: [], high: [255] }, (_, _) => {})
}

test "a repeated key is noticed, however far apart the two are" {
  count = each(1..20)
  repeated = each(0..count)
  expect insert_and_read(List.filled_by(count, key => key) + [repeated]) fails DuplicateKey {
    key: [u8(repeated)],
  }
}

type Digit = u8 where it < 4
type Entry = small | large_key | large_value | huge_value

fn key_of(space: u8, number: u8) -> List<u8> { u32(space).be_bytes()[..] + [number] }

fn Entry.pair(self, space: u8, number: u8) -> (List<u8>, List<u8>) {
  key = key_of(space, number)
  match self {
    :small => (key, [number])
    :large_key => (key + List.filled(9000, number), [number])
    :large_value => (key, List.filled(9000, number))
    :huge_value => (key, List.filled(40_000, number))
  }
}

test "a cursor sees the whole of its space, and no more, wherever it has been" (
  entries: Map<(Digit, Digit), Entry>,
  targets: List<(Digit, Digit)>,
) {
  folder = io.Folder.open_to_edit(".")
  var tree = open(folder, "t", Saved {}, tiny, :by_number)
  pairs = entries.map((place, entry) => entry.pair(place.0, place.1))
  for (key, value) in pairs { tree.insert(folder, key, value) }
  tree.flush(folder)

  var cursor = tree.cursor()
  for (space, number) in targets + entries.keys() {
    range = Range { low: key_of(space, number), high: [255] }
    var found = List<(List<u8>, List<u8>)>()
    cursor.for_each(range, (key, value) => found.push((key, value)))
    expect found
      == pairs.filter(((key, _)) => key.be32(0) == u32(space) and key >= range.low).sorted()
    expect cursor.count(Range { ..range, high: key_of(space, 255) }) == found.size
  }

  var all = List<(List<u8>, List<u8>)>()
  cursor.for_each_entry((key, value) => all.push((key, value)))
  expect all == pairs.sorted()
}
