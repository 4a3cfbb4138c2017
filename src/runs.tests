// These tests write runs and read them back, so they cover the writer and positions too.
import system { FakeDisk }
import ./positions { Position }
import ./run_writers { Writer }

with Fs, Disk, FileInfo, FileControl = FakeDisk.new()

// Each entry's value is its key, reversed.
fn write_run(keys: [List<u8>], block_bytes: Size) -> Run {
  var writer = Writer(io.create_new("run", replacing: none), block_bytes)
  for key in keys { writer.add(key, key.reversed()) }
  writer.finish()
}

fn keys_from(run: Run, first: [u8]) -> List<List<u8>> {
  var keys = List<List<u8>>(), position = Position(:undivided)
  position.seek(run, first)
  while position.has_entry() {
    expect position.value() == position.key().reversed()
    keys.push(position.key())
    position.next(run)
  }

  keys
}

fn numbered_keys(count: Size) -> List<List<u8>> {
  List.filled_by(count, number => copy u16(2 * number).be_bytes()[..])
}

test "a run agrees with a sorted list" (
  first: List<u8>,
  others: Set<List<u8>>,
  targets: List<List<u8>>,
  block_bytes: u8,
) {
  keys = others.union(Set.of([first])).keys().sorted()
  run = write_run(keys, block_bytes)
  var position = Position(:undivided)
  for target in targets + keys {
    position.seek(run, target)
    expect position.rank(run) == keys.count(key => key < target)
    expect keys_from(run, target) == keys.filter(key => key >= target)
  }
}

test "every key of a tall run is found, and so is every gap" {
  keys = numbered_keys(300)
  run = write_run(keys, each(0, 40))
  var position = Position(:undivided)
  expect run.layout.height >= 2
  for number in reverse 0..600 {
    position.seek(run, u16(number).be_bytes())
    expect position.rank(run) == (number + 1) / 2
  }

  expect keys_from(run, []) == keys
}

test "any changed byte is noticed, and so is a short file" {
  layout = write_run(numbered_keys(12), 16).layout
  at = each(0..Fs.files["run"].size)
  if each(true, false) { Fs.files["run"][at] ^= 1 } else { Fs.files["run"].truncate(at) }
  run = Run { file: io.open("run"), layout }
  expect keys_from(run, []) fails Damaged { what: "run" }
}

// One version of a run, whose values are all zeros but for a mark in one of them.
data Version { values: List<List<u8>>, layout: Layout, file: List<u8> }

const version_entries = 40

fn write_version(mark: [u8], marked: Size, block_bytes: Size) -> Version {
  var values = List.filled(version_entries, List.filled(mark.size, u8(0)))
  values[marked] = mark
  io.remove("run")
  var writer = Writer(io.create_new("run", replacing: none), block_bytes)
  for at, key in numbered_keys(version_entries) { writer.add(key, values[at]) }
  Version { values, layout: writer.finish().layout, file: Fs.files["run"] }
}

fn values_of(layout: Layout, file: [u8]) -> List<List<u8>> {
  Fs.files["run"] = file
  run = Run { file: io.open("run"), layout }
  var values = List<List<u8>>(), position = Position(:undivided)
  position.seek(run, [])
  while position.has_entry() {
    values.push(position.value())
    position.next(run)
  }

  values
}

type MarkSize = Int where 1 <= it <= 12

// This is CRC-32C's polynomial, so that checksum can't tell it from zeros.
const unseen_by_crc: List<u8> = [0xf1, 0x76, 0xec, 0x05, 0x01]

test "no version of a run passes for another, in whole or in part" (
  mark_size: MarkSize?,
  block_bytes: u8,
  splice: u16,
) {
  mark = if mark_size is some(size) { List.filled(size, u8(7)) } else { unseen_by_crc }
  versions = List.filled_by(version_entries, marked => write_version(mark, marked, block_bytes))
  for at, version in versions {
    expect versions.count(other => other.layout == version.layout) == 1
    expect values_of(version.layout, version.file) == version.values

    // Another version's file is copied over this one's, and perhaps the copying is cut short.
    other = versions[(at + 1) % versions.size].file
    copied = Int(splice) % other.size
    for file in [copy other, other[..copied] + version.file[copied..]] {
      if file != version.file { expect values_of(version.layout, file) fails Damaged { .. } }
    }
  }
}
