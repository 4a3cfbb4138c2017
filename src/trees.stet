// A tree is a sorted map on disk, whose entries never change. New entries wait in a buffer, which
// is written as a run when it's full, and runs are merged so that there are never many.
//
// A tree never changes or removes a run that `save` has returned. So whatever happens later, it can
// be opened as it was at the last save that its owner recorded.
//
// Its owner keeps its folder open, and has to give it that same folder at every call that takes
// one.
import io
import ./cursors { Cursor, DuplicateKey }
import ./positions { Position }
import ./run_writers { Writer }
import ./runs { Run }
import ./spaces { Division }

pub const default_buffer_kib = 32_768

pub data Tuning { buffer_bytes: Size = default_buffer_kib * 1024, block_bytes: Size = 4096 }

// Roughly what the buffer spends on an entry, apart from its bytes.
const entry_overhead_bytes = 112

pub data SavedRun { number: Size, layout: runs.Layout }
pub data Saved { runs: List<SavedRun> = [], next_number: Size = 0 }

fn run_name(tree: Str, number: Int) -> Text { "{tree}-{number}.run" }

// Removes the tree's runs that were merged away before this save, or written after it.
pub fn remove_unused_runs(folder: io.Folder, tree: Str, saved: Saved) {
  for name in folder.list_names() {
    digits = name.strip_prefix("{tree}-")?.strip_suffix(".run") else continue
    number = digits.parse_digits(10) else continue
    if not saved.runs.any(run => run.number == number) {
      folder.remove(run_name(tree, number), durable: false)
    }
  }
}

pub type Tree {
  name: Text,
  tuning: Tuning,
  division: Division,
  runs: List<Run> = [],         // The oldest and largest is first.
  numbers: List<Size> = [],     // The number of each run's file.
  probes: List<Position> = [],  // Where `get` last looked in each run.
  next_number: Size,
  first_unsaved: Size,  // Runs from this number on were written since the last save.
  buffer: Map<List<u8>, List<u8>> = Map(),
  buffered_bytes: Size = 0,
}

pub fn open(
  folder: io.Folder,
  name: Str,
  saved: Saved,
  tuning: Tuning,
  division: Division,
) -> Tree {
  next_number = saved.next_number
  var tree = Tree { name, tuning, division, next_number, first_unsaved: next_number }
  for run in saved.runs {
    file = folder.open(run_name(name, run.number))
    tree.push_run(run.number, Run { file, layout: run.layout })
  }

  tree
}

fn Tree.push_run(edit self, number: Size, take run: Run) {
  @runs.push(run)
  @numbers.push(number)
  @probes.push(Position(:undivided))
}

// This ignores spaces, since they only help a reader that keeps coming back to the same blocks.
// The tree of rows is the only one that has them, and all its repeated reading is done by cursors.
pub fn Tree.get(edit self, key: [u8]) -> List<u8>? {
  if @buffer.get(key) is some(value) { return value }
  for at, run in @runs {
    edit probe = @probes[at]
    probe.seek(run, key)
    if probe.has_entry() and probe.key() == key { return probe.value() }
  }

  none
}

// The key has to be new. If it isn't, this call or a later one fails with DuplicateKey, at the
// latest when a cursor comes to it.
pub fn Tree.insert(edit self, folder: io.Folder, key: [u8], take value: List<u8>) {
  if @buffer.has(key) { fail DuplicateKey { key } }
  @buffered_bytes += key.size + value.size + entry_overhead_bytes
  @buffer[key] = value
  if @buffered_bytes >= @tuning.buffer_bytes { @flush(folder) }
}

// The buffer has to have been flushed.
pub fn Tree.cursor(self) -> Cursor {
  require @buffer.is_empty()

  Cursor(@runs, @division)
}

fn Tree.saved_run_count(self) -> Size { @numbers.count(number => number < @first_unsaved) }

// Reads the entries that were there at the last save.
pub fn Tree.saved_cursor(self) -> Cursor { Cursor(@runs[..@saved_run_count()], @division) }

// Reads the entries that have been inserted since.
pub fn Tree.unsaved_cursor(self) -> Cursor {
  require @buffer.is_empty()

  Cursor(@runs[@saved_run_count()..], @division)
}

fn Tree.start_run(self, folder: io.Folder) -> Writer {
  file = folder.create_new(run_name(@name, @next_number), replacing: none)
  Writer(file, @tuning.block_bytes)
}

fn Tree.finish_run(edit self, take writer: Writer) {
  @push_run(@next_number, writer.finish())
  @next_number += 1
}

pub fn Tree.flush(edit self, folder: io.Folder) {
  if @buffer.is_empty() { return }
  var entries = List<([u8], [u8])>(), writer = @start_run(folder)
  for key, value in @buffer { entries.push((key, value)) }
  entries.sort_by(entry => entry.0)
  for (key, value) in entries { writer.add(key, value) }
  @finish_run(writer)
  @buffer.clear()
  @buffered_bytes = 0

  // This keeps the new entries apart until they're saved.
  @merge_small_runs(folder, @saved_run_count())
}

// Returns the first run that's no larger than all the later ones together. Merging from there
// leaves each run larger than the rest, so the number of runs is logarithmic.
fn first_to_merge(sizes: [Size]) -> Size? {
  claim if result is some(first) { first < sizes.size - 1 }
  claim every at in 0..(result else sizes.size - 1) { sizes[at] > sizes[at + 1..].sum() }

  for at in 0..sizes.size - 1 {
    if sizes[at] <= sizes[at + 1..].sum(size => Int(size)) { return at }
  }

  none
}

// Leaves the first `kept` runs as they are.
fn Tree.merge_small_runs(edit self, folder: io.Folder, kept: Size) {
  first = kept + (first_to_merge(@runs[kept..].map(run => run.layout.size_of_blocks())) else return)
  var writer = @start_run(folder), merged = Cursor(@runs[first..], @division)
  merged.for_each_entry((key, value) => writer.add(key, value))

  @runs.truncate(first)
  @probes.truncate(first)
  replaced = @numbers.split_off(first)
  @finish_run(writer)
  for number in replaced {
    if number >= @first_unsaved { folder.remove(run_name(@name, number), durable: false) }
  }
}

// Forgets every entry. The files stay until `remove_unused_runs`.
pub fn Tree.clear(edit self) {
  self = Tree {
    name: @name,
    tuning: @tuning,
    division: @division,
    next_number: @next_number,
    first_unsaved: @next_number,
  }
}

// Makes the entries durable, and returns what `open` needs. The caller syncs the folder.
pub fn Tree.save(edit self, folder: io.Folder) -> Saved {
  @flush(folder)
  @merge_small_runs(folder, 0)
  var saved = Saved { next_number: @next_number }
  for at, run in @runs {
    if @numbers[at] >= @first_unsaved { run.file.sync() }
    saved.runs.push(SavedRun { number: @numbers[at], layout: run.layout })
  }

  @first_unsaved = @next_number
  saved
}
