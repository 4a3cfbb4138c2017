// Reads one run, by seeking to a key and stepping on from there.
import ./abridging { View }
import ./blocks { Block }
import ./runs { Run }
import ./spaces { Division }

// One of the blocks on a position's path, and the entry in it that the path goes through.
type Frame { view: View, entries_before: Size, at: Size = 0 }

fn Frame.block(self) -> read Block { @view.node.block }

fn Frame.key(self) -> [u8] { @block().key(@at) }

type Standing =
  | at_entry
  | past_space   // It has come to an entry of a later space, which it can count but not read.
  | outside_run  // It has yet to seek, or has passed the run's last entry.

// A position in a run, which has to be given the same run at every call. It keeps the blocks from
// the root down to that position, so seeking to a nearby key reads nothing.
pub type Position {
  division: Division,
  cache: abridging.Cache,
  space: List<u8> = [],  // It keeps to the space of the key that it last sought.
  path: List<Frame> = [],
  standing: Standing = :outside_run,
}

pub fn Position.new(division: Division) -> Position {
  Position { division, cache: abridging.Cache(division) }
}

pub fn Position.has_entry(self) -> Bool { @standing is :at_entry }

// Reads the block that the path's last entry points to.
fn Position.descend(edit self, run: Run) {
  (pointer, seal) = match @path.last() {
    none => (run.layout.root, run.layout.root_seal)
    some(parent) => run.child_of(parent.view.node, parent.at)
  }

  is_leaf = @path.size == run.layout.height
  view = @cache.fetch(run, pointer, seal, is_leaf, @space)
  @path.push(Frame { view, entries_before: pointer.entries_before })
}

// Moves to another entry at this depth, and forgets the blocks below the old one.
fn Position.move_to(edit self, depth: Size, at: Size) {
  if @path[depth].at == at { return }
  @path[depth].at = at
  @path.truncate(depth + 1)
}

// Changes to another space, and forgets the blocks from the first that lacks any of its entries.
fn Position.enter(edit self, space: [u8]) {
  if @space == space { return }
  @space = space
  if @path.find_where(frame => not frame.view.has_all_of(space)) is some(depth) {
    @path.truncate(depth)
  }
}

fn Position.leaf(self) -> read Frame {
  require @standing is not :outside_run

  @path[@path.size - 1]
}

// The path now ends at a leaf.
fn Position.arrive(edit self) {
  @standing = :at_entry
  if not @key().starts_with(@space) { @standing = :past_space }
}

// Moves to the first entry whose key isn't below this one.
pub fn Position.seek(edit self, run: Run, key: [u8]) {
  @standing = :outside_run
  @enter(@division.space_of(key))
  for depth in 0..=Int(run.layout.height) {
    if depth == @path.size { @descend(run) }
    at = @path[depth].block().count_below(key, guess: @path[depth].at)
    if at == @path[depth].block().count() { return }
    @move_to(depth, at)
  }

  @arrive()
}

pub fn Position.next(edit self, run: Run) {
  require @has_entry()

  @standing = :outside_run
  turn = @path.find_last_where(frame => frame.at + 1 < frame.block().count()) else return
  @move_to(turn, @path[turn].at + 1)
  while @path.size <= run.layout.height { @descend(run) }
  @arrive()
}

pub fn Position.key(self) -> [u8] {
  require @has_entry()

  @leaf().key()
}

pub fn Position.value(self) -> [u8] {
  require @has_entry()

  @leaf().block().value(@leaf().at)
}

// Returns the number of entries before the one that the last seek or step came to.
pub fn Position.rank(self, run: Run) -> Int {
  if @standing is :outside_run { run.layout.entries } else { @leaf().entries_before + @leaf().at }
}
