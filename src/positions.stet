// Reads one run, by seeking to a key and stepping on from there.
import ./blocks
import ./runs { Node, Pointer, Run, Seal }
import ./spaces { Division }

type Frame { node: Node, entries_before: Size, at: Size = 0 }

fn Frame.key(self) -> [u8] { @node.block.key(@at) }

// A position in a run, which has to be given the same run at every call. It keeps the blocks from
// the root down to that position, so seeking to a nearby key reads nothing.
//
// It keeps to the space of the key that it last sought. So if a block consists mostly of other
// spaces' large entries, it can keep the rest, and needn't read that block each time it comes back.
// Such blocks lie at the ends of spaces, so there are few of them.
pub type Position {
  division: Division,
  space: List<u8> = [],
  path: List<Frame> = [],
  abridged: Map<Size, Node> = Map(),     // Those blocks, by their offsets.
  is_in_run: Bool = false,               // False before the first seek, and past the last entry.
  pub readonly has_entry: Bool = false,  // It's in the run, and not past the end of its space.
}

pub fn Position.new(division: Division) -> Position { Position { division } }

// Smaller entries cost too little to be worth leaving out.
const large_entry_bytes = 4096

// Cuts down the large entries of other spaces, if they're over two thirds of the block's `size`.
// Each keeps its space as its key, so it sorts and counts as it did, and a branch keeps its
// pointers.
fn Position.abridge(self, node: Node, size: Size, is_leaf: Bool) -> Node? {
  if size < 2 * large_entry_bytes { return none }

  var kept = blocks.Builder(), omitted = List<List<u8>>()
  for at in 0..node.block.count() {
    var key = node.block.key(at), value = node.block.value(at)
    if key.size + value.size >= large_entry_bytes and not key.starts_with(@space) {
      key = @division.space_of(key)
      if is_leaf { value = [] }
      omitted.push(key)
    }

    if kept.bytes.size + key.size + value.size >= size / 3 { return none }
    kept.add(key, value)
  }

  block = blocks.parse(kept.bytes) else panic("a block that was just built can be read")
  Node { block, seals: node.seals, omitted }
}

// Returns a block that belongs just below the path.
fn Position.fetch(edit self, run: Run, pointer: Pointer, seal: Seal?) -> Node {
  if @abridged.get(pointer.offset) is some(kept) and kept.has_all_of(@space) { return kept }

  whole = run.read_node(pointer, seal)
  node = @abridge(whole, pointer.size, @path.size == run.layout.height) else return whole
  @abridged[pointer.offset] = node
  node
}

// Reads the block that the path's last entry points to.
fn Position.descend(edit self, run: Run) {
  (pointer, seal) = match @path.last() {
    none => (run.layout.root, run.layout.root_seal)
    some(parent) => run.child_of(parent.node, parent.at)
  }

  node = @fetch(run, pointer, seal)
  @path.push(Frame { node, entries_before: pointer.entries_before })
}

// Moves to another entry at this depth, and forgets the blocks below the old one.
fn Position.move_to(edit self, depth: Size, at: Size) {
  if @path[depth].at == at { return }
  @path[depth].at = at
  @path.truncate(depth + 1)
}

fn Position.enter(edit self, space: [u8]) {
  if @space == space { return }
  @space = space
  if @path.find_where(frame => not frame.node.has_all_of(space)) is some(depth) {
    @path.truncate(depth)
  }
}

fn Position.leave_entry(edit self) { (@is_in_run, @has_entry) = (false, false) }

// The path now ends at a leaf.
fn Position.arrive(edit self) {
  @is_in_run = true
  @has_entry = @leaf().key().starts_with(@space)
}

// Moves to the first entry whose key isn't below this one.
pub fn Position.seek(edit self, run: Run, key: [u8]) {
  @leave_entry()
  @enter(@division.space_of(key))
  for depth in 0..=Int(run.layout.height) {
    if depth == @path.size { @descend(run) }
    at = @path[depth].node.block.count_below(key, guess: @path[depth].at)
    if at == @path[depth].node.block.count() { return }
    @move_to(depth, at)
  }

  @arrive()
}

pub fn Position.next(edit self, run: Run) {
  require @has_entry

  @leave_entry()
  turn = @path.find_last_where(frame => frame.at + 1 < frame.node.block.count()) else return
  @move_to(turn, @path[turn].at + 1)
  while @path.size <= run.layout.height { @descend(run) }
  @arrive()
}

fn Position.leaf(self) -> read Frame {
  require @is_in_run

  @path[@path.size - 1]
}

pub fn Position.key(self) -> [u8] {
  require @has_entry

  @leaf().key()
}

pub fn Position.value(self) -> [u8] {
  require @has_entry

  @leaf().node.block.value(@leaf().at)
}

// Returns the number of entries before the one that the last seek or step came to.
pub fn Position.rank(self, run: Run) -> Int {
  if @is_in_run { @leaf().entries_before + @leaf().at } else { run.layout.entries }
}
