// A run is a file of sorted entries that never changes once it's written. Its blocks make a B-tree
// that's built from the bottom up. The leaves hold the entries, and a branch holds, for each block
// below it, that block's last key and a pointer to it.
//
// In the file, a branch is followed by a seal for each of those blocks. Older releases wrote just
// the same blocks, with no seals. Their copies know a source only by its roots' pointers, so the
// blocks have to stay as they are, or a source that's rebuilt would seem to have changed.
import crc
import cursor
import io
import leb128
import xxh
import ./blocks { Block }
import ./problems { Damaged }
import ./spaces { Division }

// `entries_before` counts the run's entries that come before the block's, which lets the planner
// count a range without reading it. `offset` leaves out the seals, so it and `checksum` serve to
// read the block only in a run that has none.
pub data Pointer { offset: Size, size: Size, checksum: u32, entries_before: Size }

fn Pointer.encode(self) -> List<u8> {
  var out = List<u8>()
  for number in [@offset, @size, @entries_before] { leb128.put(edit out, u64(number)) }
  out.put_le32(@checksum)
  out
}

fn decode_pointer(bytes: [u8]) -> Pointer {
  var input = cursor.new(bytes)
  offset = input.varint_size()
  size = input.varint_size()
  entries_before = input.varint_size()
  Pointer { offset, size, checksum: input.le32(), entries_before }
}

// The part of the file that holds a block and any seals after it. The hash is here and not in the
// block, so the root's covers the whole run. A CRC wouldn't do: in a CRC of CRCs, the changes to
// two blocks can cancel out.
pub data Seal { offset: Size, size: Size, hash: u64 }

const seal_bytes = 24

fn Seal.encode_to(self, edit out: List<u8>) {
  for number in [u64(@offset), u64(@size), @hash] { out.put_le64(number) }
}

fn decode_seal(seals: [u8], at: Size) -> Seal? {
  start = at * seal_bytes
  offset = try Size.of(try seals.le64(start))
  size = try Size.of(try seals.le64(start + 8))
  Seal { offset, size, hash: try seals.le64(start + 16) }
}

// What's needed to read a run. `height` is the number of levels of branches.
pub data Layout { root: Pointer, height: u8, entries: Size, root_seal: Seal? = none }

pub fn Layout.size_of_blocks(self) -> Int { @root.offset + @root.size }

pub data Run { file: io.File, layout: Layout }

fn Run.damage(self) -> Damaged { Damaged { what: @file.name } }

// A block and the seals that follow it. It lacks the large entries of the `omitted` spaces.
data Node { block: Block, seals: List<u8>, omitted: List<List<u8>> = [] }

fn Node.has_all_of(self, space: [u8]) -> Bool {
  not @omitted.any(other => other.starts_with(space))
}

fn Run.read_checked(self, pointer: Pointer, seal: Seal?) -> List<u8> {
  if seal is some(sealed) {
    bytes = @file.read_exact(sealed.offset, sealed.size) else fail @damage()
    if xxh.xxh64(bytes) != sealed.hash or sealed.size < pointer.size { fail @damage() }
    return bytes
  }

  bytes = @file.read_exact(pointer.offset, pointer.size) else fail @damage()
  if crc.crc32c(0, bytes) != pointer.checksum { fail @damage() }
  bytes
}

fn Run.read_node(self, pointer: Pointer, seal: Seal?) -> Node {
  var bytes = @read_checked(pointer, seal)
  seals = bytes.split_off(pointer.size)
  Node { block: blocks.parse(bytes) else fail @damage(), seals }
}

// Returns what's needed to read the block that one of a branch's entries points to.
fn Run.child_of(self, branch: Node, at: Size) -> (Pointer, Seal?) {
  pointer = decode_pointer(branch.block.value(at)) catch _ { fail @damage() }
  if @layout.root_seal is none { return (pointer, none) }
  (pointer, decode_seal(branch.seals, at) else fail @damage())
}

const write_buffer_bytes = 1 << 18

// The block that's being filled on one level of the tree.
type Level {
  block: blocks.Builder,
  seals: List<u8> = [],
  last_key: List<u8> = [],
  entries_before: Size = 0,
}

pub type Writer {
  file: io.File,
  block_bytes: Size,
  levels: List<Level> = [],  // The leaves' level is first.
  unwritten: List<u8> = [],
  size_of_blocks: Size = 0,
  file_size: Size = 0,
  entries: Size = 0,
}

// The file has to be empty.
pub fn Writer.new(take file: io.File, block_bytes: Size) -> Writer { Writer { file, block_bytes } }

pub fn Writer.add(edit self, key: [u8], value: [u8]) {
  if @entries > 0 and key <= @levels[0].last_key[..] { panic("a run's keys are added in order") }
  @add_to_level(0, key, value, @entries)
  @entries += 1
}

fn Writer.add_to_level(edit self, depth: Size, key: [u8], value: [u8], entries_before: Size) {
  if depth == @levels.size { @levels.push(Level { block: blocks.Builder() }) }

  // A block takes two entries however large they are, or the tree would never narrow to a root.
  if @levels[depth].block.count >= 2 and @levels[depth].block.bytes.size >= @block_bytes {
    @close_block(depth)
  }

  edit level = @levels[depth]
  if level.block.count == 0 { level.entries_before = entries_before }
  level.block.add(key, value)
  level.last_key.clear()
  level.last_key.extend(key)
}

// Writes the level's block, and points to it from the level above.
fn Writer.close_block(edit self, depth: Size) {
  (pointer, seal) = @write_block(depth)
  @add_to_level(depth + 1, @levels[depth].last_key, pointer.encode(), pointer.entries_before)
  seal.encode_to(edit @levels[depth + 1].seals)
}

fn Writer.write_block(edit self, depth: Size) -> (Pointer, Seal) {
  edit level = @levels[depth]
  pointer = Pointer {
    offset: @size_of_blocks,
    size: level.block.bytes.size,
    checksum: crc.crc32c(0, level.block.bytes),
    entries_before: level.entries_before,
  }

  start = @unwritten.size
  @unwritten.extend(level.block.bytes)
  @unwritten.extend(level.seals)
  sealed = @unwritten[start..]
  seal = Seal { offset: @file_size, size: sealed.size, hash: xxh.xxh64(sealed) }

  level.block.clear()
  level.seals.clear()
  @size_of_blocks += pointer.size
  @file_size += seal.size
  if @unwritten.size >= write_buffer_bytes { @flush() }
  (pointer, seal)
}

fn Writer.flush(edit self) {
  @file.write_at(@file_size - @unwritten.size, @unwritten)
  @unwritten.clear()
}

// The run isn't durable until its file is synced.
pub fn Writer.finish(take self) -> Run {
  require @entries > 0

  var depth = 0
  while depth < @levels.size - 1 {
    @close_block(depth)
    depth += 1
  }

  (root, root_seal) = @write_block(depth)
  layout = Layout { root, height: u8(depth), entries: @entries, root_seal }
  @flush()
  Run { file: take @file, layout }
}

type Frame { node: Node, entries_before: Size, at: Size = 0 }

fn Frame.key(self) -> [u8] { @node.block.key(@at) }

// A position in a run, which has to be given the same run at every call. It keeps the blocks from
// the root down to that position, so seeking to a nearby key reads nothing.
//
// It keeps to the space of the key that it last sought. So if a block consists mostly of other
// spaces' large entries, it can keep the rest, and needn't read that block each time it comes back.
// Such blocks lie at the ends of spaces, so there are few of them.
pub type Position {
  division: Division,
  space: List<u8> = [],
  path: List<Frame> = [],
  abridged: Map<Size, Node> = Map(),     // Those blocks, by their offsets.
  is_in_run: Bool = false,               // False before the first seek, and past the last entry.
  pub readonly has_entry: Bool = false,  // It's in the run, and not past the end of its space.
}

pub fn Position.new(division: Division) -> Position { Position { division } }

// Smaller entries cost too little to be worth leaving out.
const large_entry_bytes = 4096

// Cuts down the large entries of other spaces, if they're over two thirds of the block's `size`.
// Each keeps its space as its key, so it sorts and counts as it did, and a branch keeps its
// pointers.
fn Position.abridge(self, node: Node, size: Size, is_leaf: Bool) -> Node? {
  if size < 2 * large_entry_bytes { return none }

  var kept = blocks.Builder(), omitted = List<List<u8>>()
  for at in 0..node.block.count() {
    var key = node.block.key(at), value = node.block.value(at)
    if key.size + value.size >= large_entry_bytes and not key.starts_with(@space) {
      key = @division.space_of(key)
      if is_leaf { value = [] }
      omitted.push(key)
    }

    if kept.bytes.size + key.size + value.size >= size / 3 { return none }
    kept.add(key, value)
  }

  block = blocks.parse(kept.bytes) else panic("a block that was just built can be read")
  Node { block, seals: node.seals, omitted }
}

// Returns a block that belongs just below the path.
fn Position.fetch(edit self, run: Run, pointer: Pointer, seal: Seal?) -> Node {
  if @abridged.get(pointer.offset) is some(kept) and kept.has_all_of(@space) { return kept }

  whole = run.read_node(pointer, seal)
  node = @abridge(whole, pointer.size, @path.size == run.layout.height) else return whole
  @abridged[pointer.offset] = node
  node
}

// Reads the block that the path's last entry points to.
fn Position.descend(edit self, run: Run) {
  (pointer, seal) = match @path.last() {
    none => (run.layout.root, run.layout.root_seal)
    some(parent) => run.child_of(parent.node, parent.at)
  }

  node = @fetch(run, pointer, seal)
  @path.push(Frame { node, entries_before: pointer.entries_before })
}

// Moves to another entry at this depth, and forgets the blocks below the old one.
fn Position.move_to(edit self, depth: Size, at: Size) {
  if @path[depth].at == at { return }
  @path[depth].at = at
  @path.truncate(depth + 1)
}

fn Position.enter(edit self, space: [u8]) {
  if @space == space { return }
  @space = space
  if @path.find_where(frame => not frame.node.has_all_of(space)) is some(depth) {
    @path.truncate(depth)
  }
}

fn Position.leave_entry(edit self) { (@is_in_run, @has_entry) = (false, false) }

// The path now ends at a leaf.
fn Position.arrive(edit self) {
  @is_in_run = true
  @has_entry = @leaf().key().starts_with(@space)
}

// Moves to the first entry whose key isn't below this one.
pub fn Position.seek(edit self, run: Run, key: [u8]) {
  @leave_entry()
  @enter(@division.space_of(key))
  for depth in 0..=Int(run.layout.height) {
    if depth == @path.size { @descend(run) }
    at = @path[depth].node.block.count_below(key, guess: @path[depth].at)
    if at == @path[depth].node.block.count() { return }
    @move_to(depth, at)
  }

  @arrive()
}

pub fn Position.next(edit self, run: Run) {
  require @has_entry

  @leave_entry()
  turn = @path.find_last_where(frame => frame.at + 1 < frame.node.block.count()) else return
  @move_to(turn, @path[turn].at + 1)
  while @path.size <= run.layout.height { @descend(run) }
  @arrive()
}

fn Position.leaf(self) -> read Frame {
  require @is_in_run

  @path[@path.size - 1]
}

pub fn Position.key(self) -> [u8] {
  require @has_entry

  @leaf().key()
}

pub fn Position.value(self) -> [u8] {
  require @has_entry

  @leaf().node.block.value(@leaf().at)
}

// Returns the number of entries before the one that the last seek or step came to.
pub fn Position.rank(self, run: Run) -> Int {
  if @is_in_run { @leaf().entries_before + @leaf().at } else { run.layout.entries }
}
