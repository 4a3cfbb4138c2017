// Saves a reader from going through other spaces' large entries again and again (spaces.stet).
//
// If a block consists mostly of those, it's read once, and then kept in memory without them. Such
// blocks lie where spaces meet, so there are few of them, however many large entries there are.
import ./blocks
import ./runs { Node, Pointer, Run, Seal }
import ./spaces { Division }

// A node as a reader has it. It lacks the large entries of the `omitted` spaces.
pub data View { node: Node, omitted: List<List<u8>> = [] }

// `space` may be empty, for a reader that sees every space.
pub fn View.has_all_of(self, space: [u8]) -> Bool {
  not @omitted.any(other => other.starts_with(space))
}

// Smaller entries cost too little to be worth leaving out.
const large_entry_bytes = 4096

// A block is abridged only if that makes it this many times smaller, so over two thirds of it go.
// If less would go, then reading it whole costs at most three times what the reader needs anyway,
// and keeping it would hold large entries in memory for little gain. A half would be too low a bar:
// that's what goes from a block of two large rows of about the same size, one from each space.
const least_shrinkage = 3

// Cuts down the large entries that aren't in `space`, unless that gains too little. Each keeps its
// own space as its key, so it sorts and counts as it did, and a branch keeps its pointers.
fn abridge(node: Node, size: Size, is_leaf: Bool, division: Division, space: [u8]) -> View? {
  if size < 2 * large_entry_bytes { return none }

  var kept = blocks.Builder(), omitted = List<List<u8>>()
  for at in 0..node.block.count() {
    var key = node.block.key(at), value = node.block.value(at)
    if key.size + value.size >= large_entry_bytes and not key.starts_with(space) {
      key = division.space_of(key)
      if is_leaf { value = [] }
      omitted.push(key)
    }

    if kept.bytes.size + key.size + value.size >= size / least_shrinkage { return none }
    kept.add(key, value)
  }

  block = blocks.parse(kept.bytes) else panic("a block that was just built can be read")
  View { node: Node { block, seals: node.seals }, omitted }
}

// The abridged blocks of one run, by their pointers' offsets.
pub type Cache { division: Division, by_offset: Map<Size, View> = Map() }

pub fn Cache.new(division: Division) -> Cache { Cache { division } }

// Returns a view of the block that has all of this space's entries.
pub fn Cache.fetch(
  edit self,
  run: Run,
  pointer: Pointer,
  seal: Seal?,
  is_leaf: Bool,
  space: [u8],
) -> View {
  offset = pointer.offset_without_seals
  if @by_offset.get(offset) is some(kept) and kept.has_all_of(space) { return kept }

  node = run.read_node(pointer, seal)
  abridged = abridge(node, pointer.size, is_leaf, @division, space) else return View { node }
  @by_offset[offset] = abridged
  abridged
}
