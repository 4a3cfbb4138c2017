// A run is a file of sorted entries that never changes once it's written. Its blocks make a B-tree
// that's built from the bottom up. The leaves hold the entries, and a branch holds, for each block
// below it, that block's last key and a pointer to it. This module has that format, and reads
// single blocks. run_writers.stet writes a run, and positions.stet finds its entries.
//
// In the file, a branch is followed by a seal for each of those blocks. Older releases wrote just
// the same blocks, with no seals. Their copies know a source only by its roots' pointers, so the
// blocks have to stay as they are, or a source that's rebuilt would seem to have changed.
import bytes { Bytes }
import crc
import cursor
import io
import leb128
import xxh
import ./blocks { Block }
import ./problems { Damaged }

// What a branch holds of a block below it. Its seal says where that block lies in the file.
pub data Pointer {
  // Where the block would lie if the file had no seals. No two of a run's blocks have the same.
  offset_without_seals: Size,
  size: Size,
  // This is checked only in a run that has no seals.
  checksum: u32,
  // How many of the run's entries come before the block's. With this, the planner can count a range
  // without reading it.
  entries_before: Size,
}

// Catalogs have that field under its earlier name.
pub Pointer is Bytes { offset_without_seals as "offset" }

pub fn Pointer.encode(self) -> List<u8> {
  var out = List<u8>()
  for number in [@offset_without_seals, @size, @entries_before] {
    leb128.put(edit out, u64(number))
  }

  out.put_le32(@checksum)
  out
}

fn decode_pointer(encoded: [u8]) -> Pointer {
  var input = cursor.new(encoded)
  offset_without_seals = input.varint_size()
  size = input.varint_size()
  entries_before = input.varint_size()
  Pointer { offset_without_seals, size, checksum: input.le32(), entries_before }
}

// The part of the file that holds a block and any seals after it. The hash is here and not in the
// block, so the root's covers the whole run. A CRC wouldn't do: in a CRC of CRCs, the changes to
// two blocks can cancel out.
pub data Seal { offset: Size, size: Size, hash: u64 }

const seal_bytes = 24

pub fn Seal.encode_to(self, edit out: List<u8>) {
  for number in [u64(@offset), u64(@size), @hash] { out.put_le64(number) }
}

fn decode_seal(seals: [u8], at: Size) -> Seal? {
  start = at * seal_bytes
  offset = try Size.of(try seals.le64(start))
  size = try Size.of(try seals.le64(start + 8))
  Seal { offset, size, hash: try seals.le64(start + 16) }
}

// What's needed to read a run. `height` is the number of levels of branches. `root_seal` is none
// only if an older release wrote the run, and then none of its blocks has a seal.
pub data Layout { root: Pointer, height: u8, entries: Size, root_seal: Seal? = none }

pub fn Layout.size_of_blocks(self) -> Int { @root.offset_without_seals + @root.size }

pub data Run { file: io.File, layout: Layout }

fn Run.damage(self) -> Damaged { Damaged { what: @file.name } }

// A block and the seals that follow it.
pub data Node { block: Block, seals: List<u8> }

fn Run.read_sealed(self, pointer: Pointer, seal: Seal) -> List<u8> {
  contents = @file.read_exact(seal.offset, seal.size) else fail @damage()
  if xxh.xxh64(contents) != seal.hash or seal.size < pointer.size { fail @damage() }
  contents
}

// This is only for a run that an older release wrote.
fn Run.read_unsealed(self, pointer: Pointer) -> List<u8> {
  contents = @file.read_exact(pointer.offset_without_seals, pointer.size) else fail @damage()
  if crc.crc32c(0, contents) != pointer.checksum { fail @damage() }
  contents
}

pub fn Run.read_node(self, pointer: Pointer, seal: Seal?) -> Node {
  var contents = match seal {
    some(known) => @read_sealed(pointer, known)
    none => @read_unsealed(pointer)
  }

  seals = contents.split_off(pointer.size)
  Node { block: blocks.parse(contents) else fail @damage(), seals }
}

// Returns what's needed to read the block that one of a branch's entries points to.
pub fn Run.child_of(self, branch: Node, at: Size) -> (Pointer, Seal?) {
  pointer = decode_pointer(branch.block.value(at)) catch _ { fail @damage() }
  if @layout.root_seal is none { return (pointer, none) }
  (pointer, decode_seal(branch.seals, at) else fail @damage())
}
