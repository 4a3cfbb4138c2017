// Writes a run, in the format that runs.stet gives, from entries that come in order of key.
import crc
import io
import xxh
import ./blocks
import ./runs { Layout, Pointer, Run, Seal }

const write_buffer_bytes = 1 << 18

// The block that's being filled on one level of the tree.
type Level {
  block: blocks.Builder,
  seals: List<u8> = [],
  last_key: List<u8> = [],
  entries_before: Size = 0,
}

pub type Writer {
  file: io.File,
  block_bytes: Size,
  levels: List<Level> = [],  // The leaves' level is first.
  unwritten: List<u8> = [],
  size_of_blocks: Size = 0,
  file_size: Size = 0,
  entries: Size = 0,
}

// The file has to be empty.
pub fn Writer.new(take file: io.File, block_bytes: Size) -> Writer { Writer { file, block_bytes } }

pub fn Writer.add(edit self, key: [u8], value: [u8]) {
  if @entries > 0 and key <= @levels[0].last_key[..] { panic("a run's keys are added in order") }
  @add_to_level(0, key, value, @entries)
  @entries += 1
}

fn Writer.add_to_level(edit self, depth: Size, key: [u8], value: [u8], entries_before: Size) {
  if depth == @levels.size { @levels.push(Level { block: blocks.Builder() }) }

  // A block takes two entries however large they are, or the tree would never narrow to a root.
  if @levels[depth].block.count >= 2 and @levels[depth].block.bytes.size >= @block_bytes {
    @close_block(depth)
  }

  edit level = @levels[depth]
  if level.block.count == 0 { level.entries_before = entries_before }
  level.block.add(key, value)
  level.last_key.clear()
  level.last_key.extend(key)
}

// Writes the level's block, and points to it from the level above.
fn Writer.close_block(edit self, depth: Size) {
  (pointer, seal) = @write_block(depth)
  @add_to_level(depth + 1, @levels[depth].last_key, pointer.encode(), pointer.entries_before)
  seal.encode_to(edit @levels[depth + 1].seals)
}

fn Writer.write_block(edit self, depth: Size) -> (Pointer, Seal) {
  edit level = @levels[depth]
  pointer = Pointer {
    offset_without_seals: @size_of_blocks,
    size: level.block.bytes.size,
    checksum: crc.crc32c(0, level.block.bytes),
    entries_before: level.entries_before,
  }

  start = @unwritten.size
  @unwritten.extend(level.block.bytes)
  @unwritten.extend(level.seals)
  sealed = @unwritten[start..]
  seal = Seal { offset: @file_size, size: sealed.size, hash: xxh.xxh64(sealed) }

  level.block.clear()
  level.seals.clear()
  @size_of_blocks += pointer.size
  @file_size += seal.size
  if @unwritten.size >= write_buffer_bytes { @flush() }
  (pointer, seal)
}

fn Writer.flush(edit self) {
  @file.write_at(@file_size - @unwritten.size, @unwritten)
  @unwritten.clear()
}

// The run isn't durable until its file is synced.
pub fn Writer.finish(take self) -> Run {
  require @entries > 0

  var depth = 0
  while depth < @levels.size - 1 {
    @close_block(depth)
    depth += 1
  }

  (root, root_seal) = @write_block(depth)
  layout = Layout { root, height: u8(depth), entries: @entries, root_seal }
  @flush()
  Run { file: take @file, layout }
}
