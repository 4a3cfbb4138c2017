// A block is a list of entries, each a key and a value, in order of key. It's the unit in which a
// run is read and checksummed.
import cursor

pub type Builder { pub readonly bytes: List<u8> = [], pub readonly count: Size = 0 }

pub fn Builder.new() -> Builder { Builder {} }

pub fn Builder.add(edit self, key: [u8], value: [u8]) {
  cursor.put_length_prefixed(edit @bytes, key)
  cursor.put_length_prefixed(edit @bytes, value)
  @count += 1
}

pub fn Builder.clear(edit self) {
  @bytes.clear()
  @count = 0
}

data Span { start: Size, end: Size }
data Entry { key: Span, value: Span }

pub type Block { bytes: List<u8>, entries: List<Entry> }

fn next_span(edit input: cursor.Cursor) -> Span {
  size = input.length_prefixed().size
  Span { start: input.position() - size, end: input.position() }
}

// Returns none if the bytes aren't one or more whole entries.
pub fn parse(take bytes: List<u8>) -> Block? {
  var entries = List<Entry>(), input = cursor.new(bytes)
  while not input.is_at_end() {
    key = next_span(edit input) catch _ { return none }
    value = next_span(edit input) catch _ { return none }
    entries.push(Entry { key, value })
  }

  if entries.is_empty() { return none }
  Block { bytes, entries }
}

pub fn Block.count(self) -> Size { @entries.size }

fn Block.slice(self, span: Span) -> [u8] { @bytes[span.start..span.end] }

pub fn Block.key(self, at: Int) -> [u8] { @slice(@entries[at].key) }

pub fn Block.value(self, at: Int) -> [u8] { @slice(@entries[at].value) }

// Returns the number of keys below this one. Most seeks come in order, so the answer is often the
// last one, `guess`, and then two comparisons find it.
pub fn Block.count_below(self, key: [u8], guess: Size) -> Size {
  require guess < @count()

  if @key(guess) < key {
    after = @entries[guess + 1..]
    if after.is_empty() or key <= @key(guess + 1) { return guess + 1 }
    guess + 1 + after.partition_point(entry => @slice(entry.key) < key)
  } else if guess == 0 or @key(guess - 1) < key {
    guess
  } else {
    @entries[..guess].partition_point(entry => @slice(entry.key) < key)
  }
}
