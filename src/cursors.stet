// Reads several runs as if they were one.
import ./positions { Position }
import ./runs { Run }
import ./spaces { Division }

// Two entries of a tree have this key.
pub data DuplicateKey { key: List<u8> }

// The keys from `low` up to, but not including, `high`.
pub data Range { low: List<u8>, high: List<u8> }

pub spec fn Range.has(self, key: [u8]) -> Bool { @low[..] <= key < @high[..] }

pub fn Range.is_empty(self) -> Bool { @high <= @low }

pub fn Range.intersection(self, other: Range) -> Range {
  claim every key: List<u8> { result.has(key) == (@has(key) and other.has(key)) }

  Range { low: max(@low, other.low), high: min(@high, other.high) }
}

pub type Cursor {
  runs: [Run],
  positions: List<Position>,
  lowest: Size? = none,  // The run that has the current entry.
}

// It has no entry until its first seek, and after each seek it keeps to that key's space.
pub fn Cursor.new(runs: [Run], division: Division) -> Cursor {
  Cursor { runs, positions: runs.map(_ => Position(division)) }
}

pub fn Cursor.has_entry(self) -> Bool { @lowest is not none }

fn Cursor.current(self) -> Size { @lowest else panic("the cursor is at an entry") }

pub fn Cursor.key(self) -> [u8] { @positions[@current()].key() }

pub fn Cursor.value(self) -> [u8] { @positions[@current()].value() }

pub fn Cursor.is_below(self, key: [u8]) -> Bool { @has_entry() and @key() < key }

pub fn Cursor.is_at_prefix(self, prefix: [u8]) -> Bool {
  @has_entry() and @key().starts_with(prefix)
}

fn Cursor.find_lowest(edit self) {
  @lowest = none
  for at, position in @positions {
    if not position.has_entry() { continue }
    if @lowest is none or position.key() < @key() {
      @lowest = at
    } else if position.key() == @key() {
      fail DuplicateKey { key: position.key() }
    }
  }
}

// Moves to the first entry whose key isn't below this one.
pub fn Cursor.seek(edit self, key: [u8]) {
  for at, run in @runs { @positions[at].seek(run, key) }
  @find_lowest()
}

pub fn Cursor.next(edit self) {
  at = @current()
  @positions[at].next(@runs[at])
  @find_lowest()
}

// Seeks to the key, and returns whether it's there.
pub fn Cursor.find(edit self, key: [u8]) -> Bool {
  @seek(key)
  @has_entry() and @key() == key
}

fn Cursor.count_below(edit self, key: [u8]) -> Int {
  @seek(key)
  var count = 0
  for at, run in @runs { count += @positions[at].rank(run) }
  count
}

// Counts a range exactly, in two seeks, and leaves the cursor at its start.
pub fn Cursor.count(edit self, range: Range) -> Int {
  if range.is_empty() { return 0 }
  below_high = @count_below(range.high)
  below_high - @count_below(range.low)
}

// Visits the entries in a range, as far as the end of the space where it begins.
pub fn Cursor.for_each<E>(edit self, range: Range, visit: fn([u8], [u8]) fails E) {
  @seek(range.low)
  while @is_below(range.high) {
    visit(@key(), @value())
    @next()
  }
}

// Visits all of the entries. It begins at the empty key, so it sees every space.
pub fn Cursor.for_each_entry<E>(edit self, visit: fn([u8], [u8]) fails E) {
  @seek([])
  while @has_entry() {
    visit(@key(), @value())
    @next()
  }
}
