// The values in a row, and their encoding. Encoded values sort as the values do, and none is the
// beginning of another, so several can be joined to make a key.

pub table Kind {
  int
  text
}

pub type Value = null | int(Int) | text(Text)

pub type Row = List<Value>

const null_tag: u8 = 0
const int_tag: u8 = 1
const text_tag: u8 = 2

// No value begins with this byte, so `key + [above_all]` is above every key that begins with `key`.
pub const above_all: u8 = 0xff

// Reads a value as it's written in a CSV cell or on the command line.
pub fn Kind.parse(self, written: Str) -> Value? {
  match self {
    :int => :int(try written.to_int())
    :text => :text(written)
  }
}

// Returns the value as a plan would spell it.
pub fn Value.literal(self) -> Text {
  match self {
    :null => "null"
    :int(number) => "{number}"
    :text(text) => "'{text.replace("'", "''")}'"
  }
}

// Moves the Ints up into the u64s, in the same order.
fn to_unsigned(number: Int) -> u64 {
  claim result == number + (1 << 63)

  u64(i128(number) + (1 << 63))
}

fn from_unsigned(unsigned: u64) -> Int {
  claim result == unsigned - (1 << 63)

  Int(i128(unsigned) - (1 << 63))
}

proof fn no_byte_is_0xff(text: Str, at: Int) {
  require 0 <= at < text.size
  claim text[at] < 0xff

  prove is_utf8(text.bytes)
}

spec fn shifted(text: Str) -> [u8] {
  claim result.size == text.size
  claim every at in 0..text.size { result[at] == text[at] + 1 }

  prove every at in 0..text.size { text[at] < 0xff } by { no_byte_is_0xff(text, at) }

  text.bytes.map(byte => byte +% 1)
}

pub spec fn encoded(value: Value) -> [u8] {
  match value {
    :null => [null_tag]
    :int(number) => [int_tag] + big_endian_bytes(number + (1 << 63), 8)
    :text(text) => [text_tag] + shifted(text) + [0]
  }
}

pub fn Value.encode_to(self, edit out: List<u8>) {
  claim out == old out + encoded(self)

  match self {
    :null => out.push(null_tag)
    :int(number) => {
      out.push(int_tag)
      out.put_be64(to_unsigned(number))
    }
    :text(text) => {
      out.push(text_tag)

      // UTF-8 has no 0xff, so adding one to each byte frees 0 to mark the end, with no escapes.
      for byte in text.bytes { out.push(byte + 1) }

      out.push(0)
    }
  }
}

// Null is first. The two kinds are never in the same column.
spec fn is_before(first: Value, second: Value) -> Bool {
  match (first, second) {
    (:null, _) => second is not :null
    (:int(a), :int(b)) => a < b
    (:text(a), :text(b)) => a < b
    else => false
  }
}

// Keys are in the order of their first values, whatever follows those.
pub proof fn keys_keep_order(first: Value, second: Value, after_first: [u8], after_second: [u8]) {
  require is_before(first, second)
  claim (encoded(first) + after_first).less(encoded(second) + after_second)

  low = encoded(first) + after_first
  high = encoded(second) + after_second
  match (first, second) {
    (:int(a), :int(b)) => { big_endian_order(low[1..9], high[1..9]) }
    (:text(a), :text(b)) => {
      shared = a.bytes.common_prefix(b.bytes).size
      less_past(low, high, 1 + shared)
    }
    else => less_past(low, high, 0)
  }
}

pub fn encode(values: [Value]) -> List<u8> {
  var out = List<u8>()
  for value in values { value.encode_to(edit out) }
  out
}

// Returns the first value and the bytes after it.
fn decode_first(bytes: [u8]) -> (Value, [u8])? {
  claim every value: Value {
    if bytes.starts_with(encoded(value)) {
      result is some((first, rest)) and first == value and rest == bytes[encoded(value).size..]
    }
  }

  tag = try bytes.first()
  if tag == null_tag { return (:null, bytes[1..]) }
  if tag == int_tag { return (:int(from_unsigned(try bytes.be64(1))), bytes[9..]) }
  if tag != text_tag { return none }

  (body, rest) = bytes[1..].cut(0)
  unshifted = body.map(byte => byte - 1)
  prove every text: Text {
    if bytes.starts_with(encoded(:text(text))) { unshifted == text.bytes }
  }

  (:text(try unshifted.into_text()), try rest)
}

// Returns none if the bytes aren't a whole number of values.
pub fn decode(bytes: [u8]) -> Row? {
  var values = Row(), rest = bytes
  while not rest.is_empty() {
    (value, after) = try decode_first(rest)
    values.push(value)
    rest = after
  }

  values
}
