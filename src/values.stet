// The values in a row, and their encoding. Encoded values sort as the values do, and none is the
// beginning of another, so several can be joined to make a key.

pub table Kind {
  int
  text
}

pub type Value = null | int(Int) | text(Text)

pub type Row = List<Value>

const null_tag: u8 = 0
const int_tag: u8 = 1
const text_tag: u8 = 2

// No value begins with this byte, so `key + [above_all]` is above every key that begins with `key`.
pub const above_all: u8 = 0xff

// Reads a value as it's written in a CSV cell or on the command line.
pub fn Kind.parse(self, written: Str) -> Value? {
  match self {
    :int => :int(try written.to_int())
    :text => :text(written)
  }
}

// Returns the value as a plan would spell it.
pub fn Value.literal(self) -> Text {
  match self {
    :null => "null"
    :int(number) => "{number}"
    :text(text) => "'{text.replace("'", "''")}'"
  }
}

// Moves the Ints up into the u64s, in the same order.
fn to_unsigned(number: Int) -> u64 {
  claim result == number + (1 << 63)

  u64(i128(number) + (1 << 63))
}

fn from_unsigned(unsigned: u64) -> Int {
  claim result == unsigned - (1 << 63)

  Int(i128(unsigned) - (1 << 63))
}

pub fn Value.encode_to(self, edit out: List<u8>) {
  match self {
    :null => out.push(null_tag)
    :int(number) => {
      out.push(int_tag)
      out.put_be64(to_unsigned(number))
    }
    :text(text) => {
      out.push(text_tag)

      // UTF-8 has no 0xff, so adding one to each byte frees 0 to mark the end, with no escapes.
      for byte in text.bytes { out.push(byte + 1) }
      out.push(0)
    }
  }
}

pub fn encode(values: [Value]) -> List<u8> {
  var out = List<u8>()
  for value in values { value.encode_to(edit out) }
  out
}

// Returns the first value and the bytes after it.
fn decode_first(bytes: [u8]) -> (Value, [u8])? {
  tag = try bytes.first()
  if tag == null_tag { return (:null, bytes[1..]) }
  if tag == int_tag { return (:int(from_unsigned(try bytes.be64(1))), bytes[9..]) }
  if tag != text_tag { return none }

  (shifted, rest) = bytes[1..].cut(0)
  (:text(try shifted.map(byte => byte - 1).into_text()), try rest)
}

// Returns none if the bytes aren't a whole number of values.
pub fn decode(bytes: [u8]) -> Row? {
  var values = Row(), rest = bytes
  while not rest.is_empty() {
    (value, after) = try decode_first(rest)
    values.push(value)
    rest = after
  }

  values
}
