test "values read back as they were written" (row: Row) { expect decode(encode(row)) == row }

test "keys sort as their values do" (a: (Int, Text, Int), b: (Int, Text, Int)) {
  first = encode([:int(a.0), :text(a.1), :int(a.2)])
  second = encode([:int(b.0), :text(b.1), :int(b.2)])
  expect (first < second) == (a < b)
}

test "the odd values are in order, and none begins with another" {
  rising: Row = [
    :null,
    :int(Int.min_value()),
    :int(-1),
    :int(0),
    :int(255),
    :int(256),
    :int(Int.max_value()),
    :text(""),
    :text("\0"),
    :text("a"),
    :text("a\0"),
    :text("ab"),
    :text("\u{10ffff}"),
  ]
  for at in 1..rising.size {
    expect encode([rising[at - 1]]) + [above_all] < encode([rising[at]])
  }

  expect decode(encode(rising)) == rising
}

test "bytes that decode are the encoding of what they decode to" (bytes: List<u8>) {
  expect decode(bytes) is none or decode(bytes).map(row => encode(row)) == bytes
}

test "a cell is read by its column's kind" {
  expect Kind.int.parse("-12") == :int(-12)
  expect Kind.int.parse(each("", "1.5", " 1", "9223372036854775808")) is none
  expect Kind.text.parse("it's")?.literal() == "'it''s'"
}
