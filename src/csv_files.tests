import system { FakeDisk }
import ./schemas

with Fs, Disk, FileInfo, FileControl = FakeDisk.new()

fn round_trip(schema: Str, written: [Row]) -> List<Row> {
  table = schemas.parse(schema).tables[0]
  io.save("t.csv", header_line(table) + written.map(row => row_line(row)).join(""))
  var found = List<Row>()
  read_rows("t.csv", table, row => found.push(row))
  found
}

test "any rows read back from their CSV" (cells: List<(Int, Text?, Int?)>) {
  written: List<Row> = cells.map(((id, text, number)) => [
    :int(id),
    text.map(each => Value.text(each)) else :null,
    number.map(each => Value.int(each)) else :null,
  ])
  expect round_trip(`table t { a: int b: text? c: int? key (a) }`, written) == written
}

test "a text that looks blank, or is very long, reads back from a table of one column" {
  texts: List<Text> = ["", " ", "\t", "\n", "\r", "\r\n", "\u{feff}", "\0", "x".repeat(1 << 21)]
  written: List<Row> = texts.map(text => [:text(text)])
  expect round_trip(`table t { a: text key (a) }`, written) == written
}
