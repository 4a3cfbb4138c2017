// Tables as CSV files. As in Postgres, an empty cell is null, and "" is an empty text.
import csv
import io
import streams
import system
import ./problems { Refused }
import ./schemas { Column, Table }
import ./values { Row, Value }

// Returns the position in the header of each of the table's columns.
fn match_header(table: Table, header: [Text]) -> List<Size> {
  for at, name in header {
    if table.find_column(name) is none {
      fail Refused { message: "{table.name} has no column {name}" }
    }

    if header[..at].has(name) { fail Refused { message: "{name} is listed twice" } }
  }

  table.columns.map(column => {
    header.find(column.name) else fail Refused { message: "the header lacks {column.name}" }
  })
}

fn parse_cell(column: Column, cell: Str, is_null: Bool) -> Value {
  if not is_null {
    return column.kind.parse(cell) else fail Refused { message: "{column.name} has to be an int" }
  }

  if not column.is_optional { fail Refused { message: "{column.name} can't be null" } }
  :null
}

type RowReader { cells: csv.LineReader, header: List<Size>? = none, nulls: List<Bool> = [] }

// Returns the row that a line completed, if it completed one.
fn RowReader.row(edit self, table: Table, outcome: csv.LineResult) -> Row? {
  if outcome is :invalid(kind) { fail Refused { message: "{kind.message()}" } }
  if outcome is :need_input { return none }
  header = @header else {
    @header = match_header(table, @cells.row)
    return none
  }

  if @cells.row.size != header.size {
    fail Refused { message: "expected {header.size.with_noun("cell", "cells")}" }
  }

  @cells.find_nulls(edit @nulls)
  List.filled_by(header.size, at => {
    parse_cell(table.columns[at], @cells.row[header[at]], @nulls[header[at]])
  })
}

pub fn read_rows<E>(path: Path, table: Table, visit: fn(Row) fails E) {
  var input = io.reader(path), lines = streams.LineReader.new_fail_fast(system.no_limit)
  var reader = RowReader { cells: csv.line_reader(',') }
  reader.cells.max_row_bytes = system.no_limit
  loop {
    has_line = lines.next(() => input.next()) catch streams.LineTooLong(_) {
      panic("lines have no limit")
    }

    outcome = if has_line {
      reader.cells.add_line(lines.line_with_ending())
    } else {
      reader.cells.end()
    }

    row = reader.row(table, outcome) catch e {
      fail Refused { message: "{path}:{reader.cells.line}: {e.message}" }
    }

    if row is some(complete) { visit(complete) }
    if not has_line { break }
  }

  if reader.header is none { fail Refused { message: "{path} has no header" } }
}

pub fn header_line(table: Table) -> Text {
  table.columns.map(column => copy column.name).join(",") + "\n"
}

pub fn row_line(row: [Value]) -> Text {
  cells: List<Text> = row.map(value => match value {
    :null => ""
    :int(number) => "{number}"
    :text(text) => text
  })

  var line = ""
  csv.add_row_with_nulls(edit line, cells, row.map(value => value is :null), ',')
  line
}
