// Reads the CSV files that analysts export from their spreadsheets.
import csv
import time { Date }
import unicode
import ./period { Period }

// Why a file can't be used, and where.
pub data BadFile { message: Text }

// The only spaces that the csv library's `trim_cells` drops from the ends of a cell.
const library_spaces = ascii_set(" \t")

fn column_name(heading: Str) -> Text { unicode.trim(heading).lower_ascii() }

// A named reader refuses any repeated heading, so this adds its position to each that isn't wanted.
fn number_other_columns(text: Str, wanted: [Text]) -> Text {
  var header = csv.reader(text, ','), changes = List<csv.Change>()
  if not header.next() { return text }
  for at, heading in header.row {
    if not wanted.has(column_name(heading)) {
      changes.push(:set(header.row_number, at, "{heading} {at}"))
    }
  }

  csv.with_changes(text, csv.Writer.for_programs(','), changes) catch csv.MissingRow(_) {
    panic("the header was just read")
  }
}

// Reads the current row as if no cell had a space of any kind at its ends. A row that has spaces
// which the library would keep is written out without them, and read again.
fn decode_trimmed<Row: csv.Csv + Owned>(reader: csv.Reader, options: csv.RecordOptions) -> Row {
  if reader.row.all(cell => unicode.trim(cell).size == cell.trim_chars(library_spaces).size) {
    return reader.decode<Row>(options)
  }

  var writer = csv.Writer.for_programs(',')
  writer.write_row(reader.names)
  for cell in reader.row { writer.write_cell(unicode.trim(cell)) }
  var rows = csv.decode<Row>(writer.take_text(), ',', options) catch csv.RecordError(problem) {
    fail csv.RecordError { ..problem, line: reader.line }
  }

  rows.remove(0)
}

// Calls `handle` with each row and the number of its line. Columns are found by name, whatever
// their case or order, and other columns are ignored. Spaces at the ends of a cell are dropped.
//
// The file may lack the `optional` columns, but only all of them together.
pub fn each_row<Row: csv.Csv + Owned>(
  text: Str,
  optional: [Str] = [],
  handle: fn(Row, Size) fails BadFile,
) {
  {
    wanted = csv.column_names<Row>()
    numbered = number_other_columns(text, wanted)
    var reader = csv.named_reader(numbered, ',')
    reader.rename_columns(column_name)
    has_optional = optional.any(column => reader.names.has(column))
    for column in wanted {
      if not reader.names.has(column) and (has_optional or not optional.has(column)) {
        fail BadFile { message: "it has no column named {column}" }
      }
    }

    options = csv.RecordOptions { allow_missing: optional, trim_cells: true }
    while reader.next() {
      // A spreadsheet exports an empty row as a line of commas.
      if reader.row.all(cell => unicode.trim(cell).is_empty()) { continue }
      handle(decode_trimmed<Row>(reader, options), reader.line)
    }
  } catch e {
    match e {
      csv.ParseError(problem) => fail BadFile { message: "{problem}" }
      csv.RecordError(problem) => fail BadFile { message: "{problem}" }
      BadFile(problem) => fail problem
    }
  }
}

// The period that a row's start and end give.
pub fn period_of(start: Date, end: Date, line_number: Size) -> Period {
  if not (start < end) {
    fail BadFile { message: "end: must be after the start, on line {line_number}" }
  }

  Period { start, end }
}
