// Reads the CSV files that analysts export from their spreadsheets.
import csv
import unicode

// Why a file can't be used, and where.
pub data BadFile { message: Text }

fn column_name(heading: Str) -> Text { unicode.trim(heading).lower_ascii() }

// A named reader refuses any repeated heading, so this adds its position to each that isn't wanted.
fn number_other_columns(text: Str, wanted: [Text]) -> Text {
  var header = csv.reader(text, ','), changes = List<csv.Change>()
  if not header.next() { return text }
  for at, heading in header.row {
    if not wanted.has(column_name(heading)) {
      changes.push(:set(header.row_number, at, "{heading} {at}"))
    }
  }

  csv.with_changes(text, csv.Writer.for_programs(','), changes) catch csv.MissingRow(_) {
    panic("the header was just read")
  }
}

// Calls `handle` with each row and the number of its line. Columns are found by name, whatever
// their case or order, and other columns are ignored. ASCII spaces around a cell are dropped.
pub fn each_row<Row: csv.Csv + Owned>(text: Str, handle: fn(Row, Size) fails BadFile) {
  {
    wanted = csv.column_names<Row>()
    numbered = number_other_columns(text, wanted)
    var reader = csv.named_reader(numbered, ',')
    reader.rename_columns(column_name)
    for column in wanted {
      if not reader.names.has(column) {
        fail BadFile { message: "it has no column named {column}" }
      }
    }

    while reader.next() {
      // A spreadsheet exports an empty row as a line of commas.
      if reader.row.all(cell => unicode.trim(cell).is_empty()) { continue }
      handle(reader.decode<Row>(csv.RecordOptions { trim_cells: true }), reader.line)
    }
  } catch e {
    match e {
      csv.ParseError(problem) => fail BadFile { message: "{problem}" }
      csv.RecordError(problem) => fail BadFile { message: "{problem}" }
      BadFile(problem) => fail problem
    }
  }
}
