// Reads the CSV files that analysts export from their spreadsheets.
import csv

// Why a file can't be used, and where.
pub data BadFile { message: Text }

// Calls `handle` with each row and the number of its line. Columns are found by name, whatever
// their case or order, and other columns are ignored. Spaces around a cell are dropped.
pub fn each_row<Row: csv.Csv + Owned>(text: Str, handle: fn(Row, Size) fails BadFile) {
  {
    var reader = csv.named_reader(text, ',')
    reader.rename_columns(name => name.trim().lower_ascii())
    for column in csv.column_names<Row>() {
      if not reader.names.has(column) {
        fail BadFile { message: "it has no column named {column}" }
      }
    }

    while reader.next() {
      // A spreadsheet exports an empty row as a line of commas.
      if reader.row.all(cell => cell.is_blank()) { continue }
      handle(reader.decode<Row>(csv.RecordOptions { trim_cells: true }), reader.line)
    }
  } catch e {
    match e {
      csv.ParseError(problem) => fail BadFile { message: "{problem}" }
      csv.RecordError(problem) => fail BadFile { message: "{problem}" }
      BadFile(problem) => fail problem
    }
  }
}
