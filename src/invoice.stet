// A partner's invoice: its destination names, and the rates that it bills for them.
import csv
import ./csv_rows { BadFile }

// A rate with more places than this is refused. Rounding it could make two rates look the same.
pub type Rate = Decimal(10)

pub type Name = Text where not it.is_empty(), "can't be blank"

pub data Line { destination: Name, rate: Rate }

Line is csv.Csv

pub fn rate_text(rate: Rate) -> Text { rate.text().without_trailing_zeros() }

// Returns the lines in order. Rows that repeat a name and a rate count as one line.
pub fn parse(text: Str) -> List<Line> {
  var lines = Set<Line>()
  csv_rows.each_row<Line>(text, (line, _) => { _ = lines.add(line) })
  if lines.is_empty() { fail BadFile { message: "it has no destinations" } }
  lines.keys()
}
