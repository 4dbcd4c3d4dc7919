// A partner's invoice: its destination names, and the rates that it bills for them.
import csv
import unicode
import ./csv_rows { BadFile }

// A rate with more places than this is refused. Rounding it could make two rates look the same.
pub type Rate = Decimal(10)

pub type Name = Text where not it.is_empty()

pub data Line { destination: Name, rate: Rate }

data Row { destination: Text, rate: Rate }

Row is csv.Csv

// Drops every kind of space from a cell's ends, since the analyst can't see any of them.
pub fn parse_name(cell: Str) -> Name? { Name.of(unicode.trim(cell)) }

// Whether `short` is `full` less some zeros that follow its point, and maybe the point too.
spec fn drops_only_zeros(short: [u8], full: [u8]) -> Bool {
  point = full.find_or_end('.')
  full.starts_with(short)
    and short.size >= point
    and every at in short.size..full.size { full[at] == '0' or at == point }
}

pub fn rate_text(rate: Rate) -> Text {
  // A rate is shown exactly, so two that differ never look the same.
  claim drops_only_zeros(result.bytes, rate.text().bytes)

  rate.text().without_trailing_zeros()
}

// Returns the lines in order. Rows that repeat a name and a rate count as one line.
pub fn parse(text: Str) -> List<Line> {
  var lines = Set<Line>()
  csv_rows.each_row<Row>(text, (row, line_number) => {
    destination = parse_name(row.destination)
      else fail BadFile { message: "destination: can't be blank, on line {line_number}" }
    _ = lines.add(Line { destination, rate: row.rate })
  })

  if lines.is_empty() { fail BadFile { message: "it has no destinations" } }
  lines.keys()
}
