// A partner's invoice: its destination names, and the rates that it bills for them.
import csv
import time { Date }
import ./csv_rows { BadFile }
import ./names { Name }
import ./period { Period }

// A rate with more places than this is refused. Rounding it could make two rates look the same.
pub type Rate = Decimal(10)

// An undated line's rate counts on every day.
pub data Line { destination: Name, rate: Rate, dates: Period? = none }

pub spec fn Line.counts_on(self, day: Date) -> Bool {
  @dates is not some(dates) or dates.covers(day)
}

// The days on which the line's rate counts.
pub fn Line.span(self) -> Period { @dates else period.all_time }

// The dates are read as text, since they may be blank.
data Row { destination: Text, rate: Rate, start: Text = "", end: Text = "" }

Row is csv.Csv

// Whether `short` is `full` less some zeros that follow its point, and maybe the point too.
spec fn drops_only_zeros(short: [u8], full: [u8]) -> Bool {
  point = full.find_or_end('.')
  full.starts_with(short)
    and short.size >= point
    and every at in short.size..full.size { full[at] == '0' or at == point }
}

pub fn rate_text(rate: Rate) -> Text {
  // A rate is shown exactly, so two that differ never look the same.
  claim drops_only_zeros(result.bytes, rate.text().bytes)

  rate.text().without_trailing_zeros()
}

fn parse_date(column: Str, cell: Str, line_number: Size) -> Date? {
  if cell.is_empty() { return none }
  Date.parse(cell) else fail BadFile {
    message: "{column}: must be a date, such as 2026-01-02, on line {line_number}",
  }
}

fn parse_dates(row: Row, line_number: Size) -> Period? {
  match (parse_date("start", row.start, line_number), parse_date("end", row.end, line_number)) {
    (some(start), some(end)) => csv_rows.period_of(start, end, line_number)
    (none, none) => none
    else => fail BadFile { message: "start and end: only one is blank, on line {line_number}" }
  }
}

// Returns the lines in order. Rows that repeat a name, a rate and dates count as one line.
pub fn parse(text: Str) -> List<Line> {
  var lines = Set<Line>()
  csv_rows.each_row<Row>(text, optional: ["start", "end"], (row, line_number) => {
    destination = Name.of(row.destination)
      else fail BadFile { message: "destination: can't be blank, on line {line_number}" }
    _ = lines.add(Line { destination, rate: row.rate, dates: parse_dates(row, line_number) })
  })

  if lines.is_empty() { fail BadFile { message: "it has no destinations" } }
  lines.keys()
}
