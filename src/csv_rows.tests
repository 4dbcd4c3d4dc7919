import ./groups
import ./invoice

table Space | text: Str {
  plain     | " "
  tab       | "\t"
  no_break  | "\u{a0}"
  figure    | "\u{2007}"
  narrow    | "\u{202f}"
  wide      | "\u{3000}"
  separator | "\u{2028}"
}

type Spaces = List<Space> where it.size <= 2
type Margins = [(Spaces, Spaces); 4]

fn padded(row: Str, margins: Margins) -> Text {
  var cells = List<Text>()
  for at, cell in row.split(',').list() {
    (before, after) = margins[at]
    cells.push(
      before.map(space => space.text).join("") + cell + after.map(space => space.text).join("")
    )
  }

  cells.join(",")
}

// A row that can be read as either file's, since its second cell is both a rate and a prefix.
const good_row = "UK,44,2027-01-01,2027-02-01"

// Returns what the row gives after a good one, in each kind of file, or what's wrong with it.
fn readings(row: Str) -> List<Text> {
  rows = "start,end\n{good_row}\n{row}\n"
  lines = "{invoice.parse("destination,rate,{rows}").map(line => "{line.destination} {line.rate} {line.span()}")}" catch bad {
    bad.message
  }

  entries = "{groups.parse("group,prefix,{rows}")}" catch bad { bad.message }
  [lines, entries]
}

test "spaces of any kind at the ends of any cells change nothing, not even a mistake" (
  margins: Margins,
) {
  row = each(
    "Peru Lima,511,2026-01-01,2028-01-01",
    "UK,+44,2027-01-01,2027-02-01",
    "UK,-0.0123,,",
    "UK,4x,2027-01-01,2027-02-01",
    "UK,44,2027-02-30,2027-03-01",
    ",44,2027-01-01,",
    ",,,",
  )
  expect readings(padded(row, margins)) == readings(row)
}

test "a space of any kind inside a rate, a prefix or a date is a mistake" (space: Space) {
  at = each(4, 10, 21)
  row = good_row[..at] + space.text + good_row[at..]
  expect readings(row)
    .all(reading => reading.contains("must be") and reading.ends_with("on line 3"))
}
