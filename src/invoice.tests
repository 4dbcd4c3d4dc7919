import ./samples { dated_header, january }

fn problem(text: Str) -> Text {
  _ = parse(text) catch bad { return bad.message }
  "no problem"
}

test "a spreadsheet's export is read" {
  text =
    "\u{feff}Minutes, Rate ,DESTINATION\r\n10, 0.0120 ,\"Korea, South\"\r\n,,\r\n5,0, Perú \r\n"
  expect parse(text)
    == [Line { destination: "Korea, South", rate: 0.012 }, Line { destination: "Perú", rate: 0 }]
}

test "a repeated line counts once, and a second rate is kept" {
  expect parse("destination,rate\nUK,0.01\nUK,0.010\nUK,0.02\n")
    == [Line { destination: "UK", rate: 0.01 }, Line { destination: "UK", rate: 0.02 }]
}

test "a mistake is reported with its place" {
  expect problem("") == "it has no column named destination"
  expect problem("destination,rate\n") == "it has no destinations"
  expect problem("destination,price\n") == "it has no column named rate"
  expect problem("destination,rate\nUK,1\n ,1\n") == "destination: can't be blank, on line 3"
  expect problem("destination,rate\nUK,cheap\n")
    == "rate: must be a number with at most 10 decimal places, on line 2"
  expect problem("destination,rate\nUK,0,5\n")
    == "a row has a different number of cells than the header, on line 2"
}

test "a rate is never rounded" {
  expect parse("destination,rate\nUK,0.0000000001\n")[0].rate == 0.0000000001
  expect parse("destination,rate\nUK,0.00000000011\n") fails BadFile { .. }
}

expect rate_text(0.0120) == "0.012" and rate_text(10) == "10" and rate_text(0) == "0"

test "a rate's text reads back as that rate" (rate: Rate) {
  expect parse("destination,rate\nUK,{rate_text(rate)}\n")[0].rate == rate
}

test "columns that aren't used may share a heading" {
  expect parse("destination,Currency,rate,Amount,Currency\nUK,EUR,0.01,5,USD\n")
    == [Line { destination: "UK", rate: 0.01 }]
}

// There are few headings, so that they often repeat.
table Heading | cell: Str {
  empty       | ""
  space       | " "
  minutes     | "Minutes"
  capitals    | "MINUTES"
  numbered    | "Minutes 1"
  like_rate   | "rate 2"
  two_lines   | "\"Amount,\n\"\"net\"\"\""
}

test "other columns change nothing, whatever their headings and wherever they are" (
  others: List<(Heading, u8)>,
  has_mark: Bool,
) {
  var header: List<Text> = ["Rate", "destination"], row: List<Text> = ["0.01", "UK"]
  for (heading, place) in others {
    at = place % (header.size + 1)
    header.insert(at, heading.cell)
    row.insert(at, "7")
  }

  text = "{if has_mark { "\u{feff}" } else { "" }}{header.join(",")}\n{row.join(",")}\n"
  expect parse(text) == [Line { destination: "UK", rate: 0.01 }]
  expect problem(text + row.join(",").replace("UK", ""))
    == "destination: can't be blank, on line {text.count("\n") + 1}"
}

test "two rate columns are a mistake, since either could be meant" {
  expect problem("destination,rate,{each("rate", " RATE")}\nUK,1,2\n")
    == "two columns have the same name, on line 1"
}

test "no kind of space at its ends is part of a name or a heading" {
  space = each(" ", "\t", "\u{a0}", "\u{2003}", "\u{202f}", "\u{3000}")
  expect parse("destination,rate\nUK{space},1\n{space}UK,1\n")
    == [Line { destination: "UK", rate: 1 }]
  expect parse("{space}destination,rate{space}\nUK,1\n{space},{space}\n").size == 1
  expect problem("destination,rate\n{space},1\n") == "destination: can't be blank, on line 2"
}

test "rows are one line only if their names, rates and dates all repeat" {
  lines = parse("""
    End,destination,rate, START
    2027-01-15,UK,0.01,2027-01-01
    2027-01-15 ,UK,0.010, 2027-01-01
    2027-01-16,UK,0.01,2027-01-01
    2027-01-15,UK,0.01,2027-01-14
    ,UK,0.01,
    """)
  expect lines.map(line => line.dates) == [january(1, 15), january(1, 16), january(14, 15), none]
}

test "a line whose dates are both blank is undated" {
  blank = each("", " ", "\"\"", "\u{a0}")
  expect parse("{dated_header}UK,1,{blank},{blank}\n") == parse("destination,rate\nUK,1\n")
}

test "a mistake in a line's dates is reported with its place" {
  (dates, message) = each(
    ("2027-01-01,", "start and end: only one is blank"),
    (" ,2027-01-01", "start and end: only one is blank"),
    ("2027-02-30,2027-03-01", "start: must be a date, such as 2026-01-02"),
    ("2027-01-01,01/02/2027", "end: must be a date, such as 2026-01-02"),
    ("2027-01-15,2027-01-15", "end: must be after the start"),
    ("2027-01-15,2027-01-14", "end: must be after the start"),
  )
  expect problem("{dated_header}UK,1,,\nUK,1,{dates}\n") == "{message}, on line 3"
}

test "the date columns come as a pair, once each" {
  expect problem("destination,rate,start\nUK,1,\n") == "it has no column named end"
  expect problem("destination,rate,end\nUK,1,\n") == "it has no column named start"
  expect problem("destination,rate,start,end,End\nUK,1,,,\n")
    == "two columns have the same name, on line 1"
}
