const header = "group,prefix,start,end\n"

fn problem(row: Str) -> Text {
  _ = parse("{header}{row}\n") catch bad { return bad.message }
  "no problem"
}

test "a group's rows needn't be next to each other" {
  groups = parse("""
    {header}UK,+447,2027-01-01,2027-02-01
    France,033,2027-01-01,2027-02-01
    UK,441,2026-01-01,9999-12-31
    """)
  expect groups.keys() == ["UK", "France"]
  expect groups["UK"].map(entry => "{entry.prefix} {entry.period.start} {entry.period.end}")
    == ["447 2027-01-01 2027-02-01", "441 2026-01-01 9999-12-31"]
  expect groups["France"][0].prefix == "033"
}

test "a period has at least one day" {
  expect problem("UK,44,2027-01-01,2027-01-02") == "no problem"
  expect problem("UK,44,2027-01-01,{each("2027-01-01", "2026-12-31")}")
    == "end: must be after the start, on line 2"
}

test "a mistake is reported with its place" {
  expect problem(",44,2027-01-01,2027-02-01") == "group: can't be blank, on line 2"
  expect problem("UK,{each("", "44x")},2027-01-01,2027-02-01")
    == "prefix: must be digits, on line 2"
  expect problem("UK,44,2027-01-01,{each("2027-02-29", "01/02/2027", "")}")
    == "end: must be a date, such as 2026-01-02, on line 2"
}

test "no kind of space at its ends makes a name another group's" {
  space = each(" ", "\t", "\u{a0}", "\u{2003}", "\u{202f}", "\u{3000}")
  dates = "2027-01-01,2027-02-01"
  groups = parse("{header}UK,441,{dates}\nUK{space},442,{dates}\n{space}UK,443,{dates}\n")
  expect groups.keys() == ["UK"] and groups["UK"].size == 3
  expect problem("{space},44,{dates}") == "group: can't be blank, on line 2"
}
