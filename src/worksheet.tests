import ./samples { dated_sheet, invoice_csv, january, sheet_for, table_of }

const mobile = "United Kingdom Mobile"
const o2 = "United Kingdom O2"
const later_o2 = "United Kingdom O2 from February"

test "a mapping that clashes is refused in either order, and changes nothing" {
  (first, second) =
    each((("UK Mob", mobile), ("UK Mob O2", o2)), (("UK Mob O2", o2), ("UK Mob", mobile)))
  var sheet = sheet_for(invoice_csv)
  sheet.map(first.0, first.1)
  expect sheet.map(second.0, second.1) fails Clash { .. }
  expect sheet.table == table_of([(first.0, first.1)])
  expect sheet.status(first.0) == :mapped(first.1, none) and sheet.status(second.0) == :unmapped
}

test "a refusal leaves the name's earlier mapping" {
  var sheet = sheet_for(invoice_csv, [("UK Mob", mobile)])
  sheet.map("UK Mob O2", later_o2)
  expect sheet.map("UK Mob O2", o2) fails Clash { .. }
  expect sheet.status("UK Mob O2") == :mapped(later_o2, none)
}

test "names can share a group only if they share a rate" {
  var sheet = sheet_for("destination,rate\nA,0.01\nB,0.010\nC,0.02\n", [("A", mobile)])
  sheet.map("B", mobile)
  expect sheet.map("C", mobile) fails Clash { .. }
}

test "a name that's billed at two rates clashes with itself" {
  var sheet = sheet_for("destination,rate\nA,0.01\nA,0.02\n")
  expect sheet.map("A", mobile) fails Clash { .. }
}

test "a name that isn't on this invoice keeps its mapping, and clashes with nothing" {
  var sheet = sheet_for(invoice_csv, [("Last month", mobile)])
  sheet.map("UK Mob O2", o2)
  expect sheet.table == table_of([("Last month", mobile), ("UK Mob O2", o2)])
}

test "saved mappings that now clash are both refused, until either is changed" {
  var sheet = sheet_for(invoice_csv, [("UK Mob", mobile), ("UK Mob O2", o2)])
  expect sheet.status("UK Mob") is :refused(group, _) and group == mobile
  expect sheet.status("UK Mob O2") is :refused(group, _) and group == o2

  // They don't hold up the rest of the invoice.
  sheet.map("FR Fix", "France Fixed")
  if each(true, false) { sheet.unmap("UK Mob O2") } else { sheet.map("UK Mob O2", later_o2) }
  expect sheet.status("UK Mob") == :mapped(mobile, none)
}

test "a saved mapping can outlive its group" {
  expect sheet_for(invoice_csv, [("UK Mob", "Gone")]).status("UK Mob") == :group_missing("Gone")
}

fn status_in_lima(rows: [Str]) -> Status {
  var sheet = dated_sheet(rows)
  sheet.map("Peru", "Lima")
  sheet.status("Peru")
}

test "a gap is the earliest run of billed days with no prefix, even across lines" {
  (early, late) = ("Peru,1,2027-01-01,2027-01-22", "Peru,2,2027-01-22,2029-01-01")
  expect status_in_lima([late, early]) == :mapped("Lima", january(20, 25))
  expect status_in_lima([late]) == :mapped("Lima", january(22, 25))
  expect status_in_lima([early, "Peru,1,2027-01-23,2027-02-01"]) == :mapped("Lima", january(20, 22))
}

test "undated lines, and other names' lines, make no gap and lengthen none" {
  expect status_in_lima(["Peru,1,,", "Chile,1,2027-01-01,2027-02-01"]) == :mapped("Lima", none)
  expect status_in_lima(["Peru,1,,", "Peru,1,2027-01-21,2027-01-22"])
    == :mapped("Lima", january(21, 22))
}

test "rates may differ on days when the group has no prefix, which shows as a gap" {
  expect status_in_lima(["Peru,1,2027-01-01,2027-01-25", "Peru,2,2027-01-20,2027-02-01"])
    == :mapped("Lima", january(20, 25))
}

test "names are mapped to groups of the same name, unless they have a mapping of any kind" {
  saved: List<(Text, Text)> = [("LIMA", "Gone"), ("Mobile", "Lima"), ("Last month", "O2")]
  var sheet = dated_sheet(["LIMA,1,,", "Mobile,1,,", "o2,2,,", "Chile,3,,"], saved)
  expect sheet.map_same_names() == Tally { count: 1, first_refusal: none }
  expect sheet.table == table_of(saved + [("o2", "O2")])
}

test "of two same names that clash, the later is refused, and the rest are mapped" {
  (first, second) = each(("Mobile", "O2"), ("O2", "Mobile"))
  var sheet = dated_sheet(["{first},1,,", "{second},2,,", "Lima,3,,"])
  tally = sheet.map_same_names()
  expect tally.count == 2 and tally.first_refusal?.ours.line.destination == second
  expect sheet.table == table_of([(first, first), ("Lima", "Lima")])
}

test "a same name gives way to a saved mapping, even one that's later or refused" {
  var sheet = dated_sheet(["Mobile,1,,", "UK,2,,", each("Other,3,,", "UK,3,,")], [("UK", "O2")])
  expect sheet.map_same_names().count == 0 and sheet.table == table_of([("UK", "O2")])
}

test "a same name that clashes with itself is refused, and holds up no other" {
  var sheet = dated_sheet(["Mobile,1,,", "Mobile,2,,", "O2,3,,"])
  expect sheet.map_same_names().count == 1 and sheet.table == table_of([("O2", "O2")])
}

test "spellings of one group's name share it unless their rates differ on a day" {
  var sheet = dated_sheet([
    "MOBILE,1,2027-01-01,2027-01-15",
    "mobile,2,2027-01-14,2027-01-20",
    "Mobile,3,2027-01-15,2027-02-01",
    "Mobilé,1,2027-01-01,2027-01-10",
  ])
  expect sheet.map_same_names().count == 3
  expect sheet.table.mappings.keys() == ["MOBILE", "Mobile", "Mobilé"]
}
