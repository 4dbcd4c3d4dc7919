// Dated lines, and their gaps, as the picker shows them.
import system { FakeDisk }
import ./keys { ctrl_x, down, shift_tab, up }
import ./picker { Picker }
import ./samples {
  changing_groups_csv, dated_header, dated_sheet, greek_groups_csv, sheet_for, table_of,
}
import ./table_file

with Fs, Disk, FileInfo, FileControl = FakeDisk.new()

const early_mobile = "UK Mob,0.012,2027-01-01,2027-01-15"
const late_mobile = "UK Mob,0.011,2027-01-15,2027-02-01"
const mobile: (Text, Text) = ("UK Mob", "Mobile")

const peru_rows: List<Str> = [
  "UK Mob,0.012,2027-01-01,2027-02-01",
  "Peru,0.0085,2027-01-01,2027-01-22",
  "Peru,0.009,2027-01-22,2027-02-01",
]

const peru_gap =
  `"Peru" is billed from 2027-01-20 until 2027-01-25 (not included), when "Lima" has no prefix.`

test "the invoice has columns for dates only if a line is dated" {
  var dated = Picker.new(dated_sheet(["A,1,,", "B,2,2027-01-01,9999-12-31"]))
  var undated = Picker.new(dated_sheet(["A,1,,"]))
  screen = dated.press("")
  expect screen.contains("Destination Rate Start End excl. Group")
  expect screen.contains("A 1 (unmapped)")
    and screen.contains("B 2 2027-01-01 9999-12-31 (unmapped)")
  expect undated.press("").contains("Destination Rate Group")
}

test "a prefix that shares no day with the selected line isn't billed" {
  var picker = Picker.new(dated_sheet(["Peru,0.0085,2027-01-10,2027-01-25"]))
  screen = picker.press(each("lima", "lima\r"))
  expect screen.contains("511 2026-01-01 2027-01-10 not billed")
  expect screen.contains("5112 2027-01-10 2027-01-20 0.0085")
  expect screen.contains("519 2027-01-25 2028-01-01 not billed")
}

test "a name whose rate changes is mapped once, and each line shows its own rate" {
  var picker =
    Picker.new(dated_sheet([early_mobile, late_mobile, "Peru,0.0085,2027-01-01,2027-01-20"]))
  expect picker.press("").contains("Invoice: 0 of 2 mapped")
  expect picker.go("\t") == "Peru" and picker.row(shift_tab) == 0
  screen = picker.press("mobile\r")
  expect screen.contains("Saved.") and screen.contains("Invoice: 1 of 2 mapped")
  expect screen.contains("447 2026-01-01 2028-01-01 0.012")
  expect picker.press(down).contains("447 2026-01-01 2028-01-01 0.011")
}

test "a refusal has just the days that are common to both lines and both periods" {
  early_o2 = "UK O2,0.011,2027-01-15,2027-01-20"
  var picker = Picker.new(
    dated_sheet(
      [early_mobile, late_mobile, early_o2, "UK O2,0.0145,2027-01-20,2027-03-01"],
      [mobile],
    )
  )
  expect picker.press("o2\r").contains(
    "Refused. Prefixes 447802 and 447 overlap from 2027-01-20 until 2027-02-01 (not included)."
      + ` 447802 is 0.0145 under "UK O2", but 447 is 0.011 under "UK Mob".`
  )

  picker = Picker.new(
    dated_sheet(
      [early_mobile, late_mobile, early_o2, "UK O2,0.0145,2027-02-01,2027-03-01"],
      [mobile],
    )
  )
  screen = picker.press("o2\r")
  expect screen.contains("Saved. Every name is mapped.") and not screen.contains("gap")
}

test "a name clashes with itself if two of its rates share a day" {
  var picker = Picker.new(dated_sheet(["UK Mob,0.012,2027-01-01,2027-01-16", late_mobile]))
  expect picker.press("mobile\r").contains(
    "Refused. Prefixes 447 and 447 overlap from 2027-01-15 until 2027-01-16 (not included)."
      + ` 447 is 0.012 under "UK Mob", but 447 is 0.011 under "UK Mob".`
  )
}

test "an undated line's rate counts on every day" {
  var picker =
    Picker.new(dated_sheet(["UK Mob,0.012,,", "UK O2,0.0145,2027-01-01,2027-02-01"], [mobile]))
  expect picker.press("o2\r")
    .contains("Refused. Prefixes 447802 and 447 overlap from 2027-01-15 until 2027-02-01")
}

test "saved mappings are judged by this invoice's dates" {
  saved = [mobile, ("UK O2", "O2")]
  month = "UK Mob,0.012,2027-01-01,2027-02-01"
  var picker = Picker.new(dated_sheet([month, "UK O2,0.0145,2027-02-01,2027-03-01"], saved))
  expect picker.press("").contains("Invoice: 2 of 2 mapped ─")

  (invoice_text, end) = each(
    ("{dated_header}{month}\nUK O2,0.0145,2027-01-01,2027-03-01", "2027-02-01"),
    ("destination,rate\nUK Mob,0.012\nUK O2,0.0145", "2028-01-01"),
  )
  picker = Picker.new(sheet_for(invoice_text, saved, changing_groups_csv))
  for screen in [picker.press(""), picker.press(down)] {
    expect screen.contains("Invoice: 0 of 2 mapped ─") and not screen.contains("gap")
    expect screen.contains("(refused) Mobile") and screen.contains("(refused) O2")
    expect screen.contains("overlap from 2027-01-15 until {end}")
  }
}

test "a group that isn't in force avoids a clash, and is saved with a gap" {
  var picker =
    Picker.new(dated_sheet(["UK Mob,0.012,,", "UK O2,0.0145,2027-01-01,2027-01-15"], [mobile]))
  screen = picker.press("o2\r")
  expect screen.contains("Saved.") and screen.contains("(gap) O2")
  expect screen.contains(
    `"UK O2" is billed from 2027-01-01 until 2027-01-15 (not included), when "O2" has no prefix.`
  )
  expect table_file.load("table.json") == table_of([mobile, ("UK O2", "O2")])
}

test "a gap shows on all of its name's lines, and a new run starts there" {
  var picker = Picker.new(dated_sheet(peru_rows))
  saved = picker.press("mobile\r\rlima\r")
  expect saved.contains("Invoice: 2 of 2 mapped, 1 with a gap") and saved.contains(peru_gap)
  expect saved.count("(gap) Lima") == 2

  mappings = table_file.load("table.json").mappings.into_list()
  picker = Picker.new(dated_sheet(peru_rows, mappings))
  first = picker.press("")
  expect picker.app.selected_line == 1 and first.contains(peru_gap)
  expect first.contains("511 2026-01-01 2027-01-10 0.0085")
  expect first.contains("5112 2027-01-10 2027-01-20 0.0085")
  expect first.contains("519 2027-01-25 2028-01-01 not billed")

  second = picker.press(down)
  expect second.contains(peru_gap)
  expect second.contains("511 2026-01-01 2027-01-10 not billed")
  expect second.contains("5112 2027-01-10 2027-01-20 not billed")
  expect second.contains("519 2027-01-25 2028-01-01 0.009")
  expect picker.row(up + up) == 0 and picker.row(each("\t", "\r", shift_tab)) == 1
}

test "once every name is mapped, Enter goes on to one that has a gap" {
  rows = ["A,0.01,2027-01-01,2027-02-01", "B,0.02,2027-12-01,2028-02-01"]
  var picker = Picker.new(dated_sheet(rows, [("B", "Beta")], greek_groups_csv))
  saved = picker.press("alpha\r")
  expect saved.contains("Invoice: 2 of 2 mapped, 1 with a gap")
  expect saved.contains("Saved. Enter goes to the next name that's unmapped or has a gap.")
  expect picker.press("\r").contains(
    `To choose another group, type part of its name. "B" is billed from 2028-01-01 until`
      + ` 2028-02-01 (not included), when "Beta" has no prefix.`
  )
}

test "a gap is still explained after a change that couldn't be saved" {
  var picker = Picker.new(dated_sheet(peru_rows, [mobile, ("Peru", "Lima")]))
  Fs.free_bytes = 0
  screen = picker.press(ctrl_x)
  expect screen.contains("Couldn't save") and screen.contains(peru_gap)
}

test "a refused mapping shows no gap" {
  var picker = Picker.new(
    dated_sheet(["A,1,2027-01-01,2027-02-01", "A,2,2027-01-01,2027-02-01"], [("A", "Lima")])
  )
  screen = picker.press("")
  expect screen.contains("(refused) Lima") and not screen.contains("gap")
  expect not screen.contains("has no prefix")
}
