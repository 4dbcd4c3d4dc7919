// Ctrl-N in the picker.
import system { FakeDisk }
import ./keys { ctrl_n, down, shift_tab }
import ./picker { Picker, tally_words }
import ./samples { dated_sheet, lettered_sheet, sheet_for, table_of }
import ./table_file
import ./worksheet { Worksheet }

with Fs, Disk, FileInfo, FileControl = FakeDisk.new()

const own_groups_csv = """
  group,prefix,start,end
  Perú Lima,511,2026-01-01,2028-01-01
  France Fixed,331,2026-01-01,2028-01-01
  Chile Mobile,569,2027-01-15,2028-01-01
  Spain Mobile,346,2026-01-01,2028-01-01
  SPAIN MOBILE,347,2026-01-01,2028-01-01
  """

const two_same_names = "PERU - LIMA,0.0085\nUK Mob,0.012\nFrance Fixed,0.004"
const lima: (Text, Text) = ("PERU - LIMA", "Perú Lima")

fn own_groups_sheet(rows: Str, saved: [(Text, Text)] = []) -> Worksheet {
  sheet_for("destination,rate\n{rows}", saved, own_groups_csv)
}

test "Ctrl-N maps names to groups of the same name, and then has none left to map" {
  var picker = Picker.new(own_groups_sheet(two_same_names))
  expect picker.press("").contains("Invoice: 0 of 3 mapped") and not Fs.files.has("table.json")
  for count in [2, 0] {
    screen = picker.press(ctrl_n)
    expect screen.contains(tally_words(count)) and screen.contains("Invoice: 2 of 3 mapped")
    expect picker.go("") == "UK Mob"
    expect table_file.load("table.json") == table_of([lima, ("France Fixed", "France Fixed")])
  }
}

test "Ctrl-N leaves names that are only like a group's" {
  var picker =
    Picker.new(own_groups_sheet("Lima Peru,0.01\nPeruLima,0.01\nFrance,0.01\nFrance Fixed 2,0.01"))
  screen = picker.press(ctrl_n)
  expect screen.contains(tally_words(0)) and screen.contains("Invoice: 0 of 4 mapped")
}

test "Ctrl-N chooses among several groups only by the exact spelling" {
  var picker = Picker.new(own_groups_sheet("SPAIN MOBILE,0.02\nspain-mobile,0.02"))
  expect picker.press(ctrl_n).contains(tally_words(1)) and picker.go("") == "spain-mobile"
  expect table_file.load("table.json") == table_of([("SPAIN MOBILE", "SPAIN MOBILE")])
}

test "Ctrl-N keeps saved mappings, and clears what's typed" {
  saved: List<(Text, Text)> = [("France Fixed", "Spain Mobile"), ("Perú Lima", "Gone")]
  var picker =
    Picker.new(own_groups_sheet("Chile Mobile,0.03\nFrance Fixed,0.004\nPerú Lima,0.0085", saved))
  screen = picker.press("fra{ctrl_n}")
  expect screen.contains(tally_words(1)) and screen.contains("type part of its name")
  expect screen.contains("Perú Lima 0.0085 (missing) Gone") and picker.go("") == "Perú Lima"
  expect table_file.load("table.json") == table_of(saved + [("Chile Mobile", "Chile Mobile")])
}

test "Ctrl-N counts names and not lines, and stops at a gap" {
  rows = [
    "France Fixed,0.004,2027-01-01,2027-01-15",
    "France Fixed,0.005,2027-01-15,2027-02-01",
    "Chile Mobile,0.03,2027-01-01,2027-02-01",
  ]
  var picker = Picker.new(dated_sheet(rows, [], own_groups_csv))
  screen = picker.press(ctrl_n)
  expect screen.contains("Invoice: 2 of 2 mapped, 1 with a gap") and picker.go("") == "Chile Mobile"
  expect screen.contains(tally_words(2))
  expect screen.contains(`"Chile Mobile" is billed from 2027-01-01 until 2027-01-15`)
}

test "Ctrl-N goes back to the top when nothing is left to do" {
  var picker = Picker.new(own_groups_sheet("PERU - LIMA,0.0085\nFrance Fixed,0.004"))
  expect picker.row(down) == 1 and picker.row(ctrl_n) == 0
}

test "Ctrl-N refuses a name that would clash, and names both prefixes and the shared dates" {
  var picker = Picker.new(dated_sheet(["MOBILE,0.012,,", "o2,0.0145,,", "Lima,0.0085,,"]))
  screen = picker.press(ctrl_n)
  expect screen.contains(
    tally_words(2)
      + ` "o2" is refused.`
      + " Prefixes 447802 and 447 overlap from 2027-01-15 until 2028-01-01 (not included)."
      + ` 447802 is 0.0145 under "o2", but 447 is 0.012 under "MOBILE".`
  )
  expect screen.contains("o2 0.0145 (unmapped)") and picker.go("") == "o2"
  expect table_file.load("table.json") == table_of([("MOBILE", "Mobile"), ("Lima", "Lima")])
}

test "Ctrl-N counts a prefix's leading zeros, but not its plus sign" {
  groups_text = """
    group,prefix,start,end
    A,44,2026-01-01,2028-01-01
    B,0044,2026-01-01,2028-01-01
    C,+447,2026-01-01,2028-01-01
    """
  var picker = Picker.new(lettered_sheet([], groups_text))
  expect picker.press(ctrl_n).contains(
    tally_words(2)
      + ` "C" is refused.`
      + " Prefixes 447 and 44 overlap from 2026-01-01 until 2028-01-01 (not included)."
      + ` 447 is 0.03 under "C", but 44 is 0.01 under "A".`
  )
  expect table_file.load("table.json") == table_of([("A", "A"), ("B", "B")])
}

test "if Ctrl-N can't save, it maps nothing, and leaves the search and the selection" {
  (keys, typed, row) = each(("", "", 0), ("{down}fra", "fra", 1))
  var picker = Picker.new(own_groups_sheet(two_same_names))
  picker.table_path = "lost/table.json"
  screen = picker.press(keys + ctrl_n)
  expect screen.contains("Couldn't save the change") and screen.contains("Invoice: 0 of 3 mapped")
  expect not screen.contains("Names mapped")
  expect picker.app.search.typed == typed and picker.app.selected_line == row
}

test "Ctrl-N neither replaces nor counts a mapping that another run has just saved" {
  var picker = Picker.new(own_groups_sheet(two_same_names))
  var other = Picker.new(own_groups_sheet(two_same_names))
  _ = other.press("{shift_tab}chile\r")
  expect picker.press(ctrl_n).contains(tally_words(1))
  expect table_file.load("table.json") == table_of([lima, ("France Fixed", "Chile Mobile")])
}
