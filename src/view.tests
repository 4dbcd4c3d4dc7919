// A Session runs the view with no terminal.
import io
import system { FakeDisk }
import ./invoice { Rate }
import ./keys { backspace, ctrl_n, ctrl_x, down, escape, page_down, page_up, shift_tab, up }
import ./mapping_table
import ./samples {
  changing_groups_csv, dated_header, dated_sheet, france, invoice_csv, lettered_sheet, o2,
  sheet_for, table_of, uk,
}
import ./table_file
import ./worksheet { Worksheet }

with Fs, Disk, FileInfo, FileControl = FakeDisk.new()

type Picker { app: App, session: ui.Session, table_path: Path = "table.json" }

fn Picker.new(take sheet: Worksheet, size: (Int, Int) = (80, 24)) -> Picker {
  Picker { app: App.new(sheet), session: ui.Session.new(size) }
}

fn Picker.draw(edit self, keys: Str) -> Text {
  @session.send_keys(keys)
  frame = @session.render((edit provider) => with ui.View = edit provider {
    show(edit @app, @table_path)
  })

  frame.text()
}

// Returns the words on the screen after these keys, with one space between each.
fn Picker.press(edit self, keys: Str) -> Text { @draw(keys).words().list().join(" ") }

// Returns the selected destination after these keys.
fn Picker.go(edit self, keys: Str) -> Text {
  _ = @press(keys)
  @app.line().destination
}

test "it starts at the first unmapped name, and Tab skips the mapped ones" {
  var picker = Picker.new(sheet_for(invoice_csv, [uk]))
  expect picker.press("").contains("1 of 3 mapped")
  expect picker.go("") == "UK Mob O2"
  expect picker.go("\t") == "FR Fix"
  expect picker.go("\t") == "UK Mob O2"
  expect picker.go(shift_tab) == "FR Fix"
}

// Returns the position of the selected line after these keys.
fn Picker.row(edit self, keys: Str) -> Size {
  _ = @press(keys)
  @app.selected_line
}

test "the heading counts names, and Tab takes them in the order of their first lines" {
  var picker = Picker.new(sheet_for("destination,rate\nA,1\nB,1\nA,2\nC,1\nB,2\n"))
  expect picker.press("").contains("0 of 3 mapped")
  expect picker.row(down + down) == 2 and picker.row(each("\t", "\r")) == 1
  expect picker.row(down + down + down) == 4 and picker.row(shift_tab) == 0
}

test "Tab stays on a name's later line if no other name is unmapped" {
  var picker = Picker.new(sheet_for("destination,rate\nA,1\nA,2\nFR Fix,1\n", [france]))
  expect picker.row(down + each("\t", "\r", shift_tab)) == 1
}

test "a mapped name shows its rate beside its group's prefixes and periods" {
  var picker = Picker.new(sheet_for(invoice_csv, [france]))
  screen = picker.press(down + down)
  expect screen.contains("Mapped: France Fixed")
  expect screen.contains("331 2026-01-01 2028-01-01 0.004")
  expect screen.contains("332 2026-06-01 2027-06-01 0.004")
}

test "the invoice has columns for dates only if a line is dated" {
  var dated = Picker.new(dated_sheet(["A,1,,", "B,2,2027-01-01,9999-12-31"]))
  var undated = Picker.new(dated_sheet(["A,1,,"]))
  screen = dated.press("")
  expect screen.contains("Destination Rate Start End excl. Group")
  expect screen.contains("A 1 (unmapped)")
    and screen.contains("B 2 2027-01-01 9999-12-31 (unmapped)")
  expect undated.press("").contains("Destination Rate Group")
}

test "a prefix that shares no day with the selected line isn't billed" {
  var picker = Picker.new(dated_sheet(["Peru,0.0085,2027-01-10,2027-01-25"]))
  screen = picker.press(each("lima", "lima\r"))
  expect screen.contains("511 2026-01-01 2027-01-10 not billed")
  expect screen.contains("5112 2027-01-10 2027-01-20 0.0085")
  expect screen.contains("519 2027-01-25 2028-01-01 not billed")
}

test "Page Down scrolls the prefixes, and stays on the name" {
  var picker = Picker.new(sheet_for(invoice_csv, [france]), size: (80, 12))
  expect not picker.press(down + down).contains("332 ")
  expect picker.press(page_down).contains("332 ")
}

test "saved mappings that this invoice can't use count as unmapped, and say why" {
  var picker = Picker.new(sheet_for(invoice_csv, [uk, o2, ("FR Fix", "Gone")]))
  screen = picker.press("")
  expect screen.contains("0 of 3 mapped") and screen.contains("(refused) United Kingdom O2")
  expect screen.contains("Prefixes 447 and 4478 overlap from 2027-01-15 until 2027-02-01")
  expect picker.press("\t\t").contains(`The saved group, "Gone", no longer exists.`)
}

test "typing previews the best match, and Down moves through the matches" {
  var picker = Picker.new(sheet_for(invoice_csv))
  expect picker.press("o2").contains("4478 2027-01-15 2027-03-01 0.012")
  expect picker.press(down).contains("Preview: United Kingdom O2 from February")
  expect picker.go(down + down) == "UK Mob"
}

test "Down stays on the name when nothing matches" {
  var picker = Picker.new(sheet_for(invoice_csv))
  expect picker.press("zz").contains("No group matches.")
  expect picker.go(down) == "UK Mob"
}

test "Escape clears the search, and so does moving to another name" {
  var picker = Picker.new(sheet_for(invoice_csv))
  expect picker.press("o2").contains("Preview")
  expect not picker.press(each(escape, "\t")).contains("Preview")
}

test "Enter saves a mapping and shows it, and another Enter goes on to the next name" {
  var picker = Picker.new(sheet_for(invoice_csv, [france]))
  screen = picker.press("uk mob\r")
  expect screen.contains("Saved.") and screen.contains("2 of 3 mapped")
  expect screen.contains("Mapped: United Kingdom Mobile")
  expect screen.contains("447 2027-01-01 2027-02-01 0.012")
  expect table_file.load("table.json") == table_of([france, uk])
  expect picker.go("\r") == "UK Mob O2"
}

test "a refusal names both prefixes and the shared dates, and another match can be tried" {
  var picker = Picker.new(sheet_for(invoice_csv, [uk, france]))
  expect picker.press("o2\r").contains(
    "Refused. Prefixes 4478 and 447 overlap from 2027-01-15 until 2027-02-01 (not included)."
      + ` 4478 is 0.025 under "UK Mob O2", but 447 is 0.012 under "UK Mob".`
  )
  expect picker.app.sheet.table == table_of([uk, france])
  expect picker.press("{down}\r").contains("Saved. Every name is mapped.")
}

const early_mobile = "UK Mob,0.012,2027-01-01,2027-01-15"
const late_mobile = "UK Mob,0.011,2027-01-15,2027-02-01"
const mobile: (Text, Text) = ("UK Mob", "Mobile")

test "a name whose rate changes is mapped once, and each line shows its own rate" {
  var picker =
    Picker.new(dated_sheet([early_mobile, late_mobile, "Peru,0.0085,2027-01-01,2027-01-20"]))
  expect picker.press("").contains("Invoice: 0 of 2 mapped")
  expect picker.go("\t") == "Peru" and picker.row(shift_tab) == 0
  screen = picker.press("mobile\r")
  expect screen.contains("Saved.") and screen.contains("Invoice: 1 of 2 mapped")
  expect screen.contains("447 2026-01-01 2028-01-01 0.012")
  expect picker.press(down).contains("447 2026-01-01 2028-01-01 0.011")
}

test "a refusal has just the days that are common to both lines and both periods" {
  early_o2 = "UK O2,0.011,2027-01-15,2027-01-20"
  var picker = Picker.new(
    dated_sheet(
      [early_mobile, late_mobile, early_o2, "UK O2,0.0145,2027-01-20,2027-03-01"],
      [mobile],
    )
  )
  expect picker.press("o2\r").contains(
    "Refused. Prefixes 447802 and 447 overlap from 2027-01-20 until 2027-02-01 (not included)."
      + ` 447802 is 0.0145 under "UK O2", but 447 is 0.011 under "UK Mob".`
  )

  picker = Picker.new(
    dated_sheet(
      [early_mobile, late_mobile, early_o2, "UK O2,0.0145,2027-02-01,2027-03-01"],
      [mobile],
    )
  )
  screen = picker.press("o2\r")
  expect screen.contains("Saved. Every name is mapped.") and not screen.contains("gap")
}

test "a name clashes with itself if two of its rates share a day" {
  var picker = Picker.new(dated_sheet(["UK Mob,0.012,2027-01-01,2027-01-16", late_mobile]))
  expect picker.press("mobile\r").contains(
    "Refused. Prefixes 447 and 447 overlap from 2027-01-15 until 2027-01-16 (not included)."
      + ` 447 is 0.012 under "UK Mob", but 447 is 0.011 under "UK Mob".`
  )
}

test "an undated line's rate counts on every day" {
  var picker =
    Picker.new(dated_sheet(["UK Mob,0.012,,", "UK O2,0.0145,2027-01-01,2027-02-01"], [mobile]))
  expect picker.press("o2\r")
    .contains("Refused. Prefixes 447802 and 447 overlap from 2027-01-15 until 2027-02-01")
}

test "saved mappings are judged by this invoice's dates" {
  saved = [mobile, ("UK O2", "O2")]
  month = "UK Mob,0.012,2027-01-01,2027-02-01"
  var picker = Picker.new(dated_sheet([month, "UK O2,0.0145,2027-02-01,2027-03-01"], saved))
  expect picker.press("").contains("Invoice: 2 of 2 mapped ─")

  (invoice_text, end) = each(
    ("{dated_header}{month}\nUK O2,0.0145,2027-01-01,2027-03-01", "2027-02-01"),
    ("destination,rate\nUK Mob,0.012\nUK O2,0.0145", "2028-01-01"),
  )
  picker = Picker.new(sheet_for(invoice_text, saved, changing_groups_csv))
  for screen in [picker.press(""), picker.press(down)] {
    expect screen.contains("Invoice: 0 of 2 mapped ─") and not screen.contains("gap")
    expect screen.contains("(refused) Mobile") and screen.contains("(refused) O2")
    expect screen.contains("overlap from 2027-01-15 until {end}")
  }
}

const peru_gap =
  `"Peru" is billed from 2027-01-20 until 2027-01-25 (not included), when "Lima" has no prefix.`

const peru_rows: List<Str> = [
  "UK Mob,0.012,2027-01-01,2027-02-01",
  "Peru,0.0085,2027-01-01,2027-01-22",
  "Peru,0.009,2027-01-22,2027-02-01",
]

test "a group that isn't in force avoids a clash, and is saved with a gap" {
  var picker =
    Picker.new(dated_sheet(["UK Mob,0.012,,", "UK O2,0.0145,2027-01-01,2027-01-15"], [mobile]))
  screen = picker.press("o2\r")
  expect screen.contains("Saved.") and screen.contains("(gap) O2")
  expect screen.contains(
    `"UK O2" is billed from 2027-01-01 until 2027-01-15 (not included), when "O2" has no prefix.`
  )
  expect table_file.load("table.json") == table_of([mobile, ("UK O2", "O2")])
}

test "a gap shows on all of its name's lines, and a new run starts there" {
  var picker = Picker.new(dated_sheet(peru_rows))
  saved = picker.press("mobile\r\rlima\r")
  expect saved.contains("Invoice: 2 of 2 mapped, 1 with a gap") and saved.contains(peru_gap)
  expect saved.count("(gap) Lima") == 2

  mappings = table_file.load("table.json").mappings.into_list()
  picker = Picker.new(dated_sheet(peru_rows, mappings))
  first = picker.press("")
  expect picker.app.selected_line == 1 and first.contains(peru_gap)
  expect first.contains("511 2026-01-01 2027-01-10 0.0085")
  expect first.contains("5112 2027-01-10 2027-01-20 0.0085")
  expect first.contains("519 2027-01-25 2028-01-01 not billed")

  second = picker.press(down)
  expect second.contains(peru_gap)
  expect second.contains("511 2026-01-01 2027-01-10 not billed")
  expect second.contains("5112 2027-01-10 2027-01-20 not billed")
  expect second.contains("519 2027-01-25 2028-01-01 0.009")
  expect picker.row(up + up) == 0 and picker.row(each("\t", "\r", shift_tab)) == 1
}

test "a gap is still explained after a change that couldn't be saved" {
  var picker = Picker.new(dated_sheet(peru_rows, [mobile, ("Peru", "Lima")]))
  Fs.free_bytes = 0
  screen = picker.press(ctrl_x)
  expect screen.contains("Couldn't save") and screen.contains(peru_gap)
}

test "a refused mapping shows no gap" {
  var picker = Picker.new(
    dated_sheet(["A,1,2027-01-01,2027-02-01", "A,2,2027-01-01,2027-02-01"], [("A", "Lima")])
  )
  screen = picker.press("")
  expect screen.contains("(refused) Lima") and not screen.contains("gap")
  expect not screen.contains("has no prefix")
}

test "Enter maps nothing unless a group is chosen" {
  var picker = Picker.new(sheet_for(invoice_csv))
  expect picker.press(each("\r\r\r\r", "zz\r")).contains("0 of 3 mapped")
}

test "Ctrl-X removes a mapping, which can settle a clash" {
  var picker = Picker.new(sheet_for(invoice_csv, [uk, o2]))
  screen = picker.press(ctrl_x)
  expect screen.contains(`The mapping to "United Kingdom Mobile" is removed.`)
  expect screen.contains("1 of 3 mapped") and table_file.load("table.json") == table_of([o2])
}

test "Ctrl-X names the group that it removed, even if another run has changed that" {
  var picker = Picker.new(sheet_for(invoice_csv, [uk]))
  var other = Picker.new(sheet_for(invoice_csv, [uk]))
  (keys, message) = each(
    ("france\r", `The mapping to "France Fixed" is removed.`),
    (ctrl_x, "Another run has already removed that mapping."),
  )
  _ = other.press(up + keys)
  expect picker.press(up + ctrl_x).contains(message)
  expect table_file.load("table.json") == table_of([])
}

test "a mapping that can't be saved isn't shown as made, and can be tried again" {
  var picker = Picker.new(sheet_for(invoice_csv))
  Fs.free_bytes = 0
  screen = picker.press("uk mob\r")
  expect screen.contains("Couldn't save") and screen.contains("0 of 3 mapped")
  Fs.free_bytes = 1_000_000
  expect picker.press("\r").contains("1 of 3 mapped")
}

fn loss_words(count: Int, first: Str) -> Text {
  "Mappings changed or removed elsewhere: {count}, starting with \"{first}\"."
}

test "when one run replaces another's mapping, both are told" {
  var first = Picker.new(lettered_sheet()), second = Picker.new(lettered_sheet())
  expect not first.press("alpha\r").contains("elsewhere")
  replacing = second.press("beta\r")
  expect replacing.contains(`It replaces "Alpha", saved elsewhere.`)
  expect replacing.contains("Saved.") and not replacing.contains("Mappings changed")

  replaced = first.press("{down}{down}gamma\r")
  expect replaced.contains(loss_words(1, "A")) and replaced.contains("A 0.01 Beta")
  expect replaced.contains("Saved.") and not replaced.contains("It replaces")

  again = second.press("alpha\r")
  expect again.contains("Saved.") and not again.contains("elsewhere")
}

test "a run is told of a mapping that it lost when the table was deleted" {
  var first = Picker.new(lettered_sheet()), second = Picker.new(lettered_sheet())
  _ = second.press("{down}beta\r")
  io.remove("table.json")
  expect not first.press("alpha\r").contains("elsewhere")
  screen = second.press("{down}gamma\r")
  expect screen.contains(loss_words(1, "B")) and screen.contains("B 0.02 (unmapped)")
  expect table_file.load("table.json") == table_of([("A", "Alpha"), ("C", "Gamma")])
}

test "a change that's refused or can't be saved still tells of the invoice's lost mappings" {
  var picker = Picker.new(lettered_sheet([("C", "Gamma"), ("Last month", "Beta"), ("B", "Beta")]))
  io.save("table.json", `{"mappings": {"C": "Alpha"}}`)
  (keys, message) = each(("alpha\r", "Refused."), ("beta\r", "Couldn't save"))
  Fs.free_bytes = 0
  screen = picker.press(keys)
  expect screen.contains(message) and screen.contains(loss_words(2, "B"))
  expect not picker.press("\r").contains("elsewhere")
}

const own_groups_csv = """
  group,prefix,start,end
  Perú Lima,511,2026-01-01,2028-01-01
  France Fixed,331,2026-01-01,2028-01-01
  Chile Mobile,569,2027-01-15,2028-01-01
  Spain Mobile,346,2026-01-01,2028-01-01
  SPAIN MOBILE,347,2026-01-01,2028-01-01
  """

const two_same_names = "PERU - LIMA,0.0085\nUK Mob,0.012\nFrance Fixed,0.004"
const lima: (Text, Text) = ("PERU - LIMA", "Perú Lima")

fn own_groups_sheet(rows: Str, saved: [(Text, Text)] = []) -> Worksheet {
  sheet_for("destination,rate\n{rows}", saved, own_groups_csv)
}

fn tally_words(count: Int) -> Text { "Names mapped to a group of the same name: {count}." }

test "the key help has Ctrl-N, and all of it fits" {
  var picker = Picker.new(sheet_for(invoice_csv))
  screen = picker.press(each("", "uk"))
  expect screen.contains("ctrl+n same names") and screen.contains("ctrl+q quit")
}

test "Ctrl-N maps names to groups of the same name, and then has none left to map" {
  var picker = Picker.new(own_groups_sheet(two_same_names))
  expect picker.press("").contains("Invoice: 0 of 3 mapped") and not Fs.files.has("table.json")
  for count in [2, 0] {
    screen = picker.press(ctrl_n)
    expect screen.contains(tally_words(count)) and screen.contains("Invoice: 2 of 3 mapped")
    expect picker.go("") == "UK Mob"
    expect table_file.load("table.json") == table_of([lima, ("France Fixed", "France Fixed")])
  }
}

test "Ctrl-N leaves names that are only like a group's" {
  var picker =
    Picker.new(own_groups_sheet("Lima Peru,0.01\nPeruLima,0.01\nFrance,0.01\nFrance Fixed 2,0.01"))
  screen = picker.press(ctrl_n)
  expect screen.contains(tally_words(0)) and screen.contains("Invoice: 0 of 4 mapped")
}

test "Ctrl-N chooses among several groups only by the exact spelling" {
  var picker = Picker.new(own_groups_sheet("SPAIN MOBILE,0.02\nspain-mobile,0.02"))
  expect picker.press(ctrl_n).contains(tally_words(1)) and picker.go("") == "spain-mobile"
  expect table_file.load("table.json") == table_of([("SPAIN MOBILE", "SPAIN MOBILE")])
}

test "Ctrl-N keeps saved mappings, and clears what's typed" {
  saved: List<(Text, Text)> = [("France Fixed", "Spain Mobile"), ("Perú Lima", "Gone")]
  var picker =
    Picker.new(own_groups_sheet("Chile Mobile,0.03\nFrance Fixed,0.004\nPerú Lima,0.0085", saved))
  screen = picker.press("fra{ctrl_n}")
  expect screen.contains(tally_words(1)) and screen.contains("type part of its name")
  expect screen.contains("Perú Lima 0.0085 (missing) Gone") and picker.go("") == "Perú Lima"
  expect table_file.load("table.json") == table_of(saved + [("Chile Mobile", "Chile Mobile")])
}

test "Ctrl-N counts names and not lines, and stops at a gap" {
  rows = [
    "France Fixed,0.004,2027-01-01,2027-01-15",
    "France Fixed,0.005,2027-01-15,2027-02-01",
    "Chile Mobile,0.03,2027-01-01,2027-02-01",
  ]
  var picker = Picker.new(dated_sheet(rows, [], own_groups_csv))
  screen = picker.press(ctrl_n)
  expect screen.contains("Invoice: 2 of 2 mapped, 1 with a gap") and picker.go("") == "Chile Mobile"
  expect screen.contains(tally_words(2))
  expect screen.contains(`"Chile Mobile" is billed from 2027-01-01 until 2027-01-15`)
}

test "if Ctrl-N can't save, it maps nothing, and leaves the search and the selection" {
  (keys, typed, row) = each(("", "", 0), ("{down}fra", "fra", 1))
  var picker = Picker.new(own_groups_sheet(two_same_names))
  picker.table_path = "lost/table.json"
  screen = picker.press(keys + ctrl_n)
  expect screen.contains("Couldn't save the change") and screen.contains("Invoice: 0 of 3 mapped")
  expect not screen.contains("Names mapped")
  expect picker.app.search.typed == typed and picker.app.selected_line == row
}

test "Ctrl-N goes back to the top when nothing is left to do" {
  var picker = Picker.new(own_groups_sheet("PERU - LIMA,0.0085\nFrance Fixed,0.004"))
  expect picker.row(down) == 1 and picker.row(ctrl_n) == 0
}

test "Ctrl-N neither replaces nor counts a mapping that another run has just saved" {
  var picker = Picker.new(own_groups_sheet(two_same_names))
  var other = Picker.new(own_groups_sheet(two_same_names))
  _ = other.press("{shift_tab}chile\r")
  expect picker.press(ctrl_n).contains(tally_words(1))
  expect table_file.load("table.json") == table_of([lima, ("France Fixed", "Chile Mobile")])
}

test "Ctrl-N refuses a name that would clash, and names both prefixes and the shared dates" {
  var picker = Picker.new(dated_sheet(["MOBILE,0.012,,", "o2,0.0145,,", "Lima,0.0085,,"]))
  screen = picker.press(ctrl_n)
  expect screen.contains(
    tally_words(2)
      + ` "o2" is refused.`
      + " Prefixes 447802 and 447 overlap from 2027-01-15 until 2028-01-01 (not included)."
      + ` 447802 is 0.0145 under "o2", but 447 is 0.012 under "MOBILE".`
  )
  expect screen.contains("o2 0.0145 (unmapped)") and picker.go("") == "o2"
  expect table_file.load("table.json") == table_of([("MOBILE", "Mobile"), ("Lima", "Lima")])
}

test "typing a group's name as Ctrl-N would take it saves that group" {
  groups_text = """
    group,prefix,start,end
    Gießen,49641,2026-01-01,2028-01-01
    Giessen Mobile,49151,2026-01-01,2028-01-01
    Færøerne,298,2026-01-01,2028-01-01
    Côte d’Ivoire,2252,2026-01-01,2028-01-01
    Cote d'Ivoire Mobile,2250,2026-01-01,2028-01-01
    Perú Lima,511,2026-01-01,2028-01-01
    Peru - Lima Mobile,519,2026-01-01,2028-01-01
    """
  (typed, group) = each(
    ("GIESSEN", "Gießen"),
    ("FAEROERNE", "Færøerne"),
    ("COTE D'IVOIRE", "Côte d’Ivoire"),
    ("PERU - LIMA", "Perú Lima"),
  )
  var picker = Picker.new(sheet_for("destination,rate\nA,0.01\n", [], groups_text))
  expect picker.press("{typed}\r").contains("Saved.")
  expect table_file.load("table.json") == table_of([("A", group)])
}

test "a refusal is shown in full when the names are long" {
  (first, second) = (long_name(85, "Mobile ", "A"), long_name(85, "Mobile ", "B"))
  var picker = Picker.new(sheet_for("destination,rate\n{first},1\n{second},2\n", [(first, uk.1)]))
  expect picker.press("o2\r").contains("but 447 is 1 under \"{first}\".")
}

// Whether the text is in these columns of the screen, even if it wraps.
fn shows(screen: Str, left: Size, right: Size, text: Str) -> Bool {
  var found = ""
  for line in screen.lines() {
    for at, char in line.char_list() {
      if left <= at < right and char is not (' ' | '│' | '┃') { found.push_char(char) }
    }
  }

  found.contains(text.replace(" ", ""))
}

// Where the invoice's columns begin. If it has none for dates, `start` is where the group's does.
data Header { rate: Size, start: Size, group: Size }

fn Header.of(screen: Str) -> Header {
  titles = screen.lines()[1].char_list()
  rate = titles.find('R') else panic("the header has Rate")
  group = titles.find('G') else panic("the header has Group")
  Header { rate, start: titles.find('S') else group, group }
}

const middle = 32  // where the prefix panel begins, at 80 columns
const claro = "Dominican Republic Mobile Claro"

test "at 80 columns, a rate has all its places, and groups that end differently look different" {
  groups_text = """
    group,prefix,start,end
    {claro} Prepaid,1809,2027-01-01,2027-02-01
    {claro} Postpaid,1829,2027-01-01,2027-02-01
    """
  var picker = Picker.new(sheet_for("destination,rate\nDR,0.0123456789\n", [], groups_text))
  expect picker.press("claro").contains("1809 2027-01-01 2027-02-01 0.0123456789")
  expect shows(picker.draw(""), 0, middle, "• {claro} Prepaid • {claro} Postpaid")
}

type Length = Int where 1 <= it <= 100

test "at 80 columns, no name, prefix, rate or date is cut short" (
  name_length: Length,
  group_length: Length,
  prefix_length: Length,
  rate: Rate,
  has_spaces: Bool,
  is_dated: Bool,
) {
  word = if has_spaces { "Mobile " } else { "Mobile" }
  name = long_name(name_length + 1, word, ".", initial: "N")
  group = long_name(group_length + 1, word, ".", initial: "G")
  digits = "1234567890".repeat(10)[..prefix_length]
  invoice_text = if is_dated {
    "{dated_header}{name},{rate},2027-01-02,2027-01-31\n"
  } else {
    "destination,rate\n{name},{rate}\n"
  }

  groups_text = "group,prefix,start,end\n{group},{digits},2027-01-01,2027-02-01\n"
  var picker = Picker.new(sheet_for(invoice_text, [], groups_text))

  searching = picker.draw("g")
  expect shows(searching, 0, middle, group)
  for screen in [searching, picker.draw("\r")] {
    expect shows(screen, middle, 80, group) and not screen.contains("…")
    expect shows(screen, middle, 80, "{digits} 2027-01-01 2027-02-01 {rate_text(rate)}")
  }

  screen = picker.draw("")
  header = Header.of(screen)
  expect shows(screen, 0, header.rate, name) and shows(screen, header.group, 80, group)
  expect shows(screen, header.rate, header.start, rate_text(rate))
  expect shows(screen, header.start, header.group, "2027-01-02 2027-01-31") == is_dated
}

// Whether the selected row has this name and status whole, and the prefixes' panel has the group.
fn shows_selection(screen: Str, name: Str, status: Str, group: Str) -> Bool {
  lines = screen.lines()
  header = Header.of(screen)
  bottom = lines.find_where(line => line.starts_with("╰")) else panic("it has panels")
  (above, below) =
    (lines[..bottom].join("\n"), lines[bottom..].filter(line => line.count("│") == 4).join("\n"))
  shows(above, 0, header.rate, name)
    and shows(above, header.group, 80, status)
    and (shows(below, middle, 80, group) or lines[bottom + 1].contains(": {group} "))
}

test "Ctrl-N's refusal and a gap leave the selected name and its group whole" {
  // Names with these words were once cut short.
  stem =
    "International Mobile Special Services Premium Rate Northern Province Operator Breakout Zone"
  groups_text = """
    group,prefix,start,end
    {stem} 1,33,2026-01-01,2028-01-01
    {stem} 2,447,2026-01-01,2028-01-01
    {stem} 3,4478,2026-01-01,2028-01-01
    """
  rows = "{stem} 1,0.0123,2025-01-01,2027-02-01\n{stem} 2,0.0123,,\n{stem} 3,0.0456,,"
  var picker = Picker.new(sheet_for(dated_header + rows, [], groups_text))
  expect picker.press(ctrl_n).contains(
    tally_words(2)
      + " \"{stem} 3\" is refused."
      + " Prefixes 4478 and 447 overlap from 2026-01-01 until 2028-01-01 (not included)."
      + " 4478 is 0.0456 under \"{stem} 3\", but 447 is 0.0123 under \"{stem} 2\"."
  )
  expect picker.go("") == "{stem} 1"
  expect shows_selection(picker.draw(""), "{stem} 1", "(gap) {stem} 1", "{stem} 1")
}

// A name of this many characters, which repeats the word between its initial and its ending.
fn long_name(length: Size, word: Str, ending: Str, initial: Str = "") -> Text {
  (initial + word.repeat(length))[..length - ending.size] + ending
}

type NameLength = Int where 3 <= it <= 100
type WordLength = Int where 1 <= it <= 9 or it == 100

// What the analyst does on the selected name, and how the whole of its message ends.
table Trial  | keys: Str | ending: Str {
  same_names | ctrl_n    | `but 447 is 0.0123 under "N2".`
  accept     | "g1\r"    | "To choose another group, type part of its name."
  refuse     | "g3\r"    | `but 447 is 0.0123 under "N2".`
  unmap      | ctrl_x    | `" is removed.`
}

test "whatever the message says, it's whole, and so are the selected name and its group" (
  shorter: NameLength?,
  word_length: WordLength,
  is_changed_elsewhere: Bool,
  lines_above: u8,
) {
  trial = each(Trial.all)
  word = "Telecommunication".repeat(6)[..word_length] + " "
  [n1, n2, g1, g3, g4] = ["N1", "N2", "G1", "G3", "G4"].map(
    tag => long_name(shorter else 100, word, tag)
  ) else panic("there are five")
  var groups_text = "group,prefix,start,end\n"
  for (group, prefix) in [(g1, 33), (n2, 447), (g3, 4478), (g4, 34), ("Z", 9)] {
    groups_text.add("{group},{prefix},2026-01-01,2028-01-01\n")
  }

  // The lines above are those of a name that needs no attention.
  above = List.filled_by(lines_above % 10, day => "Z,0.0123,2027-01-1{day},2027-02-01\n").join("")
  saved: List<(Text, Text)> = [("Z", "Z"), (n2, n2)]
  rows = "{above}{n1},0.0999,2025-01-01,2027-02-01\n{n2},0.0123,,\n{g3},0.0456,,"
  var picker = Picker.new(sheet_for(dated_header + rows, saved + [(n1, g1)], groups_text))
  if is_changed_elsewhere {
    io.save("table.json", mapping_table.encode(table_of(saved + [(n1, g4)])))
  }

  screen = picker.draw(trial.keys)
  expect shows(screen, 0, 80, trial.ending.replace("N2", n2))
  expect shows(screen, 0, 80, loss_words(1, n1)) == is_changed_elsewhere
  expect shows(screen, 0, 80, "It replaces \"{g4}\"") == (is_changed_elsewhere and trial == :accept)

  group = picker.app.sheet.table.mappings.get(n1) else return
  previewed = if trial == :refuse { g3 } else { group }
  expect shows_selection(screen, n1, "(gap){group}", previewed)
  if trial == :refuse {
    expect shows(screen, 0, middle, g3)
  } else {
    // The gap's sentence may wait for a key, even one that does nothing else.
    later = picker.draw(escape)
    expect shows(later, 0, 80, "when \"{group}\" has no prefix.")
    expect shows_selection(later, n1, "(gap){group}", group)
  }
}

test "the longest name is whole beside dates and the widest rate" {
  name = long_name(101, "Mobile ", ".", initial: "N")
  var picker = Picker.new(dated_sheet(["{name},-922337203.6854775807,2027-01-02,2027-01-31"]))
  screen = picker.draw("")
  expect shows(screen, 0, Header.of(screen).rate, name)
}

test "Page Down reaches every prefix, even where their rows wrap" {
  lead = each("44", "441234567890123")
  var groups_text = "group,prefix,start,end\n"
  for ending in 10..30 { groups_text.add("UK,{lead}{ending},2027-01-01,2027-02-01\n") }
  var picker = Picker.new(sheet_for("destination,rate\nA,0.0123456789\n", [], groups_text))
  var pages: List<Text> = [picker.draw("uk")]
  for _ in 0..10 { pages.push(picker.draw(page_down)) }
  for ending in 10..30 {
    row = "{lead}{ending} 2027-01-01 2027-02-01 0.0123456789"
    expect pages.any(page => shows(page, middle, 80, row))
  }
}

table Step        | keys: Str {
  map_to_mobile   | "uk mob\r"
  map_to_o2       | "o2\r"
  map_to_later_o2 | "feb\r"
  map_to_france   | "france\r"
  list_all        | " "
  enter           | "\r"
  backspace       | backspace
  clear           | escape
  next            | "\t"
  previous        | shift_tab
  up              | up
  down            | down
  page_up         | page_up
  page_down       | page_down
  unmap           | ctrl_x
  map_same_names  | ctrl_n
}

type Steps = List<Step> where it.size <= 25

test "whatever is typed on any screen, the file is up to date and has no clash" (
  steps: Steps,
  columns: u8,
  rows: u8,
) {
  var picker = Picker.new(sheet_for(invoice_csv), size: (columns, rows % 40))
  for step in steps {
    _ = picker.press(step.keys)
    saved = table_file.load("table.json")
    expect saved == picker.app.sheet.table

    // The sample's names all have different rates, so no two may have groups that overlap.
    groups = saved.mappings.values()
    expect Set.of(groups).size == groups.size
    expect not (groups.has(o2.1) and (groups.has(uk.1) or groups.has("{o2.1} from February")))
  }
}
