// Moving through the invoice, searching, and mapping one name.
import system { FakeDisk }
import ./keys { backspace, ctrl_n, ctrl_x, down, escape, page_down, page_up, shift_tab, up }
import ./picker { Picker }
import ./samples { france, invoice_csv, lettered_sheet, o2, sheet_for, table_of, uk }
import ./table_file

with Fs, Disk, FileInfo, FileControl = FakeDisk.new()

table Step        | keys: Str {
  map_to_mobile   | "uk mob\r"
  map_to_o2       | "o2\r"
  map_to_later_o2 | "feb\r"
  map_to_france   | "france\r"
  list_all        | " "
  enter           | "\r"
  backspace       | backspace
  clear           | escape
  next            | "\t"
  previous        | shift_tab
  up              | up
  down            | down
  page_up         | page_up
  page_down       | page_down
  unmap           | ctrl_x
  map_same_names  | ctrl_n
}

type Steps = List<Step> where it.size <= 25

// Returns the first prefix in sight, if the prefixes all start on 2026-01-01.
fn first_prefix(screen: Str) -> Text {
  (before, _) = screen.cut_text(" 2026-01-01")
  before.split_text("│").last() else panic("it's in a panel")
}

test "it starts at the first unmapped name, and Tab skips the mapped ones" {
  var picker = Picker.new(sheet_for(invoice_csv, [uk]))
  expect picker.press("").contains("1 of 3 mapped")
  expect picker.go("") == "UK Mob O2"
  expect picker.go("\t") == "FR Fix"
  expect picker.go("\t") == "UK Mob O2"
  expect picker.go(shift_tab) == "FR Fix"
}

test "the heading counts names, and Tab takes them in the order of their first lines" {
  var picker = Picker.new(sheet_for("destination,rate\nA,1\nB,1\nA,2\nC,1\nB,2\n"))
  expect picker.press("").contains("0 of 3 mapped")
  expect picker.row(down + down) == 2 and picker.row(each("\t", "\r")) == 1
  expect picker.row(down + down + down) == 4 and picker.row(shift_tab) == 0
}

test "Tab stays on a name's later line if no other name is unmapped" {
  var picker = Picker.new(sheet_for("destination,rate\nA,1\nA,2\nFR Fix,1\n", [france]))
  expect picker.row(down + each("\t", "\r", shift_tab)) == 1
}

test "the key help has Ctrl-N, and all of it fits" {
  var picker = Picker.new(sheet_for(invoice_csv))
  screen = picker.press(each("", "uk"))
  expect screen.contains("ctrl+n same names") and screen.contains("ctrl+q quit")
}

test "a mapped name shows its rate beside its group's prefixes and periods" {
  var picker = Picker.new(sheet_for(invoice_csv, [france]))
  screen = picker.press(down + down)
  expect screen.contains("Mapped: France Fixed")
  expect screen.contains("331 2026-01-01 2028-01-01 0.004")
  expect screen.contains("332 2026-06-01 2027-06-01 0.004")
}

test "Page Down scrolls the prefixes, and stays on the name" {
  var picker = Picker.new(sheet_for(invoice_csv, [france]), size: (80, 12))
  expect not picker.press(down + down).contains("332 ")
  expect picker.press(page_down).contains("332 ")
}

test "Page Up undoes Page Down, and another match is previewed from its top" {
  var groups_text = "group,prefix,start,end\n"
  for ending in 10..40 {
    groups_text.add("Long one,44{ending},2026-01-01,2028-01-01\n")
    groups_text.add("Long two,55{ending},2026-01-01,2028-01-01\n")
  }

  var picker = Picker.new(lettered_sheet([], groups_text))
  expect first_prefix(picker.press("long")) == "4410"
  expect first_prefix(picker.press(page_down)) == "4417"
  expect first_prefix(picker.press(page_up)) == "4410"
  other = picker.press(page_down + down)
  expect other.contains("Preview: Long two") and first_prefix(other) == "5510"
}

test "saved mappings that this invoice can't use count as unmapped, and say why" {
  var picker = Picker.new(sheet_for(invoice_csv, [uk, o2, ("FR Fix", "Gone")]))
  screen = picker.press("")
  expect screen.contains("0 of 3 mapped") and screen.contains("(refused) United Kingdom O2")
  expect screen.contains("Prefixes 447 and 4478 overlap from 2027-01-15 until 2027-02-01")
  expect picker.press("\t\t").contains(`The saved group, "Gone", no longer exists.`)
}

test "typing previews the best match, and Down moves through the matches" {
  var picker = Picker.new(sheet_for(invoice_csv))
  expect picker.press("o2").contains("4478 2027-01-15 2027-03-01 0.012")
  expect picker.press(down).contains("Preview: United Kingdom O2 from February")
  expect picker.go(down + down) == "UK Mob"
}

test "Down stays on the name when nothing matches" {
  var picker = Picker.new(sheet_for(invoice_csv))
  expect picker.press("zz").contains("No group matches.")
  expect picker.go(down) == "UK Mob"
}

test "with no match and no mapping, neither Enter nor Ctrl-X makes a table" {
  var picker = Picker.new(lettered_sheet())
  screen = picker.press("zz")
  expect screen.contains("No group matches.")
  expect screen.contains("Try fewer letters. A space by itself lists every group.")
  _ = picker.press("\r{ctrl_x}")
  expect not Fs.files.has("table.json")
}

test "Escape clears the search, and so does moving to another name" {
  var picker = Picker.new(sheet_for(invoice_csv))
  expect picker.press("o2").contains("Preview")
  expect not picker.press(each(escape, "\t")).contains("Preview")
}

test "Enter maps nothing unless a group is chosen" {
  var picker = Picker.new(sheet_for(invoice_csv))
  expect picker.press(each("\r\r\r\r", "zz\r")).contains("0 of 3 mapped")
}

test "Enter saves a mapping and shows it, and another Enter goes on to the next name" {
  var picker = Picker.new(sheet_for(invoice_csv, [france]))
  screen = picker.press("uk mob\r")
  expect screen.contains("Saved.") and screen.contains("2 of 3 mapped")
  expect screen.contains("Mapped: United Kingdom Mobile")
  expect screen.contains("447 2027-01-01 2027-02-01 0.012")
  expect table_file.load("table.json") == table_of([france, uk])
  expect picker.go("\r") == "UK Mob O2"
}

test "typing a group's name as Ctrl-N would take it saves that group" {
  groups_text = """
    group,prefix,start,end
    Gießen,49641,2026-01-01,2028-01-01
    Giessen Mobile,49151,2026-01-01,2028-01-01
    Færøerne,298,2026-01-01,2028-01-01
    Côte d’Ivoire,2252,2026-01-01,2028-01-01
    Cote d'Ivoire Mobile,2250,2026-01-01,2028-01-01
    Perú Lima,511,2026-01-01,2028-01-01
    Peru - Lima Mobile,519,2026-01-01,2028-01-01
    """
  (typed, group) = each(
    ("GIESSEN", "Gießen"),
    ("FAEROERNE", "Færøerne"),
    ("COTE D'IVOIRE", "Côte d’Ivoire"),
    ("PERU - LIMA", "Perú Lima"),
  )
  var picker = Picker.new(sheet_for("destination,rate\nA,0.01\n", [], groups_text))
  expect picker.press("{typed}\r").contains("Saved.")
  expect table_file.load("table.json") == table_of([("A", group)])
}

test "a refusal names both prefixes and the shared dates, and another match can be tried" {
  var picker = Picker.new(sheet_for(invoice_csv, [uk, france]))
  expect picker.press("o2\r").contains(
    "Refused. Prefixes 4478 and 447 overlap from 2027-01-15 until 2027-02-01 (not included)."
      + ` 4478 is 0.025 under "UK Mob O2", but 447 is 0.012 under "UK Mob".`
  )
  expect picker.app.sheet.table == table_of([uk, france])
  expect picker.press("{down}\r").contains("Saved. Every name is mapped.")
}

test "Ctrl-X removes a mapping, which can settle a clash" {
  var picker = Picker.new(sheet_for(invoice_csv, [uk, o2]))
  screen = picker.press(ctrl_x)
  expect screen.contains(`The mapping to "United Kingdom Mobile" is removed.`)
  expect screen.contains("1 of 3 mapped") and table_file.load("table.json") == table_of([o2])
}

test "Ctrl-X removes a mapping whose group is gone" {
  var picker = Picker.new(lettered_sheet([("A", "Gone")]))
  screen = picker.press(ctrl_x)
  expect screen.contains(`The mapping to "Gone" is removed.`)
  expect screen.contains("A 0.01 (unmapped)") and Fs.files.has("table.json")
  expect table_file.load("table.json") == table_of([])
}

test "whatever is typed on any screen, the file is up to date and has no clash" (
  steps: Steps,
  columns: u8,
  rows: u8,
) {
  var picker = Picker.new(sheet_for(invoice_csv), size: (columns, rows % 40))
  for step in steps {
    _ = picker.press(step.keys)
    saved = table_file.load("table.json")
    expect saved == picker.app.sheet.table

    // The sample's names all have different rates, so no two may have groups that overlap.
    groups = saved.mappings.values()
    expect Set.of(groups).size == groups.size
    expect not (groups.has(o2.1) and (groups.has(uk.1) or groups.has("{o2.1} from February")))
  }
}
