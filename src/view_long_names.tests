// Long names, prefixes and rates are shown whole at 80 by 24.
import io
import system { FakeDisk }
import ./invoice { Rate, rate_text }
import ./keys { ctrl_n, ctrl_x, escape, page_down }
import ./mapping_table
import ./picker { Picker, loss_words, tally_words }
import ./samples { dated_header, dated_sheet, sheet_for, table_of, uk }

with Fs, Disk, FileInfo, FileControl = FakeDisk.new()

const middle = 32  // where the prefix panel begins, at 80 columns
const claro = "Dominican Republic Mobile Claro"

// A name of this many characters, which repeats the word between its initial and its ending.
fn long_name(length: Size, word: Str, ending: Str, initial: Str = "") -> Text {
  (initial + word.repeat(length))[..length - ending.size] + ending
}

// Where the invoice's columns begin. If it has none for dates, `start` is where the group's does.
data Header { rate: Size, start: Size, group: Size }

fn Header.of(screen: Str) -> Header {
  titles = screen.lines()[1].char_list()
  rate = titles.find('R') else panic("the header has Rate")
  group = titles.find('G') else panic("the header has Group")
  Header { rate, start: titles.find('S') else group, group }
}

// Whether the text is in these columns of the screen, even if it wraps.
fn shows(screen: Str, left: Size, right: Size, text: Str) -> Bool {
  var found = ""
  for line in screen.lines() {
    for at, char in line.char_list() {
      if left <= at < right and char is not (' ' | '│' | '┃') { found.push_char(char) }
    }
  }

  found.contains(text.replace(" ", ""))
}

// Whether the selected row has this name and status whole, and the prefixes' panel has the group.
fn shows_selection(screen: Str, name: Str, status: Str, group: Str) -> Bool {
  lines = screen.lines()
  header = Header.of(screen)
  bottom = lines.find_where(line => line.starts_with("╰")) else panic("it has panels")
  (above, below) =
    (lines[..bottom].join("\n"), lines[bottom..].filter(line => line.count("│") == 4).join("\n"))
  shows(above, 0, header.rate, name)
    and shows(above, header.group, 80, status)
    and (shows(below, middle, 80, group) or lines[bottom + 1].contains(": {group} "))
}

type Length = Int where 1 <= it <= 100

type NameLength = Int where 3 <= it <= 100
type WordLength = Int where 1 <= it <= 9 or it == 100

// What the analyst does on the selected name, and how the whole of its message ends.
table Trial  | keys: Str | ending: Str {
  same_names | ctrl_n    | `but 447 is 0.0123 under "N2".`
  accept     | "g1\r"    | "To choose another group, type part of its name."
  refuse     | "g3\r"    | `but 447 is 0.0123 under "N2".`
  unmap      | ctrl_x    | `" is removed.`
}

test "at 80 columns, a rate has all its places, and groups that end differently look different" {
  groups_text = """
    group,prefix,start,end
    {claro} Prepaid,1809,2027-01-01,2027-02-01
    {claro} Postpaid,1829,2027-01-01,2027-02-01
    """
  var picker = Picker.new(sheet_for("destination,rate\nDR,0.0123456789\n", [], groups_text))
  expect picker.press("claro").contains("1809 2027-01-01 2027-02-01 0.0123456789")
  expect shows(picker.draw(""), 0, middle, "• {claro} Prepaid • {claro} Postpaid")
}

test "at 80 columns, no name, prefix, rate or date is cut short" (
  name_length: Length,
  group_length: Length,
  prefix_length: Length,
  rate: Rate,
  has_spaces: Bool,
  is_dated: Bool,
) {
  word = if has_spaces { "Mobile " } else { "Mobile" }
  name = long_name(name_length + 1, word, ".", initial: "N")
  group = long_name(group_length + 1, word, ".", initial: "G")
  digits = "1234567890".repeat(10)[..prefix_length]
  invoice_text = if is_dated {
    "{dated_header}{name},{rate},2027-01-02,2027-01-31\n"
  } else {
    "destination,rate\n{name},{rate}\n"
  }

  groups_text = "group,prefix,start,end\n{group},{digits},2027-01-01,2027-02-01\n"
  var picker = Picker.new(sheet_for(invoice_text, [], groups_text))

  searching = picker.draw("g")
  expect shows(searching, 0, middle, group)
  for screen in [searching, picker.draw("\r")] {
    expect shows(screen, middle, 80, group) and not screen.contains("…")
    expect shows(screen, middle, 80, "{digits} 2027-01-01 2027-02-01 {rate_text(rate)}")
  }

  screen = picker.draw("")
  header = Header.of(screen)
  expect shows(screen, 0, header.rate, name) and shows(screen, header.group, 80, group)
  expect shows(screen, header.rate, header.start, rate_text(rate))
  expect shows(screen, header.start, header.group, "2027-01-02 2027-01-31") == is_dated
}

test "the longest name is whole beside dates and the widest rate" {
  name = long_name(101, "Mobile ", ".", initial: "N")
  var picker = Picker.new(dated_sheet(["{name},-922337203.6854775807,2027-01-02,2027-01-31"]))
  screen = picker.draw("")
  expect shows(screen, 0, Header.of(screen).rate, name)
}

// At 80 by 24, this prefix's rate is out of sight. README.md gives that as a limit.
test "a larger screen has room for a prefix of four rows, beside the longest names" {
  (name, group) = (long_name(101, "Teleco ", "N."), long_name(89, "Teleco ", "G."))
  (digits, rate) = ("1234567890".repeat(10)[..92], "100035002.2366659915")
  groups_text = "group,prefix,start,end\n{group},{digits},2027-01-01,2027-02-01\n"
  sheet = dated_sheet(["{name},{rate},2027-01-02,2027-01-31"], [], groups_text)
  var picker = Picker.new(sheet, size: (80, 26))
  expect shows(picker.draw("g"), middle, 80, "{digits} 2027-01-01 2027-02-01 {rate}")
}

test "Page Down reaches every prefix, even where their rows wrap" {
  lead = each("44", "441234567890123")
  var groups_text = "group,prefix,start,end\n"
  for ending in 10..30 { groups_text.add("UK,{lead}{ending},2027-01-01,2027-02-01\n") }
  var picker = Picker.new(sheet_for("destination,rate\nA,0.0123456789\n", [], groups_text))
  var pages: List<Text> = [picker.draw("uk")]
  for _ in 0..10 { pages.push(picker.draw(page_down)) }
  for ending in 10..30 {
    row = "{lead}{ending} 2027-01-01 2027-02-01 0.0123456789"
    expect pages.any(page => shows(page, middle, 80, row))
  }
}

test "a refusal is shown in full when the names are long" {
  (first, second) = (long_name(85, "Mobile ", "A"), long_name(85, "Mobile ", "B"))
  var picker = Picker.new(sheet_for("destination,rate\n{first},1\n{second},2\n", [(first, uk.1)]))
  expect picker.press("o2\r").contains("but 447 is 1 under \"{first}\".")
}

test "Ctrl-N's refusal and a gap leave the selected name and its group whole" {
  // Names with these words were once cut short.
  stem =
    "International Mobile Special Services Premium Rate Northern Province Operator Breakout Zone"
  groups_text = """
    group,prefix,start,end
    {stem} 1,33,2026-01-01,2028-01-01
    {stem} 2,447,2026-01-01,2028-01-01
    {stem} 3,4478,2026-01-01,2028-01-01
    """
  rows = "{stem} 1,0.0123,2025-01-01,2027-02-01\n{stem} 2,0.0123,,\n{stem} 3,0.0456,,"
  var picker = Picker.new(sheet_for(dated_header + rows, [], groups_text))
  expect picker.press(ctrl_n).contains(
    tally_words(2)
      + " \"{stem} 3\" is refused."
      + " Prefixes 4478 and 447 overlap from 2026-01-01 until 2028-01-01 (not included)."
      + " 4478 is 0.0456 under \"{stem} 3\", but 447 is 0.0123 under \"{stem} 2\"."
  )
  expect picker.go("") == "{stem} 1"
  expect shows_selection(picker.draw(""), "{stem} 1", "(gap) {stem} 1", "{stem} 1")
}

test "whatever the message says, it's whole, and so are the selected name and its group" (
  shorter: NameLength?,
  word_length: WordLength,
  is_changed_elsewhere: Bool,
  lines_above: u8,
) {
  trial = each(Trial.all)
  word = "Telecommunication".repeat(6)[..word_length] + " "
  [n1, n2, g1, g3, g4] = ["N1", "N2", "G1", "G3", "G4"].map(
    tag => long_name(shorter else 100, word, tag)
  ) else panic("there are five")
  var groups_text = "group,prefix,start,end\n"
  for (group, prefix) in [(g1, 33), (n2, 447), (g3, 4478), (g4, 34), ("Z", 9)] {
    groups_text.add("{group},{prefix},2026-01-01,2028-01-01\n")
  }

  // The lines above are those of a name that needs no attention.
  above = List.filled_by(lines_above % 10, day => "Z,0.0123,2027-01-1{day},2027-02-01\n").join("")
  saved: List<(Text, Text)> = [("Z", "Z"), (n2, n2)]
  rows = "{above}{n1},0.0999,2025-01-01,2027-02-01\n{n2},0.0123,,\n{g3},0.0456,,"
  var picker = Picker.new(sheet_for(dated_header + rows, saved + [(n1, g1)], groups_text))
  if is_changed_elsewhere {
    io.save("table.json", mapping_table.encode(table_of(saved + [(n1, g4)])))
  }

  screen = picker.draw(trial.keys)
  expect shows(screen, 0, 80, trial.ending.replace("N2", n2))
  expect shows(screen, 0, 80, loss_words(1, n1)) == is_changed_elsewhere
  expect shows(screen, 0, 80, "It replaces \"{g4}\"") == (is_changed_elsewhere and trial == :accept)

  group = picker.app.sheet.table.mappings.get(n1) else return
  previewed = if trial == :refuse { g3 } else { group }
  expect shows_selection(screen, n1, "(gap){group}", previewed)
  if trial == :refuse {
    expect shows(screen, 0, middle, g3)
  } else {
    // The gap's sentence may wait for a key, even one that does nothing else.
    later = picker.draw(escape)
    expect shows(later, 0, 80, "when \"{group}\" has no prefix.")
    expect shows_selection(later, n1, "(gap){group}", group)
  }
}
