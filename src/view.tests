// A Session runs the view with no terminal.
import ./samples { invoice_csv, sheet_for }

const down = "\x1b[B"
const escape = "\x1b"
const shift_tab = "\x1b[Z"
const page_down = "\x1b[6~"

const uk: (Text, Text) = ("UK Mob", "United Kingdom Mobile")
const o2: (Text, Text) = ("UK Mob O2", "United Kingdom O2")
const france: (Text, Text) = ("FR Fix", "France Fixed")

type Picker { app: App, session: ui.Session }

fn Picker.new(saved: [(Text, Text)] = [], size: (Int, Int) = (80, 24)) -> Picker {
  Picker { app: App.new(sheet_for(invoice_csv, saved)), session: ui.Session.new(size) }
}

// Returns the words on the screen after these keys, with one space between each.
fn Picker.press(edit self, keys: Str) -> Text {
  @session.send_keys(keys)
  frame = @session.render((edit provider) => with ui.View = edit provider { show(edit @app) })
  frame.text().words().list().join(" ")
}

// Returns the selected destination after these keys.
fn Picker.go(edit self, keys: Str) -> Text {
  _ = @press(keys)
  @app.line().destination
}

test "it starts at the first unmapped name, and Tab skips the mapped ones" {
  var picker = Picker.new([uk])
  expect picker.press("").contains("1 of 3 mapped")
  expect picker.go("") == "UK Mob O2"
  expect picker.go("\t") == "FR Fix"
  expect picker.go("\t") == "UK Mob O2"
  expect picker.go(shift_tab) == "FR Fix"
}

test "a mapped name shows its rate beside its group's prefixes and periods" {
  var picker = Picker.new([france])
  screen = picker.press(down + down)
  expect screen.contains("Mapped: France Fixed")
  expect screen.contains("331 2026-01-01 2028-01-01 0.004")
  expect screen.contains("332 2026-06-01 2027-06-01 0.004")
}

test "Page Down scrolls the prefixes, and stays on the name" {
  var picker = Picker.new([france], size: (80, 12))
  expect not picker.press(down + down).contains("332 ")
  expect picker.press(page_down).contains("332 ")
}

test "saved mappings that this invoice can't use count as unmapped, and say why" {
  var picker = Picker.new([uk, o2, ("FR Fix", "Gone")])
  screen = picker.press("")
  expect screen.contains("0 of 3 mapped") and screen.contains("(refused) United Kingdom O2")
  expect screen.contains("Prefixes 447 and 4478 overlap from 2027-01-15 until 2027-02-01")
  expect picker.press("\t\t").contains(`The saved group, "Gone", no longer exists.`)
}

test "typing previews the best match, and Down moves through the matches" {
  var picker = Picker.new()
  expect picker.press("o2").contains("4478 2027-01-15 2027-03-01 0.012")
  expect picker.press(down).contains("Preview: United Kingdom O2 from February")
  expect picker.go(down + down) == "UK Mob"
}

test "Down stays on the name when nothing matches" {
  var picker = Picker.new()
  expect picker.press("zz").contains("No group matches.")
  expect picker.go(down) == "UK Mob"
}

test "Escape clears the search, and so does moving to another name" {
  var picker = Picker.new()
  expect picker.press("o2").contains("Preview")
  expect not picker.press(each(escape, "\t")).contains("Preview")
}
