// Two analysts press random keys on generated invoices, and share a table. The screens and the file
// are compared with a plain model, which tries every call on every day. It sees only what the
// analysts do, and shares no code with the program's rules.
import io
import system { FakeDisk }
import extra/term_ui as ui
import ./app { App }
import ./keys { backspace, ctrl_n, ctrl_u, ctrl_x, down, escape, page_down, page_up, shift_tab, up }
import ./mapping_table
import ./samples { sheet_for, table_of }
import ./table_file
import ./view

with Fs, Disk, FileInfo, FileControl = FakeDisk.new()

// There are few of each thing, so that they often meet.
type Group = red | redder | blue | gone  // The last isn't in the groups' file.

table Name | text: Str | same_group: Group? {
  ann      | "ann"     | none
  red      | "red"     | :red
  loud_red | "RED"     | :red
  blue     | "-Blúe"   | :blue
}

table Price | text: Str {
  low       | "0.01"
  high      | "0.0100000001"
  credit    | "-10"
}

table Digits | text: Str {
  short      | "4"
  middle     | "44"
  long       | "447"
  beside     | "45"
  zero       | "04"
}

const known_groups: List<Group> = [:red, :redder, :blue]
const numbers: List<Text> = ["400", "440", "447", "450", "040"]
const dates: List<Text> = ["2026-12-31", "2027-01-01", "2027-02-28", "2028-02-29", "9999-12-31"]

// A period is given by positions in `dates`.
type Day = Int where 0 <= it <= 4
data Range { digits: Digits, start: Day, end: Day } where start < end
data Span { start: Day, end: Day } where start < end
data Line { name: Name, price: Price, span: Span? }
data Bill { line: Line, range: Range }

type Groups = [[Range; 2]; 3]
type Invoice = List<Line> where 1 <= it.size <= 5
type Mappings = Map<Name, Group>

const all_days = [0, 1, 2, 3]

fn Line.dates(self, separator: Str) -> Text {
  span = @span else return separator
  "{dates[span.start]}{separator}{dates[span.end]}"
}

fn Bill.applies_on(self, day: Int) -> Bool {
  @range.start <= day < @range.end
    and (@line.span is not some(span) or span.start <= day < span.end)
}

fn Bill.covers(self, number: Str, day: Int) -> Bool {
  number.starts_with(@range.digits.text) and @applies_on(day)
}

fn Bill.shown_rate(self) -> Str {
  if all_days.any(day => @applies_on(day)) { @line.price.text } else { "not billed" }
}

fn Bill.words(self) -> Text {
  "{@range.digits.text} is {@line.price.text} under \"{@line.name.text}\""
}

// What one analyst knows: the files as they were read, and the table as it was last seen.
data Desk { groups: Groups, lines: List<Line>, mappings: Mappings }

// Returns each refusal that would be true of this name.
fn Desk.refusals(self, name: Name) -> List<Text> {
  var bills = List<Bill>(), refusals = List<Text>()
  for line in @lines {
    if @mappings.get(line.name) is some(group) and group != :gone {
      for range in @groups[Int(group)] { bills.push(Bill { line, range }) }
    }
  }

  for ours in bills.filter(bill => bill.line.name == name) {
    for theirs in bills.filter(bill => bill.line.price != ours.line.price) {
      days = all_days.filter(
        day => numbers.any(number => ours.covers(number, day) and theirs.covers(number, day))
      )
      if days.is_empty() { continue }
      refusals.push(
        "Prefixes {ours.range.digits.text} and {theirs.range.digits.text} overlap from"
          + " {dates[days[0]]} until {dates[days[days.size - 1] + 1]} (not included)."
          + " {ours.words()}, but {theirs.words()}."
      )
    }
  }

  refusals
}

// Returns the first run of days on which a dated line bills the name, and the group has no prefix.
fn Desk.gap(self, name: Name, group: Group) -> Span? {
  bare_days = all_days.filter(
    day => @lines.any(
      line => line.name == name and line.span is some(span) and span.start <= day < span.end
    ) and not @groups[Int(group)].any(range => range.start <= day < range.end)
  )
  start = try bare_days.first()
  var end = start
  while bare_days.has(end) { end += 1 }
  Span { start, end }
}

fn Desk.status(self, name: Name) -> Text {
  group = @mappings.get(name) else return "(unmapped)"
  if group == :gone { return "(missing) gone" }
  if not @refusals(name).is_empty() { return "(refused) {group}" }
  if @gap(name, group) is none { "{group}" } else { "(gap) {group}" }
}

fn Desk.has_gap(self, name: Name) -> Bool { @status(name).starts_with("(gap)") }

// Whether it's mapped, with no gap.
fn Desk.is_done(self, name: Name) -> Bool { not @status(name).starts_with("(") }

// In the order of their first lines.
fn Desk.names(self) -> List<Name> { Set.of(@lines.map(line => line.name)).keys() }

fn Desk.starting_row(self) -> Size { @lines.find_where(line => not @is_done(line.name)) else 0 }

// Looks from a row's name round the others, by steps of 1 or -1.
fn Desk.next_unmapped_or_gap(self, row: Size, step: Int) -> Size {
  var names = @names()
  if step < 0 { names.reverse() }
  at = names.find(@lines[row].name) else panic("it's on the invoice")
  var others = copy names[at + 1..]
  others.extend(names[..at])
  next = others.first_where(name => not @is_done(name)) else return row
  @lines.find_where(line => line.name == next) else panic("it's on the invoice")
}

// What an analyst can read on the screen.
data Screen {
  title: Text,
  rows: List<Text>,
  selected_row: Size,
  is_searching: Bool,
  selected_group: Group?,
  prefixes: List<Text>,
  message: Text,
}

fn squeezed(text: Str) -> Text { text.words().list().join(" ") }

// Returns the rows of a panel that aren't blank. `part` counts the side borders to its left.
fn panel_rows(lines: [Str], borders: Size, part: Size) -> List<Text> {
  lines
    .filter(line => line.count("│") == borders)
    .map(line => squeezed(line.split_text("│").get(part) else panic("it has that many")))
    .filter(row => not row.is_empty())
}

type Run { app: App, session: ui.Session }

fn Run.press(edit self, keys: Str) -> Screen {
  @session.send_keys(keys)
  frame = @session.render((edit provider) => with ui.View = edit provider {
    view.show(edit @app, "table.json")
  })

  (text, highlighted) = (frame.text(), ui.highlighted_text(frame))
  (lines, selections) = (text.lines(), highlighted.lines())
  rows = panel_rows(lines, 2, 1).split_off(1)
  bottom = lines.find_last_where(line => line.starts_with("╰")) else panic("it has panels")
  Screen {
    title: lines[0],
    selected_row: rows.find(squeezed(selections[0])) else panic("a row is selected"),
    rows,
    is_searching: not text.contains("type part of its name"),
    selected_group: known_groups.first_where(group => selections.has("• {group}")),
    prefixes: panel_rows(lines, 4, 3),
    message: squeezed(lines[bottom + 1..lines.size - 1].join(" ")),
  }
}

type Analyst { desk: Desk, run: Run, screen: Screen }

fn Analyst.new(groups: Groups, invoice: Invoice, mappings: Mappings) -> Analyst {
  var invoice_text = "destination,rate,start,end\n", groups_text = "group,prefix,start,end\n"
  for line in invoice {
    invoice_text.add("{line.name.text},{line.price.text},{line.dates(",")}\n")
  }

  for group in known_groups {
    for range in groups[Int(group)] {
      groups_text.add("{group},{range.digits.text},{dates[range.start]},{dates[range.end]}\n")
    }
  }

  saved = table_file.load("table.json").mappings.map((name, group) => (name, group))
  sheet = sheet_for(invoice_text, saved, groups_text)
  var run = Run { app: App.new(sheet), session: ui.Session.new((80, 24)) }
  screen = run.press("")
  desk = Desk { groups, lines: Set.of(invoice).keys(), mappings }
  expect screen.selected_row == desk.starting_row()
  Analyst { desk, run, screen }
}

fn Analyst.press(edit self, keys: Str) { @screen = @run.press(keys) }

fn Analyst.line(self) -> Line { @desk.lines[@screen.selected_row] }

fn Analyst.check_screen(self) {
  names = @desk.names()
  gaps = names.count(name => @desk.has_gap(name))
  mapped = names.count(name => @desk.is_done(name)) + gaps
  gap_words = if gaps > 0 { ", {gaps} with a gap" } else { "" }
  expect @screen.title.contains(" {mapped} of {names.size} mapped{gap_words} ")
  expect @screen.rows == @desk.lines.map(
    line => squeezed(
      "{line.name.text} {line.price.text} {line.dates(" ")} {@desk.status(line.name)}"
    )
  )

  name = @line().name
  if (@screen.selected_group else @desk.mappings.get(name)) is some(group) and group != :gone {
    expect @screen.prefixes[1..] == @desk.groups[Int(group)].map(
      range => "{range.digits.text} {dates[range.start]} {dates[range.end]}"
        + " {Bill { line: @line(), range }.shown_rate()}"
    )
  } else {
    expect @screen.prefixes == ["This name has no group yet."]
  }

  if @screen.message.strip_prefix("The saved mapping is refused. ") is some(refusal) {
    expect @desk.refusals(name).has(refusal)
  }

  if @desk.has_gap(name) and not @screen.is_searching {
    group = @desk.mappings[name]
    gap = @desk.gap(name, group) else panic("it has one")
    expect @screen.message.ends_with(
      "\"{name.text}\" is billed from {dates[gap.start]} until {dates[gap.end]} (not included),"
        + " when \"{group}\" has no prefix."
    )
  } else {
    expect not @screen.message.contains("has no prefix")
  }

  if @screen.message.starts_with("Enter maps") {
    expect @screen.selected_group is some(group)
      and @screen.message == "Enter maps \"{name.text}\" to \"{group}\"."
  }
}

fn Analyst.go_to_unmapped_or_gap(edit self, keys: Str, step: Int) {
  expected = @desk.next_unmapped_or_gap(@screen.selected_row, step)
  @press(keys)
  expect @screen.selected_row == expected
}

// A change starts from the file's mappings, or from this run's own if the file has been deleted.
// Returns the sentence on those that this run has lost, after a space, or else nothing.
fn Analyst.catch_up(edit self, file: Mappings?) -> Text {
  latest = file else return ""
  lost = @desk.names()
    .filter(name => @desk.mappings.get(name) is some(group) and latest.get(name) != group)
  @desk.mappings = latest
  first = lost.first() else return ""
  " Mappings changed or removed elsewhere: {lost.size}, starting with \"{first.text}\"."
}

// The message has these sentences about other runs, and no others.
fn Analyst.check_news(self, news: Str) {
  expect @screen.message.contains(news)
  expect @screen.message.count("elsewhere") == news.count("elsewhere")
}

// The name and the group are those that are highlighted as the key is pressed.
fn Analyst.enter(edit self, edit file: Mappings?) {
  if not @screen.is_searching { return @go_to_unmapped_or_gap("\r", 1) }
  (name, chosen) = (@line().name, @screen.selected_group)
  @press("\r")
  expect @line().name == name
  group = chosen else return

  shown = @desk.mappings.get(name)
  losses = @catch_up(file)
  var proposed = copy @desk
  proposed.mappings[name] = group
  refusals = proposed.refusals(name)
  if refusals.is_empty() {
    expect @screen.message.starts_with("Saved.")
    if @desk.mappings.get(name) is some(replaced) and replaced != group and shown != replaced {
      @check_news(" It replaces \"{replaced}\", saved elsewhere.{losses}")
    } else {
      @check_news(losses)
    }

    file = copy proposed.mappings
    @desk = proposed
  } else {
    expect refusals.any(refusal => @screen.message == "Refused. {refusal}{losses}")
  }
}

fn Analyst.unmap(edit self, edit file: Mappings?) {
  name = @line().name
  @press(ctrl_x)
  if not @desk.mappings.has(name) { return }
  losses = @catch_up(file)
  expect @screen.message
    == if @desk.mappings.swap_remove(name) is some(group) {
      "The mapping to \"{group}\" is removed.{losses}"
    } else {
      "Another run has already removed that mapping.{losses}"
    }

  file = copy @desk.mappings
}

// Each name that the file lacks is tried on its own group, one after another.
fn Analyst.map_same_names(edit self, edit file: Mappings?) {
  @press(ctrl_n)
  @check_news(@catch_up(file))
  var count = 0, refused = List<Name>()
  for name in @desk.names().filter(name => not @desk.mappings.has(name)) {
    @desk.mappings[name] = name.same_group else continue
    if @desk.refusals(name).is_empty() {
      count += 1
    } else {
      @desk.mappings.swap_remove(name)
      refused.push(name)
    }
  }

  file = copy @desk.mappings
  expect not @screen.is_searching and @screen.selected_row == @desk.starting_row()
  tally = "Names mapped to a group of the same name: {count}."
  expect @screen.message.starts_with(tally)
  if refused.first() is some(name) {
    var proposed = copy @desk
    proposed.mappings[name] = name.same_group else panic("it was tried")
    expect proposed.refusals(name)
      .any(refusal => @screen.message.starts_with("{tally} \"{name.text}\" is refused. {refusal}"))
  } else {
    expect not @screen.message.contains("refused")
  }
}

table Key   | bytes: Str {
  space     | " "
  letter    | "r"
  backspace | backspace
  escape    | escape
  up        | up
  down      | down
  page_up   | page_up
  page_down | page_down
}

type Action =
  | map_to(Group)
  | map_next_to(Group)
  | map_to_second_match
  | map_same_names
  | enter
  | unmap
  | next
  | previous
  | press(Key)
  | restart(Invoice)
  | delete_table

fn Analyst.act(edit self, action: Action, edit file: Mappings?) {
  match action {
    :map_to(group) => {
      @press("{ctrl_u}{group}")
      expect @screen.selected_group == known_groups.first_where(known => known == group)
      @check_screen()
      @enter(edit file)
    }
    :map_next_to(group) => {
      @act(:next, edit file)
      @act(:map_to(group), edit file)
    }
    :map_to_second_match => {
      @press("{ctrl_u}red{down}")
      expect @screen.selected_group == :redder
      @enter(edit file)
    }
    :map_same_names => @map_same_names(edit file)
    :enter => @enter(edit file)
    :unmap => @unmap(edit file)
    :next => @go_to_unmapped_or_gap("\t", 1)
    :previous => @go_to_unmapped_or_gap(shift_tab, -1)
    :press(key) => @press(key.bytes)
    :restart(invoice) => self = Analyst.new(@desk.groups, invoice, file else Map())
    :delete_table => {
      io.remove("table.json")
      file = none
    }
  }
}

fn as_table(mappings: Mappings) -> mapping_table.Table {
  table_of(mappings.map((name, group) => ("{name.text}", "{group}")))
}

type Turns = List<(Bool, Action)> where it.size <= 25

test "whatever two analysts type, their screens and the file agree with the model" (
  groups: Groups,
  invoice: Invoice,
  second_invoice: Invoice?,
  saved: Mappings,
  turns: Turns,
) {
  var file: Mappings? = if saved.is_empty() { none } else { copy saved }
  if file is not none { io.save("table.json", mapping_table.encode(as_table(saved))) }
  var first = Analyst.new(groups, invoice, saved)
  var second = Analyst.new(groups, second_invoice else invoice, saved)
  first.check_screen()
  for (is_first, action) in turns {
    edit analyst = if is_first { first } else { second }
    analyst.act(action, edit file)
    analyst.check_screen()
    expect table_file.load("table.json") == as_table(file else Map())
  }
}
