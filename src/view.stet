// What the screen shows, and what each key does.
//
// Names, prefixes and rates often differ only at their ends. So they're drawn by `ui.text`, which
// wraps, and not by `ui.label`, which cuts off what doesn't fit.
import extra/term_ui as ui
import extra/tui { Style }
import ./app { App, Direction, Outcome }
import ./groups { Entry }
import ./invoice { Line, rate_text }
import ./news { News }
import ./period
import ./worksheet { Status, Tally }

const plain = Style {}
const muted = Style { dim: true }
const good = Style { color: :green }
const warning = Style { color: :yellow }
const bad = Style { color: :red, bold: true }

// The columns that a panel's corners, and the spaces around its title, take up.
const title_margins = 4

const max_phone_digits = 15  // by E.164

table Column  | title: Str    | width: ui.Length {
  destination | "Destination" | :fill
  rate        | "Rate"        | :fit
  start       | "Start"       | :fixed(10)
  end         | "End excl."   | :fixed(10)
  group       | "Group"       | :fill
}

const undated_columns: List<Column> = [:destination, :rate, :group]

// This runs again after every key, so it changes the state only inside a handler.
pub fn show(edit app: App, table_path: Path) {
  invoice_panel(edit app)
  ui.row(() => {
    search_panel(edit app, table_path)
    prefixes_panel(app)
  })

  message_area(app)

  if ui.is_pressed(:tab, help: "next unmapped") { app.step_to_unmapped(:forward) }
  if ui.is_pressed(:tab, mods: :shift) { app.step_to_unmapped(:backward) }
  if ui.is_pressed(:char('x'), mods: :ctrl, help: "unmap") { app.unmap(table_path) }
  if ui.is_pressed(:char('n'), mods: :ctrl, help: "same names") { app.map_same_names(table_path) }
  if ui.is_pressed(:char('q'), mods: :ctrl, help: "quit") { ui.quit() }
  ui.key_help()
}

fn invoice_panel(edit app: App) {
  has_dates = app.lines().any(line => line.dates is not none)
  columns: [Column] = if has_dates { Column.all } else { undated_columns }
  ui.panel(invoice_title(app), () => {
    selected = ui.table_list(
      "invoice",
      columns.map(column => ui.TableColumn { title: column.title, width: column.width }),
      app.lines().size,
      app.selected_line,
      takes_focus: false,
      (row, column) => invoice_cell(app, app.lines()[row], columns[column]),
    )
    if selected != app.selected_line { app.select_line(selected) }
  })
}

fn invoice_title(app: App) -> Text {
  title = "Invoice: {app.mapped_count()} of {app.name_count()} mapped"
  gaps = app.sheet.gap_count()
  if gaps == 0 { title } else { "{title}, {gaps} with a gap" }
}

fn invoice_cell(app: App, line: Line, column: Column) {
  match column {
    :destination => ui.text(line.destination)
    :rate => ui.text(rate_text(line.rate))
    :start => ui.label(line.dates.map(dates => "{dates.start}") else "")
    :end => ui.label(line.dates.map(dates => "{dates.end}") else "")
    :group => status_cell(app.sheet.status(line.destination))
  }
}

fn status_cell(status: Status) {
  match status {
    :unmapped => ui.label("(unmapped)", style: muted)
    :mapped(group, none) => ui.text(group, style: good)
    :mapped(group, some(_)) => ui.text("(gap) {group}", style: warning)
    :refused(group, _) => ui.text("(refused) {group}", style: bad)
    :group_missing(group) => ui.text("(missing) {group}", style: bad)
  }
}

// The input always has the focus, so this panel gets a key first. Up and Down move through the
// matches while there's a search, and otherwise go on to the invoice.
fn search_panel(edit app: App, table_path: Path) {
  ui.panel("Find a group", width: :percent(40), height: :fill, () => {
    // These keys are taken here, or one of the other lists would page with them.
    if ui.is_pressed(:page_down) { page_prefixes(:forward) }
    if ui.is_pressed(:page_up) { page_prefixes(:backward) }

    var typed = copy app.search.typed
    is_entered = ui.text_input("search", edit typed, placeholder: "type part of its name")
    if typed != app.search.typed { app.set_typed(typed) }
    if is_entered {
      if app.search.is_active() { app.accept(table_path) } else { app.step_to_unmapped(:forward) }
    }

    if app.search.is_active() { match_list(edit app) }
  })
}

fn match_list(edit app: App) {
  if app.search.match_count() == 0 { ui.label("No group matches.", style: muted) }
  selected = ui.list(
    "matches",
    app.search.match_count(),
    app.search.selected,
    takes_focus: false,
    row => ui.row(gap: 1, () => {
      ui.label("•", width: :fixed(1))  // shows where each name begins, since they may wrap
      ui.text(app.search.match_at(row), width: :fill)
    }),
  )
  if selected != app.search.selected { app.select_match(selected) }
  if ui.is_pressed(:escape, help: "clear") { app.set_typed("") }
}

fn prefixes_panel(app: App) {
  line = app.line()
  if app.search.choice() is some(group) { return prefix_table(app, "Preview", group, line) }

  match app.sheet.status(line.destination) {
    :mapped(group, _) => prefix_table(app, "Mapped", group, line)
    :refused(group, _) => prefix_table(app, "Refused", group, line)
    :unmapped | :group_missing(_) => ui.panel("Prefixes", width: :fill, height: :fill, () => {
      ui.text("This name has no group yet.", style: muted)
    })
  }
}

// Each of a group's prefixes and its period, beside the line's rate if they share a day.
fn prefix_table(app: App, heading: Str, group: Str, line: Line) {
  entries = app.sheet.inputs.groups.get(group) else panic("the group was found by its name")
  width = prefix_column_width(entries)
  titled_panel(heading, group, () => {
    prefix_row("Prefix", width, "Start", "End (excl.)", "Rate", Style { bold: true })
    ui.scroll_list("prefixes", entries.size, takes_focus: false, row => {
      Entry { prefix, period: dates } = entries[row]
      rate = if period.overlap(dates, line.span()) { rate_text(line.rate) } else { "not billed" }
      prefix_row(prefix, width, "{dates.start}", "{dates.end}", rate, plain)
    })

    if ui.has_changed("group", group) { ui.scroll_to("prefixes", 0) }
  })
}

// A title can't wrap, so a name that's too long for it goes inside the panel.
fn titled_panel(heading: Str, name: Str, children: fn()) {
  ui.with_size((columns, _) => {
    title = "{heading}: {name}"
    fits = tui.display_width(title) + title_margins <= columns
    ui.panel(if fits { title } else { heading }, width: :fill, height: :fill, () => {
      if not fits { ui.text(name) }
      children()
    })
  })
}

// A prefix that's longer than any phone number only pushes its own row along.
fn prefix_column_width(entries: [Entry]) -> Size {
  var width = "Prefix".size
  for entry in entries { width = max(width, entry.prefix.size) }
  min(width, max_phone_digits)
}

fn prefix_row(digits: Str, width: Size, start: Str, end: Str, rate: Str, style: Style) {
  ui.text("{digits.pad_end(width)} {start.pad_end(10)} {end.pad_end(11)} {rate}", style: style)
}

fn page_prefixes(direction: Direction) {
  (first, end) = ui.visible_items("prefixes")
  ui.scroll_by("prefixes", (end - first) * direction.step)
}

fn message_area(app: App) {
  ui.row(height: :fit, () => {
    // This margin holds three rows open, so that only an unusually long message moves the panels.
    ui.column(width: :fixed(1), height: :fixed(3), () => {})
    ui.column(width: :fill, () => {
      if app.outcome is some(outcome) {
        outcome_message(app, outcome)
        news_message(app.news)
      } else {
        status_message(app)
      }

      if not app.search.is_active() { gap_message(app) }
    })
  })
}

fn outcome_message(app: App, outcome: Outcome) {
  match outcome {
    :saved(:mapped) => ui.text("Saved. {next_step(app)}", style: good)
    :saved(:removed(group)) => ui.text("The mapping to \"{group}\" is removed.", style: good)
    :saved(:already_removed) =>
      ui.text("Another run has already removed that mapping.", style: good)
    :saved(:same_names_mapped(tally)) => tally_message(tally)
    :refused(clash) => ui.text("Refused. {clash.explanation()}", style: bad)
    :not_saved(reason) => ui.text("Couldn't save the change: {reason}", style: bad)
  }
}

fn tally_message(tally: Tally) {
  ui.text("Names mapped to a group of the same name: {tally.count}.", style: good)
  clash = tally.first_refusal else return
  ui.text("\"{clash.ours.line.destination}\" is refused. {clash.explanation()}", style: bad)
}

fn news_message(found: News) {
  if found.replaced is some(group) {
    ui.text("It replaces \"{group}\", saved elsewhere.", style: warning)
  }

  if found.losses is some(losses) {
    ui.text(
      "Mappings changed or removed elsewhere: {losses.count}, starting with \"{losses.first}\".",
      style: warning,
    )
  }
}

fn status_message(app: App) {
  match app.sheet.status(app.line().destination) {
    :refused(_, clash) => ui.text("The saved mapping is refused. {clash.explanation()}", style: bad)
    :group_missing(group) => ui.text("The saved group, \"{group}\", no longer exists.", style: bad)
    :unmapped | :mapped(_, _) => ui.text(next_step(app), style: muted)
  }
}

fn gap_message(app: App) {
  name = app.line().destination
  :mapped(group, some(gap)) = app.sheet.status(name) else return
  ui.text(
    "\"{name}\" is billed from {gap.start} until {gap.end} (not included),"
      + " when \"{group}\" has no prefix.",
    style: warning,
  )
}

fn next_step(app: App) -> Text {
  name = app.line().destination
  if app.search.choice() is some(group) { return "Enter maps \"{name}\" to \"{group}\"." }
  if app.search.is_active() {
    return "Try fewer letters. A space by itself lists every group."
  }

  if not app.is_mapped(app.line()) { return "Type part of a group's name, to map \"{name}\"." }
  if app.has_gap(app.line()) { return "To choose another group, type part of its name." }
  if app.sheet.gap_count() > 0 {
    return "Enter goes to the next name that's unmapped or has a gap."
  }

  if app.mapped_count() == app.name_count() { return "Every name is mapped." }
  "Enter goes to the next unmapped name."
}
