// What the screen shows, and what each key does.
//
// Names, prefixes and rates often differ only at their ends. So they're drawn by `ui.text`, which
// wraps, and not by `ui.label`, which cuts off what doesn't fit.
part layout, messages

import extra/term_ui as ui
import extra/tui { Run, Style }
import ./app { App, Direction, Outcome }
import ./groups { Entry }
import ./invoice { Line, rate_text }
import ./news { Losses, News }
import ./period
import ./worksheet { Status, Tally }

const plain = Style {}
const muted = Style { dim: true }
const good = Style { color: :green }
const warning = Style { color: :yellow }
const bad = Style { color: :red, bold: true }

fn styled(style: Style, take text: Text) -> Run { Run { text, style } }

// The columns that a panel's corners, and the spaces around its title, take up.
const title_margins = 4

const search_percent = 40  // of the screen's width
const message_rows = 3

const max_phone_digits = 15  // by E.164

table Column  | title: Str    | width: ui.Length {
  destination | "Destination" | :fill
  rate        | "Rate"        | :fit
  start       | "Start"       | :fixed(10)
  end         | "End excl."   | :fixed(10)
  group       | "Group"       | :fill
}

const undated_columns: List<Column> = [:destination, :rate, :group]

// This runs again after every key, so it changes the state only inside a handler.
pub fn show(edit app: App, table_path: Path) {
  ui.with_size(
    (columns, rows) => show_laid_out(edit app, table_path, Layout.new(app, columns, rows))
  )
}

fn show_laid_out(edit app: App, table_path: Path, layout: Layout) {
  if layout.is_gap_waiting {
    ui.intercept_keys(_ => {
      app.dismiss_outcome()
      false
    })
  }

  invoice_panel(edit app, layout.invoice_height)
  ui.row(() => {
    search_panel(edit app, table_path)
    prefixes_panel(app)
  })

  message_area(layout.paragraphs)

  if ui.is_pressed(:tab, help: "next unmapped") { app.step_to_unmapped(:forward) }
  if ui.is_pressed(:tab, mods: :shift) { app.step_to_unmapped(:backward) }
  if ui.is_pressed(:char('x'), mods: :ctrl, help: "unmap") { app.unmap(table_path) }
  if ui.is_pressed(:char('n'), mods: :ctrl, help: "same names") { app.map_same_names(table_path) }
  if ui.is_pressed(:char('q'), mods: :ctrl, help: "quit") { ui.quit() }
  if layout.has_key_help { ui.key_help() }
}

fn invoice_columns(app: App) -> List<Column> {
  if app.lines().any(line => line.dates is not none) { Column.all } else { undated_columns }
}

fn invoice_panel(edit app: App, height: ui.Length) {
  columns = invoice_columns(app)
  ui.panel(invoice_title(app), height: height, () => {
    selected = ui.table_list(
      "invoice",
      columns.map(column => ui.TableColumn { title: column.title, width: column.width }),
      app.lines().size,
      app.selected_line,
      takes_focus: false,
      (row, column) => invoice_cell(app, app.lines()[row], columns[column]),
    )
    if selected != app.selected_line { app.select_line(selected) }
  })
}

fn invoice_title(app: App) -> Text {
  title = "Invoice: {app.mapped_count()} of {app.name_count()} mapped"
  gaps = app.sheet.gap_count()
  if gaps == 0 { title } else { "{title}, {gaps} with a gap" }
}

fn invoice_cell(app: App, line: Line, column: Column) {
  match column {
    :destination => ui.text(line.destination)
    :rate => ui.text(rate_text(line.rate))
    :start => ui.label(line.dates.map(dates => "{dates.start}") else "")
    :end => ui.label(line.dates.map(dates => "{dates.end}") else "")
    :group => {
      cell = status_cell(app.sheet.status(line.destination))
      ui.text(cell.text, style: cell.style)
    }
  }
}

fn status_cell(status: Status) -> Run {
  match status {
    :unmapped => styled(muted, "(unmapped)")
    :mapped(group, none) => styled(good, group)
    :mapped(group, some(_)) => styled(warning, "(gap) {group}")
    :refused(group, _) => styled(bad, "(refused) {group}")
    :group_missing(group) => styled(bad, "(missing) {group}")
  }
}

// The input always has the focus, so this panel gets a key first. Up and Down move through the
// matches while there's a search, and otherwise go on to the invoice.
fn search_panel(edit app: App, table_path: Path) {
  ui.panel("Find a group", width: :percent(search_percent), height: :fill, () => {
    // These keys are taken here, or one of the other lists would page with them.
    if ui.is_pressed(:page_down) { page_prefixes(:forward) }
    if ui.is_pressed(:page_up) { page_prefixes(:backward) }

    var typed = copy app.search.typed
    is_entered = ui.text_input("search", edit typed, placeholder: "type part of its name")
    if typed != app.search.typed { app.set_typed(typed) }
    if is_entered {
      if app.search.is_active() { app.accept(table_path) } else { app.step_to_unmapped(:forward) }
    }

    if app.search.is_active() { match_list(edit app) }
  })
}

fn match_list(edit app: App) {
  if app.search.match_count() == 0 { ui.label("No group matches.", style: muted) }
  selected = ui.list(
    "matches",
    app.search.match_count(),
    app.search.selected,
    takes_focus: false,
    row => ui.row(gap: 1, () => {
      ui.label("•", width: :fixed(1))  // shows where each name begins, since they may wrap
      ui.text(app.search.match_at(row), width: :fill)
    }),
  )
  if selected != app.search.selected { app.select_match(selected) }
  if ui.is_pressed(:escape, help: "clear") { app.set_typed("") }
}

// Returns the heading of the prefixes' panel, and the group whose prefixes it shows.
fn shown_group(app: App) -> (Text, Text)? {
  if app.search.choice() is some(group) { return ("Preview", group) }
  match app.sheet.status(app.line().destination) {
    :mapped(group, _) => ("Mapped", group)
    :refused(group, _) => ("Refused", group)
    :unmapped | :group_missing(_) => none
  }
}

fn prefixes_panel(app: App) {
  if shown_group(app) is some((heading, group)) {
    return prefix_table(app, heading, group, app.line())
  }

  ui.panel("Prefixes", width: :fill, height: :fill, () => {
    ui.text("This name has no group yet.", style: muted)
  })
}

// Each of a group's prefixes and its period, beside the line's rate if they share a day.
fn prefix_table(app: App, heading: Str, group: Str, line: Line) {
  entries = app.sheet.inputs.groups.get(group) else panic("the group was found by its name")
  width = prefix_column_width(entries)
  titled_panel(heading, group, () => {
    prefix_row("Prefix", width, "Start", "End (excl.)", "Rate", Style { bold: true })
    ui.scroll_list("prefixes", entries.size, takes_focus: false, row => {
      Entry { prefix, period: dates } = entries[row]
      rate = if period.overlap(dates, line.span()) { rate_text(line.rate) } else { "not billed" }
      prefix_row(prefix, width, "{dates.start}", "{dates.end}", rate, plain)
    })

    if ui.has_changed("group", group) { ui.scroll_to("prefixes", 0) }
  })
}

fn fits_title(title: Str, columns: Int) -> Bool {
  tui.display_width(title) + title_margins <= columns
}

// A title can't wrap, so a name that's too long for it goes inside the panel.
fn titled_panel(heading: Str, name: Str, children: fn()) {
  ui.with_size((columns, _) => {
    title = "{heading}: {name}"
    fits = fits_title(title, columns)
    ui.panel(if fits { title } else { heading }, width: :fill, height: :fill, () => {
      if not fits {
        // With a fixed height, it's the children that give way when there's no room.
        ui.column(
          height: :fixed(rows_of([styled(plain, name)], columns - borders)),
          () => ui.text(name),
        )
      }

      children()
    })
  })
}

// A prefix that's longer than any phone number only pushes its own row along.
fn prefix_column_width(entries: [Entry]) -> Size {
  var width = "Prefix".size
  for entry in entries { width = max(width, entry.prefix.size) }
  min(width, max_phone_digits)
}

fn prefix_row(digits: Str, width: Size, start: Str, end: Str, rate: Str, style: Style) {
  ui.text("{digits.pad_end(width)} {start.pad_end(10)} {end.pad_end(11)} {rate}", style: style)
}

fn page_prefixes(direction: Direction) {
  (first, end) = ui.visible_items("prefixes")
  ui.scroll_by("prefixes", (end - first) * direction.step)
}

fn message_area(paragraphs: [List<Run>]) {
  ui.row(height: :fit, () => {
    // This margin holds some rows open, so that only an unusually long message moves the panels.
    ui.column(width: :fixed(1), height: :fixed(message_rows), () => {})
    ui.column(width: :fill, () => {
      for runs in paragraphs { ui.styled_text(runs) }
    })
  })
}
