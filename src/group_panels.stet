// The two lower panels, which search for a group and show its prefixes, and the rows that they
// need.
part of view

const search_percent = 40  // of the screen's width
const input_rows = 1

// This shows where each match begins, since they may wrap.
const bullet = "• "
const bullet_width = bullet.char_count()

// The columns that a panel's corners, and the spaces around its title, take up.
const title_margins = 4

const max_phone_digits = 15  // by E.164

// `group_panels_rows` measures these, so keep the two in step.
fn group_panels(edit app: App, table_path: Path) {
  ui.row(() => {
    search_panel(edit app, table_path)
    prefixes_panel(app)
  })
}

data GroupPanelsRows {
  for_name: Int,        // to show the group's name whole, above its prefixes
  for_everything: Int,  // also to show its first prefix, and the chosen match whole
}

fn group_panels_rows(app: App, columns: Size) -> GroupPanelsRows {
  least = borders + input_rows
  group = shown_group(app) else return GroupPanelsRows { for_name: least, for_everything: least }
  search_columns = columns * search_percent / 100
  name_rows = group.title(columns - search_columns).name_rows
  search_rows = least
    + if app.search.is_active() { match_rows(group.name, search_columns) } else { 0 }
  GroupPanelsRows {
    for_name: max(borders + name_rows, least),
    for_everything: max(borders + name_rows + header_rows + 1, search_rows),
  }
}

// The input always has the focus, so this panel gets a key first. Up and Down move through the
// matches while there's a search, and otherwise go on to the invoice.
fn search_panel(edit app: App, table_path: Path) {
  ui.panel("Find a group", width: :percent(search_percent), height: :fill, () => {
    // These keys are taken here, or one of the other lists would page with them.
    if ui.is_pressed(:page_down) { page_prefixes(:forward) }
    if ui.is_pressed(:page_up) { page_prefixes(:backward) }

    var typed = copy app.search.typed
    is_entered = ui.text_input("search", edit typed, placeholder: "type part of its name")
    if typed != app.search.typed { app.set_typed(typed) }
    if is_entered {
      if app.search.is_active() {
        app.accept(table_path)
      } else {
        app.step_to_unmapped_or_gap(:forward)
      }
    }

    if app.search.is_active() { match_list(edit app) }
  })
}

fn match_list(edit app: App) {
  if app.search.match_count() == 0 { ui.label("No group matches.", style: muted) }
  selected = ui.list(
    "matches",
    app.search.match_count(),
    app.search.selected,
    takes_focus: false,
    row => ui.row(() => {
      ui.label(bullet, width: :fixed(bullet_width))
      ui.text(app.search.match_at(row), width: :fill)
    }),
  )
  if selected != app.search.selected { app.select_match(selected) }
  if ui.is_pressed(:escape, help: "clear") { app.set_typed("") }
}

// The rows that `match_list` takes for a name, in a panel of this width.
fn match_rows(name: Str, columns: Int) -> Size {
  rows_of([styled(plain, name)], columns - borders - scroll_bar - bullet_width)
}

// The group whose prefixes are shown, and the word that says why.
data ShownGroup { heading: Text, name: Text }

fn shown_group(app: App) -> ShownGroup? {
  if app.search.choice() is some(group) { return ShownGroup { heading: "Preview", name: group } }
  match app.sheet.status(app.line().destination) {
    :mapped(group, _) => ShownGroup { heading: "Mapped", name: group }
    :refused(group, _) => ShownGroup { heading: "Refused", name: group }
    :unmapped | :group_missing(_) => none
  }
}

fn prefixes_panel(app: App) {
  if shown_group(app) is some(group) { return prefix_table(app, group, app.line()) }

  ui.panel("Prefixes", width: :fill, height: :fill, () => {
    ui.text("This name has no group yet.", style: muted)
  })
}

// Each of a group's prefixes and its period, beside the line's rate if they share a day.
fn prefix_table(app: App, group: ShownGroup, line: Line) {
  entries = app.sheet.inputs.groups.get(group.name) else panic("the group was found by its name")
  width = prefix_column_width(entries)
  titled_panel(group, () => {
    prefix_row("Prefix", width, "Start", "End (excl.)", "Rate", Style { bold: true })
    ui.scroll_list("prefixes", entries.size, takes_focus: false, row => {
      Entry { prefix, period: dates } = entries[row]
      rate = if period.overlap(dates, line.span()) { rate_text(line.rate) } else { "not billed" }
      prefix_row(prefix, width, "{dates.start}", "{dates.end}", rate, plain)
    })

    if ui.has_changed("group", group.name) { ui.scroll_to("prefixes", 0) }
  })
}

// `name_rows` are the rows inside the panel that the group's name takes, if it's not in the text.
data Title { text: Text, name_rows: Size }

// A title can't wrap, so a name that's too long for it goes inside the panel.
fn ShownGroup.title(self, columns: Int) -> Title {
  whole = "{@heading}: {@name}"
  if tui.display_width(whole) + title_margins <= columns {
    return Title { text: whole, name_rows: 0 }
  }

  Title { text: @heading, name_rows: rows_of([styled(plain, @name)], columns - borders) }
}

fn titled_panel(group: ShownGroup, children: fn()) {
  ui.with_size((columns, _) => {
    title = group.title(columns)
    ui.panel(title.text, width: :fill, height: :fill, () => {
      // With a fixed height, it's the children that give way when there's no room.
      if title.name_rows > 0 {
        ui.column(height: :fixed(title.name_rows), () => ui.text(group.name))
      }

      children()
    })
  })
}

// A prefix that's longer than any phone number only pushes its own row along.
fn prefix_column_width(entries: [Entry]) -> Size {
  var width = "Prefix".size
  for entry in entries { width = max(width, entry.prefix.size) }
  min(width, max_phone_digits)
}

fn prefix_row(digits: Str, width: Size, start: Str, end: Str, rate: Str, style: Style) {
  ui.text("{digits.pad_end(width)} {start.pad_end(10)} {end.pad_end(11)} {rate}", style: style)
}

fn page_prefixes(direction: Direction) {
  (first, end) = ui.visible_items("prefixes")
  ui.scroll_by("prefixes", (end - first) * direction.step)
}
