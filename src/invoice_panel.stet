// The upper panel, which lists the invoice's lines, and the rows that it needs.
part of view

table Column  | title: Str    | width: ui.Length {
  destination | "Destination" | :fill
  rate        | "Rate"        | :fit
  start       | "Start"       | :fixed(10)
  end         | "End excl."   | :fixed(10)
  group       | "Group"       | :fill
}

const undated_columns: List<Column> = [:destination, :rate, :group]
const rows_around_lines = borders + header_rows

fn invoice_columns(app: App) -> List<Column> {
  if app.lines().any(line => line.dates is not none) { Column.all } else { undated_columns }
}

// `invoice_panel_rows` measures this, so keep the two in step.
fn invoice_panel(edit app: App, height: ui.Length) {
  columns = invoice_columns(app)
  ui.panel(invoice_title(app), height: height, () => {
    selected = ui.table_list(
      "invoice",
      columns.map(column => ui.TableColumn { title: column.title, width: column.width }),
      app.lines().size,
      app.selected_line,
      takes_focus: false,
      (row, column) => invoice_cell(app, app.lines()[row], columns[column]),
    )
    if selected != app.selected_line { app.select_line(selected) }
  })
}

// The rows that the panel needs, to show the selected line whole. Only its name and its group wrap.
fn invoice_panel_rows(app: App, columns: Size) -> Int {
  name = app.line().destination
  width = fill_width(app, columns)
  name_rows = rows_of([styled(plain, name)], width)
  group_rows = rows_of([status_cell(app.sheet.status(name))], width)
  rows_around_lines + max(name_rows, group_rows)
}

// The width that `ui.table_list` gives each column that fills. It puts a space between columns.
fn fill_width(app: App, columns: Size) -> Int {
  shown = invoice_columns(app)
  taken = shown.sum(column => match column.width {
    :fixed(width) => width
    :fit => max(column.title.size, app.rate_width)
    else => 0
  })

  spaces = shown.size - 1
  (columns - borders - scroll_bar - taken - spaces) / shown.count(column => column.width is :fill)
}

fn invoice_title(app: App) -> Text {
  title = "Invoice: {app.mapped_count()} of {app.name_count()} mapped"
  gaps = app.sheet.gap_count()
  if gaps == 0 { title } else { "{title}, {gaps} with a gap" }
}

fn invoice_cell(app: App, line: Line, column: Column) {
  match column {
    :destination => ui.text(line.destination)
    :rate => ui.text(rate_text(line.rate))
    :start => ui.label(line.dates.map(dates => "{dates.start}") else "")
    :end => ui.label(line.dates.map(dates => "{dates.end}") else "")
    :group => {
      cell = status_cell(app.sheet.status(line.destination))
      ui.text(cell.text, style: cell.style)
    }
  }
}

fn status_cell(status: Status) -> Run {
  match status {
    :unmapped => styled(muted, "(unmapped)")
    :mapped(group, none) => styled(good, group)
    :mapped(group, some(_)) => styled(warning, "(gap) {group}")
    :refused(group, _) => styled(bad, "(refused) {group}")
    :group_missing(group) => styled(bad, "(missing) {group}")
  }
}
