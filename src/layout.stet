// Shares out the screen's rows, so that the message, the selected line and its group are all whole.
part of view

const borders = 2
const scroll_bar = 1

fn rows_of(runs: [Run], columns: Int) -> Size { tui.wrap(runs, max(columns, 1)).size }

// The rows that the invoice's panel needs, for its header and the selected line.
fn invoice_rows(app: App, columns: Size) -> Int {
  shown = invoice_columns(app)
  taken = shown.sum(column => match column.width {
    :fixed(width) => width
    :fit => max(column.title.size, app.rate_width)
    else => 0
  })

  // The name and the group share what's left, with a space between one column and the next.
  width = (columns - borders - scroll_bar - taken - (shown.size - 1)) / 2
  name = app.line().destination
  name_rows = rows_of([styled(plain, name)], width)
  borders + 1 + max(name_rows, rows_of([status_cell(app.sheet.status(name))], width))
}

// Returns the rows that the lower panels need for the group's name above its prefixes. Then those
// that they need for everything: also the header and a prefix, and the input and the chosen match.
fn lower_rows(app: App, columns: Size) -> (Int, Int) {
  (heading, group) = shown_group(app) else return (borders + 1, borders + 1)
  left = columns * search_percent / 100
  (right, name) = (columns - left, [styled(plain, group)])
  above = if fits_title("{heading}: {group}", right) { 0 } else { rows_of(name, right - borders) }
  chosen = if app.search.is_active() {
    rows_of(name, left - borders - scroll_bar - "• ".char_count())
  } else {
    0
  }

  (borders + max(above, 1), borders + max(above + 2, 1 + chosen))
}

data Layout {
  paragraphs: List<List<Run>>,  // the message
  is_gap_waiting: Bool = false,
  has_key_help: Bool = true,
  invoice_height: ui.Length = :fill,
}

// The rows that are left for the panels.
fn Layout.panel_rows(self, columns: Size, rows: Size) -> Int {
  rows - max(@paragraphs.sum(runs => rows_of(runs, columns - 1)), message_rows) - Int(@has_key_help)
}

// Where there's no room for everything, a gap's sentence waits until the outcome has been read.
// Next the message runs on as one paragraph, and then the key help goes.
fn Layout.new(app: App, columns: Size, rows: Size) -> Layout {
  upper = invoice_rows(app, columns)
  (least_lower, lower) = lower_rows(app, columns)
  var layout = Layout { paragraphs: message(app).map(run => [run]) }
  if gap_message(app) is some(gap) {
    layout.paragraphs.push([gap])
    if app.outcome is not none and layout.panel_rows(columns, rows) < upper + lower {
      _ = layout.paragraphs.pop()
      layout.is_gap_waiting = true
    }
  }

  if layout.panel_rows(columns, rows) < upper + lower {
    run_on = layout.paragraphs.join([styled(plain, " ")])
    layout.paragraphs = [run_on]
    layout.has_key_help = layout.panel_rows(columns, rows) >= upper + lower
  }

  // The panels have half the rows each, unless one needs more and the other can spare them.
  room = layout.panel_rows(columns, rows)
  if max(upper, lower) > room / 2 and room > least_lower + borders + 1 {
    wanted = max(upper, min(room / 2, room - lower))
    layout.invoice_height = :fixed(min(wanted, room - least_lower))
  }

  layout
}
