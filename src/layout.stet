// Shares out the screen's rows, so that the message, the selected line and its group are all whole.
part of view

// What the widgets take for themselves, in rows or columns.
const borders = 2
const scroll_bar = 1
const header_rows = 1
const key_help_rows = 1

fn rows_of(runs: [Run], columns: Int) -> Size { tui.wrap(runs, max(columns, 1)).size }

data Layout {
  paragraphs: List<List<Run>>,  // the message
  is_gap_waiting: Bool = false,
  has_key_help: Bool = true,
  invoice_height: ui.Length = :fill,
}

// The rows that are left for the panels.
fn Layout.room(self, columns: Size, rows: Size) -> Int {
  rows - message_area_rows(@paragraphs, columns) - if @has_key_help { key_help_rows } else { 0 }
}

// Where there's no room for everything, a gap's sentence waits until the report has been read.
// Next the message runs on as one paragraph, and then the key help goes.
fn Layout.new(app: App, columns: Size, rows: Size) -> Layout {
  upper = invoice_panel_rows(app, columns)
  lower = group_panels_rows(app, columns)
  needed = upper + lower.for_everything
  var layout = Layout { paragraphs: message(app).map(run => [run]) }
  if gap_message(app) is some(gap) {
    layout.paragraphs.push([gap])
    if app.report is not none and layout.room(columns, rows) < needed {
      _ = layout.paragraphs.pop()
      layout.is_gap_waiting = true
    }
  }

  if layout.room(columns, rows) < needed {
    run_on = layout.paragraphs.join([styled(plain, " ")])
    layout.paragraphs = [run_on]
    layout.has_key_help = layout.room(columns, rows) >= needed
  }

  layout.invoice_height = invoice_share(layout.room(columns, rows), upper, lower)
  layout
}

// Returns the invoice's share of the room, given the rows that the upper and lower panels need. The
// lower ones get the rest.
fn invoice_share(room: Int, upper: Int, lower: GroupPanelsRows) -> ui.Length {
  // They have half each if that's enough for both.
  half = room / 2
  if upper <= half and lower.for_everything <= half { return :fill }

  // The group's name comes first. If that would leave no line of the invoice, half each is better.
  most = room - lower.for_name
  if most <= rows_around_lines { return :fill }

  // Next comes the selected line.
  if upper >= most { return :fixed(most) }

  // The invoice keeps its half only as far as the lower panels can spare it.
  spared = min(half, room - lower.for_everything)
  :fixed(max(upper, spared))
}

test invoice_share {
  20, 10, GroupPanelsRows { for_name: 3, for_everything: 10 } => :fill
  20, 12, GroupPanelsRows { for_name: 3, for_everything: 4 }  => :fixed(12)
  20, 4, GroupPanelsRows { for_name: 5, for_everything: 13 }  => :fixed(7)
  20, 9, GroupPanelsRows { for_name: 5, for_everything: 13 }  => :fixed(9)
  20, 18, GroupPanelsRows { for_name: 5, for_everything: 13 } => :fixed(15)
  8, 4, GroupPanelsRows { for_name: 5, for_everything: 7 }    => :fill
}
