// The screen and its keys. The invoice is at the top (invoice_panel.stet), the search and the
// prefixes are side by side below it (group_panels.stet), and then comes the message
// (messages.stet). The panels say how many rows they need, and layout.stet shares them out.
//
// Names, prefixes and rates often differ only at their ends. So they're drawn by `ui.text`, which
// wraps, and not by `ui.label`, which cuts off what doesn't fit.
part group_panels, invoice_panel, layout, messages

import extra/term_ui as ui
import extra/tui { Run, Style }
import ./app { App, Direction, Outcome }
import ./groups { Entry }
import ./invoice { Line, rate_text }
import ./news { Losses, News }
import ./period
import ./worksheet { Status, Tally }

const plain = Style {}
const muted = Style { dim: true }
const good = Style { color: :green }
const warning = Style { color: :yellow }
const bad = Style { color: :red, bold: true }

fn styled(style: Style, take text: Text) -> Run { Run { text, style } }

// This runs again after every key, so it changes the state only inside a handler.
pub fn show(edit app: App, table_path: Path) {
  ui.with_size(
    (columns, rows) => show_laid_out(edit app, table_path, Layout.new(app, columns, rows))
  )
}

fn show_laid_out(edit app: App, table_path: Path, layout: Layout) {
  if layout.is_gap_waiting {
    ui.intercept_keys(_ => {
      app.dismiss_report()
      false
    })
  }

  invoice_panel(edit app, layout.invoice_height)
  group_panels(edit app, table_path)
  message_area(layout.paragraphs)

  if ui.is_pressed(:tab, help: "next unmapped") { app.step_to_unmapped_or_gap(:forward) }
  if ui.is_pressed(:tab, mods: :shift) { app.step_to_unmapped_or_gap(:backward) }
  if ui.is_pressed(:char('x'), mods: :ctrl, help: "unmap") { app.unmap(table_path) }
  if ui.is_pressed(:char('n'), mods: :ctrl, help: "same names") { app.map_same_names(table_path) }
  if ui.is_pressed(:char('q'), mods: :ctrl, help: "quit") { ui.quit() }
  if layout.has_key_help { ui.key_help() }
}

const message_margin = 1  // in columns
const message_rows = 3

fn message_area(paragraphs: [List<Run>]) {
  ui.row(height: :fit, () => {
    // This margin holds some rows open, so that only an unusually long message moves the panels.
    ui.column(width: :fixed(message_margin), height: :fixed(message_rows), () => {})
    ui.column(width: :fill, () => {
      for runs in paragraphs { ui.styled_text(runs) }
    })
  })
}

// The rows that `message_area` takes.
fn message_area_rows(paragraphs: [List<Run>], columns: Size) -> Int {
  max(paragraphs.sum(runs => rows_of(runs, columns - message_margin)), message_rows)
}
