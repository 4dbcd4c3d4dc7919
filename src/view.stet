// What the screen shows, and what each key does.
import extra/term_ui as ui
import ./app { App }
import ./invoice { rate_text }

const invoice_columns = [
  ui.TableColumn { title: "Destination" },
  ui.TableColumn { title: "Rate", width: :fit },
]

// This runs again after every key, so it changes the state only inside a handler.
pub fn show(edit app: App) {
  ui.panel("Invoice", () => {
    app.selected_line = ui.table_list(
      "invoice",
      invoice_columns,
      app.lines.size,
      app.selected_line,
      (row, column) => {
        line = app.lines[row]
        ui.label(if column == 0 { line.destination } else { rate_text(line.rate) })
      },
    )
  })

  if ui.is_pressed(:char('q'), mods: :ctrl, help: "quit") { ui.quit() }
  ui.key_help()
}
