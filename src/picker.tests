// Runs the view with no terminal, for the tests in view.tests and view_*.tests.
import extra/term_ui as ui
import ./app { App }
import ./view
import ./worksheet { Worksheet }

pub type Picker { pub app: App, session: ui.Session, pub table_path: Path = "table.json" }

pub fn Picker.new(take sheet: Worksheet, size: (Int, Int) = (80, 24)) -> Picker {
  Picker { app: App.new(sheet), session: ui.Session.new(size) }
}

pub fn Picker.draw(edit self, keys: Str) -> Text {
  @session.send_keys(keys)
  frame = @session.render((edit provider) => with ui.View = edit provider {
    view.show(edit @app, @table_path)
  })

  frame.text()
}

// Returns the words on the screen after these keys, with one space between each.
pub fn Picker.press(edit self, keys: Str) -> Text { @draw(keys).words().list().join(" ") }

// Returns the selected destination after these keys.
pub fn Picker.go(edit self, keys: Str) -> Text {
  _ = @press(keys)
  @app.line().destination
}

// Returns the position of the selected line after these keys.
pub fn Picker.row(edit self, keys: Str) -> Size {
  _ = @press(keys)
  @app.selected_line
}

pub fn tally_words(count: Int) -> Text { "Names mapped to a group of the same name: {count}." }

pub fn loss_words(count: Int, first: Str) -> Text {
  "Mappings changed or removed elsewhere: {count}, starting with \"{first}\"."
}
