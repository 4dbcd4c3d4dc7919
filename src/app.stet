// The state of the picker, and what the analyst can do to it.
import ./invoice { Line }
import ./search { Search }
import ./worksheet { Worksheet }

// This is copied for every key, so its large parts are Frozen.
pub type App {
  pub readonly sheet: Frozen<Worksheet>,
  pub readonly selected_line: Size = 0,
  pub readonly search: Search,
}

pub table Direction | step: Int {
  forward           | 1
  backward          | -1
}

// Starts at the first unmapped name. The invoice has to have a line.
pub fn App.new(take sheet: Worksheet) -> App {
  var app = App { search: Search.new(sheet.inputs.groups.keys()), sheet: Frozen.of(sheet) }
  if app.is_mapped(app.line()) { app.step_to_unmapped(:forward) }
  app
}

pub fn App.lines(self) -> [Line] { @sheet.inputs.lines }

pub fn App.line(self) -> read Line { @lines()[@selected_line] }

// A saved mapping that can't be used with this invoice doesn't count.
fn App.is_mapped(self, line: Line) -> Bool { @sheet.status(line.destination) is :mapped(_) }

pub fn App.mapped_count(self) -> Size { @lines().count(line => @is_mapped(line)) }

pub fn App.set_typed(edit self, typed: Str) { @search.set_typed(typed) }

pub fn App.select_match(edit self, row: Size) { @search.select(row) }

// What was typed for one name isn't carried over to another.
pub fn App.select_line(edit self, row: Size) {
  @selected_line = row
  @set_typed("")
}

// Goes round the end of the invoice, and stays where it is if no other name is unmapped.
pub fn App.step_to_unmapped(edit self, direction: Direction) {
  count = @lines().size
  for distance in 1..count {
    row = (@selected_line + distance * direction.step).floor_mod(count)
    if not @is_mapped(@lines()[row]) { return @select_line(row) }
  }
}
