// The state of the picker, and what the analyst can do to it.
import io
import json
import ./clash { Clash }
import ./invoice { Line }
import ./search { Search }
import ./table_file
import ./worksheet { Change, Worksheet }

// How the last change ended.
pub type Outcome =
  | saved
  | removed(group: Text)  // as the file had it, since another run may have changed it
  | already_removed       // by another run
  | refused(Clash)
  | not_saved(reason: Text)

// This is copied for every key, so its large parts are Frozen.
pub type App {
  pub readonly sheet: Frozen<Worksheet>,
  pub readonly selected_line: Size = 0,
  pub readonly search: Search,
  pub readonly outcome: Outcome? = none,  // shown until the analyst types or moves
}

pub table Direction | step: Int {
  forward           | 1
  backward          | -1
}

// Starts at the first unmapped name. The invoice has to have a line.
pub fn App.new(take sheet: Worksheet) -> App {
  var app = App { search: Search.new(sheet.inputs.groups.keys()), sheet: Frozen.of(sheet) }
  if app.is_mapped(app.line()) { app.step_to_unmapped(:forward) }
  app
}

pub fn App.lines(self) -> [Line] { @sheet.inputs.lines }

pub fn App.line(self) -> read Line { @lines()[@selected_line] }

// A saved mapping that can't be used with this invoice doesn't count.
pub fn App.is_mapped(self, line: Line) -> Bool { @sheet.status(line.destination) is :mapped(_) }

pub fn App.mapped_count(self) -> Size { @lines().count(line => @is_mapped(line)) }

pub fn App.set_typed(edit self, typed: Str) {
  @search.set_typed(typed)
  @outcome = none
}

pub fn App.select_match(edit self, row: Size) {
  @search.select(row)
  @outcome = none
}

// What was typed for one name isn't carried over to another.
pub fn App.select_line(edit self, row: Size) {
  @selected_line = row
  @set_typed("")
}

// Goes round the end of the invoice, and stays where it is if no other name is unmapped.
pub fn App.step_to_unmapped(edit self, direction: Direction) {
  count = @lines().size
  for distance in 1..count {
    row = (@selected_line + distance * direction.step).floor_mod(count)
    if not @is_mapped(@lines()[row]) { return @select_line(row) }
  }
}

// Maps the selected name to the chosen group. The name stays selected, to show the result. After a
// refusal the search stays too, so that another match can be tried.
pub fn App.accept(edit self, table_path: Path) {
  group = @search.choice() else return
  @save_change(table_path, Change { name: @line().destination, group })
}

pub fn App.unmap(edit self, table_path: Path) {
  name = @line().destination
  if @sheet.table.mappings.has(name) { @save_change(table_path, Change { name, group: none }) }
}

fn App.save_change(edit self, table_path: Path, change: Change) {
  var sheet = copy @sheet.value
  @outcome = {
    earlier_group = table_file.change(table_path, edit sheet, change)
    @search.set_typed("")
    match (change.group, earlier_group) {
      (some(_), _) => :saved
      (none, some(group)) => :removed(group)
      (none, none) => :already_removed
    }
  } catch e {
    match e {
      Clash(found) => :refused(found)
      io.Error(problem) => :not_saved("{problem}")
      json.Error(problem) => :not_saved("the file is no longer a mapping table: {problem}")
    }
  }

  // Even after a failure, the sheet may have gained another run's mappings.
  @sheet = Frozen.of(sheet)
}
