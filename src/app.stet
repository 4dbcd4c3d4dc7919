// The state of the picker, and what the analyst can do to it.
import io
import json
import ./clash { Clash }
import ./invoice { Line, rate_text }
import ./news { News }
import ./search { Search }
import ./table_file { Saved }
import ./worksheet { Change, Effect, Worksheet }

// How a change ended.
pub type Outcome = saved(Effect) | refused(Clash) | not_saved(reason: Text)

// What the analyst is told of a change: how it ended, and what it found that other runs had done.
pub data Report { outcome: Outcome, news: News }

// This is copied for every key, so its large parts are Frozen.
pub type App {
  pub readonly sheet: Frozen<Worksheet>,
  first_lines: Frozen<List<Size>>,  // the position of each name's first line, in order
  pub readonly rate_width: Size,    // that of the longest rate, as it's shown
  pub readonly selected_line: Size = 0,
  pub readonly search: Search,
  pub readonly report: Report? = none,  // the last change's, until the analyst types or moves
}
  // The search offers only groups that exist.
  claim every name in @search.names { @sheet.inputs.groups.has(name) }

  // No method changes the sheet without going to the file.
  claim every method { identical(@sheet, old @sheet) or table_file.change called }

pub table Direction | step: Int {
  forward           | 1
  backward          | -1
}

fn find_first_lines(lines: [Line]) -> List<Size> {
  var positions = Map<Text, Size>()
  for at, line in lines { _ = positions.get_or_insert(line.destination, at) }
  positions.values()
}

// The invoice has to have a line.
pub fn App.new(take sheet: Worksheet) -> App {
  var app = App {
    search: Search.new(sheet.inputs.groups.keys()),
    first_lines: Frozen.of(find_first_lines(sheet.inputs.lines)),
    rate_width: sheet.inputs.lines.map(line => rate_text(line.rate).size).max()
      else panic("the invoice has a line"),
    sheet: Frozen.of(sheet),
  }

  app.selected_line = app.starting_line()
  app
}

// A run starts at the first name that's unmapped or has a gap, or else at the top.
fn App.starting_line(self) -> Size {
  @first_lines.value.first_where(row => @needs_attention(@lines()[row])) else 0
}

pub fn App.lines(self) -> [Line] { @sheet.inputs.lines }

pub fn App.line(self) -> read Line { @lines()[@selected_line] }

// A saved mapping that can't be used with this invoice doesn't count.
pub fn App.is_mapped(self, line: Line) -> Bool { @sheet.status(line.destination) is :mapped(_, _) }

pub fn App.has_gap(self, line: Line) -> Bool {
  @sheet.status(line.destination) is :mapped(_, some(_))
}

fn App.needs_attention(self, line: Line) -> Bool { not @is_mapped(line) or @has_gap(line) }

pub fn App.name_count(self) -> Size { @first_lines.size }

pub fn App.mapped_count(self) -> Size { @first_lines.value.count(row => @is_mapped(@lines()[row])) }

pub fn App.set_typed(edit self, typed: Str) {
  @search.set_typed(typed)
  @report = none
}

pub fn App.dismiss_report(edit self) { @report = none }

pub fn App.select_match(edit self, row: Size) {
  @search.select(row)
  @report = none
}

// What was typed for one name isn't carried over to another.
pub fn App.select_line(edit self, row: Size) {
  @selected_line = row
  @set_typed("")
}

// Goes to another name's first line, round the end of the invoice if need be. It stays where it is
// if no other name is unmapped or has a gap.
pub fn App.step_to_unmapped_or_gap(edit self, direction: Direction) {
  current = @first_lines.value.find_where(row => @lines()[row].destination == @line().destination)
    else panic("every name has a first line")
  count = @name_count()
  for distance in 1..count {
    row = @first_lines.value[(current + distance * direction.step).floor_mod(count)]
    if @needs_attention(@lines()[row]) { return @select_line(row) }
  }
}

// Maps the selected name to the chosen group. The name stays selected, to show the result. After a
// refusal the search stays too, so that another match can be tried.
pub fn App.accept(edit self, table_path: Path) {
  claim before App.save_change(_, path, change) {
    path == table_path
      and change is :map(name, group)
      and name == (old self).line().destination
      and (old self).search.choice() == group
  }

  claim if (old self).search.choice() is not none {
    App.save_change.calls.size == 1
      and (@report?.outcome is some(:saved(_))) == (table_file.change returned _)
  } else {
    identical(self, old self) and App.save_change never called
  }

  // Once it's saved, the selected name is shown as mapped to that group.
  claim if (old self).search.choice() is some(group) and @report?.outcome is some(:saved(_)) {
    @sheet.status(@line().destination) is :mapped(shown, _) and shown == group
  }

  group = @search.choice() else return
  @save_change(table_path, :map(@line().destination, group))
}

pub fn App.unmap(edit self, table_path: Path) {
  claim before App.save_change(_, path, change) {
    path == table_path and change == :unmap((old self).line().destination)
  }

  claim (App.save_change called) == (old @sheet).table.mappings.has((old self).line().destination)

  name = @line().destination
  if @sheet.table.mappings.has(name) { @save_change(table_path, :unmap(name)) }
}

// Maps the names that have no mapping to groups of the same name, and goes to what's left to do.
pub fn App.map_same_names(edit self, table_path: Path) {
  claim App.save_change.calls.size == 1
  claim before App.save_change(_, path, change) { path == table_path and change == :map_same_names }

  // The tally that's shown is that of the table that was saved.
  claim (@report?.outcome is some(:saved(_))) == (table_file.change returned _)
  claim every table_file.change(_, saved, _) returned made {
    identical(@sheet.value, saved) and @report?.outcome == :saved(made.effect)
  }

  @save_change(table_path, :map_same_names)
  if @report?.outcome is some(:saved(_)) { @selected_line = @starting_line() }
}

fn App.save_change(edit self, table_path: Path, change: Change) {
  claim @selected_line == old @selected_line and identical(@sheet.inputs, (old @sheet).inputs)
  claim table_file.change.calls.size == 1
  claim before table_file.change(path, sheet, wanted) {
    path == table_path and identical(sheet, (old @sheet).value) and wanted == change
  }

  // A change is shown as made exactly when it was saved, and the picker then has the saved table.
  claim (@report?.outcome is some(:saved(_))) == (table_file.change returned _)
  claim every table_file.change(_, saved, _) returned made {
    identical(@sheet.value, saved) and @report?.outcome == :saved(made.effect)
  }

  claim if @report?.outcome is some(:saved(_))
      and change is :map(name, group)
      and @sheet.inputs.groups.has(group) {
    @sheet.status(name) is :mapped(shown, _) and shown == group
  }

  // It's shown as refused exactly when it was, with the clash that was found.
  claim (@report?.outcome is some(:refused(_))) == (table_file.change failed Clash(_))
  claim every table_file.change(_, left, _) failed problem {
    identical(@sheet.value, left)
      and if problem is Clash(refusal) { @report?.outcome == :refused(refusal) } else { true }
  }

  // No mapping of the invoice's names changes on the screen without a word, unless it's the one
  // that the analyst asked to change.
  claim every line in @lines() {
    earlier = (old @sheet).table.mappings.get(line.destination)
    if earlier is not none and @sheet.table.mappings.get(line.destination) != earlier {
      (@report is some(report) and report.news.losses is not none)
        or (change is :map(name, _) | :unmap(name) and name == line.destination)
    }
  }

  // A group that's replaced is one that the screen showed, or else it's named.
  claim every table_file.change(_, _, _) returned made {
    if change is :map(name, group) and made.prior_table.mappings.get(name) is some(earlier) {
      earlier == group
        or (old @sheet).table.mappings.get(name) == earlier
        or (@report is some(report) and report.news.replaced == earlier)
    }
  }

  var sheet = copy @sheet.value
  (outcome, latest) = {
    Saved { effect, prior_table } = table_file.change(table_path, edit sheet, change)
    @search.set_typed("")
    (Outcome.saved(effect), prior_table)
  } catch e {
    // Even after a failure, the sheet may have caught up with another run's mappings.
    failure: Outcome = match e {
      Clash(refusal) => :refused(refusal)
      io.Error(problem) => :not_saved("{problem}")
      json.Error(problem) => :not_saved("the file is no longer a mapping table: {problem}")
    }

    (failure, sheet.table)
  }

  made = if outcome is :saved(_) { some(change) } else { none }
  @report = Report { outcome, news: news.find(@lines(), @sheet.table, latest, made) }
  @sheet = Frozen.of(sheet)
}
