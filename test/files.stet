// Writes the three files that the program is started on, in the current folder.
import io
import time { Date }

// The day that's this many after 2027-01-01.
pub fn day(offset: Int) -> Date {
  Date { year: 2027, month: 1, day: 1 }.plus_days(offset) else panic("that's a date")
}

// The start and end cells, for the days at these offsets.
pub fn days(start: Int, end: Int) -> Text { "{day(start)},{day(end)}" }

pub type Invoice { text: Text }

pub fn Invoice.undated() -> Invoice { Invoice { text: "destination,rate\n" } }

pub fn Invoice.dated() -> Invoice { Invoice { text: "destination,rate,start,end\n" } }

pub fn Invoice.add(edit self, name: Str, rate: Str, dates: Str? = none) {
  @text.add(if dates is some(cells) { "{name},{rate},{cells}\n" } else { "{name},{rate}\n" })
}

pub fn Invoice.save(self) { io.save("invoice.csv", @text) }

pub type Groups { text: Text }

pub fn Groups.new() -> Groups { Groups { text: "group,prefix,start,end\n" } }

pub fn Groups.add(edit self, group: Str, prefix: Str, dates: Str) {
  @text.add("{group},{prefix},{dates}\n")
}

pub fn Groups.save(self) { io.save("groups.csv", @text) }

// Each name and its group.
pub type Mappings = List<(Text, Text)>

// This doesn't use the program's own code, so that a change of format would be noticed.
pub fn save_table(mappings: Mappings) {
  members = mappings.map(((name, group)) => "\"{name}\": \"{group}\"")
  io.save("table.json", "\{\"mappings\": \{{members.join(", ")}}}")
}

pub fn remove_table() { io.remove("table.json") }
