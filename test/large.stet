// Runs the built program on a worldwide rate sheet: 5,000 names and 300,000 prefixes.
import ./driver { ctrl_u }
import ./files { Groups, Invoice, days }

const names = 5000
const prefixes_per_group = 60

// Saves these groups with one for each name, and a table that maps the names to them. The function
// gives a prefix's dates, from its position in its group.
fn save_with_own_groups(take groups: Groups, dates_at: fn(Int) -> Text) {
  for name in 0..names {
    for ending in 0..prefixes_per_group {
      groups.add("Group {name}", "{10_000 + name}{ending.zero_pad(3)}", dates_at(ending))
    }
  }

  groups.save()
  files.save_table(List.filled_by(names, name => ("Destination {name}", "Group {name}")))
}

fn undated() {
  var invoice = Invoice.undated(), groups = Groups.new()
  invoice.add("New", "0")
  for name in 0..names { invoice.add("Destination {name}", "{name + 1}") }
  invoice.save()

  january = days(0, 31)
  groups.add("Wide", "14999", january)
  groups.add("Spare", "9", january)
  save_with_own_groups(groups, _ => january)
  driver.play([
    ("", "5000 of 5001 mapped"),
    ("wide\r", "Refused. Prefixes 14999 and 14999000 overlap"),
    ("{ctrl_u}spare\r", "5001 of 5001 mapped"),
  ])
}

// Each name has three lines, and each of a group's prefixes has a period of its own.
fn dated() {
  thirds = [days(0, 10), days(10, 20), days(20, 31)]
  var invoice = Invoice.dated(), groups = Groups.new()
  invoice.add("New", "0", "2027-01-15,2027-03-01")
  for name in 0..names {
    for at, dates in thirds { invoice.add("Destination {name}", "{name + 1}.{at}", dates) }
  }

  invoice.save()

  groups.add("Wide", "14999", "2027-01-25,2028-01-01")
  groups.add("Spare", "9", thirds[1])
  save_with_own_groups(groups, ending => "{2027 - ending}-01-01,2028-01-01")
  driver.play([
    ("", "5000 of 5001 mapped"),
    ("wide\r", "Prefixes 14999 and 14999000 overlap from 2027-01-25 until 2027-02-01"),
    ("{ctrl_u}spare\r", "5001 of 5001 mapped, 1 with a gap"),
  ])
}

fn main() {
  undated()
  dated()
}
