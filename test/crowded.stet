// Runs the built program on invoices whose lines crowd onto one group: 5,000 names share its 1,000
// prefixes.
import ./driver
import ./files { Groups, Invoice, day, days }

const names = 5000
const prefixes_per_group = 1000

fn map_cities() {
  files.save_table(List.filled_by(names, name => ("City {name}", "Country")))
}

// A name that's billed at 2,000 rates is tried on a second group.
fn undated() {
  var invoice = Invoice.undated(), groups = Groups.new()
  invoice.add("New", "0")
  for rate in 0..2000 { invoice.add("Per call", "{rate}") }
  for name in 0..names { invoice.add("City {name}", "0") }
  for ending in 0..prefixes_per_group {
    groups.add("Country", "1{ending.zero_pad(3)}", days(0, 31))
    groups.add("Spare", "9{ending.zero_pad(3)}", days(0, 31))
  }

  invoice.save()
  groups.save()
  map_cities()
  driver.play([
    ("", "5000 of 5002 mapped"),
    ("country\r", "5001 of 5002 mapped"),
    ("\tspare\r", "Refused. Prefixes 9000 and 9000 overlap"),
  ])
}

// Each name has three lines. Each line has a rate and a day of its own, and each prefix a period.
fn dated() {
  var invoice = Invoice.dated(), groups = Groups.new()
  invoice.add("Early", "1", days(-2000, 0))
  invoice.add("Late", "0", days(1, 2))
  for line in 0..3 * names {
    invoice.add("City {line / 3}", "{line}", days(line, line + 1))
  }

  for ending in 0..prefixes_per_group {
    groups.add("Country", "1{ending.zero_pad(3)}", "{day(-ending)},9999-12-31")
  }

  invoice.save()
  groups.save()
  map_cities()
  driver.play([
    ("", "5000 of 5002 mapped"),
    ("country\r", "5001 of 5002 mapped, 1 with a gap"),
    ("\tcountry\r", "Refused. Prefixes 1000 and 1000 overlap from 2027-01-02 until 2027-01-03"),
  ])
}

fn main() {
  undated()
  dated()
}
