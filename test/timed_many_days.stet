// Times the built program on 5,000 names that are billed for 120,000 different days, with the
// latest first, and then in no order.
import random
import ./driver { play_within }
import ./files { Groups, Invoice, days }
import ./zones { table_of }

const lines_per_name = 24

// A release has one second. The build that scripts are given takes three times as long as a release
// on these files, for reading them and for the search alike.
const limit = 3s

// Each line is for one day, at its offset.
fn play_days(order: Str, offsets: [Int], title: Str) {
  var invoice = Invoice.dated()
  for line, at in offsets {
    invoice.add("Zone {line / lines_per_name}", "0.01", days(at, at + 1))
  }

  invoice.save()
  play_within(limit, order, table_of(zones.count - 1), [("", title), ("Zone 0\r", "Saved.")])
}

fn main() {
  var groups = Groups.new()
  for zone in 0..zones.count {
    for ending in 0..zones.prefixes_per_group {
      groups.add("Zone {zone}", "{(10_000 + zone) * 1000 + ending}", zones.in_force)
    }
  }

  groups.save()
  var offsets = List.filled_by(zones.count * lines_per_name, at => at + 1), rng = random.new(1)
  play_days("the latest first", offsets.reversed(), "Invoice: 4999 of 5000 mapped, 4985 with a gap")

  rng.shuffle(edit offsets)
  play_days("in no order", offsets, "Invoice: 4999 of 5000 mapped, 4999 with a gap")
}
