// Times the built program on 5,000 names that are billed for 120,000 different days, with the
// latest first, and then in no order.
import io
import random
import ./driver { play_within }
import ./zones { day, table_of }

const lines_per_name = 24

fn play_days(order: Str, days: [Int], title: Str) {
  var invoice = "destination,rate,start,end\n"
  for line, at in days {
    invoice.add("Zone {line / lines_per_name},0.01,{day(at)},{day(at + 1)}\n")
  }

  io.save("invoice.csv", invoice)
  play_within(1s, order, table_of(zones.count - 1), [("", title), ("Zone 0\r", "Saved.")])
}

fn main() {
  var groups = "group,prefix,start,end\n"
  for zone in 0..zones.count {
    for ending in 0..60 {
      groups.add("Zone {zone},{(10_000 + zone) * 1000 + ending},2026-01-01,2028-01-01\n")
    }
  }

  io.save("groups.csv", groups)
  var days = List.filled_by(zones.count * lines_per_name, at => at + 1), rng = random.new(1)
  play_days("the latest first", days.reversed(), "Invoice: 4999 of 5000 mapped, 4985 with a gap")

  rng.shuffle(edit days)
  play_days("in no order", days, "Invoice: 4999 of 5000 mapped, 4999 with a gap")
}
