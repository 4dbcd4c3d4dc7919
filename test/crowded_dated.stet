// Runs the built program on 5,000 names of three dated lines each, which share one group of 1,000
// prefixes. Each line has a rate and a day of its own, and each prefix a period of its own.
import io
import time { Date }
import ./driver

const names = 5000
const prefixes = 1000

fn day(offset: Int) -> Date {
  Date { year: 2027, month: 1, day: 1 }.plus_days(offset) else panic("that's a date")
}

fn main() {
  var invoice =
    "destination,rate,start,end\nEarly,1,{day(-2000)},{day(0)}\nLate,0,{day(1)},{day(2)}\n"
  var groups = "group,prefix,start,end\n"
  var mappings = List<Text>()
  for name in 0..names {
    for line in 3 * name..3 * name + 3 {
      invoice.add("City {name},{line},{day(line)},{day(line + 1)}\n")
    }

    mappings.push("\"City {name}\": \"Country\"")
  }

  for ending in 0..prefixes {
    groups.add("Country,1{ending.zero_pad(3)},{day(-ending)},9999-12-31\n")
  }

  io.save("invoice.csv", invoice)
  io.save("groups.csv", groups)
  io.save("table.json", "\{\"mappings\": \{{mappings.join(", ")}}}")
  driver.play([
    ("", "5000 of 5002 mapped"),
    ("country\r", "5001 of 5002 mapped, 1 with a gap"),
    ("\tcountry\r", "Refused. Prefixes 1000 and 1000 overlap from 2027-01-02 until 2027-01-03"),
  ])
}
