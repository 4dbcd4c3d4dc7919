// Runs the built program on an invoice whose lines crowd onto two groups: 5,000 names share one,
// and a name that's billed at 2,000 rates is tried on the other.
import io
import ./driver

const names = 5000
const rates = 2000
const prefixes_per_group = 1000
const dates = "2027-01-01,2027-02-01"

fn main() {
  var invoice = "destination,rate\nNew,0\n"
  var groups = "group,prefix,start,end\n"
  var mappings = List<Text>()
  for rate in 0..rates { invoice.add("Per call,{rate}\n") }
  for name in 0..names {
    invoice.add("City {name},0\n")
    mappings.push("\"City {name}\": \"Country\"")
  }

  for ending in 0..prefixes_per_group {
    groups.add("Country,1{ending.zero_pad(3)},{dates}\nSpare,9{ending.zero_pad(3)},{dates}\n")
  }

  io.save("invoice.csv", invoice)
  io.save("groups.csv", groups)
  io.save("table.json", "\{\"mappings\": \{{mappings.join(", ")}}}")
  driver.play([
    ("", "5000 of 5002 mapped"),
    ("country\r", "5001 of 5002 mapped"),
    ("\tspare\r", "Refused. Prefixes 9000 and 9000 overlap"),
  ])
}
