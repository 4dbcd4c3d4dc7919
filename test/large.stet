// Runs the built program on a worldwide rate sheet: 5,000 names and 300,000 prefixes.
import io
import ./driver

const names = 5000
const prefixes_per_group = 60
const dates = "2027-01-01,2027-02-01"

fn main() {
  var invoice = "destination,rate\nNew,0\n"
  var groups = "group,prefix,start,end\nWide,14999,{dates}\nSpare,9,{dates}\n"
  var mappings = List<Text>()
  for name in 0..names {
    invoice.add("Destination {name},{name + 1}\n")
    mappings.push("\"Destination {name}\": \"Group {name}\"")
    for ending in 0..prefixes_per_group {
      groups.add("Group {name},{10_000 + name}{ending.zero_pad(3)},{dates}\n")
    }
  }

  io.save("invoice.csv", invoice)
  io.save("groups.csv", groups)
  io.save("table.json", "\{\"mappings\": \{{mappings.join(", ")}}}")
  driver.play([
    ("", "5000 of 5001 mapped"),
    ("wide\r", "Refused. Prefixes 14999 and 14999000 overlap"),
    ("\x15spare\r", "5001 of 5001 mapped"),
  ])
}
