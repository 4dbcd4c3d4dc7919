// Runs the built program on 5,000 names of three dated lines each, with 300,000 prefixes.
import io
import ./driver

const names = 5000
const prefixes_per_group = 60

const thirds: List<Text> = [
  "2027-01-01,2027-01-11", "2027-01-11,2027-01-21", "2027-01-21,2027-02-01",
]

fn main() {
  var invoice = "destination,rate,start,end\nNew,0,2027-01-15,2027-03-01\n"
  var groups = "group,prefix,start,end\nWide,14999,2027-01-25,2028-01-01\nSpare,9,{thirds[1]}\n"
  var mappings = List<Text>()
  for name in 0..names {
    for at, dates in thirds { invoice.add("Destination {name},{name + 1}.{at},{dates}\n") }
    mappings.push("\"Destination {name}\": \"Group {name}\"")
    for ending in 0..prefixes_per_group {
      groups.add(
        "Group {name},{10_000 + name}{ending.zero_pad(3)},{2027 - ending}-01-01,2028-01-01\n"
      )
    }
  }

  io.save("invoice.csv", invoice)
  io.save("groups.csv", groups)
  io.save("table.json", "\{\"mappings\": \{{mappings.join(", ")}}}")
  driver.play([
    ("", "5000 of 5001 mapped"),
    ("wide\r", "Prefixes 14999 and 14999000 overlap from 2027-01-25 until 2027-02-01"),
    ("\x15spare\r", "5001 of 5001 mapped, 1 with a gap"),
  ])
}
