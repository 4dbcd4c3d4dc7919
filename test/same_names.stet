// Presses Ctrl-N in the built program, on 5,000 names that are groups' and 300,000 prefixes. Then
// it does so again, with each group's last prefix moved inside the next group.
import ./driver { ctrl_n }
import ./files { Groups, Invoice }

const names = 5000
const prefixes_per_group = 60
const dates = "2027-01-01,2027-02-01"

fn write_files(is_chained: Bool) {
  var invoice = Invoice.undated(), groups = Groups.new()
  for name in 0..names {
    invoice.add("REGION - {name}", "{name + 1}")
    for ending in 1..prefixes_per_group {
      groups.add("Región {name}", "{10_000 + name}{ending.zero_pad(3)}", dates)
    }

    last = if is_chained { "{10_001 + name}0019" } else { "{10_000 + name}000" }
    groups.add("Región {name}", last, dates)
  }

  invoice.save()
  groups.save()
  files.remove_table()
}

fn main() {
  write_files(is_chained: false)
  driver.play([
    (ctrl_n, "same name: 5000."),
    ("", "5000 of 5000 mapped"),
    (ctrl_n, "same name: 0."),
  ])

  // Each name clashes with the next, so every other one is mapped.
  write_files(is_chained: true)
  driver.play([
    (ctrl_n, "same name: 2500."),
    ("", `"REGION - 1" is refused. Prefixes 10001001 and 100010019 overlap`),
  ])
  driver.play([("", "2500 of 5000 mapped")])
}
