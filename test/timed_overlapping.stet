// Times the built program on 5,000 names whose groups overlap each other.
import tasks
import ./driver { Run, ctrl_n, play_within }
import ./files
import ./zones { table_of, write_groups, write_invoice }

fn daily_rates() {
  write_groups(:dealt)
  write_invoice(:daily)
  play_within(2s, "daily rates", table_of(0), [(ctrl_n, "same name: 4909.")])
}

fn same_prefixes() {
  write_groups(:same)
  write_invoice(:alike)
  play_within(1s, "the same prefixes", table_of(4999), [("Zone 4999\r", "Saved.")])

  write_invoice(:last_odd)
  play_within(4s, "the same prefixes, with Ctrl-N", table_of(0), [
    (ctrl_n, "same name: 4999."),
    ("", `"Zone 4999" is refused. Prefixes 4400 and 4400 overlap from 2027-01-21 until`),
    ("", "2027-01-31 (not included)"),
  ])

  // The second run's change arrives while the first is busy.
  files.remove_table()
  var first = Run.start(), second = Run.start()
  first.press(ctrl_n, "")
  _ = tasks.sleep(50ms)
  second.press("Zone 0\r", "Saved.")
  first.press("", "4999 of 5000 mapped")
  first.quit()
  second.quit()
}

fn one_shared_prefix() {
  write_groups(:one_shared)
  write_invoice(:own)
  play_within(1s, "one shared prefix", table_of(5000), [
    ("", "Invoice: 0 of 5000 mapped"),
    ("Zone 0\r", "Refused. Prefixes"),
  ])
}

fn main() {
  daily_rates()
  same_prefixes()
  one_shared_prefix()
}
