// Times the built program on every pairing of overlapping prefixes and differing rates. No key may
// hold the table for so long that another run, which waits five seconds, fails as busy.
import ./driver { ctrl_n, play_within }
import ./zones { Prefixes, Rates, table_of }

const limit = 5s

fn main() {
  for prefixes in Prefixes.all {
    zones.write_groups(prefixes)
    for rates in Rates.all {
      zones.write_invoice(rates)
      for mapped in [0, zones.count - 1] {
        what = "{prefixes} prefixes, {rates} rates and {mapped} mapped"
        play_within(limit, what, table_of(mapped), [(ctrl_n, "same name:")])
      }
    }
  }
}
