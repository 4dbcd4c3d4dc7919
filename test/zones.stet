// Writes the files for 5,000 names, Zone 0 and so on, and groups of the same names with 60
// prefixes.
import random
import ./files { Groups, Invoice, Mappings, days }

pub const count = 5000
pub const prefixes_per_group = 60
pub const in_force = "2026-01-01,2028-01-01"

// How the groups' prefixes overlap.
pub type Prefixes =
  | dealt       // 1 to 300000, at random, so that each group overlaps hundreds of others
  | same        // 4400 to 4459 in every group
  | one_shared  // 1 in every group, and 59 of its own

// How the names' rates differ.
pub type Rates =
  | daily     // a rate for each day, with one line in ten left out, and every fiftieth name at odds
  | alike     // the same three lines for each name
  | last_odd  // the same, but for the last name's last line
  | own       // three lines at rates that no other name has
  | at_once   // the same, but on the same days, so that each name clashes with itself

pub fn write_groups(prefixes: Prefixes) {
  var deck = List.filled_by(count * prefixes_per_group, at => at + 1), rng = random.new(1)
  rng.shuffle(edit deck)
  var groups = Groups.new()
  for zone in 0..count {
    for at in 0..prefixes_per_group {
      prefix = match prefixes {
        :dealt => deck[zone * prefixes_per_group + at]
        :same => 4400 + at
        :one_shared => if at == 0 { 1 } else { 1_000_000 + 59 * zone + at - 1 }
      }

      groups.add("Zone {zone}", "{prefix}", in_force)
    }
  }

  groups.save()
}

pub fn write_invoice(rates: Rates) {
  var invoice = Invoice.dated(), rng = random.new(2)
  for zone in 0..count {
    for at in 0..if rates == :daily { 31 } else { 3 } {
      third = days(10 * at, 10 * at + 10)
      (rate, dates) = match rates {
        :daily => {
          if rng.below(10) == 0 { continue }
          ("0.0{if at == 30 and zone % 50 == 49 { 99 } else { 10 + at }}", days(at, at + 1))
        }
        :last_odd if zone == count - 1 and at == 2 => ("0.09", third)
        :alike | :last_odd => ("0.0{at + 1}", third)
        :own => ("0.{at + 1}{zone.zero_pad(4)}", third)
        :at_once => ("0.{at + 1}{zone.zero_pad(4)}", days(0, 30))
      }

      invoice.add("Zone {zone}", rate, dates)
    }
  }

  invoice.save()
}

// A table that maps this many of the first names to their own groups.
pub fn table_of(mapped: Size) -> Mappings {
  List.filled_by(mapped, zone => ("Zone {zone}", "Zone {zone}"))
}
