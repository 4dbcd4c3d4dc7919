import time { Date }
import ./invoice { Name, Rate }
import ./prefix { Prefix }

fn january(day: Int) -> Date { Date.of(2027, 1, day) else panic("that's a date") }

fn charge(destination: Name, rate: Rate, digits: Prefix, start: Int, end: Int) -> Charge {
  Charge {
    line: Line { destination, rate },
    entry: Entry { prefix: digits, period: Period { start: january(start), end: january(end) } },
  }
}

test "each side of a clash is told both prefixes and the shared dates" {
  clashes = find_all([charge("UK", 0.01, "44", 1, 20), charge("UK Mob", 0.025, "447", 10, 31)])
  expect clashes["UK"].explanation()
    == "Prefixes 44 and 447 overlap from 2027-01-10 until 2027-01-20 (not included)."
      + ` 44 is 0.01 under "UK", but 447 is 0.025 under "UK Mob".`
  expect clashes["UK Mob"].explanation().starts_with("Prefixes 447 and 44 overlap from 2027-01-10")
}

test "it takes overlapping prefixes, overlapping periods and different rates" {
  other = each(
    charge("same rate", 0.010, "447", 1, 20),
    charge("other prefix", 0.02, "45", 1, 20),
    charge("next period", 0.02, "447", 20, 31),
  )
  expect find_all([charge("UK", 0.01, "44", 1, 20), other]).is_empty()
}

// There are few choices of each part, so that charges often meet.
type Small = Int where 0 <= it <= 2
data Drawn { name: u8, rate: Small, digits: u8, length: Small, start: Small, days: Small }

fn Drawn.prefix(self) -> Text { (@digits % (2 << @length)).to_radix(2, @length + 1) }

fn Drawn.prices(self, number: Str, day: Int) -> Bool {
  number[..@length + 1] == @prefix() and @start <= day <= @start + @days
}

test "a name clashes exactly when some call of its would have two rates" (drawn: List<Drawn>) {
  charges = drawn.map(
    one => charge(
      "{one.name}",
      Rate.units(one.rate),
      one.prefix(),
      one.start + 1,
      one.start + one.days + 2,
    )
  )

  var expected = Set<Text>()
  for number in 0..8 {
    for day in 0..5 {
      billed = drawn.filter(one => one.prices(number.to_radix(2, 3), day))
      if billed.any(one => one.rate != billed[0].rate) {
        for one in billed { _ = expected.add("{one.name}") }
      }
    }
  }

  expect Set.of(find_all(charges).keys()) == expected
}
