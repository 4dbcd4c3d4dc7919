import ./invoice { Name }
import ./prefix { Prefix }
import ./samples { january }

data Group { entries: List<Entry>, lines: List<Line> }

fn clashes_in(groups: [Group]) -> Map<Text, Clash> {
  var billings = List<Billing>()
  for group in groups {
    billings.push(Billing { entries: group.entries, schedule: Schedule.new(group.lines) })
  }

  find_all(billings)
}

// An undated line, on a group that has one entry.
fn charge(destination: Name, rate: Rate, digits: Prefix, start: Int, end: Int) -> Group {
  Group {
    entries: [Entry { prefix: digits, period: january(start, end) }],
    lines: [Line { destination, rate }],
  }
}

test "each side of a clash is told both prefixes and the shared dates" {
  clashes = clashes_in([charge("UK", 0.01, "44", 1, 20), charge("UK Mob", 0.025, "447", 10, 31)])
  expect clashes["UK"].explanation()
    == "Prefixes 44 and 447 overlap from 2027-01-10 until 2027-01-20 (not included)."
      + ` 44 is 0.01 under "UK", but 447 is 0.025 under "UK Mob".`
  expect clashes["UK Mob"].explanation().starts_with("Prefixes 447 and 44 overlap from 2027-01-10")
}

test "it takes overlapping prefixes, overlapping periods and different rates" {
  other = each(
    charge("same rate", 0.010, "447", 1, 20),
    charge("other prefix", 0.02, "45", 1, 20),
    charge("next period", 0.02, "447", 20, 31),
  )
  expect clashes_in([charge("UK", 0.01, "44", 1, 20), other]).is_empty()
}

// There are few choices of each part, so that charges often meet.
type Small = Int where 0 <= it <= 2
data Drawn { name: u8, rate: Small, digits: u8, length: Small, start: Small, days: Small }

fn Drawn.prefix(self) -> Text { (@digits % (2 << @length)).to_radix(2, @length + 1) }

fn Drawn.prices(self, number: Str, day: Int) -> Bool {
  number[..@length + 1] == @prefix() and @start <= day <= @start + @days
}

test "a name clashes exactly when some call of its would have two rates" (drawn: List<Drawn>) {
  charges = drawn.map(
    one => charge(
      "{one.name}",
      Rate.units(one.rate),
      one.prefix(),
      one.start + 1,
      one.start + one.days + 2,
    )
  )

  var expected = Set<Text>()
  for number in 0..8 {
    for day in 0..5 {
      billed = drawn.filter(one => one.prices(number.to_radix(2, 3), day))
      if billed.any(one => one.rate != billed[0].rate) {
        for one in billed { _ = expected.add("{one.name}") }
      }
    }
  }

  expect Set.of(clashes_in(charges).keys()) == expected
}

// A line's dates are given as an entry's are, or it's undated.
data DrawnLine { name: u8, rate: Small, start: Small, days: Small, is_dated: Bool }

fn DrawnLine.counts_on(self, day: Int) -> Bool { not @is_dated or @start <= day <= @start + @days }

fn days_from(start: Small, days: Small) -> Period { january(start + 1, start + days + 2) }

// Lists are short, or nearly every name would clash. Only an entry's prefix and period are used.
data DrawnGroup { entries: List<Drawn>, lines: List<DrawnLine> }
  where entries.size <= 3 and lines.size <= 4

fn DrawnGroup.built(self) -> Group {
  Group {
    entries: @entries.map(one => Entry {
      prefix: one.prefix(),
      period: days_from(one.start, one.days),
    }),
    lines: @lines.map(one => Line {
      destination: "{one.name}",
      rate: Rate.units(one.rate),
      dates: if one.is_dated { days_from(one.start, one.days) } else { none },
    }),
  }
}

test "with dated lines, a name clashes exactly when a call that it's billed for has two rates" (
  drawn: List<DrawnGroup>,
) {
  var expected = Set<Text>()
  for number in 0..8 {
    for day in 0..5 {
      billed = drawn
        .filter(group => group.entries.any(one => one.prices(number.to_radix(2, 3), day)))
        .flat_map(group => group.lines.filter(one => one.counts_on(day)))
      if billed.any(one => one.rate != billed[0].rate) {
        for one in billed { _ = expected.add("{one.name}") }
      }
    }
  }

  expect Set.of(clashes_in(drawn.map(group => group.built())).keys()) == expected
}
