import ./names { Name }
import ./prefix { Prefix }
import ./samples { january }

data Group { entries: List<Entry>, lines: List<Line> }

fn billings_of(groups: [Group]) -> List<Billing> {
  var billings = List<Billing>()
  for group in groups {
    billings.push(Billing { entries: group.entries, schedule: Schedule.new(group.lines) })
  }

  billings
}

fn clashes_in(groups: [Group]) -> Map<Text, Clash> { find_all(billings_of(groups)) }

// An undated line, on a group that has one entry.
fn charge(destination: Name, rate: Rate, digits: Prefix, start: Int, end: Int) -> Group {
  Group {
    entries: [Entry { prefix: digits, period: january(start, end) }],
    lines: [Line { destination, rate }],
  }
}

test "each side of a clash is told both prefixes and the shared dates" {
  clashes = clashes_in([charge("UK", 0.01, "44", 1, 20), charge("UK Mob", 0.025, "447", 10, 31)])
  expect clashes["UK"].explanation()
    == "Prefixes 44 and 447 overlap from 2027-01-10 until 2027-01-20 (not included)."
      + ` 44 is 0.01 under "UK", but 447 is 0.025 under "UK Mob".`
  expect clashes["UK Mob"].explanation().starts_with("Prefixes 447 and 44 overlap from 2027-01-10")
}

test "it takes overlapping prefixes, overlapping periods and different rates" {
  other = each(
    charge("same rate", 0.010, "447", 1, 20),
    charge("other prefix", 0.02, "45", 1, 20),
    charge("next period", 0.02, "447", 20, 31),
  )
  expect clashes_in([charge("UK", 0.01, "44", 1, 20), other]).is_empty()
}

// There are few choices of each part, so that charges often meet.
type Small = Int where 0 <= it <= 2
data Drawn { name: u8, rate: Small, digits: u8, length: Small, start: Small, days: Small }

fn Drawn.prefix(self) -> Text { (@digits % (2 << @length)).to_radix(2, @length + 1) }

fn Drawn.prices(self, number: Str, day: Int) -> Bool {
  number[..@length + 1] == @prefix() and @start <= day <= @start + @days
}

test "a name clashes exactly when some call of its would have two rates" (drawn: List<Drawn>) {
  charges = drawn.map(
    one => charge(
      "{one.name}",
      Rate.units(one.rate),
      one.prefix(),
      one.start + 1,
      one.start + one.days + 2,
    )
  )

  var expected = Set<Text>()
  for number in 0..8 {
    for day in 0..5 {
      billed = drawn.filter(one => one.prices(number.to_radix(2, 3), day))
      if billed.any(one => one.rate != billed[0].rate) {
        for one in billed { _ = expected.add("{one.name}") }
      }
    }
  }

  expect Set.of(clashes_in(charges).keys()) == expected
}

// A line's dates are given as an entry's are, or it's undated.
data DrawnLine { name: u8, rate: Small, start: Small, days: Small, is_dated: Bool }

fn DrawnLine.counts_on(self, day: Int) -> Bool { not @is_dated or @start <= day <= @start + @days }

fn days_from(start: Small, days: Small) -> Period { january(start + 1, start + days + 2) }

// Lists are short, or nearly every name would clash. Only an entry's prefix and period are used.
data DrawnGroup { entries: List<Drawn>, lines: List<DrawnLine> }
  where entries.size <= 3 and lines.size <= 4

fn DrawnGroup.built(self) -> Group {
  Group {
    entries: @entries.map(one => Entry {
      prefix: one.prefix(),
      period: days_from(one.start, one.days),
    }),
    lines: @lines.map(one => Line {
      destination: "{one.name}",
      rate: Rate.units(one.rate),
      dates: if one.is_dated { days_from(one.start, one.days) } else { none },
    }),
  }
}

test "with dated lines, a name clashes exactly when a call that it's billed for has two rates" (
  drawn: List<DrawnGroup>,
) {
  var expected = Set<Text>()
  for number in 0..8 {
    for day in 0..5 {
      billed = drawn
        .filter(group => group.entries.any(one => one.prices(number.to_radix(2, 3), day)))
        .flat_map(group => group.lines.filter(one => one.counts_on(day)))
      if billed.any(one => one.rate != billed[0].rate) {
        for one in billed { _ = expected.add("{one.name}") }
      }
    }
  }

  expect Set.of(clashes_in(drawn.map(group => group.built())).keys()) == expected
}

test "billings share a tariff if their lines agree, even with one at odds between them" {
  line = Line { destination: "UK", rate: 1, dates: january(1, 2) }
  (second, third) = (Line { ..line, dates: january(2, 3) }, Line { ..line, dates: january(3, 4) })
  schedules: List<List<Line>> = [
    [line, second],
    [second, third],
    [line, Line { ..third, rate: 2 }],
    [third],
    [line, Line { ..line, rate: 2 }],
    [line, Line { ..line, rate: 2 }],
  ]
  groups = schedules.map(lines => Group { entries: [], lines })
  expect number_tariffs(billings_of(groups)) == [0, 0, 2, 0, 4, 4]
}

fn refused_in(groups: [Group], new_names: [Text]) -> List<Text> {
  find_refusals(billings_of(groups), Set.of(new_names)).keys().sorted()
}

test "of new names that clash, the earlier is accepted, and a refused one holds up no other" {
  groups = [
    charge("Fixed", 0.01, "441", 1, 20),
    charge("UK", 0.02, "44", 1, 20),
    charge("Mobile", 0.03, "447", 1, 20),
  ]
  expect refused_in(groups, ["Fixed", "UK", "Mobile"]) == ["UK"]
  expect refused_in(groups, ["UK", "Fixed", "Mobile"]) == ["Fixed", "Mobile"]

  // The names that aren't new come before them all.
  expect refused_in(groups, ["UK", "Fixed"]) == ["UK"]
  expect refused_in(groups, ["Fixed"]) == ["Fixed"]
}

// Each group has up to four names. Those that have a turn are new, and the rest are mapped already.
data Entered { group: DrawnGroup, turns: [u8?; 4] }

test "new names are refused exactly as if each were tried in its turn" (drawn: List<Entered>) {
  var groups = List<Group>(), turns = Map<Text, u8>()
  for at, entered in drawn {
    var group = entered.group.built()
    for position, edit line in group.lines {
      slot = entered.group.lines[position].name % 4
      line.destination = "{at}.{slot}"
      if entered.turns[slot] is some(turn) { turns[line.destination] = turn }
    }

    groups.push(group)
  }

  charges = groups.flat_map(
    group => group.lines.flat_map(line => group.entries.map(entry => Charge { line, entry }))
  )
  var names = Set.of(charges.map(one => one.line.destination).filter(name => not turns.has(name)))
  new_names = turns.keys().sorted_by(name => turns[name])
  refusals = find_refusals(billings_of(groups), Set.of(new_names))
  for name in new_names {
    _ = names.add(name)
    made = charges.filter(one => names.has(one.line.destination))
    clashes = made.any(a => a.line.destination == name and made.any(b => conflict(a, b)))
    expect refusals.has(name) == clashes
    if clashes { names.swap_remove(name) }
  }

  for name, found in refusals {
    rival = found.theirs.line.destination
    expect turns.has(name) and found.ours.line.destination == name
    expect charges.has(found.ours) and charges.has(found.theirs)
    expect rival == name or names.has(rival)
  }
}
