// Finds overlapping prefixes that would carry different rates for overlapping periods.
import time { Date }
import ./groups { Entry }
import ./invoice { Line, rate_text }
import ./period { Period }
import ./prefix { begins_with }

// An invoice line's rate, put on one entry of the group that its name is mapped to.
pub data Charge { line: Line, entry: Entry }

// Whether a call to this number on this day is billed at the charge's rate.
pub spec fn Charge.prices(self, number: [u8], day: Date) -> Bool {
  begins_with(number, @entry.prefix.bytes) and @entry.period.covers(day)
}

pub fn conflict(a: Charge, b: Charge) -> Bool {
  // Two charges conflict exactly when they'd bill some call at two rates.
  claim result
    == (a.line.rate != b.line.rate
      and any number: List<u8>, day: Date { a.prices(number, day) and b.prices(number, day) })

  a.line.rate != b.line.rate
    and prefix.overlap(a.entry.prefix, b.entry.prefix)
    and period.overlap(a.entry.period, b.entry.period)
}

// Two charges that conflict, seen from the name that `ours` belongs to.
pub type Clash { pub readonly ours: Charge, pub readonly theirs: Charge }
  claim conflict(@ours, @theirs)

pub spec fn Clash.is_for(self, name: Str, charges: [Charge]) -> Bool {
  @ours.line.destination == name and charges.has(@ours) and charges.has(@theirs)
}

// Returns the clash that another line has, if it's billed on the same entry as ours. Its rate can't
// equal both of the two.
pub fn Clash.for_line(self, line: Line) -> Clash {
  claim result.ours == Charge { line, entry: @ours.entry }
  claim result.theirs == @theirs or result.theirs == @ours

  Clash {
    ours: Charge { line, entry: @ours.entry },
    theirs: if line.rate != @theirs.line.rate { @theirs } else { @ours },
  }
}

// Whether the period has every day that the two charges share, and no other.
spec fn Clash.shares_exactly(self, dates: Period) -> Bool {
  every day: Date {
    dates.covers(day) == (@ours.entry.period.covers(day) and @theirs.entry.period.covers(day))
  }
}

pub fn Clash.shared_dates(self) -> Period {
  claim @shares_exactly(result)

  period.shared(@ours.entry.period, @theirs.entry.period)
}

fn describe(charge: Charge) -> Text {
  "{charge.entry.prefix} is {rate_text(charge.line.rate)} under \"{charge.line.destination}\""
}

// The prefixes and dates come first, so that long names can't push them off the screen.
pub fn Clash.explanation(self) -> Text {
  // The dates are just the shared ones, and each prefix is given with its own rate and name.
  claim every dates: Period {
    (ours, theirs) = (@ours.entry.prefix, @theirs.entry.prefix)
    if @shares_exactly(dates) {
      result
        == "Prefixes {ours} and {theirs} overlap from {dates.start} until {dates.end}"
          + " (not included). {ours} is {rate_text(@ours.line.rate)}"
          + " under \"{@ours.line.destination}\","
          + " but {theirs} is {rate_text(@theirs.line.rate)} under \"{@theirs.line.destination}\"."
    }
  }

  dates = @shared_dates()
  "Prefixes {@ours.entry.prefix} and {@theirs.entry.prefix} overlap from {dates.start} until"
    + " {dates.end} (not included). {describe(@ours)}, but {describe(@theirs)}."
}

// The positions of the charges that have each prefix.
type Index = Map<List<u8>, List<Size>>

spec fn is_index_of(index: Index, charges: [Charge]) -> Bool {
  (every _, positions in index {
    every at in positions { at < charges.size }
  })
    and every at in 0..charges.size {
      index.get(charges[at].entry.prefix.bytes) is some(positions) and positions.has(at)
    }
}

fn index_by_prefix(charges: [Charge]) -> Index {
  claim is_index_of(result, charges)

  var index = Index()
  for at, charge in charges {
    invariant is_index_of(index, charges[..at])

    index.get_or_insert(charge.entry.prefix.bytes, []).push(at)
  }

  index
}

spec fn holds_all(found: [Size], index: Index, digits: [u8]) -> Bool {
  if index.get(digits) is some(positions) {
    every at in positions { found.has(at) }
  } else {
    true
  }
}

// Returns the positions of the charges whose prefixes `digits` begins with.
fn leading_charges(index: Index, digits: [u8]) -> List<Size> {
  claim every size in 0..digits.size + 1 { holds_all(result, index, digits[..size]) }

  var found = List<Size>()
  for size in 0..digits.size + 1 {
    if index.get(digits[..size]) is some(positions) { found.extend(positions) }
  }

  found
}

fn keep_first(edit clashes: Map<Text, Clash>, ours: Charge, theirs: Charge) {
  require conflict(ours, theirs)

  if not clashes.has(ours.line.destination) {
    clashes[ours.line.destination] = Clash { ours, theirs }
  }
}

// If the two conflict, both of their names have a clash.
spec fn is_noted(clashes: Map<Text, Clash>, a: Charge, b: Charge) -> Bool {
  if conflict(a, b) {
    clashes.has(a.line.destination) and clashes.has(b.line.destination)
  } else {
    true
  }
}

spec fn extends(longer: Charge, shorter: Charge) -> Bool {
  begins_with(longer.entry.prefix.bytes, shorter.entry.prefix.bytes)
}

// Returns a clash for each destination name that has any.
//
// A rate sheet can have a hundred thousand prefixes, which is too many to compare in pairs. So each
// one looks up its own leading digits, and an overlap is found from its longer side.
pub fn find_all(charges: [Charge]) -> Map<Text, Clash> {
  // No clash is missed.
  claim every a in charges {
    every b in charges {
      if conflict(a, b) { result.has(a.line.destination) }
    }
  }

  // No clash is made up.
  claim every name, found in result { found.is_for(name, charges) }

  index = index_by_prefix(charges)
  var clashes = Map<Text, Clash>()
  for at, charge in charges {
    invariant every done in charges[..at] {
      every other in charges {
        if extends(done, other) { is_noted(clashes, done, other) }
      }
    }

    leading = leading_charges(index, charge.entry.prefix.bytes)
    prove every i in 0..charges.size {
      if extends(charge, charges[i]) { leading.has(i) }
    } by {
      prove if extends(charge, charges[i]) {
        charge.entry.prefix.bytes[..charges[i].entry.prefix.size] == charges[i].entry.prefix.bytes
      }
    }

    spec before = clashes
    for checked, position in leading {
      invariant every name, _ in before { clashes.has(name) }
      invariant every i in leading[..checked] {
        i < charges.size and is_noted(clashes, charge, charges[i])
      }

      other = charges[position]
      if conflict(charge, other) {
        keep_first(edit clashes, charge, other)
        keep_first(edit clashes, other, charge)
      }
    }
  }

  clashes
}
