// Finds overlapping prefixes that would carry different rates for overlapping periods.
import ./groups { Entry }
import ./invoice { Line, rate_text }
import ./period { Period }
import ./prefix { begins_with }

// An invoice line's rate, put on one entry of the group that its name is mapped to.
pub data Charge { line: Line, entry: Entry }

pub fn conflict(a: Charge, b: Charge) -> Bool {
  a.line.rate != b.line.rate
    and prefix.overlap(a.entry.prefix, b.entry.prefix)
    and period.overlap(a.entry.period, b.entry.period)
}

// Two charges that conflict, seen from the name that `ours` belongs to.
pub type Clash { pub readonly ours: Charge, pub readonly theirs: Charge }
  claim conflict(@ours, @theirs)

pub fn Clash.shared_dates(self) -> Period {
  period.shared(@ours.entry.period, @theirs.entry.period)
}

fn describe(charge: Charge) -> Text {
  "{charge.entry.prefix} is {rate_text(charge.line.rate)} under \"{charge.line.destination}\""
}

// The prefixes and dates come first, so that long names can't push them off the screen.
pub fn Clash.explanation(self) -> Text {
  dates = @shared_dates()
  "Prefixes {@ours.entry.prefix} and {@theirs.entry.prefix} overlap from {dates.start} until"
    + " {dates.end} (not included). {describe(@ours)}, but {describe(@theirs)}."
}

// The positions of the charges that have each prefix.
type Index = Map<List<u8>, List<Size>>

fn index_by_prefix(charges: [Charge]) -> Index {
  var index = Index()
  for at, charge in charges { index.get_or_insert(charge.entry.prefix.bytes, []).push(at) }
  index
}

// Returns the positions of the charges whose prefixes `digits` begins with.
fn leading_charges(index: Index, digits: [u8]) -> List<Size> {
  var found = List<Size>()
  for size in 0..digits.size + 1 {
    if index.get(digits[..size]) is some(positions) { found.extend(positions) }
  }

  found
}

fn keep_first(edit clashes: Map<Text, Clash>, ours: Charge, theirs: Charge) {
  require conflict(ours, theirs)

  if not clashes.has(ours.line.destination) {
    clashes[ours.line.destination] = Clash { ours, theirs }
  }
}

// Returns a clash for each destination name that has any.
//
// A rate sheet can have a hundred thousand prefixes, which is too many to compare in pairs. So each
// one looks up its own leading digits, and an overlap is found from its longer side.
pub fn find_all(charges: [Charge]) -> Map<Text, Clash> {
  index = index_by_prefix(charges)
  var clashes = Map<Text, Clash>()
  for charge in charges {
    for position in leading_charges(index, charge.entry.prefix.bytes) {
      other = charges[position]
      if conflict(charge, other) {
        keep_first(edit clashes, charge, other)
        keep_first(edit clashes, other, charge)
      }
    }
  }

  clashes
}
