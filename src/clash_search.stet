// Finds the clashes among mapped groups.
//
// Thousands of lines may share a group of thousands of prefixes, so the charges are never listed.
// The search first finds the dates on which two groups' prefixes overlap, and then looks for lines
// of those groups that have different rates on those dates.
part of clash

// A group's entries, and the lines that are mapped to it.
pub data Billing { entries: [Entry], schedule: Schedule }

pub spec fn Billing.makes(self, charge: Charge) -> Bool {
  @entries.has(charge.entry) and @schedule.lines.has(charge.line)
}

pub spec fn is_made(charge: Charge, billings: [Billing]) -> Bool {
  any billing in billings { billing.makes(charge) }
}

// The positions of a billing, and of one of its entries.
data Place { billing: Size, entry: Size }

// Where each prefix is listed.
type Index = Map<List<u8>, List<Place>>

fn index_by_prefix(billings: [Billing]) -> Index {
  var index = Index()
  for at, billing in billings {
    for position, entry in billing.entries {
      index.get_or_insert(entry.prefix.bytes, []).push(Place { billing: at, entry: position })
    }
  }

  index
}

// Returns the places of the prefixes that `digits` begins with.
fn leading_places(index: Index, digits: [u8]) -> List<Place> {
  var found = List<Place>()
  for size in 0..digits.size + 1 {
    if index.get(digits[..size]) is some(places) { found.extend(places) }
  }

  found
}

// Gives each billing a number, which two share only if they have the same rates on the same dates.
fn number_tariffs(billings: [Billing]) -> List<Size> {
  var firsts = Map<List<(Rate, Period?)>, Size>(), tariffs = List<Size>()
  for at, billing in billings {
    terms = Set.of(billing.schedule.lines.map(line => (line.rate, line.dates))).keys()
    tariffs.push(firsts.get_or_insert(terms, at))
  }

  tariffs
}

// Two entries, where one's prefix begins with the other's.
data Meeting { longer: read Entry, shorter: read Entry }

// Meetings, by the dates that their entries share. One is enough for any dates.
type Meetings = Map<Period, Meeting>

fn own_meetings(entries: [Entry]) -> Meetings {
  var meetings = Meetings()
  for entry in entries {
    _ = meetings.get_or_insert(entry.period, Meeting { longer: entry, shorter: entry })
  }

  meetings
}

// Returns one billing's meetings with those that are wanted, by their positions. A rate sheet has
// too many prefixes to compare in pairs, so each looks up its own leading digits, and an overlap is
// found from its longer side.
fn find_meetings(
  billings: [Billing],
  index: Index,
  at: Size,
  is_wanted: fn(Size) -> Bool,
) -> Map<Size, Meetings> {
  var found = Map<Size, Meetings>()
  for longer in billings[at].entries {
    for place in leading_places(index, longer.prefix.bytes) {
      if not is_wanted(place.billing) { continue }
      shorter = billings[place.billing].entries[place.entry]
      dates = period.common(longer.period, shorter.period) else continue
      edit meetings = found.get_or_insert(place.billing, Meetings())
      _ = meetings.get_or_insert(dates, Meeting { longer, shorter })
    }
  }

  found
}

// Which of a meeting's entries is ours.
type Side = longer | shorter

// Returns a clash between our line and one of theirs, at one of the meetings.
fn first_clash(line: Line, side: Side, theirs: Schedule, meetings: Meetings) -> Clash? {
  for dates, meeting in meetings {
    billed = period.common(line.span(), dates) else continue
    rival = theirs.rival(line.rate, billed) else continue
    return Clash {
      ours: Charge { line, entry: if side == :longer { meeting.longer } else { meeting.shorter } },
      theirs: Charge {
        line: rival,
        entry: if side == :longer { meeting.shorter } else { meeting.longer },
      },
    }
  }

  none
}

// A clash has a line on each side, so it's enough to try the side that has fewer.
fn has_clash(a: Schedule, b: Schedule, days: Days) -> Bool {
  if a.lines.size <= b.lines.size {
    a.lines.any(line => b.has_rival(line, days))
  } else {
    b.lines.any(line => a.has_rival(line, days))
  }
}

// The clashes so far, and each billing's lines that may still need one.
data Findings { clashes: Map<Text, Clash>, waiting: List<List<Line>> }

// `days` has the meetings' dates. They seldom make more than a few runs, however many they are.
fn Findings.note(
  edit self,
  at: Size,
  side: Side,
  theirs: Schedule,
  meetings: Meetings,
  days: Days,
) {
  var left = List<Line>()
  for line in take replace(edit @waiting[at], []) {
    if @clashes.has(line.destination) { continue }
    if theirs.has_rival(line, days) and first_clash(line, side, theirs, meetings) is some(found) {
      @clashes[line.destination] = found
    } else {
      left.push(line)
    }
  }

  @waiting[at] = left
}

// Returns a clash for each destination name that has any.
pub fn find_all(billings: [Billing]) -> Map<Text, Clash> {
  // No clash is missed.
  claim every a: Charge, b: Charge {
    if is_made(a, billings) and is_made(b, billings) and conflict(a, b) {
      result.has(a.line.destination)
    }
  }

  // No clash is made up.
  claim every name, found in result { found.is_for(name, billings) }

  (index, tariffs) = (index_by_prefix(billings), number_tariffs(billings))
  var findings = Findings {
    clashes: Map(),
    waiting: billings.map(billing => copy billing.schedule.lines),
  }

  for at, billing in billings {
    ours = billing.schedule
    if ours.lines.any(line => ours.rival(line.rate, line.span()) is not none) {
      meetings = own_meetings(billing.entries)
      findings.note(at, :longer, ours, meetings, Days.of(meetings.keys()))
    }

    // A billing with our tariff can only set rates against our lines that our own lines just did.
    met = find_meetings(
      billings,
      index,
      at,
      other => tariffs[other] != tariffs[at]
        and not (findings.waiting[at].is_empty() and findings.waiting[other].is_empty()),
    )
    for other, meetings in met {
      theirs = billings[other].schedule
      days = Days.of(meetings.keys())
      if has_clash(ours, theirs, days) {
        findings.note(at, :longer, theirs, meetings, days)
        findings.note(other, :shorter, ours, meetings, days)
      }
    }
  }

  findings.clashes
}
