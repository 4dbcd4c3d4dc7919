// Finds the clashes among mapped groups.
//
// Thousands of lines may share a group of thousands of prefixes, so the charges are never listed.
// The search first finds the dates on which two groups' prefixes overlap, and then looks for lines
// of those groups that have different rates on those dates.
part of clash

// A group's entries, and the lines that are mapped to it.
pub data Billing { entries: [Entry], schedule: Schedule }

pub spec fn Billing.makes(self, charge: Charge) -> Bool {
  @entries.has(charge.entry) and @schedule.lines.has(charge.line)
}

pub spec fn is_made(charge: Charge, billings: [Billing]) -> Bool {
  any billing in billings { billing.makes(charge) }
}

// The positions of a billing, and of one of its entries.
data Place { billing: Size, entry: Size }

// Where each prefix is listed.
type Index = Map<List<u8>, List<Place>>

spec fn Place.is_in(self, billings: [Billing]) -> Bool {
  @billing < billings.size and @entry < billings[@billing].entries.size
}

spec fn lists(index: Index, digits: [u8], billing: Size, entry: Size) -> Bool {
  index.get(digits) is some(places) and places.has(Place { billing, entry })
}

spec fn is_true_of(index: Index, billings: [Billing]) -> Bool {
  every digits, places in index {
    every place in places {
      place.is_in(billings) and billings[place.billing].entries[place.entry].prefix.bytes == digits
    }
  }
}

spec fn lists_all(index: Index, billings: [Billing]) -> Bool {
  every at, billing in billings {
    every position, entry in billing.entries { lists(index, entry.prefix.bytes, at, position) }
  }
}

fn index_by_prefix(billings: [Billing]) -> Index {
  claim is_true_of(result, billings) and lists_all(result, billings)

  var index = Index()
  for at, billing in billings {
    invariant is_true_of(index, billings) and lists_all(index, billings[..at])

    for position, entry in billing.entries {
      invariant is_true_of(index, billings) and lists_all(index, billings[..at])
      invariant every done in 0..position {
        lists(index, billing.entries[done].prefix.bytes, at, done)
      }

      index.get_or_insert(entry.prefix.bytes, []).push(Place { billing: at, entry: position })
    }
  }

  index
}

spec fn holds_all(found: [Place], index: Index, digits: [u8]) -> Bool {
  if index.get(digits) is some(places) {
    every place in places { found.has(place) }
  } else {
    true
  }
}

// Returns the places of the prefixes that `digits` begins with.
fn leading_places(index: Index, digits: [u8]) -> List<Place> {
  claim every size in 0..digits.size + 1 { holds_all(result, index, digits[..size]) }
  claim every place in result {
    any size in 0..digits.size + 1 {
      index.get(digits[..size]) is some(places) and places.has(place)
    }
  }

  var found = List<Place>()
  for size in 0..digits.size + 1 {
    if index.get(digits[..size]) is some(places) { found.extend(places) }
  }

  found
}

type Terms = List<(Rate, Period?)>

fn terms_of(schedule: Schedule) -> Terms {
  claim are_terms_of(result, schedule)

  Set.of(schedule.lines.map(line => (line.rate, line.dates))).keys()
}

spec fn are_terms_of(terms: Terms, schedule: Schedule) -> Bool {
  (every line in schedule.lines { terms.has((line.rate, line.dates)) }) and every term in terms {
    any line in schedule.lines { line.rate == term.0 and line.dates == term.1 }
  }
}

spec fn has_terms_of(a: Schedule, b: Schedule) -> Bool {
  every theirs in b.lines {
    any ours in a.lines { ours.rate == theirs.rate and ours.dates == theirs.dates }
  }
}

spec fn are_tariffs_of(tariffs: [Size], billings: [Billing]) -> Bool {
  tariffs.size == billings.size and every i in 0..billings.size {
    every j in 0..billings.size {
      if tariffs[i] == tariffs[j] { has_terms_of(billings[i].schedule, billings[j].schedule) }
    }
  }
}

// Gives each billing a number, which two share only if they have the same rates on the same dates.
fn number_tariffs(billings: [Billing]) -> List<Size> {
  claim are_tariffs_of(result, billings)

  var firsts = Map<Terms, Size>(), tariffs = List<Size>()
  for at, billing in billings {
    invariant tariffs.size == at
    invariant every terms, first in firsts {
      first < at and are_terms_of(terms, billings[first].schedule)
    }

    invariant every done, first in tariffs {
      first < at
        and has_terms_of(billings[done].schedule, billings[first].schedule)
        and has_terms_of(billings[first].schedule, billings[done].schedule)
    }

    tariffs.push(firsts.get_or_insert(terms_of(billing.schedule), at))
  }

  tariffs
}

// Two entries, where one's prefix begins with the other's.
data Meeting { longer: read Entry, shorter: read Entry }

// Meetings, by the dates that their entries share. One is enough for any dates.
type Meetings = Map<Period, Meeting>

spec fn extends(longer: Entry, shorter: Entry) -> Bool {
  begins_with(longer.prefix.bytes, shorter.prefix.bytes)
}

spec fn is_inside(inner: Period, outer: Period) -> Bool {
  outer.start <= inner.start and inner.end <= outer.end
}

spec fn Meeting.lasts(self, dates: Period) -> Bool {
  extends(@longer, @shorter)
    and is_inside(dates, @longer.period)
    and is_inside(dates, @shorter.period)
}

spec fn are_between(meetings: Meetings, longer: [Entry], shorter: [Entry]) -> Bool {
  every dates, meeting in meetings {
    meeting.lasts(dates) and longer.has(meeting.longer) and shorter.has(meeting.shorter)
  }
}

spec fn has_day(meetings: Meetings, day: Date) -> Bool {
  any dates, _ in meetings { dates.covers(day) }
}

fn days_of(meetings: Meetings) -> Days {
  claim every day: Date {
    if has_day(meetings, day) { result.has(day) }
  }

  Days.of(meetings.keys())
}

fn own_meetings(entries: [Entry]) -> Meetings {
  claim are_between(result, entries, entries)
  claim every entry in entries { result.has(entry.period) }

  var meetings = Meetings()
  for entry in entries {
    _ = meetings.get_or_insert(entry.period, Meeting { longer: entry, shorter: entry })
  }

  meetings
}

// If the two entries meet, their dates are among those that were found for the shorter's billing.
spec fn is_found(found: Map<Size, Meetings>, longer: Entry, other: Size, shorter: Entry) -> Bool {
  if extends(longer, shorter) and period.common(longer.period, shorter.period) is some(dates) {
    found.get(other) is some(meetings) and meetings.has(dates)
  } else {
    true
  }
}

spec fn are_all_between(found: Map<Size, Meetings>, billings: [Billing], at: Size) -> Bool {
  at < billings.size and every other, meetings in found {
    other < billings.size and are_between(meetings, billings[at].entries, billings[other].entries)
  }
}

// Returns one billing's meetings with those that are wanted, by their positions. A rate sheet has
// too many prefixes to compare in pairs, so each looks up its own leading digits, and an overlap is
// found from its longer side.
fn find_meetings(
  billings: [Billing],
  index: Index,
  at: Size,
  is_wanted: fn(Size) -> Bool,
) -> Map<Size, Meetings> {
  proved require at < billings.size and is_true_of(index, billings) and lists_all(index, billings)
  claim are_all_between(result, billings, at)
  claim every longer in billings[at].entries {
    every other, billing in billings {
      every shorter in billing.entries {
        if is_wanted(other) { is_found(result, longer, other, shorter) }
      }
    }
  }

  var found = Map<Size, Meetings>()
  for position, longer in billings[at].entries {
    invariant are_all_between(found, billings, at)
    invariant every done in billings[at].entries[..position] {
      every other, billing in billings {
        every listed in billing.entries {
          if is_wanted(other) { is_found(found, done, other, listed) }
        }
      }
    }

    leading = leading_places(index, longer.prefix.bytes)
    prove every place in leading {
      place.is_in(billings) and extends(longer, billings[place.billing].entries[place.entry])
    }

    prove every other, billing in billings {
      every i, listed in billing.entries {
        if extends(longer, listed) { leading.has(Place { billing: other, entry: i }) }
      }
    } by {
      prove if extends(longer, listed) {
        longer.prefix.bytes[..listed.prefix.size] == listed.prefix.bytes
      }
    }

    spec before = found
    for checked, place in leading {
      invariant are_all_between(found, billings, at)
      invariant every other, earlier in before {
        every known, _ in earlier { found.get(other) is some(later) and later.has(known) }
      }

      invariant every done in leading[..checked] {
        if is_wanted(done.billing) {
          is_found(found, longer, done.billing, billings[done.billing].entries[done.entry])
        }
      }

      if not is_wanted(place.billing) { continue }
      shorter = billings[place.billing].entries[place.entry]
      dates = period.common(longer.period, shorter.period) else continue
      edit meetings = found.get_or_insert(place.billing, Meetings())
      _ = meetings.get_or_insert(dates, Meeting { longer, shorter })
    }
  }

  found
}

// Which of a meeting's entries is ours.
type Side = longer | shorter

spec fn are_seen_from(meetings: Meetings, side: Side, ours: Billing, theirs: Billing) -> Bool {
  match side {
    :longer => are_between(meetings, ours.entries, theirs.entries)
    :shorter => are_between(meetings, theirs.entries, ours.entries)
  }
}

// Returns our entry, and then theirs.
fn Meeting.seen_from(self, side: Side) -> (Entry, Entry) {
  if side == :longer { (@longer, @shorter) } else { (@shorter, @longer) }
}

// Returns a clash between our line and one of theirs, at one of the meetings.
fn first_clash(line: Line, side: Side, theirs: Schedule, meetings: Meetings) -> Clash? {
  proved require every dates, meeting in meetings { meeting.lasts(dates) }
  claim if result is some(found) {
    found.ours.line == line and theirs.lines.has(found.theirs.line) and any _, meeting in meetings {
      meeting.seen_from(side) == (found.ours.entry, found.theirs.entry)
    }
  } else {
    every day: Date { not (has_day(meetings, day) and theirs.opposes(line, day)) }
  }

  for dates, meeting in meetings {
    billed = period.common(line.span(), dates) else continue
    rival = theirs.rival(line.rate, billed) else continue
    (our_entry, their_entry) = meeting.seen_from(side)
    return Clash {
      ours: Charge { line, entry: our_entry },
      theirs: Charge { line: rival, entry: their_entry },
    }
  }

  none
}

// A clash has a line on each side, so it's enough to try the side that has fewer.
fn has_clash(a: Schedule, b: Schedule, days: Days) -> Bool {
  claim every day: Date {
    if days.has(day)
        and (a.lines.any(line => b.opposes(line, day))
          or b.lines.any(line => a.opposes(line, day))) {
      result
    }
  }

  if a.lines.size <= b.lines.size {
    a.lines.any(line => b.has_rival(line, days))
  } else {
    b.lines.any(line => a.has_rival(line, days))
  }
}

// The clashes so far, and each billing's lines that may still need one.
data Findings { clashes: Map<Text, Clash>, waiting: List<List<Line>> }

spec fn Findings.are_for(self, billings: [Billing]) -> Bool {
  @waiting.size == billings.size
    and (every name, found in @clashes { found.is_for(name, billings) })
    and every at, billing in billings {
      (every line in @waiting[at] { billing.schedule.lines.has(line) })
        and every line in billing.schedule.lines {
          @waiting[at].has(line) or @clashes.has(line.destination)
        }
    }
}

spec fn Findings.follow(self, before: Findings) -> Bool {
  every name, _ in before.clashes { @clashes.has(name) }
}

// Whether each of our lines has a clash, if they have another rate on this day.
spec fn Findings.settle(self, ours: Billing, theirs: Billing, day: Date) -> Bool {
  every line in ours.schedule.lines {
    if theirs.schedule.opposes(line, day) { @clashes.has(line.destination) }
  }
}

// `days` has the meetings' dates. They seldom make more than a few runs, however many they are.
fn Findings.note(
  edit self,
  billings: [Billing],
  at: Size,
  side: Side,
  other: Size,
  meetings: Meetings,
  days: Days,
) {
  proved require @are_for(billings) and at < billings.size and other < billings.size
  proved require are_seen_from(meetings, side, billings[at], billings[other])
  proved require every day: Date {
    if has_day(meetings, day) { days.has(day) }
  }

  claim @are_for(billings) and @follow(old self)
  claim every day: Date {
    if has_day(meetings, day) { @settle(billings[at], billings[other], day) }
  }

  theirs = billings[other].schedule
  var left = List<Line>()
  for checked, line in @waiting[at] {
    invariant @follow(old self)
    invariant every name, found in @clashes { found.is_for(name, billings) }
    invariant every done in @waiting[at][..checked] {
      @clashes.has(done.destination)
        or (left.has(done)
          and every day: Date { not (has_day(meetings, day) and theirs.opposes(done, day)) })
    }

    if @clashes.has(line.destination) { continue }
    if theirs.has_rival(line, days) and first_clash(line, side, theirs, meetings) is some(found) {
      @clashes[line.destination] = found
    } else {
      left.push(line)
    }
  }

  @waiting[at] = left
}

spec fn Findings.settle_own(self, billing: Billing) -> Bool {
  every entry in billing.entries {
    every day: Date {
      if entry.period.covers(day) { @settle(billing, billing, day) }
    }
  }
}

// Finds the clashes among one billing's own lines.
fn Findings.search_own(edit self, billings: [Billing], at: Size) {
  proved require @are_for(billings) and at < billings.size
  claim @are_for(billings) and @follow(old self) and @settle_own(billings[at])

  ours = billings[at].schedule
  if ours.lines.any(line => ours.rival(line.rate, line.span()) is not none) {
    meetings = own_meetings(billings[at].entries)
    @note(billings, at, :longer, at, meetings, days_of(meetings))
  }
}

spec fn Findings.settle_both(self, a: Billing, b: Billing, day: Date) -> Bool {
  @settle(a, b, day) and @settle(b, a, day)
}

fn Findings.search_pair(edit self, billings: [Billing], at: Size, other: Size, meetings: Meetings) {
  proved require @are_for(billings) and at < billings.size and other < billings.size
  proved require are_between(meetings, billings[at].entries, billings[other].entries)
  claim @are_for(billings) and @follow(old self)
  claim every day: Date {
    if has_day(meetings, day) { @settle_both(billings[at], billings[other], day) }
  }

  days = days_of(meetings)
  if has_clash(billings[at].schedule, billings[other].schedule, days) {
    @note(billings, at, :longer, other, meetings, days)
    @note(billings, other, :shorter, at, meetings, days)
  }
}

spec fn meet_on(a: Billing, b: Billing, day: Date) -> Bool {
  any longer in a.entries {
    any shorter in b.entries {
      extends(longer, shorter) and longer.period.covers(day) and shorter.period.covers(day)
    }
  }
}

spec fn Findings.settle_others(self, billings: [Billing], tariffs: [Size], at: Size) -> Bool {
  at < billings.size and tariffs.size == billings.size and every other, billing in billings {
    every day: Date {
      if tariffs[other] != tariffs[at] and meet_on(billings[at], billing, day) {
        @settle_both(billings[at], billing, day)
      }
    }
  }
}

// Finds the clashes in which this billing has the longer prefix, or an equal one. It leaves out the
// billings with its own tariff, since any rate that they set against a line, its own lines do too.
fn Findings.search_others(edit self, billings: [Billing], index: Index, tariffs: [Size], at: Size) {
  proved require @are_for(billings) and at < billings.size and tariffs.size == billings.size
  proved require is_true_of(index, billings) and lists_all(index, billings)
  claim @are_for(billings) and @follow(old self) and @settle_others(billings, tariffs, at)

  met = find_meetings(
    billings,
    index,
    at,
    other => tariffs[other] != tariffs[at]
      and not (@waiting[at].is_empty() and @waiting[other].is_empty()),
  )
  prove every other, billing in billings {
    every day: Date {
      if tariffs[other] != tariffs[at] and meet_on(billings[at], billing, day) {
        @settle_both(billings[at], billing, day)
          or (met.get(other) is some(found) and has_day(found, day))
      }
    }
  }

  for other, meetings in met {
    invariant @are_for(billings) and @follow(old self)
    invariant every done, found in met {
      every day: Date {
        if not _rest.has(done) and has_day(found, day) {
          @settle_both(billings[at], billings[done], day)
        }
      }
    }

    @search_pair(billings, at, other, meetings)
  }
}

proof fn none_missed(
  findings: Findings,
  billings: [Billing],
  tariffs: [Size],
  i: Size,
  j: Size,
  a: Charge,
  b: Charge,
) {
  require are_tariffs_of(tariffs, billings), i < billings.size, j < billings.size
  require billings[i].makes(a), billings[j].makes(b), conflict(a, b)
  require findings.settle_own(billings[i])
  require findings.settle_others(billings, tariffs, i), findings.settle_others(billings, tariffs, j)
  claim findings.clashes.has(a.line.destination)

  if common_days(a, b) is some(dates) {
    day = dates.start
    prove billings[j].schedule.opposes(a.line, day)
    if tariffs[i] == tariffs[j] {
      prove billings[i].schedule.opposes(a.line, day)
    } else if extends(a.entry, b.entry) {
      prove meet_on(billings[i], billings[j], day)
    } else {
      prove meet_on(billings[j], billings[i], day)
    }
  }
}

// Returns a clash for each destination name that has any.
pub fn find_all(billings: [Billing]) -> Map<Text, Clash> {
  // No clash is missed.
  claim every a: Charge, b: Charge {
    if is_made(a, billings) and is_made(b, billings) and conflict(a, b) {
      result.has(a.line.destination)
    }
  }

  // No clash is made up.
  claim every name, found in result { found.is_for(name, billings) }

  (index, tariffs) = (index_by_prefix(billings), number_tariffs(billings))
  var findings = Findings {
    clashes: Map(),
    waiting: billings.map(billing => copy billing.schedule.lines),
  }

  for at in 0..billings.size {
    invariant every done in 0..at {
      findings.settle_own(billings[done]) and findings.settle_others(billings, tariffs, done)
    }

    findings.search_own(billings, at)
    findings.search_others(billings, index, tariffs, at)
  }

  prove every i in 0..billings.size {
    every j in 0..billings.size {
      every a: Charge, b: Charge {
        if billings[i].makes(a) and billings[j].makes(b) and conflict(a, b) {
          findings.clashes.has(a.line.destination)
        }
      }
    }
  } by {
    if billings[i].makes(a) and billings[j].makes(b) and conflict(a, b) {
      none_missed(findings, billings, tariffs, i, j, a, b)
    }
  }

  findings.clashes
}
