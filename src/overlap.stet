// Finds the lines that clash where two billings' prefixes overlap.
part of clash

// The meetings in which one billing's prefixes begin with another's, and all their days. Those
// seldom make more than a few runs, however many the meetings are, so they're quicker to try.
type Overlap { meetings: Meetings, days: Days }
  claim every day: Date {
    if has_day(@meetings, day) { @days.has(day) }
  }

fn Overlap.new(take meetings: Meetings) -> Overlap {
  claim identical(result.meetings, old meetings)

  Overlap { days: Days.of(meetings.keys()), meetings }
}

// Which of a meeting's entries is ours.
type Side = longer | shorter

spec fn Overlap.is_seen_from(self, side: Side, ours: Billing, theirs: Billing) -> Bool {
  match side {
    :longer => are_between(@meetings, ours.entries, theirs.entries)
    :shorter => are_between(@meetings, theirs.entries, ours.entries)
  }
}

// Returns our entry, and then theirs.
fn Meeting.seen_from(self, side: Side) -> (Entry, Entry) {
  if side == :longer { (@longer, @shorter) } else { (@shorter, @longer) }
}

// Whether the clash's entries are the two sides of one of the meetings.
spec fn Overlap.joins(self, found: Clash, side: Side) -> Bool {
  any _, meeting in @meetings {
    meeting.seen_from(side) == (found.ours.entry, found.theirs.entry)
  }
}

// Returns a clash between our line and one of theirs, at the first meeting that has one.
fn Overlap.first_clash(self, line: Line, side: Side, theirs: Schedule) -> Clash? {
  proved require every dates, meeting in @meetings { meeting.lasts(dates) }
  claim if result is some(found) {
    found.ours.line == line and theirs.lines.has(found.theirs.line) and @joins(found, side)
  } else {
    every day: Date { not (has_day(@meetings, day) and theirs.opposes(line, day)) }
  }

  if not theirs.has_rival(line, @days) { return none }
  for dates, meeting in @meetings {
    billed = period.common(line.span(), dates) else continue
    rival = theirs.rival(line.rate, billed) else continue
    (our_entry, their_entry) = meeting.seen_from(side)
    return Clash {
      ours: Charge { line, entry: our_entry },
      theirs: Charge { line: rival, entry: their_entry },
    }
  }

  none
}

// Returns a clash between one of our lines, on the longer side, and the first of theirs that has
// one.
fn Overlap.obstacle(self, ours: Schedule, theirs: [Line]) -> Clash? {
  proved require every dates, meeting in @meetings { meeting.lasts(dates) }
  claim if result is some(found) {
    ours.lines.has(found.ours.line) and theirs.has(found.theirs.line) and @joins(found, :longer)
  }

  for line in theirs {
    if @first_clash(line, :shorter, ours) is some(found) {
      return Clash { ours: found.theirs, theirs: found.ours }
    }
  }

  none
}

// A clash has a line on each side, so it's enough to try the side that has fewer.
fn Overlap.has_clash(self, a: Schedule, b: Schedule) -> Bool {
  claim every day: Date {
    if @days.has(day)
        and (a.lines.any(line => b.opposes(line, day))
          or b.lines.any(line => a.opposes(line, day))) {
      result
    }
  }

  if a.lines.size <= b.lines.size {
    a.lines.any(line => b.has_rival(line, @days))
  } else {
    b.lines.any(line => a.has_rival(line, @days))
  }
}
