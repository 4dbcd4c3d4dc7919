// Finds the entries whose prefixes overlap, and the dates that they share.
part of clash

// Two entries, where one's prefix begins with the other's.
data Meeting { longer: read Entry, shorter: read Entry }

// Meetings, by the dates that their entries share. One is enough for any dates.
type Meetings = Map<Period, Meeting>

spec fn extends(longer: Entry, shorter: Entry) -> Bool {
  begins_with(longer.prefix.bytes, shorter.prefix.bytes)
}

spec fn is_inside(inner: Period, outer: Period) -> Bool {
  outer.start <= inner.start and inner.end <= outer.end
}

spec fn Meeting.lasts(self, dates: Period) -> Bool {
  extends(@longer, @shorter)
    and is_inside(dates, @longer.period)
    and is_inside(dates, @shorter.period)
}

spec fn are_between(meetings: Meetings, longer: [Entry], shorter: [Entry]) -> Bool {
  every dates, meeting in meetings {
    meeting.lasts(dates) and longer.has(meeting.longer) and shorter.has(meeting.shorter)
  }
}

spec fn has_day(meetings: Meetings, day: Date) -> Bool {
  any dates, _ in meetings { dates.covers(day) }
}

fn own_meetings(entries: [Entry]) -> Meetings {
  claim are_between(result, entries, entries)
  claim every entry in entries { result.has(entry.period) }

  var meetings = Meetings()
  for entry in entries {
    _ = meetings.get_or_insert(entry.period, Meeting { longer: entry, shorter: entry })
  }

  meetings
}

// If the two entries meet, their dates are among those that were found for the shorter's billing.
spec fn is_found(found: Map<Size, Meetings>, longer: Entry, other: Size, shorter: Entry) -> Bool {
  if extends(longer, shorter) and period.common(longer.period, shorter.period) is some(dates) {
    found.get(other) is some(meetings) and meetings.has(dates)
  } else {
    true
  }
}

spec fn are_all_between(found: Map<Size, Meetings>, billings: [Billing], at: Size) -> Bool {
  at < billings.size and every other, meetings in found {
    other < billings.size and are_between(meetings, billings[at].entries, billings[other].entries)
  }
}

// Returns one billing's meetings with those that are wanted, by their positions. A rate sheet has
// too many prefixes to compare in pairs, so each looks up its own leading digits, and an overlap is
// found from its longer side.
fn find_meetings(
  billings: [Billing],
  index: Index,
  at: Size,
  is_wanted: fn(Size) -> Bool,
) -> Map<Size, Meetings> {
  proved require at < billings.size and is_true_of(index, billings)
  claim are_all_between(result, billings, at)
  claim every longer in billings[at].entries {
    every other, billing in billings {
      every shorter in billing.entries {
        if is_wanted(other) and lists_all(index, other, billing.entries) {
          is_found(result, longer, other, shorter)
        }
      }
    }
  }

  var found = Map<Size, Meetings>()
  for position, longer in billings[at].entries {
    invariant are_all_between(found, billings, at)
    invariant every done in billings[at].entries[..position] {
      every other, billing in billings {
        every listed in billing.entries {
          if is_wanted(other) and lists_all(index, other, billing.entries) {
            is_found(found, done, other, listed)
          }
        }
      }
    }

    leading = leading_places(index, longer.prefix.bytes)
    prove every place in leading {
      place.is_in(billings) and extends(longer, billings[place.billing].entries[place.entry])
    }

    prove every other, billing in billings {
      every i, listed in billing.entries {
        if extends(longer, listed) and lists_all(index, other, billing.entries) {
          leading.has(Place { billing: other, entry: i })
        }
      }
    } by {
      prove if extends(longer, listed) {
        longer.prefix.bytes[..listed.prefix.size] == listed.prefix.bytes
      }
    }

    spec before = found
    for checked, place in leading {
      invariant are_all_between(found, billings, at)
      invariant every other, earlier in before {
        every known, _ in earlier { found.get(other) is some(later) and later.has(known) }
      }

      invariant every done in leading[..checked] {
        if is_wanted(done.billing) {
          is_found(found, longer, done.billing, billings[done.billing].entries[done.entry])
        }
      }

      if not is_wanted(place.billing) { continue }
      shorter = billings[place.billing].entries[place.entry]
      dates = period.common(longer.period, shorter.period) else continue
      edit meetings = found.get_or_insert(place.billing, Meetings())
      _ = meetings.get_or_insert(dates, Meeting { longer, shorter })
    }
  }

  found
}
