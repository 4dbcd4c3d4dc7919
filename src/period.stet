// Validity periods, and the dates that two of them share.
import time { Date }

// The end isn't included, and a period has at least one day.
pub data Period { start: Date, end: Date } where start < end

// Every other period is inside this one.
pub const all_time = Period {
  start: Date { year: 0, month: 1, day: 1 },
  end: Date { year: 9999, month: 12, day: 31 },
}

pub spec fn Period.covers(self, day: Date) -> Bool { @start <= day and day < @end }

pub fn overlap(a: Period, b: Period) -> Bool {
  // Two periods overlap exactly when each starts before the other ends.
  claim result == (a.start < b.end and b.start < a.end)

  // That is exactly when some day is in both.
  claim result == any day: Date { a.covers(day) and b.covers(day) }

  a.start < b.end and b.start < a.end
}

pub fn shared(a: Period, b: Period) -> Period {
  require overlap(a, b)
  claim every day: Date { result.covers(day) == (a.covers(day) and b.covers(day)) }

  Period {
    start: if a.start < b.start { b.start } else { a.start },
    end: if a.end < b.end { a.end } else { b.end },
  }
}

// Returns the days that are in both, if there are any.
pub fn common(a: Period, b: Period) -> Period? {
  if overlap(a, b) { shared(a, b) } else { none }
}

// Returns the shortest period that has both.
pub fn hull(a: Period, b: Period) -> Period {
  Period {
    start: if a.start < b.start { a.start } else { b.start },
    end: if a.end < b.end { b.end } else { a.end },
  }
}
