// Collects lines that agree: no two of them bill different rates on one day.
import sorted { SortedMap }
import time { Date }
import ./invoice { Line, Rate }
import ./period { Period }

data Run { dates: Period, rate: Rate }

// The runs share no day, and are kept by their ends. They aren't in a list, since lines come in any
// order, and each one that went in early would move all the rest.
pub type RateCard { runs: SortedMap<Date, Run> }
  claim @runs.is_valid()
  claim every entry in @runs.entries() { entry.key == entry.value.dates.end }
  claim every a in @runs.entries() {
    every b in @runs.entries() {
      if a.key < b.key { a.key <= b.value.dates.start }
    }
  }

pub fn RateCard.new() -> RateCard {
  claim every rate: Rate, day: Date { not result.bills(rate, day) }

  RateCard { runs: SortedMap.new() }
}

pub spec fn RateCard.bills(self, rate: Rate, day: Date) -> Bool {
  any entry in @runs.entries() { entry.value.rate == rate and entry.value.dates.covers(day) }
}

// Whether the card has no other rate on any of the line's days.
pub spec fn RateCard.agrees_with(self, line: Line) -> Bool {
  every rate: Rate, day: Date {
    if line.span().covers(day) and @bills(rate, day) { rate == line.rate }
  }
}

// Returns the earliest run that shares a day with these dates.
fn RateCard.first_run_during(self, dates: Period) -> Run? {
  claim if result is some(run) {
    period.overlap(run.dates, dates) and any entry in @runs.entries() { entry.value == run }
  } else {
    every entry in @runs.entries() { not period.overlap(entry.value.dates, dates) }
  }

  var later = @runs.iter().greater_than(dates.start)
  run = (try later.next()).value
  if run.dates.start < dates.end { run } else { none }
}

pub fn RateCard.allows(self, line: Line) -> Bool {
  claim if result { @agrees_with(line) }

  dates = line.span()
  for entry in @runs.iter().greater_than(dates.start) {
    if dates.end <= entry.value.dates.start { break }
    if entry.value.rate != line.rate { return false }
  }

  true
}

// The line and the runs that share a day with it become one run.
pub fn RateCard.add(edit self, line: Line) {
  proved require @agrees_with(line)
  claim every rate: Rate, day: Date {
    if @bills(rate, day) {
      (old self).bills(rate, day) or (rate == line.rate and line.span().covers(day))
    }
  }

  claim every rate: Rate, day: Date {
    if (old self).bills(rate, day) { @bills(rate, day) }
  }

  claim every day: Date {
    if line.span().covers(day) { @bills(line.rate, day) }
  }

  var dates = line.span()
  while @first_run_during(dates) is some(run) {
    invariant dates.start <= line.span().start and line.span().end <= dates.end
    invariant every day: Date {
      if dates.covers(day) { line.span().covers(day) or (old self).bills(line.rate, day) }
    }

    invariant every rate: Rate, day: Date {
      if @bills(rate, day) { (old self).bills(rate, day) }
    }

    invariant every rate: Rate, day: Date {
      if (old self).bills(rate, day) {
        @bills(rate, day) or (rate == line.rate and dates.covers(day))
      }
    }

    prove run.rate == line.rate by {
      prove @bills(run.rate, period.shared(run.dates, dates).start)
    }

    dates = period.hull(dates, run.dates)
    if dates == run.dates { return }
    _ = @runs.remove(run.dates.end)
  }

  _ = @runs.put(dates.end, Run { dates, rate: line.rate })
}
