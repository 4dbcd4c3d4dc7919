// Collects lines that agree: no two of them bill different rates on one day.
import time { Date }
import ./invoice { Line, Rate }
import ./period { Period }

data Run { dates: Period, rate: Rate }

// The runs are in order, and share no day.
pub type RateCard { runs: List<Run> = [] }
  claim every later in 0..@runs.size {
    every earlier in 0..later { @runs[earlier].dates.end <= @runs[later].dates.start }
  }

pub fn RateCard.new() -> RateCard {
  claim every rate: Rate, day: Date { not result.bills(rate, day) }

  RateCard {}
}

pub spec fn RateCard.bills(self, rate: Rate, day: Date) -> Bool {
  any run in @runs { run.rate == rate and run.dates.covers(day) }
}

// Whether the card has no other rate on any of the line's days.
pub spec fn RateCard.agrees_with(self, line: Line) -> Bool {
  every rate: Rate, day: Date {
    if line.span().covers(day) and @bills(rate, day) { rate == line.rate }
  }
}

// Returns the positions from and until which the runs share a day with these dates.
fn RateCard.runs_during(self, dates: Period) -> (Size, Size) {
  claim result.0 <= result.1 <= @runs.size
  claim every at, run in @runs {
    (at < result.0) == (run.dates.end <= dates.start)
      and (at < result.1) == (run.dates.start < dates.end)
  }

  first = @runs.partition_point(run => run.dates.end <= dates.start)
  var end = first
  while end < @runs.size and @runs[end].dates.start < dates.end { end += 1 }
  (first, end)
}

pub fn RateCard.allows(self, line: Line) -> Bool {
  claim if result { @agrees_with(line) }

  (first, end) = @runs_during(line.span())
  @runs[first..end].all(run => run.rate == line.rate)
}

pub fn RateCard.add(edit self, line: Line) {
  proved require @agrees_with(line)
  claim every rate: Rate, day: Date {
    if @bills(rate, day) {
      (old self).bills(rate, day) or (rate == line.rate and line.span().covers(day))
    }
  }

  claim every rate: Rate, day: Date {
    if (old self).bills(rate, day) { @bills(rate, day) }
  }

  claim every day: Date {
    if line.span().covers(day) { @bills(line.rate, day) }
  }

  var dates = line.span()
  (first, end) = @runs_during(dates)
  prove every at in first..end { @runs[at].rate == line.rate } by {
    prove @bills(@runs[at].rate, period.shared(@runs[at].dates, dates).start)
  }

  if first < end {
    dates = period.hull(dates, period.hull(@runs[first].dates, @runs[end - 1].dates))
  }

  @runs.replace_range(first, end, [Run { dates, rate: line.rate }])
}
