// Collects lines that agree: no two of them bill different rates on one day.
import time { Date }
import ./invoice { Line, Rate }
import ./period { Period }

data Run { dates: Period, rate: Rate }

// The runs are in order, and share no day.
pub type RateCard { runs: List<Run> = [] }
  claim every later in 0..@runs.size {
    every earlier in 0..later { @runs[earlier].dates.end <= @runs[later].dates.start }
  }

pub fn RateCard.new() -> RateCard { RateCard {} }

pub spec fn RateCard.bills(self, rate: Rate, day: Date) -> Bool {
  any run in @runs { run.rate == rate and run.dates.covers(day) }
}

// Returns the positions from and until which the runs share a day with these dates.
fn RateCard.runs_during(self, dates: Period) -> (Size, Size) {
  first = @runs.partition_point(run => run.dates.end <= dates.start)
  var end = first
  while end < @runs.size and @runs[end].dates.start < dates.end { end += 1 }
  (first, end)
}

// Whether the card has no other rate on any of the line's days.
pub fn RateCard.allows(self, line: Line) -> Bool {
  (first, end) = @runs_during(line.span())
  @runs[first..end].all(run => run.rate == line.rate)
}

pub fn RateCard.add(edit self, line: Line) {
  require @allows(line)

  var dates = line.span()
  (first, end) = @runs_during(dates)
  if first < end {
    dates = period.hull(dates, period.hull(@runs[first].dates, @runs[end - 1].dates))
  }

  @runs.replace_range(first, end, [Run { dates, rate: line.rate }])
}
