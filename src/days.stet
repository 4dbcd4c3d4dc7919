// Sets of days, to find those that one set has and another lacks.
import time { Date }
import ./period { Period }

spec fn are_apart(runs: [Period]) -> Bool {
  every later in 0..runs.size {
    every earlier in 0..later { runs[earlier].end < runs[later].start }
  }
}

pub spec fn any_covers(periods: [Period], day: Date) -> Bool {
  any dates in periods { dates.covers(day) }
}

// The runs are in order, with at least a day between one and the next.
pub type Days { pub readonly runs: List<Period> }
  claim are_apart(@runs)

pub spec fn Days.has(self, day: Date) -> Bool { any_covers(@runs, day) }

pub fn Days.of(periods: [Period]) -> Days {
  claim every day: Date { result.has(day) == any_covers(periods, day) }

  sorted = periods.sorted_by(dates => dates.start)
  var runs = List<Period>()
  for at, next in sorted {
    invariant every run in runs {
      every later in sorted[at..] { run.start <= later.start }
    }

    invariant every day: Date { any_covers(runs, day) == any_covers(sorted[..at], day) }

    if runs.last() is some(run) and next.start <= run.end {
      if run.end < next.end {
        runs[runs.size - 1] = Period { start: run.start, end: next.end }
      }
    } else {
      runs.push(next)
    }
  }

  Days { runs }
}

// Returns the earliest unbroken run of the dates that this set lacks.
fn Days.first_hole(self, dates: Period) -> Period? {
  claim if result is some(hole) {
    every day: Date {
      if day <= hole.end { hole.covers(day) == (dates.covers(day) and not @has(day)) }
    }
  } else {
    every day: Date {
      if dates.covers(day) { @has(day) }
    }
  }

  var next = @runs.partition_point(run => run.end <= dates.start), start = dates.start
  if @runs.get(next) is some(run) and run.start <= start {
    start = run.end
    next += 1
  }

  end = if @runs.get(next) is some(run) and run.start < dates.end { run.start } else { dates.end }
  if start < end { Period { start, end } } else { none }
}

// Returns the earliest unbroken run of this set's days that the other lacks.
pub fn Days.first_run_outside(self, other: Days) -> Period? {
  claim if result is some(found) {
    every day: Date {
      if day <= found.end { found.covers(day) == (@has(day) and not other.has(day)) }
    }
  } else {
    every day: Date {
      if @has(day) { other.has(day) }
    }
  }

  for run in @runs {
    if other.first_hole(run) is some(hole) { return hole }
  }

  none
}
