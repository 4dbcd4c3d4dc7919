// The invoice lines that are mapped to one group, arranged to find a rate that differs on some day.
import time { Date }
import ./days { Days }
import ./invoice { Line, Rate }
import ./period { Period }

// The positions of two lines that stand for a number of them. `last` ends last, and `other` ends
// last of those at another rate, if there are any. So for any rate, one of the two ends last of the
// lines that don't have it.
data Sample { last: Size, other: Size }

spec fn Sample.stands_for(self, lines: [Line], count: Int) -> Bool {
  @last < count and @other < count and count <= lines.size and every at in 0..count {
    lines[at].span().end <= lines[@last].span().end
      and (lines[at].rate == lines[@last].rate
        or (lines[@other].rate != lines[@last].rate
          and lines[at].span().end <= lines[@other].span().end))
  }
}

// Returns the sample that also stands for the next line, which is at `at`.
fn Sample.with_line(self, lines: [Line], at: Size) -> Sample {
  claim if @stands_for(lines, at) and at < lines.size { result.stands_for(lines, at + 1) }

  (line, last, other) = (lines[at], lines[@last], lines[@other])
  if last.span().end < line.span().end {
    Sample { last: at, other: if line.rate == last.rate { @other } else { @last } }
  } else if line.rate != last.rate
      and (other.rate == last.rate or other.span().end < line.span().end) {
    Sample { last: @last, other: at }
  } else {
    self
  }
}

// The lines are in the order of their starts, and each has a sample of the lines up to itself.
pub type Schedule { pub readonly lines: List<Line>, samples: List<Sample> }
  claim @lines.sorted((a, b) => a.span().start < b.span().start)
  claim @samples.size == @lines.size
  claim every at, sample in @samples { sample.stands_for(@lines, at + 1) }

pub fn Schedule.new(unsorted: [Line]) -> Schedule {
  claim every line: Line { result.lines.has(line) == unsorted.has(line) }

  lines = unsorted.sorted_by(line => line.span().start)
  var samples = List<Sample>(), sample = Sample { last: 0, other: 0 }
  for at in 0..lines.size {
    invariant if at == 0 {
      sample == Sample { last: 0, other: 0 }
    } else {
      sample.stands_for(lines, at)
    }

    if at > 0 { sample = sample.with_line(lines, at) }
    samples.push(sample)
  }

  Schedule { lines, samples }
}

pub spec fn is_rival(line: Line, rate: Rate, dates: Period) -> Bool {
  line.rate != rate and period.overlap(line.span(), dates)
}

// Returns a line that bills another rate on one of these dates. Thousands of lines may share a
// group, so it looks at just two: the sample of those that start in time.
pub fn Schedule.rival(self, rate: Rate, dates: Period) -> read Line? {
  claim if result is some(line) {
    @lines.has(line) and is_rival(line, rate, dates)
  } else {
    every line in @lines { not is_rival(line, rate, dates) }
  }

  started = @lines.partition_point(line => line.span().start < dates.end)
  sample = try @samples.get(started - 1)
  line = @lines[if @lines[sample.last].rate != rate { sample.last } else { sample.other }]
  if line.rate != rate and dates.start < line.span().end { line } else { none }
}

// Whether two of the lines bill different rates on one day.
pub fn Schedule.has_own_rivals(self) -> Bool {
  claim result or every a in @lines {
    every b in @lines { not is_rival(b, a.rate, a.span()) }
  }

  @lines.any(line => @rival(line.rate, line.span()) is not none)
}

// Whether the line is billed for the day, and so is one here at another rate.
pub spec fn Schedule.opposes(self, line: Line, day: Date) -> Bool {
  line.span().covers(day)
    and any other in @lines { other.rate != line.rate and other.span().covers(day) }
}

// Whether a line here bills another rate than this one, on one of these days that it's billed for.
pub fn Schedule.has_rival(self, line: Line, days: Days) -> Bool {
  claim every day: Date {
    if days.has(day) and @opposes(line, day) { result }
  }

  // Most lines have no rival on any day, which is quicker to find out.
  @rival(line.rate, line.span()) is not none
    and days.runs.any(
      run => period.common(line.span(), run) is some(billed)
        and @rival(line.rate, billed) is not none
    )
}
