import ./samples { january }

fn billed(rate: Rate, dates: Period?) -> Line { Line { destination: "UK", rate, dates } }

test "a rival is found behind longer lines at the same rate" {
  hidden = billed(2, january(10, 12))
  schedule = Schedule.new([billed(1, january(11, 31)), hidden, billed(1, none)])
  expect schedule.rival(1, january(11, 20)) == hidden
  expect schedule.rival(1, each(january(1, 10), january(12, 20))) is none
}

// There are few rates and days, so that lines often meet.
type Small = Int where 0 <= it <= 5
data Drawn { rate: Small, start: Small, extra_days: Small }

fn Drawn.dates(self) -> Period { january(@start + 1, @start + @extra_days + 2) }

test "a rival is found exactly when some line has another rate on one of the days" (
  drawn: List<Drawn>,
  asked: Drawn,
) {
  lines = drawn.map(one => billed(Rate.units(one.rate), one.dates()))
  rate = Rate.units(asked.rate)
  rivals = lines.filter(line => line.rate != rate and period.overlap(line.span(), asked.dates()))
  if Schedule.new(lines).rival(rate, asked.dates()) is some(found) {
    expect rivals.has(found)
  } else {
    expect rivals.is_empty()
  }
}
