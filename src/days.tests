import ./samples { january }

test "periods that touch make one run, in any order" {
  month = Days.of([january(15, 31), january(1, 15), january(3, 4)])
  expect month.first_run_outside(Days.of([january(20, 31), january(1, 10)])) == january(10, 20)
  expect month.first_run_outside(Days.of([january(20, 31), january(1, 20)])) is none
  expect month.first_run_outside(Days.of([])) == january(1, 31)
}

type Start = Int where 1 <= it <= 12
type Length = Int where 1 <= it <= 6
data Drawn { start: Start, length: Length }

fn days_of(drawn: [Drawn]) -> Days {
  Days.of(drawn.map(one => january(one.start, one.start + one.length)))
}

fn has_day(drawn: [Drawn], day: Int) -> Bool {
  drawn.any(one => one.start <= day < one.start + one.length)
}

test "the first run outside is the one that's found day by day" (
  ours: List<Drawn>,
  theirs: List<Drawn>,
) {
  var outside = List<Int>()
  for day in 1..20 {
    if has_day(ours, day) and not has_day(theirs, day) {
      outside.push(day)
    } else if not outside.is_empty() {
      break
    }
  }

  expect days_of(ours).first_run_outside(days_of(theirs))
    == outside.first().map(start => january(start, start + outside.size))
}
