fn between(start: Str, end: Str) -> Period {
  Period {
    start: Date.parse(start) else panic("that's a date"),
    end: Date.parse(end) else panic("that's a date"),
  }
}

test "a period that starts as another ends doesn't overlap it" {
  december = between("2026-12-01", "2027-01-01")
  january = between("2027-01-01", "2027-02-01")
  expect not overlap(december, january) and not overlap(january, december)
}

test "one day is enough to overlap" {
  a = between("2026-12-01", "2027-01-02")
  b = between("2027-01-01", "9999-12-31")
  expect overlap(a, b) and overlap(b, a)
  expect shared(a, b) == between("2027-01-01", "2027-01-02") and shared(b, a) == shared(a, b)
}

test "a period inside another shares all of its dates" {
  leap_day = between("2028-02-29", "2028-03-01")
  expect shared(between("2028-01-01", "2029-01-01"), leap_day) == leap_day
}
