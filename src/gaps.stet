// Finds the days on which a name is billed, but its group has no prefix.
part of worksheet

// Whether one of the name's dated lines covers the day.
spec fn is_billed(lines: [Line], name: Str, day: Date) -> Bool {
  any line in lines {
    line.destination == name and line.dates is some(dates) and dates.covers(day)
  }
}

spec fn has_prefix(entries: [Entry], day: Date) -> Bool {
  any entry in entries { entry.period.covers(day) }
}

spec fn Inputs.is_gap_day(self, name: Str, group: Str, day: Date) -> Bool {
  is_billed(@lines, name, day)
    and @groups.get(group) is some(entries)
    and not has_prefix(entries, day)
}

// Whether this is the earliest unbroken run of such days, whole, or none if there are none.
spec fn Inputs.is_first_gap(self, name: Str, group: Str, gap: Period?) -> Bool {
  if gap is some(dates) {
    every day: Date {
      if day <= dates.end { @is_gap_day(name, group, day) == dates.covers(day) }
    }
  } else {
    every day: Date { not @is_gap_day(name, group, day) }
  }
}

spec fn are_gaps_of(gaps: Map<Text, Period>, inputs: Inputs, table: Table) -> Bool {
  every name, group in table.mappings { inputs.is_first_gap(name, group, gaps.get(name)) }
}

spec fn are_dates_of(billed: Map<Text, List<Period>>, lines: [Line]) -> Bool {
  every name: Text, day: Date {
    is_billed(lines, name, day) == (billed.get(name) is some(periods) and any_covers(periods, day))
  }
}

fn dates_by_name(lines: [Line]) -> Map<Text, List<Period>> {
  claim are_dates_of(result, lines)

  var billed = Map<Text, List<Period>>()
  for at, line in lines {
    invariant are_dates_of(billed, lines[..at])

    if line.dates is some(dates) { billed.get_or_insert(line.destination, []).push(dates) }
  }

  billed
}

spec fn are_days_of(days: Days, entries: [Entry]) -> Bool {
  every day: Date { days.has(day) == has_prefix(entries, day) }
}

fn days_in_force(entries: [Entry]) -> Days {
  claim are_days_of(result, entries)

  Days.of(entries.map(entry => entry.period))
}

// Returns the first gap of each name that has any.
fn find_gaps(inputs: Inputs, table: Table) -> Map<Text, Period> {
  claim are_gaps_of(result, inputs, table)

  // Thousands of names may share a group, so its days are worked out once.
  var gaps = Map<Text, Period>(), in_force = Map<Text, Days>()
  dates = dates_by_name(inputs.lines)
  for name, billed in dates {
    invariant every known, days in in_force {
      inputs.groups.get(known) is some(listed) and are_days_of(days, listed)
    }

    invariant every done, _ in gaps { not _rest.has(done) }
    invariant every done, mapped in table.mappings {
      _rest.has(done) or inputs.is_first_gap(done, mapped, gaps.get(done))
    }

    group = table.mappings.get(name) else continue
    entries = inputs.groups.get(group) else continue
    if not in_force.has(group) { in_force[group] = days_in_force(entries) }

    if Days.of(billed).first_run_outside(in_force[group]) is some(gap) { gaps[name] = gap }
  }

  gaps
}
