// Finds the days on which a name is billed, but its group has no prefix.
part of worksheet

// Whether one of the name's dated lines covers the day, and none of the group's prefixes does.
spec fn Inputs.is_gap_day(self, name: Str, group: Str, day: Date) -> Bool {
  (any line in @lines {
    line.destination == name and line.dates is some(dates) and dates.covers(day)
  })
    and @groups.get(group) is some(entries)
    and every entry in entries { not entry.period.covers(day) }
}

// Whether this is the earliest unbroken run of such days, whole, or none if there are none.
spec fn Inputs.is_first_gap(self, name: Str, group: Str, gap: Period?) -> Bool {
  if gap is some(dates) {
    every day: Date {
      if day <= dates.end { @is_gap_day(name, group, day) == dates.covers(day) }
    }
  } else {
    every day: Date { not @is_gap_day(name, group, day) }
  }
}

spec fn are_gaps_of(gaps: Map<Text, Period>, inputs: Inputs, table: Table) -> Bool {
  every name, group in table.mappings { inputs.is_first_gap(name, group, gaps.get(name)) }
}

fn dates_by_name(lines: [Line]) -> Map<Text, List<Period>> {
  var billed = Map<Text, List<Period>>()
  for line in lines {
    if line.dates is some(dates) { billed.get_or_insert(line.destination, []).push(dates) }
  }

  billed
}

// Returns the first gap of each name that has any.
fn find_gaps(inputs: Inputs, table: Table) -> Map<Text, Period> {
  claim are_gaps_of(result, inputs, table)

  // Thousands of names may share a group, so its days are worked out once.
  var gaps = Map<Text, Period>(), in_force = Map<Text, Days>()
  for name, billed in dates_by_name(inputs.lines) {
    group = table.mappings.get(name) else continue
    entries = inputs.groups.get(group) else continue
    if not in_force.has(group) {
      in_force[group] = Days.of(entries.map(entry => entry.period))
    }

    if Days.of(billed).first_run_outside(in_force[group]) is some(gap) { gaps[name] = gap }
  }

  gaps
}
