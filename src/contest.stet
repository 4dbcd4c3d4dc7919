// Settles the clashes among names that are mapped together, as if they were mapped one by one.
//
// Searching the whole invoice again for each of thousands of names would take minutes. Instead,
// each name looks only at the shorter or equal prefixes that its own begin with. It's refused if it
// clashes there with a name that was accepted, and otherwise it rules out those that are still
// waiting there. So a clash is found from its longer side, whichever name comes first.
part of clash

// Where one billing's prefixes begin with another's. `days` has the meetings' dates.
data Overlap { meetings: Meetings, days: Days }

// One billing's overlaps, by the other's position, which may be its own.
type Overlaps = Map<Size, Overlap>

fn find_overlaps(billings: [Billing], index: Index, tariffs: [Size], at: Size) -> Overlaps {
  // If its own lines never differ on a day, nor do those of a billing with the same tariff.
  has_rivals = billings[at].schedule.has_own_rivals()
  var met = find_meetings(
    billings,
    index,
    at,
    other => other != at and (has_rivals or tariffs[other] != tariffs[at]),
  )
  if has_rivals { met[at] = own_meetings(billings[at].entries) }

  var overlaps = Overlaps()
  for other, meetings in met {
    overlaps[other] = Overlap { days: days_of(meetings), meetings }
  }

  overlaps
}

// Returns a clash between a line on the shorter side and one on the longer.
fn Overlap.clash_of(self, line: Line, longer: Schedule) -> Clash? {
  if longer.has_rival(line, @days) { first_clash(line, :shorter, longer, @meetings) } else { none }
}

// Returns a clash between one of our lines, on the longer side, and one of theirs.
fn Overlap.obstacle(self, ours: Schedule, theirs: [Line]) -> Clash? {
  for line in theirs {
    if @clash_of(line, ours) is some(found) {
      return Clash { ours: found.theirs, theirs: found.ours }
    }
  }

  none
}

// For each billing, `kept` has the accepted names' lines, and `waiting` those that may be ruled
// out.
data Contest {
  accepted: Set<Text>,
  refused: Map<Text, Clash>,
  kept: List<List<Line>>,
  waiting: List<List<Line>>,
}

// Refuses the waiting names that clash with our lines, which are accepted. Those in our own billing
// will find that out for themselves.
fn Contest.rule_out(edit self, at: Size, ours: Schedule, overlaps: Overlaps) {
  for other, overlap in overlaps {
    if other == at { continue }
    earlier_count = @refused.size
    for line in @waiting[other] {
      if overlap.clash_of(line, ours) is some(found) and not @accepted.has(line.destination) {
        @refused[line.destination] = found
      }
    }

    if @refused.size > earlier_count {
      @waiting[other].retain(line => not @refused.has(line.destination))
    }
  }
}

// Accepts or refuses a name, whose lines are `ours`, in the billing at `at`.
fn Contest.decide(edit self, name: Str, at: Size, ours: Schedule, overlaps: Overlaps) {
  for other, overlap in overlaps {
    own_clash = if other == at { overlap.obstacle(ours, ours.lines) } else { none }
    if (own_clash else overlap.obstacle(ours, @kept[other])) is some(found) {
      @refused[name] = found
      return
    }
  }

  _ = @accepted.add(name)
  @kept[at].extend(ours.lines)
  @rule_out(at, ours, overlaps)
}

// A name's lines, and the position of the billing that has them.
data Entrant { at: Size, lines: List<Line> }

fn entrants_by_name(billings: [Billing]) -> Map<Text, Entrant> {
  var entrants = Map<Text, Entrant>()
  for at, billing in billings {
    for line in billing.schedule.lines {
      entrants.get_or_insert(line.destination, Entrant { at, lines: [] }).lines.push(line)
    }
  }

  entrants
}

// Takes the new names in order, and returns a clash for each that has to be refused. The billings'
// other names are mapped already, and stay so.
pub fn find_refusals(billings: [Billing], new_names: Set<Text>) -> Map<Text, Clash> {
  (index, tariffs) = (index_by_prefix(billings), number_tariffs(billings))
  entrants = entrants_by_name(billings)
  var contest = Contest {
    accepted: Set.of(entrants.keys()).difference(new_names),
    refused: Map(),
    kept: billings.map(
      billing => billing.schedule.lines.filter(line => not new_names.has(line.destination))
    ),
    waiting: billings.map(
      billing => billing.schedule.lines.filter(line => new_names.has(line.destination))
    ),
  }

  for at in 0..billings.size {
    if contest.kept[at].is_empty() { continue }
    contest.rule_out(
      at,
      Schedule.new(contest.kept[at]),
      find_overlaps(billings, index, tariffs, at),
    )
  }

  // Thousands of names may share a group, whose overlaps are then worked out once.
  var shared = Map<Size, Overlaps>()
  for name in new_names {
    if contest.refused.has(name) { continue }
    Entrant { at, lines } = entrants.get(name) else panic("each new name has a billing")
    if not shared.has(at) { shared[at] = find_overlaps(billings, index, tariffs, at) }
    contest.decide(name, at, Schedule.new(lines), shared[at])
    if lines.size == billings[at].schedule.lines.size { shared.swap_remove(at) }
  }

  contest.refused
}
