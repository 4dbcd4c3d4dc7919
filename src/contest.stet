// Settles the clashes among names that are mapped together, as if they were mapped one by one.
//
// Searching the whole invoice again for each of thousands of names would take minutes. Instead,
// each name looks only at the shorter or equal prefixes that its own begin with. It's refused if it
// clashes there with a name that was accepted, and otherwise it rules out those that are still
// waiting there. So a clash is found from its longer side, whichever name comes first.
part of clash

// One billing's overlaps, by the other's position, which may be its own.
type Overlaps = Map<Size, Overlap>

spec fn are_overlaps_of(overlaps: Overlaps, billings: [Billing], at: Size) -> Bool {
  at < billings.size and every other, overlap in overlaps {
    other < billings.size
      and are_between(overlap.meetings, billings[at].entries, billings[other].entries)
  }
}

// Returns a billing's overlaps with those that are wanted, and last with itself if it could clash
// there.
fn find_overlaps(
  billings: [Billing],
  indexes: Indexes,
  tariffs: [Size],
  at: Size,
  is_wanted: fn(Size) -> Bool,
) -> Overlaps {
  from billings, indexes
  proved require at < billings.size and tariffs.size == billings.size
  proved require indexes.are_true_of(billings)
  claim are_overlaps_of(result, billings, at)

  // If its own lines never differ on a day, nor do those of a billing with the same tariff.
  has_rivals = billings[at].schedule.has_own_rivals()
  var met = find_meetings(
    billings,
    if has_rivals { indexes.whole } else { indexes.outside(tariffs[at]) },
    at,
    other => other != at and (has_rivals or tariffs[other] != tariffs[at]) and is_wanted(other),
  )
  if has_rivals { met[at] = own_meetings(billings[at].entries) }

  var overlaps = Overlaps()
  for other, meetings in take met { overlaps[other] = Overlap.new(meetings) }

  overlaps
}

data Contest {
  unaccepted: Set<Text>,  // the names that are refused, or haven't had their turn
  refused: Map<Text, Clash>,
  kept: List<List<Line>>,     // each billing's lines whose names are accepted
  waiting: List<List<Line>>,  // each billing's lines that may still be ruled out
}

// A name is refused only for a clash with itself, or with a name that's accepted.
spec fn Contest.has_reasons(self, billings: [Billing]) -> Bool {
  every name, found in @refused {
    rival = found.theirs.line.destination
    @unaccepted.has(name)
      and found.is_for(name, billings)
      and (rival == name or not @unaccepted.has(rival))
  }
}

spec fn Contest.has_accepted(self, lines: [Line], billing: Billing) -> Bool {
  every line in lines {
    billing.schedule.lines.has(line) and not @unaccepted.has(line.destination)
  }
}

spec fn Contest.is_for(self, billings: [Billing]) -> Bool {
  @kept.size == billings.size
    and @waiting.size == billings.size
    and @has_reasons(billings)
    and every at, billing in billings {
      @has_accepted(@kept[at], billing)
        and every line in @waiting[at] { billing.schedule.lines.has(line) }
    }
}

fn Contest.new(billings: [Billing], new_names: Set<Text>) -> Contest {
  claim result.is_for(billings) and identical(result.unaccepted, new_names)

  Contest {
    unaccepted: new_names,
    refused: Map(),
    kept: billings.map(
      billing => billing.schedule.lines.filter(line => not new_names.has(line.destination))
    ),
    waiting: billings.map(
      billing => billing.schedule.lines.filter(line => new_names.has(line.destination))
    ),
  }
}

fn Contest.is_waiting(self, at: Size) -> Bool { not @waiting[at].is_empty() }

// Once all of a billing's names are ruled out, it can't affect any other.
fn Contest.has_say(self, at: Size) -> Bool { @is_waiting(at) or not @kept[at].is_empty() }

// Refuses the waiting names that clash with our lines, which are accepted. Those in our own billing
// will find that out for themselves.
fn Contest.rule_out(edit self, billings: [Billing], at: Size, ours: Schedule, overlaps: Overlaps) {
  proved require @is_for(billings) and are_overlaps_of(overlaps, billings, at)
  proved require @has_accepted(ours.lines, billings[at])
  claim @is_for(billings) and identical(@unaccepted, old @unaccepted)

  for other, overlap in overlaps {
    invariant @is_for(billings)

    if other == at { continue }
    earlier_count = @refused.size
    for line in @waiting[other] {
      invariant @has_reasons(billings)

      if overlap.first_clash(line, :shorter, ours) is some(found)
          and @unaccepted.has(line.destination) {
        @refused[line.destination] = found
      }
    }

    if @refused.size > earlier_count {
      @waiting[other].retain(line => not @refused.has(line.destination))
    }
  }
}

// Lets the names that were mapped already rule out new ones, before any has its turn.
fn Contest.rule_out_by_mapped(edit self, billings: [Billing], tariffs: [Size]) {
  proved require @is_for(billings) and tariffs.size == billings.size
  claim @is_for(billings) and identical(@unaccepted, old @unaccepted)

  indexes = Indexes.new(billings, tariffs, at => @is_waiting(at))
  for at in 0..billings.size {
    invariant @is_for(billings) and identical(@unaccepted, old @unaccepted)

    if @kept[at].is_empty() { continue }
    overlaps = find_overlaps(billings, indexes, tariffs, at, other => @is_waiting(other))
    @rule_out(billings, at, Schedule.new(@kept[at]), overlaps)
  }
}

// A name's lines, and the position of the billing that has them.
data Entrant { at: Size, lines: List<Line> }

spec fn Entrant.is_for(self, name: Str, billings: [Billing]) -> Bool {
  @at < billings.size and every line in @lines {
    line.destination == name and billings[@at].schedule.lines.has(line)
  }
}

fn Entrant.shares_billing(self, billings: [Billing]) -> Bool {
  @lines.size < billings[@at].schedule.lines.size
}

fn entrants_by_name(billings: [Billing]) -> Map<Text, Entrant> {
  claim every name, entrant in result { entrant.is_for(name, billings) }

  var entrants = Map<Text, Entrant>()
  for at, billing in billings {
    for name, lines in billing.schedule.lines.group_by(line => line.destination) {
      entrants[name] = Entrant { at, lines }
    }
  }

  entrants
}

// Returns enough overlaps to decide all the names of the entrant's billing. If its only name
// clashes with itself, its own overlap is enough, which spares it from meeting thousands of others.
fn Contest.overlaps_for(
  self,
  billings: [Billing],
  indexes: Indexes,
  tariffs: [Size],
  entrant: Entrant,
) -> Overlaps {
  from billings, indexes
  proved require entrant.at < billings.size and tariffs.size == billings.size
  proved require indexes.are_true_of(billings)
  claim are_overlaps_of(result, billings, entrant.at)

  Billing { entries, schedule } = billings[entrant.at]
  if not entrant.shares_billing(billings) and schedule.has_own_rivals() {
    own = Overlap.new(own_meetings(entries))
    if own.has_clash(schedule, schedule) { return Map.of_pairs([(entrant.at, own)]) }
  }

  find_overlaps(billings, indexes, tariffs, entrant.at, other => @has_say(other))
}

// Accepts a name that hasn't been ruled out, unless it clashes with itself or with an accepted one.
fn Contest.decide(edit self, billings: [Billing], name: Str, entrant: Entrant, overlaps: Overlaps) {
  proved require @is_for(billings) and are_overlaps_of(overlaps, billings, entrant.at)
  proved require entrant.is_for(name, billings) and @unaccepted.has(name) and not @refused.has(name)
  claim @is_for(billings)
  claim every other: Text {
    other == name or @unaccepted.has(other) == (old @unaccepted).has(other)
  }

  ours = Schedule.new(entrant.lines)
  for other, overlap in overlaps {
    own = if other == entrant.at { overlap.obstacle(ours, ours.lines) } else { none }
    if (own else overlap.obstacle(ours, @kept[other])) is some(found) {
      @refused[name] = found
      return
    }
  }

  @unaccepted.swap_remove(name)
  @kept[entrant.at].extend(ours.lines)
  @rule_out(billings, entrant.at, ours, overlaps)
}

// Takes the new names in order, and returns a clash for each that has to be refused. The billings'
// other names are mapped already, and stay so.
pub fn find_refusals(billings: [Billing], new_names: Set<Text>) -> Map<Text, Clash> {
  // No name is refused for a clash that's made up, or for one with another that's refused.
  claim every name, found in result {
    rival = found.theirs.line.destination
    new_names.has(name)
      and found.is_for(name, billings)
      and (rival == name or not result.has(rival))
  }

  tariffs = number_tariffs(billings)
  var contest = Contest.new(billings, new_names)
  contest.rule_out_by_mapped(billings, tariffs)

  // Thousands of names may share a group, whose overlaps are then worked out once.
  var shared = Map<Size, Overlaps>()
  indexes = Indexes.new(billings, tariffs, at => contest.has_say(at))
  entrants = entrants_by_name(billings)
  for name in new_names {
    invariant contest.is_for(billings)
    invariant every left in contest.unaccepted { new_names.has(left) }
    invariant every later in new_names {
      if _rest.has(later) { contest.unaccepted.has(later) }
    }

    invariant every at, overlaps in shared { are_overlaps_of(overlaps, billings, at) }

    if contest.refused.has(name) { continue }
    entrant = entrants.get(name) else panic("each new name has a billing")
    overlaps =
      shared.swap_remove(entrant.at) else contest.overlaps_for(billings, indexes, tariffs, entrant)
    contest.decide(billings, name, entrant, overlaps)
    if entrant.shares_billing(billings) { shared[entrant.at] = overlaps }
  }

  contest.refused
}
