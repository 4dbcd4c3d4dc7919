// Finds a clash for every mapped name that has one, by the steps that clash.stet describes.
part of clash

data Findings {
  clashes: Map<Text, Clash>,
  waiting: List<List<Line>>,  // each billing's lines whose names may still need a clash
  finished_count: Size = 0,   // how many billings have no such lines left
}

spec fn Findings.are_for(self, billings: [Billing]) -> Bool {
  @waiting.size == billings.size
    and (every name, found in @clashes { found.is_for(name, billings) })
    and every at, billing in billings {
      (every line in @waiting[at] { billing.schedule.lines.has(line) })
        and every line in billing.schedule.lines {
          @waiting[at].has(line) or @clashes.has(line.destination)
        }
    }
}

fn Findings.new(billings: [Billing]) -> Findings {
  claim result.are_for(billings)

  Findings { clashes: Map(), waiting: billings.map(billing => copy billing.schedule.lines) }
}

// Two billings that are both finished needn't meet, since they could add no name.
fn Findings.is_finished(self, at: Size) -> Bool { @waiting[at].is_empty() }

spec fn Findings.follow(self, before: Findings) -> Bool {
  (every name, _ in before.clashes { @clashes.has(name) })
    and @waiting.size == before.waiting.size
    and every at in 0..before.waiting.size {
      if before.is_finished(at) { @is_finished(at) }
    }
}

// Whether each of our lines has a clash, if they have another rate on this day.
spec fn Findings.settle(self, ours: Billing, theirs: Billing, day: Date) -> Bool {
  every line in ours.schedule.lines {
    if theirs.schedule.opposes(line, day) { @clashes.has(line.destination) }
  }
}

// Gives a clash to each of our waiting names that has one with the other billing, in this overlap.
fn Findings.note(
  edit self,
  billings: [Billing],
  at: Size,
  side: Side,
  other: Size,
  overlap: Overlap,
) {
  proved require @are_for(billings) and at < billings.size and other < billings.size
  proved require overlap.is_seen_from(side, billings[at], billings[other])
  claim @are_for(billings) and @follow(old self)
  claim every day: Date {
    if has_day(overlap.meetings, day) { @settle(billings[at], billings[other], day) }
  }

  theirs = billings[other].schedule
  var left = List<Line>()
  for checked, line in @waiting[at] {
    invariant @follow(old self)
    invariant every name, found in @clashes { found.is_for(name, billings) }
    invariant every done in @waiting[at][..checked] {
      @clashes.has(done.destination)
        or (left.has(done) and every day: Date {
          not (has_day(overlap.meetings, day) and theirs.opposes(done, day))
        })
    }

    if @clashes.has(line.destination) { continue }
    if overlap.first_clash(line, side, theirs) is some(found) {
      @clashes[line.destination] = found
    } else {
      left.push(line)
    }
  }

  // A name's earlier lines may have been kept before its clash was found.
  if left.size < @waiting[at].size {
    left.retain(line => not @clashes.has(line.destination))
    if left.is_empty() { @finished_count += 1 }
  }

  @waiting[at] = left
}

spec fn Findings.settle_own(self, billing: Billing) -> Bool {
  every entry in billing.entries {
    every day: Date {
      if entry.period.covers(day) { @settle(billing, billing, day) }
    }
  }
}

// Finds the clashes among one billing's own lines.
fn Findings.search_own(edit self, billings: [Billing], at: Size) {
  proved require @are_for(billings) and at < billings.size
  claim @are_for(billings) and @follow(old self) and @settle_own(billings[at])

  if billings[at].schedule.has_own_rivals() {
    @note(billings, at, :longer, at, Overlap.new(own_meetings(billings[at].entries)))
  }
}

spec fn Findings.settle_both(self, a: Billing, b: Billing, day: Date) -> Bool {
  @settle(a, b, day) and @settle(b, a, day)
}

fn Findings.search_pair(edit self, billings: [Billing], at: Size, other: Size, overlap: Overlap) {
  proved require @are_for(billings) and at < billings.size and other < billings.size
  proved require are_between(overlap.meetings, billings[at].entries, billings[other].entries)
  claim @are_for(billings) and @follow(old self)
  claim every day: Date {
    if has_day(overlap.meetings, day) { @settle_both(billings[at], billings[other], day) }
  }

  if overlap.has_clash(billings[at].schedule, billings[other].schedule) {
    @note(billings, at, :longer, other, overlap)
    @note(billings, other, :shorter, at, overlap)
  }
}

spec fn meet_on(a: Billing, b: Billing, day: Date) -> Bool {
  any longer in a.entries {
    any shorter in b.entries {
      extends(longer, shorter) and longer.period.covers(day) and shorter.period.covers(day)
    }
  }
}

spec fn Findings.settle_others(self, billings: [Billing], tariffs: [Size], at: Size) -> Bool {
  at < billings.size and tariffs.size == billings.size and every other, billing in billings {
    every day: Date {
      if tariffs[other] != tariffs[at] and meet_on(billings[at], billing, day) {
        @settle_both(billings[at], billing, day)
      }
    }
  }
}

// Finds the clashes in which this billing has the longer prefix, or an equal one. It leaves out the
// billings with its own tariff, since any rate that they set against a line, its own lines do too.
fn Findings.search_others(edit self, billings: [Billing], index: Index, tariffs: [Size], at: Size) {
  proved require @are_for(billings) and at < billings.size and tariffs.size == billings.size
  proved require is_true_of(index, billings)
  proved require every other, billing in billings {
    lists_all(index, other, billing.entries)
      or tariffs[other] == tariffs[at]
      or (@is_finished(at) and @is_finished(other))
  }

  claim @are_for(billings) and @follow(old self) and @settle_others(billings, tariffs, at)

  met = find_meetings(
    billings,
    index,
    at,
    other => tariffs[other] != tariffs[at] and not (@is_finished(at) and @is_finished(other)),
  )
  prove every other, billing in billings {
    every day: Date {
      if tariffs[other] != tariffs[at] and meet_on(billings[at], billing, day) {
        @settle_both(billings[at], billing, day)
          or (met.get(other) is some(found) and has_day(found, day))
      }
    }
  }

  pairs = met.into_list()
  spec all_pairs = pairs
  for searched, (other, meetings) in take pairs {
    invariant @are_for(billings) and @follow(old self)
    invariant every done in all_pairs[..searched] {
      every day: Date {
        if has_day(done.1, day) { @settle_both(billings[at], billings[done.0], day) }
      }
    }

    @search_pair(billings, at, other, Overlap.new(meetings))
  }
}

spec fn Findings.settle_all(self, billings: [Billing], tariffs: [Size], at: Size) -> Bool {
  at < billings.size and @settle_own(billings[at]) and @settle_others(billings, tariffs, at)
}

fn Findings.search(
  edit self,
  billings: [Billing],
  tariffs: [Size],
  shortlist: Shortlist,
  at: Size,
) {
  proved require @are_for(billings) and at < billings.size and tariffs.size == billings.size
  proved require shortlist.is_for(billings, tariffs, self)
  claim @are_for(billings) and @follow(old self) and @settle_all(billings, tariffs, at)

  @search_own(billings, at)
  @search_others(billings, shortlist.index_for(tariffs[at], @is_finished(at)), tariffs, at)
}

// Returns the positions of the billings. Each tariff's first goes ahead of the rest, since its
// search may finish thousands of another tariff's.
fn search_order(tariffs: [Size]) -> List<Size> {
  claim every at: Size { result.has(at) == (at < tariffs.size) }

  var firsts = List<Size>(), others = List<Size>()
  for at, tariff in tariffs {
    if tariff == at { firsts.push(at) } else { others.push(at) }
  }

  firsts + others
}

// Returns a clash for each destination name that has any.
pub fn find_all(billings: [Billing]) -> Map<Text, Clash> {
  // No clash is missed.
  claim every a: Charge, b: Charge {
    if is_made(a, billings) and is_made(b, billings) and conflict(a, b) {
      result.has(a.line.destination)
    }
  }

  // No clash is made up.
  claim every name, found in result { found.is_for(name, billings) }

  tariffs = number_tariffs(billings)
  order = search_order(tariffs)
  var findings = Findings.new(billings), shortlist = Shortlist.new(billings, tariffs)
  for searched, at in order {
    // A billing that has been searched stays settled, whatever is found later.
    invariant every done in order[..searched] { findings.settle_all(billings, tariffs, done) }

    shortlist.catch_up(billings, tariffs, findings)
    spec before = findings
    findings.search(billings, tariffs, shortlist, at)
    proof stay_settled(before, findings, billings, tariffs, order[..searched])
  }

  proof none_missed(findings, billings, tariffs, order)
  findings.clashes
}

proof fn stay_settled(
  before: Findings,
  after: Findings,
  billings: [Billing],
  tariffs: [Size],
  searched: [Size],
) {
  require after.follow(before), every at in searched { before.settle_all(billings, tariffs, at) }
  claim every at in searched { after.settle_all(billings, tariffs, at) }
}

proof fn pair_is_found(
  findings: Findings,
  billings: [Billing],
  tariffs: [Size],
  i: Size,
  j: Size,
  a: Charge,
  b: Charge,
) {
  require are_tariffs_of(tariffs, billings), i < billings.size, j < billings.size
  require billings[i].makes(a), billings[j].makes(b), conflict(a, b)
  require findings.settle_own(billings[i])
  require findings.settle_others(billings, tariffs, i), findings.settle_others(billings, tariffs, j)
  claim findings.clashes.has(a.line.destination)

  if common_days(a, b) is some(dates) {
    day = dates.start
    prove billings[j].schedule.opposes(a.line, day)
    if tariffs[i] == tariffs[j] {
      prove billings[i].schedule.opposes(a.line, day)
    } else if extends(a.entry, b.entry) {
      prove meet_on(billings[i], billings[j], day)
    } else {
      prove meet_on(billings[j], billings[i], day)
    }
  }
}

proof fn none_missed(findings: Findings, billings: [Billing], tariffs: [Size], searched: [Size]) {
  require are_tariffs_of(tariffs, billings), every at in 0..billings.size { searched.has(at) }
  require every at in searched { findings.settle_all(billings, tariffs, at) }
  claim every a: Charge, b: Charge {
    if is_made(a, billings) and is_made(b, billings) and conflict(a, b) {
      findings.clashes.has(a.line.destination)
    }
  }

  prove every at in 0..billings.size { findings.settle_all(billings, tariffs, at) }

  prove every i in 0..billings.size {
    every j in 0..billings.size {
      every a: Charge, b: Charge {
        if billings[i].makes(a) and billings[j].makes(b) and conflict(a, b) {
          findings.clashes.has(a.line.destination)
        }
      }
    }
  } by {
    if billings[i].makes(a) and billings[j].makes(b) and conflict(a, b) {
      pair_is_found(findings, billings, tariffs, i, j, a, b)
    }
  }
}
