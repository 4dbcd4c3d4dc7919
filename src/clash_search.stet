// Finds a clash for every mapped name that has one, by the steps that clash.stet describes.
part of clash

// The clashes so far, and each billing's lines that may still need one. A billing is finished
// once it has no such lines.
data Findings { clashes: Map<Text, Clash>, waiting: List<List<Line>>, finished_count: Size = 0 }

spec fn Findings.are_for(self, billings: [Billing]) -> Bool {
  @waiting.size == billings.size
    and (every name, found in @clashes { found.is_for(name, billings) })
    and every at, billing in billings {
      (every line in @waiting[at] { billing.schedule.lines.has(line) })
        and every line in billing.schedule.lines {
          @waiting[at].has(line) or @clashes.has(line.destination)
        }
    }
}

fn Findings.is_finished(self, at: Size) -> Bool { @waiting[at].is_empty() }

spec fn Findings.follow(self, before: Findings) -> Bool {
  (every name, _ in before.clashes { @clashes.has(name) })
    and @waiting.size == before.waiting.size
    and every at in 0..before.waiting.size {
      if before.is_finished(at) { @is_finished(at) }
    }
}

// Whether the indexes have all the billings that aren't finished.
spec fn Findings.are_listed_in(
  self,
  indexes: Indexes,
  billings: [Billing],
  tariffs: [Size],
) -> Bool {
  indexes.are_true_of(billings)
    and @waiting.size == billings.size
    and every at in 0..billings.size { @is_finished(at) or indexes.list(billings, tariffs, at) }
}

// Whether each of our lines has a clash, if they have another rate on this day.
spec fn Findings.settle(self, ours: Billing, theirs: Billing, day: Date) -> Bool {
  every line in ours.schedule.lines {
    if theirs.schedule.opposes(line, day) { @clashes.has(line.destination) }
  }
}

// Gives a clash to each of our waiting names that has one with the other billing, in this overlap.
fn Findings.note(
  edit self,
  billings: [Billing],
  at: Size,
  side: Side,
  other: Size,
  overlap: Overlap,
) {
  proved require @are_for(billings) and at < billings.size and other < billings.size
  proved require overlap.is_seen_from(side, billings[at], billings[other])
  claim @are_for(billings) and @follow(old self)
  claim every day: Date {
    if has_day(overlap.meetings, day) { @settle(billings[at], billings[other], day) }
  }

  theirs = billings[other].schedule
  var left = List<Line>()
  for checked, line in @waiting[at] {
    invariant @follow(old self)
    invariant every name, found in @clashes { found.is_for(name, billings) }
    invariant every done in @waiting[at][..checked] {
      @clashes.has(done.destination)
        or (left.has(done) and every day: Date {
          not (has_day(overlap.meetings, day) and theirs.opposes(done, day))
        })
    }

    if @clashes.has(line.destination) { continue }
    if overlap.first_clash(line, side, theirs) is some(found) {
      @clashes[line.destination] = found
    } else {
      left.push(line)
    }
  }

  // A name's earlier lines may have been kept before its clash was found.
  if left.size < @waiting[at].size {
    left.retain(line => not @clashes.has(line.destination))
    if left.is_empty() { @finished_count += 1 }
  }

  @waiting[at] = left
}

spec fn Findings.settle_own(self, billing: Billing) -> Bool {
  every entry in billing.entries {
    every day: Date {
      if entry.period.covers(day) { @settle(billing, billing, day) }
    }
  }
}

// Finds the clashes among one billing's own lines.
fn Findings.search_own(edit self, billings: [Billing], at: Size) {
  proved require @are_for(billings) and at < billings.size
  claim @are_for(billings) and @follow(old self) and @settle_own(billings[at])

  if billings[at].schedule.has_own_rivals() {
    @note(billings, at, :longer, at, Overlap.new(own_meetings(billings[at].entries)))
  }
}

spec fn Findings.settle_both(self, a: Billing, b: Billing, day: Date) -> Bool {
  @settle(a, b, day) and @settle(b, a, day)
}

fn Findings.search_pair(edit self, billings: [Billing], at: Size, other: Size, overlap: Overlap) {
  proved require @are_for(billings) and at < billings.size and other < billings.size
  proved require are_between(overlap.meetings, billings[at].entries, billings[other].entries)
  claim @are_for(billings) and @follow(old self)
  claim every day: Date {
    if has_day(overlap.meetings, day) { @settle_both(billings[at], billings[other], day) }
  }

  if overlap.has_clash(billings[at].schedule, billings[other].schedule) {
    @note(billings, at, :longer, other, overlap)
    @note(billings, other, :shorter, at, overlap)
  }
}

spec fn meet_on(a: Billing, b: Billing, day: Date) -> Bool {
  any longer in a.entries {
    any shorter in b.entries {
      extends(longer, shorter) and longer.period.covers(day) and shorter.period.covers(day)
    }
  }
}

spec fn Findings.settle_others(self, billings: [Billing], tariffs: [Size], at: Size) -> Bool {
  at < billings.size and tariffs.size == billings.size and every other, billing in billings {
    every day: Date {
      if tariffs[other] != tariffs[at] and meet_on(billings[at], billing, day) {
        @settle_both(billings[at], billing, day)
      }
    }
  }
}

// Finds the clashes in which this billing has the longer prefix, or an equal one. It leaves out the
// billings with its own tariff, since any rate that they set against a line, its own lines do too.
fn Findings.search_others(edit self, billings: [Billing], index: Index, tariffs: [Size], at: Size) {
  proved require @are_for(billings) and at < billings.size and tariffs.size == billings.size
  proved require is_true_of(index, billings)
  proved require every other, billing in billings {
    lists_all(index, other, billing.entries)
      or tariffs[other] == tariffs[at]
      or (@is_finished(at) and @is_finished(other))
  }

  claim @are_for(billings) and @follow(old self) and @settle_others(billings, tariffs, at)

  met = find_meetings(
    billings,
    index,
    at,
    other => tariffs[other] != tariffs[at] and not (@is_finished(at) and @is_finished(other)),
  )
  prove every other, billing in billings {
    every day: Date {
      if tariffs[other] != tariffs[at] and meet_on(billings[at], billing, day) {
        @settle_both(billings[at], billing, day)
          or (met.get(other) is some(found) and has_day(found, day))
      }
    }
  }

  pairs = met.into_list()
  spec all_pairs = pairs
  for searched, (other, meetings) in take pairs {
    invariant @are_for(billings) and @follow(old self)
    invariant every done in all_pairs[..searched] {
      every day: Date {
        if has_day(done.1, day) { @settle_both(billings[at], billings[done.0], day) }
      }
    }

    @search_pair(billings, at, other, Overlap.new(meetings))
  }
}

proof fn none_missed(
  findings: Findings,
  billings: [Billing],
  tariffs: [Size],
  i: Size,
  j: Size,
  a: Charge,
  b: Charge,
) {
  require are_tariffs_of(tariffs, billings), i < billings.size, j < billings.size
  require billings[i].makes(a), billings[j].makes(b), conflict(a, b)
  require findings.settle_own(billings[i])
  require findings.settle_others(billings, tariffs, i), findings.settle_others(billings, tariffs, j)
  claim findings.clashes.has(a.line.destination)

  if common_days(a, b) is some(dates) {
    day = dates.start
    prove billings[j].schedule.opposes(a.line, day)
    if tariffs[i] == tariffs[j] {
      prove billings[i].schedule.opposes(a.line, day)
    } else if extends(a.entry, b.entry) {
      prove meet_on(billings[i], billings[j], day)
    } else {
      prove meet_on(billings[j], billings[i], day)
    }
  }
}

spec fn Findings.settle_all(self, billings: [Billing], tariffs: [Size], at: Size) -> Bool {
  at < billings.size and @settle_own(billings[at]) and @settle_others(billings, tariffs, at)
}

proof fn stays_settled(
  before: Findings,
  after: Findings,
  billings: [Billing],
  tariffs: [Size],
  at: Size,
) {
  require after.follow(before), before.settle_all(billings, tariffs, at)
  claim after.settle_all(billings, tariffs, at)
}

// Searches one billing. If it's finished, it need only meet those that aren't.
fn Findings.search(
  edit self,
  billings: [Billing],
  tariffs: [Size],
  indexes: Indexes,
  unfinished: Indexes?,
  at: Size,
) {
  proved require @are_for(billings) and at < billings.size and tariffs.size == billings.size
  proved require indexes.are_true_of(billings)
    and every other in 0..billings.size { indexes.list(billings, tariffs, other) }
  proved require unfinished is not some(fewer) or @are_listed_in(fewer, billings, tariffs)
  claim @are_for(billings) and @follow(old self) and @settle_all(billings, tariffs, at)

  @search_own(billings, at)
  needed = if @is_finished(at) and unfinished is some(fewer) { fewer } else { indexes }
  @search_others(billings, needed.outside(tariffs[at]), tariffs, at)
}

// Returns the positions of the billings. Each tariff's first goes ahead of the rest, since its
// search may finish thousands of another tariff's.
fn search_order(tariffs: [Size]) -> List<Size> {
  claim every at: Size { result.has(at) == (at < tariffs.size) }

  var firsts = List<Size>(), others = List<Size>()
  for at, tariff in tariffs {
    if tariff == at { firsts.push(at) } else { others.push(at) }
  }

  firsts + others
}

// Returns a clash for each destination name that has any.
pub fn find_all(billings: [Billing]) -> Map<Text, Clash> {
  // No clash is missed.
  claim every a: Charge, b: Charge {
    if is_made(a, billings) and is_made(b, billings) and conflict(a, b) {
      result.has(a.line.destination)
    }
  }

  // No clash is made up.
  claim every name, found in result { found.is_for(name, billings) }

  tariffs = number_tariffs(billings)
  indexes = Indexes.new(billings, tariffs, _ => true)
  var findings = Findings {
    clashes: Map(),
    waiting: billings.map(billing => copy billing.schedule.lines),
  }

  // If many billings list one prefix, the unfinished ones are listed again each time many have
  // gone.
  is_crowded = indexes.whole.any((_, places) => is_many(places.size, billings.size))
  var unfinished: Indexes? = none, left_out = 0
  order = search_order(tariffs)
  for searched, at in order {
    // A billing that has been searched stays settled, whatever is found later.
    invariant every done in order[..searched] { findings.settle_all(billings, tariffs, done) }

    if is_crowded and is_many(findings.finished_count - left_out, billings.size) {
      unfinished = Indexes.new(billings, tariffs, other => not findings.is_finished(other))
      left_out = findings.finished_count
    }

    spec before = findings
    findings.search(billings, tariffs, indexes, unfinished, at)
    prove every done in order[..searched] { findings.settle_all(billings, tariffs, done) } by {
      stays_settled(before, findings, billings, tariffs, done)
    }
  }

  prove every at in 0..billings.size { findings.settle_all(billings, tariffs, at) } by {
    prove order.has(at)
  }

  prove every i in 0..billings.size {
    every j in 0..billings.size {
      every a: Charge, b: Charge {
        if billings[i].makes(a) and billings[j].makes(b) and conflict(a, b) {
          findings.clashes.has(a.line.destination)
        }
      }
    }
  } by {
    if billings[i].makes(a) and billings[j].makes(b) and conflict(a, b) {
      none_missed(findings, billings, tariffs, i, j, a, b)
    }
  }

  findings.clashes
}
