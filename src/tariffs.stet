// Sorts the billings into tariffs, within which they needn't be compared. A tariff's billings have
// the same rates on the same dates, or else no two of their lines differ on any day.
part of clash

type Term = (Rate, Period?)
type Terms = List<Term>

fn terms_of(schedule: Schedule) -> Terms {
  claim are_terms_of(result, schedule)

  Set.of(schedule.lines.map(line => (line.rate, line.dates))).keys()
}

spec fn are_terms_of(terms: Terms, schedule: Schedule) -> Bool {
  (every line in schedule.lines { terms.has((line.rate, line.dates)) }) and every term in terms {
    any line in schedule.lines { line.rate == term.0 and line.dates == term.1 }
  }
}

spec fn has_terms_of(a: Schedule, b: Schedule) -> Bool {
  every theirs in b.lines {
    any ours in a.lines { ours.rate == theirs.rate and ours.dates == theirs.dates }
  }
}

// Whether any rate that `b` sets against one of `a`'s lines, `a` does too.
spec fn adds_no_rival(a: Schedule, b: Schedule) -> Bool {
  every line in a.lines {
    every day: Date {
      if b.opposes(line, day) { a.opposes(line, day) }
    }
  }
}

spec fn are_tariffs_of(tariffs: [Size], billings: [Billing]) -> Bool {
  tariffs.size == billings.size and every i in 0..billings.size {
    every j in 0..billings.size {
      if tariffs[i] == tariffs[j] { adds_no_rival(billings[i].schedule, billings[j].schedule) }
    }
  }
}

// The card of each tariff whose lines agree, and the tariff that last took each rate and dates.
data Cards { by_tariff: Map<Size, RateCard>, last_takers: Map<Term, Size> }

spec fn Cards.agree_with(self, tariff: Size, lines: [Line]) -> Bool {
  @by_tariff.get(tariff) is some(card) and every line in lines { card.agrees_with(line) }
}

spec fn Cards.bill(self, tariff: Size, rate: Rate, day: Date) -> Bool {
  @by_tariff.get(tariff) is some(card) and card.bills(rate, day)
}

spec fn Cards.have(self, tariff: Size, lines: [Line]) -> Bool {
  @by_tariff.has(tariff) and every line in lines {
    every day: Date {
      if line.span().covers(day) { @bill(tariff, line.rate, day) }
    }
  }
}

fn Cards.allow(self, tariff: Size, lines: [Line]) -> Bool {
  claim if result { @agree_with(tariff, lines) }

  @by_tariff.get(tariff) is some(card) and lines.all(line => card.allows(line))
}

// Returns a tariff that the lines agree with. There may be thousands, so it tries only the likely
// ones: the previous billing's, and those that have one of these lines' rates on the same dates.
fn Cards.find(self, lines: [Line], previous: Size?) -> Size? {
  claim if result is some(tariff) { @agree_with(tariff, lines) }

  if previous is some(tariff) and @allow(tariff, lines) { return tariff }
  likely = Set.of(lines.filter_map(line => @last_takers.get((line.rate, line.dates))))
  likely.keys().first_where(tariff => @allow(tariff, lines))
}

fn Cards.add(edit self, tariff: Size, lines: [Line]) {
  proved require @agree_with(tariff, lines) or not @by_tariff.has(tariff)
  proved require every a in lines {
    every b in lines { not is_rival(b, a.rate, a.span()) }
  }

  claim @have(tariff, lines)
  claim every other: Size {
    @by_tariff.has(other) == (other == tariff or (old @by_tariff).has(other))
  }

  claim every other: Size, rate: Rate, day: Date {
    if (old self).bill(other, rate, day) { @bill(other, rate, day) }
  }

  for line in lines { @last_takers[(line.rate, line.dates)] = tariff }
  edit card = @by_tariff.get_or_insert(tariff, RateCard.new())
  for at, line in lines {
    invariant every any_line in lines { card.agrees_with(any_line) }
    invariant every rate: Rate, day: Date {
      if (old self).bill(tariff, rate, day) { card.bills(rate, day) }
    }

    invariant every done in lines[..at] {
      every day: Date {
        if done.span().covers(day) { card.bills(done.rate, day) }
      }
    }

    card.add(line)
  }
}

// Whether the billing's lines are on its tariff's card, or else have the terms of its first
// billing.
spec fn Cards.explain(self, billings: [Billing], at: Size, tariff: Size) -> Bool {
  tariff <= at < billings.size
    and if @by_tariff.has(tariff) {
      @have(tariff, billings[at].schedule.lines)
    } else {
      has_terms_of(billings[at].schedule, billings[tariff].schedule)
        and has_terms_of(billings[tariff].schedule, billings[at].schedule)
    }
}

proof fn share_a_tariff(cards: Cards, billings: [Billing], i: Size, j: Size, tariff: Size) {
  require cards.explain(billings, i, tariff), cards.explain(billings, j, tariff)
  claim adds_no_rival(billings[i].schedule, billings[j].schedule)
}

// Gives each billing its tariff, which is numbered by the position of its first billing.
fn number_tariffs(billings: [Billing]) -> List<Size> {
  claim are_tariffs_of(result, billings)

  var firsts = Map<Terms, Size>(), tariffs = List<Size>()
  var cards = Cards { by_tariff: Map(), last_takers: Map() }
  for at, billing in billings {
    invariant tariffs.size == at
    invariant every terms, first in firsts {
      first < at and are_terms_of(terms, billings[first].schedule)
    }

    invariant every tariff, _ in cards.by_tariff { tariff < at }
    invariant every done, tariff in tariffs { cards.explain(billings, done, tariff) }

    schedule = billing.schedule
    first = firsts.get_or_insert(terms_of(schedule), at)
    if first < at {
      prove has_terms_of(schedule, billings[first].schedule)
        and has_terms_of(billings[first].schedule, schedule)
      tariffs.push(tariffs[first])
    } else if schedule.has_own_rivals() {
      tariffs.push(at)
    } else {
      tariff = cards.find(schedule.lines, tariffs.last()) else at
      cards.add(tariff, schedule.lines)
      tariffs.push(tariff)
    }
  }

  prove every i in 0..billings.size {
    every j in 0..billings.size {
      if tariffs[i] == tariffs[j] { adds_no_rival(billings[i].schedule, billings[j].schedule) }
    }
  } by {
    if tariffs[i] == tariffs[j] { share_a_tariff(cards, billings, i, j, tariffs[i]) }
  }

  tariffs
}
