// Sorts the billings into tariffs, within which they needn't be compared. A tariff's billings have
// the same rates on the same dates, or else no two of their lines differ on any day.
part of clash

type Term = (Rate, Period?)
type Terms = List<Term>

fn terms_of(schedule: Schedule) -> Terms {
  claim are_terms_of(result, schedule)

  Set.of(schedule.lines.map(line => (line.rate, line.dates))).keys()
}

spec fn are_terms_of(terms: Terms, schedule: Schedule) -> Bool {
  (every line in schedule.lines { terms.has((line.rate, line.dates)) }) and every term in terms {
    any line in schedule.lines { line.rate == term.0 and line.dates == term.1 }
  }
}

// Whether any rate that `b` sets against one of `a`'s lines, `a` does too.
spec fn adds_no_rival(a: Schedule, b: Schedule) -> Bool {
  every line in a.lines {
    every day: Date {
      if b.opposes(line, day) { a.opposes(line, day) }
    }
  }
}

spec fn are_tariffs_of(tariffs: [Size], billings: [Billing]) -> Bool {
  tariffs.size == billings.size and every i in 0..billings.size {
    every j in 0..billings.size {
      if tariffs[i] == tariffs[j] { adds_no_rival(billings[i].schedule, billings[j].schedule) }
    }
  }
}

// The card of each tariff whose lines agree, and the tariff that last took each rate and dates.
data Cards { by_tariff: Map<Size, RateCard>, last_takers: Map<Term, Size> }

fn Cards.allow(self, tariff: Size, lines: [Line]) -> Bool {
  @by_tariff.get(tariff) is some(card) and lines.all(line => card.allows(line))
}

// Returns a tariff that the lines agree with. There may be thousands, so it tries only the likely
// ones: the previous billing's, and those that have one of these lines' rates on the same dates.
fn Cards.find(self, lines: [Line], previous: Size?) -> Size? {
  if previous is some(tariff) and @allow(tariff, lines) { return tariff }
  likely = Set.of(lines.filter_map(line => @last_takers.get((line.rate, line.dates))))
  likely.keys().first_where(tariff => @allow(tariff, lines))
}

fn Cards.add(edit self, tariff: Size, lines: [Line]) {
  edit card = @by_tariff.get_or_insert(tariff, RateCard.new())
  for line in lines {
    card.add(line)
    @last_takers[(line.rate, line.dates)] = tariff
  }
}

// Gives each billing its tariff, which is numbered by the position of its first billing.
fn number_tariffs(billings: [Billing]) -> List<Size> {
  claim are_tariffs_of(result, billings)

  var firsts = Map<Terms, Size>(), tariffs = List<Size>()
  var cards = Cards { by_tariff: Map(), last_takers: Map() }
  for at, billing in billings {
    schedule = billing.schedule
    first = firsts.get_or_insert(terms_of(schedule), at)
    if first < at {
      tariffs.push(tariffs[first])
    } else if schedule.has_own_rivals() {
      tariffs.push(at)
    } else {
      tariff = cards.find(schedule.lines, tariffs.last()) else at
      cards.add(tariff, schedule.lines)
      tariffs.push(tariff)
    }
  }

  tariffs
}
