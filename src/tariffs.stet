// Finds the groups that are billed at the same rates on the same dates, which needn't be compared.
part of clash

type Terms = List<(Rate, Period?)>

fn terms_of(schedule: Schedule) -> Terms {
  claim are_terms_of(result, schedule)

  Set.of(schedule.lines.map(line => (line.rate, line.dates))).keys()
}

spec fn are_terms_of(terms: Terms, schedule: Schedule) -> Bool {
  (every line in schedule.lines { terms.has((line.rate, line.dates)) }) and every term in terms {
    any line in schedule.lines { line.rate == term.0 and line.dates == term.1 }
  }
}

spec fn has_terms_of(a: Schedule, b: Schedule) -> Bool {
  every theirs in b.lines {
    any ours in a.lines { ours.rate == theirs.rate and ours.dates == theirs.dates }
  }
}

spec fn are_tariffs_of(tariffs: [Size], billings: [Billing]) -> Bool {
  tariffs.size == billings.size and every i in 0..billings.size {
    every j in 0..billings.size {
      if tariffs[i] == tariffs[j] { has_terms_of(billings[i].schedule, billings[j].schedule) }
    }
  }
}

// Gives each billing a number, which two share only if they have the same rates on the same dates.
fn number_tariffs(billings: [Billing]) -> List<Size> {
  claim are_tariffs_of(result, billings)

  var firsts = Map<Terms, Size>(), tariffs = List<Size>()
  for at, billing in billings {
    invariant tariffs.size == at
    invariant every terms, first in firsts {
      first < at and are_terms_of(terms, billings[first].schedule)
    }

    invariant every done, first in tariffs {
      first < at
        and has_terms_of(billings[done].schedule, billings[first].schedule)
        and has_terms_of(billings[first].schedule, billings[done].schedule)
    }

    tariffs.push(firsts.get_or_insert(terms_of(billing.schedule), at))
  }

  tariffs
}
