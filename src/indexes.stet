// Lists the billings' entries by prefix, so that those which overlap a prefix can be looked up.
part of clash

// The positions of a billing, and of one of its entries.
data Place { billing: Size, entry: Size }

// Where each prefix is listed.
type Index = Map<List<u8>, List<Place>>

spec fn Place.is_in(self, billings: [Billing]) -> Bool {
  @billing < billings.size and @entry < billings[@billing].entries.size
}

spec fn lists(index: Index, digits: [u8], billing: Size, entry: Size) -> Bool {
  index.get(digits) is some(places) and places.has(Place { billing, entry })
}

spec fn is_true_of(index: Index, billings: [Billing]) -> Bool {
  every digits, places in index {
    every place in places {
      place.is_in(billings) and billings[place.billing].entries[place.entry].prefix.bytes == digits
    }
  }
}

spec fn lists_all(index: Index, at: Size, entries: [Entry]) -> Bool {
  every position, entry in entries { lists(index, entry.prefix.bytes, at, position) }
}

// Lists the prefixes of the billings at some positions.
fn index_by_prefix(billings: [Billing], is_listed: fn(Size) -> Bool) -> Index {
  claim is_true_of(result, billings)
  claim every at, billing in billings {
    if is_listed(at) { lists_all(result, at, billing.entries) }
  }

  var index = Index()
  for at, billing in billings {
    invariant is_true_of(index, billings)
    invariant every done in 0..at {
      if is_listed(done) { lists_all(index, done, billings[done].entries) }
    }

    if not is_listed(at) { continue }
    for position, entry in billing.entries {
      invariant is_true_of(index, billings)
      invariant every done in 0..at {
        if is_listed(done) { lists_all(index, done, billings[done].entries) }
      }

      invariant every done in 0..position {
        lists(index, billing.entries[done].prefix.bytes, at, done)
      }

      index.get_or_insert(entry.prefix.bytes, []).push(Place { billing: at, entry: position })
    }
  }

  index
}

spec fn holds_all(found: [Place], index: Index, digits: [u8]) -> Bool {
  if index.get(digits) is some(places) {
    every place in places { found.has(place) }
  } else {
    true
  }
}

// Returns the places of the prefixes that `digits` begins with.
fn leading_places(index: Index, digits: [u8]) -> List<Place> {
  claim every size in 0..digits.size + 1 { holds_all(result, index, digits[..size]) }
  claim every place in result {
    any size in 0..digits.size + 1 {
      index.get(digits[..size]) is some(places) and places.has(place)
    }
  }

  var found = List<Place>()
  for size in 0..digits.size + 1 {
    if index.get(digits[..size]) is some(places) { found.extend(places) }
  }

  found
}

// Whether a tariff's billings should have an index without each other, which they'd only pass over.
// That takes another pass through the entries, so it's wasted on a small tariff. The share needn't
// be exact: at an eighth, a tariff that goes without has under 1 in 64 of the pairs of billings.
fn is_usual(tariff_size: Int, billing_count: Int) -> Bool { tariff_size > billing_count / 8 }

// `whole` has all the billings that are listed. If the largest tariff is a usual one, `unusual` has
// just those of the other tariffs.
data Indexes { whole: Index, unusual: Index, usual_tariff: Size? }

spec fn Indexes.are_true_of(self, billings: [Billing]) -> Bool {
  is_true_of(@whole, billings) and is_true_of(@unusual, billings)
}

spec fn Indexes.list(self, billings: [Billing], tariffs: [Size], at: Size) -> Bool {
  at < billings.size
    and at < tariffs.size
    and lists_all(@whole, at, billings[at].entries)
    and (@usual_tariff is not some(usual)
      or tariffs[at] == usual
      or lists_all(@unusual, at, billings[at].entries))
}

fn Indexes.new(billings: [Billing], tariffs: [Size], is_listed: fn(Size) -> Bool) -> Indexes {
  proved require tariffs.size == billings.size
  claim result.are_true_of(billings)
  claim every at in 0..billings.size {
    if is_listed(at) { result.list(billings, tariffs, at) }
  }

  var counts = Map<Size, Int>()
  for at, tariff in tariffs {
    if is_listed(at) { counts.increment(tariff) }
  }

  whole = index_by_prefix(billings, is_listed)
  if counts.keys().max_by(tariff => counts[tariff]) is some(usual)
      and is_usual(counts[usual], counts.values().sum()) {
    unusual = index_by_prefix(billings, at => is_listed(at) and tariffs[at] != usual)
    Indexes { whole, unusual, usual_tariff: usual }
  } else {
    Indexes { whole, unusual: Index(), usual_tariff: none }
  }
}

// Returns an index that has at least the billings of every other tariff.
fn Indexes.outside(self, tariff: Size) -> read Index {
  if @usual_tariff == tariff { @unusual } else { @whole }
}
