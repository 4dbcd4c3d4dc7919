// Chooses the index in which `find_all` looks up each billing's prefixes.
//
// Thousands of billings may list one prefix, and then just passing over each other takes them
// seconds. A finished billing need only meet those that aren't, so it gets an index of those.
part of clash

data Shortlist {
  everyone: Indexes,
  is_crowded: Bool,             // if not, `everyone` is quick enough, and is all that's used
  unfinished: Indexes? = none,  // it may also have some that have finished since it was made
  left_out: Size = 0,           // how many had finished by then
}

// Whether one prefix is listed often enough to make up for the cost of more indexes. The share
// needn't be exact: at an eighth, a prefix that falls short brings together under 1 in 64 of the
// pairs.
fn has_crowded_prefix(index: Index, billing_count: Size) -> Bool {
  index.any((_, places) => places.size > billing_count / 8)
}

// Each new index takes a pass through the entries. Waiting until over an eighth more of the
// billings have finished keeps that to seven passes at most, however many billings there are.
fn is_out_of_date(newly_finished: Int, billing_count: Size) -> Bool {
  newly_finished > billing_count / 8
}

// Whether `everyone` has all the billings, and `unfinished` all those that aren't finished.
spec fn Shortlist.is_for(self, billings: [Billing], tariffs: [Size], findings: Findings) -> Bool {
  @has_everyone(billings, tariffs)
    and findings.waiting.size == billings.size
    and (@unfinished is not some(fewer)
      or (fewer.are_true_of(billings) and every at in 0..billings.size {
        findings.is_finished(at) or fewer.list(billings, tariffs, at)
      }))
}

spec fn Shortlist.has_everyone(self, billings: [Billing], tariffs: [Size]) -> Bool {
  @everyone.are_true_of(billings)
    and every at in 0..billings.size { @everyone.list(billings, tariffs, at) }
}

fn Shortlist.new(billings: [Billing], tariffs: [Size]) -> Shortlist {
  proved require tariffs.size == billings.size
  claim result.has_everyone(billings, tariffs) and result.unfinished is none

  everyone = Indexes.new(billings, tariffs, _ => true)
  Shortlist { is_crowded: has_crowded_prefix(everyone.whole, billings.size), everyone }
}

// Leaves out the billings that have finished, if that's worth doing yet.
fn Shortlist.catch_up(edit self, billings: [Billing], tariffs: [Size], findings: Findings) {
  proved require tariffs.size == billings.size and @is_for(billings, tariffs, findings)
  claim @is_for(billings, tariffs, findings)

  if @is_crowded and is_out_of_date(findings.finished_count - @left_out, billings.size) {
    @unfinished = Indexes.new(billings, tariffs, at => not findings.is_finished(at))
    @left_out = findings.finished_count
  }
}

// Returns an index that has at least the billings that one of this tariff has to meet.
fn Shortlist.index_for(self, tariff: Size, is_finished: Bool) -> read Index {
  if is_finished and @unfinished is some(fewer) {
    fewer.outside(tariff)
  } else {
    @everyone.outside(tariff)
  }
}
