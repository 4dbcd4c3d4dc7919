// Finds a worksheet's clashes from a sample of each group's lines.
part of worksheet

// Two of the lines that are mapped to one group, which stand for them all in the search. They have
// different rates if any of those lines do, and then every rate differs from one of them.
data Sample { first: Line, other: Line }

// Each group's sample. A group that no line is mapped to has none.
type Samples = Map<Text, Sample>

spec fn are_samples_of(samples: Samples, lines: [Line], table: Table) -> Bool {
  (every group, sample in samples {
    lines.has(sample.first)
      and lines.has(sample.other)
      and table.mappings.get(sample.first.destination) == group
      and table.mappings.get(sample.other.destination) == group
  })
    and every line in lines {
      if table.mappings.get(line.destination) is some(group) {
        samples.get(group) is some(sample)
          and (line.rate == sample.first.rate or sample.other.rate != sample.first.rate)
      } else {
        true
      }
    }
}

// A name that isn't on this invoice has no rate, so its mapping makes no charges.
fn take_samples(lines: [Line], table: Table) -> Samples {
  claim are_samples_of(result, lines, table)

  var samples = Samples()
  for at, line in lines {
    invariant are_samples_of(samples, lines[..at], table)

    group = table.mappings.get(line.destination) else continue
    edit sample = samples.get_or_insert(group, Sample { first: line, other: line })
    if sample.other.rate == sample.first.rate and line.rate != sample.first.rate {
      sample.other = line
    }
  }

  samples
}

spec fn Sample.makes(self, charge: Charge, entries: [Entry]) -> Bool {
  entries.has(charge.entry)
    and (charge.line == @first or (charge.line == @other and @other.rate != @first.rate))
}

fn Sample.charges(self, entries: [Entry]) -> List<Charge> {
  claim every charge: Charge { result.has(charge) == @makes(charge, entries) }
  claim result.size <= 2 * entries.size

  var charges = entries.map(entry => Charge { line: @first, entry })
  if @other.rate != @first.rate {
    charges.append(entries.map(entry => Charge { line: @other, entry }))
  }

  charges
}

spec fn is_sampled(charge: Charge, groups: Groups, samples: Samples) -> Bool {
  any group, entries in groups {
    samples.get(group) is some(sample) and sample.makes(charge, entries)
  }
}

fn list_charges(groups: Groups, samples: Samples) -> List<Charge> {
  claim every charge: Charge { result.has(charge) == is_sampled(charge, groups, samples) }

  // What's searched grows with the groups' file, and not with the invoice.
  claim result.size <= 2 * groups.values().sum(entries => entries.size)

  var charges = List<Charge>()
  for group, entries in groups {
    if samples.get(group) is some(sample) { charges.append(sample.charges(entries)) }
  }

  charges
}

spec fn first_line(samples: Samples, table: Table, charge: Charge) -> Line {
  samples[table.mappings[charge.line.destination]].first
}

// If any line has a conflict, the first line of its group has one among the samples.
proof fn samples_suffice(inputs: Inputs, table: Table, samples: Samples, a: Charge, b: Charge) {
  require are_samples_of(samples, inputs.lines, table)
  require inputs.charges(table, a), inputs.charges(table, b), conflict(a, b)
  claim any ours: Charge, theirs: Charge {
    ours.line == first_line(samples, table, a)
      and is_sampled(ours, inputs.groups, samples)
      and is_sampled(theirs, inputs.groups, samples)
      and conflict(ours, theirs)
  }

  near = samples[table.mappings[a.line.destination]]
  far = samples[table.mappings[b.line.destination]]
  ours = Charge { line: near.first, entry: a.entry }
  theirs = if near.other.rate != near.first.rate {
    Charge { line: near.other, entry: a.entry }
  } else {
    Charge {
      line: if far.first.rate != a.line.rate { far.first } else { far.other },
      entry: b.entry,
    }
  }

  prove conflict(ours, theirs)
}

// Returns a clash for each name that has any. Thousands of lines may share a group, so only its
// sample is searched. If one of a group's lines has a clash, they all do.
fn find_clashes(inputs: Inputs, table: Table) -> Map<Text, Clash> {
  claim every a: Charge, b: Charge {
    if inputs.charges(table, a) and inputs.charges(table, b) and conflict(a, b) {
      result.has(a.line.destination)
    }
  }

  claim every name, found in result {
    found.ours.line.destination == name
      and inputs.charges(table, found.ours)
      and inputs.charges(table, found.theirs)
  }

  samples = take_samples(inputs.lines, table)
  sampled = clash.find_all(list_charges(inputs.groups, samples))
  prove every a: Charge, b: Charge {
    if inputs.charges(table, a) and inputs.charges(table, b) and conflict(a, b) {
      sampled.has(first_line(samples, table, a).destination)
    }
  } by {
    if inputs.charges(table, a) and inputs.charges(table, b) and conflict(a, b) {
      samples_suffice(inputs, table, samples, a, b)
    }
  }

  var clashes = Map<Text, Clash>()
  for at, line in inputs.lines {
    invariant every done in inputs.lines[..at] {
      if table.mappings.get(done.destination) is some(group)
          and sampled.has(samples[group].first.destination) {
        clashes.has(done.destination)
      } else {
        true
      }
    }

    group = table.mappings.get(line.destination) else continue
    found = sampled.get(samples[group].first.destination) else continue
    _ = clashes.get_or_insert(line.destination, found.for_line(line))
  }

  clashes
}
