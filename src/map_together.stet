// Maps many names in one change.
part of worksheet

spec fn Inputs.has_name(self, name: Str) -> Bool {
  any line in @lines { line.destination == name }
}

// The invoice's names that the table doesn't have, in the order of their first lines.
fn Worksheet.new_names(self) -> List<Text> {
  claim every name: Text {
    result.has(name) == (@inputs.has_name(name) and not @table.mappings.has(name))
  }

  Set.of(@inputs.lines.map(line => line.destination))
    .keys()
    .filter(name => not @table.mappings.has(name))
}

spec fn Worksheet.keeps_all_of(self, before: Worksheet) -> Bool {
  identical(@inputs, before.inputs)
    and every name, group in before.table.mappings { @table.mappings.get(name) == group }
}

// Returns a clash for each of these names that would be refused, if they were mapped in this order
// after all the table's others.
fn Worksheet.find_refusals(self, names: [Text]) -> Map<Text, Clash> {
  claim every name, found in result {
    rival = found.theirs.line.destination
    names.has(name)
      and found.ours.line.destination == name
      and @charges(found.ours)
      and @charges(found.theirs)
      and (rival == name or not result.has(rival))
  }

  // A name that clashes with none of the others has no say.
  contested = Set.of(names.filter(name => @clashes.has(name)))
  if contested.is_empty() { return Map() }
  clashing = @table.only(name => @clashes.has(name))
  clash.find_refusals(list_billings(@inputs.value, clashing), contested)
}

// Adds mappings for names that have none, in order, and returns a clash for each that's refused.
fn Worksheet.map_together(edit self, wanted: Map<Text, Text>) -> Map<Text, Clash> {
  proved require every name, _ in wanted { not @table.mappings.has(name) }
  claim @keeps_all_of(old self)
  claim every name, group in @table.mappings {
    (old @table).mappings.has(name) or (wanted.get(name) == group and not @has_conflict(name))
  }

  claim every name, group in wanted {
    if result.get(name) is some(found) {
      not @table.mappings.has(name) and @would_cause(:map(name, group), found)
    } else {
      @table.mappings.has(name)
    }
  }

  proposed = Worksheet.new(@inputs, @table.with_all(wanted))
  refusals = proposed.find_refusals(wanted.keys())
  self = if refusals.is_empty() {
    proposed
  } else {
    Worksheet.new(@inputs, proposed.table.only(name => not refusals.has(name)))
  }

  // The search for refusals isn't proved to miss nothing, but the worksheet's own search is.
  if wanted.any((name, _) => @clashes.has(name)) { panic("a name that clashes wasn't refused") }
  refusals
}

// How many mappings were added, and why the first name that was refused couldn't have one.
pub data Tally { count: Size, first_refusal: Clash? }

// Whether the name is on the invoice, and this is its group of the same name.
spec fn Inputs.pairs(self, name: Str, group: Str) -> Bool {
  @has_name(name) and same_name.is_group_for(name, group, @groups)
}

spec fn Worksheet.has_same_names_mapped(self, before: Worksheet, tally: Tally) -> Bool {
  // No mapping is changed or removed, and the count is that of the new ones.
  @keeps_all_of(before)
    and tally.count == @table.mappings.size - before.table.mappings.size
    // Each new one is to a group of the same name, and gives no call a second rate.
    and (every name, group in @table.mappings {
      before.table.mappings.has(name) or (@inputs.pairs(name, group) and not @has_conflict(name))
    })
    // A name that has such a group is left only if it would clash, and then there's a refusal.
    and (every name: Text, group: Text {
      if @inputs.pairs(name, group) and not @table.mappings.has(name) {
        @would_conflict(name, group) and tally.first_refusal is not none
      }
    })
    and (tally.first_refusal is not some(found) or any group: Text {
      name = found.ours.line.destination
      @inputs.pairs(name, group)
        and not @table.mappings.has(name)
        and @would_cause(:map(name, group), found)
    })
}

// Maps each name that has no mapping to the group of the same name, unless that's refused.
pub fn Worksheet.map_same_names(edit self) -> Tally {
  claim @has_same_names_mapped(old self, result)

  wanted = same_name.find_groups(@new_names(), @inputs.groups)
  earlier_count = @table.mappings.size
  refusals = @map_together(wanted)
  prove every name: Text, group: Text {
    (wanted.get(name) == group)
      == (@inputs.pairs(name, group) and not (old @table).mappings.has(name))
  }

  prove every name, group in wanted {
    if not @table.mappings.has(name) { refusals.has(name) and @would_conflict(name, group) }
  }

  count = @table.mappings.size - earlier_count
  for name, group in wanted {
    invariant every done, _ in wanted { _rest.has(done) or not refusals.has(done) }

    if refusals.get(name) is some(found) {
      prove @inputs.pairs(name, group) and @would_cause(:map(name, group), found)
      return Tally { count, first_refusal: found }
    }
  }

  Tally { count, first_refusal: none }
}
