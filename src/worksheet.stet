// An invoice and its mappings. This module decides which mappings are refused, and which have gaps.
part gaps, map_together

import time { Date }
import ./clash { Billing, Charge, Clash, conflict, is_made }
import ./days { Days, any_covers }
import ./groups { Entry, Groups }
import ./invoice { Line }
import ./mapping_table { Table }
import ./period { Period }
import ./same_name
import ./schedule { Schedule }

// These stay the same while the program runs.
pub data Inputs { lines: List<Line>, groups: Groups }

// Whether mapping the charge's name to this group makes that charge.
spec fn Inputs.offers(self, charge: Charge, group: Str) -> Bool {
  @lines.has(charge.line) and @groups.get(group) is some(entries) and entries.has(charge.entry)
}

spec fn Inputs.charges(self, table: Table, charge: Charge) -> Bool {
  table.mappings.get(charge.line.destination) is some(group) and @offers(charge, group)
}

spec fn are_lines_of(mapped: Map<Text, List<Line>>, lines: [Line], table: Table) -> Bool {
  every group: Text, line: Line {
    (mapped.get(group) is some(listed) and listed.has(line))
      == (lines.has(line) and table.mappings.get(line.destination) == group)
  }
}

fn lines_by_group(lines: [Line], table: Table) -> Map<Text, List<Line>> {
  claim are_lines_of(result, lines, table)

  var mapped = Map<Text, List<Line>>()
  for at, line in lines {
    invariant are_lines_of(mapped, lines[..at], table)

    if table.mappings.get(line.destination) is some(group) {
      mapped.get_or_insert(group, []).push(line)
    }
  }

  mapped
}

// A name that isn't on this invoice has no rate, so its mapping makes no charges.
fn list_billings(inputs: Inputs, table: Table) -> List<Billing> {
  claim every charge: Charge { is_made(charge, result) == inputs.charges(table, charge) }

  // The prefixes to search grow with the groups' file, and not with the invoice.
  claim result.sum(billing => billing.entries.size)
    <= inputs.groups.values().sum(entries => entries.size)

  mapped = lines_by_group(inputs.lines, table)
  var billings = List<Billing>()
  for group, entries in inputs.groups {
    invariant every charge: Charge {
      is_made(charge, billings)
        == (inputs.charges(table, charge)
          and not _rest.has(table.mappings[charge.line.destination]))
    }

    if mapped.get(group) is some(lines) {
      billings.push(Billing { entries, schedule: Schedule.new(lines) })
    }
  }

  billings
}

// `clashes` is empty unless the table came with mappings that don't suit this invoice's rates.
pub type Worksheet {
  pub readonly inputs: Frozen<Inputs>,
  pub readonly table: Table,
  clashes: Map<Text, Clash>,
  gaps: Map<Text, Period>,
}
  claim are_gaps_of(@gaps, @inputs.value, @table)

  // The clashes are always up to date, with none missed and none made up.
  claim every a: Charge, b: Charge {
    if @inputs.charges(@table, a) and @inputs.charges(@table, b) and conflict(a, b) {
      @clashes.has(a.line.destination)
    }
  }
  claim every name, found in @clashes {
    found.ours.line.destination == name
      and @inputs.charges(@table, found.ours)
      and @inputs.charges(@table, found.theirs)
  }

spec fn Worksheet.charges(self, charge: Charge) -> Bool { @inputs.charges(@table, charge) }

spec fn Worksheet.has_known_group(self, name: Str, group: Str) -> Bool {
  @table.mappings.get(name) == group and @inputs.groups.has(group)
}

// Whether a call that's billed under this name would also cost another rate.
spec fn Worksheet.has_conflict(self, name: Str) -> Bool {
  any a: Charge, b: Charge {
    a.line.destination == name and @charges(a) and @charges(b) and conflict(a, b)
  }
}

// Whether the charge would be made, if `name` were mapped to `group`.
spec fn Worksheet.would_charge(self, name: Str, group: Str, charge: Charge) -> Bool {
  if charge.line.destination == name { @inputs.offers(charge, group) } else { @charges(charge) }
}

// Whether mapping `name` to `group` would give one of the name's calls a second rate.
spec fn Worksheet.would_conflict(self, name: Str, group: Str) -> Bool {
  any a: Charge, b: Charge {
    a.line.destination == name
      and @would_charge(name, group, a)
      and @would_charge(name, group, b)
      and conflict(a, b)
  }
}

spec fn Worksheet.differs_only_in(self, before: Worksheet, name: Str) -> Bool {
  identical(@inputs, before.inputs) and every other: Text {
    if other != name {
      @table.mappings.get(other) == before.table.mappings.get(other)
    }
  }
}

pub type Status =
  | unmapped
  | mapped(group: Text, gap: Period?)   // with its first gap, if it has any
  | refused(group: Text, clash: Clash)  // a saved mapping that clashes at this invoice's rates
  | group_missing(group: Text)          // a saved mapping whose group no longer exists

pub fn Worksheet.new(inputs: Frozen<Inputs>, take table: Table) -> Worksheet {
  claim identical(result.inputs, inputs) and identical(result.table, old table)

  clashes = clash.find_all(list_billings(inputs.value, table))
  gaps = find_gaps(inputs.value, table)
  Worksheet { inputs, table, clashes, gaps }
}

pub fn Worksheet.status(self, name: Str) -> Status {
  // No two of these conditions can hold at once, so each status is given exactly when its own does.
  claim match result {
    :unmapped => not @table.mappings.has(name)
    :group_missing(group) => @table.mappings.get(name) == group and not @inputs.groups.has(group)
    :mapped(group, _) => @has_known_group(name, group) and not @has_conflict(name)
    :refused(group, _) => @has_known_group(name, group) and @has_conflict(name)
  }

  // The clash that's given for a refused name is one of its own.
  claim if result is :refused(_, found) {
    found.ours.line.destination == name and @charges(found.ours) and @charges(found.theirs)
  }

  // A mapped name has a gap exactly when it's billed for a day on which its group has no prefix.
  claim if result is :mapped(group, gap) { @inputs.is_first_gap(name, group, gap) }

  group = @table.mappings.get(name) else return :unmapped
  if not @inputs.groups.has(group) { return :group_missing(group) }
  if @clashes.get(name) is some(found) { return :refused(group, found) }
  :mapped(group, @gaps.get(name))
}

pub fn Worksheet.gap_count(self) -> Size {
  @gaps.count((name, _) => @status(name) is :mapped(_, _))
}

// Maps a name to a group, in place of any that it had, or fails with the clash that forbids it.
pub fn Worksheet.map(edit self, name: Str, group: Str) {
  // It's refused exactly when the name's rate would conflict with one on this invoice.
  claim fails == (old self).would_conflict(name, group)

  // A refusal names two such charges, and changes nothing.
  claim if fails Clash(found) {
    found.ours.line.destination == name
      and @would_charge(name, group, found.ours)
      and @would_charge(name, group, found.theirs)
      and identical(self, old self)
  }

  claim if succeeds {
    @table.mappings.get(name) == group and @differs_only_in(old self, name)
  }

  // It never gives a call a second rate.
  claim every a: Charge, b: Charge {
    if @charges(a) and @charges(b) and conflict(a, b) {
      (old self).charges(a) and (old self).charges(b)
    }
  }

  var table = copy @table
  table.mappings[name] = group
  proposed = Worksheet.new(@inputs, table)
  if proposed.clashes.get(name) is some(found) { fail found }
  self = proposed
}

pub fn Worksheet.unmap(edit self, name: Str) {
  claim not @table.mappings.has(name) and @differs_only_in(old self, name)

  var table = copy @table
  table.mappings.retain((mapped, _) => mapped != name)
  self = Worksheet.new(@inputs, table)
}

// This is data and not a closure, so that the claims on saving can say what it does.
pub type Change = map(name: Text, group: Text) | unmap(name: Text) | map_same_names

// What a change did to the table, which another run may have changed first.
pub type Effect = mapped | removed(group: Text) | already_removed | same_names_mapped(Tally)

pub spec fn Worksheet.refuses(self, change: Change) -> Bool {
  change is :map(name, group) and @would_conflict(name, group)
}

// Whether the clash is one that the change would give its own name.
pub spec fn Worksheet.would_cause(self, change: Change, found: Clash) -> Bool {
  change is :map(name, group)
    and found.ours.line.destination == name
    and @would_charge(name, group, found.ours)
    and @would_charge(name, group, found.theirs)
}

// Whether this is `before` with that change made, and no other, and the effect is what it did.
pub spec fn Worksheet.is_result_of(
  self,
  before: Worksheet,
  change: Change,
  effect: Effect,
) -> Bool {
  not before.refuses(change) and match (change, effect) {
    (:map(name, group), :mapped) => @table.mappings.get(name) == group
      and @differs_only_in(before, name)
      and not @has_conflict(name)
    (:unmap(name), :removed(group)) => before.table.mappings.get(name) == group
      and not @table.mappings.has(name)
      and @differs_only_in(before, name)
    (:unmap(name), :already_removed) => not before.table.mappings.has(name)
      and not @table.mappings.has(name)
      and @differs_only_in(before, name)
    (:map_same_names, :same_names_mapped(tally)) => @has_same_names_mapped(before, tally)
    else => false
  }
}

pub fn Worksheet.apply(edit self, change: Change) -> Effect {
  claim if succeeds { @is_result_of(old self, change, result) } else { (old self).refuses(change) }
  claim if fails Clash(found) { (old self).would_cause(change, found) }

  match change {
    :map(name, group) => {
      @map(name, group)
      :mapped
    }
    :unmap(name) => {
      earlier_group = @table.mappings.get(name)
      @unmap(name)
      if earlier_group is some(group) { :removed(group) } else { :already_removed }
    }
    :map_same_names => :same_names_mapped(@map_same_names())
  }
}
