// An invoice and its mappings. This module decides which mappings are refused.
import ./clash { Charge, Clash }
import ./groups { Groups }
import ./invoice { Line }
import ./mapping_table { Table }

// These stay the same while the program runs.
pub data Inputs { lines: List<Line>, groups: Groups }

// `clashes` is empty unless the table came with mappings that don't suit this invoice's rates.
pub type Worksheet {
  pub readonly inputs: Frozen<Inputs>,
  pub readonly table: Table,
  clashes: Map<Text, Clash>,
}

pub type Status =
  | unmapped
  | mapped(group: Text)
  | refused(group: Text, clash: Clash)  // a saved mapping that clashes at this invoice's rates
  | group_missing(group: Text)          // a saved mapping whose group no longer exists

// A name that isn't on this invoice has no rate, so its mapping makes no charges.
fn list_charges(inputs: Inputs, table: Table) -> List<Charge> {
  var charges = List<Charge>()
  for line in inputs.lines {
    group = table.mappings.get(line.destination) else continue
    entries = inputs.groups.get(group) else continue
    for entry in entries { charges.push(Charge { line, entry }) }
  }

  charges
}

pub fn Worksheet.new(inputs: Frozen<Inputs>, take table: Table) -> Worksheet {
  clashes = clash.find_all(list_charges(inputs.value, table))
  Worksheet { inputs, table, clashes }
}

pub fn Worksheet.status(self, name: Str) -> Status {
  group = @table.mappings.get(name) else return :unmapped
  if not @inputs.groups.has(group) { return :group_missing(group) }
  if @clashes.get(name) is some(found) { :refused(group, found) } else { :mapped(group) }
}

// Maps a name to a group, in place of any that it had, or fails with the clash that forbids it.
pub fn Worksheet.map(edit self, name: Str, group: Str) {
  var table = copy @table
  table.mappings[name] = group
  proposed = Worksheet.new(@inputs, table)
  if proposed.clashes.get(name) is some(found) { fail found }
  self = proposed
}

pub fn Worksheet.unmap(edit self, name: Str) {
  var table = copy @table
  table.mappings.retain((mapped, _) => mapped != name)
  self = Worksheet.new(@inputs, table)
}
