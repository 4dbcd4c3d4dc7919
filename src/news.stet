// What other runs have done to the table, where a change would otherwise hide it from the analyst.
import ./invoice { Line }
import ./mapping_table { Table }

// How many of the invoice's names have lost their mappings, and the first on the invoice.
pub data Losses { count: Size, first: Text }

// `replaced` is the group that the change took away from its name, if this run never showed it.
pub data News { replaced: Text? = none, losses: Losses? = none }

// Whether this run had a mapping of the name, which is gone or different in the table it found.
fn is_lost(name: Str, had: Table, found: Table) -> Bool {
  had.mappings.get(name) is some(group) and found.mappings.get(name) != group
}

pub fn find_losses(lines: [Line], had: Table, found: Table) -> Losses? {
  claim (result is not none) == any line in lines { is_lost(line.destination, had, found) }

  lost = lines.filter(line => is_lost(line.destination, had, found))
  first = try lost.first()
  Losses { count: Set.of(lost.map(line => line.destination)).size, first: first.destination }
}

// Returns the group that mapping the name to this one replaces, unless this run had it too.
pub fn find_replaced(name: Str, group: Str, had: Table, found: Table) -> Text? {
  replaced = try found.mappings.get(name)
  if replaced != group and had.mappings.get(name) != replaced { replaced } else { none }
}
