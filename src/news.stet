// What other runs have done to the table, where a change would otherwise hide it from the analyst.
import ./invoice { Line }
import ./mapping_table { Table }
import ./worksheet { Change }

// How many of the invoice's names have lost their mappings, and the first on the invoice.
pub data Losses { count: Size, first: Text }

// `replaced` is the group that the change took away from its name, if this run never showed it.
pub data News { replaced: Text?, losses: Losses? }

// Whether this run had a mapping of the name, which is gone or different in the latest table.
fn is_lost(name: Str, had: Table, latest: Table) -> Bool {
  had.mappings.get(name) is some(group) and latest.mappings.get(name) != group
}

fn find_losses(lines: [Line], had: Table, latest: Table) -> Losses? {
  claim (result is not none) == any line in lines { is_lost(line.destination, had, latest) }

  lost = lines.filter(line => is_lost(line.destination, had, latest))
  first = try lost.first()
  Losses { count: Set.of(lost.map(line => line.destination)).size, first: first.destination }
}

// Returns the group that mapping the name to this one replaces, unless this run had it too.
fn find_replaced(name: Str, group: Str, had: Table, latest: Table) -> Text? {
  replaced = try latest.mappings.get(name)
  if replaced != group and had.mappings.get(name) != replaced { replaced } else { none }
}

// Compares the table that this run had with the latest, which it found as it tried a change. `made`
// is that change, if it was saved.
pub fn find(lines: [Line], had: Table, latest: Table, made: Change?) -> News {
  News {
    replaced: if made is some(:map(name, group)) {
      find_replaced(name, group, had, latest)
    } else {
      none
    },
    losses: find_losses(lines, had, latest),
  }
}
