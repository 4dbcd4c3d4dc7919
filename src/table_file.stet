// Keeps the mapping table in a file, which other runs may be changing too.
import io
import ./clash { Clash }
import ./mapping_table { Table, is_saved_as }
import ./worksheet { Change, Effect, Worksheet }

// The screen is frozen while a change waits for another run's to finish.
const longest_wait = 5s

// The file needn't exist before the first mapping is saved.
pub fn load(path: Path) -> Table {
  // A file that can't be read is never taken for an empty table.
  claim if succeeds {
    (any io.read(from, _) returned saved { from == path and is_saved_as(result, saved) })
      or (result.mappings.is_empty() and io.read(path) failed io.Error { reason: :missing, .. })
  }

  // It fails only if the file can't be read, or isn't a table.
  claim if fails {
    mapping_table.decode failed _
      or (io.read failed _ and not (io.read failed io.Error { reason: :missing, .. }))
  }

  saved = io.read(path) catch io.Error { reason: :missing, .. } { return Table.new() }
  mapping_table.decode(saved)
}

// Whether the sheet has the file's mappings. If the file has disappeared, it keeps its own.
spec fn is_caught_up(sheet: Worksheet, before: Worksheet, saved: [u8]?) -> Bool {
  identical(sheet.inputs, before.inputs)
    and if saved is some(contents) {
      any table: Table { is_saved_as(table, contents) and table == sheet.table }
    } else {
      identical(sheet, before)
    }
}

fn catch_up(edit sheet: Worksheet, saved: [u8]?) {
  claim if succeeds { is_caught_up(sheet, old sheet, saved) } else { identical(sheet, old sheet) }
  claim succeeds
    == (saved is not some(contents) or any table: Table { is_saved_as(table, contents) })

  contents = saved else return
  latest = mapping_table.decode(contents)
  if latest != sheet.table { sheet = Worksheet.new(sheet.inputs, latest) }
}

// What a change did, and the table that it was made to.
pub data Saved { effect: Effect, prior_table: Table }

// Makes a change and saves it. The sheet gets it only once it's saved.
//
// The sheet first catches up with the file, so that another run's mappings are kept, and count when
// the change is checked.
pub fn change(path: Path, edit sheet: Worksheet, wanted: Change) -> Saved {
  claim never uses files except [io.update]
  claim before io.update(target, _, _, _) { target == path and not io.update called }
  claim io.update called and succeeds == (io.update returned _)
  claim identical(sheet.inputs, (old sheet).inputs)

  // The sheet ends with the table that was written, which is the file's with just this change.
  claim if succeeds {
    (last catch_up(latest, _) returned _
        and sheet.is_result_of(latest, wanted, result.effect)
        and identical(result.prior_table, latest.table))
      and (last mapping_table.encode(written) returned _ and identical(written, sheet.table))
  }

  // A change that fails isn't in the sheet, which has at most caught up with the file.
  claim if fails {
    identical(sheet, old sheet) or any catch_up(latest, _) returned _ { identical(sheet, latest) }
  }

  // A refusal goes by the file's mappings, and not by those that this run last saw.
  claim if fails Clash(found) {
    last catch_up(latest, _) returned _
      and latest.refuses(wanted)
      and latest.would_cause(wanted, found)
  }

  var changed = copy sheet, effect: Effect? = none
  io.update(path, wait: longest_wait, saved => {
    // `saved` is what the file holds, and the result is what takes its place.
    claim if succeeds {
      is_caught_up(sheet, old sheet, saved)
        and effect is some(made)
        and changed.is_result_of(sheet, wanted, made)
        and is_saved_as(changed.table, result)
    }

    // Nothing stops a change here but a file that isn't a table, or a real clash.
    claim if fails {
      catch_up failed _ or (fails Clash(_) and sheet.refuses(wanted))
    }

    catch_up(edit sheet, saved)
    changed = copy sheet
    effect = changed.apply(wanted)
    mapping_table.encode(changed.table).into_bytes()
  })

  prior_table = copy sheet.table
  sheet = changed
  Saved { effect: effect else panic("the change was made before it was written"), prior_table }
}
