// Keeps the mapping table in a file, which other runs may be changing too.
import io
import ./mapping_table { Table }
import ./worksheet { Worksheet }

// The screen is frozen while a change waits for another run's to finish.
const longest_wait = 5s

// The file needn't exist before the first mapping is saved.
pub fn load(path: Path) -> Table {
  saved = io.read(path) catch io.Error { reason: :missing, .. } { return Table.new() }
  mapping_table.decode(saved)
}

// Makes a change and saves it. The sheet gets the change only once that has succeeded.
//
// The sheet first catches up with the file, so that another run's mappings are kept, and count when
// the change is checked. If the file has disappeared, the sheet's own table is saved in its place.
pub fn change<E>(path: Path, edit sheet: Worksheet, make_change: fn(edit Worksheet) fails E) {
  var changed = copy sheet
  io.update(path, wait: longest_wait, saved => {
    if saved is some(contents) {
      latest = mapping_table.decode(contents)
      if latest != sheet.table { sheet = Worksheet.new(sheet.inputs, latest) }
    }

    changed = copy sheet
    make_change(edit changed)
    mapping_table.encode(changed.table).into_bytes()
  })

  sheet = changed
}
