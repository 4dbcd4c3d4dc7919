// What the picker says when a save fails, or another run has changed the table.
import io
import system { FakeDisk }
import ./keys { ctrl_x, down, up }
import ./picker { Picker, loss_words }
import ./samples { invoice_csv, lettered_sheet, sheet_for, table_of, uk }
import ./table_file

with Fs, Disk, FileInfo, FileControl = FakeDisk.new()

test "a mapping that can't be saved isn't shown as made, and can be tried again" {
  var picker = Picker.new(sheet_for(invoice_csv))
  Fs.free_bytes = 0
  screen = picker.press("uk mob\r")
  expect screen.contains("Couldn't save") and screen.contains("0 of 3 mapped")
  Fs.free_bytes = 1_000_000
  expect picker.press("\r").contains("1 of 3 mapped")
}

test "a table that's damaged is left alone, and the change can be tried once it's mended" {
  var picker = Picker.new(lettered_sheet([("A", "Alpha")]))
  io.save("table.json", "half a table")
  damaged = picker.press("beta\r")
  expect damaged.contains("Couldn't save the change: the file is no longer a mapping table:")
  expect damaged.contains("1 of 3 mapped") and picker.app.search.typed == "beta"
  expect io.read_text("table.json") == "half a table"

  io.save("table.json", `{"mappings": {}}`)
  mended = picker.press("\r")
  expect mended.contains("Saved.") and mended.contains(loss_words(1, "A"))
  expect table_file.load("table.json") == table_of([("B", "Beta")])
}

test "a table that's deleted is written again, without a word" {
  saved: List<(Text, Text)> = [("A", "Alpha"), ("Last month", "Gamma")]
  var picker = Picker.new(lettered_sheet(saved))
  screen = picker.press("beta\r")
  expect screen.contains("Saved. Enter goes to the next unmapped name.")
  expect not screen.contains("elsewhere")
  expect table_file.load("table.json") == table_of(saved + [("B", "Beta")])
}

test "a change that's refused or can't be saved still tells of the invoice's lost mappings" {
  var picker = Picker.new(lettered_sheet([("C", "Gamma"), ("Last month", "Beta"), ("B", "Beta")]))
  io.save("table.json", `{"mappings": {"C": "Alpha"}}`)
  (keys, message) = each(("alpha\r", "Refused."), ("beta\r", "Couldn't save"))
  Fs.free_bytes = 0
  screen = picker.press(keys)
  expect screen.contains(message) and screen.contains(loss_words(2, "B"))
  expect not picker.press("\r").contains("elsewhere")
}

test "Ctrl-X names the group that it removed, even if another run has changed that" {
  var picker = Picker.new(sheet_for(invoice_csv, [uk]))
  var other = Picker.new(sheet_for(invoice_csv, [uk]))
  (keys, message) = each(
    ("france\r", `The mapping to "France Fixed" is removed.`),
    (ctrl_x, "Another run has already removed that mapping."),
  )
  _ = other.press(up + keys)
  expect picker.press(up + ctrl_x).contains(message)
  expect table_file.load("table.json") == table_of([])
}

test "when one run replaces another's mapping, both are told" {
  var first = Picker.new(lettered_sheet()), second = Picker.new(lettered_sheet())
  expect not first.press("alpha\r").contains("elsewhere")
  replacing = second.press("beta\r")
  expect replacing.contains(`It replaces "Alpha", saved elsewhere.`)
  expect replacing.contains("Saved.") and not replacing.contains("Mappings changed")

  replaced = first.press("{down}{down}gamma\r")
  expect replaced.contains(loss_words(1, "A")) and replaced.contains("A 0.01 Beta")
  expect replaced.contains("Saved.") and not replaced.contains("It replaces")

  again = second.press("alpha\r")
  expect again.contains("Saved.") and not again.contains("elsewhere")
}

test "runs that agree on a mapping are told nothing, until one changes what the other has" {
  var first = Picker.new(lettered_sheet()), second = Picker.new(lettered_sheet())
  for screen in [first.press("alpha\r"), second.press("alpha\r"), first.press("beta\r")] {
    expect screen.contains("Saved.") and not screen.contains("elsewhere")
  }

  expect second.press("gamma\r").contains(
    `Saved. Enter goes to the next unmapped name. It replaces "Beta", saved elsewhere. `
      + loss_words(1, "A")
  )
}

test "a run is told of a mapping that it lost when the table was deleted" {
  var first = Picker.new(lettered_sheet()), second = Picker.new(lettered_sheet())
  _ = second.press("{down}beta\r")
  io.remove("table.json")
  expect not first.press("alpha\r").contains("elsewhere")
  screen = second.press("{down}gamma\r")
  expect screen.contains(loss_words(1, "B")) and screen.contains("B 0.02 (unmapped)")
  expect table_file.load("table.json") == table_of([("A", "Alpha"), ("C", "Gamma")])
}
