import json
import system { FakeDisk }
import tasks
import ./samples { changing_groups_csv, france, invoice_csv, o2, sheet_for, table_of, uk }

with Fs, Disk, FileInfo, FileControl = FakeDisk.new()

fn save(edit sheet: Worksheet, mapping: (Text, Text)) {
  _ = change("table.json", edit sheet, :map(mapping.0, mapping.1))
}

test "the table starts empty, and each change is saved" {
  expect load("table.json") == Table.new()
  var sheet = sheet_for(invoice_csv)
  save(edit sheet, uk)
  expect load("table.json") == table_of([uk]) and sheet.table == table_of([uk])
}

test "a mapping is checked against those that another run has saved" {
  var first = sheet_for(invoice_csv), second = sheet_for(invoice_csv)
  save(edit first, uk)
  expect save(edit second, o2) fails Clash { .. }
  expect load("table.json") == table_of([uk]) and second.table == table_of([uk])
}

test "removing a mapping keeps those that another run has saved" {
  var first = sheet_for(invoice_csv), second = sheet_for(invoice_csv)
  save(edit first, uk)
  save(edit second, france)
  expect change("table.json", edit first, :unmap(uk.0)).effect == :removed(uk.1)
  expect load("table.json") == table_of([france]) and first.table == table_of([france])
}

test "a change that can't be saved isn't made" {
  var sheet = sheet_for(invoice_csv)
  save(edit sheet, uk)
  Fs.free_bytes = 0
  expect save(edit sheet, france) fails io.Error { reason: :full, .. }
  expect load("table.json") == table_of([uk]) and sheet.table == table_of([uk])
}

test "a file that has been damaged is left alone" {
  var sheet = sheet_for(invoice_csv)
  io.save("table.json", "half a table")
  expect save(edit sheet, uk) fails json.Error { .. }
  expect io.read_text("table.json") == "half a table"
}

test "a file that has disappeared is written again in full" {
  var sheet = sheet_for(invoice_csv)
  save(edit sheet, uk)
  io.remove("table.json")
  save(edit sheet, france)
  expect load("table.json") == table_of([uk, france])
}

test "a power cut leaves the old table or the new one, and the new one if the save succeeded" {
  var sheet = sheet_for(invoice_csv)
  save(edit sheet, uk)
  Disk.power_loss_after = each(0..15)
  save(edit sheet, france) catch _ {}
  Disk.restart(each(0..10))
  expect [sheet.table, table_of([uk, france])].has(load("table.json"))
}

test "runs that save at once lose nothing, and only one of two that clash is accepted" {
  accepted = simulate(only: [], () => tasks.map([uk, o2, france], mapping => {
    var sheet = sheet_for(invoice_csv)
    save(edit sheet, mapping) catch Clash(_) { return false }
    true
  }))

  expect accepted[0] != accepted[1] and accepted[2]
  expect load("table.json") == table_of([if accepted[0] { uk } else { o2 }, france])
}

test "runs that map the same names at once count each mapping once, and replace none" {
  effects = simulate(only: [], () => tasks.map_index(3, run => {
    var sheet = sheet_for("destination,rate\nMOBILE,1\nLIMA,2\no2,3\n", [], changing_groups_csv)
    wanted: Change = if run == 0 { :map("LIMA", "Gone") } else { :map_same_names }
    change("table.json", edit sheet, wanted).effect
  }))

  // LIMA is counted only if one of them came before the run that maps it by hand.
  counts = effects.filter_map(effect => if effect is :same_names_mapped(tally) {
    tally.count
  } else {
    none
  })

  expect counts.sorted() == [0, 1] or counts.sorted() == [0, 2]
  expect load("table.json") == table_of([("MOBILE", "Mobile"), ("LIMA", "Gone")])
}

test "a power cut leaves all the same names mapped, or none" {
  var sheet = sheet_for("destination,rate\nMOBILE,1\nLIMA,2\n", [], changing_groups_csv)
  Disk.power_loss_after = each(0..15)
  _ = change("table.json", edit sheet, :map_same_names) catch _ {}
  Disk.restart(each(0..10))
  expect [sheet.table, table_of([("MOBILE", "Mobile"), ("LIMA", "Lima")])].has(load("table.json"))
}

test "whichever step of a save fails, no other mapping is lost, and it can be tried again" {
  var sheet = sheet_for(invoice_csv)
  save(edit sheet, uk)
  Fs.failing_changes = [each(0..15)]
  is_saved = {
    save(edit sheet, france)
    true
  } catch io.Error(_) {
    false
  }

  expect sheet.table == if is_saved { table_of([uk, france]) } else { table_of([uk]) }

  // The last step syncs the folder. If that fails, the new file is already in place.
  expect [sheet.table, table_of([uk, france])].has(load("table.json"))

  Fs.failing_changes = []
  save(edit sheet, france)
  expect load("table.json") == table_of([uk, france])
}

test "a change waits five seconds for its turn, and no longer" {
  (held_for, is_expected) = each((4900ms, true), (5100ms, false))
  var sheet = sheet_for(invoice_csv)
  (is_saved, _) = tasks.all(
    () => {
      _ = tasks.sleep(1ms)
      save(edit sheet, france) catch io.Error { reason: :busy, .. } { return false }
      true
    },
    () => io.update("table.json", _ => {
      _ = tasks.sleep(held_for)
      mapping_table.encode(table_of([uk])).into_bytes()
    }),
  )

  expect is_saved == is_expected
  expect load("table.json") == if is_saved { table_of([uk, france]) } else { table_of([uk]) }
}
