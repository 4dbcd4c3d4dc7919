fn searching(typed: Str) -> Search {
  var search = Search.new(["United Kingdom Mobile O2", "United Kingdom Mobile", "Perú Lima"])
  search.set_typed(typed)
  search
}

test "parts of a name match in any order, whatever their case and accents" {
  expect searching(each("o2 king", "UK MOB O2", "uko2")).choice() == "United Kingdom Mobile O2"
  expect searching("PERU").choice() == "Perú Lima"
}

test "a whole name comes before a longer one that has it" {
  expect searching("United Kingdom Mobile").choice() == "United Kingdom Mobile"
}

test "nothing is chosen until something that matches is typed" {
  expect searching(each("", "xyz")).choice() is none
  expect searching(" ").match_count() == 3
}

test "typing goes back to the best match" {
  var search = searching("uk")
  search.select(1)
  expect search.choice() == "United Kingdom Mobile O2"
  search.set_typed("ukm")
  expect search.choice() == "United Kingdom Mobile"
}

test "a whole name comes before one that has its words in another order" {
  var search = Search.new(["Zone 1 Band 2", "Zone 2 Band 1"])
  search.set_typed("Zone 2 Band 1")
  expect search.choice() == "Zone 2 Band 1"
}
