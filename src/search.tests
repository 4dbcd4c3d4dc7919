import ./groups { Groups }

fn searching(typed: Str) -> Search {
  var search = Search.new(["United Kingdom Mobile O2", "United Kingdom Mobile", "Perú Lima"])
  search.set_typed(typed)
  search
}

test "parts of a name match in any order, whatever their case and accents" {
  expect searching(each("o2 king", "UK MOB O2", "uko2")).choice() == "United Kingdom Mobile O2"
  expect searching("PERU").choice() == "Perú Lima"
}

test "a whole name comes before a longer one that has it" {
  expect searching("United Kingdom Mobile").choice() == "United Kingdom Mobile"
}

test "nothing is chosen until something that matches is typed" {
  expect searching(each("", "xyz")).choice() is none
  expect searching(" ").match_count() == 3
}

test "typing goes back to the best match" {
  var search = searching("uk")
  search.select(1)
  expect search.choice() == "United Kingdom Mobile O2"
  search.set_typed("ukm")
  expect search.choice() == "United Kingdom Mobile"
}

test "a whole name comes before one that has its words in another order" {
  var search = Search.new(["Zone 1 Band 2", "Zone 2 Band 1"])
  search.set_typed("Zone 2 Band 1")
  expect search.choice() == "Zone 2 Band 1"
}

fn listed(names: [Text], typed: Str) -> List<Text> {
  var search = Search.new(copy names)
  search.set_typed(typed)
  List.filled_by(search.match_count(), row => copy search.match_at(row))
}

test "letters and apostrophes that Ctrl-N treats alike match in parts of names" {
  names: List<Text> = [
    "Gießen",
    "Giessen Mobile",
    "Færøerne",
    "Côte d’Ivoire",
    "Cote d'Ivoire Mobile",
    "Perú Lima",
  ]
  expect listed(names, "giess") == ["Giessen Mobile", "Gießen"]
  expect listed(names, "gieß") == ["Gießen", "Giessen Mobile"]
  expect listed(names, "faero") == ["Færøerne"]
  expect listed(names, "d'iv") == ["Cote d'Ivoire Mobile", "Côte d’Ivoire"]
  expect listed(names, "d’iv") == ["Côte d’Ivoire", "Cote d'Ivoire Mobile"]
}

test "a mark that can't be seen doesn't find every name" {
  expect listed(["Lima"], each("\u{200e}", "\u{ad} ")).is_empty()
}

test "the exact spelling comes first, then the same name, and then a longer one" {
  expect listed(["Peru - Lima Mobile", "Perú Lima", "PERU - LIMA"], "PERU - LIMA")
    == ["PERU - LIMA", "Perú Lima", "Peru - Lima Mobile"]
}

// There are few words, so that names often have the same ones.
table Word | text: Str {
  one      | "1"
  two      | "2"
  twelve   | "12"
  zone     | "Zone"
  capitals | "ZONE"
  accented | "Zoné"
  slashed  | "A/Zone"
}

type DrawnName = List<Word> where 1 <= it.size <= 3

fn plainly(name: Str) -> Text { name.lower_ascii().replace("é", "e") }

test "typing a group's whole name chooses it, whatever other groups there are" (
  drawn: List<DrawnName>,
) {
  names = Set.of(drawn.map(words => words.map(word => word.text).join(" "))).keys()
  var search = Search.new(names)
  for name in names {
    for typed in [name, " {name} "] {
      search.set_typed(typed)
      expect search.choice() == name
    }

    // Without its capitals and accents, it may fit several.
    search.set_typed(plainly(name))
    expect search.choice() is some(chosen) and plainly(chosen) == plainly(name)
  }
}

test "a group can be found by its whole name, whatever its characters" (cell: Text) {
  name = unicode.trim(cell)
  if name.is_empty() { return }
  var search = Search.new(["Other", name])
  search.set_typed(name)
  expect search.choice() == name
}

// Each piece of a name can be written in two ways, which Ctrl-N treats alike.
table Piece  | plain: Str | fancy: Str {
  sharp_s    | "ss"       | "ß"
  ash        | "AE"       | "æ"
  ligature   | "oe"       | "Œ"
  eth        | "d"        | "ð"
  accent     | "e"        | "E\u{301}"
  apostrophe | "'"        | "’"
  dash       | " "        | " - "
  space      | "-"        | "\u{a0}"
}

type Pieces = List<(Piece, Bool)> where 1 <= it.size <= 4

fn spelt(pieces: [(Piece, Bool)], is_reversed: Bool = false) -> Text {
  pieces
    .map(((piece, is_fancy)) => if is_fancy != is_reversed { piece.fancy } else { piece.plain })
    .join("")
}

fn names_of(drawn: [Pieces]) -> List<Text> {
  Set.of(drawn.map(pieces => copy unicode.trim(spelt(pieces))))
    .keys()
    .filter(name => not name.is_empty())
}

test "the groups that are the same as what's typed come first, led by the one that Ctrl-N takes" (
  drawn: List<Pieces>,
) {
  names = names_of(drawn)
  groups: Groups = Map.of(names, group => (group, []))
  for pieces in drawn {
    typed = spelt(pieces, is_reversed: true)
    name = unicode.trim(typed)
    found = listed(names, typed)
    same =
      names.filter(group => same_name.find_groups([name], Map.of_pairs([(group, [])])).has(name))
    expect found.first_items(same.size).sorted() == same.sorted()
    if same_name.find_groups([name], groups).get(name) is some(group) { expect found[0] == group }
  }
}

test "a part of a name finds it, however its letters are written" (drawn: List<Pieces>) {
  names = names_of(drawn)
  for pieces in drawn {
    for part in pieces.split_where(((piece, _)) => piece is :dash | :space) {
      if part.is_empty() { continue }
      expect listed(names, spelt(part, is_reversed: true)).has(unicode.trim(spelt(pieces)))
    }
  }
}

test "all that fits as it's written is found once, and keeps its order after the whole names" (
  drawn: List<Pieces>,
  pieces: Pieces,
) {
  (names, typed) = (names_of(drawn), spelt(pieces))
  found = listed(names, typed)
  fits =
    fuzzy.query(unicode.lower(typed)).best_match_indexes(names, names.size).map(at => names[at])
  expect Set.of(found).size == found.size and fits.all(name => found.has(name))

  whole: Groups = Map.of_pairs([(unicode.trim(typed), [])])
  longer = fits.filter(name => same_name.find_groups([name], whole).is_empty())
  expect found.filter(name => longer.has(name)) == longer
}
