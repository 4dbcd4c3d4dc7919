// Finds groups by parts of their names.
import text_search
import unicode
import extra/fuzzy
import ./same_name { Words, is_same, words_of }

pub type Search {
  pub readonly names: Frozen<List<Text>>,
  folded: Frozen<List<Text>>,  // each name, with one spelling for letters that are alike
  words: Frozen<List<Words>>,  // each name, as Ctrl-N compares it
  pub readonly typed: Text = "",
  matches: Frozen<List<Size>> = Frozen.of([]),  // positions in `names`, with the best first
  pub readonly selected: Size = 0,
}
  claim @words.size == @names.size
  claim every at, name in @names.value { @words.value[at] == words_of(name) }

pub fn Search.new(take names: List<Text>) -> Search {
  Search {
    folded: Frozen.of(names.map(name => text_search.fold(name))),
    words: Frozen.of(names.map(name => words_of(name))),
    names: Frozen.of(names),
  }
}

// Returns the positions of the names that have the typed letters, with the best first.
fn find_letters(names: [Text], typed: Str) -> List<Size> {
  // A capital would make the query match by case, and partners' names are often in capitals.
  fuzzy.query(unicode.lower(typed)).best_match_indexes(names, names.size)
}

// Returns the names that have what's typed as parts. Those that are all of it, once both are
// folded, come first. Apart from that, the matches as it's written come before those as it's
// folded.
fn Search.find_parts(self, typed: Str) -> List<Size> {
  // Each way finds some that the other misses: only one takes й for и, and only the other ß for ss.
  var found = Set.of(find_letters(@names.value, typed))
  folded = text_search.fold(unicode.trim(typed))

  // Marks that can't be seen fold to nothing, which would fit every name.
  if not folded.is_blank() { found.extend(find_letters(@folded.value, folded)) }

  // The query takes words in any order, so "Zone 2 Band 1" fits "Zone 1 Band 2" as well as itself.
  var parts = found.keys()
  parts.sort_by_int(at => if @folded.value[at] == folded { 0 } else { 1 })
  parts
}

// Returns the names that are the same as this one by Ctrl-N's rule, with its exact spelling first.
fn Search.find_same(self, name: Str) -> List<Size> {
  claim every group in @names.value {
    if is_same(group, name) {
      result.first() is some(first)
        and first < @names.size
        and is_same(@names.value[first], name)
        and (group != name or @names.value[first] == name)
    }
  }

  words = words_of(name)
  var exact = List<Size>(), others = List<Size>()
  for at, group in @names.value {
    if group == name { exact.push(at) } else if @words.value[at] == words { others.push(at) }
  }

  exact + others
}

// Nothing matches until something is typed, so that a stray Enter can't pick a group. A space by
// itself matches them all.
pub fn Search.set_typed(edit self, typed: Str) {
  // If any group is the same as the typed name, one of those is chosen: its exact spelling, if
  // there is one. So it's the group that Ctrl-N would take.
  claim every group in @names.value {
    name = unicode.trim(typed)
    if not typed.is_empty() and is_same(group, name) {
      @choice() is some(chosen) and is_same(chosen, name) and (group != name or chosen == name)
    }
  }

  var matches = List<Size>()
  if not typed.is_empty() {
    matches = @find_same(unicode.trim(typed))
    same = Set.of(matches)
    matches.append(@find_parts(typed).filter(at => not same.has(at)))
  }

  @matches = Frozen.of(matches)
  @typed = typed
  @selected = 0
}

pub fn Search.is_active(self) -> Bool { not @typed.is_empty() }

pub fn Search.match_count(self) -> Size { @matches.size }

pub fn Search.match_at(self, row: Size) -> Str { @names.value[@matches.value[row]] }

pub fn Search.select(edit self, row: Size) { @selected = row }

pub fn Search.choice(self) -> Str? {
  if @selected < @match_count() { @match_at(@selected) } else { none }
}
