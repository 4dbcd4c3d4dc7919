// Finds groups by parts of their names.
import text_search
import unicode
import extra/fuzzy

pub type Search {
  pub readonly names: Frozen<List<Text>>,
  pub readonly typed: Text = "",
  matches: Frozen<List<Size>> = Frozen.of([]),  // positions in `names`, with the best first
  pub readonly selected: Size = 0,
}

pub fn Search.new(take names: List<Text>) -> Search { Search { names: Frozen.of(names) } }

// Nothing matches until something is typed, so that a stray Enter can't pick a group. A space by
// itself matches them all.
pub fn Search.set_typed(edit self, typed: Str) {
  // A capital would make the query match by case, and partners' names are often in capitals.
  query = fuzzy.query(unicode.lower(typed))
  limit = if typed.is_empty() { 0 } else { @names.size }
  var matches = query.best_match_indexes(@names.value, limit)

  // The query takes words in any order, so "Zone 2 Band 1" fits "Zone 1 Band 2" as well as itself.
  // A name that's typed in full goes first, and then any that differ only in case or accents.
  whole = unicode.trim(typed)
  folded = text_search.fold(whole)
  matches.sort_by_int(at => {
    name = @names.value[at]
    if name == whole { 0 } else if text_search.fold(name) == folded { 1 } else { 2 }
  })

  @matches = Frozen.of(matches)
  @typed = typed
  @selected = 0
}

pub fn Search.is_active(self) -> Bool { not @typed.is_empty() }

pub fn Search.match_count(self) -> Size { @matches.size }

pub fn Search.match_at(self, row: Size) -> Str { @names.value[@matches.value[row]] }

pub fn Search.select(edit self, row: Size) { @selected = row }

pub fn Search.choice(self) -> Str? {
  if @selected < @match_count() { @match_at(@selected) } else { none }
}
