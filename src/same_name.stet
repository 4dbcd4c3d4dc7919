// Finds the group that has the same name as a destination.
import text_search
import unicode
import ./groups { Groups }

// Two names are the same if these are equal.
type Words = List<Text>

// It splits before it folds, since folding turns other dashes into hyphens.
fn words_of(name: Str) -> Words {
  unicode.words(name.replace("-", " ")).map(word => text_search.fold(word))
}

// Returns the group of each name that has one, in the order of the names. Where several groups are
// the same as a name, only one that's spelt exactly like it will do.
pub fn find_groups(names: [Text], groups: Groups) -> Map<Text, Text> {
  by_words = groups.keys().group_by(group => words_of(group))
  var found = Map<Text, Text>()
  for name in names {
    if groups.has(name) {
      found[name] = name
    } else if by_words.get(words_of(name)) is some([only]) {
      found[name] = only
    }
  }

  found
}
