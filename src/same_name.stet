// Finds the group that has the same name as a destination.
import text_search
import unicode
import ./groups { Groups }

// Two names are the same if these are equal.
pub type Words = List<Text>

// It splits before it folds, since folding turns other dashes into hyphens.
pub fn words_of(name: Str) -> Words {
  unicode.words(name.replace("-", " ")).map(word => text_search.fold(word))
}

pub spec fn is_same(a: Str, b: Str) -> Bool { words_of(a) == words_of(b) }

// Where several groups are the same as a name, only one that's spelt exactly like it will do.
pub spec fn is_group_for(name: Str, group: Str, groups: Groups) -> Bool {
  groups.has(group)
    and is_same(name, group)
    and (group == name or every other, _ in groups {
      if is_same(name, other) { other == group }
    })
}

spec fn is_only_group(group: Str, words: Words, groups: Groups) -> Bool {
  groups.has(group) and every other, _ in groups { (words_of(other) == words) == (other == group) }
}

// Returns the group that has each list of words, or none where several have it.
fn groups_by_words(groups: Groups) -> Map<Words, Text?> {
  claim every words: Words, group: Text {
    (result.get(words) is some(some(only)) and only == group) == is_only_group(group, words, groups)
  }

  var found = Map<Words, Text?>()
  for group, _ in groups {
    invariant every done, _ in groups {
      _rest.has(done)
        or (found.get(words_of(done)) is some(known) and (known is none or known == done))
    }

    invariant every words, known in found {
      if known is some(only) {
        groups.has(only) and not _rest.has(only) and words_of(only) == words
      } else {
        any a, _ in groups {
          any b, _ in groups { a != b and words_of(a) == words and words_of(b) == words }
        }
      }
    }

    words = words_of(group)
    found[words] = if found.has(words) { none } else { some(group) }
  }

  found
}

// Returns the group of each name that has one, in the order of the names.
pub fn find_groups(names: [Text], groups: Groups) -> Map<Text, Text> {
  claim every name: Text, group: Text {
    (result.get(name) == group) == (names.has(name) and is_group_for(name, group, groups))
  }

  by_words = groups_by_words(groups)
  var found = Map<Text, Text>()
  for at, name in names {
    invariant every done: Text, group: Text {
      (found.get(done) == group) == (names[..at].has(done) and is_group_for(done, group, groups))
    }

    if groups.has(name) {
      found[name] = name
    } else if by_words.get(words_of(name)) is some(some(only)) {
      found[name] = only
    }
  }

  found
}
