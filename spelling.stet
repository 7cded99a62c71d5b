// Declares which texts are the same word, and picks one of them as its standard text.

import fnv
import json
import unicode
import ./decimal

// `standards` has an entry for each alias. Its key is the folded alias, and its value is the first
// spelling of the alias's group, as that was declared.
pub type Spelling { folding: Folding, standards: Map<Text, Text> }
  // A group's first spelling is in that group.
  claim every _, standard in @standards {
    look_up(@standards.entry_list(), @folding.folded(standard)) == standard
  }

// The differences that are ignored by rule, and not by a list of aliases.
type Folding { ignores_case: Bool = false, ignores_trailing_zeros: Bool = false }

// A spelling is in two groups of aliases, whose first spellings are `first` and `second`. Joining
// the groups would make two things equal that the user listed apart, such as USD and CAD by "$".
pub data AmbiguousAlias { alias: Text, first: Text, second: Text }

pub AmbiguousAlias is Shown {
  fn text(self) -> Text {
    "the alias {json.quote(@alias)} is in the groups of both {json.quote(@first)} and {json.quote(@second)}"
  }
}

// Every difference matters.
pub fn Spelling.exact() -> Spelling {
  claim every a: Text, b: Text { result.is_same_word(a, b) == (a == b) }

  Spelling { folding: Folding {}, standards: Map() }
}

// Each list in `aliases` is a group of spellings that mean the same, and its first is the one that
// a canonical document uses. `ignore_trailing_zeros` is for a decimal that's written as text, such
// as "19.90". Whatever is ignored is ignored in the aliases too.
pub fn Spelling.new(
  ignore_case: Bool = false,
  aliases: [List<Text>] = [],
  ignore_trailing_zeros: Bool = false,
) -> Spelling fails AmbiguousAlias {
  spec rules = Folding { ignores_case: ignore_case, ignores_trailing_zeros: ignore_trailing_zeros }

  claim succeeds == rules.keeps_apart(aliases)
  claim if succeeds {
    every a: Text, b: Text {
      result.is_same_word(a, b)
        == (rules.folded(a) == rules.folded(b) or any group in aliases {
          rules.has(group, rules.folded(a)) and rules.has(group, rules.folded(b))
        })
    }
  }

  claim if succeeds {
    every group in aliases { group.is_empty() or result.is_standard(group[0]) }
  }

  folding = Folding { ignores_case: ignore_case, ignores_trailing_zeros: ignore_trailing_zeros }
  var standards = Map<Text, Text>()
  for done, group in aliases {
    invariant folding.keeps_apart(aliases[..done])
      and folding.is_table_of(aliases[..done], standards)

    standard = group.first() else continue
    for at, alias in group {
      invariant every i in 0..at {
        look_up(standards.entry_list(), folding.folded(group[i])) is none
      }

      if standards.get(folding.fold(alias)) is some(earlier) {
        fail AmbiguousAlias { alias, first: earlier, second: standard }
      }
    }

    spec earlier = standards
    for at, alias in group {
      invariant every key, first in earlier { standards.get(key) == first }
      invariant every key, first in standards {
        earlier.get(key) == first or (first == standard and folding.has(group, key))
      }

      invariant every i in 0..at {
        look_up(standards.entry_list(), folding.folded(group[i])) == standard
      }

      standards[folding.fold(alias)] = standard
    }
  }

  Spelling { folding, standards }
}

// Returns the one way that a canonical document writes `text`.
pub fn Spelling.standard(self, text: Str) -> Text {
  claim @is_standard(result) and @is_same_word(text, result)

  @standard_text(text).into_text()
}

// True if the two have the same rules, and the same aliases in the same order.
internal fn Spelling.is_alike(self, other: Spelling) -> Bool {
  claim result == identical(@shape(), other.shape())

  if @folding != other.folding or @standards.size != other.standards.size { return false }
  for at in 0..@standards.size {
    if @standards.key_at(at) != other.standards.key_at(at) { return false }
    if @standards.value_at(at) != other.standards.value_at(at) { return false }
  }

  true
}

internal fn Spelling.hash(self) -> u64 {
  var hash = fnv.hash_64("{@folding.ignores_case} {@folding.ignores_trailing_zeros}")
  for alias, _ in @standards { hash = fnv.hash_64(alias, hash) }
  hash
}

// A text in its standard spelling. A group's first spelling can be far longer than any document, so
// it's borrowed until there's known to be room for a copy.
internal type StandardText = borrowed(Str) | folded(Text)

internal fn StandardText.text(self) -> Str {
  match self {
    :borrowed(text) => text
    :folded(text) => text
  }
}

internal fn StandardText.into_text(take self) -> Text {
  match take self {
    :borrowed(text) => text
    :folded(text) => text
  }
}

internal fn Spelling.standard_text(self, text: Str) -> StandardText {
  claim result.text() == @shape().rewritten(text)
  claim @is_standard(result.text()) and @is_same_word(text, result.text())

  folded = @folding.fold(text)
  if @standards.get(folded) is some(standard) { :borrowed(standard) } else { :folded(folded) }
}

fn Folding.fold(self, text: Str) -> Text {
  claim result == @folded(text) and @folded(result) == result

  cased: Text = if @ignores_case { unicode.fold_simple(text) } else { text }
  proof digits_have_no_case(decimal.trimmed(cased))
  if @ignores_trailing_zeros { decimal.without_trailing_zeros(cased) } else { cased }
}

spec fn Folding.folded(self, text: [u8]) -> [u8] {
  cased = if @ignores_case { unicode.folded(text) } else { text }
  if @ignores_trailing_zeros { decimal.trimmed(cased) } else { cased }
}

// This is a Map's `get`, for a key that only a proof has.
spec fn look_up(standards: [MapEntry<Text, Text>], wanted: [u8]) -> Text? {
  opaque

  claim (result is none) == every entry in standards { entry.key != wanted }
  claim result is none or any entry in standards { entry.key == wanted and result == entry.value }

  standards.first_where(entry => entry.key == wanted)?.value
}

// All that a Spelling means, as a Shape is of a Schema. It has a list in place of the Map, since no
// proof about running code can take two Maps to be identical.
internal spec type SpellingShape { folding: Folding, standards: List<MapEntry<Text, Text>> }
  claim every entry in @standards { @group_of(entry.value) == entry.value }

internal spec fn Spelling.shape(self) -> SpellingShape {
  SpellingShape { folding: @folding, standards: @standards.entry_list() }
}

pub spec fn Spelling.is_same_word(self, a: [u8], b: [u8]) -> Bool { @shape().is_same_word(a, b) }

pub spec fn Spelling.is_standard(self, text: [u8]) -> Bool { @shape().is_standard(text) }

// The first spelling of the group that `text` is in, if it's in one.
spec fn SpellingShape.group_of(self, text: [u8]) -> Text? {
  look_up(@standards, @folding.folded(text))
}

// Two texts are the same word if they fold alike, or are in one group of aliases.
internal spec fn SpellingShape.is_same_word(self, a: [u8], b: [u8]) -> Bool {
  @folding.folded(a) == @folding.folded(b)
    or (@group_of(a) is not none and @group_of(a) == @group_of(b))
}

internal spec fn SpellingShape.is_standard(self, text: [u8]) -> Bool {
  if @group_of(text) is some(standard) { text == standard } else { text == @folding.folded(text) }
}

// The first spelling of the text's group, or else the text as it's folded.
internal spec fn SpellingShape.rewritten(self, text: [u8]) -> [u8] {
  if @group_of(text) is some(standard) { standard.bytes } else { @folding.folded(text) }
}

proof fn digits_have_no_case(text: [u8]) {
  claim if every byte in text { byte <= '9' } { unicode.folded(text) == text }
}

spec fn Folding.has(self, group: [Text], key: [u8]) -> Bool {
  any alias in group { @folded(alias) == key }
}

// No two groups share a spelling.
spec fn Folding.keeps_apart(self, groups: [List<Text>]) -> Bool {
  every j in 0..groups.size {
    every i in 0..j {
      every alias in groups[j] { not @has(groups[i], @folded(alias)) }
    }
  }
}

spec fn Folding.is_table_of(self, groups: [List<Text>], standards: Map<Text, Text>) -> Bool {
  (every group in groups {
    every alias in group {
      look_up(standards.entry_list(), @folded(alias)) == group.first()
    }
  })
    and every key, _ in standards {
      any group in groups { @has(group, key) }
    }
}
