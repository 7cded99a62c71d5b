// Declares which texts are the same word, and picks one way to write each.

import json
import unicode
import ./decimal

// `standards` has an entry for each alias. Its key is the folded alias, and its value is the first
// spelling of the alias's group, as that was declared.
pub type Spelling { folding: Folding, standards: Map<Text, Text> }

// The differences that are ignored by rule, and not by a list of aliases.
type Folding { ignores_case: Bool = false, ignores_trailing_zeros: Bool = false }

// A spelling is in two groups of aliases, whose first spellings are `first` and `second`. Joining
// the groups would make two things equal that the user listed apart, such as USD and CAD by "$".
pub data AmbiguousAlias { alias: Text, first: Text, second: Text }

pub AmbiguousAlias is Shown {
  fn text(self) -> Text {
    "the alias {json.quote(@alias)} is in the groups of both {json.quote(@first)} and {json.quote(@second)}"
  }
}

// Every difference matters.
pub fn Spelling.exact() -> Spelling { Spelling { folding: Folding {}, standards: Map() } }

// Each list in `aliases` is a group of spellings that mean the same, and its first is the one that
// a canonical document uses. `ignore_trailing_zeros` is for a decimal that's written as text, such
// as "19.90". Whatever is ignored is ignored in the aliases too.
pub fn Spelling.new(
  ignore_case: Bool = false,
  aliases: [List<Text>] = [],
  ignore_trailing_zeros: Bool = false,
) -> Spelling fails AmbiguousAlias {
  folding = Folding { ignores_case: ignore_case, ignores_trailing_zeros: ignore_trailing_zeros }
  var standards = Map<Text, Text>()
  for group in aliases {
    standard = group.first() else continue
    for alias in group {
      if standards.get(folding.fold(alias)) is some(earlier) {
        fail AmbiguousAlias { alias, first: earlier, second: standard }
      }
    }

    for alias in group { standards[folding.fold(alias)] = standard }
  }

  Spelling { folding, standards }
}

// Returns the one way that a canonical document writes `text`.
pub fn Spelling.standard(self, text: Str) -> Text {
  folded = @folding.fold(text)
  if @standards.get(folded) is some(standard) { standard } else { folded }
}

fn Folding.fold(self, text: Str) -> Text {
  cased: Text = if @ignores_case { unicode.fold_simple(text) } else { text }
  if @ignores_trailing_zeros { decimal.without_trailing_zeros(cased) } else { cased }
}
