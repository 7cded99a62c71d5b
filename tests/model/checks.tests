// Each check draws documents for a schema, and expects the package to treat them as the model does.
// It returns which case it met, for coverage.tests to count.

import canonical { Conflict, Schema }
import json
import random { Rng }
import ./drawing { draw_doc, near_copy }
import ./model {
  Declared, Doc, conflicts, depth_of, from_tree, is_same, rewritten, without_one_default,
}

pub fn run_every_check(edit rng: Rng, declared: Declared) {
  _ = compare_a_pair(edit rng, declared)
  _ = try_the_limit(edit rng, declared)
  _ = try_the_depth(edit rng, declared)
}

// Returns the document's key, or none if it has a conflict.
fn checked_key(declared: Declared, doc: Doc) -> Text? {
  schema = declared.schema()
  result = canonical.normalize(schema, doc.json()) catch Conflict(conflict) {
    expect conflicts(declared, doc, "").has(conflict)
    return none
  }

  expect conflicts(declared, doc, "").is_empty()
  expect result.key == result.document.json()
  expect is_same(declared, doc, from_tree(result.document))
  expect canonical.normalize(schema, result.key) == result
  expect without_one_default(declared, from_tree(result.document)).is_empty()
  for smaller in without_one_default(declared, doc) {
    expect canonical.normalize(schema, smaller.json()) == result
  }

  result.key
}

pub type Outcome = conflict | same_text | same_meaning | different

pub fn compare_a_pair(edit rng: Rng, declared: Declared) -> Outcome {
  a = draw_doc(edit rng, declared)
  b = near_copy(edit rng, declared, a)
  (some(a_key), some(b_key)) =
    (checked_key(declared, a), checked_key(declared, b)) else return :conflict
  expect (a_key == b_key) == is_same(declared, a, b)
  if a == b { :same_text } else if a_key == b_key { :same_meaning } else { :different }
}

// Returns the document's key, or the message that it fails with.
fn answer(schema: Schema, source: Str, max_size: Int) -> Text {
  canonical.normalize(schema, source, max_size: max_size).key catch failure { "{failure}" }
}

pub type Larger = text | rewritten

// Tries a document at the least limit that it's within and at one byte less, and returns which of
// its two sizes set that limit.
pub fn try_the_limit(edit rng: Rng, declared: Declared) -> Larger {
  doc = near_copy(edit rng, declared, draw_doc(edit rng, declared))
  schema = declared.schema()
  source = json.parse_with(doc.json(), json.Options { allow_duplicates: true }).root().json()
  least = max(source.size, rewritten(declared, doc).size)
  larger: Larger = if least == source.size { :text } else { :rewritten }

  unlimited = answer(schema, source, 1 << 30)
  expect answer(schema, source, least) == unlimited

  refused = answer(schema, source, least - 1)
  what = if larger is :text { "text" } else { "rewritten size" }
  refusal = "is too large: its {what} is over the limit of {least - 1} bytes"
  found = conflicts(declared, doc, "")
  expect refused == refusal or found.any(conflict => refused == "{conflict}")
  if found.is_empty() { expect answer(schema, unlimited, least) == unlimited }
  larger
}

// Tries a document at the least depth that it and its key are within, and at one level less.
// Returns true if its key is the deeper.
pub fn try_the_depth(edit rng: Rng, declared: Declared) -> Bool {
  doc = near_copy(edit rng, declared, draw_doc(edit rng, declared))
  if not conflicts(declared, doc, "").is_empty() { return false }
  schema = declared.schema()
  unlimited = canonical.normalize(schema, doc.json())
  least = max(depth_of(doc), depth_of(from_tree(unlimited.document)))

  expect canonical.normalize(schema, doc.json(), least) == unlimited
  expect canonical.normalize(schema, unlimited.key, least) == unlimited
  if least > 0 {
    expect canonical.normalize(schema, doc.json(), least - 1) fails json.Error {
      cause: :too_deep,
      ..,
    }
  }

  least > depth_of(doc)
}
