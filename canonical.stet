// Rewrites JSON documents into one standard form, so that two that mean the same get the same key.

pub module

must only panic explicitly

import json
import ./defaults
import ./document as documents { usual_depth, usual_size }
import ./form
import ./meaning
import ./normal
import ./reading
import ./schema as schemas
import ./size
import ./spelling
import ./value

pub type Schema = schemas.Schema
pub type Spelling = spelling.Spelling
pub type AmbiguousAlias = spelling.AmbiguousAlias
pub type RepeatedField = schemas.RepeatedField
pub type BadDefault = defaults.BadDefault
pub type Conflict = normal.Conflict

// A document in its standard form. `key` is that document as compact JSON, and is the same for two
// documents exactly when their schema says that they mean the same.
pub data Canonical { document: json.Tree, key: Text }

// How many lists and objects may be inside one another, up to 10,000.
pub type Depth = reading.Depth

// How many bytes a document may have, as text and once it's rewritten, up to 1 GiB.
pub type SizeLimit = documents.SizeLimit

// Returns the standard form of the JSON text `source`. Pass the original text wherever there is
// one, since parsing it and writing it again can make two documents the same.
//
// It fails with a Conflict if two names in one object mean the same and their values don't, unless
// both hold a default. It fails with a json.Error if `source` isn't JSON, has half a surrogate pair
// or is nested deeper than `max_depth`, if its key would be deeper than that, or if its size or its
// rewritten size is over `max_size`. The rewritten size is the size that the key would have if no
// repeats or defaults were dropped.
pub fn normalize(
  schema: Schema,
  source: [u8],
  max_depth: Depth = usual_depth,
  max_size: SizeLimit = usual_size,
) -> Canonical fails json.Error | Conflict {
  spec shape = schema.shape()

  claim if source.size > max_size { fails json.Error(error) and error.cause is :too_large }
  claim if source.size <= max_size and reading.parse(source, max_depth) returns document {
    if size.rewritten(shape, document) > max_size {
      (fails json.Error(error) and error.cause is :too_large)
        or (fails Conflict(conflict)
          and meaning.has_conflict(shape, document)
          and meaning.is_conflict_at(
            shape, document, conflict.path, conflict.first, conflict.second,
          ))
    } else if meaning.has_conflict(shape, document) {
      fails Conflict(conflict)
        and meaning.is_conflict_at(shape, document, conflict.path, conflict.first, conflict.second)
    } else {
      any keyed: value.Value {
        form.is_canonical(shape, keyed)
          and meaning.means_same(shape, document, keyed)
          and if not keyed.is_within(max_depth) {
            fails json.Error(error) and error.cause is :too_deep
          } else if keyed.json_text().size > json.max_size {
            fails json.Error(error) and error.cause is :too_large
          } else {
            succeeds
              and result.key == keyed.json_text()
              and result.document == keyed.tree()
              and keyed.is_held_by(result.document)
          }
      }
    }
  }

  // The harm would be a document that grows without bound as it's rewritten.
  claim if succeeds { result.key.size <= max_size }
  claim if succeeds and reading.parse(source, max_depth) returns document {
    size.rewritten(shape, document) <= max_size
  }

  claim if succeeds { result.key == result.document.json_text() }
  claim if reading.parse(source, max_depth) fails _ { fails json.Error(_) }

  standard = documents.standard_form(schema.top(), source, max_depth, max_size)

  // std's parser stops one byte short of the largest limit, so a key of just that size couldn't be
  // normalized again.
  key = standard.json()
  if key.size > json.max_size {
    fail documents.too_large(
      "its key would be over the {json.max_size} bytes that can be read back"
    )
  }

  tree = standard.tree()
  proof form.has_distinct_names(shape, standard)
  proof value.tree_is_written_alike(standard, tree)
  Canonical { document: tree, key }
}
