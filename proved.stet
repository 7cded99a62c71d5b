// The laws that hold of whole calls, and of every schema.

import json
import ./canonical { Depth, Schema, SizeLimit }
import ./declared
import ./form
import ./meaning { means_same }
import ./normal
import ./reading
import ./size
import ./syntax
import ./value as values { Value }

// Two documents get the same key exactly when the declared equivalences make them equal. Each has
// its own limit on size, since a limit must never change a key.
pub fn keys_match_by_meaning(
  schema: Schema,
  a: [u8],
  b: [u8],
  depth: Depth,
  a_limit: SizeLimit,
  b_limit: SizeLimit,
) -> ProofOnly<Bool> {
  claim if succeeds { result }

  x = reading.parse(a, depth)
  y = reading.parse(b, depth)
  prove every p: Value {
    every q: Value {
      if form.is_canonical(schema, p)
          and means_same(schema, x, p)
          and form.is_canonical(schema, q)
          and means_same(schema, y, q) {
        (p.json_text() == q.json_text()) == means_same(schema, x, y)
      }
    }
  } by {
    form.standard_forms_compare_alike(schema, x, y, p, q)
    values.text_tells_values_apart(p, q)
  }

  first = canonical.normalize(schema, a, depth, a_limit)
  second = canonical.normalize(schema, b, depth, b_limit)
  proof_only((first.key == second.key) == means_same(schema, x, y))
}

// Normalizing twice changes nothing more. The key and the document's text are both accepted under
// the same limits, and give the same key and document again.
pub fn normalizing_twice_changes_nothing(
  schema: Schema,
  source: [u8],
  depth: Depth,
  limit: SizeLimit,
) -> Bool {
  claim succeeds and result

  original = reading.parse(source, depth) catch _ { return true }
  once = canonical.normalize(schema, source, depth, limit) catch _ { return true }
  standard = normal.normalize(schema, original, limit)
  prove every keyed: Value {
    if form.is_canonical(schema, keyed)
        and (means_same(schema, original, keyed) or means_same(schema, standard, keyed)) {
      keyed == standard
    }
  } by {
    form.standard_forms_compare_alike(schema, original, original, keyed, standard)
  }

  proof values.text_reads_back(standard)
  proof form.is_no_deeper(schema, original, standard, depth)
  proof form.has_no_conflict(schema, standard)
  proof size.standard_form_keeps_its_size(schema, standard)

  again = reading.parse(once.key, depth)
  prove again == standard
  text = once.document.json()
  prove text == once.key
  from_key = canonical.normalize(schema, once.key, depth, limit)
  from_document = canonical.normalize(schema, text, depth, limit)
  from_key == once and from_document == once
}

// The same holds for a value of any depth, under any limit on its size.
pub fn normalizing_a_value_twice_changes_nothing(
  schema: Schema,
  document: Value,
  limit: Size,
) -> Bool {
  claim succeeds and result

  once = normal.normalize(schema, document, limit) catch _ { return true }
  proof form.has_no_conflict(schema, once)
  proof size.standard_form_keeps_its_size(schema, once)
  twice = normal.normalize(schema, once, limit)
  proof form.is_unique(schema, once, twice)
  twice == once
}

// The harm would be two documents that share a key because they were both cut off at the limit. So
// one that's too deep gets no key at all.
pub fn too_deep_is_refused(
  schema: Schema,
  source: [u8],
  document: Value,
  depth: Depth,
  limit: SizeLimit,
) {
  proved require syntax.stands_for(source, document),
    not document.is_within(depth),
    depth < reading.deepest
  claim fails json.Error(_)

  spec text = json.without_bom(source)
  prove every read: Value {
    if syntax.stands_for(source, read) { read == document }
  } by {
    syntax.is_unambiguous(text, json.top_value_offset(text), read, document)
  }

  _ = canonical.normalize(schema, source, depth, limit)
}

// The harm would be a request that's thrown away as a repeat of a different one. So whatever else a
// schema declares, a value that it doesn't ignore is never taken for one of another kind, true is
// never taken for false, and a list with something in it is never taken for an empty one.
pub proof fn plain_differences_always_matter(schema: Schema, a: Value, b: Value) {
  require not schema.is_ignored(), means_same(schema, a, b)
  claim match a {
    :null | :bool(_) => b == a
    :number(_) => b is :number(_)
    :text(_) => b is :text(_)
    :list(xs) => b is :list(ys) and xs.is_empty() == ys.is_empty()
    :object(_) => b is :object(_)
  }

  if a is :list(xs) and b is :list(ys) and (xs + ys).first() is some(item) {
    meaning.reflexive(schema.items(), item)
  }
}
