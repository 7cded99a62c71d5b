// The laws that hold of whole calls, and of every schema.
//
// A release proves this file and what it imports. No other file imports declared.stet, so its laws
// would be left out if it weren't imported here, though nothing below uses it.

import json
import ./canonical { Depth, Schema, SizeLimit }
import ./declared
import ./form
import ./meaning { holds_default, means_same }
import ./normal
import ./reading
import ./schema as schemas { Shape }
import ./size
import ./syntax
import ./value as values { Member, Value }

// Two documents get the same key exactly when the declared equivalences make them equal. Each has
// its own limit on size, since a limit must never change a key.
pub fn keys_match_by_meaning(
  schema: Schema,
  a: [u8],
  b: [u8],
  depth: Depth,
  a_limit: SizeLimit,
  b_limit: SizeLimit,
) -> ProofOnly<Bool> {
  claim if succeeds { result }

  x = reading.parse(a, depth)
  y = reading.parse(b, depth)
  prove every p: Value {
    every q: Value {
      if form.is_canonical(schema.shape(), p)
          and means_same(schema.shape(), x, p)
          and form.is_canonical(schema.shape(), q)
          and means_same(schema.shape(), y, q) {
        (p.json_text() == q.json_text()) == means_same(schema.shape(), x, y)
      }
    }
  } by {
    form.standard_forms_compare_alike(schema.shape(), x, y, p, q)
    values.text_tells_values_apart(p, q)
  }

  first = canonical.normalize(schema, a, depth, a_limit)
  second = canonical.normalize(schema, b, depth, b_limit)
  proof_only((first.key == second.key) == means_same(schema.shape(), x, y))
}

// Normalizing twice changes nothing more. The key and the document's text are both accepted under
// the same limits, and give the same key and document again.
pub fn normalizing_twice_changes_nothing(
  schema: Schema,
  source: [u8],
  depth: Depth,
  limit: SizeLimit,
) -> Bool {
  claim succeeds and result

  original = reading.parse(source, depth) catch _ { return true }
  once = canonical.normalize(schema, source, depth, limit) catch _ { return true }
  standard = normal.normalize(schema.top(), original, limit)
  prove every keyed: Value {
    if form.is_canonical(schema.shape(), keyed)
        and (means_same(schema.shape(), original, keyed)
          or means_same(schema.shape(), standard, keyed)) {
      keyed == standard
    }
  } by {
    form.standard_forms_compare_alike(schema.shape(), original, original, keyed, standard)
  }

  proof values.text_reads_back(standard)
  proof form.has_no_conflict(schema.shape(), standard)
  proof size.standard_form_keeps_its_size(schema.shape(), standard)

  again = reading.parse(once.key, depth)
  prove again == standard
  text = once.document.json()
  prove text == once.key
  from_key = canonical.normalize(schema, once.key, depth, limit)
  from_document = canonical.normalize(schema, text, depth, limit)
  from_key == once and from_document == once
}

// The same holds for a value of any depth, under any limit on its size.
pub fn normalizing_a_value_twice_changes_nothing(
  schema: Schema,
  document: Value,
  limit: Size,
) -> Bool {
  claim succeeds and result

  once = normal.normalize(schema.top(), document, limit) catch _ { return true }
  proof form.has_no_conflict(schema.shape(), once)
  proof size.standard_form_keeps_its_size(schema.shape(), once)
  twice = normal.normalize(schema.top(), once, limit)
  proof form.is_unique(schema.shape(), once, twice)
  twice == once
}

// A value and a list of just that value get the same key exactly where a lone value is accepted.
pub fn a_lone_value_gets_the_key_of_its_list(
  schema: Schema,
  lone: [u8],
  listed: [u8],
  depth: Depth,
  limit: SizeLimit,
) -> ProofOnly<Bool> {
  proved require not schema.shape().is_ignored()
  claim if succeeds { result }

  x = reading.parse(lone, depth)
  y = reading.parse(listed, depth)
  spec is_pair = x is not :null | :list(_) and y == :list([x])
  proof meaning.reflexive(schema.shape(), y)
  first = canonical.normalize(schema, lone, depth, limit)
  second = canonical.normalize(schema, listed, depth, limit)
  _ = keys_match_by_meaning(schema, lone, listed, depth, limit, limit)
  proof_only(not is_pair or (first.key == second.key) == schema.shape().accepts_lone_value())
}

// The harm would be an order whose one line is lost or changed on its way into the list. So a lone
// value's standard form is a list of one item, which is just what the items' schema makes of it.
pub fn a_lone_value_is_rewritten_as_an_item(schema: Schema, lone: Value, limit: Size) -> Bool {
  proved require schema.shape().accepts_lone_value(), lone is not :null | :list(_)
  claim succeeds and result

  list = normal.normalize(schema.top(), lone, limit) catch _ { return true }
  item = normal.normalize(schema.top().items(), lone, limit)
  proof meaning.reflexive(schema.shape(), lone)
  proof form.standard_forms_compare_alike(schema.shape(), lone, lone, list, :list([item]))
  list == :list([item])
}

// Only a lone value makes a key deeper than its document. So under a schema that accepts none, a
// document that can be read is never refused for the depth of its key.
pub proof fn only_lone_values_deepen_a_key(
  shape: Shape,
  document: Value,
  keyed: Value,
  levels: Int,
) {
  require shape.accepts_no_lone_value_anywhere(), document.is_within(levels)
  require form.is_canonical(shape, keyed), means_same(shape, document, keyed)
  claim keyed.is_within(levels)

  form.is_no_deeper(shape, document, keyed, levels)
}

// The harm would be two documents that share a key because they were both cut off at the limit. So
// one that's too deep gets no key at all.
pub fn too_deep_is_refused(
  schema: Schema,
  source: [u8],
  document: Value,
  depth: Depth,
  limit: SizeLimit,
) {
  proved require syntax.stands_for(source, document),
    not document.is_within(depth),
    depth < reading.deepest
  claim fails json.Error(_)

  spec text = json.without_bom(source)
  prove every read: Value {
    if syntax.stands_for(source, read) { read == document }
  } by {
    syntax.is_unambiguous(text, json.top_value_offset(text), read, document)
  }

  _ = canonical.normalize(schema, source, depth, limit)
}

// The harm would be a request that's thrown away as a repeat of a different one. So whatever else a
// schema declares, a value that it doesn't ignore is never taken for one of another kind, true is
// never taken for false, and a list with something in it is never taken for an empty one. Where
// a list accepts a lone value, null and an empty list still stay apart from all else, and the rest
// is up to its items' schema.
pub proof fn plain_differences_always_matter(shape: Shape, a: Value, b: Value) {
  require not shape.is_ignored(), means_same(shape, a, b)
  claim (a is :null) == (b is :null) and (a is :list([])) == (b is :list([]))
  claim shape.accepts_lone_value() or match a {
    :null | :bool(_) => b == a
    :number(_) => b is :number(_)
    :text(_) => b is :text(_)
    :list(_) => b is :list(_)
    :object(_) => b is :object(_)
  }

  if meaning.as_list(shape, a) is :list(xs)
      and meaning.as_list(shape, b) is :list(ys)
      and (xs + ys).first() is some(item) {
    meaning.reflexive(shape.items(), item)
  }
}

// Taking members that hold a default out of an accepted document, at any depth, never changes its
// key and never makes a conflict.
pub fn taking_out_defaults_keeps_the_key(
  schema: Schema,
  whole: [u8],
  smaller: [u8],
  depth: Depth,
  limit: SizeLimit,
) -> ProofOnly<Bool> {
  claim if succeeds { result }

  x = reading.parse(whole, depth)
  y = reading.parse(smaller, depth)
  spec is_taken_out = meaning.lacks_only_defaults(schema.shape(), x, y)
  first = canonical.normalize(schema, whole, depth, limit)
  proof if is_taken_out {
    meaning.taking_out_keeps_meaning(schema.shape(), x, y)
    meaning.taking_out_makes_no_conflict(schema.shape(), x, y)
  }

  second = canonical.normalize(schema, smaller, depth, limit) catch canonical.Conflict(_) {
    return proof_only(not is_taken_out)
  }

  _ = keys_match_by_meaning(schema, whole, smaller, depth, limit, limit)
  proof_only(not is_taken_out or first.key == second.key)
}

// The harm would be an order that loses a quantity, or gains one that nobody wrote. So an object's
// standard form has a member exactly when it isn't ignored and holds no default,
// and it has nothing else. A lone object has such a form inside its list.
pub fn only_defaults_are_left_out(schema: Schema, members: List<Member>, limit: Size) -> Value {
  proved require not schema.shape().is_ignored(), not schema.shape().accepts_lone_value()
  claim if succeeds {
    result is :object(kept)
      and (every member in members {
        (any other in kept { is_same_member(schema.shape(), member, other) })
          == not (schema.shape().leaves_out(member.name) or holds_default(schema.shape(), member))
      })
      and every other in kept {
        any member in members { is_same_member(schema.shape(), other, member) }
      }
  }

  standard = normal.normalize(schema.top(), :object(members), limit)
  proof if standard is :object(kept) {
    prove every member in members {
      every other in kept {
        if is_same_member(schema.shape(), member, other) {
          not schema.shape().leaves_out(member.name) and not holds_default(schema.shape(), member)
        }
      }
    } by {
      schemas.same_word_same_field(schema.shape(), member.name, other.name)
      meaning.same_members_hold_alike(schema.shape(), member, other)
    }
  }

  standard
}

spec fn is_same_member(shape: Shape, a: Member, b: Member) -> Bool {
  shape.is_same_name(a.name, b.name) and means_same(shape.of_member(a.name), a.value, b.value)
}

// The harm would be a null that's dropped in silence, where it contradicts a value of the same
// name.
pub proof fn a_default_never_hides_a_conflict(
  shape: Shape,
  members: List<Member>,
  a: Member,
  b: Member,
) {
  require not shape.is_ignored(), members.has(a), members.has(b)
  require shape.is_same_name(a.name, b.name), holds_default(shape, a), not holds_default(shape, b)
  claim meaning.has_conflict(shape, :object(members))

  if is_same_member(shape, a, b) { meaning.same_members_hold_alike(shape, a, b) }
}
