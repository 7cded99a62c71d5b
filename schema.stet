// Declares which differences don't matter at each place in a document.
//
// A schema doesn't validate. A value of another kind than its schema speaks of, such as a null
// where a set was declared, is compared exactly, unless a list accepts it as a lone value.
//
// Five types stand for what's declared:
// - A Rule (rule.stet) is what's declared at one place, such as "a set". It doesn't hold the rules
//   for the values inside that place, so it always comes with Links to them. An object's rule
//   has a MemberRule, with the defaults, for each field and for the other members.
// - A Part (parts.stet) is a rule and its links, kept in a schema's list of parts. A link is an
//   index in that list.
// - A Schema is what a user builds. It owns the rule and the links for the top of a document, and
//   all of the parts that they lead to.
// - A Place (parts.stet) borrows a schema's top or one of its parts, along with the list. The
//   normalizer steps from place to place as it walks a document.
// - A Shape (shape.stet) is the whole tree that a rule and its links stand for, and only exists in
//   proofs. A Schema, a Place and a Rule each have a `shape()`, which is what the claims speak of.

part parts, rule, shape

import fnv
import json
import splitmix
import ./defaults { BadDefault, all_get_keys, gets_key, stand_for, standard_forms }
import ./form
import ./meaning { means_same }
import ./spelling { Spelling, SpellingShape, StandardText }
import ./value { Value }

// Says which differences don't matter, at each place in a document.
pub type Schema { rule: Rule, links: Links, parts: Parts }
  claim are_links(@links, @rule.shape(), @parts.list, @parts.list.size)

internal spec fn Schema.shape(self) -> Shape { @rule.shape() }

// A record declares two fields whose names mean the same, so it isn't clear which schema applies.
pub data RepeatedField { name: Text }

pub RepeatedField is Shown {
  fn text(self) -> Text { "the field {json.quote(@name)} is declared twice" }
}

// Every difference matters, apart from spacing, escapes and the order of an object's members.
pub fn Schema.exact() -> Schema {
  claim result.shape().declares_only(:nothing) and result.shape() is :exact

  Schema.leaf(:exact)
}

// Nothing here matters. A record's field is left out, and any other value becomes null.
pub fn Schema.ignored() -> Schema {
  claim result.shape().is_ignored()

  Schema.leaf(:ignored)
}

// A number whose exact value is all that matters, so 1.5, 1.50 and 15e-1 are the same.
pub fn Schema.number() -> Schema {
  claim result.shape().declares_only(:numbers) and result.shape().compares_by_value()

  Schema.leaf(:number)
}

// A string that may be spelled in several ways.
pub fn Schema.text(take spelling: Spelling) -> Schema {
  claim result.shape().declares_only(:texts)
  claim every a: Text, b: Text {
    result.shape().is_same_text(a, b) == (old spelling).is_same_word(a, b)
  }

  claim every text: Text {
    result.shape().is_standard_text(text) == (old spelling).is_standard(text)
  }

  Schema.leaf(:text(spelling))
}

// A list whose order and repeats matter.
//
// With `accept_lone_value`, a string, a number, true, false or an object means the same as a list
// of just that value, and is written as one. null stays null. Lists further in aren't affected.
pub fn Schema.list(take items: Schema, accept_lone_value: Bool = false) -> Schema {
  claim result.shape().declares_list(:sequence, (old items).shape(), accept_lone_value)

  list_of(:sequence, items, accept_lone_value)
}

// A list whose order doesn't matter, but whose repeats do. `accept_lone_value` is as for `list`.
pub fn Schema.bag(take items: Schema, accept_lone_value: Bool = false) -> Schema {
  claim result.shape().declares_list(:bag, (old items).shape(), accept_lone_value)

  list_of(:bag, items, accept_lone_value)
}

// A list whose order and repeats don't matter. `accept_lone_value` is as for `list`.
pub fn Schema.set(take items: Schema, accept_lone_value: Bool = false) -> Schema {
  claim result.shape().declares_list(:set, (old items).shape(), accept_lone_value)

  list_of(:set, items, accept_lone_value)
}

fn list_of(kind: ListKind, take items: Schema, accepts_lone_value: Bool) -> Schema {
  Schema.around(:list(kind, proof_only(items.shape()), accepts_lone_value), [], items)
}

// An object with a schema for each of `fields`. Any other member follows `others`. A member
// belongs to a field if `names` says that their names mean the same.
pub fn Schema.record(
  fields: [(Str, Schema)],
  take others: Schema = Schema.exact(),
  take names: Spelling = Spelling.exact(),
) -> Schema fails RepeatedField {
  claim fails == any j in 0..fields.size {
    any i in 0..j { (old names).is_same_word(fields[i].0, fields[j].0) }
  }

  claim if succeeds {
    result.shape().declares_object(old names)
      and result.shape().is_record()
      and result.shape().has_no_defaults()
  }

  claim if succeeds {
    every field in fields {
      identical(result.shape().of_member(field.0), field.1.shape())
    }
  }

  claim if succeeds {
    every name: Text {
      identical(result.shape().of_member(name), (old others).shape())
        or any field in fields { (old names).is_same_word(field.0, name) }
    }
  }

  rules = fields.map(((name, schema)) => (name, MemberRule.without_defaults(schema)))
  rule = record_of(rules, MemberRule.without_defaults(others), names)
  Schema.around(rule, fields.map(field => field.1), others)
}

// A record that leaves out each member whose value means the same as one of its defaults, which are
// JSON texts. Each of `fields` has a name, a schema and its own defaults. `defaults` applies to
// every member, whether it's declared or not.
pub fn Schema.record_with_defaults(
  fields: [(Str, Schema, List<Text>)],
  take others: Schema = Schema.exact(),
  take names: Spelling = Spelling.exact(),
  defaults: [Text] = [],
) -> Schema fails BadDefault | RepeatedField {
  spec is_repeated = any j in 0..fields.size {
    any i in 0..j { (old names).is_same_word(fields[i].0, fields[j].0) }
  }

  spec are_usable = all_get_keys((old others).shape(), defaults)
    and every field in fields { all_get_keys(field.1.shape(), field.2 + defaults) }

  claim succeeds == (are_usable and not is_repeated)
  claim if fails BadDefault(_) { not are_usable }
  claim if fails RepeatedField(_) { is_repeated }
  claim if succeeds {
    result.shape().declares_object(old names) and result.shape().is_record()
  }

  claim if succeeds {
    every field in fields {
      result.shape().rule_of(field.0).declares(field.1.shape(), field.2 + defaults)
    }
  }

  claim if succeeds {
    every name: Text {
      result.shape().rule_of(name).declares((old others).shape(), defaults)
        or any field in fields { (old names).is_same_word(field.0, name) }
    }
  }

  undeclared = MemberRule(others.top(), defaults)
  var rules = List<(Str, MemberRule)>()
  for done, (name, schema, own) in fields {
    invariant rules.size == done and every i in 0..done {
      rules[i].0 == fields[i].0
        and all_get_keys(fields[i].1.shape(), fields[i].2 + defaults)
        and rules[i].1.declares(fields[i].1.shape(), fields[i].2 + defaults)
    }

    rules.push((name, MemberRule(schema.top(), own + defaults, name)))
  }

  Schema.around(record_of(rules, undeclared, names), fields.map(field => field.1), others)
}

// Keeps `fields` in their order, since `Schema.around` is then given their schemas in that order.
fn record_of(
  take fields: List<(Str, MemberRule)>,
  take others: MemberRule,
  take names: Spelling,
) -> Rule fails RepeatedField {
  var by_name = Map<Text, MemberRule>()
  for done, (name, rule) in take fields {
    invariant by_name.size == done and every i in 0..done {
      entry = by_name.entry_list()[i]
      names.is_standard(entry.key)
        and names.is_same_word((old fields)[i].0, entry.key)
        and identical(entry.value, (old fields)[i].1)
    }

    standard = names.standard(name)
    if by_name.has(standard) { fail RepeatedField { name } }
    by_name[standard] = rule
  }

  object_of(:record, names, by_name, others)
}

// An object whose keys may be spelled in several ways, and whose values all follow one schema.
// Which keys it has always matters, even if its values are ignored.
pub fn Schema.map(take keys: Spelling, take values: Schema) -> Schema {
  claim result.shape().declares_object(old keys)
    and not result.shape().is_record()
    and result.shape().has_no_defaults()
  claim every name: Text {
    identical(result.shape().of_member(name), (old values).shape())
  }

  Schema.around(object_of(:map, keys, Map(), MemberRule.without_defaults(values)), [], values)
}

// A map that leaves out each member whose value means the same as one of `defaults`, which are JSON
// texts. It's apart from `map` so that a program with no defaults has no failure to handle.
pub fn Schema.map_with_defaults(
  take keys: Spelling,
  take values: Schema,
  defaults: [Text],
) -> Schema fails BadDefault {
  claim succeeds
    == if (old values).shape().is_ignored() {
      defaults.is_empty()
    } else {
      all_get_keys((old values).shape(), defaults)
    }

  claim if succeeds {
    result.shape().declares_object(old keys) and not result.shape().is_record()
  }

  claim if succeeds {
    every name: Text {
      result.shape().rule_of(name).declares((old values).shape(), defaults)
    }
  }

  if values.rule.is_ignored() and defaults.first() is some(source) {
    fail BadDefault {
      source,
      field: none,
      reason: "would leave out every key of a map whose values are ignored",
    }
  }

  Schema.around(object_of(:map, keys, Map(), MemberRule(values.top(), defaults)), [], values)
}

fn object_of(
  kind: ObjectKind,
  take names: Spelling,
  take fields: Map<Text, MemberRule>,
  take others: MemberRule,
) -> Rule {
  proved require every name, _ in fields { names.is_standard(name) }

  :object(Box.of(ObjectRule { kind, names, fields, others }))
}
