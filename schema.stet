// Declares which differences don't matter at each place in a document.
//
// A schema doesn't validate. A value of another kind than its schema speaks of, such as a null
// where a set was declared, is compared exactly.

import json
import ./defaults { BadDefault, MemberRule, all_get_keys }
import ./spelling { Spelling, Word }

pub type Schema { rule: Rule }

type Rule =
  | exact
  | ignored
  | number
  | text(Spelling)
  | list(kind: ListKind, items: Schema, accepts_lone_value: Bool)
  | object(Box<ObjectRule>)

pub type ListKind = sequence | bag | set

type ObjectKind = record | map

// `weight` is stored because the prover can't follow a recursion through a Map's values.
type ObjectRule {
  kind: ObjectKind,
  names: Spelling,
  fields: Map<Text, MemberRule>,
  others: MemberRule,
  weight: ProofOnly<Weight>,
}
  claim every name, _ in @fields { @names.is_standard(name) }
  claim @others.schema.weight() < @weight.total
  claim every _, field in @fields { field.schema.weight() < @weight.total }

spec data Weight { total: Int }

// A record declares two fields whose names mean the same, so it isn't clear which schema applies.
pub data RepeatedField { name: Text }

pub RepeatedField is Shown {
  fn text(self) -> Text { "the field {json.quote(@name)} is declared twice" }
}

const exact_schema = Schema { rule: :exact }
const exact_member = MemberRule.without_defaults(exact_schema)

// Every difference matters, apart from spacing, escapes and the order of an object's members.
pub fn Schema.exact() -> Schema {
  claim result.declares_only(:nothing) and identical(result, exact_schema)

  Schema { rule: :exact }
}

// Nothing here matters. A record's field is left out, and any other value becomes null.
pub fn Schema.ignored() -> Schema {
  claim result.is_ignored()

  Schema { rule: :ignored }
}

// A number whose exact value is all that matters, so 1.5, 1.50 and 15e-1 are the same.
pub fn Schema.number() -> Schema {
  claim result.declares_only(:numbers) and result.compares_by_value()

  Schema { rule: :number }
}

// A string that may be spelled in several ways.
pub fn Schema.text(take spelling: Spelling) -> Schema {
  claim result.declares_only(:texts)
  claim every a: Text, b: Text {
    result.is_same_text(a, b) == (old spelling).is_same_word(a, b)
  }

  claim every text: Text {
    result.is_standard_text(text) == (old spelling).is_standard(text)
  }

  Schema { rule: :text(spelling) }
}

// A list whose order and repeats matter.
//
// With `accept_lone_value`, a string, a number, true, false or an object means the same as a list
// of just that value, and is written as one. null stays null. Lists further in aren't affected.
pub fn Schema.list(take items: Schema, accept_lone_value: Bool = false) -> Schema {
  claim result.declares_list(:sequence, old items, accept_lone_value)

  Schema { rule: :list(:sequence, items, accept_lone_value) }
}

// A list whose order doesn't matter, but whose repeats do. `accept_lone_value` is as for `list`.
pub fn Schema.bag(take items: Schema, accept_lone_value: Bool = false) -> Schema {
  claim result.declares_list(:bag, old items, accept_lone_value)

  Schema { rule: :list(:bag, items, accept_lone_value) }
}

// A list whose order and repeats don't matter. `accept_lone_value` is as for `list`.
pub fn Schema.set(take items: Schema, accept_lone_value: Bool = false) -> Schema {
  claim result.declares_list(:set, old items, accept_lone_value)

  Schema { rule: :list(:set, items, accept_lone_value) }
}

// An object with a schema for each of `fields`. Any other member follows `others`. A member
// belongs to a field if `names` says that their names mean the same.
pub fn Schema.record(
  fields: [(Str, Schema)],
  take others: Schema = Schema.exact(),
  take names: Spelling = Spelling.exact(),
) -> Schema fails RepeatedField {
  claim fails == any j in 0..fields.size {
    any i in 0..j { (old names).is_same_word(fields[i].0, fields[j].0) }
  }

  claim if succeeds {
    result.declares_object(old names) and result.is_record() and result.has_no_defaults()
  }

  claim if succeeds {
    every field in fields { identical(result.of_member(field.0), field.1) }
  }

  claim if succeeds {
    every name: Text {
      identical(result.of_member(name), old others)
        or any field in fields { (old names).is_same_word(field.0, name) }
    }
  }

  rules = fields.map(((name, schema)) => (name, MemberRule.without_defaults(schema)))
  record_of(rules, MemberRule.without_defaults(others), names)
}

// A record that leaves out each member whose value means the same as one of its defaults, which are
// JSON texts. Each of `fields` has a name, a schema and its own defaults. `defaults` applies to
// every member, whether it's declared or not.
pub fn Schema.record_with_defaults(
  fields: [(Str, Schema, List<Text>)],
  take others: Schema = Schema.exact(),
  take names: Spelling = Spelling.exact(),
  defaults: [Text] = [],
) -> Schema fails BadDefault | RepeatedField {
  spec is_repeated = any j in 0..fields.size {
    any i in 0..j { (old names).is_same_word(fields[i].0, fields[j].0) }
  }

  spec are_usable = all_get_keys(old others, defaults)
    and every field in fields { all_get_keys(field.1, field.2 + defaults) }

  claim succeeds == (are_usable and not is_repeated)
  claim if fails BadDefault(_) { not are_usable }
  claim if fails RepeatedField(_) { is_repeated }
  claim if succeeds { result.declares_object(old names) and result.is_record() }
  claim if succeeds {
    every field in fields {
      result.rule_of(field.0).declares(field.1, field.2 + defaults)
    }
  }

  claim if succeeds {
    every name: Text {
      result.rule_of(name).declares(old others, defaults)
        or any field in fields { (old names).is_same_word(field.0, name) }
    }
  }

  undeclared = MemberRule(others, defaults)
  var rules = List<(Str, MemberRule)>()
  for done, (name, schema, own) in fields {
    invariant rules.size == done and every i in 0..done {
      rules[i].0 == fields[i].0
        and all_get_keys(fields[i].1, fields[i].2 + defaults)
        and rules[i].1.declares(fields[i].1, fields[i].2 + defaults)
    }

    rules.push((name, MemberRule(schema, own + defaults, name)))
  }

  record_of(rules, undeclared, names)
}

fn record_of(
  take fields: List<(Str, MemberRule)>,
  take others: MemberRule,
  take names: Spelling,
) -> Schema fails RepeatedField {
  var by_name = Map<Text, MemberRule>()
  for done, (name, rule) in take fields {
    invariant by_name.size == done and every i in 0..done {
      entry = by_name.entry_list()[i]
      names.is_standard(entry.key)
        and names.is_same_word((old fields)[i].0, entry.key)
        and identical(entry.value, (old fields)[i].1)
    }

    standard = names.standard(name)
    if by_name.has(standard) { fail RepeatedField { name } }
    by_name[standard] = rule
  }

  object_of(:record, names, by_name, others)
}

// An object whose keys may be spelled in several ways, and whose values all follow one schema.
// Which keys it has always matters, even if its values are ignored.
pub fn Schema.map(take keys: Spelling, take values: Schema) -> Schema {
  claim result.declares_object(old keys) and not result.is_record() and result.has_no_defaults()
  claim every name: Text { identical(result.of_member(name), old values) }

  object_of(:map, keys, Map(), MemberRule.without_defaults(values))
}

// A map that leaves out each member whose value means the same as one of `defaults`, which are JSON
// texts. It's apart from `map` so that a program with no defaults has no failure to handle.
pub fn Schema.map_with_defaults(
  take keys: Spelling,
  take values: Schema,
  defaults: [Text],
) -> Schema fails BadDefault {
  claim succeeds
    == if (old values).is_ignored() {
      defaults.is_empty()
    } else {
      all_get_keys(old values, defaults)
    }

  claim if succeeds { result.declares_object(old keys) and not result.is_record() }
  claim if succeeds {
    every name: Text { result.rule_of(name).declares(old values, defaults) }
  }

  if values.is_ignored() and defaults.first() is some(source) {
    fail BadDefault {
      source,
      field: none,
      reason: "would leave out every key of a map whose values are ignored",
    }
  }

  object_of(:map, keys, Map(), MemberRule(values, defaults))
}

fn object_of(
  kind: ObjectKind,
  take names: Spelling,
  take fields: Map<Text, MemberRule>,
  take others: MemberRule,
) -> Schema {
  proved require every name, _ in fields { names.is_standard(name) }

  spec inner =
    others.schema.weight() + fields.entry_list().sum(entry => entry.value.schema.weight())
  Schema {
    rule: :object(Box.of(ObjectRule {
      kind,
      names,
      fields,
      others,
      weight: proof_only(Weight { total: inner + 1 }),
    })),
  }
}

// The rest says what a schema asks of each kind of value.

internal fn Schema.is_ignored(self) -> Bool { @rule is :ignored }

internal fn Schema.compares_by_value(self) -> Bool { @rule is :number }

internal fn Schema.standard_text(self, text: Str) -> Word {
  claim result.text() == @rewritten_text(text)
  claim @is_standard_text(result.text()) and @is_same_text(text, result.text())

  if @rule is :text(spelling) { spelling.word(text) } else { :borrowed(text) }
}

internal fn Schema.list_kind(self) -> ListKind {
  if @rule is :list(kind, _, _) { kind } else { :sequence }
}

internal fn Schema.items(self) -> read Schema {
  if @rule is :list(_, items, _) { items } else { exact_schema }
}

internal fn Schema.accepts_lone_value(self) -> Bool { @rule is :list(_, _, true) }

internal fn Schema.is_record(self) -> Bool { @rule is :object(object) and object.kind is :record }

internal fn Schema.standard_name(self, name: Str) -> Word {
  claim result.text() == @rewritten_name(name)
  claim @is_standard_name(result.text()) and @is_same_name(name, result.text())

  if @rule is :object(object) { object.names.word(name) } else { :borrowed(name) }
}

internal fn Schema.field(self, name: Str) -> read MemberRule {
  from self
  proved require @is_standard_name(name)
  claim identical(result, @rule_of(name))

  if @rule is :object(object) { object.fields.get(name) else object.others } else { exact_member }
}

internal spec fn Schema.is_same_text(self, a: [u8], b: [u8]) -> Bool {
  if @rule is :text(spelling) { spelling.is_same_word(a, b) } else { a == b }
}

internal spec fn Schema.is_standard_text(self, text: [u8]) -> Bool {
  if @rule is :text(spelling) { spelling.is_standard(text) } else { true }
}

internal spec fn Schema.rewritten_text(self, text: [u8]) -> [u8] {
  if @rule is :text(spelling) { spelling.rewritten(text) } else { text }
}

internal spec fn Schema.is_same_name(self, a: [u8], b: [u8]) -> Bool {
  if @rule is :object(object) { object.names.is_same_word(a, b) } else { a == b }
}

internal spec fn Schema.is_standard_name(self, name: [u8]) -> Bool {
  if @rule is :object(object) { object.names.is_standard(name) } else { true }
}

internal spec fn Schema.rewritten_name(self, name: [u8]) -> [u8] {
  if @rule is :object(object) { object.names.rewritten(name) } else { name }
}

// The rule of the field whose name is the same word as `name`, or else that of the other members.
internal spec fn Schema.rule_of(self, name: [u8]) -> MemberRule {
  claim result.schema.weight() <= @weight()
  claim result.schema.weight() < @weight()
    or (@rule is not :object(_) and result.defaults.is_empty())

  :object(object) = @rule else return exact_member
  declared =
    object.fields.entry_list().first_where(entry => object.names.is_same_word(entry.key, name))
  if declared is some(entry) { entry.value } else { object.others }
}

internal spec fn Schema.of_member(self, name: [u8]) -> Schema { @rule_of(name).schema }

internal spec fn Schema.has_no_defaults(self) -> Bool {
  every name: Text { @rule_of(name).defaults.is_empty() }
}

internal spec fn Schema.accepts_no_lone_value_anywhere(self) -> Bool {
  decreases @weight()

  match @rule {
    :exact | :ignored | :number | :text(_) => true
    :list(_, items, accepts_lone_value) =>
      not accepts_lone_value and items.accepts_no_lone_value_anywhere()
    :object(_) => every name: Text { @of_member(name).accepts_no_lone_value_anywhere() }
  }
}

// How many lists and objects the schema has. A default may be larger than the value that it's
// compared with, and a lone value is no larger than its item, so the proofs' recursions count this
// down too.
internal spec fn Schema.weight(self) -> Int {
  claim result >= 0

  match @rule {
    :exact | :ignored | :number | :text(_) => 0
    :list(_, items, _) => 1 + items.weight()
    :object(object) => object.weight.total
  }
}

// True if it doesn't matter whether an object has the member `name` at all.
internal spec fn Schema.leaves_out(self, name: [u8]) -> Bool {
  @is_record() and @of_member(name).is_ignored()
}

spec type Subject = nothing | numbers | texts | lists | objects

// Any value that isn't of the kind `subject` is compared exactly, with all that's inside it.
spec fn Schema.declares_only(self, subject: Subject) -> Bool {
  not @is_ignored()
    and (subject is :numbers or not @compares_by_value())
    and (subject is :texts or every a: Text, b: Text { @is_same_text(a, b) == (a == b) })
    and (subject is :lists or (@list_kind() is :sequence and identical(@items(), exact_schema)))
    and (subject is :lists or not @accepts_lone_value())
    and (subject is :objects or every a: Text, b: Text {
      @is_same_name(a, b) == (a == b) and identical(@of_member(a), exact_schema)
    })
    and (subject is :objects or @has_no_defaults())
}

spec fn Schema.declares_list(
  self,
  kind: ListKind,
  items: Schema,
  accepts_lone_value: Bool,
) -> Bool {
  @declares_only(:lists)
    and @list_kind() == kind
    and identical(@items(), items)
    and @accepts_lone_value() == accepts_lone_value
}

spec fn Schema.declares_object(self, names: Spelling) -> Bool {
  @declares_only(:objects)
    and (every a: Text, b: Text { @is_same_name(a, b) == names.is_same_word(a, b) })
    and every name: Text { @is_standard_name(name) == names.is_standard(name) }
}

internal proof fn same_word_same_field(schema: Schema, a: [u8], b: [u8]) {
  claim if schema.is_same_name(a, b) { identical(schema.rule_of(a), schema.rule_of(b)) }
}
