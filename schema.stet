// Declares which differences don't matter at each place in a document.
//
// A schema doesn't validate. A value of another kind than its schema speaks of, such as a null
// where a set was declared, is compared exactly.

import json

pub type Schema { rule: Rule }

type Rule = exact | ignored | list(ListKind, Schema) | object(Box<ObjectRule>)

pub type ListKind = sequence | bag | set

type ObjectRule { fields: Map<Text, Schema>, others: Schema }

// A record declares the same field twice, so it isn't clear which of its schemas applies.
pub data RepeatedField { name: Text }

pub RepeatedField is Shown {
  fn text(self) -> Text { "the field {json.quote(@name)} is declared twice" }
}

const exact_schema = Schema { rule: :exact }

// Every difference matters, apart from spacing, escapes and the order of an object's members.
pub fn Schema.exact() -> Schema { Schema { rule: :exact } }

// Nothing here matters. A member of an object is left out, and any other value becomes null.
pub fn Schema.ignored() -> Schema { Schema { rule: :ignored } }

// A list whose order and repeats matter.
pub fn Schema.list(take items: Schema) -> Schema { Schema { rule: :list(:sequence, items) } }

// A list whose order doesn't matter, but whose repeats do.
pub fn Schema.bag(take items: Schema) -> Schema { Schema { rule: :list(:bag, items) } }

// A list whose order and repeats don't matter.
pub fn Schema.set(take items: Schema) -> Schema { Schema { rule: :list(:set, items) } }

// An object with a schema for each of `fields`. Any other member follows `others`.
pub fn Schema.record(fields: [(Str, Schema)], take others: Schema = Schema.exact()) -> Schema
    fails RepeatedField {
  var by_name = Map<Text, Schema>()
  for (name, schema) in fields {
    if by_name.has(name) { fail RepeatedField { name } }
    by_name[name] = schema
  }

  Schema { rule: :object(Box.of(ObjectRule { fields: by_name, others })) }
}

// The rest says what a schema asks of each kind of value.

internal fn Schema.is_ignored(self) -> Bool { @rule is :ignored }

internal fn Schema.list_kind(self) -> ListKind {
  if @rule is :list(kind, _) { kind } else { :sequence }
}

internal fn Schema.items(self) -> read Schema {
  if @rule is :list(_, items) { items } else { exact_schema }
}

internal fn Schema.field(self, name: Str) -> read Schema {
  from self

  if @rule is :object(object) { object.fields.get(name) else object.others } else { exact_schema }
}
