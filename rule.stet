// What a schema declares at one place in a document. This is the form that runs.

part of schema

// Only a proof can see the schemas inside a rule. Code finds them by way of parts.stet.
internal type Rule =
  | exact
  | ignored
  | number
  | text(Spelling)
  | list(kind: ListKind, items: ProofOnly<Shape>, accepts_lone_value: Bool)
  | object(Box<ObjectRule>)

pub type ListKind = sequence | bag | set

internal type ObjectKind = record | map

internal type ObjectRule {
  kind: ObjectKind,
  names: Spelling,
  fields: Map<Text, MemberRule>,
  others: MemberRule,
}
  claim every name, _ in @fields { @names.is_standard(name) }

const exact_rule = Rule.exact
const exact_member = MemberRule.exact()

spec fn Rule.shape(self) -> Shape {
  match self {
    :exact => :exact
    :ignored => :ignored
    :number => :number
    :text(spelling) => :text(spelling.words())
    :list(kind, items, accepts_lone_value) => :list(kind, items, accepts_lone_value)
    :object(object) => :object(Box.of(ObjectShape {
      kind: object.kind,
      names: object.names.words(),
      fields: object.fields.entry_list(),
      others: object.others,
    }))
  }
}

internal fn Rule.is_ignored(self) -> Bool { self is :ignored }

internal fn Rule.compares_by_value(self) -> Bool { self is :number }

internal fn Rule.standard_text(self, text: Str) -> Word {
  claim result.text() == @shape().rewritten_text(text)
  claim @shape().is_standard_text(result.text()) and @shape().is_same_text(text, result.text())

  if self is :text(spelling) { spelling.word(text) } else { :borrowed(text) }
}

internal fn Rule.list_kind(self) -> ListKind {
  if self is :list(kind, _, _) { kind } else { :sequence }
}

internal fn Rule.accepts_lone_value(self) -> Bool { self is :list(_, _, true) }

internal fn Rule.is_record(self) -> Bool { self is :object(object) and object.kind is :record }

internal fn Rule.standard_name(self, name: Str) -> Word {
  claim result.text() == @shape().rewritten_name(name)
  claim @shape().is_standard_name(result.text()) and @shape().is_same_name(name, result.text())

  if self is :object(object) { object.names.word(name) } else { :borrowed(name) }
}
