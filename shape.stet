// What a schema declares at one place in a document, and what that asks of each kind of value.

part of schema

// To a proof, a shape is a whole tree. A build leaves out the shapes inside it, and finds them by
// way of parts.stet.
internal type Shape { rule: Rule }

type Rule =
  | exact
  | ignored
  | number
  | text(Spelling)
  | list(kind: ListKind, items: ProofOnly<Box<Shape>>, accepts_lone_value: Bool)
  | object(Box<ObjectRule>)

pub type ListKind = sequence | bag | set

type ObjectKind = record | map

// `weight` is stored because the prover can't follow a recursion through a Map's values.
type ObjectRule {
  kind: ObjectKind,
  names: Spelling,
  fields: Map<Text, MemberRule>,
  others: MemberRule,
  weight: ProofOnly<Weight>,
}
  claim every name, _ in @fields { @names.is_standard(name) }
  claim @others.schema.weight() < @weight.total
  claim every _, field in @fields { field.schema.weight() < @weight.total }

spec data Weight { total: Int }

const exact_shape = Shape { rule: :exact }
const exact_member = MemberRule.without_defaults(exact_shape)

internal fn Shape.is_ignored(self) -> Bool { @rule is :ignored }

internal fn Shape.compares_by_value(self) -> Bool { @rule is :number }

internal fn Shape.standard_text(self, text: Str) -> Word {
  claim result.text() == @rewritten_text(text)
  claim @is_standard_text(result.text()) and @is_same_text(text, result.text())

  if @rule is :text(spelling) { spelling.word(text) } else { :borrowed(text) }
}

internal fn Shape.list_kind(self) -> ListKind {
  if @rule is :list(kind, _, _) { kind } else { :sequence }
}

internal fn Shape.accepts_lone_value(self) -> Bool { @rule is :list(_, _, true) }

internal fn Shape.is_record(self) -> Bool { @rule is :object(object) and object.kind is :record }

internal fn Shape.standard_name(self, name: Str) -> Word {
  claim result.text() == @rewritten_name(name)
  claim @is_standard_name(result.text()) and @is_same_name(name, result.text())

  if @rule is :object(object) { object.names.word(name) } else { :borrowed(name) }
}

internal spec fn Shape.items(self) -> Shape {
  if @rule is :list(_, items, _) { items } else { exact_shape }
}

// The shapes right inside this one are its items', or else each field's and then the other
// members'.
spec fn Shape.inner_count(self) -> Int {
  match @rule {
    :exact | :ignored | :number | :text(_) => 0
    :list(_, _, _) => 1
    :object(object) => object.fields.size + 1
  }
}

spec fn Shape.inner(self, at: Int) -> Shape {
  :object(object) = @rule else return @items()
  if object.fields.entry_list().get(at) is some(field) {
    field.value.schema
  } else {
    object.others.schema
  }
}

internal spec fn Shape.is_same_text(self, a: [u8], b: [u8]) -> Bool {
  if @rule is :text(spelling) { spelling.is_same_word(a, b) } else { a == b }
}

internal spec fn Shape.is_standard_text(self, text: [u8]) -> Bool {
  if @rule is :text(spelling) { spelling.is_standard(text) } else { true }
}

internal spec fn Shape.rewritten_text(self, text: [u8]) -> [u8] {
  if @rule is :text(spelling) { spelling.rewritten(text) } else { text }
}

internal spec fn Shape.is_same_name(self, a: [u8], b: [u8]) -> Bool {
  if @rule is :object(object) { object.names.is_same_word(a, b) } else { a == b }
}

internal spec fn Shape.is_standard_name(self, name: [u8]) -> Bool {
  if @rule is :object(object) { object.names.is_standard(name) } else { true }
}

internal spec fn Shape.rewritten_name(self, name: [u8]) -> [u8] {
  if @rule is :object(object) { object.names.rewritten(name) } else { name }
}

// The rule of the field whose name is the same word as `name`, or else that of the other members.
internal spec fn Shape.rule_of(self, name: [u8]) -> MemberRule {
  claim result.schema.weight() <= @weight()
  claim result.schema.weight() < @weight()
    or (@rule is not :object(_) and result.defaults.is_empty())

  :object(object) = @rule else return exact_member
  declared =
    object.fields.entry_list().first_where(entry => object.names.is_same_word(entry.key, name))
  if declared is some(entry) { entry.value } else { object.others }
}

internal spec fn Shape.of_member(self, name: [u8]) -> Shape { @rule_of(name).schema }

internal spec fn Shape.has_no_defaults(self) -> Bool {
  every name: Text { @rule_of(name).defaults.is_empty() }
}

internal spec fn Shape.accepts_no_lone_value_anywhere(self) -> Bool {
  decreases @weight()

  match @rule {
    :exact | :ignored | :number | :text(_) => true
    :list(_, items, accepts_lone_value) =>
      not accepts_lone_value and items.accepts_no_lone_value_anywhere()
    :object(_) => every name: Text { @of_member(name).accepts_no_lone_value_anywhere() }
  }
}

// How many lists and objects the schema has. A default may be larger than the value that it's
// compared with, and a lone value is no larger than its item, so the proofs' recursions count this
// down too.
internal spec fn Shape.weight(self) -> Int {
  claim result >= 0

  match @rule {
    :exact | :ignored | :number | :text(_) => 0
    :list(_, items, _) => 1 + items.weight()
    :object(object) => object.weight.total
  }
}

// True if it doesn't matter whether an object has the member `name` at all.
internal spec fn Shape.leaves_out(self, name: [u8]) -> Bool {
  @is_record() and @of_member(name).is_ignored()
}

spec type Subject = nothing | numbers | texts | lists | objects

// Any value that isn't of the kind `subject` is compared exactly, with all that's inside it.
spec fn Shape.declares_only(self, subject: Subject) -> Bool {
  not @is_ignored()
    and (subject is :numbers or not @compares_by_value())
    and (subject is :texts or every a: Text, b: Text { @is_same_text(a, b) == (a == b) })
    and (subject is :lists or (@list_kind() is :sequence and identical(@items(), exact_shape)))
    and (subject is :lists or not @accepts_lone_value())
    and (subject is :objects or every a: Text, b: Text {
      @is_same_name(a, b) == (a == b) and identical(@of_member(a), exact_shape)
    })
    and (subject is :objects or @has_no_defaults())
}

spec fn Shape.declares_list(self, kind: ListKind, items: Shape, accepts_lone_value: Bool) -> Bool {
  @declares_only(:lists)
    and @list_kind() == kind
    and identical(@items(), items)
    and @accepts_lone_value() == accepts_lone_value
}

spec fn Shape.declares_object(self, names: Spelling) -> Bool {
  @declares_only(:objects)
    and (every a: Text, b: Text { @is_same_name(a, b) == names.is_same_word(a, b) })
    and every name: Text { @is_standard_name(name) == names.is_standard(name) }
}

internal proof fn same_word_same_field(schema: Shape, a: [u8], b: [u8]) {
  claim if schema.is_same_name(a, b) { identical(schema.rule_of(a), schema.rule_of(b)) }
}
