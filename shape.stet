// What a schema declares, as a tree, and what that asks of each kind of value. These definitions
// never run, so a part costs nothing here however often it's used.

part of schema

internal spec type Shape =
  | exact
  | ignored
  | number
  | text(SpellingShape)
  | list(kind: ListKind, items: Shape, accepts_lone_value: Bool)
  | object(Box<ObjectShape>)

internal spec data ObjectShape {
  kind: ObjectKind,
  names: SpellingShape,
  fields: List<MapEntry<Text, MemberRule>>,
  others: MemberRule,
}

internal spec fn Shape.is_ignored(self) -> Bool { self is :ignored }

internal spec fn Shape.compares_by_value(self) -> Bool { self is :number }

internal spec fn Shape.list_kind(self) -> ListKind {
  if self is :list(kind, _, _) { kind } else { :sequence }
}

internal spec fn Shape.accepts_lone_value(self) -> Bool { self is :list(_, _, true) }

internal spec fn Shape.is_record(self) -> Bool {
  self is :object(object) and object.kind is :record
}

internal spec fn Shape.items(self) -> Shape {
  if self is :list(_, items, _) { items } else { :exact }
}

// The shapes right inside this one are numbered in the order of its rule's Links.
spec fn Shape.inner_count(self) -> Int {
  match self {
    :exact | :ignored | :number | :text(_) => 0
    :list(_, _, _) => 1
    :object(object) => object.fields.size + 1
  }
}

spec fn Shape.inner(self, at: Int) -> Shape {
  :object(object) = self else return @items()
  if object.fields.get(at) is some(field) { field.value.shape } else { object.others.shape }
}

internal spec fn Shape.is_same_text(self, a: [u8], b: [u8]) -> Bool {
  if self is :text(spelling) { spelling.is_same_word(a, b) } else { a == b }
}

internal spec fn Shape.is_standard_text(self, text: [u8]) -> Bool {
  if self is :text(spelling) { spelling.is_standard(text) } else { true }
}

internal spec fn Shape.rewritten_text(self, text: [u8]) -> [u8] {
  if self is :text(spelling) { spelling.rewritten(text) } else { text }
}

internal spec fn Shape.is_same_name(self, a: [u8], b: [u8]) -> Bool {
  if self is :object(object) { object.names.is_same_word(a, b) } else { a == b }
}

internal spec fn Shape.is_standard_name(self, name: [u8]) -> Bool {
  if self is :object(object) { object.names.is_standard(name) } else { true }
}

internal spec fn Shape.rewritten_name(self, name: [u8]) -> [u8] {
  if self is :object(object) { object.names.rewritten(name) } else { name }
}

// The rule of the field whose name is the same word as `name`, or else that of the other members.
internal spec fn Shape.rule_of(self, name: [u8]) -> MemberRule {
  claim result.shape.weight() <= @weight()
  claim result.shape.weight() < @weight() or (self is not :object(_) and result.defaults.is_empty())

  :object(object) = self else return exact_member
  declared = object.fields.first_where(entry => object.names.is_same_word(entry.key, name))
  if declared is some(entry) { entry.value } else { object.others }
}

internal spec fn Shape.of_member(self, name: [u8]) -> Shape { @rule_of(name).shape }

internal spec fn Shape.has_no_defaults(self) -> Bool {
  every name: Text { @rule_of(name).defaults.is_empty() }
}

internal spec fn Shape.accepts_no_lone_value_anywhere(self) -> Bool {
  decreases @weight()

  match self {
    :exact | :ignored | :number | :text(_) => true
    :list(_, items, accepts_lone_value) =>
      not accepts_lone_value and items.accepts_no_lone_value_anywhere()
    :object(_) => every name: Text { @of_member(name).accepts_no_lone_value_anywhere() }
  }
}

// How many lists and objects the shape has. A default may be larger than the value that it's
// compared with, and a lone value is no larger than its item, so the proofs' recursions count this
// down too.
internal spec fn Shape.weight(self) -> Int {
  claim result >= 0
  claim if self is :object(object) {
    object.others.shape.weight() < result
      and every field in object.fields { field.value.shape.weight() < result }
  }

  match self {
    :exact | :ignored | :number | :text(_) => 0
    :list(_, items, _) => 1 + items.weight()
    :object(object) =>
      1 + object.others.shape.weight() + object.fields.sum(field => field.value.shape.weight())
  }
}

// True if it doesn't matter whether an object has the member `name` at all.
internal spec fn Shape.leaves_out(self, name: [u8]) -> Bool {
  @is_record() and @of_member(name).is_ignored()
}

spec type Subject = nothing | numbers | texts | lists | objects

// Any value that isn't of the kind `subject` is compared exactly, with all that's inside it.
spec fn Shape.declares_only(self, subject: Subject) -> Bool {
  not @is_ignored()
    and (subject is :numbers or not @compares_by_value())
    and (subject is :texts or every a: Text, b: Text { @is_same_text(a, b) == (a == b) })
    and (subject is :lists or (@list_kind() is :sequence and identical(@items(), Shape.exact)))
    and (subject is :lists or not @accepts_lone_value())
    and (subject is :objects or every a: Text, b: Text {
      @is_same_name(a, b) == (a == b) and identical(@of_member(a), Shape.exact)
    })
    and (subject is :objects or @has_no_defaults())
}

spec fn Shape.declares_list(self, kind: ListKind, items: Shape, accepts_lone_value: Bool) -> Bool {
  @declares_only(:lists)
    and @list_kind() == kind
    and identical(@items(), items)
    and @accepts_lone_value() == accepts_lone_value
}

spec fn Shape.declares_object(self, names: Spelling) -> Bool {
  @declares_only(:objects)
    and (every a: Text, b: Text { @is_same_name(a, b) == names.is_same_word(a, b) })
    and every name: Text { @is_standard_name(name) == names.is_standard(name) }
}

internal proof fn same_word_same_field(shape: Shape, a: [u8], b: [u8]) {
  claim if shape.is_same_name(a, b) { identical(shape.rule_of(a), shape.rule_of(b)) }
}
