// What a schema declares at one place in a document. This is the form that runs.

part of schema

// Only a proof can see the shapes inside a rule. Code finds them by way of parts.stet.
internal type Rule =
  | exact
  | ignored
  | number
  | text(Spelling)
  | list(kind: ListKind, items: ProofOnly<Shape>, accepts_lone_value: Bool)
  | object(Box<ObjectRule>)

pub type ListKind = sequence | bag | set

internal type ObjectKind = record | map

internal type ObjectRule {
  kind: ObjectKind,
  names: Spelling,
  fields: Map<Text, MemberRule>,
  others: MemberRule,
}
  claim every name, _ in @fields { @names.is_standard(name) }

// What an object declares of a member. The defaults are kept in their standard forms.
internal type MemberRule {
  internal readonly shape: ProofOnly<Shape>,
  internal readonly defaults: List<Value>,
}
  claim every default in @defaults { form.is_canonical(@shape, default) }

const exact_rule = Rule.exact
const exact_member = MemberRule.exact()

spec fn Rule.shape(self) -> Shape {
  match self {
    :exact => :exact
    :ignored => :ignored
    :number => :number
    :text(spelling) => :text(spelling.shape())
    :list(kind, items, accepts_lone_value) => :list(kind, items, accepts_lone_value)
    :object(object) => :object(Box.of(ObjectShape {
      kind: object.kind,
      names: object.names.shape(),
      fields: object.fields.entry_list(),
      others: object.others,
    }))
  }
}

internal fn Rule.is_ignored(self) -> Bool { self is :ignored }

internal fn Rule.compares_by_value(self) -> Bool { self is :number }

internal fn Rule.standard_text(self, text: Str) -> StandardText {
  claim result.text() == @shape().rewritten_text(text)
  claim @shape().is_standard_text(result.text()) and @shape().is_same_text(text, result.text())

  if self is :text(spelling) { spelling.standard_text(text) } else { :borrowed(text) }
}

internal fn Rule.list_kind(self) -> ListKind {
  if self is :list(kind, _, _) { kind } else { :sequence }
}

internal fn Rule.accepts_lone_value(self) -> Bool { self is :list(_, _, true) }

internal fn Rule.is_record(self) -> Bool { self is :object(object) and object.kind is :record }

internal fn Rule.standard_name(self, name: Str) -> StandardText {
  claim result.text() == @shape().rewritten_name(name)
  claim @shape().is_standard_name(result.text()) and @shape().is_same_name(name, result.text())

  if self is :object(object) { object.names.standard_text(name) } else { :borrowed(name) }
}

// True if the two rules can only differ in the shapes inside them.
fn Rule.is_alike(self, other: Rule) -> Bool {
  spec a = @shape()
  spec b = other.shape()

  claim if result and every at in 0..a.inner_count() { identical(a.inner(at), b.inner(at)) } {
    identical(a, b)
  }

  match (self, other) {
    (:exact, :exact) | (:ignored, :ignored) | (:number, :number) => true
    (:text(x), :text(y)) => x.is_alike(y)
    (:list(x_kind, _, x_lone), :list(y_kind, _, y_lone)) => x_kind == y_kind and x_lone == y_lone
    (:object(x), :object(y)) => x.is_alike(y)
    else => false
  }
}

// Defaults have at most 100 levels, so `!=` can't run out of stack on them.
fn ObjectRule.is_alike(self, other: ObjectRule) -> Bool {
  if @kind != other.kind or @fields.size != other.fields.size { return false }
  for at in 0..@fields.size {
    if @fields.key_at(at) != other.fields.key_at(at) { return false }
    if @fields.value_at(at).defaults != other.fields.value_at(at).defaults { return false }
  }

  @others.defaults == other.others.defaults and @names.is_alike(other.names)
}

// Rules that are alike have the same hash.
fn Rule.hash(self) -> u64 {
  match self {
    :exact => 0
    :ignored => 1
    :number => 2
    :text(spelling) => spelling.hash()
    :list(kind, _, accepts_lone_value) => fnv.hash_64("{kind} {accepts_lone_value}")
    :object(object) => {
      var hash = object.others.hash(earlier: object.names.hash())
      for name, field in object.fields { hash = field.hash(earlier: fnv.hash_64(name, hash)) }
      hash
    }
  }
}

fn MemberRule.exact() -> MemberRule { MemberRule { shape: proof_only(:exact), defaults: [] } }

fn MemberRule.without_defaults(schema: Schema) -> MemberRule {
  MemberRule { shape: proof_only(schema.shape()), defaults: [] }
}

// `sources` has the JSON text of each default. `field` is only for the failure.
fn MemberRule.new(place: Place, sources: [Text], field: Str? = none) -> MemberRule
    fails BadDefault {
  spec shape = place.shape()

  claim succeeds == all_get_keys(shape, sources)
  claim if fails bad { sources.has(bad.source) and not gets_key(shape, bad.source) }
  claim if succeeds { result.declares(shape, sources) }

  MemberRule { shape: proof_only(shape), defaults: standard_forms(place, sources, field) }
}

// `standard` is in its standard form, so it means the same as a default only if it's equal to one.
// Nothing is copied, since a default can be far larger than the limit on a document.
internal fn MemberRule.is_default(self, standard: Value) -> Bool {
  // As a `proved require`, this condition would make each user's release prove all of normal.stet.
  claim if form.is_canonical(@shape, standard) {
    result == any default in @defaults { means_same(@shape, standard, default) }
  }

  prove every default in @defaults {
    if form.is_canonical(@shape, standard) {
      means_same(@shape, standard, default) == (standard == default)
    }
  } by {
    form.is_unique(@shape, standard, default)
  }

  // `==` is safe here without `Value.equals`. It goes no deeper than the shallower value, and a
  // default has at most 100 levels, counting its lone values' lists.
  @defaults.has(standard)
}

// Adds the defaults to the hash `earlier`.
fn MemberRule.hash(self, earlier: u64) -> u64 {
  var hash = earlier
  for default in @defaults { hash = fnv.hash_64(default.json(), hash) }
  hash
}

// True if the rule has this shape, and its defaults are just the values that match `sources`.
spec fn MemberRule.declares(self, shape: Shape, sources: [Text]) -> Bool {
  identical(@shape, shape) and stand_for(shape, @defaults, sources)
}
