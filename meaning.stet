// What a schema's declarations mean. These definitions never run. They're what the normalizer is
// proved against, so they compare values directly, without rewriting or sorting them.

part proofs/equivalence, proofs/taking_out

import ./amount
import ./pointer
import ./schema as schemas { Shape }
import ./value { Member, Value }

// True if `value` stands for a list of just itself.
pub spec fn is_lone(schema: Shape, value: Value) -> Bool {
  schema.accepts_lone_value() and value is :bool(_) | :number(_) | :text(_) | :object(_)
}

pub spec fn as_list(schema: Shape, value: Value) -> Value {
  if is_lone(schema, value) { :list([value]) } else { value }
}

// The schema that `value` has inside all of the lists that are put around it.
pub spec fn innermost(schema: Shape, value: Value) -> Shape {
  decreases schema.weight()
  claim not is_lone(result, value) and result.weight() <= schema.weight()

  if is_lone(schema, value) { innermost(schema.items(), value) } else { schema }
}

pub spec fn means_same(schema: Shape, a: Value, b: Value) -> Bool {
  decreases (schema.weight(), max(a.weight(), b.weight()), 0)

  if schema.is_ignored() { return true }
  if a is :number(x) and b is :number(y) and schema.compares_by_value() {
    return amount.are_equal(x.source, y.source)
  }

  if as_list(schema, a) is :list(xs) and as_list(schema, b) is :list(ys) {
    item = schema.items()
    return match schema.list_kind() {
      :sequence => xs.size == ys.size
        and every at in 0..xs.size { means_same(item, xs[at], ys[at]) }
      :bag => every z in xs + ys { occurrences(item, z, xs) == occurrences(item, z, ys) }
      :set => (every x in xs {
        any y in ys { means_same(item, x, y) }
      })
        and every y in ys {
          any x in xs { means_same(item, y, x) }
        }
    }
  }

  if a is :text(x) and b is :text(y) { return schema.is_same_text(x, y) }
  if a is :object(xs) and b is :object(ys) {
    return (every x in xs { is_among(schema, x, ys) }) and every y in ys { is_among(schema, y, xs) }
  }

  a == b
}

spec fn total_weight(items: [Value]) -> Int {
  claim every item in items { item.weight() <= result }

  items.sum(item => item.weight())
}

// How many of `items` mean the same as `value`.
pub spec fn occurrences(schema: Shape, value: Value, items: [Value]) -> Int {
  decreases (schema.weight(), max(value.weight(), total_weight(items)), items.size + 1)

  last = items.last() else return 0
  occurrences(schema, value, items[..items.size - 1]) + Int(means_same(schema, value, last))
}

// True if the member's value means the same as one of its defaults. `schema` is its object's.
pub spec fn holds_default(schema: Shape, member: Member) -> Bool {
  decreases (schema.weight(), 0, 0)

  any default in schema.rule_of(member.name).defaults {
    means_same(schema.of_member(member.name), member.value, default)
  }
}

// True if `member` is left out, or one of `members` means the same. `schema` is their object's.
pub spec fn is_among(schema: Shape, member: Member, members: [Member]) -> Bool {
  decreases (
    schema.weight(),
    max(member.value.weight(), members.sum(other => other.value.weight())),
    1,
  )

  field = schema.of_member(member.name)
  schema.leaves_out(member.name) or holds_default(schema, member) or any other in members {
    schema.is_same_name(member.name, other.name) and means_same(field, member.value, other.value)
  }
}

// True if two members whose names mean the same can be in one object. `schema` is that object's.
pub spec fn agree(schema: Shape, a: Member, b: Member) -> Bool {
  means_same(schema.of_member(a.name), a.value, b.value)
    or (holds_default(schema, a) and holds_default(schema, b))
}

// True if some object that isn't ignored has two members whose names mean the same, and that don't
// agree.
pub spec fn has_conflict(schema: Shape, value: Value) -> Bool {
  decreases (value.weight(), schema.weight())

  if is_lone(schema, value) { return has_conflict(schema.items(), value) }
  not schema.is_ignored() and match value {
    :null | :bool(_) | :number(_) | :text(_) => false
    :list(items) => any item in items { has_conflict(schema.items(), item) }
    :object(members) => names_clash(schema, members)
      or any member in members { has_conflict(schema.of_member(member.name), member.value) }
  }
}

pub spec fn names_clash(schema: Shape, members: [Member]) -> Bool {
  any a in members {
    any b in members {
      schema.is_same_name(a.name, b.name) and not agree(schema, a, b)
    }
  }
}

// True if the JSON Pointer `path` leads to an object that isn't ignored, and that has members named
// `first` and `second` whose names mean the same, and that don't agree.
pub spec fn is_conflict_at(
  schema: Shape,
  value: Value,
  path: [u8],
  first: [u8],
  second: [u8],
) -> Bool {
  decreases (value.weight(), schema.weight())

  if is_lone(schema, value) {
    return is_conflict_at(schema.items(), value, path, first, second)
  }

  not schema.is_ignored() and match value {
    :null | :bool(_) | :number(_) | :text(_) => false
    :list(items) => any at in 0..items.size {
      step = pointer.to_item(at)
      step.is_prefix_of(path)
        and is_conflict_at(schema.items(), items[at], path[step.size..], first, second)
    }
    :object(members) => (path.is_empty() and are_clashing(schema, members, first, second))
      or any member in members {
        step = pointer.to_member(member.name)
        step.is_prefix_of(path)
          and is_conflict_at(
            schema.of_member(member.name),
            member.value,
            path[step.size..],
            first,
            second,
          )
      }
  }
}

pub spec fn are_clashing(schema: Shape, members: [Member], first: [u8], second: [u8]) -> Bool {
  schema.is_same_name(first, second) and any a in members {
    any b in members {
      a.name == first and b.name == second and not agree(schema, a, b)
    }
  }
}

// True if `b` is `a` with any number of the members that hold a default taken out, at any depth.
pub spec fn lacks_only_defaults(schema: Shape, a: Value, b: Value) -> Bool {
  decreases (a.weight(), 0, schema.weight())

  if is_lone(schema, a) and is_lone(schema, b) { return lacks_only_defaults(schema.items(), a, b) }
  if a is :list(xs) and b is :list(ys) {
    return xs.size == ys.size
      and every at in 0..xs.size { lacks_only_defaults(schema.items(), xs[at], ys[at]) }
  }

  if a is :object(xs) and b is :object(ys) {
    return (every x in xs {
      holds_default(schema, x) or any y in ys { is_kept_as(schema, x, y) }
    })
      and every y in ys {
        any x in xs { is_kept_as(schema, x, y) }
      }
  }

  a == b
}

spec fn is_kept_as(schema: Shape, x: Member, y: Member) -> Bool {
  decreases (x.value.weight(), 1, 0)

  x.name == y.name and lacks_only_defaults(schema.of_member(x.name), x.value, y.value)
}
