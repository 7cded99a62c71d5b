// What a schema's declarations mean. These definitions never run. They're what the normalizer is
// proved against, so they compare values directly, without rewriting or sorting them.

part proofs/equivalence, proofs/taking_out

import ./amount
import ./pointer
import ./schema { Shape }
import ./value { Member, Value }

// True if `value` stands for a list of just itself.
pub spec fn is_lone(shape: Shape, value: Value) -> Bool {
  shape.accepts_lone_value() and value is :bool(_) | :number(_) | :text(_) | :object(_)
}

pub spec fn as_list(shape: Shape, value: Value) -> Value {
  if is_lone(shape, value) { :list([value]) } else { value }
}

// The shape that `value` has inside all of the lists that are put around it.
pub spec fn innermost(shape: Shape, value: Value) -> Shape {
  decreases shape.weight()
  claim not is_lone(result, value) and result.weight() <= shape.weight()

  if is_lone(shape, value) { innermost(shape.items(), value) } else { shape }
}

pub spec fn means_same(shape: Shape, a: Value, b: Value) -> Bool {
  decreases (shape.weight(), max(a.weight(), b.weight()), 0)

  if shape.is_ignored() { return true }
  if a is :number(x) and b is :number(y) and shape.compares_by_value() {
    return amount.are_equal(x.source, y.source)
  }

  if as_list(shape, a) is :list(xs) and as_list(shape, b) is :list(ys) {
    item = shape.items()
    return match shape.list_kind() {
      :sequence => xs.size == ys.size
        and every at in 0..xs.size { means_same(item, xs[at], ys[at]) }
      :bag => every z in xs + ys { occurrences(item, z, xs) == occurrences(item, z, ys) }
      :set => (every x in xs {
        any y in ys { means_same(item, x, y) }
      })
        and every y in ys {
          any x in xs { means_same(item, y, x) }
        }
    }
  }

  if a is :text(x) and b is :text(y) { return shape.is_same_text(x, y) }
  if a is :object(xs) and b is :object(ys) {
    return (every x in xs { is_among(shape, x, ys) }) and every y in ys { is_among(shape, y, xs) }
  }

  a == b
}

spec fn total_weight(items: [Value]) -> Int {
  claim every item in items { item.weight() <= result }

  items.sum(item => item.weight())
}

// How many of `items` mean the same as `value`.
pub spec fn occurrences(shape: Shape, value: Value, items: [Value]) -> Int {
  decreases (shape.weight(), max(value.weight(), total_weight(items)), items.size + 1)

  last = items.last() else return 0
  occurrences(shape, value, items[..items.size - 1]) + Int(means_same(shape, value, last))
}

// True if the member's value means the same as one of its defaults. `shape` is its object's.
pub spec fn holds_default(shape: Shape, member: Member) -> Bool {
  decreases (shape.weight(), 0, 0)

  any default in shape.rule_of(member.name).defaults {
    means_same(shape.of_member(member.name), member.value, default)
  }
}

// True if `member` is left out, or one of `members` means the same. `shape` is their object's.
pub spec fn is_among(shape: Shape, member: Member, members: [Member]) -> Bool {
  decreases (
    shape.weight(),
    max(member.value.weight(), members.sum(other => other.value.weight())),
    1,
  )

  field = shape.of_member(member.name)
  shape.leaves_out(member.name) or holds_default(shape, member) or any other in members {
    shape.is_same_name(member.name, other.name) and means_same(field, member.value, other.value)
  }
}

// True if two members whose names mean the same can be in one object. `shape` is that object's.
pub spec fn agree(shape: Shape, a: Member, b: Member) -> Bool {
  means_same(shape.of_member(a.name), a.value, b.value)
    or (holds_default(shape, a) and holds_default(shape, b))
}

// True if some object that isn't ignored has two members whose names mean the same, and that don't
// agree.
pub spec fn has_conflict(shape: Shape, value: Value) -> Bool {
  decreases (value.weight(), shape.weight())

  if is_lone(shape, value) { return has_conflict(shape.items(), value) }
  not shape.is_ignored() and match value {
    :null | :bool(_) | :number(_) | :text(_) => false
    :list(items) => any item in items { has_conflict(shape.items(), item) }
    :object(members) => names_clash(shape, members)
      or any member in members { has_conflict(shape.of_member(member.name), member.value) }
  }
}

pub spec fn names_clash(shape: Shape, members: [Member]) -> Bool {
  any a in members {
    any b in members {
      shape.is_same_name(a.name, b.name) and not agree(shape, a, b)
    }
  }
}

// True if the JSON Pointer `path` leads to an object that isn't ignored, and that has members named
// `first` and `second` whose names mean the same, and that don't agree.
pub spec fn is_conflict_at(
  shape: Shape,
  value: Value,
  path: [u8],
  first: [u8],
  second: [u8],
) -> Bool {
  decreases (value.weight(), shape.weight())

  if is_lone(shape, value) {
    return is_conflict_at(shape.items(), value, path, first, second)
  }

  not shape.is_ignored() and match value {
    :null | :bool(_) | :number(_) | :text(_) => false
    :list(items) => any at in 0..items.size {
      step = pointer.to_item(at)
      step.is_prefix_of(path)
        and is_conflict_at(shape.items(), items[at], path[step.size..], first, second)
    }
    :object(members) => (path.is_empty() and are_clashing(shape, members, first, second))
      or any member in members {
        step = pointer.to_member(member.name)
        step.is_prefix_of(path)
          and is_conflict_at(
            shape.of_member(member.name),
            member.value,
            path[step.size..],
            first,
            second,
          )
      }
  }
}

pub spec fn are_clashing(shape: Shape, members: [Member], first: [u8], second: [u8]) -> Bool {
  shape.is_same_name(first, second) and any a in members {
    any b in members {
      a.name == first and b.name == second and not agree(shape, a, b)
    }
  }
}

// True if `b` is `a` with any number of the members that hold a default taken out, at any depth.
pub spec fn lacks_only_defaults(shape: Shape, a: Value, b: Value) -> Bool {
  decreases (a.weight(), 0, shape.weight())

  if is_lone(shape, a) and is_lone(shape, b) { return lacks_only_defaults(shape.items(), a, b) }
  if a is :list(xs) and b is :list(ys) {
    return xs.size == ys.size
      and every at in 0..xs.size { lacks_only_defaults(shape.items(), xs[at], ys[at]) }
  }

  if a is :object(xs) and b is :object(ys) {
    return (every x in xs {
      holds_default(shape, x) or any y in ys { is_kept_as(shape, x, y) }
    })
      and every y in ys {
        any x in xs { is_kept_as(shape, x, y) }
      }
  }

  a == b
}

spec fn is_kept_as(shape: Shape, x: Member, y: Member) -> Bool {
  decreases (x.value.weight(), 1, 0)

  x.name == y.name and lacks_only_defaults(shape.of_member(x.name), x.value, y.value)
}
