// Meaning the same is an equivalence: it's reflexive, symmetric and transitive.

part of meaning

pub proof fn occurrences_are_a_count(shape: Shape, value: Value, items: [Value]) {
  about occurrences(shape, value, items)
  claim occurrences(shape, value, items) == items.count(item => means_same(shape, value, item))
}

pub proof fn reflexive(shape: Shape, a: Value) {
  decreases (a.weight(), shape.weight())
  claim means_same(shape, a, a)

  if as_list(shape, a) is :list(items) {
    prove every item in items { means_same(shape.items(), item, item) } by {
      reflexive(shape.items(), item)
    }
  }

  if a is :object(members) {
    prove every member in members { is_among(shape, member, members) } by {
      reflexive(shape.of_member(member.name), member.value)
    }
  }
}

pub proof fn symmetric(shape: Shape, a: Value, b: Value) {
  decreases (a.weight(), shape.weight())
  claim means_same(shape, a, b) == means_same(shape, b, a)

  if as_list(shape, a) is :list(xs) and as_list(shape, b) is :list(ys) and xs.size == ys.size {
    prove every at in 0..xs.size {
      means_same(shape.items(), xs[at], ys[at]) == means_same(shape.items(), ys[at], xs[at])
    } by {
      symmetric(shape.items(), xs[at], ys[at])
    }
  }
}

pub proof fn transitive(shape: Shape, a: Value, b: Value, c: Value) {
  decreases (shape.weight(), max(a.weight(), max(b.weight(), c.weight())), 0)
  claim if means_same(shape, a, b) and means_same(shape, b, c) { means_same(shape, a, c) }

  if shape.is_ignored() or not means_same(shape, a, b) or not means_same(shape, b, c) { return }
  if as_list(shape, a) is :list(xs)
      and as_list(shape, b) is :list(ys)
      and as_list(shape, c) is :list(zs) {
    item = shape.items()
    match shape.list_kind() {
      :sequence => prove every at in 0..xs.size { means_same(item, xs[at], zs[at]) } by {
        transitive(item, xs[at], ys[at], zs[at])
      }
      :bag => prove every w in xs + zs { occurrences(item, w, xs) == occurrences(item, w, zs) } by {
        bags_agree_on(item, w, xs, ys)
        bags_agree_on(item, w, ys, zs)
      }
      :set => {
        // An item's match in `ys` has a match of its own.
        prove every x in xs {
          any z in zs { means_same(item, x, z) }
        } by {
          found_through(item, x, ys, zs)
        }

        prove every z in zs {
          any x in xs { means_same(item, z, x) }
        } by {
          found_through(item, z, ys, xs)
        }
      }
    }
  }

  if as_list(shape, a) is :object(xs) and b is :object(ys) and c is :object(zs) {
    // Each side's members are found on the other side, by way of their matches in `ys`.
    prove every x in xs { is_among(shape, x, zs) } by { among_through(shape, x, ys, zs) }
    prove every z in zs { is_among(shape, z, xs) } by { among_through(shape, z, ys, xs) }
  }
}

spec fn heaviest(value: Value, xs: [Value], ys: [Value]) -> Int {
  max(value.weight(), max(total_weight(xs), total_weight(ys)))
}

// Two bags that agree on how often their own items occur agree on any other value too.
proof fn bags_agree_on(shape: Shape, value: Value, xs: [Value], ys: [Value]) {
  decreases (shape.weight(), heaviest(value, xs, ys), 1)
  require every z in xs + ys { occurrences(shape, z, xs) == occurrences(shape, z, ys) }
  claim occurrences(shape, value, xs) == occurrences(shape, value, ys)

  twin = (xs + ys).first_where(z => means_same(shape, value, z)) else return
  symmetric(shape, value, twin)
  prove every z in xs + ys { means_same(shape, value, z) == means_same(shape, twin, z) } by {
    transitive(shape, value, twin, z)
  }
}

proof fn found_through(shape: Shape, x: Value, ys: [Value], zs: [Value]) {
  decreases (shape.weight(), heaviest(x, ys, zs), 1)
  require any y in ys { means_same(shape, x, y) }
  require every y in ys {
    any z in zs { means_same(shape, y, z) }
  }

  claim any z in zs { means_same(shape, x, z) }

  y = ys.first_where(y => means_same(shape, x, y)) else return
  z = zs.first_where(z => means_same(shape, y, z)) else return
  transitive(shape, x, y, z)
}

proof fn among_through(shape: Shape, x: Member, ys: [Member], zs: [Member]) {
  decreases (
    shape.weight(),
    max(x.value.weight(), max(ys.sum(y => y.value.weight()), zs.sum(z => z.value.weight()))),
    1,
  )
  require is_among(shape, x, ys), every y in ys { is_among(shape, y, zs) }
  claim is_among(shape, x, zs)

  field = shape.of_member(x.name)
  if shape.leaves_out(x.name) or holds_default(shape, x) { return }
  y = ys.first_where(
    y => shape.is_same_name(x.name, y.name) and means_same(field, x.value, y.value)
  ) else return
  default_is_passed_on(shape, x, y)
  z = zs.first_where(
    z => shape.is_same_name(y.name, z.name) and means_same(field, y.value, z.value)
  ) else return
  transitive(field, x.value, y.value, z.value)
}

proof fn default_is_passed_on(shape: Shape, a: Member, b: Member) {
  decreases (shape.weight(), 0, 0)
  require shape.is_same_name(a.name, b.name), means_same(shape.of_member(a.name), a.value, b.value)
  claim if holds_default(shape, b) { holds_default(shape, a) }

  field = shape.of_member(a.name)
  default =
    shape.rule_of(a.name).defaults.first_where(d => means_same(field, b.value, d)) else return
  transitive(field, a.value, b.value, default)
}

pub proof fn same_members_hold_alike(shape: Shape, a: Member, b: Member) {
  require shape.is_same_name(a.name, b.name), means_same(shape.of_member(a.name), a.value, b.value)
  claim holds_default(shape, a) == holds_default(shape, b)

  symmetric(shape.of_member(a.name), a.value, b.value)
  default_is_passed_on(shape, b, a)
}

pub proof fn same_items_occur_alike(shape: Shape, value: Value, xs: [Value], ys: [Value]) {
  decreases xs.size
  require xs.size == ys.size, every at in 0..xs.size { means_same(shape, xs[at], ys[at]) }
  claim occurrences(shape, value, xs) == occurrences(shape, value, ys)

  if xs.is_empty() { return }
  last = xs.size - 1
  symmetric(shape, xs[last], ys[last])
  transitive(shape, value, xs[last], ys[last])
  same_items_occur_alike(shape, value, xs[..last], ys[..last])
}

pub proof fn lone_value_means_its_item(shape: Shape, lone: Value, item: Value) {
  require is_lone(shape, lone), means_same(shape.items(), lone, item)
  claim means_same(shape, lone, :list([item]))

  inner = shape.items()
  symmetric(inner, lone, item)
  prove every z in [lone, item] {
    occurrences(inner, z, [lone]) == occurrences(inner, z, [item])
  } by {
    same_items_occur_alike(inner, z, [lone], [item])
  }
}

pub proof fn lone_values_compare_as_items(shape: Shape, a: Value, b: Value) {
  require is_lone(shape, a), is_lone(shape, b)
  claim means_same(shape, a, b) == means_same(shape.items(), a, b)

  item = shape.items()
  reflexive(item, a)
  if means_same(item, a, b) { lone_value_means_its_item(shape, a, b) }
}
