// Meaning the same is an equivalence: it's reflexive, symmetric and transitive.

part of meaning

pub proof fn occurrences_are_a_count(schema: Shape, value: Value, items: [Value]) {
  about occurrences(schema, value, items)
  claim occurrences(schema, value, items) == items.count(item => means_same(schema, value, item))
}

pub proof fn reflexive(schema: Shape, a: Value) {
  decreases (a.weight(), schema.weight())
  claim means_same(schema, a, a)

  if as_list(schema, a) is :list(items) {
    prove every item in items { means_same(schema.items(), item, item) } by {
      reflexive(schema.items(), item)
    }
  }

  if a is :object(members) {
    prove every member in members { is_among(schema, member, members) } by {
      reflexive(schema.of_member(member.name), member.value)
    }
  }
}

pub proof fn symmetric(schema: Shape, a: Value, b: Value) {
  decreases (a.weight(), schema.weight())
  claim means_same(schema, a, b) == means_same(schema, b, a)

  if as_list(schema, a) is :list(xs) and as_list(schema, b) is :list(ys) and xs.size == ys.size {
    prove every at in 0..xs.size {
      means_same(schema.items(), xs[at], ys[at]) == means_same(schema.items(), ys[at], xs[at])
    } by {
      symmetric(schema.items(), xs[at], ys[at])
    }
  }
}

pub proof fn transitive(schema: Shape, a: Value, b: Value, c: Value) {
  decreases (schema.weight(), max(a.weight(), max(b.weight(), c.weight())), 0)
  claim if means_same(schema, a, b) and means_same(schema, b, c) { means_same(schema, a, c) }

  if schema.is_ignored() or not means_same(schema, a, b) or not means_same(schema, b, c) { return }
  if as_list(schema, a) is :list(xs)
      and as_list(schema, b) is :list(ys)
      and as_list(schema, c) is :list(zs) {
    item = schema.items()
    match schema.list_kind() {
      :sequence => prove every at in 0..xs.size { means_same(item, xs[at], zs[at]) } by {
        transitive(item, xs[at], ys[at], zs[at])
      }
      :bag => prove every w in xs + zs { occurrences(item, w, xs) == occurrences(item, w, zs) } by {
        bags_agree_on(item, w, xs, ys)
        bags_agree_on(item, w, ys, zs)
      }
      :set => {
        // An item's match in `ys` has a match of its own.
        prove every x in xs {
          any z in zs { means_same(item, x, z) }
        } by {
          found_through(item, x, ys, zs)
        }

        prove every z in zs {
          any x in xs { means_same(item, z, x) }
        } by {
          found_through(item, z, ys, xs)
        }
      }
    }
  }

  if as_list(schema, a) is :object(xs) and b is :object(ys) and c is :object(zs) {
    // Each side's members are found on the other side, by way of their matches in `ys`.
    prove every x in xs { is_among(schema, x, zs) } by { among_through(schema, x, ys, zs) }
    prove every z in zs { is_among(schema, z, xs) } by { among_through(schema, z, ys, xs) }
  }
}

spec fn heaviest(value: Value, xs: [Value], ys: [Value]) -> Int {
  max(value.weight(), max(total_weight(xs), total_weight(ys)))
}

// Two bags that agree on how often their own items occur agree on any other value too.
proof fn bags_agree_on(schema: Shape, value: Value, xs: [Value], ys: [Value]) {
  decreases (schema.weight(), heaviest(value, xs, ys), 1)
  require every z in xs + ys { occurrences(schema, z, xs) == occurrences(schema, z, ys) }
  claim occurrences(schema, value, xs) == occurrences(schema, value, ys)

  twin = (xs + ys).first_where(z => means_same(schema, value, z)) else return
  symmetric(schema, value, twin)
  prove every z in xs + ys { means_same(schema, value, z) == means_same(schema, twin, z) } by {
    transitive(schema, value, twin, z)
  }
}

proof fn found_through(schema: Shape, x: Value, ys: [Value], zs: [Value]) {
  decreases (schema.weight(), heaviest(x, ys, zs), 1)
  require any y in ys { means_same(schema, x, y) }
  require every y in ys {
    any z in zs { means_same(schema, y, z) }
  }

  claim any z in zs { means_same(schema, x, z) }

  y = ys.first_where(y => means_same(schema, x, y)) else return
  z = zs.first_where(z => means_same(schema, y, z)) else return
  transitive(schema, x, y, z)
}

proof fn among_through(schema: Shape, x: Member, ys: [Member], zs: [Member]) {
  decreases (
    schema.weight(),
    max(x.value.weight(), max(ys.sum(y => y.value.weight()), zs.sum(z => z.value.weight()))),
    1,
  )
  require is_among(schema, x, ys), every y in ys { is_among(schema, y, zs) }
  claim is_among(schema, x, zs)

  field = schema.of_member(x.name)
  if schema.leaves_out(x.name) or holds_default(schema, x) { return }
  y = ys.first_where(
    y => schema.is_same_name(x.name, y.name) and means_same(field, x.value, y.value)
  ) else return
  default_is_passed_on(schema, x, y)
  z = zs.first_where(
    z => schema.is_same_name(y.name, z.name) and means_same(field, y.value, z.value)
  ) else return
  transitive(field, x.value, y.value, z.value)
}

proof fn default_is_passed_on(schema: Shape, a: Member, b: Member) {
  decreases (schema.weight(), 0, 0)
  require schema.is_same_name(a.name, b.name),
    means_same(schema.of_member(a.name), a.value, b.value)
  claim if holds_default(schema, b) { holds_default(schema, a) }

  field = schema.of_member(a.name)
  default =
    schema.rule_of(a.name).defaults.first_where(d => means_same(field, b.value, d)) else return
  transitive(field, a.value, b.value, default)
}

pub proof fn same_members_hold_alike(schema: Shape, a: Member, b: Member) {
  require schema.is_same_name(a.name, b.name),
    means_same(schema.of_member(a.name), a.value, b.value)
  claim holds_default(schema, a) == holds_default(schema, b)

  symmetric(schema.of_member(a.name), a.value, b.value)
  default_is_passed_on(schema, b, a)
}

pub proof fn same_items_occur_alike(schema: Shape, value: Value, xs: [Value], ys: [Value]) {
  decreases xs.size
  require xs.size == ys.size, every at in 0..xs.size { means_same(schema, xs[at], ys[at]) }
  claim occurrences(schema, value, xs) == occurrences(schema, value, ys)

  if xs.is_empty() { return }
  last = xs.size - 1
  symmetric(schema, xs[last], ys[last])
  transitive(schema, value, xs[last], ys[last])
  same_items_occur_alike(schema, value, xs[..last], ys[..last])
}

pub proof fn lone_value_means_its_item(schema: Shape, lone: Value, item: Value) {
  require is_lone(schema, lone), means_same(schema.items(), lone, item)
  claim means_same(schema, lone, :list([item]))

  inner = schema.items()
  symmetric(inner, lone, item)
  prove every z in [lone, item] {
    occurrences(inner, z, [lone]) == occurrences(inner, z, [item])
  } by {
    same_items_occur_alike(inner, z, [lone], [item])
  }
}

pub proof fn lone_values_compare_as_items(schema: Shape, a: Value, b: Value) {
  require is_lone(schema, a), is_lone(schema, b)
  claim means_same(schema, a, b) == means_same(schema.items(), a, b)

  item = schema.items()
  reflexive(item, a)
  if means_same(item, a, b) { lone_value_means_its_item(schema, a, b) }
}
