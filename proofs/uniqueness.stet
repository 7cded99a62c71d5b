// Each meaning has only one standard form, and that form has no conflict or repeated name.

part of form

pub proof fn is_unique(shape: Shape, a: Value, b: Value) {
  decreases max(a.weight(), b.weight())
  require is_canonical(shape, a), is_canonical(shape, b)
  claim means_same(shape, a, b) == (a == b)

  meaning.reflexive(shape, a)
  if shape.is_ignored() or not means_same(shape, a, b) { return }
  if a is :list(xs) and b is :list(ys) {
    item = shape.items()
    prove every x in xs + ys {
      every y in xs + ys { means_same(item, x, y) == (x == y) }
    } by {
      is_unique(item, x, y)
    }

    match shape.list_kind() {
      :sequence => prove xs == ys
      :bag => sorted_bags_agree(xs, ys)
      :set => same_members_sorted(xs, ys, (x, y) => sorts_before(x, y))
    }
  }

  if a is :object(xs) and b is :object(ys) {
    prove every x in xs { ys.has(x) } by {
      prove every y in ys {
        if shape.is_same_name(x.name, y.name)
            and means_same(shape.of_member(x.name), x.value, y.value) {
          x == y
        }
      } by {
        prove x.name == y.name
        is_unique(shape.of_member(x.name), x.value, y.value)
      }
    }

    prove every y in ys { xs.has(y) } by {
      prove every x in xs {
        if shape.is_same_name(y.name, x.name)
            and means_same(shape.of_member(y.name), y.value, x.value) {
          x == y
        }
      } by {
        prove x.name == y.name
        is_unique(shape.of_member(y.name), y.value, x.value)
      }
    }

    same_members_sorted(xs, ys, (x, y) => x.name < y.name)
  }
}

proof fn sorted_bags_agree(xs: [Value], ys: [Value]) {
  require is_arranged(:bag, xs), is_arranged(:bag, ys), is_permutation(xs, ys)
  claim xs == ys

  prove every at in 1..ys.size { sorts_before(ys[at - 1], ys[at]) or ys[at - 1] == ys[at] } by {
    values.text_tells_values_apart(ys[at - 1], ys[at])
  }
}

pub proof fn has_no_conflict(shape: Shape, value: Value) {
  decreases value.weight()
  require is_canonical(shape, value)
  claim not has_conflict(shape, value)

  if value is :list(items) {
    prove every item in items { not has_conflict(shape.items(), item) } by {
      has_no_conflict(shape.items(), item)
    }
  }

  if value is :object(members) {
    prove every member in members {
      field = shape.of_member(member.name)
      not has_conflict(field, member.value) and means_same(field, member.value, member.value)
    } by {
      has_no_conflict(shape.of_member(member.name), member.value)
      meaning.reflexive(shape.of_member(member.name), member.value)
    }
  }
}

pub proof fn has_distinct_names(shape: Shape, value: Value) {
  decreases value.weight()
  require is_canonical(shape, value)
  claim value.has_distinct_names()

  if value is :list(items) {
    prove every item in items { item.has_distinct_names() } by {
      has_distinct_names(shape.items(), item)
    }
  }

  if value is :object(members) {
    prove every member in members { member.value.has_distinct_names() } by {
      has_distinct_names(shape.of_member(member.name), member.value)
    }
  }
}

// `x` and `y` are the standard forms of `a` and `b`.
pub proof fn standard_forms_compare_alike(shape: Shape, a: Value, b: Value, x: Value, y: Value) {
  require means_same(shape, a, x), is_canonical(shape, x)
  require means_same(shape, b, y), is_canonical(shape, y)
  claim means_same(shape, a, b) == (x == y)

  is_unique(shape, x, y)
  meaning.symmetric(shape, a, x)
  meaning.transitive(shape, x, a, b)
}

pub proof fn key_is_as_deep(shape: Shape, original: Value, standard: Value, levels: Int) {
  require means_same(shape, original, standard), is_canonical(shape, standard)
  claim key_is_within(shape, original, levels) == standard.is_within(levels)

  prove every other: Value {
    if is_canonical(shape, other) and means_same(shape, original, other) { other == standard }
  } by {
    standard_forms_compare_alike(shape, original, original, other, standard)
  }
}

pub proof fn is_no_deeper(shape: Shape, original: Value, standard: Value, levels: Int) {
  decreases standard.weight()
  require means_same(shape, original, standard), is_canonical(shape, standard)
  require original.is_within(levels), shape.accepts_no_lone_value_anywhere()
  claim standard.is_within(levels)

  if shape.is_ignored() { return }
  if original is :list(xs) and standard is :list(ys) {
    item = shape.items()
    prove every y in ys { y.is_within(levels - 1) } by {
      meaning.reflexive(item, y)
      prove every x in xs { means_same(item, x, y) == means_same(item, y, x) } by {
        meaning.symmetric(item, x, y)
      }

      prove any x in xs { means_same(item, x, y) }
      if xs.first_where(x => means_same(item, x, y)) is some(x) {
        is_no_deeper(item, x, y, levels - 1)
      }
    }
  }

  if original is :object(xs) and standard is :object(ys) {
    prove every y in ys { y.value.is_within(levels - 1) } by {
      field = shape.of_member(y.name)
      if xs.first_where(x => means_same(field, y.value, x.value)) is some(x) {
        is_no_deeper(field, x.value, y.value, levels - 1)
      }
    }
  }
}
