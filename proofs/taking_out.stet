// Taking out members that hold a default keeps a value's meaning, and makes no conflict.

part of meaning

pub proof fn taking_out_keeps_meaning(shape: Shape, a: Value, b: Value) {
  decreases (a.weight(), shape.weight())
  require lacks_only_defaults(shape, a, b)
  claim means_same(shape, a, b)

  if as_list(shape, a) is :list(xs) and as_list(shape, b) is :list(ys) {
    item = shape.items()
    prove every at in 0..xs.size {
      means_same(item, xs[at], ys[at]) and means_same(item, ys[at], xs[at])
    } by {
      taking_out_keeps_meaning(item, xs[at], ys[at])
      symmetric(item, xs[at], ys[at])
    }

    prove every z in xs + ys { occurrences(item, z, xs) == occurrences(item, z, ys) } by {
      same_items_occur_alike(item, z, xs, ys)
    }
  }

  if a is :object(xs) and b is :object(ys) {
    prove every x in xs {
      every y in ys {
        if is_kept_as(shape, x, y) {
          field = shape.of_member(x.name)
          means_same(field, x.value, y.value) and means_same(field, y.value, x.value)
        }
      }
    } by {
      taking_out_keeps_meaning(shape.of_member(x.name), x.value, y.value)
    }
  }
}

pub proof fn taking_out_makes_no_conflict(shape: Shape, a: Value, b: Value) {
  decreases (a.weight(), shape.weight())
  require lacks_only_defaults(shape, a, b), not has_conflict(shape, a)
  claim not has_conflict(shape, b)

  if shape.is_ignored() { return }
  if is_lone(shape, a) {
    taking_out_makes_no_conflict(shape.items(), a, b)
    return
  }

  if a is :list(xs) and b is :list(ys) {
    prove every at in 0..xs.size { not has_conflict(shape.items(), ys[at]) } by {
      taking_out_makes_no_conflict(shape.items(), xs[at], ys[at])
    }
  }

  if a is :object(xs) and b is :object(ys) {
    prove every y in ys { not has_conflict(shape.of_member(y.name), y.value) } by {
      if xs.first_where(x => is_kept_as(shape, x, y)) is some(x) {
        taking_out_makes_no_conflict(shape.of_member(x.name), x.value, y.value)
      }
    }

    prove every p in ys {
      every q in ys {
        if shape.is_same_name(p.name, q.name) { agree(shape, p, q) }
      }
    } by {
      if xs.first_where(x => is_kept_as(shape, x, p)) is some(x)
          and xs.first_where(y => is_kept_as(shape, y, q)) is some(y) {
        kept_members_still_agree(shape, x, y, p, q)
      }
    }
  }
}

proof fn kept_members_still_agree(shape: Shape, x: Member, y: Member, p: Member, q: Member) {
  require is_kept_as(shape, x, p), is_kept_as(shape, y, q)
  require shape.is_same_name(x.name, y.name), agree(shape, x, y)
  claim agree(shape, p, q)

  field = shape.of_member(x.name)
  schema.same_word_same_field(shape, x.name, y.name)
  taking_out_keeps_meaning(field, x.value, p.value)
  same_members_hold_alike(shape, x, p)
  same_members_hold_alike(shape, y, q)
  symmetric(field, x.value, p.value)
  transitive(field, p.value, x.value, y.value)
  transitive(field, p.value, y.value, q.value)
}
