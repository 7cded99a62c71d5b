// Taking out members that hold a default keeps a value's meaning, and makes no conflict.

part of meaning

pub proof fn taking_out_keeps_meaning(schema: Shape, a: Value, b: Value) {
  decreases (a.weight(), schema.weight())
  require lacks_only_defaults(schema, a, b)
  claim means_same(schema, a, b)

  if as_list(schema, a) is :list(xs) and as_list(schema, b) is :list(ys) {
    item = schema.items()
    prove every at in 0..xs.size {
      means_same(item, xs[at], ys[at]) and means_same(item, ys[at], xs[at])
    } by {
      taking_out_keeps_meaning(item, xs[at], ys[at])
      symmetric(item, xs[at], ys[at])
    }

    prove every z in xs + ys { occurrences(item, z, xs) == occurrences(item, z, ys) } by {
      same_items_occur_alike(item, z, xs, ys)
    }
  }

  if a is :object(xs) and b is :object(ys) {
    prove every x in xs {
      every y in ys {
        if is_kept_as(schema, x, y) {
          field = schema.of_member(x.name)
          means_same(field, x.value, y.value) and means_same(field, y.value, x.value)
        }
      }
    } by {
      taking_out_keeps_meaning(schema.of_member(x.name), x.value, y.value)
    }
  }
}

pub proof fn taking_out_makes_no_conflict(schema: Shape, a: Value, b: Value) {
  decreases (a.weight(), schema.weight())
  require lacks_only_defaults(schema, a, b), not has_conflict(schema, a)
  claim not has_conflict(schema, b)

  if schema.is_ignored() { return }
  if is_lone(schema, a) {
    taking_out_makes_no_conflict(schema.items(), a, b)
    return
  }

  if a is :list(xs) and b is :list(ys) {
    prove every at in 0..xs.size { not has_conflict(schema.items(), ys[at]) } by {
      taking_out_makes_no_conflict(schema.items(), xs[at], ys[at])
    }
  }

  if a is :object(xs) and b is :object(ys) {
    prove every y in ys { not has_conflict(schema.of_member(y.name), y.value) } by {
      if xs.first_where(x => is_kept_as(schema, x, y)) is some(x) {
        taking_out_makes_no_conflict(schema.of_member(x.name), x.value, y.value)
      }
    }

    prove every p in ys {
      every q in ys {
        if schema.is_same_name(p.name, q.name) { agree(schema, p, q) }
      }
    } by {
      if xs.first_where(x => is_kept_as(schema, x, p)) is some(x)
          and xs.first_where(y => is_kept_as(schema, y, q)) is some(y) {
        kept_members_still_agree(schema, x, y, p, q)
      }
    }
  }
}

proof fn kept_members_still_agree(schema: Shape, x: Member, y: Member, p: Member, q: Member) {
  require is_kept_as(schema, x, p), is_kept_as(schema, y, q)
  require schema.is_same_name(x.name, y.name), agree(schema, x, y)
  claim agree(schema, p, q)

  field = schema.of_member(x.name)
  schemas.same_word_same_field(schema, x.name, y.name)
  taking_out_keeps_meaning(field, x.value, p.value)
  same_members_hold_alike(schema, x, p)
  same_members_hold_alike(schema, y, q)
  symmetric(field, x.value, p.value)
  transitive(field, p.value, x.value, y.value)
  transitive(field, p.value, y.value, q.value)
}
