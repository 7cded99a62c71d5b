// What each row of the README's table of schemas means, starting from the function that a user
// calls. proved.stet then shows that keys match exactly when `means_same` is true. A record's row
// is claimed on `Schema.record` itself.

import json
import ./amount { amount_of }
import ./canonical { Schema, Spelling }
import ./defaults { matches }
import ./meaning { holds_default, means_same }
import ./schema as schemas { Shape }
import ./value { Member, Value }

pub proof fn ignored_hides_every_difference(a: Value, b: Value) {
  claim means_same(Schema.ignored().shape(), a, b)
    and not meaning.has_conflict(Schema.ignored().shape(), a)
}

pub proof fn exact_hides_only_the_order_of_members(a: Value, b: Value) {
  spec exact = Schema.exact().shape()

  claim means_same(exact, a, b)
    == if a is :list(xs) and b is :list(ys) {
      xs.size == ys.size and every at in 0..xs.size { means_same(exact, xs[at], ys[at]) }
    } else if a is :object(xs) and b is :object(ys) {
      (every x in xs {
        any y in ys { x.name == y.name and means_same(exact, x.value, y.value) }
      })
        and every y in ys {
          any x in xs { y.name == x.name and means_same(exact, y.value, x.value) }
        }
    } else {
      a == b
    }
}

pub proof fn number_hides_how_a_value_is_written(a: Value, b: Value) {
  claim means_same(Schema.number().shape(), a, b)
    == if a is :number(x) and b is :number(y) {
      amount.have_one_value(amount_of(x.source), amount_of(y.source))
    } else {
      means_same(Schema.exact().shape(), a, b)
    }
}

// The harm would be two ids or amounts that are taken for one, as happens past 2^53 in a float. So
// whatever the schema, two whole numbers that are written plainly are the same only if their digits
// are.
pub proof fn whole_numbers_are_never_rounded(shape: Shape, a: json.Number, b: json.Number) {
  decreases shape.weight()
  require not meaning.innermost(shape, :number(a)).is_ignored()
  require amount.are_digits(a.source), amount.are_digits(b.source)
  claim means_same(shape, :number(a), :number(b)) == (a == b)

  amount.whole_numbers_have_one_spelling(a.source, b.source)
  if shape.accepts_lone_value() {
    whole_numbers_are_never_rounded(shape.items(), a, b)
    meaning.lone_values_compare_as_items(shape, :number(a), :number(b))
  }
}

pub proof fn text_hides_spelling(spelling: Spelling, a: Value, b: Value) {
  claim means_same(Schema.text(spelling).shape(), a, b)
    == if a is :text(x) and b is :text(y) {
      spelling.is_same_word(x, y)
    } else {
      means_same(Schema.exact().shape(), a, b)
    }
}

pub proof fn list_compares_in_order(item: Schema, a: Value, b: Value) {
  claim means_same(Schema.list(item).shape(), a, b)
    == if a is :list(xs) and b is :list(ys) {
      xs.size == ys.size and every at in 0..xs.size { means_same(item.shape(), xs[at], ys[at]) }
    } else {
      means_same(Schema.exact().shape(), a, b)
    }
}

pub proof fn bag_hides_order(item: Schema, a: Value, b: Value) {
  claim means_same(Schema.bag(item).shape(), a, b)
    == if a is :list(xs) and b is :list(ys) {
      every z in xs + ys {
        xs.count(x => means_same(item.shape(), z, x))
          == ys.count(y => means_same(item.shape(), z, y))
      }
    } else {
      means_same(Schema.exact().shape(), a, b)
    }
}

pub proof fn set_hides_order_and_repeats(item: Schema, a: Value, b: Value) {
  claim means_same(Schema.set(item).shape(), a, b)
    == if a is :list(xs) and b is :list(ys) {
      (every x in xs {
        any y in ys { means_same(item.shape(), x, y) }
      })
        and every y in ys {
          any x in xs { means_same(item.shape(), y, x) }
        }
    } else {
      means_same(Schema.exact().shape(), a, b)
    }
}

spec fn in_a_list(value: Value) -> Value {
  if value is :null | :list(_) { value } else { :list([value]) }
}

// With the option on, two values compare as they would with it off, once each lone one is in a
// list.
pub proof fn a_lone_value_stands_for_a_list_of_one(item: Schema, a: Value, b: Value) {
  claim means_same(Schema.list(item, accept_lone_value: true).shape(), a, b)
    == means_same(Schema.list(item).shape(), in_a_list(a), in_a_list(b))
  claim means_same(Schema.bag(item, accept_lone_value: true).shape(), a, b)
    == means_same(Schema.bag(item).shape(), in_a_list(a), in_a_list(b))
  claim means_same(Schema.set(item, accept_lone_value: true).shape(), a, b)
    == means_same(Schema.set(item).shape(), in_a_list(a), in_a_list(b))
}

pub proof fn map_hides_the_spelling_of_keys(keys: Spelling, values: Schema, a: Value, b: Value) {
  claim means_same(Schema.map(keys, values).shape(), a, b)
    == if a is :object(xs) and b is :object(ys) {
      (every x in xs {
        any y in ys {
          keys.is_same_word(x.name, y.name) and means_same(values.shape(), x.value, y.value)
        }
      })
        and every y in ys {
          any x in xs {
            keys.is_same_word(y.name, x.name) and means_same(values.shape(), y.value, x.value)
          }
        }
    } else {
      means_same(Schema.exact().shape(), a, b)
    }
}

// The harm would be a request about Bob that's thrown away as a repeat of one about Alice. So
// whatever a map says of its values, it's never taken for one that lacks any of its keys.
pub proof fn a_map_never_loses_a_key(keys: Spelling, values: Schema, xs: List<Member>, b: Value) {
  claim if means_same(Schema.map(keys, values).shape(), :object(xs), b) {
    b is :object(ys) and every x in xs {
      any y in ys { keys.is_same_word(x.name, y.name) }
    }
  }
}

pub proof fn a_map_has_the_defaults_that_it_was_given(
  keys: Spelling,
  values: Schema,
  defaults: List<Text>,
  member: Member,
) {
  claim if Schema.map_with_defaults(keys, values, defaults) returns schema {
    holds_default(schema.shape(), member)
      == any source in defaults { matches(values.shape(), member.value, source) }
  }
}

// Nor does a default cost such a map its keys.
pub proof fn a_map_of_ignored_values_has_no_defaults(
  keys: Spelling,
  defaults: List<Text>,
  member: Member,
) {
  claim if Schema.map_with_defaults(keys, Schema.ignored(), defaults) returns schema {
    not holds_default(schema.shape(), member) and not schema.shape().leaves_out(member.name)
  }
}

// Nothing accepts a lone value unless I turn the option on. A record's members have the schemas
// that I gave them, which is claimed on `Schema.record`.
pub proof fn no_lone_value_is_accepted_by_default(spelling: Spelling, inner: Schema) {
  require inner.shape().accepts_no_lone_value_anywhere()
  claim every schema in [
    Schema.exact(),
    Schema.ignored(),
    Schema.number(),
    Schema.text(spelling),
    Schema.list(inner),
    Schema.bag(inner),
    Schema.set(inner),
    Schema.map(spelling, inner),
  ] {
    schema.shape().accepts_no_lone_value_anywhere()
  }
}

// The harm would be a difference that's ignored though I never asked for that. So an argument that
// I leave out hides nothing.
pub fn a_spelling_is_exact_by_default() -> Spelling {
  claim succeeds and every a: Text, b: Text { result.is_same_word(a, b) == (a == b) }

  Spelling()
}

pub fn a_record_is_exact_by_default() -> Schema {
  claim succeeds and every a: Value, b: Value {
    means_same(result.shape(), a, b) == means_same(Schema.exact().shape(), a, b)
  }

  Schema.record([])
}

pub fn a_record_has_no_defaults_by_default() -> Schema {
  claim succeeds and every a: Value, b: Value {
    means_same(result.shape(), a, b) == means_same(Schema.exact().shape(), a, b)
  }

  Schema.record_with_defaults([])
}
