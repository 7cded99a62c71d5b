// Compares the package with the model, on drawn schemas and documents.

import canonical { AmbiguousAlias, BadDefault, RepeatedField }
import random
import ./checks { run_every_check }
import ./drawing {
  draw_fields, draw_group, draw_object_schema, draw_schema, draw_schema_with_defaults,
  draw_schema_with_lone_values, draw_spelling, pick, with_any_defaults,
}
import ./model { Declared, Field, can_add_field, can_add_group, has_bad_default, words }

test "keys, conflicts and limits agree with the model under plain schemas" (seed: u32) {
  var rng = random.new(seed)
  for _ in 0..20 { run_every_check(edit rng, draw_schema(edit rng, 3)) }
}

test "keys, conflicts and limits agree with the model when there are defaults" (seed: u32) {
  var rng = random.new(seed)
  for _ in 0..20 {
    run_every_check(edit rng, draw_schema_with_defaults(edit rng))
  }
}

test "keys, conflicts and limits agree with the model when lists accept lone values" (seed: u32) {
  var rng = random.new(seed)
  for _ in 0..20 {
    run_every_check(edit rng, draw_schema_with_lone_values(edit rng))
  }
}

test "a group of aliases is refused exactly when it overlaps another" (seed: u32) {
  var rng = random.new(seed)
  rules = draw_spelling(edit rng)
  group = draw_group(edit rng)
  var more = copy rules
  more.groups.insert(rng.below(rules.groups.size + 1), group)
  if can_add_group(rules, group) {
    expect more.spelling() succeeds
  } else {
    expect more.spelling() fails AmbiguousAlias { .. }
  }
}

test "a field is refused exactly when another's name means the same" (seed: u32) {
  var rng = random.new(seed)
  names = draw_spelling(edit rng)
  fields = draw_fields(edit rng, names, 0)
  name = pick(edit rng, words)
  var more = copy fields
  more.insert(rng.below(fields.size + 1), Field { name, declared: :exact })
  record = Declared.record(names, more, :exact, [])
  if can_add_field(names, fields, name) {
    expect record.schema() succeeds
  } else {
    expect record.schema() fails RepeatedField { .. }
  }
}

test "a schema is refused exactly when the model finds a bad default" (seed: u32) {
  var rng = random.new(seed)
  declared = with_any_defaults(edit rng, draw_object_schema(edit rng))
  if has_bad_default(declared) {
    expect declared.schema() fails BadDefault { .. }
  } else {
    expect declared.schema() succeeds
  }
}
