// Agreeing with the model means little unless what's drawn often reaches the hard cases.

import random
import ./checks { Larger, Outcome, compare_a_pair, try_the_depth, try_the_limit }
import ./drawing {
  draw_doc, draw_object_schema, draw_schema, draw_schema_with_lone_values, near_copy,
  with_any_defaults, with_defaults,
}
import ./model {
  conflicts, has_bad_default, holds_default, is_lone, is_same, is_same_word, name_rules, of_member,
}

test "the drawn pairs often have each outcome" {
  var rng = random.new(1)
  outcomes = List.filled_by(2_000, _ => compare_a_pair(edit rng, draw_schema(edit rng, 3)))
  for outcome in Outcome.all { expect outcomes.count(each => each == outcome) >= 200 }
}

test "the drawn cases often have several groups, several fields and escapes in a path" {
  var rng = random.new(1)
  var with_groups = 0, with_fields = 0, with_escapes = 0
  for _ in 0..2_000 {
    declared = draw_schema(edit rng, 3)
    doc = near_copy(edit rng, declared, draw_doc(edit rng, declared))
    with_groups += Int(name_rules(declared).groups.count(group => group.size > 1) > 1)
    with_fields += Int(declared is :record(_, fields, _, _) and fields.size > 1)
    with_escapes += Int(conflicts(declared, doc, "").any(conflict => conflict.path.has('~')))
  }

  expect with_groups >= 50 and with_fields >= 50 and with_escapes >= 20
}

test "each of the two sizes is often the larger" {
  var rng = random.new(1)
  sizes = List.filled_by(2_000, _ => try_the_limit(edit rng, draw_schema(edit rng, 3)))
  for larger in Larger.all { expect sizes.count(each => each == larger) >= 100 }
}

test "the drawn defaults are often bad, often held, and often meet under one name" {
  var rng = random.new(1)
  var bad = 0, held = 0, agreeing = 0, clashing = 0
  for _ in 0..4_000 {
    object = draw_object_schema(edit rng)
    bad += Int(has_bad_default(with_any_defaults(edit rng, object)))
    declared = with_defaults(edit rng, object)
    :object(members) = near_copy(edit rng, declared, draw_doc(edit rng, declared)) else continue
    for at, (first, value) in members {
      if not holds_default(declared, first, value) { continue }
      held += 1
      for (second, other) in members[at + 1..] {
        if not is_same_word(name_rules(declared), first, second) { continue }
        is_default = holds_default(declared, second, other)
        agreeing += Int(is_default and not is_same(of_member(declared, first), value, other))
        clashing += Int(not is_default)
      }
    }
  }

  expect bad >= 200 and held >= 500 and agreeing >= 10 and clashing >= 50
}

test "the drawn lone values often match a list, conflict, hold a default and deepen the key" {
  var rng = random.new(1)
  var matching = 0, clashing = 0, held = 0, deeper = 0
  for _ in 0..4_000 {
    declared = draw_schema_with_lone_values(edit rng)
    doc = near_copy(edit rng, declared, draw_doc(edit rng, declared))
    other = near_copy(edit rng, declared, doc)
    matching += Int(is_lone(declared, doc) and other is :list(_) and is_same(declared, doc, other))
    clashing += Int(is_lone(declared, doc) and not conflicts(declared, doc, "").is_empty())
    deeper += Int(try_the_depth(edit rng, declared))
    :object(members) = doc else continue
    held += members.count(
      ((name, value)) => is_lone(of_member(declared, name), value)
        and holds_default(declared, name, value)
    )
  }

  expect matching >= 50 and clashing >= 10 and held >= 10 and deeper >= 200
}
