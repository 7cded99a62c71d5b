// Puts a value in its standard form, from the inside out.
//
// The walk recurses, and README.md allows it 1 KB of stack for each level. It takes about 900
// bytes, and only with the steps for lone values, lists and objects `inline`. A small edit here can
// change what the compiler inlines, so run test/depth.sh after one.

part conflict, merging, proofs/normal

import json
import ./amount
import ./budget as budgets { Budget, OverBudget }
import ./form { is_canonical, is_canonical_member }
import ./meaning { has_conflict, means_same }
import ./number as numbers
import ./pointer
import ./schema { Place, Rule, Shape }
import ./size
import ./sorting
import ./value as values { Member, Value }

// Fails with OverBudget as soon as the rewritten size passes `max_size`.
pub fn normalize(place: Place, document: Value, max_size: Size) -> Value
    fails Conflict | OverBudget {
  spec shape = place.shape()

  claim succeeds
    == (size.rewritten(shape, document) <= max_size and not has_conflict(shape, document))
  claim if fails OverBudget(_) { size.rewritten(shape, document) > max_size }
  claim if fails Conflict(conflict) {
    has_conflict(shape, document)
      and meaning.is_conflict_at(shape, document, conflict.path, conflict.first, conflict.second)
  }

  claim if succeeds {
    is_canonical(shape, result) and means_same(shape, document, result)
  }

  claim if succeeds { result.json_text().size <= max_size }

  var budget = Budget { left: max_size }
  normalize_value(place, document, edit budget) catch Clash(clash) {
    fail Conflict { path: pointer.write(clash.steps), first: clash.first, second: clash.second }
  }
}

// allow(deep-input): it goes only a few calls deeper for each of the document's levels.
fn normalize_value(place: Place, value: Value, edit budget: Budget) -> Value
    fails Clash | OverBudget {
  spec shape = place.shape()
  spec cost = size.rewritten(shape, value)

  decreases (value.weight(), 0, 2 * shape.weight() + 1)
  claim terminates
  claim if fails OverBudget(_) { cost > old budget.left }
  claim if fails Clash(clash) { has_conflict(shape, value) and clash.is_in(shape, value) }
  claim if succeeds { not has_conflict(shape, value) }
  claim if succeeds {
    is_canonical(shape, result) and means_same(shape, value, result)
  }

  claim if succeeds { budget.left == old budget.left - cost }
  claim if succeeds { result.json_text().size <= cost }

  if place.rule.is_ignored() {
    budget.spend("null".size)
    return :null
  }

  if is_lone(place.rule, value) { return normalize_lone(place, value, edit budget) }
  match value {
    :null => {
      budget.spend("null".size)
      :null
    }
    :bool(flag) => {
      budget.spend(if flag { "true".size } else { "false".size })
      :bool(flag)
    }
    :number(number) => {
      standard = normalize_number(place.rule, number)
      budget.spend(standard.source.size)
      :number(standard)
    }
    :text(text) => {
      standard = place.rule.standard_text(text)
      budget.spend_on_string(standard.text())
      :text(standard.into_text())
    }
    :list(items) => normalize_list(place, items, edit budget)
    :object(members) => normalize_object(place, members, edit budget)
  }
}

fn normalize_number(rule: Rule, number: json.Number) -> json.Number {
  proof amount.standard_is_final(number.source)
  if rule.compares_by_value() { numbers.by_value(number) } else { number }
}

fn is_lone(rule: Rule, value: Value) -> Bool {
  rule.accepts_lone_value() and value is not :null | :list(_)
}

// The schema may put any number of lists around a lone value, so they aren't made by recursion.
// allow(deep-input): the value isn't lone inside those lists, so this is called once for a level.
inline fn normalize_lone(place: Place, value: Value, edit budget: Budget) -> Value
    fails Clash | OverBudget {
  spec shape = place.shape()

  decreases (value.weight(), 0, 2 * shape.weight())
  proved require meaning.is_lone(shape, value)
  claim terminates

  (innermost, lists) = inside_lone_lists(place, value, edit budget)

  // A clash passes through as it is, since the document has no index here for its path.
  proof clashes_are_inside_the_lists(shape, value)
  item = normalize_value(innermost, value, edit budget)
  proof lists_keep_meaning(shape, value, item)
  item.in_lists(lists)
}

// Pays for the lists that go around `value`, and returns the place inside them, and their number.
fn inside_lone_lists(place: Place, value: Value, edit budget: Budget) -> (Place, Size)
    fails OverBudget {
  from place
  spec lists = size.lists_around(place.shape(), value)

  claim fails == ("[]".size * lists > old budget.left)
  claim if succeeds { budget.left == old budget.left - "[]".size * lists }
  claim if succeeds {
    identical(result.0.shape(), meaning.innermost(place.shape(), value)) and result.1 == lists
  }

  var inner = place, count: Size = 0
  while is_lone(inner.rule, value) {
    decreases inner.shape().weight()
    invariant count + size.lists_around(inner.shape(), value) == lists
    invariant identical(
      meaning.innermost(inner.shape(), value),
      meaning.innermost(place.shape(), value),
    )
    invariant budget.left == old budget.left - "[]".size * count

    budget.spend_on_punctuation(1)
    inner = inner.items()
    count += 1
  }

  (inner, count)
}

inline fn normalize_list(place: Place, items: List<Value>, edit budget: Budget) -> Value
    fails Clash | OverBudget {
  decreases (items.sum(item => item.weight()), 2, 0)

  normalized = normalize_items(place.items(), items, edit budget)
  budget.spend_on_punctuation(normalized.size)
  spec unarranged = normalized
  arranged = sorting.arrange(place.rule.list_kind(), normalized)
  proof list_keeps_meaning(place.shape(), items, unarranged, arranged)
  proof values.size_of_a_list(arranged)
  :list(arranged)
}

fn normalize_items(place: Place, items: [Value], edit budget: Budget) -> List<Value>
    fails Clash | OverBudget {
  spec shape = place.shape()
  spec cost = items.sum(item => size.rewritten(shape, item))

  decreases (items.sum(item => item.weight()), 1, 0)
  claim if fails OverBudget(_) { cost > old budget.left }
  claim if fails Clash(clash) {
    items.any(item => has_conflict(shape, item)) and clash.is_in_an_item(shape, items)
  }

  claim if succeeds { not items.any(item => has_conflict(shape, item)) }
  claim if succeeds { are_standard_items(shape, items, result) }
  claim if succeeds { budget.left == old budget.left - cost }
  claim if succeeds { result.sum(item => item.json_text().size) <= cost }

  var normalized = List<Value>()
  normalized.reserve_exact(items.size)
  for index, item in items {
    normalized.push(normalize_value(place, item, edit budget) catch Clash(clash) {
      proof pointer.index_needs_no_escape(index)
      fail clash.under("{index}")
    })
  }

  normalized
}

inline fn normalize_object(place: Place, members: List<Member>, edit budget: Budget) -> Value
    fails Clash | OverBudget {
  spec shape = place.shape()

  decreases (members.sum(member => member.value.weight()), 2, 0)
  proved require not shape.accepts_lone_value()

  normalized = normalize_members(place, members, edit budget)
  budget.spend_on_punctuation(normalized.size)
  proof clashes_become_visible(shape, members, normalized)
  spec entries = normalized
  merged = merge(normalized) catch clash {
    proof visible_clash_was_written(shape, members, entries, clash)
    fail clash
  }

  proof object_keeps_meaning(shape, members, entries, merged)
  proof values.size_of_an_object(merged)
  :object(merged)
}

fn normalize_members(place: Place, members: [Member], edit budget: Budget) -> List<Renamed>
    fails Clash | OverBudget {
  from members
  spec shape = place.shape()
  spec cost = members.sum(member => size.of_member(shape, member))
  spec has_inner_conflict =
    members.any(member => has_conflict(shape.of_member(member.name), member.value))

  decreases (members.sum(member => member.value.weight()), 1, 0)
  claim if fails OverBudget(_) { cost > old budget.left }
  claim if fails Clash(clash) { has_inner_conflict and clash.is_in_a_member(shape, members) }
  claim if succeeds { not has_inner_conflict }
  claim if succeeds { are_standard_members(shape, members, result) }
  claim if succeeds {
    result.size == members.count(member => not shape.leaves_out(member.name))
  }

  claim if succeeds { budget.left == old budget.left - cost }
  claim if succeeds { result.sum(entry => entry.member.json_size()) <= cost }

  var normalized = List<Renamed>()
  for member in members {
    name = place.rule.standard_name(member.name)
    (field, inner) = place.member(name.text())
    proof schema.same_word_same_field(shape, member.name, name.text())
    if place.rule.is_record() and inner.rule.is_ignored() { continue }
    budget.spend_on_string(name.text())
    budget.spend(":".size)
    value = normalize_value(inner, member.value, edit budget) catch Clash(clash) {
      fail clash.under(member.name)
    }

    holds_default = field.is_default(value)
    normalized.push(Renamed {
      member: Member { name: name.into_text(), value },
      written: member.name,
      holds_default,
    })
  }

  normalized
}
