// What a value in its standard form looks like. Like those in meaning.stet, these definitions never
// run.

part proofs/uniqueness

import ./amount
import ./meaning { has_conflict, is_lone, means_same, occurrences }
import ./schema { ListKind, Shape }
import ./value as values { Member, Value }

pub spec fn is_canonical(shape: Shape, value: Value) -> Bool {
  decreases (value.weight(), 0)

  if shape.is_ignored() { return value is :null }
  if is_lone(shape, value) { return false }
  match value {
    :null | :bool(_) => true
    :number(number) =>
      not shape.compares_by_value() or amount.standard(number.source) == number.source
    :text(text) => shape.is_standard_text(text)
    :list(items) => is_arranged(shape.list_kind(), items)
      and every item in items { is_canonical(shape.items(), item) }
    :object(members) => names_ascend(members) and every member in members {
      is_canonical_member(shape, member) and not meaning.holds_default(shape, member)
    }
  }
}

// `shape` is that of the member's object.
pub spec fn is_canonical_member(shape: Shape, member: Member) -> Bool {
  decreases (member.value.weight(), 1)

  shape.is_standard_name(member.name)
    and not shape.leaves_out(member.name)
    and is_canonical(shape.of_member(member.name), member.value)
}

// True if the standard form of `value` has no more than `levels` levels.
pub spec fn key_is_within(shape: Shape, value: Value, levels: Int) -> Bool {
  any standard: Value {
    is_canonical(shape, standard)
      and means_same(shape, value, standard)
      and standard.is_within(levels)
  }
}

pub spec fn is_arranged(kind: ListKind, items: [Value]) -> Bool {
  match kind {
    :sequence => true
    :bag => items.sorted((a, b) => sorts_before(a, b))
    :set => items.strictly_sorted((a, b) => sorts_before(a, b))
  }
}

pub spec fn sorts_before(a: Value, b: Value) -> Bool { a.json_text().less(b.json_text()) }

pub spec fn names_ascend(members: [Member]) -> Bool {
  members.strictly_sorted((a, b) => a.name < b.name)
}
