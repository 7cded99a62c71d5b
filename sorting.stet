// Sorts the items of sets and bags, and drops repeats.

part proofs/sorting

import ./form
import ./schema { ListKind }
import ./value as values { Value }

// Puts the items in the order that `kind` asks for. They're already in their standard forms, so
// those that mean the same are equal.
pub fn arrange(kind: ListKind, take items: List<Value>) -> List<Value> {
  claim form.is_arranged(kind, result) and has_items_of(kind, old items, result)
  claim result.size <= old items.size
  claim result.sum(item => item.json_text().size) <= (old items).sum(item => item.json_text().size)

  if kind is :sequence { return items }
  sort_by_text(edit items)
  proof deduped_bag_is_a_set(items)
  proof deduping_adds_nothing(items, item => item.json_text().size)
  if kind is :set { drop_repeats(edit items, (a, b) => a.equals(b)) }
  items
}

pub spec fn has_items_of(kind: ListKind, items: [Value], arranged: [Value]) -> Bool {
  match kind {
    :sequence => arranged == items
    :bag => is_permutation(arranged, items)
    :set => (every item in items { arranged.has(item) })
      and every item in arranged { items.has(item) }
  }
}

// std's `sort_by` makes each key once in a list of more than this many items. In a shorter one, it
// makes two keys for each comparison. If that number ever rises, `every_width_takes_as_long` in
// test/time.stet fails.
const std_short_list = 20

// Writes each item just once, since one of them may hold nearly all of the document.
// Being `inline` keeps `arrange` out of line, which makes the walk a little faster.
inline fn sort_by_text(edit items: List<Value>) {
  claim form.is_arranged(:bag, items) and is_permutation(items, old items)

  // Two items take only one comparison. For a long list, std keeps the keys in less memory than
  // `entries` would take.
  if items.size <= 2 or items.size > std_short_list {
    items.sort_by(item => item.json())
    return
  }

  var entries = List<(Text, Value)>()
  entries.reserve(items.size)
  for at, item in items.take() {
    invariant entries.size == at and every i in 0..at {
      entries[i].1 == (old items)[i] and entries[i].0 == entries[i].1.json_text()
    }

    entries.push((item.json(), item))
  }

  spec unsorted = entries
  entries.sort_by(entry => entry.0[..])
  spec sorted = entries
  items.reserve_exact(entries.size)
  for at, entry in take entries {
    invariant items.size == at and every i in 0..at { items[i] == sorted[i].1 }

    items.push(entry.1)
  }

  prove old items == unsorted.map(entry => entry.1) and items == sorted.map(entry => entry.1)
}

// This is `dedup` with another test than `==`, which could run out of stack on a lone value's
// lists.
pub fn drop_repeats<T: Equal>(edit items: List<T>, are_equal: fn(T, T) -> Bool) {
  spec is_equality = every a in old items {
    every b in old items { are_equal(a, b) == (a == b) }
  }

  claim if is_equality { identical(items, (old items).deduped()) }

  var kept = 0
  for at in 0..items.size {
    // The first `kept` items are the result so far, and those from `at` on haven't moved.
    invariant if is_equality { identical(items[..kept], (old items)[..at].deduped()) }
    invariant every i in at..items.size { identical(items[i], (old items)[i]) }

    if kept > 0 and are_equal(items[kept - 1], items[at]) { continue }
    items.swap(kept, at)
    kept += 1
  }

  items.truncate(kept)
}
