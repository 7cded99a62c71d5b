// What dropping the repeats from a sorted list leaves.

part of sorting

proof fn deduped_bag_is_a_set(items: [Value]) {
  decreases items.size
  require form.is_arranged(:bag, items)
  claim form.is_arranged(:set, items.deduped())

  last = items.last() else return
  deduped_bag_is_a_set(items[..items.size - 1])
  if items.size > 1 { values.text_tells_values_apart(items[items.size - 2], last) }
}

pub proof fn deduping_adds_nothing<T: Exact>(items: [T], size_of: fn(T) -> Int) {
  decreases items.size
  require every item in items { size_of(item) >= 0 }
  claim items.deduped().sum(size_of) <= items.sum(size_of)

  if items.size > 0 { deduping_adds_nothing(items[..items.size - 1], size_of) }
}
