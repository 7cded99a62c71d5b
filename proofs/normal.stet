// What each step of normalizing a list or an object gives, and why the steps keep its meaning.

part of normal

spec fn are_standard_items(shape: Shape, items: [Value], normalized: [Value]) -> Bool {
  normalized.size == items.size and every at in 0..items.size {
    is_canonical(shape, normalized[at]) and means_same(shape, items[at], normalized[at])
  }
}

proof fn deduped_names_ascend(members: [Member]) {
  decreases members.size
  require every j in 0..members.size {
    every i in 0..j {
      members[i].name < members[j].name or members[i] == members[j]
    }
  }

  claim form.names_ascend(members.deduped())
  claim every member in members.deduped() { members.has(member) }

  if members.size > 0 { deduped_names_ascend(members[..members.size - 1]) }
}

proof fn list_keeps_meaning(
  shape: Shape,
  items: List<Value>,
  normalized: [Value],
  arranged: List<Value>,
) {
  require items.size <= Size.max_items(), arranged.size <= Size.max_items()
  require are_standard_items(shape.items(), items, normalized)
  require sorting.has_items_of(shape.list_kind(), normalized, arranged)
  claim every item in arranged { is_canonical(shape.items(), item) }
  claim means_same(shape, :list(items), :list(arranged))

  inner = shape.items()
  prove every at in 0..items.size { means_same(inner, normalized[at], items[at]) } by {
    meaning.symmetric(inner, items[at], normalized[at])
  }

  if shape.list_kind() is :bag {
    prove every z in items + arranged {
      meaning.occurrences(inner, z, items) == meaning.occurrences(inner, z, arranged)
    } by {
      meaning.same_items_occur_alike(inner, z, items, normalized)
    }
  }
}

proof fn lists_keep_meaning(shape: Shape, lone: Value, item: Value) {
  spec innermost = meaning.innermost(shape, lone)
  spec lists = size.lists_around(shape, lone)

  decreases shape.weight()
  require is_canonical(innermost, item), means_same(innermost, lone, item)

  claim is_canonical(shape, item.wrapped(lists)) and means_same(shape, lone, item.wrapped(lists))
  claim item.wrapped(lists).json_text().size == "[]".size * lists + item.json_text().size
  claim has_conflict(shape, lone) == has_conflict(innermost, lone)

  if not meaning.is_lone(shape, lone) { return }
  lists_keep_meaning(shape.items(), lone, item)
  meaning.lone_value_means_its_item(shape, lone, item.wrapped(lists - 1))
}

proof fn clashes_are_inside_the_lists(shape: Shape, lone: Value) {
  spec innermost = meaning.innermost(shape, lone)

  decreases shape.weight()

  claim has_conflict(shape, lone) == has_conflict(innermost, lone)
  claim every clash: Clash { clash.is_in(shape, lone) == clash.is_in(innermost, lone) }

  if meaning.is_lone(shape, lone) { clashes_are_inside_the_lists(shape.items(), lone) }
}

spec fn became(shape: Shape, member: Member, standard: Member) -> Bool {
  shape.is_same_name(member.name, standard.name)
    and means_same(shape.of_member(member.name), member.value, standard.value)
}

spec fn is_standard_entry(shape: Shape, entry: Renamed) -> Bool {
  is_canonical_member(shape, entry.member)
    and entry.holds_default == meaning.holds_default(shape, entry.member)
}

spec fn are_standard_members(shape: Shape, members: [Member], entries: [Renamed]) -> Bool {
  (every entry in entries {
    is_standard_entry(shape, entry) and any member in members {
      member.name == entry.written and became(shape, member, entry.member)
    }
  })
    and every member in members {
      shape.leaves_out(member.name) or any entry in entries { became(shape, member, entry.member) }
    }
}

spec fn are_sorted_and_agree(entries: [Renamed]) -> Bool {
  every j in 0..entries.size {
    every i in 0..j {
      entries[i].member.name < entries[j].member.name
        or (entries[i].member.name == entries[j].member.name and entries[i].agrees_with(entries[j]))
    }
  }
}

spec fn have_visible_clash(entries: [Renamed]) -> Bool {
  any a in entries {
    any b in entries { a.member.name == b.member.name and not a.agrees_with(b) }
  }
}

spec fn has_members_of(entries: [Renamed], merged: [Member]) -> Bool {
  (every entry in entries { entry.holds_default or merged.has(entry.member) })
    and every member in merged {
      any entry in entries { entry.member == member and not entry.holds_default }
    }
}

proof fn object_keeps_meaning(
  shape: Shape,
  members: List<Member>,
  entries: [Renamed],
  merged: List<Member>,
) {
  require members.size <= Size.max_items(), merged.size <= Size.max_items()
  require are_standard_members(shape, members, entries), has_members_of(entries, merged)
  require not shape.accepts_lone_value()
  claim means_same(shape, :object(members), :object(merged))

  prove every member in members { meaning.is_among(shape, member, merged) } by {
    if entries.first_where(entry => became(shape, member, entry.member)) is some(entry) {
      meaning.same_members_hold_alike(shape, member, entry.member)
    }
  }

  prove every standard in merged { meaning.is_among(shape, standard, members) } by {
    if members.first_where(member => became(shape, member, standard)) is some(member) {
      schema.same_word_same_field(shape, member.name, standard.name)
      meaning.symmetric(shape.of_member(member.name), member.value, standard.value)
    }
  }
}

proof fn standard_members_compare_alike(
  shape: Shape,
  a: Member,
  b: Member,
  x: Renamed,
  y: Renamed,
) {
  require became(shape, a, x.member), is_standard_entry(shape, x)
  require became(shape, b, y.member), is_standard_entry(shape, y)
  claim shape.is_same_name(a.name, b.name) == (x.member.name == y.member.name)
  claim if x.member.name == y.member.name { meaning.agree(shape, a, b) == x.agrees_with(y) }

  if x.member.name != y.member.name { return }
  schema.same_word_same_field(shape, a.name, x.member.name)

  // Each member holds a default just if its standard form does.
  meaning.same_members_hold_alike(shape, a, x.member)
  meaning.same_members_hold_alike(shape, b, y.member)
  form.standard_forms_compare_alike(
    shape.of_member(a.name),
    a.value,
    b.value,
    x.member.value,
    y.member.value,
  )
}

proof fn clashes_become_visible(shape: Shape, members: [Member], entries: [Renamed]) {
  require are_standard_members(shape, members, entries)
  claim meaning.names_clash(shape, members) == have_visible_clash(entries)

  prove every x in entries {
    every y in entries {
      if x.member.name == y.member.name and not x.agrees_with(y) {
        meaning.names_clash(shape, members)
      }
    }
  } by {
    if members.first_where(a => became(shape, a, x.member)) is some(a)
        and members.first_where(b => became(shape, b, y.member)) is some(b) {
      standard_members_compare_alike(shape, a, b, x, y)
    }
  }

  prove every a in members {
    every b in members {
      if shape.is_same_name(a.name, b.name) and not meaning.agree(shape, a, b) {
        have_visible_clash(entries)
      }
    }
  } by {
    schema.same_word_same_field(shape, a.name, b.name)
    if entries.first_where(x => became(shape, a, x.member)) is some(x)
        and entries.first_where(y => became(shape, b, y.member)) is some(y) {
      standard_members_compare_alike(shape, a, b, x, y)
    }
  }
}

spec fn Clash.is_in(self, shape: Shape, value: Value) -> Bool {
  meaning.is_conflict_at(shape, value, pointer.of_steps(@steps), @first, @second)
}

spec fn Clash.is_under(self, step: [u8], shape: Shape, value: Value) -> Bool {
  path = pointer.of_steps(@steps)
  step.is_prefix_of(path)
    and meaning.is_conflict_at(shape, value, path[step.size..], @first, @second)
}

spec fn Clash.is_in_an_item(self, shape: Shape, items: [Value]) -> Bool {
  any at in 0..items.size { @is_under(pointer.to_item(at), shape, items[at]) }
}

spec fn Clash.is_in_a_member(self, shape: Shape, members: [Member]) -> Bool {
  any member in members {
    @is_under(pointer.to_member(member.name), shape.of_member(member.name), member.value)
  }
}

spec fn Clash.is_of(self, x: Renamed, y: Renamed) -> Bool {
  x.written == @first
    and y.written == @second
    and x.member.name == y.member.name
    and not x.agrees_with(y)
}

spec fn Clash.is_between(self, entries: [Renamed]) -> Bool {
  @steps.is_empty() and any x in entries {
    any y in entries { @is_of(x, y) }
  }
}

proof fn visible_clash_was_written(
  shape: Shape,
  members: [Member],
  entries: [Renamed],
  clash: Clash,
) {
  require are_standard_members(shape, members, entries), clash.is_between(entries)
  claim meaning.are_clashing(shape, members, clash.first, clash.second)

  prove every x in entries {
    every y in entries {
      if clash.is_of(x, y) {
        meaning.are_clashing(shape, members, clash.first, clash.second)
      }
    }
  } by {
    if members.first_where(a => a.name == x.written and became(shape, a, x.member)) is some(a)
        and members.first_where(b => b.name == y.written and became(shape, b, y.member))
          is some(b) {
      standard_members_compare_alike(shape, a, b, x, y)
    }
  }
}
