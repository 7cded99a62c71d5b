// std's iterators visit the entries that the grammar finds.

part of reading

fn after_item(items: json.Items) -> json.Items {
  claim if items.is_parsed() and items.remaining_offsets().size > 0 {
    result.is_parsed()
      and result.document_text() == items.document_text()
      and result.remaining_offsets() == items.remaining_offsets()[1..]
  }

  var rest = items
  _ = rest.next()
  rest
}

fn after_member(members: json.Members) -> json.Members {
  claim if members.is_parsed() and members.remaining_offsets().size > 0 {
    result.is_parsed()
      and result.document_text() == members.document_text()
      and result.remaining_offsets() == members.remaining_offsets()[1..]
  }

  var rest = members
  _ = rest.next()
  rest
}

spec fn are_entries_from(text: [u8], open: Int, skipped: Int, offsets: [Int]) -> Bool {
  syntax.entry_at(text, open, skipped + offsets.size) < 0 and every at in 0..offsets.size {
    offsets[at] >= 0 and offsets[at] == syntax.entry_at(text, open, skipped + at)
  }
}

proof fn items_follow_the_grammar(items: json.Items, open: Int, skipped: Int) {
  decreases items.remaining_offsets().size
  require items.is_parsed(), skipped >= 0, json.is_list_at(items.document_text(), open)
  require syntax.entry_at(items.document_text(), open, skipped)
    == (items.remaining_offsets().first() else -1)
  claim are_entries_from(items.document_text(), open, skipped, items.remaining_offsets())

  offsets = items.remaining_offsets()
  if offsets.is_empty() { return }
  prove offsets[0] >= 0
  prove syntax.entry_after(items.document_text(), offsets[0], ']') == (offsets.get(1) else -1)
  items_follow_the_grammar(after_item(items), open, skipped + 1)
}

proof fn members_follow_the_grammar(members: json.Members, open: Int, skipped: Int) {
  decreases members.remaining_offsets().size
  require members.is_parsed(), skipped >= 0, json.is_object_at(members.document_text(), open)
  require syntax.entry_at(members.document_text(), open, skipped)
    == (members.remaining_offsets().first() else -1)
  claim are_entries_from(members.document_text(), open, skipped, members.remaining_offsets())

  offsets = members.remaining_offsets()
  if offsets.is_empty() { return }
  prove offsets[0] >= 0
  prove syntax.entry_after(members.document_text(), offsets[0], '}') == (offsets.get(1) else -1)
  members_follow_the_grammar(after_member(members), open, skipped + 1)
}

// The text at `node` is `value`, which fits in the levels that the parser had left there.
spec fn node_holds(node: json.Node, levels: Int, value: Value) -> Bool {
  node.is_parsed_unless_too_deep()
    and node.depth_left() >= levels
    and syntax.is_written_at(node.document_text(), node.offset(), value)
    and value.is_within(levels)
}

spec fn items_hold(items: json.Items, levels: Int, written: [Value]) -> Bool {
  offsets = items.remaining_offsets()
  items.is_parsed() and offsets.size == written.size and every at in 0..written.size {
    items.depth_left() >= levels
      and syntax.is_written_at(items.document_text(), offsets[at], written[at])
      and written[at].is_within(levels)
  }
}

spec fn members_hold(members: json.Members, levels: Int, written: [Member]) -> Bool {
  text = members.document_text()
  offsets = members.remaining_offsets()
  members.is_parsed() and offsets.size == written.size and every at in 0..written.size {
    members.depth_left() >= levels
      and json.text_at(text, offsets[at]) == some(written[at].name.bytes)
      and syntax.is_written_at(text, json.value_offset_of(text, offsets[at]), written[at].value)
      and written[at].value.is_within(levels)
  }
}

// The parser has read at least one level more than `levels` here.
spec fn node_reaches_past(node: json.Node, levels: Int) -> Bool {
  node.is_parsed() and node.depth_left() > levels
}

spec fn items_reach_past(items: json.Items, levels: Int) -> Bool {
  items.is_parsed() and (items.remaining_offsets().is_empty() or items.depth_left() > levels)
}

spec fn members_reach_past(members: json.Members, levels: Int) -> Bool {
  members.is_parsed() and (members.remaining_offsets().is_empty() or members.depth_left() > levels)
}

// `rest` is what's left of `items` after `done` of them.
spec fn items_are_left(items: json.Items, done: Int, rest: json.Items) -> Bool {
  offsets = items.remaining_offsets()
  rest.is_parsed()
    and rest.document_text() == items.document_text()
    and 0 <= done <= offsets.size
    and rest.remaining_offsets() == offsets[done..]
    and (done == offsets.size or rest.depth_left() == items.depth_left())
}

spec fn members_are_left(members: json.Members, done: Int, rest: json.Members) -> Bool {
  offsets = members.remaining_offsets()
  rest.is_parsed()
    and rest.document_text() == members.document_text()
    and 0 <= done <= offsets.size
    and rest.remaining_offsets() == offsets[done..]
    and (done == offsets.size or rest.depth_left() == members.depth_left())
}
