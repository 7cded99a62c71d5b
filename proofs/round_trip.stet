// What a value is written as is JSON that stands for that value.

part of value

import ../syntax { entry_at, is_written_at }

pub proof fn text_reads_back(value: Value) {
  require is_utf8(value.json_text()), value.json_text().size <= json.max_size
  claim syntax.is_well_formed(value.json_text()) and syntax.stands_for(value.json_text(), value)

  text = value.json_text()
  value_reads_back(text, 0, value, [])
  value_is_tidy(value)
  tidy_text_has_no_surrogate(text, 0)
}

proof fn value_reads_back(text: [u8], at: Int, value: Value, after: [u8]) {
  decreases (value.weight(), 0)
  require 0 <= at <= text.size, text[at..] == value.json_text() + after, can_follow_value(after)
  claim is_written_at(text, at, value) and grammar.value_end(text, at) == text.size - after.size

  match value {
    :null | :bool(_) => {}
    :number(number) => {
      grammar.copied_number_ends_alike(number.source, 0, number.source.size, text, at)
    }
    :text(string) => string_reads_back(text, at, string, after)
    :list(items) => if items.size > 0 {
      starts_with_a_token(items[0])
      prove text[at + 1..] == items_text(items, 0) + after
      items_read_back(text, at, at + 1, items, 0, after, value.weight())
    }
    :object(members) => if members.size > 0 {
      prove text[at + 1..] == members_text(members, 0) + after
      members_read_back(text, at, at + 1, members, 0, after, value.weight())
    }
  }
}

proof fn string_reads_back(text: [u8], at: Int, string: [u8], after: [u8]) {
  require 0 <= at <= text.size, text[at..] == json.quoted(string) + after
  claim json.text_at(text, at) == some(string)
    and grammar.value_end(text, at) == text.size - after.size

  json.quote_round_trip(text[..at], string, after)
}

proof fn starts_with_a_token(value: Value) {
  claim value.json_text().size > 0
    and value.json_text()[0] is 'n' | 't' | 'f' | '-' | '0'..='9' | '"' | '[' | '{'
}

// The item `index` of the list that opens at `open` starts at `at`.
proof fn items_read_back(
  text: [u8],
  open: Int,
  at: Int,
  items: [Value],
  index: Int,
  after: [u8],
  weight: Int,
) {
  decreases (weight - 1, 1 + items.size - index)
  require every item in items { item.weight() < weight }
  require 0 <= index < items.size, 0 <= at <= text.size
  require json.is_list_at(text, open), entry_at(text, open, index) == at
  require text[at..] == items[index].json_text() + items_text(items, index + 1) + after
  claim grammar.container_end(text, at, ']') == text.size - after.size
    and entry_at(text, open, items.size) < 0
  claim every i in index..items.size { is_written_at(text, entry_at(text, open, i), items[i]) }

  rest = items_text(items, index + 1) + after
  value_reads_back(text, at, items[index], rest)
  end = text.size - rest.size
  if index + 1 < items.size {
    starts_with_a_token(items[index + 1])
    items_read_back(text, open, end + 1, items, index + 1, after, weight)
  }
}

spec fn member_text(member: Member) -> [u8] {
  json.quoted(member.name) + ":" + member.value.json_text()
}

proof fn member_reads_back(text: [u8], at: Int, member: Member, after: [u8]) {
  decreases (member.value.weight(), 1)
  require 0 <= at <= text.size, text[at..] == member_text(member) + after, can_follow_value(after)
  claim json.text_at(text, at) == some(member.name.bytes)
  claim is_written_at(text, json.value_offset_of(text, at), member.value)
  claim grammar.value_end(text, json.value_offset_of(text, at)) == text.size - after.size

  colon = at + json.quoted(member.name).size
  string_reads_back(text, at, member.name, ":" + member.value.json_text() + after)
  value_reads_back(text, colon + 1, member.value, after)
}

proof fn members_read_back(
  text: [u8],
  open: Int,
  at: Int,
  members: [Member],
  index: Int,
  after: [u8],
  weight: Int,
) {
  decreases (weight - 1, 1 + members.size - index)
  require every member in members { member.value.weight() < weight }
  require 0 <= index < members.size, 0 <= at <= text.size
  require json.is_object_at(text, open), entry_at(text, open, index) == at
  require text[at..] == member_text(members[index]) + members_text(members, index + 1) + after
  claim grammar.container_end(text, at, '}') == text.size - after.size
    and entry_at(text, open, members.size) < 0
  claim every i in index..members.size {
    name_at = entry_at(text, open, i)
    json.text_at(text, name_at) == some(members[i].name.bytes)
      and is_written_at(text, json.value_offset_of(text, name_at), members[i].value)
  }

  rest = members_text(members, index + 1) + after
  member_reads_back(text, at, members[index], rest)
  end = text.size - rest.size
  prove text[end..] == rest
  if index + 1 < members.size {
    prove text[end + 1] == '"'
    members_read_back(text, open, end + 1, members, index + 1, after, weight)
  }
}

// True if `text` has no control bytes, and each of its \u escapes is for a code below 256.
spec fn is_tidy(text: [u8]) -> Bool {
  decreases text.size
  claim if result {
    every byte in text { byte >= ' ' }
  }

  if text.is_empty() { return true }
  size = if text[0] != '\\' { 1 } else if text.get(1) != 'u' { 2 } else { 4 }
  size <= text.size
    and (every at in 0..size { text[at] >= ' ' })
    and (size < 4 or (text[2] == '0' and text[3] == '0'))
    and is_tidy(text[size..])
}

proof fn tidy_texts_join(a: [u8], b: [u8]) {
  decreases a.size
  require is_tidy(a), is_tidy(b)
  claim is_tidy(a + b)

  if a.is_empty() { return }
  size = if a[0] != '\\' { 1 } else if a.get(1) != 'u' { 2 } else { 4 }
  tidy_texts_join(a[size..], b)
}

proof fn tidy_text_has_no_surrogate(text: [u8], at: Int) {
  decreases text.size - at
  require 0 <= at <= text.size, is_tidy(text[at..])
  claim not grammar.lone_surrogate_from(text, at)

  if at == text.size { return }
  if text[at] != '\\' {
    tidy_text_has_no_surrogate(text, at + 1)
  } else if text[at + 1] != 'u' {
    tidy_text_has_no_surrogate(text, at + 2)
  } else if grammar.hex4_value(text, at + 2) < 0 {
    tidy_text_has_no_surrogate(text, at + 2)
  } else {
    tidy_text_has_no_surrogate(text, at + 6)
  }
}

proof fn plain_text_is_tidy(text: [u8]) {
  decreases text.size
  require every byte in text { byte >= ' ' and byte != '\\' }
  claim is_tidy(text)

  if text.size > 0 { plain_text_is_tidy(text[1..]) }
}

spec fn escaped(string: [u8]) -> [u8] {
  quoted = json.quoted(string)
  if quoted.size < 2 { [] } else { quoted[1..quoted.size - 1] }
}

proof fn escaped_string_is_tidy(string: [u8]) {
  decreases string.size
  claim is_tidy(escaped(string))

  if string.is_empty() { return }
  escaped_string_is_tidy(string[1..])
  prove escaped(string) == escaped([string[0]]) + escaped(string[1..])
  tidy_texts_join(escaped([string[0]]), escaped(string[1..]))
}

proof fn string_is_tidy(string: [u8]) {
  claim is_tidy(json.quoted(string))

  escaped_string_is_tidy(string)
  tidy_texts_join("\"" + escaped(string), "\"")
}

proof fn number_is_tidy(number: json.Number) {
  claim is_tidy(number.source)

  text = number.source.bytes
  whole = Int(text[0] == '-')
  point = grammar.skip_digits(text, whole)
  mark = if grammar.byte_at(text, point) == '.' {
    grammar.skip_digits(text, point + 1)
  } else {
    point
  }

  grammar.skipped_are_digits(text, whole)
  grammar.skipped_are_digits(text, point + 1)
  grammar.skipped_are_digits(text, mark + 2)
  plain_text_is_tidy(text)
}

proof fn value_is_tidy(value: Value) {
  decreases value.weight()
  claim is_tidy(value.json_text())

  match value {
    :null | :bool(_) => plain_text_is_tidy(value.json_text())
    :number(number) => number_is_tidy(number)
    :text(string) => string_is_tidy(string)
    :list(items) => {
      prove every item in items { is_tidy(item.json_text()) } by { value_is_tidy(item) }
      items_are_tidy(items, 0)
    }
    :object(members) => {
      prove every member in members { is_tidy(member_text(member)) } by {
        value_is_tidy(member.value)
        tidy_texts_join(json.quoted(member.name), ":")
      }

      members_are_tidy(members, 0)
    }
  }
}

proof fn items_are_tidy(items: [Value], at: Int) {
  decreases items.size - at
  require every item in items { is_tidy(item.json_text()) }
  claim is_tidy(items_text(items, at))

  if not 0 <= at < items.size { return }
  items_are_tidy(items, at + 1)
  tidy_texts_join(comma_before(at), items[at].json_text())
}

proof fn members_are_tidy(members: [Member], at: Int) {
  decreases members.size - at
  require every member in members { is_tidy(member_text(member)) }
  claim is_tidy(members_text(members, at))

  if not 0 <= at < members.size { return }
  members_are_tidy(members, at + 1)
  tidy_texts_join(comma_before(at), member_text(members[at]))
}
