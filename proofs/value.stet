// Different values are never written alike. The induction is on a value that's followed by more
// text.

part of value

import json/grammar

pub proof fn text_tells_values_apart(a: Value, b: Value) {
  claim (a.json_text() == b.json_text()) == (a == b)

  if a.json_text() == b.json_text() { value_is_delimited(a, [], b, []) }
}

spec fn can_follow_value(rest: [u8]) -> Bool { rest.size == 0 or rest[0] is ',' | ']' | '}' }

proof fn string_is_delimited(a: [u8], after_a: [u8], b: [u8], after_b: [u8]) {
  require json.quoted(a) + after_a == json.quoted(b) + after_b
  claim a == b and after_a == after_b

  json.quote_round_trip([], a, after_a)
  json.quote_round_trip([], b, after_b)
}

proof fn number_is_delimited(number: json.Number, after: [u8]) {
  require can_follow_value(after)
  claim grammar.number_end(number.source.bytes + after, 0) == number.source.size

  grammar.copied_number_ends_alike(
    number.source,
    0,
    number.source.size,
    number.source.bytes + after,
    0,
  )
}

proof fn value_is_delimited(a: Value, after_a: [u8], b: Value, after_b: [u8]) {
  require a.json_text() + after_a == b.json_text() + after_b
  require can_follow_value(after_a), can_follow_value(after_b)
  claim a == b and after_a == after_b

  if a is :number(x) and b is :number(y) {
    number_is_delimited(x, after_a)
    number_is_delimited(y, after_b)
  }

  if a is :text(x) and b is :text(y) { string_is_delimited(x, after_a, y, after_b) }
  if a is :list(xs) and b is :list(ys) { items_are_delimited(xs, after_a, ys, after_b, 0) }

  if a is :object(xs) and b is :object(ys) { members_are_delimited(xs, after_a, ys, after_b, 0) }
}

proof fn items_are_delimited(a: [Value], after_a: [u8], b: [Value], after_b: [u8], at: Int) {
  require 0 <= at <= a.size, at <= b.size
  require items_text(a, at) + after_a == items_text(b, at) + after_b
  claim a.size == b.size and after_a == after_b
  claim every i in at..a.size { a[i] == b[i] }

  if at < a.size {
    value_is_delimited(
      a[at],
      items_text(a, at + 1) + after_a,
      b[at],
      items_text(b, at + 1) + after_b,
    )
    items_are_delimited(a, after_a, b, after_b, at + 1)
  }
}

proof fn members_are_delimited(a: [Member], after_a: [u8], b: [Member], after_b: [u8], at: Int) {
  require 0 <= at <= a.size, at <= b.size
  require members_text(a, at) + after_a == members_text(b, at) + after_b
  claim a.size == b.size and after_a == after_b
  claim every i in at..a.size { a[i] == b[i] }

  if at < a.size {
    spec rest_a = members_text(a, at + 1) + after_a
    spec rest_b = members_text(b, at + 1) + after_b
    string_is_delimited(
      a[at].name,
      ":" + a[at].value.json_text() + rest_a,
      b[at].name,
      ":" + b[at].value.json_text() + rest_b,
    )
    value_is_delimited(a[at].value, rest_a, b[at].value, rest_b)
    members_are_delimited(a, after_a, b, after_b, at + 1)
  }
}
