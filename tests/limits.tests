// The limits on depth, on the size of the text and on the rewritten size.

import canonical { Schema, SizeLimit, Spelling }
import json
import ./support/keys { key }
import ./support/samples { any_case, exact, in_lists }

// Returns the document's key, or the message that it's refused with for being too large.
fn key_within_size(schema: Schema, source: Str, max_size: SizeLimit) -> Text {
  canonical.normalize(schema, source, max_size: max_size).key catch json.Error(error) {
    expect error.cause is :too_large
    "{error}"
  }
}

fn text_is_over(limit: Int) -> Text { "is too large: its text is over the limit of {limit} bytes" }

fn rewritten_is_over(limit: Int) -> Text {
  "is too large: its rewritten size is over the limit of {limit} bytes"
}

const countries = Spelling(aliases: [["United States", "US"]])

test "a document may be 100 levels deep, unless the caller allows more" {
  expect key(exact, in_lists(100)) == in_lists(100)
  expect key(exact, in_lists(101)) fails json.Error { cause: :too_deep, .. }
  expect canonical.normalize(exact, in_lists(101), max_depth: 101).key == in_lists(101)
}

test "the text may be as large as the limit, and all of it counts" {
  expect key_within_size(exact, "[1,2,3]", 7) == "[1,2,3]"
  expect key_within_size(exact, "[1, 2,3]", 7)
    == "is too large: its text is over the limit of 7 bytes"
  expect key_within_size(exact, `"é"`, 3) == text_is_over(3)
  expect key_within_size(exact, "\u{feff}1", 3) == text_is_over(3)
  expect key_within_size(exact, "\u{feff}1", 4) == "1"
  expect key_within_size(exact, "1", 0) == text_is_over(0)
}

test "the limit is 4 MiB, unless the caller gives another" {
  largest = json.quote("a".repeat(4_194_302))
  expect key(exact, largest) == largest

  larger = json.quote("a".repeat(4_194_303))
  expect key(exact, larger) fails json.Error { cause: :too_large, .. }
  expect key_within_size(exact, larger, 4_194_304) == text_is_over(4_194_304)
  expect canonical.normalize(exact, larger, 100, 4_194_305).key == larger
}

test "a number counts as it's rewritten" {
  numbers = Schema.list(Schema.number())
  expect key_within_size(numbers, "[1e20]", 23) == "[100000000000000000000]"
  expect key_within_size(numbers, "[100000000000000000000]", 23) == "[100000000000000000000]"
  expect key_within_size(numbers, "[1e20]", 22)
    == "is too large: its rewritten size is over the limit of 22 bytes"
}

test "a letter counts as it's folded, which can be longer" {
  expect key_within_size(Schema.text(any_case), `"Ⱥ"`, 5) == `"ⱥ"`
  expect key_within_size(Schema.text(any_case), `"Ⱥ"`, 4) == rewritten_is_over(4)
}

test "an alias counts with its escapes" {
  spelled = "a{Char(u8(each(0..256)))}"
  schema = Schema.text(Spelling(aliases: [[spelled, ""]]))
  quoted = json.quote(spelled)
  expect key_within_size(schema, `""`, quoted.size) == quoted
  expect key_within_size(schema, `""`, quoted.size - 1) == rewritten_is_over(quoted.size - 1)
}

test "a set's repeats count, though they're dropped" {
  schema = Schema.set(Schema.text(countries))
  expect key_within_size(schema, `["US","US"]`, 33) == `["United States"]`
  expect key_within_size(schema, `["US","US"]`, 32) == rewritten_is_over(32)
}

test "so do an object's" {
  schema = Schema.map(countries, exact)
  expect key_within_size(schema, `{"US":1,"US":1}`, 37) == `{"United States":1}`
  expect key_within_size(schema, `{"US":1,"US":1}`, 36) == rewritten_is_over(36)
}

test "a record's ignored field counts only as text" {
  schema = Schema.record([("note", Schema.ignored()), ("c", Schema.text(countries))])
  expect key_within_size(schema, `{"note":"US","c":"US"}`, 22) == `{"c":"United States"}`
  expect key_within_size(schema, `{"note":"US","c":"US"}`, 21) == text_is_over(21)
  expect key_within_size(schema, `{"c":"United States"}`, 21) == `{"c":"United States"}`
}

test "any other ignored value counts as null" {
  expect key_within_size(Schema.list(Schema.ignored()), "[1,2]", 11) == "[null,null]"
  expect key_within_size(Schema.list(Schema.ignored()), "[1,2]", 10) == rewritten_is_over(10)
}
