// What matters and what doesn't when nothing is declared.

import canonical { Schema }
import json
import ./support/keys { key }
import ./support/samples { exact }

test "spacing, escapes and the order of members never matter" {
  result = canonical.normalize(exact, `{ "b": {"y": 1, "x": "\u0041"}, "a": [2, 1] }`)
  expect result.key == `{"a":[2,1],"b":{"x":"A","y":1}}`
  expect result.document.json() == result.key
  expect result.document.at("b").at("x").as_text() == "A"
}

test "a byte-order mark is skipped" { expect key(exact, "\u{feff}[1]") == "[1]" }

test "everything else matters until it's declared not to" {
  (a, b) = each(
    ("[1,2]", "[2,1]"),
    ("[1]", "[1,1]"),
    (`"a"`, `"A"`),
    ("1.5", "1.50"),
    ("1", `"1"`),
    ("null", `"null"`),
    (`{}`, `{"a":null}`),
    (`{}`, "[]"),
    (`["a","b"]`, `["a\",\"b"]`),
  )
  expect key(exact, a) != key(exact, b)
}

test "members are sorted by name, and items by their JSON text, which has the closing quote" {
  expect key(exact, `{"a!":1,"a":2}`) == `{"a":2,"a!":1}`
  expect key(Schema.set(exact), `["a","a!"]`) == `["a!","a"]`
}

// In UTF-16, which JavaScript sorts by, U+1F600 comes before U+FF5E.
test "names are sorted by code point" {
  expect key(exact, `{"😀":1,"～":2,"a":3,"Z":4,"":5}`) == `{"":5,"Z":4,"a":3,"～":2,"😀":1}`
}

test "a value of another kind than its schema's is compared exactly" {
  source = each("null", `"b"`, `{"a":[2,1]}`)
  expect key(Schema.set(Schema.set(exact)), source) == source
  expect key(Schema.record([("a", Schema.ignored())]), `[{"a":1}]`) == `[{"a":1}]`
}

test "only the original text shows half a surrogate pair, as README.md warns" {
  half = `"\ud83d"`
  expect key(exact, half) fails json.Error { cause: :invalid, .. }
  expect key(exact, json.parse(half).tree().json()) == key(exact, `"\ufffd"`)

  schema = Schema.record([("note", Schema.ignored())])
  expect key(schema, `{"id":1,"note":"hi \ud83d"}`) fails json.Error { cause: :invalid, .. }
}
