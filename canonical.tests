fn key(source: Str) -> Text { normalize(source).key }

test "spacing, escapes and the order of members never matter" {
  result = normalize(`{ "b": {"y": 1, "x": "\u0041"}, "a": [2, 1] }`)
  expect result.key == `{"a":[2,1],"b":{"x":"A","y":1}}`
  expect result.document.json() == result.key
  expect result.document.at("b").at("x").as_text() == "A"
}

test "everything else matters until it's declared not to" {
  (a, b) = each(
    ("[1,2]", "[2,1]"),
    ("[1]", "[1,1]"),
    (`"a"`, `"A"`),
    ("1.5", "1.50"),
    ("1", `"1"`),
    ("null", `"null"`),
    (`{}`, `{"a":null}`),
    (`{}`, "[]"),
    (`["a","b"]`, `["a\",\"b"]`),
  )
  expect key(a) != key(b)
}

test "a repeated name is merged if its values mean the same" {
  expect key(`{"a": {"x": 1, "y": 2}, "b": 0, "a": {"y": 2, "x": 1}}`)
    == `{"a":{"x":1,"y":2},"b":0}`
}

test "a repeated name with another value is a conflict" {
  expect key(`{"a": 1, "b": 0, "a": 1, "a": 2}`) fails Conflict {
    path: "",
    first: "a",
    second: "a",
  }
}

test "a conflict says where it is" {
  expect key(`{"a/b~": [0, {"": {"x": 1, "x": 2}}]}`) fails Conflict { path: "/a~1b~0/1/", .. }
  expect "{Conflict { path: "/a", first: "X", second: "x" }}"
    == `the keys "X" and "x" at "/a" mean the same, but hold different values`
  expect "{Conflict { path: "", first: "X", second: "x" }}".contains(" at the top level ")
}

fn nested(levels: Size) -> Text { "[".repeat(levels) + "]".repeat(levels) }

test "a document may be 100 levels deep, unless the caller allows more" {
  expect key(nested(100)) == nested(100)
  expect key(nested(101)) fails json.Error { cause: :too_deep, .. }
  expect normalize(nested(101), max_depth: 101).key == nested(101)
}
