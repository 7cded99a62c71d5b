// Names that mean the same, which are either merged or reported as a conflict.

import canonical { Conflict, Schema, Spelling }
import ./support/keys { key }
import ./support/samples { any_case, exact }

test "a repeated name is merged if its values mean the same" {
  expect key(exact, `{"a": {"x": 1, "y": 2}, "b": 0, "a": {"y": 2, "x": 1}}`)
    == `{"a":{"x":1,"y":2},"b":0}`
}

test "a repeated name with another value is a conflict" {
  expect key(exact, `{"a": 1, "b": 0, "a": 1, "a": 2}`) fails Conflict {
    path: "",
    first: "a",
    second: "a",
  }
}

test "keys that become identical are merged only if their values mean the same" {
  stock = Schema.map(Spelling(ignore_case: true, aliases: [["gray", "grey"]]), Schema.set(exact))
  expect key(stock, `{"Grey": [1, 2], "red": [], "gray": [2, 1, 2]}`) == `{"gray":[1,2],"red":[]}`
  expect key(stock, `{"Grey": [1, 2], "red": [], "gray": [1]}`) fails Conflict {
    path: "",
    first: "Grey",
    second: "gray",
  }
}

test "a conflict says where it is" {
  expect key(exact, `{"a/b~": [0, {"": {"x": 1, "x": 2}}]}`) fails Conflict {
    path: "/a~1b~0/1/",
    ..,
  }

  expect "{Conflict { path: "/a", first: "X", second: "x" }}"
    == `the keys "X" and "x" at "/a" mean the same, but hold different values`
  expect "{Conflict { path: "", first: "X", second: "x" }}".contains(" at the top level ")
}

test "a conflict's path has the names as they were written" {
  schema = Schema.map(any_case, Schema.map(any_case, exact))
  expect key(schema, `{"Outer": {"X": 1, "x": 2}}`) fails Conflict {
    path: "/Outer",
    first: "X",
    second: "x",
  }
}

test "a conflict in a set is reported where the item was written" {
  expect key(Schema.set(exact), `[9, 9, {"a": 1, "a": 2}]`) fails Conflict { path: "/2", .. }
}

test "a conflict inside a value is reported before its object's own" {
  expect key(exact, `{"a": 1, "a": 2, "b": {"x": 1, "x": 2}}`) fails Conflict { path: "/b", .. }
}
