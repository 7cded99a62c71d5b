// Fields and other values that are ignored.

import canonical { Schema }
import json
import ./support/keys { key }
import ./support/samples { any_case, in_lists }

test "an ignored value that isn't a member becomes null" {
  expect key(Schema.ignored(), `{"a": 1}`) == "null"
  expect key(Schema.list(Schema.ignored()), "[1, [2]]") == "[null,null]"
}

test "a map whose values are ignored still tells its keys apart" {
  guests = Schema.map(any_case, Schema.ignored())
  expect key(guests, `{"alice": 1}`) != key(guests, `{"bob": 1}`)
  expect key(guests, `{"alice": 1}`) != key(guests, `{}`)
  expect key(guests, `{"Bob": 1, "alice": {"x": 1, "x": 2}, "bob": 2}`)
    == `{"alice":null,"bob":null}`
}

test "nothing in an ignored field can conflict" {
  schema = Schema.record([("trace", Schema.ignored())])
  expect key(schema, `{"trace": 1, "trace": {"a": 1, "a": 2}}`) == `{}`
}

test "an ignored field still has to be readable" {
  schema = Schema.record([("note", Schema.ignored())])
  expect key(schema, `{"note": "\ud83d"}`) fails json.Error { cause: :invalid, .. }
  expect key(schema, "\{\"note\": {in_lists(100)}}") fails json.Error { cause: :too_deep, .. }
}
