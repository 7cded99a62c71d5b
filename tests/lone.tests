// Lets lists accept a lone value as a user would, and checks the keys and failures that follow.

import canonical { BadDefault, Conflict, Schema }
import json
import ./support/keys { key }
import ./support/samples { any_case, in_objects }

const tags = Schema.set(Schema.text(any_case), accept_lone_value: true)

fn lone_or_list(items: Schema) -> Schema { Schema.list(items, accept_lone_value: true) }

test "a lone value gets the key of a list of just that value" {
  expect key(tags, each(`"Red"`, `["red"]`, `["RED","red"]`)) == `["red"]`
  expect key(tags, `""`) == `[""]`
  expect key(tags, "1.0") == "[1.0]"
  expect key(tags, "false") == "[false]"
}

test "the canonical document has the list" {
  expect canonical.normalize(tags, `"Red"`).document == :list([:text("red")])
}

test "null isn't a lone value, and a list is never put inside another" {
  source = each("null", "[null]", "[]", `[["Red"]]`)
  expect key(tags, source) == source
}

test "a bag that accepts a lone value still keeps its repeats" {
  numbers = Schema.bag(Schema.number(), accept_lone_value: true)
  expect key(numbers, each("1.0", "[1]")) == "[1]"
  expect key(numbers, "[1,1.0]") == "[1,1]"
}

test "the option is off unless it's turned on" {
  number = Schema.number()
  expect key(each(Schema.list(number), Schema.bag(number), Schema.set(number)), "1.0") == "1.0"
}

test "a program that passes one of the three as a function still builds" {
  schemas = [Schema.number()].map(Schema.list).map(Schema.bag).map(Schema.set)
  expect key(schemas[0], "[[[1.0], 1.0], 1.0]") == "[1.0,[1.0,[1]]]"
}

const order = Schema.record([
  ("lines", lone_or_list(Schema.record([("qty", Schema.number())], names: any_case))),
])

test "a lone object follows the items' schema" {
  expect key(order, `{"lines":{"QTY":2.0}}`) == `{"lines":[{"qty":2}]}`
  expect key(order, `{"lines":{}}`) == `{"lines":[{}]}`
  expect key(order, `{}`) == `{}`
}

test "a conflict inside a lone value has its path as it was written" {
  expect key(order, `{"lines":{"qty":1,"QTY":2}}`) fails Conflict {
    path: "/lines",
    first: "qty",
    second: "QTY",
  }

  expect key(order, `{"lines":[{"qty":1,"QTY":2}]}`) fails Conflict { path: "/lines/0", .. }
  expect key(lone_or_list(order), `{"lines":{"x":[{"a":1,"a":2}]}}`) fails Conflict {
    path: "/lines/x/0",
    ..,
  }
}

test "the option belongs to one list" {
  both = lone_or_list(lone_or_list(Schema.number()))
  expect key(both, each("1", "[1]", "[[1]]")) == "[[1]]"
  expect key(both, "[1,2]") == "[[1],[2]]"

  outer = lone_or_list(Schema.list(Schema.number()))
  expect key(outer, each("1", "[1]")) == "[1]"
  expect key(outer, "[[1]]") == "[[1]]"

  inner = Schema.list(lone_or_list(Schema.number()))
  expect key(inner, "1") == "1"
  expect key(inner, "[1]") == "[[1]]"
}

test "a lone value that's ignored becomes a list of one null" {
  schema = lone_or_list(Schema.ignored())
  expect key(schema, each("1", `{"a":1,"a":2}`, "[null]")) == "[null]"
  expect key(schema, "null") == "null"
}

test "a lone value repeats its list in a set" {
  expect key(Schema.set(tags), `["a",["A"],["b","a"]]`) == `[["a","b"],["a"]]`
}

test "a lone value agrees with its list under a name that means the same" {
  schema = Schema.map(any_case, tags)
  expect key(schema, `{"a":"x","A":["X"]}`) == `{"a":["x"]}`
  expect key(schema, `{"a":"x","A":["x","y"]}`) fails Conflict { path: "", first: "a", second: "A" }
}

test "a lone value and its list hold the same default" {
  schema = Schema.record_with_defaults([("tags", tags, [each(`"none"`, `["none"]`), "null"])])
  expect key(schema, each(`{"tags":["NONE"]}`, `{"tags":"None"}`, `{"tags":null}`)) == `{}`
  expect key(schema, `{"tags":[null]}`) == `{"tags":[null]}`
  expect key(schema, `{"tags":"x"}`) == `{"tags":["x"]}`
}

test "a lone default is held by any set whose items all mean the same as it" {
  line =
    Schema.record_with_defaults([("qty", Schema.number(), ["1"]), ("at", Schema.ignored(), [])])
  lines = Schema.set(line, accept_lone_value: true)
  schema = Schema.record_with_defaults([("lines", lines, [`{}`])])
  expect key(schema, each(`{"lines":[{"qty":1.0,"at":5},{"at":6}]}`, `{"lines":{"qty":1}}`)) == `{}`
  expect key(schema, `{"lines":[]}`) == `{"lines":[]}`
  expect key(schema, `{"lines":{"qty":1,"qty":2}}`) fails Conflict {
    path: "/lines",
    first: "qty",
    second: "qty",
  }
}

test "the brackets count toward the rewritten size, even if they're dropped" {
  expect canonical.normalize(tags, `"red"`, max_size: 7).key == `["red"]`
  expect canonical.normalize(tags, `"red"`, max_size: 6) fails json.Error { cause: :too_large, .. }

  sets = Schema.set(tags)
  expect canonical.normalize(sets, "[1,1]", max_size: 9).key == "[[1]]"
  expect canonical.normalize(sets, "[1,1]", max_size: 8) fails json.Error { cause: :too_large, .. }
}

fn key_within_depth(schema: Schema, source: Str, max_depth: canonical.Depth) -> Text {
  canonical.normalize(schema, source, max_depth).key catch json.Error(error) {
    expect error.cause is :too_deep
    "{error}"
  }
}

fn key_is_over(levels: Int) -> Text {
  "is nested too deeply: its key would be over the limit of {levels} levels"
}

test "a document is refused if its key would be too deep to give back" {
  expect key_within_depth(tags, `"red"`, 0) == key_is_over(0)
  expect key_within_depth(tags, "null", 0) == "null"
  expect key_within_depth(tags, `"red"`, 1) == `["red"]`
  expect key_within_depth(lone_or_list(order), `{"lines":1}`, 2) == key_is_over(2)
  expect key_within_depth(lone_or_list(order), `{"lines":1}`, 3) == `[{"lines":[1]}]`

  expect key(tags, key(tags, in_objects(99))) == "[{in_objects(99)}]"
  expect key(tags, in_objects(100)) fails json.Error { cause: :too_deep, .. }
}

test "a list that isn't in the key adds no depth" {
  defaulted = Schema.map_with_defaults(any_case, tags, [`"none"`])
  expect key_within_depth(defaulted, `{"a":"None"}`, 1) == `{}`
  expect key_within_depth(defaulted, `{"a":"x"}`, 1) == key_is_over(1)
  expect key_within_depth(lone_or_list(Schema.ignored()), `{"a":1}`, 1) == "[null]"
}

test "a conflict is reported before a key that would be too deep" {
  expect key_within_depth(tags, `{"a":1,"a":2}`, 1) fails Conflict { path: "", .. }
}

test "a default is refused if its own key would be too deep" {
  expect Schema.map_with_defaults(any_case, tags, [in_objects(99)]) succeeds
  expect Schema.map_with_defaults(any_case, tags, [in_objects(100)]) fails BadDefault {
    reason: "is nested too deeply: its key would be over the limit of 100 levels",
    ..,
  }
}
