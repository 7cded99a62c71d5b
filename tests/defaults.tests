// Declares defaults as a user would, and checks the keys, conflicts and failures that follow.

import canonical { BadDefault, Conflict, Schema, Spelling }
import json
import ./support/keys { key }
import ./support/samples { any_case, in_lists, text_spelled_with }

fn map_of(values: Schema, defaults: [Text]) -> Schema {
  Schema.map_with_defaults(any_case, values, defaults)
}

test "a map leaves out the members whose values mean the same as a default" {
  stock = Schema.map_with_defaults(Spelling.exact(), Schema.number(), ["0"])
  expect key(stock, `{"S":0,"M":2,"L":-0.0,"XL":null}`) == `{"M":2,"XL":null}`
  expect key(stock, `{"S":0}`) == `{}`
}

test "a default may be written in any way, and more than once" {
  schema = map_of(Schema.set(Schema.number()), [" [2.0, 1, 1e0] ", "null", "null"])
  expect key(schema, `{"a":[1,2],"b":null,"c":[1]}`) == `{"c":[1]}`
}

test "a default applies only to the object's own members" {
  source = each("null", "[null]", `{"a":[null]}`, `{"a":{"b":null}}`)
  expect key(map_of(Schema.exact(), ["null"]), source) == source
}

test "members of one name agree if all hold a default, and conflict if only some do" {
  schema = map_of(Schema.number(), ["null", "0"])
  expect key(schema, `{"a":null,"b":1,"A":0.0,"a":0}`) == `{"b":1}`
  expect key(schema, `{"a":0,"A":1}`) fails Conflict { path: "", first: "a", second: "A" }
  expect key(schema, `{"A":1,"a":null}`) fails Conflict { path: "", first: "A", second: "a" }
  expect key(schema, `{"a":0,"a":null,"A":1}`) fails Conflict { path: "", first: "a", second: "A" }
}

test "a member that holds a default still counts toward the depth" {
  schema = map_of(Schema.exact(), [in_lists(100)])
  source = "\{\"a\":{in_lists(100)}}"
  expect key(schema, source) fails json.Error { cause: :too_deep, .. }
  expect canonical.normalize(schema, source, max_depth: 101).key == `{}`
}

// Returns the message that the map's defaults are refused with.
fn refusal(values: Schema, defaults: [Text]) -> Text? {
  _ = map_of(values, defaults) catch BadDefault(bad) { return "{bad}" }
  none
}

test "a default that would get no key is refused, with the reason" {
  expect refusal(Schema.exact(), ["1", "[1,]", "2"])
    == "the default `[1,]` must be JSON, but has a syntax error at byte 3"
  expect refusal(Schema.exact(), [`"\ud83d"`])
    == "the default `\"\\ud83d\"` has half a surrogate pair in a string"
  expect refusal(Schema.exact(), [`[{"a":1,"a":2}]`])
    == "the default `[\{\"a\":1,\"a\":2}]` has a conflict: "
      + `the keys "a" and "a" at "/0" mean the same, but hold different values`
  expect map_of(Schema.exact(), [""]) fails BadDefault { source: "", field: none, .. }
}

test "a default may be 100 levels deep, and 4 MiB as text and once it's rewritten" {
  expect refusal(Schema.exact(), [in_lists(101)])
    == "the default `{in_lists(101)[..200]}`... (202 bytes) is nested too deeply: the limit is 100 levels"

  largest = json.quote("a".repeat((4 << 20) - 2))
  expect refusal(Schema.exact(), [largest]) is none
  expect refusal(Schema.exact(), [largest + " "]) is some(message)
    and message.ends_with(
      "(4194305 bytes) is too large: its text is over the limit of 4194304 bytes"
    )

  aliased = Schema.list(text_spelled_with((4 << 20) - 4))
  expect refusal(aliased, [`["a"]`]) is none
  expect refusal(aliased, [`["a",1]`])
    == "the default `[\"a\",1]` is too large: its rewritten size is over the limit of 4194304 bytes"
}

test "a map whose values are ignored can't have a default" {
  expect refusal(Schema.ignored(), ["null"])
    == "the default `null` would leave out every key of a map whose values are ignored"
  expect key(map_of(Schema.ignored(), []), `{"a":1}`) == `{"a":null}`
}

// This wouldn't build if declaring no defaults could fail with BadDefault.
fn plain_schema() -> Schema fails canonical.RepeatedField {
  Schema.record([("a", Schema.map(any_case, Schema.exact()))])
}

test "nothing is a default unless it's declared" {
  source = `{"a":{"b":null,"c":0,"d":"","e":[],"f":{},"g":false},"h":null}`
  expect key(plain_schema(), source) == source
}

fn order_with(ship_defaults: List<Text>) -> Schema {
  Schema.record_with_defaults(
    [
      ("qty", Schema.number(), ["1"]),
      ("currency", Schema.text(Spelling(aliases: [["USD", "$"]])), [`"USD"`]),
      ("tags", Schema.set(Schema.exact()), ["[]"]),
      (
        "ship",
        Schema.record_with_defaults([("express", Schema.exact(), ["false"])]),
        ship_defaults,
      ),
    ],
    names: any_case,
    defaults: ["null"],
  )
}

const order = order_with([`{}`])

test "a member that's missing, null or its field's default gives the same key" {
  source = each(
    `{"sku":"A"}`,
    `{"sku":"A","qty":null,"tags":null,"note":null}`,
    `{"sku":"A","QTY":1.0,"currency":"$","tags":[]}`,
  )
  expect key(order, source) == `{"sku":"A"}`
}

test "any other value is kept, and so is a default in another place" {
  source = each(
    `{"qty":0}`,
    `{"qty":"1"}`,
    `{"tags":[null]}`,
    `{"note":{"a":null}}`,
    `{"ship":{"express":null}}`,
    "null",
    `{"currency":1,"note":1}`,
  )
  expect key(order, source) == source
}

test "an inner object that loses its members may then hold a default" {
  source = each(`{"ship":{"express":false}}`, `{"ship":{}}`)
  expect key(order, source) == `{}`
  expect key(order_with([`{ "express": false }`]), source) == `{}`
  expect key(order_with([]), source) == `{"ship":{}}`
}

test "a set drops the repeats that only show once defaults are left out" {
  source = `[{"qty":1},{"qty":2},{},null]`
  expect key(Schema.set(order), source) == `[null,{"qty":2},{}]`
  expect key(Schema.bag(order), source) == `[null,{"qty":2},{},{}]`
}

test "a field's default agrees with the record's, and conflicts with any other value" {
  expect key(order, `{"qty":null,"QTY":1}`) == `{}`
  expect key(order, each(`{"qty":1,"QTY":2}`, `{"qty":null,"QTY":2}`)) fails Conflict {
    path: "",
    first: "qty",
    second: "QTY",
  }

  expect key(order, `{"Ship":{"express":false,"express":true}}`) fails Conflict {
    path: "/Ship",
    first: "express",
    second: "express",
  }
}

test "two fields that share a schema don't share their defaults" {
  tags = Schema.set(Schema.text(any_case))
  schema = Schema.record_with_defaults([("a", tags, ["[]"]), ("b", tags, [])])
  expect key(schema, `{"a":[],"b":[]}`) == `{"b":[]}`
  expect key(schema, `{"a":["X","x"],"b":["Y"]}`) == `{"a":["x"],"b":["y"]}`
}

test "a record's default is compared under each member's own schema" {
  schema = Schema.record_with_defaults([("a", Schema.number(), [])], defaults: ["0"])
  expect key(schema, `{"a":0.0,"b":0.0,"c":0}`) == `{"b":0.0}`
}

test "a member that holds a default counts toward the rewritten size" {
  country = Schema.text(Spelling(aliases: [["United States", "US"]]))
  schema = Schema.record_with_defaults([("c", country, [`"US"`])])
  expect canonical.normalize(schema, `{"c":"US"}`, max_size: 21).key == `{}`
  expect canonical.normalize(schema, `{"c":"US"}`, max_size: 20) fails json.Error {
    cause: :too_large,
    ..,
  }
}

test "a bad default is refused with the field that it fails for" {
  expect Schema.record_with_defaults([("qty", Schema.number(), ["1", `{`])]) fails BadDefault {
    source: `{`,
    field: "qty",
    ..,
  }

  expect "{BadDefault { source: "x", field: "qty", reason: "must be JSON" }}"
    == "the default `x` for the field \"qty\" must be JSON"
}

test "a record's default has to get a key under the schema of every member" {
  clashing = `{"a":1,"A":2}`
  caseless = Schema.map(any_case, Schema.exact())
  expect Schema.record_with_defaults([("id", Schema.exact(), [])], defaults: [clashing]) succeeds
  expect Schema.record_with_defaults(
    [("id", Schema.exact(), []), ("sizes", caseless, [])],
    defaults: [clashing],
  ) fails BadDefault { field: "sizes", .. }
  expect Schema.record_with_defaults([], caseless, defaults: [clashing]) fails BadDefault {
    field: none,
    ..,
  }
}

test "a default for an ignored field has to be readable, and has no effect" {
  schema = Schema.record_with_defaults([("at", Schema.ignored(), ["1", `{"a":1,"a":2}`])])
  expect key(schema, each(`{"at":1}`, `{"at":2}`, `{"at":1,"at":2}`)) == `{}`
  expect Schema.record_with_defaults([("at", Schema.ignored(), [`{`])]) fails BadDefault { .. }

  expect key(Schema.record_with_defaults([], Schema.ignored(), defaults: ["1"]), `{"a":2}`) == `{}`
  expect Schema.record_with_defaults([], Schema.ignored(), defaults: [`{`]) fails BadDefault { .. }
}

test "a record with defaults can't declare a field twice either" {
  expect Schema.record_with_defaults(
    [("id", Schema.exact(), ["1"]), ("ID", Schema.exact(), [])],
    names: any_case,
  ) fails canonical.RepeatedField { name: "ID" }
}
