// Runs the documents and schemas that take the most stack, under the `max_depth` that's given as an
// argument. test/depth.sh runs it on each target.

import canonical { Schema }
import json
import /tests/support/check { check }
import /tests/support/samples { any_case, exact, in_objects, list_of, lone_sets }

// Returns the document's key, or the kind of failure that it gets.
fn outcome(schema: Schema, source: Str, depth: Int) -> Text {
  result = canonical.normalize(schema, source, depth) catch problem {
    return match problem {
      json.Error(error) => "{error.cause}"
      canonical.Conflict(_) => "conflict"
    }
  }

  if result.document.json() != result.key { panic("a document differs from its key") }
  result.key
}

fn objects_are_read_up_to_the_limit(depth: Int) {
  check(outcome(exact, in_objects(depth), depth) == in_objects(depth), "objects at the limit")
  for more in [1, 3_000] {
    check(outcome(exact, in_objects(depth + more), depth) == "too_deep", "objects past the limit")
  }
}

// A way to nest one level of a document in another, and a schema for that level.
table Level        | open: Str | close: Str {
  list             | "["       | "]"
  bag              | "["       | ",true,true]"
  set              | "["       | ",true]"
  map              | `{"a":`   | "}"
  record           | `{"a":`   | `,"b":1}`
  map_with_default | `{"a":`   | "}"
}

fn Level.around(self, take inner: Schema) -> Schema {
  match self {
    :list => Schema.list(inner)
    :bag => Schema.bag(inner)
    :set => Schema.set(inner)
    :map => Schema.map(any_case, inner)
    :record => Schema.record([("b", Schema.number())], others: inner)
    :map_with_default => Schema.map_with_defaults(any_case, inner, ["null"])
  }
}

fn Level.nested(self, levels: Size, bottom: Str) -> Text {
  @open.repeat(levels) + bottom + @close.repeat(levels)
}

// Reading, rewriting, sorting, comparing and writing each have a recursion of their own.
fn every_walk_fits(level: Level, depth: Int) {
  levels = depth - 2
  var schema = Schema.text(any_case)
  for _ in 0..levels { schema = level.around(schema) }
  key = level.nested(levels, `["é"]`)
  pair = Schema.map(any_case, schema)

  check(outcome(Schema.list(schema), "[{key}]", depth) == "[{key}]", "{level}")
  for repeats in [2, 3, 21] {
    source = list_of(repeats, key)
    check(outcome(Schema.set(Schema.exact()), source, depth) == "[{key}]", "a repeated {level}")
  }

  check(outcome(pair, "\{\"a\":{key},\"A\":{key}}", depth) == "\{\"a\":{key}}", "{level} twice")
  other = level.nested(levels, `["e"]`)
  check(outcome(pair, "\{\"a\":{key},\"A\":{other}}", depth) == "conflict", "{level} in conflict")
  clash = level.nested(levels, `{"x":1,"x":2}`)
  check(outcome(schema, clash, depth) == "conflict", "a conflict in {level}")
  check(outcome(Schema.ignored(), "[{key}]", depth) == "null", "an ignored {level}")
  check(outcome(schema, "[[{key}]]", depth) == "too_deep", "too many of {level}")
  check(outcome(schema, level.open.repeat(levels), depth) == "not_json", "a cut {level}")
}

// A default is compared with a member at the deepest place.
fn a_deep_default_fits(depth: Int) {
  default = in_objects(min(100, depth - 1))
  levels = depth - min(100, depth - 1) - 1
  var schema = Schema.map_with_defaults(any_case, exact, [default])
  for _ in 0..levels { schema = Schema.map(any_case, schema) }
  check(
    outcome(schema, in_objects(levels + 1, default), depth) == in_objects(levels, `{}`),
    "a deep default",
  )
}

// The lists around a lone value aren't in the document, so only the schema limits how deep a value
// gets before it's refused. It still has to be sorted and compared, in case there's a conflict.
fn lone_values_fit(lists: Size, levels: Size, depth: Int) {
  var schema = exact
  for _ in 0..levels { schema = Schema.map(any_case, lone_sets(lists, schema)) }

  what = "{lists} lists at each of {levels} levels"
  source = in_objects(levels)
  key = (`{"a":` + "[".repeat(lists)).repeat(levels)
    + "1"
    + ("]".repeat(lists) + "}").repeat(levels)
  fits = 1 + (lists + 1) * levels <= depth
  repeats = "[{source},{source},{source}]"
  check(
    outcome(Schema.set(schema), repeats, depth) == if fits { "[{key}]" } else { "too_deep" },
    what,
  )

  pair = Schema.map(any_case, schema)
  check(
    outcome(pair, "\{\"a\":{source},\"A\":{source}}", depth)
      == if fits { "\{\"a\":{key}}" } else { "too_deep" },
    "twice {what}",
  )
  other = in_objects(levels, "2")
  check(
    outcome(pair, "\{\"a\":{source},\"A\":{other}}", depth) == "conflict",
    "a conflict of {what}",
  )
}

fn main() {
  [argument] = Env.args() else panic("pass a depth")
  depth = argument.to_int() else panic("a depth is a number")
  objects_are_read_up_to_the_limit(depth)
  for level in Level.all { every_walk_fits(level, depth) }
  a_deep_default_fits(depth)
  lone_values_fit(1, (depth - 1) / 2, depth)
  for lists in [1, 30] { lone_values_fit(lists, depth - 1, depth) }
  lone_values_fit(300_000, 1, depth)
}
