// Runs wide and deep documents through a real build, where a slow step or a full stack would show.

import canonical { Conflict, Schema, Spelling }
import json
import /tests/support/check { check }
import /tests/support/samples { any_case, in_lists, in_objects, list_of, text_spelled_with }

const width = 200_000
const deepest = 10_000
const largest = 1 << 30

fn wide_set() {
  line = Schema.record([
    ("at", Schema.ignored()),
    ("sku", Schema.text(any_case)),
    ("price", Schema.number()),
  ])
  schema = Schema.set(line)
  once = List.filled_by(width, item => "\{\"sku\":\"a{item}\",\"price\":{item}.5}")
  twice = List.filled_by(2 * width, at => {
    item = at * 7_919 % width
    "\{\"at\":{at},\"price\":{item}.50,\"sku\":\"A{item}\"}"
  })

  result = canonical.normalize(schema, "[{twice.join(",")}]", max_size: largest)
  check(result.document is :list(items) and items.size == width, "a wide set")
  check(
    result.key == canonical.normalize(schema, "[{once.join(",")}]", max_size: largest).key,
    "a wide set's key",
  )
}

fn wide_map() {
  members = List.filled_by(width, at => "\"KEY{at}\":{at},\"key{at}\":{at}")
  schema = Schema.map(any_case, Schema.exact())
  result = canonical.normalize(schema, "\{{members.join(",")}}", max_size: largest)
  check(result.document is :object(fields) and fields.names.size == width, "a wide map")
}

fn wide_map_of_defaults() {
  members = List.filled_by(width, at => "\"KEY{at}\":null,\"key{at}\":0.0,\"kept{at}\":1")
  schema = Schema.map_with_defaults(any_case, Schema.number(), ["0", "null"])
  result = canonical.normalize(schema, "\{{members.join(",")}}", max_size: largest)
  check(result.document is :object(fields) and fields.names.size == width, "a map of defaults")
}

fn wide_set_of_lone_values() {
  tags = Schema.set(Schema.text(any_case), accept_lone_value: true)
  items = List.filled_by(width, at => "\"TAG{at}\",[\"tag{at}\"]")
  result = canonical.normalize(Schema.set(tags), "[{items.join(",")}]", max_size: largest)
  check(result.document is :list(sets) and sets.size == width, "a wide set of lone values")
}

fn long_numbers() {
  zeros = "0".repeat(5_000_000)
  nines = "9".repeat(5_000_000)
  for (source, key) in [
    ("10e{nines}", "1e+1{zeros}"),
    ("0.1e1{zeros}", "1e+{nines}"),
    ("0.{zeros}7{zeros}", "7e-5000001"),
  ] {
    check(
      canonical.normalize(Schema.number(), source, max_size: largest).key == key,
      "a long number",
    )
  }
}

fn deep_documents() {
  for inner in [in_lists(deepest - 1, "1"), in_objects(deepest - 1)] {
    result = canonical.normalize(Schema.set(Schema.exact()), "[{inner},{inner}]", deepest)
    check(result.key == "[{inner}]", "a deep document")
  }
}

fn is_too_deep(source: Str, schema: Schema = Schema.exact()) -> Bool {
  _ = canonical.normalize(schema, source, deepest, largest) catch json.Error(error) {
    return error.cause is :too_deep
  }

  false
}

fn too_deep_documents() {
  for levels in [deepest + 1, 1_000_000] {
    check(is_too_deep(in_lists(levels)), "too many lists")
    check(is_too_deep(in_objects(levels)), "too many objects")
  }
}

// Each of these objects is put in a list, so the key is twice as deep as the document.
fn deep_lone_values() {
  var schema = Schema.exact()
  for _ in 0..deepest {
    schema = Schema.list(Schema.map(Spelling.exact(), schema), accept_lone_value: true)
  }

  half = deepest / 2
  result = canonical.normalize(schema, in_objects(half, "null"), deepest)
  check(result.key == `[{"a":`.repeat(half) + "null" + "}]".repeat(half), "deep lone values")
  check(canonical.normalize(schema, result.key, deepest).key == result.key, "their key")
  for levels in [half, deepest] {
    check(is_too_deep(in_objects(levels), schema), "too many lone values")
  }
}

fn conflict_path(source: Str) -> Text? {
  _ = canonical.normalize(Schema.exact(), source, deepest, largest) catch Conflict(conflict) {
    return conflict.path
  }

  none
}

fn deep_conflict() {
  source = in_lists(deepest - 1, `{"a":1,"a":2}`)
  check(conflict_path(source) == "/0".repeat(deepest - 1), "a deep conflict's path")
}

// This takes a few hundredths of a second. Copying the path at each level takes over ten seconds.
fn conflict_under_long_names() {
  name = "n".repeat(1_000)
  source = in_objects(deepest - 1, `{"x":1,"x":2}`, name)
  start = Clock.monotonic()
  path = conflict_path(source)
  if Clock.monotonic() - start > 3s { panic("a conflict with a long path was slow to report") }
  check(path == "/{name}".repeat(deepest - 1), "a long path")
}

// This document of 1 MB is rewritten to 1 GB, which is within the largest limit.
fn long_aliases() {
  schema = Schema.set(text_spelled_with(4_000))
  result = canonical.normalize(schema, list_of(250_000, `"a"`), max_size: largest)
  check(result.key == "[\"{"x".repeat(4_000)}\"]", "a set of long aliases")
}

// An alias makes this document of 1 MB into a key of exactly 1 GiB, which couldn't be read back.
fn unreadable_key() {
  schema = Schema.list(text_spelled_with((1 << 20) - 3))
  source = "[{`"a",`.repeat(1_023)}\"{"b".repeat((1 << 20) - 4)}\"]"
  _ = canonical.normalize(schema, source, max_size: largest) catch json.Error(error) {
    return check(
      error.cause is :too_large and "{error}".contains("read back"),
      "an unreadable key's error",
    )
  }

  check(false, "an unreadable key")
}

fn main() {
  wide_set()
  wide_map()
  wide_map_of_defaults()
  wide_set_of_lone_values()
  long_numbers()
  deep_documents()
  too_deep_documents()
  deep_lone_values()
  deep_conflict()
  conflict_under_long_names()
  long_aliases()
  unreadable_key()
}
