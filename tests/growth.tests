// Runs documents that grow as they're rewritten, with no more memory than README.md asks for.

import canonical { Schema, Spelling }
import json
import tasks
import ./support/readme { native_memory_multiple }
import ./support/samples { list_of, long_spelling, text_spelled_with }

const default_limit = 4 << 20

// The test fails if the call needs more memory than README.md gives for `max_size`.
fn key_within_memory(schema: Schema, source: Str, max_size: Int) -> Text {
  limits = tasks.Limits { memory: native_memory_multiple * max_size }
  tasks.isolated(limits, f: () => canonical.normalize(schema, source, max_size: max_size).key)
}

test "a set of 250,000 aliases for 4,000 bytes is refused before it fills the memory" {
  schema = Schema.set(text_spelled_with(4_000))
  expect key_within_memory(schema, list_of(250_000, `"a"`), default_limit) fails json.Error {
    cause: :too_large,
    ..,
  }
}

test "so is a list of 3,000 aliases for a million bytes" {
  schema = Schema.list(text_spelled_with(1_000_000))
  expect key_within_memory(schema, list_of(3_000, `"a"`), default_limit) fails json.Error {
    cause: :too_large,
    ..,
  }
}

// Each place where a schema can have an alias, with a value that uses the alias "a" there once.
// `grows` is false if the alias is left out of the key.
data Place { schema: Schema, value: Text, grows: Bool = true }

fn each_place(spelling: Spelling) -> Place {
  member = `{"a":null}`
  match each(0..7) {
    0 => Place { schema: Schema.text(spelling), value: `"a"` }
    1 => Place { schema: Schema.map(spelling, Schema.exact()), value: member }
    2 => Place { schema: Schema.map(spelling, Schema.ignored()), value: member }
    3 => Place { schema: Schema.record([("a", Schema.exact())], names: spelling), value: member }
    4 => Place { schema: Schema.record([], names: spelling), value: member }
    5 => Place {
      schema: Schema.record([("a", Schema.ignored())], names: spelling),
      value: member,
      grows: false,
    }
    else => Place {
      schema: Schema.record([], Schema.ignored(), spelling),
      value: member,
      grows: false,
    }
  }
}

// Returns a schema and a document that has the place's value `count` times.
fn each_holder(place: Place, count: Size) -> (Schema, Text) {
  items = list_of(count, place.value)
  members = "\{{List.filled(count, `"k":` + place.value).join(",")}}"
  match each(0..5) {
    0 => (Schema.list(place.schema), items)
    1 => (Schema.bag(place.schema), items)
    2 => (Schema.set(place.schema), items)
    3 => (Schema.map(Spelling.exact(), place.schema), members)
    else => (Schema.record([("k", place.schema)]), members)
  }
}

test "no alias, however long and wherever it's used, takes more memory than the limit allows" {
  limit = 16_000

  // The longest spelling is itself several times the memory, so not even one copy of it fits.
  (bytes, count) = each((10, 500), (15_000, 1), (15_000, 500), (5_000_000, 1))
  place = each_place(long_spelling(bytes))
  (schema, source) = each_holder(place, count)
  if place.grows and source.size + count * (bytes - 1) > limit {
    expect key_within_memory(schema, source, limit) fails json.Error { cause: :too_large, .. }
  } else {
    expect key_within_memory(schema, source, limit) == canonical.normalize(schema, source).key
  }
}

test "members that hold a default take no more memory, however large the default is" {
  limit = 16_000
  schema = Schema.map_with_defaults(Spelling.exact(), text_spelled_with(10_000), [
    json.quote("x".repeat(4_000_000)),
    `"a"`,
    "null",
  ])
  expect key_within_memory(schema, "\{{`"":null,`.repeat(1_900)}\"\":null}", limit) == `{}`
  expect key_within_memory(schema, `{"":"a"}`, limit) == `{}`
  expect key_within_memory(
    schema,
    "\{{`"":"a",`.repeat(1_900)}\"\":null}",
    limit,
  ) fails json.Error { cause: :too_large, .. }
}
