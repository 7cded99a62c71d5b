// Runs documents that grow as they're rewritten, with no more memory than README.md asks for.

import canonical { Schema, Spelling }
import json
import tasks

const default_limit = 4 << 20

// The test fails if the call needs more memory than README.md gives for `max_size`.
fn key_within_memory(schema: Schema, source: Str, max_size: Int) -> Text {
  limits = tasks.Limits { memory: 100 * max_size }
  tasks.isolated(limits, f: () => canonical.normalize(schema, source, max_size: max_size).key)
}

fn text_spelled_with(bytes: Size) -> Schema {
  Schema.text(Spelling(aliases: [["x".repeat(bytes), "a"]]))
}

fn list_of(count: Size, item: Str) -> Text { "[{List.filled(count, item).join(",")}]" }

test "a set of 250,000 aliases for 4,000 bytes is refused before it fills the memory" {
  schema = Schema.set(text_spelled_with(4_000))
  expect key_within_memory(schema, list_of(250_000, `"a"`), default_limit) fails json.Error {
    cause: :too_large,
    ..,
  }
}

test "so is a list of 3,000 aliases for a million bytes" {
  schema = Schema.list(text_spelled_with(1_000_000))
  expect key_within_memory(schema, list_of(3_000, `"a"`), default_limit) fails json.Error {
    cause: :too_large,
    ..,
  }
}
