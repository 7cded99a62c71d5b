// Builds schemas that use their parts in many places, which would be huge if each use were a copy.

import canonical { Schema, Spelling }
import tasks

fn key(schema: Schema, source: Str) -> Text { canonical.normalize(schema, source).key }

fn filter(levels: Size) -> Schema {
  var below = Schema.exact()
  for _ in 0..levels {
    below = Schema.record([("and", Schema.set(below)), ("or", Schema.set(below)), ("not", below)])
  }

  below
}

fn filter_with_defaults(levels: Size) -> Schema {
  var below = Schema.exact()
  for _ in 0..levels {
    below = Schema.record_with_defaults(
      [("and", Schema.set(below), []), ("or", Schema.set(below), []), ("not", below, [])],
      defaults: ["null"],
    )
  }

  below
}

fn negated(times: Size, source: Str) -> Text {
  `{"not":`.repeat(times) + source + "}".repeat(times)
}

test "a filter of 40 levels is built in under 50 MiB, and covers just those levels" {
  has_defaults = each(false, true)
  schema = tasks.isolated(limits: tasks.Limits { memory: 50 << 20 }, f: () => {
    if has_defaults { filter_with_defaults(40) } else { filter(40) }
  })

  expect key(schema, `{"or":[{"not":{"and":[2,1,2]}},{"not":{"and":[1,2]}}]}`)
    == `{"or":[{"not":{"and":[1,2]}}]}`
  expect key(schema, negated(39, `{"or":[2,1,2]}`)) == negated(39, `{"or":[1,2]}`)
  expect key(schema, negated(40, `{"or":[2,1,2]}`)) == negated(40, `{"or":[2,1,2]}`)
  expect (key(schema, negated(39, `{"or":null}`)) == negated(39, `{}`)) == has_defaults
}
