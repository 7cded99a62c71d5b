// Runs the documents that take the most memory for their size, at the default limit, and checks
// that the process never held more than README.md gives. It's apart from large.stet because a
// process has only one peak.

import canonical { Schema, Spelling }
import json
import random
import tasks
import unix { Process }
import /tests/support/check { check }
import /tests/support/readme { native_memory_multiple }
import /tests/support/samples {
  full_list, in_lists, in_objects, list_of, lone_sets, text_spelled_with,
}

const limit = 4 << 20
const deepest = 10_000
const allowed = native_memory_multiple * limit

type Outcome = accepted | too_large

// A task's cap counts the room that a list hasn't filled, which the process's peak doesn't.
fn outcome_of(schema: Schema, source: Str) -> Outcome {
  tasks.isolated(limits: tasks.Limits { memory: allowed }, f: () => {
    _ = canonical.normalize(schema, source, deepest) catch json.Error(error) {
      if error.cause is not :too_large { fail error }
      return Outcome.too_large
    }

    Outcome.accepted
  })
}

fn try_document(what: Str, schema: Schema, source: Str, wanted: Outcome) {
  check(outcome_of(schema, source) == wanted, what)
  :ok(_, _, peak) = Process.resource_usage() else panic("the peak memory can't be read")
  if peak > allowed { panic("{what} took {peak / limit} times the limit") }
}

// This is the worst that's known. Each item has two bytes, and is written out to be sorted.
fn shuffled_digits() -> Text {
  var rng = random.new(1), source = "[0"
  while source.size + 3 <= limit { source.add(",{rng.below(10)}") }

  source + "]"
}

fn main() {
  bag = Schema.bag(Schema.exact())
  try_document("shuffled digits", bag, shuffled_digits(), :accepted)
  try_document("short lists", bag, full_list(limit, list_of(33, "1")), :accepted)

  for nested in [in_lists(deepest - 1, "1"), in_objects(deepest - 1, name: "")] {
    try_document("deep items", bag, full_list(limit, nested), :accepted)
  }

  // Each of these members is kept until it's been compared with the rest.
  zeros = Schema.map_with_defaults(Spelling.exact(), Schema.number(), ["0"])
  try_document("many defaults", zeros, "\{{`"":0,`.repeat(limit / 5 - 1)}\"\":0}", :accepted)
  try_document("emptied objects", Schema.bag(zeros), full_list(limit, `{"":0}`), :accepted)

  // Each of these digits is put in as many lists, which take none of the text's bytes.
  for levels in [1, 10, deepest - 1] {
    lone = Schema.bag(lone_sets(levels))
    try_document("lone values", lone, full_list(limit, "1", counted_as: 2 * levels + 1), :accepted)
    try_document("too many lone values", lone, full_list(limit, "1"), :too_large)
  }

  numbers = Schema.list(Schema.number())
  try_document("numbers that grow", numbers, full_list(limit, "1e20"), :too_large)

  set = Schema.set(text_spelled_with(4_000))
  try_document("many aliases", set, list_of(250_000, `"a"`), :too_large)

  list = Schema.list(text_spelled_with(1_000_000))
  try_document("long aliases", list, list_of(3_000, `"a"`), :too_large)
}
