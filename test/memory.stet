// Runs the documents that take the most memory for their size, at the default limit, and checks
// that the process never held more than README.md gives. It's apart from large.stet because a
// process has only one peak.

import canonical { Schema, Spelling }
import json
import random
import tasks
import unix { Process }

const limit = 4 << 20
const deepest = 10_000
const allowed = 100 * limit

// A task's cap counts the room that a list hasn't filled, which the process's peak doesn't.
fn is_accepted(schema: Schema, source: Str) -> Bool {
  tasks.isolated(limits: tasks.Limits { memory: allowed }, f: () => {
    _ = canonical.normalize(schema, source, deepest) catch json.Error(error) {
      if error.cause is not :too_large { fail error }
      return false
    }

    true
  })
}

fn check(is_right: Bool, what: Str) {
  if not is_right { panic("wrong result for {what}") }
  :ok(_, _, peak) = Process.resource_usage() else panic("the peak memory can't be read")
  if peak > allowed { panic("{what} took {peak / limit} times the limit") }
}

fn list_of(count: Size, item: Str) -> Text { "[{"{item},".repeat(count - 1)}{item}]" }

fn full_list_of(item: Str) -> Text { list_of((limit - 1) / (item.size + 1), item) }

// This is the worst that's known. Each item has two bytes, and is written out to be sorted.
fn shuffled_digits() -> Text {
  var rng = random.new(1), source = "[0"
  while source.size + 3 <= limit { source.add(",{rng.below(10)}") }

  source + "]"
}

fn aliased(bytes: Size) -> Schema { Schema.text(Spelling(aliases: [["x".repeat(bytes), "a"]])) }

fn lone_lists(levels: Size) -> Schema {
  var schema = Schema.exact()
  for _ in 0..levels { schema = Schema.set(schema, accept_lone_value: true) }
  schema
}

fn main() {
  bag = Schema.bag(Schema.exact())
  check(is_accepted(bag, shuffled_digits()), "shuffled digits")
  check(is_accepted(bag, full_list_of(list_of(33, "1"))), "short lists")

  for (open, close) in [("[", "]"), (`{"":`, "}")] {
    nested = open.repeat(deepest - 1) + "1" + close.repeat(deepest - 1)
    check(is_accepted(bag, full_list_of(nested)), "deep items")
  }

  // Each of these members is kept until it's been compared with the rest.
  zeros = Schema.map_with_defaults(Spelling.exact(), Schema.number(), ["0"])
  check(is_accepted(zeros, "\{{`"":0,`.repeat(limit / 5 - 1)}\"\":0}"), "many defaults")
  check(is_accepted(Schema.bag(zeros), full_list_of(`{"":0}`)), "objects that end up empty")

  // Each of these digits is put in as many lists, which take none of the text's bytes.
  for levels in [1, 10, deepest - 1] {
    lone = Schema.bag(lone_lists(levels))
    check(is_accepted(lone, list_of((limit - 1) / (2 * levels + 2), "1")), "lone values")
    check(not is_accepted(lone, full_list_of("1")), "too many lone values")
  }

  check(not is_accepted(Schema.list(Schema.number()), full_list_of("1e20")), "numbers that grow")
  check(not is_accepted(Schema.set(aliased(4_000)), list_of(250_000, `"a"`)), "many aliases")
  check(not is_accepted(Schema.list(aliased(1_000_000)), list_of(3_000, `"a"`)), "long aliases")
}
