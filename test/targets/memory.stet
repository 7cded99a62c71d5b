// Runs documents that are as large as the limit, which is given in MiB. They're either the `worst`
// that are known, or are `drawn`. test/heap.sh and test/wasm_memory.sh hold it to the memory that
// README.md gives.

import canonical { Schema, Spelling }
import json
import random { Rng }

const any_case = Spelling(ignore_case: true)

// Returns as long a list as fits, if each item is rewritten to `size` bytes.
fn full_list(limit: Int, item: Str, size: Size) -> Text {
  "[{"{item},".repeat((limit - 1) / (size + 1) - 1)}{item}]"
}

fn check_key(schema: Schema, limit: Int, item: Str, rewritten: Str) {
  size = max(item.size, rewritten.size)
  result = canonical.normalize(schema, full_list(limit, item, size), max_size: limit)
  if result.key != full_list(limit, rewritten, size) or result.document is not :list(_) {
    panic("wrong result for a list of {item}")
  }
}

fn in_lists(levels: Size, item: Str) -> Text { "[".repeat(levels) + item + "]".repeat(levels) }

// At 4 MiB, the first three have 699,050, 20,971 and 2,097,151 items. A list of one item is the
// worst, since it has only two bytes, and an engine leaves it room for many more items.
fn run_the_worst(limit: Int) {
  nested = in_lists(99, "1")
  check_key(Schema.exact(), limit, "[1,2]", "[1,2]")
  check_key(Schema.exact(), limit, nested, nested)
  check_key(Schema.bag(Schema.number()), limit, "1", "1")
  check_key(Schema.bag(Schema.exact()), limit, in_lists(99, ""), in_lists(99, ""))

  var lone = Schema.exact()
  for _ in 0..99 { lone = Schema.set(lone, accept_lone_value: true) }
  check_key(Schema.bag(lone), limit, "1", nested)
}

// An item is a small value inside many levels, of one or two kinds.
fn run_a_drawn_one(edit rng: Rng, limit: Int) {
  bottoms: List<Text> = ["1", "[]", `{}`, `""`, `"É"`, `"\n"`, "1e9", "null"]
  var item = bottoms[rng.below(bottoms.size)]
  var schema = if rng.below(2) == 0 { Schema.number() } else { Schema.text(any_case) }
  kinds = [rng.below(7), rng.below(7)]
  for level in 0..[1, 3, 10, 49][rng.below(4)] {
    (item, schema) = match kinds[level % 2] {
      0 => ("[{item}]", Schema.list(schema))
      1 => ("[{item},1]", Schema.bag(schema))
      2 => ("[1,{item},1]", Schema.set(schema))
      3 => (item, Schema.list(schema, accept_lone_value: true))
      4 => ("\{\"\":{item}}", Schema.map(any_case, schema))
      5 => ("\{\"\":{item},\"a\":0}", Schema.record_with_defaults([], schema, defaults: ["0"]))
      else => ("[{item}]", Schema.ignored())
    }
  }

  // What's dropped still counts toward the limit, so this finds the item's size by trying.
  var size = item.size
  while not fits(schema, item, size) { size += 1 }
  source = full_list(limit, item, size)
  result = canonical.normalize(Schema.bag(schema), source, max_size: limit)
  if result.document is not :list(_) { panic("wrong result for a list of {item}") }
}

fn fits(schema: Schema, item: Str, size: Int) -> Bool {
  _ = canonical.normalize(schema, item, max_size: size) catch json.Error(error) {
    if error.cause is not :too_large { fail error }
    return false
  }

  true
}

fn main() {
  [which, mebibytes] = Env.args() else panic("pass `worst` or `drawn`, and a limit")
  limit = (mebibytes.to_int() else panic("a limit is a number")) << 20
  if which.utf8_lossy() == "worst" { return run_the_worst(limit) }

  var rng = random.new(1)
  for _ in 0..30 { run_a_drawn_one(edit rng, limit) }
}
