// Runs documents that are as large as the limit, which is given in MiB. They're either the `worst`
// that are known, or are `drawn`. test/memory_js.sh and test/memory_wasm.sh hold it to the memory
// that README.md gives.

import canonical { Schema }
import json
import random { Rng }
import /tests/support/check { check }
import /tests/support/samples { any_case, full_list, in_lists, lone_sets }

fn try_a_full_list(schema: Schema, limit: Int, item: Str, rewritten: Str) {
  size = max(item.size, rewritten.size)
  result = canonical.normalize(schema, full_list(limit, item, size), max_size: limit)
  check(result.key == full_list(limit, rewritten, size), "the key of a list of {item}")
  check(result.document is :list(_), "a list of {item}")
}

// At 4 MiB, the first three have 699,050, 20,971 and 2,097,151 items. A list of one item is the
// worst, since it has only two bytes, and an engine leaves it room for many more items.
fn run_the_worst(limit: Int) {
  nested = in_lists(99, "1")
  try_a_full_list(Schema.exact(), limit, "[1,2]", "[1,2]")
  try_a_full_list(Schema.exact(), limit, nested, nested)
  try_a_full_list(Schema.bag(Schema.number()), limit, "1", "1")
  try_a_full_list(Schema.bag(Schema.exact()), limit, in_lists(99, ""), in_lists(99, ""))
  try_a_full_list(Schema.bag(lone_sets(99)), limit, "1", nested)
}

// An item is a small value inside many levels, of one or two kinds.
fn run_a_drawn_one(edit rng: Rng, limit: Int) {
  bottoms: List<Text> = ["1", "[]", `{}`, `""`, `"É"`, `"\n"`, "1e9", "null"]
  var item = bottoms[rng.below(bottoms.size)]
  var schema = if rng.below(2) == 0 { Schema.number() } else { Schema.text(any_case) }
  kinds = [rng.below(7), rng.below(7)]
  for level in 0..[1, 3, 10, 49][rng.below(4)] {
    (item, schema) = match kinds[level % 2] {
      0 => ("[{item}]", Schema.list(schema))
      1 => ("[{item},1]", Schema.bag(schema))
      2 => ("[1,{item},1]", Schema.set(schema))
      3 => (item, Schema.list(schema, accept_lone_value: true))
      4 => ("\{\"\":{item}}", Schema.map(any_case, schema))
      5 => ("\{\"\":{item},\"a\":0}", Schema.record_with_defaults([], schema, defaults: ["0"]))
      else => ("[{item}]", Schema.ignored())
    }
  }

  // What's dropped still counts toward the limit, so this finds the item's size by trying.
  var size = item.size
  while not fits(schema, item, size) { size += 1 }
  source = full_list(limit, item, size)
  result = canonical.normalize(Schema.bag(schema), source, max_size: limit)
  check(result.document is :list(_), "a list of {item}")
}

fn fits(schema: Schema, item: Str, size: Int) -> Bool {
  _ = canonical.normalize(schema, item, max_size: size) catch json.Error(error) {
    if error.cause is not :too_large { fail error }
    return false
  }

  true
}

fn main() {
  [which, mebibytes] = Env.args() else panic("pass `worst` or `drawn`, and a limit")
  limit = (mebibytes.to_int() else panic("a limit is a number")) << 20
  if which.utf8_lossy() == "worst" { return run_the_worst(limit) }

  var rng = random.new(1)
  for _ in 0..30 { run_a_drawn_one(edit rng, limit) }
}
