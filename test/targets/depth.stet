// Runs deep documents under the `max_depth` that's given as an argument. test/depth.sh runs it on
// each target.

import canonical { Schema }
import json

fn objects(levels: Size, bottom: Str = "1") -> Text {
  `{"a":`.repeat(levels) + bottom + "}".repeat(levels)
}

// Returns the document's key, or the kind of failure that it gets.
fn outcome(schema: Schema, source: Str, depth: Int) -> Text {
  result = canonical.normalize(schema, source, depth) catch problem {
    return match problem {
      json.Error(error) => "{error.cause}"
      canonical.Conflict(_) => "conflict"
    }
  }

  result.key
}

fn check(what: Str, found: Str, wanted: Str) {
  if found != wanted { panic("{what} gave {found.first_bytes(100)}") }
}

fn objects_are_read_up_to_the_limit(depth: Int) {
  exact = Schema.exact()
  check("objects at the limit", outcome(exact, objects(depth), depth), objects(depth))
  for more in [1, 3_000] {
    check("objects past the limit", outcome(exact, objects(depth + more), depth), "too_deep")
  }
}

fn main() {
  [argument] = Env.args() else panic("pass a depth")
  depth = argument.to_int() else panic("a depth is a number")
  objects_are_read_up_to_the_limit(depth)
}
