// The documents and schemas that several tests use. This isn't a .tests file, so that the programs
// in test/ can import it too.

import canonical { Schema, Spelling }

pub const exact = Schema.exact()
pub const any_case = Spelling(ignore_case: true)

pub fn in_lists(levels: Size, bottom: Str = "") -> Text {
  "[".repeat(levels) + bottom + "]".repeat(levels)
}

pub fn in_objects(levels: Size, bottom: Str = "1", name: Str = "a") -> Text {
  "\{\"{name}\":".repeat(levels) + bottom + "}".repeat(levels)
}

pub fn list_of(count: Size, item: Str) -> Text { "[{"{item},".repeat(count - 1)}{item}]" }

// The longest list that fits in `limit` bytes. Pass `counted_as` if an item is rewritten to more
// bytes than it has.
pub fn full_list(limit: Int, item: Str, counted_as: Size = 0) -> Text {
  list_of((limit - 1) / (max(item.size, counted_as) + 1), item)
}

// A string in which "a" is an alias for a spelling of `bytes` bytes.
pub fn text_spelled_with(bytes: Size) -> Schema { Schema.text(long_spelling(bytes)) }

pub fn long_spelling(bytes: Size) -> Spelling { Spelling(aliases: [["x".repeat(bytes), "a"]]) }

// As many sets inside one another as `levels`, which each accept a lone value.
pub fn lone_sets(levels: Size, take items: Schema = exact) -> Schema {
  var schema = items
  for _ in 0..levels { schema = Schema.set(schema, accept_lone_value: true) }
  schema
}

// A search filter, each of whose levels uses the one below it three times. It's made of plain
// records unless it's given a list of defaults.
pub fn search_filter(levels: Size, defaults: List<Text>? = none) -> Schema {
  var below = exact
  for _ in 0..levels {
    many = Schema.set(below)
    below = if defaults is some(given) {
      Schema.record_with_defaults(
        [("and", many, []), ("or", many, []), ("not", below, [])],
        defaults: given,
      )
    } else {
      Schema.record([("and", many), ("or", many), ("not", below)])
    }
  }

  below
}
