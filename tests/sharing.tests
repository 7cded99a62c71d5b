// Builds schemas that use their parts in many places, which would be huge if each use were a copy.

import canonical { Schema, Spelling }
import random { Rng }
import tasks
import ./support/keys { key }
import ./support/samples { in_objects, search_filter }

fn negated(times: Size, source: Str) -> Text { in_objects(times, source, "not") }

test "a filter of 40 levels is built in under 50 MiB, and covers just those levels" {
  has_defaults = each(false, true)
  schema = tasks.isolated(limits: tasks.Limits { memory: 50 << 20 }, f: () => {
    if has_defaults { search_filter(40, ["null"]) } else { search_filter(40) }
  })

  expect key(schema, `{"or":[{"not":{"and":[2,1,2]}},{"not":{"and":[1,2]}}]}`)
    == `{"or":[{"not":{"and":[1,2]}}]}`
  expect key(schema, negated(39, `{"or":[2,1,2]}`)) == negated(39, `{"or":[1,2]}`)
  expect key(schema, negated(40, `{"or":[2,1,2]}`)) == negated(40, `{"or":[2,1,2]}`)
  expect (key(schema, negated(39, `{"or":null}`)) == negated(39, `{}`)) == has_defaults
}

const constant_filter = search_filter(40, ["null"])

test "a filter can be a constant, and tasks can share one" {
  built = search_filter(40)
  keys = tasks.map_index(8, at => {
    source = negated(at, `{"or":[2,1,2]}`)
    _ = tasks.yield_now()
    (key(constant_filter, source), key(built, source))
  })

  for at, pair in keys {
    expect pair == (negated(at, `{"or":[1,2]}`), negated(at, `{"or":[1,2]}`))
  }
}

// Each of these differs from some other in just one thing that it declares.
fn near_twins() -> List<Schema> {
  exact = Schema.exact()
  plain = Spelling.exact()
  spellings = [
    plain,
    Spelling(ignore_case: true),
    Spelling(ignore_trailing_zeros: true),
    Spelling(aliases: [["a", "A"]]),
    Spelling(aliases: [["A", "a"]]),
    Spelling(ignore_case: true, aliases: [["a"]]),
    Spelling(ignore_case: true, aliases: [["A"]]),
  ]

  var twins: List<Schema> = [exact, Schema.ignored(), Schema.number()]
  for spelling in spellings {
    twins += [Schema.text(spelling), Schema.map(spelling, exact)]
  }

  for inner in [exact, Schema.ignored(), Schema.number()] {
    for is_lone in [false, true] {
      twins += [Schema.list(inner, is_lone), Schema.bag(inner, is_lone), Schema.set(inner, is_lone)]
    }

    twins += [Schema.map(plain, inner), Schema.record([], inner)]
    for name in ["a", "A"] { twins.push(Schema.record([(name, inner)])) }
  }

  for default in ["1.0", "2"] {
    twins.push(Schema.map_with_defaults(plain, exact, [default]))
    twins.push(Schema.record_with_defaults([("a", exact, [default])]))
  }

  twins
}

test "parts that are nearly alike each keep their own meaning" {
  twins = near_twins()
  names = List.filled_by(twins.size, at => "{at}")
  together = Schema.record(List.filled_by(twins.size, at => (names[at][..], twins[at])))
  source = each("1.0", `"A"`, `"a"`, `"1.0"`, "[2,1.0,2]", `{"a":1.0,"1.0":2}`, `{"A":1.0}`)
  for at, twin in twins {
    alone = Schema.record([(names[at], twin)])
    document = "\{\"{at}\":{source}}"
    expect key(together, document) == key(alone, document)
  }
}

fn draw_spelling(edit rng: Rng) -> Spelling {
  Spelling(ignore_case: rng.below(2) == 0, aliases: [["x", "alias {rng.below(4)}"]])
}

fn draw_leaf(edit rng: Rng) -> Schema {
  match rng.below(3) {
    0 => Schema.exact()
    1 => Schema.number()
    else => Schema.text(draw_spelling(edit rng))
  }
}

// Declares a schema of any kind, whose parts are any of `earlier`.
fn draw_declaration(edit rng: Rng, earlier: [Schema]) -> Schema {
  [a, b, c] =
    List.filled_by(3, _ => earlier[rng.below(earlier.size)]) else panic("three were drawn")
  names = draw_spelling(edit rng)
  is_lone = rng.below(2) == 0
  match rng.below(9) {
    0 => Schema.list(a, is_lone)
    1 => Schema.bag(a, is_lone)
    2 => Schema.set(a, is_lone)
    3 => Schema.map(names, a)
    4 => Schema.map_with_defaults(names, a, ["null"])
    5 => Schema.record([("a", a), ("b", b), ("c", draw_leaf(edit rng))], names: names)
    6 => Schema.record([("a", a), ("b", Schema.ignored())], b, names)
    7 => Schema.record_with_defaults([("a", a, ["[]"]), ("b", b, [])], c, names, ["null"])
    else => Schema.record([("a", Schema.set(a)), ("b", Schema.map(names, b)), ("c", c)])
  }
}

test "a schema takes memory in proportion to its declarations, however they use each other" (
  seed: u32,
) {
  declarations = 150
  tasks.isolated(limits: tasks.Limits { memory: 20_000 * declarations }, f: () => {
    var rng = random.new(seed), latest = List.filled_by(3, _ => draw_leaf(edit rng))
    for at in 0..declarations { latest[at % 3] = draw_declaration(edit rng, latest) }
  })
}
