// Compares the package with a model that never normalizes anything. It decides whether two
// documents mean the same by trying every pair of items, straight from the declarations.

import canonical { Conflict, Schema, Spelling }
import json
import random { Rng }

type Doc =
  | null
  | bool(Bool)
  | number(Text)
  | text(Text)
  | list(List<Doc>)
  | object(List<(Text, Doc)>)

data Words { any_case: Bool = false, has_aliases: Bool = false, any_zeros: Bool = false }

type Declared =
  | exact
  | ignored
  | number
  | text(Words)
  | list(Declared)
  | bag(Declared)
  | set(Declared)
  | map(Words, Declared)
  | record(names: Words, field: Declared, others: Declared)

// There are few of these, so that they often meet.
const words: List<Text> = ["é", "É", "b", "B", "c", "1.5", "1.50", "15", `b","c`]
const numbers: List<Text> = ["1", "1.0", "10", "1e1", "0", "-0"]
const alias_group: List<Text> = ["B", "c", "1.50"]
const field_name = "B"

fn is_respelling(rules: Words, a: Str, b: Str) -> Bool {
  pair = [a, b].sorted().join(" ")
  a == b or (rules.any_case and pair is "É é" | "B b") or (rules.any_zeros and pair == "1.5 1.50")
}

fn is_same_word(rules: Words, a: Str, b: Str) -> Bool {
  is_respelling(rules, a, b)
    or (rules.has_aliases
      and [a, b].all(word => alias_group.any(alias => is_respelling(rules, word, alias))))
}

fn name_rules(declared: Declared) -> Words {
  if declared is :map(names, _) | :record(names, _, _) { names } else { Words {} }
}

fn of_member(declared: Declared, name: Str) -> Declared {
  match declared {
    :map(_, values) => values
    :record(names, field, others) => if is_same_word(names, name, field_name) {
      field
    } else {
      others
    }
    else => :exact
  }
}

fn of_item(declared: Declared) -> Declared {
  if declared is :list(items) | :bag(items) | :set(items) { items } else { :exact }
}

fn is_same(declared: Declared, a: Doc, b: Doc) -> Bool {
  match (declared, a, b) {
    (:ignored, _, _) => true
    (:number, :number(x), :number(y)) => x.to_float() == y.to_float()
    (:text(rules), :text(x), :text(y)) => is_same_word(rules, x, y)
    (:set(item), :list(xs), :list(ys)) =>
      (xs + ys).all(z => xs.any(x => is_same(item, x, z)) and ys.any(y => is_same(item, y, z)))
    (:bag(item), :list(xs), :list(ys)) => can_pair_off(item, xs, ys)
    (_, :list(xs), :list(ys)) => xs.size == ys.size
      and List
        .filled_by(xs.size, at => is_same(of_item(declared), xs[at], ys[at]))
        .all(same => same)
    (_, :object(xs), :object(ys)) => has_members(declared, xs, ys) and has_members(declared, ys, xs)
    else => a == b
  }
}

fn can_pair_off(item: Declared, xs: [Doc], ys: [Doc]) -> Bool {
  var unpaired = copy ys
  for x in xs {
    _ = unpaired.remove(unpaired.find_where(y => is_same(item, x, y)) else return false)
  }

  unpaired.is_empty()
}

fn has_members(declared: Declared, members: [(Text, Doc)], wanted: [(Text, Doc)]) -> Bool {
  wanted.all(((name, value)) => {
    field = of_member(declared, name)
    field is :ignored
      or members.any(
        member => is_same_word(name_rules(declared), name, member.0)
          and is_same(field, value, member.1)
      )
  })
}

// Lists every conflict that could be reported.
fn conflicts(declared: Declared, doc: Doc, path: Str) -> List<Conflict> {
  var found = List<Conflict>()
  if declared is :ignored { return found }
  if doc is :list(items) {
    for at, item in items { found += conflicts(of_item(declared), item, "{path}/{at}") }
  }

  if doc is :object(members) {
    for at, (first, value) in members {
      field = of_member(declared, first)
      found += conflicts(field, value, "{path}/{first}")
      for (second, other) in members[at + 1..] {
        if is_same_word(name_rules(declared), first, second) and not is_same(field, value, other) {
          found.push(Conflict { path, first, second })
        }
      }
    }
  }

  found
}

// From the model's types to the package's, and back.

fn Words.spelling(self) -> Spelling {
  Spelling(@any_case, if @has_aliases { [alias_group] } else { [] }, @any_zeros)
}

fn Declared.schema(self) -> Schema {
  match self {
    :exact => Schema.exact()
    :ignored => Schema.ignored()
    :number => Schema.number()
    :text(rules) => Schema.text(rules.spelling())
    :list(items) => Schema.list(items.schema())
    :bag(items) => Schema.bag(items.schema())
    :set(items) => Schema.set(items.schema())
    :map(keys, values) => Schema.map(keys.spelling(), values.schema())
    :record(names, field, others) =>
      Schema.record([(field_name, field.schema())], others.schema(), names.spelling())
  }
}

fn Doc.json(self) -> Text {
  match self {
    :null => "null"
    :bool(flag) => "{flag}"
    :number(digits) => digits
    :text(text) => json.quote(text)
    :list(items) => "[{items.map(item => item.json()).join(", ")}]"
    :object(members) =>
      "\{{members.map(((name, value)) => "{json.quote(name)}: {value.json()}").join(", ")}}"
  }
}

fn from_tree(tree: json.Tree) -> Doc {
  match tree {
    :null => :null
    :bool(flag) => :bool(flag)
    :number(number) => :number(number.source)
    :text(text) => :text(text)
    :list(items) => :list(items.map(item => from_tree(item)))
    :object(fields) => :object(
      List.filled_by(fields.names.size, at => (fields.names[at], from_tree(fields.values[at])))
    )
  }
}

// Two unrelated documents hardly ever mean the same, so one is drawn to fit its schema, and the
// other is a near copy of it.

fn pick(edit rng: Rng, choices: [Text]) -> Text { choices[rng.below(choices.size)] }

fn draw_words(edit rng: Rng) -> Words {
  Words { any_case: rng.below(3) > 0, has_aliases: rng.below(2) > 0, any_zeros: rng.below(2) > 0 }
}

fn draw_schema(edit rng: Rng, depth: Int) -> Declared {
  match rng.below(if depth > 0 { 16 } else { 5 }) {
    0 => :exact
    1 => :ignored
    2 => :number
    3 | 4 => :text(draw_words(edit rng))
    5 | 6 => :list(draw_schema(edit rng, depth - 1))
    7 | 8 => :bag(draw_schema(edit rng, depth - 1))
    9..=11 => :set(draw_schema(edit rng, depth - 1))
    12 | 13 => :map(draw_words(edit rng), draw_schema(edit rng, depth - 1))
    else => :record(
      draw_words(edit rng),
      draw_schema(edit rng, depth - 1),
      draw_schema(edit rng, depth - 1),
    )
  }
}

fn draw_doc(edit rng: Rng, declared: Declared) -> Doc {
  shape = if rng.below(8) == 0 or declared is :exact | :ignored {
    draw_schema(edit rng, rng.below(2))
  } else {
    declared
  }

  match shape {
    :exact => :null
    :ignored => :bool(rng.below(2) == 0)
    :number => :number(pick(edit rng, numbers))
    :text(_) => :text(pick(edit rng, words))
    :list(_) | :bag(_) | :set(_) =>
      :list(List.filled_by(rng.below(4), _ => draw_doc(edit rng, of_item(declared))))
    :map(_, _) | :record(_, _, _) => :object(List.filled_by(rng.below(4), _ => {
      name = pick(edit rng, words)
      (name, draw_doc(edit rng, of_member(declared, name)))
    }))
  }
}

// Usually picks a word that means the same.
fn respell(edit rng: Rng, rules: Words, word: Str) -> Text {
  is_any = rng.below(12) == 0
  pick(edit rng, words.filter(other => is_any or is_same_word(rules, word, other)))
}

// Sometimes repeats an item, drops one, or changes their order.
fn stir<T: Copy + Owned>(edit rng: Rng, items: [T]) -> List<T> {
  var stirred = copy items
  if not items.is_empty() and rng.below(4) == 0 { stirred.push(items[rng.below(items.size)]) }
  if rng.below(2) == 0 { rng.shuffle(edit stirred) }
  if rng.below(8) == 0 { _ = stirred.pop() }
  stirred
}

fn near_copy(edit rng: Rng, declared: Declared, doc: Doc) -> Doc {
  if declared is :ignored or rng.below(20) == 0 { return draw_doc(edit rng, declared) }
  match doc {
    :null | :bool(_) => doc
    :number(digits) =>
      :number(pick(edit rng, numbers.filter(other => other.to_float() == digits.to_float())))
    :text(word) =>
      :text(respell(edit rng, if declared is :text(rules) { rules } else { Words {} }, word))
    :list(items) =>
      :list(stir(edit rng, items).map(item => near_copy(edit rng, of_item(declared), item)))
    :object(members) => :object(stir(edit rng, members).map(((name, value)) => {
      (
        respell(edit rng, name_rules(declared), name),
        near_copy(edit rng, of_member(declared, name), value),
      )
    }))
  }
}

// Returns the document's key, or none if it has a conflict.
fn checked_key(declared: Declared, doc: Doc) -> Text? {
  schema = declared.schema()
  result = canonical.normalize(schema, doc.json()) catch Conflict(conflict) {
    expect conflicts(declared, doc, "").has(conflict)
    return none
  }

  expect conflicts(declared, doc, "").is_empty()
  expect result.key == result.document.json()
  expect is_same(declared, doc, from_tree(result.document))
  expect canonical.normalize(schema, result.key) == result
  result.key
}

type Outcome = conflict | same_text | same_meaning | different

fn compare_a_pair(edit rng: Rng) -> Outcome {
  declared = draw_schema(edit rng, 3)
  a = draw_doc(edit rng, declared)
  b = near_copy(edit rng, declared, a)
  (some(a_key), some(b_key)) =
    (checked_key(declared, a), checked_key(declared, b)) else return :conflict
  expect (a_key == b_key) == is_same(declared, a, b)
  if a == b { :same_text } else if a_key == b_key { :same_meaning } else { :different }
}

test "keys, conflicts and canonical documents agree with the model" (seed: u32) {
  var rng = random.new(seed)
  for _ in 0..20 { _ = compare_a_pair(edit rng) }
}

test "the drawn pairs often have each outcome" {
  var rng = random.new(1)
  outcomes = List.filled_by(2_000, _ => compare_a_pair(edit rng))
  for outcome in Outcome.all { expect outcomes.count(each => each == outcome) >= 200 }
}
