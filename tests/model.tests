// Compares the package with a model that never normalizes anything. It decides whether two
// documents mean the same by trying every pair of items, straight from the declarations.

import canonical { AmbiguousAlias, BadDefault, Conflict, RepeatedField, Schema, Spelling }
import json
import random { Rng }

type Doc =
  | null
  | bool(Bool)
  | number(Text)
  | text(Text)
  | list(List<Doc>)
  | object(List<(Text, Doc)>)

data Words { any_case: Bool = false, groups: List<List<Text>> = [], any_zeros: Bool = false }

type Declared =
  | exact
  | ignored
  | number
  | text(Words)
  | list(Declared)
  | bag(Declared)
  | set(Declared)
  | or_lone(Declared)  // This holds a list, a bag or a set, which then accepts a lone value.
  | map(keys: Words, values: Declared, defaults: List<Doc>)
  | record(names: Words, fields: List<Field>, others: Declared, defaults: List<Doc>)

data Field { name: Text, declared: Declared, defaults: List<Doc> = [] }

// There are few of these, so that they often meet. "~1" is how a path writes "/".
const words: List<Text> = [
  "é",
  "É",
  "b",
  "B",
  "c",
  "1.5",
  "1.50",
  "15",
  `b","c`,
  "",
  "/",
  "~1",
  "b/~",
  "B/~",
  "a long word, with\nescapes\u{1}",
]

// Each row has one value. Neighboring rows are alike once they're rounded to a float, or lose a
// sign, a zero or an exponent.
const numbers: List<List<Text>> = [
  ["0", "-0", "0.00e7"],
  ["1e-400", "0.010E-398"],
  ["-1", "-1.0"],
  ["1", "1.0", "100e-2"],
  ["1.0000000000000000000001", "10000000000000000000001e-22"],
  ["10", "1e1", "0.1E+02"],
  ["9007199254740992", "9.007199254740992e15"],
  ["9007199254740993", "9007199254740993.00"],
  ["1e20", "100000000000000000000"],
  ["1e400", "10e399"],
  ["1e99999999999999999999", "0.1e100000000000000000000"],
  ["1e100000000000000000000", "10e99999999999999999999"],
]

// Returns the number's row. A canonical document may have a spelling that isn't listed, so std
// finds the row for that.
fn value_of(number: Str) -> Int {
  numbers.find_where(row => row.any(other => other == number))
    else numbers.find_where(row => json.normalize(row[0]) == number)
    else panic("{number} isn't the value of any number that was drawn")
}

fn is_respelling(rules: Words, a: Str, b: Str) -> Bool {
  pair = [a, b].sorted().join(" ")
  a == b
    or (rules.any_case and pair is "É é" | "B b" | "B/~ b/~")
    or (rules.any_zeros and pair == "1.5 1.50")
}

fn is_in_group(rules: Words, word: Str, group: [Text]) -> Bool {
  group.any(alias => is_respelling(rules, word, alias))
}

fn is_same_word(rules: Words, a: Str, b: Str) -> Bool {
  is_respelling(rules, a, b)
    or rules.groups.any(group => is_in_group(rules, a, group) and is_in_group(rules, b, group))
}

fn can_add_group(rules: Words, group: [Text]) -> Bool {
  not rules.groups.any(earlier => group.any(alias => is_in_group(rules, alias, earlier)))
}

fn can_add_field(names: Words, fields: [Field], name: Str) -> Bool {
  not fields.any(field => is_same_word(names, field.name, name))
}

fn name_rules(declared: Declared) -> Words {
  if declared is :map(names, _, _) | :record(names, _, _, _) { names } else { Words {} }
}

fn of_member(declared: Declared, name: Str) -> Declared {
  match declared {
    :map(_, values, _) => values
    :record(names, fields, others, _) =>
      fields.first_where(field => is_same_word(names, name, field.name))?.declared else others
    else => :exact
  }
}

fn defaults_of(declared: Declared, name: Str) -> List<Doc> {
  match declared {
    :map(_, _, defaults) => defaults
    :record(names, fields, _, defaults) => defaults
      + fields
        .filter(field => is_same_word(names, name, field.name))
        .flat_map(field => field.defaults)
    else => []
  }
}

fn holds_default(declared: Declared, name: Str, value: Doc) -> Bool {
  defaults_of(declared, name).any(default => is_same(of_member(declared, name), value, default))
}

// Every default that's drawn is readable and small, so only a conflict can deny it a key.
fn has_bad_default(declared: Declared) -> Bool {
  match declared {
    :map(_, values, defaults) =>
      (values is :ignored and not defaults.is_empty()) or not all_get_keys(values, defaults)
    :record(_, fields, others, defaults) => not all_get_keys(others, defaults)
      or fields.any(field => not all_get_keys(field.declared, field.defaults + defaults))
    else => false
  }
}

fn all_get_keys(declared: Declared, docs: [Doc]) -> Bool {
  docs.all(doc => conflicts(declared, doc, "").is_empty())
}

fn of_item(declared: Declared) -> Declared {
  match declared {
    :list(items) | :bag(items) | :set(items) => items
    :or_lone(list) => of_item(list)
    else => :exact
  }
}

fn is_lone(declared: Declared, doc: Doc) -> Bool {
  declared is :or_lone(_) and doc is :text(_) | :number(_) | :bool(_) | :object(_)
}

fn as_list(declared: Declared, doc: Doc) -> Doc {
  if is_lone(declared, doc) { :list([doc]) } else { doc }
}

fn is_same(declared: Declared, a: Doc, b: Doc) -> Bool {
  match (declared, a, b) {
    (:ignored, _, _) => true
    (:or_lone(list), _, _) => is_same(list, as_list(declared, a), as_list(declared, b))
    (:number, :number(x), :number(y)) => value_of(x) == value_of(y)
    (:text(rules), :text(x), :text(y)) => is_same_word(rules, x, y)
    (:set(item), :list(xs), :list(ys)) =>
      (xs + ys).all(z => xs.any(x => is_same(item, x, z)) and ys.any(y => is_same(item, y, z)))
    (:bag(item), :list(xs), :list(ys)) => can_pair_off(item, xs, ys)
    (_, :list(xs), :list(ys)) => xs.size == ys.size
      and List
        .filled_by(xs.size, at => is_same(of_item(declared), xs[at], ys[at]))
        .all(same => same)
    (_, :object(xs), :object(ys)) => has_members(declared, xs, ys) and has_members(declared, ys, xs)
    else => a == b
  }
}

fn can_pair_off(item: Declared, xs: [Doc], ys: [Doc]) -> Bool {
  var unpaired = copy ys
  for x in xs {
    _ = unpaired.remove(unpaired.find_where(y => is_same(item, x, y)) else return false)
  }

  unpaired.is_empty()
}

fn has_members(declared: Declared, members: [(Text, Doc)], wanted: [(Text, Doc)]) -> Bool {
  wanted.all(((name, value)) => {
    field = of_member(declared, name)
    (declared is :record(_, _, _, _) and field is :ignored)
      or holds_default(declared, name, value)
      or members.any(
        member => is_same_word(name_rules(declared), name, member.0)
          and is_same(field, value, member.1)
      )
  })
}

fn path_step(name: Str) -> Text {
  var step = "/"
  for letter in name.chars {
    step.add(match letter {
      '~' => "~0"
      '/' => "~1"
      else => "{letter}"
    })
  }

  step
}

// Lists every conflict that could be reported.
fn conflicts(declared: Declared, doc: Doc, path: Str) -> List<Conflict> {
  var found = List<Conflict>()
  if declared is :ignored { return found }
  if is_lone(declared, doc) { return conflicts(of_item(declared), doc, path) }
  if doc is :list(items) {
    for at, item in items { found += conflicts(of_item(declared), item, "{path}/{at}") }
  }

  if doc is :object(members) {
    for at, (first, value) in members {
      field = of_member(declared, first)
      found += conflicts(field, value, path + path_step(first))
      for (second, other) in members[at + 1..] {
        if is_same_word(name_rules(declared), first, second)
            and not is_same(field, value, other)
            and not (holds_default(declared, first, value)
              and holds_default(declared, second, other)) {
          found.push(Conflict { path, first, second })
        }
      }
    }
  }

  found
}

fn rewritten_word(rules: Words, word: Str) -> Text {
  // Of a word's respellings, the folded one is the shortest, and they're otherwise of one size.
  standard = rules.groups.first_where(group => is_in_group(rules, word, group))?.first()
    else words.filter(other => is_respelling(rules, word, other)).min_by(other => other.size)
    else panic("{word} isn't a word that was drawn")
  json.quote(standard)
}

// Returns a text of the size that the document's key would have, if no repeat or default were
// dropped.
fn rewritten(declared: Declared, doc: Doc) -> Text {
  match (declared, doc) {
    (:ignored, _) => "null"
    (:or_lone(list), _) => rewritten(list, as_list(declared, doc))
    (:number, :number(digits)) => json.normalize(digits)
    (:text(rules), :text(word)) => rewritten_word(rules, word)
    (_, :list(items)) => "[{items.map(item => rewritten(of_item(declared), item)).join(",")}]"
    (_, :object(members)) => {
      var written = List<Text>()
      for (name, value) in members {
        field = of_member(declared, name)
        if declared is :record(_, _, _, _) and field is :ignored { continue }
        written.push("{rewritten_word(name_rules(declared), name)}:{rewritten(field, value)}")
      }

      "\{{written.join(",")}}"
    }
    else => doc.json()
  }
}

// From the model's types to the package's, and back.

fn Words.spelling(self) -> Spelling { Spelling(@any_case, @groups, @any_zeros) }

fn Declared.schema(self) -> Schema {
  match self {
    :exact => Schema.exact()
    :ignored => Schema.ignored()
    :number => Schema.number()
    :text(rules) => Schema.text(rules.spelling())
    :list(items) => Schema.list(items.schema())
    :bag(items) => Schema.bag(items.schema())
    :set(items) => Schema.set(items.schema())
    :or_lone(:list(items)) => Schema.list(items.schema(), accept_lone_value: true)
    :or_lone(:bag(items)) => Schema.bag(items.schema(), accept_lone_value: true)
    :or_lone(:set(items)) => Schema.set(items.schema(), accept_lone_value: true)
    :or_lone(_) => panic("only a list, a bag or a set accepts a lone value")
    :map(keys, values, []) => Schema.map(keys.spelling(), values.schema())
    :map(keys, values, defaults) =>
      Schema.map_with_defaults(keys.spelling(), values.schema(), texts_of(defaults))
    :record(names, fields, others, []) if fields.all(field => field.defaults.is_empty()) =>
      Schema.record(
        fields.map(field => (field.name[..], field.declared.schema())),
        others.schema(),
        names.spelling(),
      )
    :record(names, fields, others, defaults) => Schema.record_with_defaults(
      fields.map(field => (field.name[..], field.declared.schema(), texts_of(field.defaults))),
      others.schema(),
      names.spelling(),
      texts_of(defaults),
    )
  }
}

fn texts_of(docs: [Doc]) -> List<Text> { docs.map(doc => doc.json()) }

fn Doc.json(self) -> Text {
  match self {
    :null => "null"
    :bool(flag) => "{flag}"
    :number(digits) => digits
    :text(text) => json.quote(text)
    :list(items) => "[{items.map(item => item.json()).join(", ")}]"
    :object(members) =>
      "\{{members.map(((name, value)) => "{json.quote(name)}: {value.json()}").join(", ")}}"
  }
}

fn from_tree(tree: json.Tree) -> Doc {
  match tree {
    :null => :null
    :bool(flag) => :bool(flag)
    :number(number) => :number(number.source)
    :text(text) => :text(text)
    :list(items) => :list(items.map(item => from_tree(item)))
    :object(fields) => :object(
      List.filled_by(fields.names.size, at => (fields.names[at], from_tree(fields.values[at])))
    )
  }
}

// Two unrelated documents hardly ever mean the same, so one is drawn to fit its schema, and the
// other is a near copy of it.

fn pick(edit rng: Rng, choices: [Text]) -> Text { choices[rng.below(choices.size)] }

fn draw_group(edit rng: Rng) -> List<Text> {
  List.filled_by(rng.below(4), _ => pick(edit rng, words))
}

fn draw_words(edit rng: Rng) -> Words {
  var rules = Words { any_case: rng.below(3) > 0, any_zeros: rng.below(2) > 0 }
  for _ in 0..rng.below(6) {
    group = draw_group(edit rng)
    if can_add_group(rules, group) { rules.groups.push(group) }
  }

  rules
}

fn draw_fields(edit rng: Rng, names: Words, depth: Int) -> List<Field> {
  var fields = List<Field>()
  for _ in 0..rng.below(7) {
    name = pick(edit rng, words)
    if can_add_field(names, fields, name) {
      fields.push(Field { name, declared: draw_schema(edit rng, depth) })
    }
  }

  fields
}

fn draw_schema(edit rng: Rng, depth: Int) -> Declared {
  match rng.below(if depth > 0 { 16 } else { 5 }) {
    0 => :exact
    1 => :ignored
    2 => :number
    3 | 4 => :text(draw_words(edit rng))
    5 | 6 => :list(draw_schema(edit rng, depth - 1))
    7 | 8 => :bag(draw_schema(edit rng, depth - 1))
    9..=11 => :set(draw_schema(edit rng, depth - 1))
    12 | 13 => :map(draw_words(edit rng), draw_schema(edit rng, depth - 1), [])
    else => {
      names = draw_words(edit rng)
      fields = draw_fields(edit rng, names, depth - 1)
      :record(names, fields, draw_schema(edit rng, depth - 1), [])
    }
  }
}

fn draw_defaults(edit rng: Rng, declared: Declared) -> List<Doc> {
  List.filled_by(rng.below(3), _ => draw_doc(edit rng, declared))
}

// Gives defaults to the objects inside `declared`, and then to itself. Only its own may be bad.
fn with_any_defaults(edit rng: Rng, declared: Declared) -> Declared {
  match declared {
    :exact | :ignored | :number | :text(_) => declared
    :list(items) => :list(with_defaults(edit rng, items))
    :bag(items) => :bag(with_defaults(edit rng, items))
    :set(items) => :set(with_defaults(edit rng, items))
    :or_lone(list) => :or_lone(with_defaults(edit rng, list))
    :map(keys, plain, _) => {
      values = with_defaults(edit rng, plain)
      :map(keys, values, draw_defaults(edit rng, values))
    }
    :record(names, plain_fields, plain_others, _) => {
      others = with_defaults(edit rng, plain_others)
      fields = plain_fields.map(field => {
        inner = with_defaults(edit rng, field.declared)
        Field { name: field.name, declared: inner, defaults: draw_defaults(edit rng, inner) }
      })

      :record(names, fields, others, draw_defaults(edit rng, others))
    }
  }
}

fn with_defaults(edit rng: Rng, declared: Declared) -> Declared {
  loop {
    drawn = with_any_defaults(edit rng, declared)
    if not has_bad_default(drawn) { return drawn }
  }
}

// Most schemas have no object near their top, and so no place for a default.
fn draw_object_schema(edit rng: Rng) -> Declared {
  loop {
    drawn = draw_schema(edit rng, 2)
    if drawn is :map(_, _, _) | :record(_, _, _, _) { return drawn }
  }
}

fn draw_schema_with_defaults(edit rng: Rng) -> Declared {
  object = draw_object_schema(edit rng)
  holder: Declared = match rng.below(6) {
    0 => :bag(object)
    1 => :set(object)
    else => object
  }

  with_defaults(edit rng, holder)
}

// Lets most of the lists, bags and sets in `declared` accept a lone value. It has no defaults yet.
fn with_lone_values(edit rng: Rng, declared: Declared) -> Declared {
  inner: Declared = match declared {
    :exact | :ignored | :number | :text(_) | :or_lone(_) => declared
    :list(items) => :list(with_lone_values(edit rng, items))
    :bag(items) => :bag(with_lone_values(edit rng, items))
    :set(items) => :set(with_lone_values(edit rng, items))
    :map(keys, values, _) => :map(keys, with_lone_values(edit rng, values), [])
    :record(names, plain_fields, others, _) => {
      fields = plain_fields.map(field => Field {
        name: field.name,
        declared: with_lone_values(edit rng, field.declared),
      })

      :record(names, fields, with_lone_values(edit rng, others), [])
    }
  }

  if inner is :list(_) | :bag(_) | :set(_) and rng.below(4) > 0 { :or_lone(inner) } else { inner }
}

fn draw_schema_with_lone_values(edit rng: Rng) -> Declared {
  // Few of the schemas that are drawn have a list right under an object, where it can be a default.
  list = Declared.set(draw_schema(edit rng, 2))
  plain: Declared = match rng.below(3) {
    0 => list
    1 => :map(draw_words(edit rng), list, [])
    else => draw_schema(edit rng, 3)
  }

  declared = with_lone_values(edit rng, plain)
  if rng.below(2) == 0 { with_defaults(edit rng, declared) } else { declared }
}

fn draw_doc(edit rng: Rng, declared: Declared) -> Doc {
  shape = if rng.below(8) == 0 or declared is :exact | :ignored {
    draw_schema(edit rng, rng.below(2))
  } else {
    declared
  }

  match shape {
    :exact => :null
    :ignored => :bool(rng.below(2) == 0)
    :number => :number(pick(edit rng, numbers[rng.below(numbers.size)]))
    :text(_) => :text(pick(edit rng, words))
    :list(_) | :bag(_) | :set(_) =>
      :list(List.filled_by(rng.below(4), _ => draw_doc(edit rng, of_item(declared))))
    :or_lone(list) => draw_doc(edit rng, if rng.below(3) == 0 { list } else { of_item(list) })
    :map(_, _, _) | :record(_, _, _, _) => :object(draw_members(edit rng, declared))
  }
}

// A name is sometimes one that's declared or was just used, so that fields and conflicts are met.
fn draw_members(edit rng: Rng, declared: Declared) -> List<(Text, Doc)> {
  var known = if declared is :record(_, fields, _, _) {
    fields.map(field => field.name)
  } else {
    []
  }

  var members = List<(Text, Doc)>()
  for _ in 0..rng.below(4) {
    word = if known.is_empty() or rng.below(5) > 0 {
      pick(edit rng, words)
    } else {
      pick(edit rng, known)
    }

    name = respell(edit rng, name_rules(declared), word)
    known.push(name)
    members.push((name, draw_value(edit rng, declared, name)))
  }

  members
}

// A member's value is often a near copy of one of its defaults.
fn draw_value(edit rng: Rng, declared: Declared, name: Str) -> Doc {
  defaults = defaults_of(declared, name)
  if defaults.is_empty() or rng.below(2) == 0 {
    return draw_doc(edit rng, of_member(declared, name))
  }

  near_copy(edit rng, of_member(declared, name), defaults[rng.below(defaults.size)])
}

// Usually picks a word that means the same.
fn respell(edit rng: Rng, rules: Words, word: Str) -> Text {
  is_any = rng.below(12) == 0
  pick(edit rng, words.filter(other => is_any or is_same_word(rules, word, other)))
}

// Sometimes repeats an item, drops one, or changes their order.
fn stir<T: Copy + Owned>(edit rng: Rng, items: [T]) -> List<T> {
  var stirred = copy items
  if not items.is_empty() and rng.below(4) == 0 { stirred.push(items[rng.below(items.size)]) }
  if rng.below(2) == 0 { rng.shuffle(edit stirred) }
  if rng.below(8) == 0 { _ = stirred.pop() }
  stirred
}

fn near_copy(edit rng: Rng, declared: Declared, doc: Doc) -> Doc {
  if declared is :ignored or rng.below(20) == 0 { return draw_doc(edit rng, declared) }
  if declared is :or_lone(list) {
    // An item may be taken out of its list even if it's null or a list, which changes the meaning.
    near = near_copy(edit rng, list, as_list(declared, doc))
    return if near is :list([item]) and rng.below(2) == 0 { item } else { near }
  }

  match doc {
    :null | :bool(_) => doc
    :number(digits) => {
      row = (value_of(digits) + Int(rng.below(5) == 0)) % numbers.size
      :number(pick(edit rng, numbers[row]))
    }
    :text(word) =>
      :text(respell(edit rng, if declared is :text(rules) { rules } else { Words {} }, word))
    :list(items) =>
      :list(stir(edit rng, items).map(item => near_copy(edit rng, of_item(declared), item)))
    :object(members) => :object(stir(edit rng, members).map(((name, value)) => {
      (
        respell(edit rng, name_rules(declared), name),
        if holds_default(declared, name, value) and rng.below(2) == 0 {
          draw_value(edit rng, declared, name)
        } else {
          near_copy(edit rng, of_member(declared, name), value)
        },
      )
    }))
  }
}

// Lists each document that's `doc` with one member that holds a default taken out, at any depth.
fn without_one_default(declared: Declared, doc: Doc) -> List<Doc> {
  if is_lone(declared, doc) { return without_one_default(of_item(declared), doc) }
  var found = List<Doc>()
  if doc is :list(items) {
    for at, item in items {
      for smaller in without_one_default(of_item(declared), item) {
        found.push(:list(items[..at] + [smaller] + items[at + 1..]))
      }
    }
  }

  if doc is :object(members) {
    for at, (name, value) in members {
      if holds_default(declared, name, value) {
        found.push(:object(members[..at] + members[at + 1..]))
      }

      for smaller in without_one_default(of_member(declared, name), value) {
        found.push(:object(members[..at] + [(name, smaller)] + members[at + 1..]))
      }
    }
  }

  found
}

// Returns the document's key, or none if it has a conflict.
fn checked_key(declared: Declared, doc: Doc) -> Text? {
  schema = declared.schema()
  result = canonical.normalize(schema, doc.json()) catch Conflict(conflict) {
    expect conflicts(declared, doc, "").has(conflict)
    return none
  }

  expect conflicts(declared, doc, "").is_empty()
  expect result.key == result.document.json()
  expect is_same(declared, doc, from_tree(result.document))
  expect canonical.normalize(schema, result.key) == result
  expect without_one_default(declared, from_tree(result.document)).is_empty()
  for smaller in without_one_default(declared, doc) {
    expect canonical.normalize(schema, smaller.json()) == result
  }

  result.key
}

type Outcome = conflict | same_text | same_meaning | different

fn compare_a_pair(edit rng: Rng, declared: Declared) -> Outcome {
  a = draw_doc(edit rng, declared)
  b = near_copy(edit rng, declared, a)
  (some(a_key), some(b_key)) =
    (checked_key(declared, a), checked_key(declared, b)) else return :conflict
  expect (a_key == b_key) == is_same(declared, a, b)
  if a == b { :same_text } else if a_key == b_key { :same_meaning } else { :different }
}

test "keys, conflicts and canonical documents agree with the model" (seed: u32) {
  var rng = random.new(seed)
  for _ in 0..20 { _ = compare_a_pair(edit rng, draw_schema(edit rng, 3)) }
}

test "the drawn pairs often have each outcome" {
  var rng = random.new(1)
  outcomes = List.filled_by(2_000, _ => compare_a_pair(edit rng, draw_schema(edit rng, 3)))
  for outcome in Outcome.all { expect outcomes.count(each => each == outcome) >= 200 }
}

test "a group of aliases is refused exactly when it overlaps another" (seed: u32) {
  var rng = random.new(seed)
  rules = draw_words(edit rng)
  group = draw_group(edit rng)
  var more = copy rules
  more.groups.insert(rng.below(rules.groups.size + 1), group)
  if can_add_group(rules, group) {
    expect more.spelling() succeeds
  } else {
    expect more.spelling() fails AmbiguousAlias { .. }
  }
}

test "a field is refused exactly when another's name means the same" (seed: u32) {
  var rng = random.new(seed)
  names = draw_words(edit rng)
  fields = draw_fields(edit rng, names, 0)
  name = pick(edit rng, words)
  var more = copy fields
  more.insert(rng.below(fields.size + 1), Field { name, declared: :exact })
  record = Declared.record(names, more, :exact, [])
  if can_add_field(names, fields, name) {
    expect record.schema() succeeds
  } else {
    expect record.schema() fails RepeatedField { .. }
  }
}

test "the drawn cases often have several groups, several fields and escapes in a path" {
  var rng = random.new(1)
  var with_groups = 0, with_fields = 0, with_escapes = 0
  for _ in 0..2_000 {
    declared = draw_schema(edit rng, 3)
    doc = near_copy(edit rng, declared, draw_doc(edit rng, declared))
    with_groups += Int(name_rules(declared).groups.count(group => group.size > 1) > 1)
    with_fields += Int(declared is :record(_, fields, _, _) and fields.size > 1)
    with_escapes += Int(conflicts(declared, doc, "").any(conflict => conflict.path.has('~')))
  }

  expect with_groups >= 50 and with_fields >= 50 and with_escapes >= 20
}

// Returns the document's key, or the message that it fails with.
fn answer(schema: Schema, source: Str, max_size: Int) -> Text {
  canonical.normalize(schema, source, max_size: max_size).key catch failure { "{failure}" }
}

type Larger = text | rewritten

// Tries a document at the least limit that it's within and at one byte less, and returns which of
// its two sizes set that limit.
fn try_the_limit(edit rng: Rng, declared: Declared) -> Larger {
  doc = near_copy(edit rng, declared, draw_doc(edit rng, declared))
  schema = declared.schema()
  source = json.parse_with(doc.json(), json.Options { allow_duplicates: true }).root().json()
  least = max(source.size, rewritten(declared, doc).size)
  larger: Larger = if least == source.size { :text } else { :rewritten }

  unlimited = answer(schema, source, 1 << 30)
  expect answer(schema, source, least) == unlimited

  refused = answer(schema, source, least - 1)
  what = if larger is :text { "text" } else { "rewritten size" }
  refusal = "is too large: its {what} is over the limit of {least - 1} bytes"
  found = conflicts(declared, doc, "")
  expect refused == refusal or found.any(conflict => refused == "{conflict}")
  if found.is_empty() { expect answer(schema, unlimited, least) == unlimited }
  larger
}

test "a document is refused exactly when the model finds it over the limit" (seed: u32) {
  var rng = random.new(seed)
  for _ in 0..20 { _ = try_the_limit(edit rng, draw_schema(edit rng, 3)) }
}

test "each of the two sizes is often the larger" {
  var rng = random.new(1)
  sizes = List.filled_by(2_000, _ => try_the_limit(edit rng, draw_schema(edit rng, 3)))
  for larger in Larger.all { expect sizes.count(each => each == larger) >= 100 }
}

test "keys, conflicts and limits agree with the model when there are defaults" (seed: u32) {
  var rng = random.new(seed)
  for _ in 0..20 {
    declared = draw_schema_with_defaults(edit rng)
    _ = compare_a_pair(edit rng, declared)
    _ = try_the_limit(edit rng, declared)
  }
}

test "a schema is refused exactly when the model finds a bad default" (seed: u32) {
  var rng = random.new(seed)
  declared = with_any_defaults(edit rng, draw_object_schema(edit rng))
  if has_bad_default(declared) {
    expect declared.schema() fails BadDefault { .. }
  } else {
    expect declared.schema() succeeds
  }
}

test "the drawn defaults are often bad, often held, and often meet under one name" {
  var rng = random.new(1)
  var bad = 0, held = 0, agreeing = 0, clashing = 0
  for _ in 0..4_000 {
    object = draw_object_schema(edit rng)
    bad += Int(has_bad_default(with_any_defaults(edit rng, object)))
    declared = with_defaults(edit rng, object)
    :object(members) = near_copy(edit rng, declared, draw_doc(edit rng, declared)) else continue
    for at, (first, value) in members {
      if not holds_default(declared, first, value) { continue }
      held += 1
      for (second, other) in members[at + 1..] {
        if not is_same_word(name_rules(declared), first, second) { continue }
        is_default = holds_default(declared, second, other)
        agreeing += Int(is_default and not is_same(of_member(declared, first), value, other))
        clashing += Int(not is_default)
      }
    }
  }

  expect bad >= 200 and held >= 500 and agreeing >= 10 and clashing >= 50
}

fn depth_of(doc: Doc) -> Int {
  match doc {
    :list(items) => 1 + (items.map(item => depth_of(item)).max() else 0)
    :object(members) => 1 + (members.map(member => depth_of(member.1)).max() else 0)
    else => 0
  }
}

// Tries a document at the least depth that it and its key are within, and at one level less.
// Returns true if its key is the deeper.
fn try_the_depth(edit rng: Rng, declared: Declared) -> Bool {
  doc = near_copy(edit rng, declared, draw_doc(edit rng, declared))
  if not conflicts(declared, doc, "").is_empty() { return false }
  schema = declared.schema()
  unlimited = canonical.normalize(schema, doc.json())
  least = max(depth_of(doc), depth_of(from_tree(unlimited.document)))

  expect canonical.normalize(schema, doc.json(), least) == unlimited
  expect canonical.normalize(schema, unlimited.key, least) == unlimited
  if least > 0 {
    expect canonical.normalize(schema, doc.json(), least - 1) fails json.Error {
      cause: :too_deep,
      ..,
    }
  }

  least > depth_of(doc)
}

test "keys, conflicts and limits agree with the model when lists accept lone values" (seed: u32) {
  var rng = random.new(seed)
  for _ in 0..20 {
    declared = draw_schema_with_lone_values(edit rng)
    _ = compare_a_pair(edit rng, declared)
    _ = try_the_limit(edit rng, declared)
    _ = try_the_depth(edit rng, declared)
  }
}

test "the drawn lone values often match a list, conflict, hold a default and deepen the key" {
  var rng = random.new(1)
  var matching = 0, clashing = 0, held = 0, deeper = 0
  for _ in 0..4_000 {
    declared = draw_schema_with_lone_values(edit rng)
    doc = near_copy(edit rng, declared, draw_doc(edit rng, declared))
    other = near_copy(edit rng, declared, doc)
    matching += Int(is_lone(declared, doc) and other is :list(_) and is_same(declared, doc, other))
    clashing += Int(is_lone(declared, doc) and not conflicts(declared, doc, "").is_empty())
    deeper += Int(try_the_depth(edit rng, declared))
    :object(members) = doc else continue
    held += members.count(
      ((name, value)) => is_lone(of_member(declared, name), value)
        and holds_default(declared, name, value)
    )
  }

  expect matching >= 50 and clashing >= 10 and held >= 10 and deeper >= 200
}
