// A model of the package that never normalizes anything. It decides whether two documents mean the
// same by trying every pair of items, straight from the declarations. Its answers must use none of
// the package's code, or one slip could change both.

import canonical { Conflict, Schema, Spelling }
import json

pub type Doc =
  | null
  | bool(Bool)
  | number(Text)
  | text(Text)
  | list(List<Doc>)
  | object(List<(Text, Doc)>)

pub data SpellingRules {
  any_case: Bool = false,
  groups: List<List<Text>> = [],
  any_zeros: Bool = false,
}

pub type Declared =
  | exact
  | ignored
  | number
  | text(SpellingRules)
  | list(Declared)
  | bag(Declared)
  | set(Declared)
  | or_lone(Declared)  // This holds a list, a bag or a set, which then accepts a lone value.
  | map(keys: SpellingRules, values: Declared, defaults: List<Doc>)
  | record(names: SpellingRules, fields: List<Field>, others: Declared, defaults: List<Doc>)

pub data Field { name: Text, declared: Declared, defaults: List<Doc> = [] }

// There are few of these, so that they often meet. "~1" is how a path writes "/".
pub const words: List<Text> = [
  "é",
  "É",
  "b",
  "B",
  "c",
  "1.5",
  "1.50",
  "15",
  `b","c`,
  "",
  "/",
  "~1",
  "b/~",
  "B/~",
  "a long word, with\nescapes\u{1}",
]

// Each row has one value. Neighboring rows are alike once they're rounded to a float, or lose a
// sign, a zero or an exponent.
pub const numbers: List<List<Text>> = [
  ["0", "-0", "0.00e7"],
  ["1e-400", "0.010E-398"],
  ["-1", "-1.0"],
  ["1", "1.0", "100e-2"],
  ["1.0000000000000000000001", "10000000000000000000001e-22"],
  ["10", "1e1", "0.1E+02"],
  ["9007199254740992", "9.007199254740992e15"],
  ["9007199254740993", "9007199254740993.00"],
  ["1e20", "100000000000000000000"],
  ["1e400", "10e399"],
  ["1e99999999999999999999", "0.1e100000000000000000000"],
  ["1e100000000000000000000", "10e99999999999999999999"],
]

// Returns the number's row. A canonical document may have a spelling that isn't listed, so std
// finds the row for that.
pub fn value_of(number: Str) -> Int {
  numbers.find_where(row => row.any(other => other == number))
    else numbers.find_where(row => json.normalize(row[0]) == number)
    else panic("{number} isn't the value of any number that was drawn")
}

fn is_respelling(rules: SpellingRules, a: Str, b: Str) -> Bool {
  pair = [a, b].sorted().join(" ")
  a == b
    or (rules.any_case and pair is "É é" | "B b" | "B/~ b/~")
    or (rules.any_zeros and pair == "1.5 1.50")
}

fn is_in_group(rules: SpellingRules, word: Str, group: [Text]) -> Bool {
  group.any(alias => is_respelling(rules, word, alias))
}

pub fn is_same_word(rules: SpellingRules, a: Str, b: Str) -> Bool {
  is_respelling(rules, a, b)
    or rules.groups.any(group => is_in_group(rules, a, group) and is_in_group(rules, b, group))
}

pub fn can_add_group(rules: SpellingRules, group: [Text]) -> Bool {
  not rules.groups.any(earlier => group.any(alias => is_in_group(rules, alias, earlier)))
}

pub fn can_add_field(names: SpellingRules, fields: [Field], name: Str) -> Bool {
  not fields.any(field => is_same_word(names, field.name, name))
}

pub fn name_rules(declared: Declared) -> SpellingRules {
  if declared is :map(names, _, _) | :record(names, _, _, _) { names } else { SpellingRules {} }
}

pub fn of_member(declared: Declared, name: Str) -> Declared {
  match declared {
    :map(_, values, _) => values
    :record(names, fields, others, _) =>
      fields.first_where(field => is_same_word(names, name, field.name))?.declared else others
    else => :exact
  }
}

pub fn defaults_of(declared: Declared, name: Str) -> List<Doc> {
  match declared {
    :map(_, _, defaults) => defaults
    :record(names, fields, _, defaults) => defaults
      + fields
        .filter(field => is_same_word(names, name, field.name))
        .flat_map(field => field.defaults)
    else => []
  }
}

pub fn holds_default(declared: Declared, name: Str, value: Doc) -> Bool {
  defaults_of(declared, name).any(default => is_same(of_member(declared, name), value, default))
}

// Every default that's drawn is readable and small, so only a conflict can deny it a key.
pub fn has_bad_default(declared: Declared) -> Bool {
  match declared {
    :map(_, values, defaults) =>
      (values is :ignored and not defaults.is_empty()) or not all_get_keys(values, defaults)
    :record(_, fields, others, defaults) => not all_get_keys(others, defaults)
      or fields.any(field => not all_get_keys(field.declared, field.defaults + defaults))
    else => false
  }
}

fn all_get_keys(declared: Declared, docs: [Doc]) -> Bool {
  docs.all(doc => conflicts(declared, doc, "").is_empty())
}

pub fn of_item(declared: Declared) -> Declared {
  match declared {
    :list(items) | :bag(items) | :set(items) => items
    :or_lone(list) => of_item(list)
    else => :exact
  }
}

pub fn is_lone(declared: Declared, doc: Doc) -> Bool {
  declared is :or_lone(_) and doc is :text(_) | :number(_) | :bool(_) | :object(_)
}

pub fn as_list(declared: Declared, doc: Doc) -> Doc {
  if is_lone(declared, doc) { :list([doc]) } else { doc }
}

pub fn is_same(declared: Declared, a: Doc, b: Doc) -> Bool {
  match (declared, a, b) {
    (:ignored, _, _) => true
    (:or_lone(list), _, _) => is_same(list, as_list(declared, a), as_list(declared, b))
    (:number, :number(x), :number(y)) => value_of(x) == value_of(y)
    (:text(rules), :text(x), :text(y)) => is_same_word(rules, x, y)
    (:set(item), :list(xs), :list(ys)) =>
      (xs + ys).all(z => xs.any(x => is_same(item, x, z)) and ys.any(y => is_same(item, y, z)))
    (:bag(item), :list(xs), :list(ys)) => can_pair_off(item, xs, ys)
    (_, :list(xs), :list(ys)) => xs.size == ys.size
      and List
        .filled_by(xs.size, at => is_same(of_item(declared), xs[at], ys[at]))
        .all(same => same)
    (_, :object(xs), :object(ys)) => has_members(declared, xs, ys) and has_members(declared, ys, xs)
    else => a == b
  }
}

fn can_pair_off(item: Declared, xs: [Doc], ys: [Doc]) -> Bool {
  var unpaired = copy ys
  for x in xs {
    _ = unpaired.remove(unpaired.find_where(y => is_same(item, x, y)) else return false)
  }

  unpaired.is_empty()
}

fn has_members(declared: Declared, members: [(Text, Doc)], wanted: [(Text, Doc)]) -> Bool {
  wanted.all(((name, value)) => {
    field = of_member(declared, name)
    (declared is :record(_, _, _, _) and field is :ignored)
      or holds_default(declared, name, value)
      or members.any(
        member => is_same_word(name_rules(declared), name, member.0)
          and is_same(field, value, member.1)
      )
  })
}

fn path_step(name: Str) -> Text {
  var step = "/"
  for letter in name.chars {
    step.add(match letter {
      '~' => "~0"
      '/' => "~1"
      else => "{letter}"
    })
  }

  step
}

// Lists every conflict that could be reported.
pub fn conflicts(declared: Declared, doc: Doc, path: Str) -> List<Conflict> {
  var found = List<Conflict>()
  if declared is :ignored { return found }
  if is_lone(declared, doc) { return conflicts(of_item(declared), doc, path) }
  if doc is :list(items) {
    for at, item in items { found += conflicts(of_item(declared), item, "{path}/{at}") }
  }

  if doc is :object(members) {
    for at, (first, value) in members {
      field = of_member(declared, first)
      found += conflicts(field, value, path + path_step(first))
      for (second, other) in members[at + 1..] {
        if is_same_word(name_rules(declared), first, second)
            and not is_same(field, value, other)
            and not (holds_default(declared, first, value)
              and holds_default(declared, second, other)) {
          found.push(Conflict { path, first, second })
        }
      }
    }
  }

  found
}

fn rewritten_word(rules: SpellingRules, word: Str) -> Text {
  // Of a word's respellings, the folded one is the shortest, and they're otherwise of one size.
  standard = rules.groups.first_where(group => is_in_group(rules, word, group))?.first()
    else words.filter(other => is_respelling(rules, word, other)).min_by(other => other.size)
    else panic("{word} isn't a word that was drawn")
  json.quote(standard)
}

// Returns a text of the size that the document's key would have, if no repeat or default were
// dropped.
pub fn rewritten(declared: Declared, doc: Doc) -> Text {
  match (declared, doc) {
    (:ignored, _) => "null"
    (:or_lone(list), _) => rewritten(list, as_list(declared, doc))
    (:number, :number(digits)) => json.normalize(digits)
    (:text(rules), :text(word)) => rewritten_word(rules, word)
    (_, :list(items)) => "[{items.map(item => rewritten(of_item(declared), item)).join(",")}]"
    (_, :object(members)) => {
      var written = List<Text>()
      for (name, value) in members {
        field = of_member(declared, name)
        if declared is :record(_, _, _, _) and field is :ignored { continue }
        written.push("{rewritten_word(name_rules(declared), name)}:{rewritten(field, value)}")
      }

      "\{{written.join(",")}}"
    }
    else => doc.json()
  }
}

pub fn depth_of(doc: Doc) -> Int {
  match doc {
    :list(items) => 1 + (items.map(item => depth_of(item)).max() else 0)
    :object(members) => 1 + (members.map(member => depth_of(member.1)).max() else 0)
    else => 0
  }
}

// Lists each document that's `doc` with one member that holds a default taken out, at any depth.
pub fn without_one_default(declared: Declared, doc: Doc) -> List<Doc> {
  if is_lone(declared, doc) { return without_one_default(of_item(declared), doc) }
  var found = List<Doc>()
  if doc is :list(items) {
    for at, item in items {
      for smaller in without_one_default(of_item(declared), item) {
        found.push(:list(items[..at] + [smaller] + items[at + 1..]))
      }
    }
  }

  if doc is :object(members) {
    for at, (name, value) in members {
      if holds_default(declared, name, value) {
        found.push(:object(members[..at] + members[at + 1..]))
      }

      for smaller in without_one_default(of_member(declared, name), value) {
        found.push(:object(members[..at] + [(name, smaller)] + members[at + 1..]))
      }
    }
  }

  found
}

// From the model's types to the package's, and back.

pub fn SpellingRules.spelling(self) -> Spelling { Spelling(@any_case, @groups, @any_zeros) }

pub fn Declared.schema(self) -> Schema {
  match self {
    :exact => Schema.exact()
    :ignored => Schema.ignored()
    :number => Schema.number()
    :text(rules) => Schema.text(rules.spelling())
    :list(items) => Schema.list(items.schema())
    :bag(items) => Schema.bag(items.schema())
    :set(items) => Schema.set(items.schema())
    :or_lone(:list(items)) => Schema.list(items.schema(), accept_lone_value: true)
    :or_lone(:bag(items)) => Schema.bag(items.schema(), accept_lone_value: true)
    :or_lone(:set(items)) => Schema.set(items.schema(), accept_lone_value: true)
    :or_lone(_) => panic("only a list, a bag or a set accepts a lone value")
    :map(keys, values, []) => Schema.map(keys.spelling(), values.schema())
    :map(keys, values, defaults) =>
      Schema.map_with_defaults(keys.spelling(), values.schema(), texts_of(defaults))
    :record(names, fields, others, []) if fields.all(field => field.defaults.is_empty()) =>
      Schema.record(
        fields.map(field => (field.name[..], field.declared.schema())),
        others.schema(),
        names.spelling(),
      )
    :record(names, fields, others, defaults) => Schema.record_with_defaults(
      fields.map(field => (field.name[..], field.declared.schema(), texts_of(field.defaults))),
      others.schema(),
      names.spelling(),
      texts_of(defaults),
    )
  }
}

fn texts_of(docs: [Doc]) -> List<Text> { docs.map(doc => doc.json()) }

pub fn Doc.json(self) -> Text {
  match self {
    :null => "null"
    :bool(flag) => "{flag}"
    :number(digits) => digits
    :text(text) => json.quote(text)
    :list(items) => "[{items.map(item => item.json()).join(", ")}]"
    :object(members) =>
      "\{{members.map(((name, value)) => "{json.quote(name)}: {value.json()}").join(", ")}}"
  }
}

pub fn from_tree(tree: json.Tree) -> Doc {
  match tree {
    :null => :null
    :bool(flag) => :bool(flag)
    :number(number) => :number(number.source)
    :text(text) => :text(text)
    :list(items) => :list(items.map(item => from_tree(item)))
    :object(fields) => :object(
      List.filled_by(fields.names.size, at => (fields.names[at], from_tree(fields.values[at])))
    )
  }
}
