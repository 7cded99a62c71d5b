// Draws schemas and documents, in the model's types.
//
// Two unrelated documents hardly ever mean the same, so one is drawn to fit its schema, and the
// other is a near copy of it.

import random { Rng }
import ./model {
  Declared, Doc, Field, SpellingRules, as_list, can_add_field, can_add_group, defaults_of,
  has_bad_default, holds_default, is_same_word, name_rules, numbers, of_item, of_member, value_of,
  words,
}

pub fn pick(edit rng: Rng, choices: [Text]) -> Text { choices[rng.below(choices.size)] }

pub fn draw_group(edit rng: Rng) -> List<Text> {
  List.filled_by(rng.below(4), _ => pick(edit rng, words))
}

pub fn draw_spelling(edit rng: Rng) -> SpellingRules {
  var rules = SpellingRules { any_case: rng.below(3) > 0, any_zeros: rng.below(2) > 0 }
  for _ in 0..rng.below(6) {
    group = draw_group(edit rng)
    if can_add_group(rules, group) { rules.groups.push(group) }
  }

  rules
}

pub fn draw_fields(edit rng: Rng, names: SpellingRules, depth: Int) -> List<Field> {
  var fields = List<Field>()
  for _ in 0..rng.below(7) {
    name = pick(edit rng, words)
    if can_add_field(names, fields, name) {
      fields.push(Field { name, declared: draw_schema(edit rng, depth) })
    }
  }

  fields
}

pub fn draw_schema(edit rng: Rng, depth: Int) -> Declared {
  match rng.below(if depth > 0 { 16 } else { 5 }) {
    0 => :exact
    1 => :ignored
    2 => :number
    3 | 4 => :text(draw_spelling(edit rng))
    5 | 6 => :list(draw_schema(edit rng, depth - 1))
    7 | 8 => :bag(draw_schema(edit rng, depth - 1))
    9..=11 => :set(draw_schema(edit rng, depth - 1))
    12 | 13 => :map(draw_spelling(edit rng), draw_schema(edit rng, depth - 1), [])
    else => {
      names = draw_spelling(edit rng)
      fields = draw_fields(edit rng, names, depth - 1)
      :record(names, fields, draw_schema(edit rng, depth - 1), [])
    }
  }
}

fn draw_defaults(edit rng: Rng, declared: Declared) -> List<Doc> {
  List.filled_by(rng.below(3), _ => draw_doc(edit rng, declared))
}

// Gives defaults to the objects inside `declared`, and then to itself. Only its own may be bad.
pub fn with_any_defaults(edit rng: Rng, declared: Declared) -> Declared {
  match declared {
    :exact | :ignored | :number | :text(_) => declared
    :list(items) => :list(with_defaults(edit rng, items))
    :bag(items) => :bag(with_defaults(edit rng, items))
    :set(items) => :set(with_defaults(edit rng, items))
    :or_lone(list) => :or_lone(with_defaults(edit rng, list))
    :map(keys, plain, _) => {
      values = with_defaults(edit rng, plain)
      :map(keys, values, draw_defaults(edit rng, values))
    }
    :record(names, plain_fields, plain_others, _) => {
      others = with_defaults(edit rng, plain_others)
      fields = plain_fields.map(field => {
        inner = with_defaults(edit rng, field.declared)
        Field { name: field.name, declared: inner, defaults: draw_defaults(edit rng, inner) }
      })

      :record(names, fields, others, draw_defaults(edit rng, others))
    }
  }
}

pub fn with_defaults(edit rng: Rng, declared: Declared) -> Declared {
  loop {
    drawn = with_any_defaults(edit rng, declared)
    if not has_bad_default(drawn) { return drawn }
  }
}

// Most schemas have no object near their top, and so no place for a default.
pub fn draw_object_schema(edit rng: Rng) -> Declared {
  loop {
    drawn = draw_schema(edit rng, 2)
    if drawn is :map(_, _, _) | :record(_, _, _, _) { return drawn }
  }
}

pub fn draw_schema_with_defaults(edit rng: Rng) -> Declared {
  object = draw_object_schema(edit rng)
  holder: Declared = match rng.below(6) {
    0 => :bag(object)
    1 => :set(object)
    else => object
  }

  with_defaults(edit rng, holder)
}

// Lets most of the lists, bags and sets in `declared` accept a lone value. It has no defaults yet.
fn with_lone_values(edit rng: Rng, declared: Declared) -> Declared {
  inner: Declared = match declared {
    :exact | :ignored | :number | :text(_) | :or_lone(_) => declared
    :list(items) => :list(with_lone_values(edit rng, items))
    :bag(items) => :bag(with_lone_values(edit rng, items))
    :set(items) => :set(with_lone_values(edit rng, items))
    :map(keys, values, _) => :map(keys, with_lone_values(edit rng, values), [])
    :record(names, plain_fields, others, _) => {
      fields = plain_fields.map(field => Field {
        name: field.name,
        declared: with_lone_values(edit rng, field.declared),
      })

      :record(names, fields, with_lone_values(edit rng, others), [])
    }
  }

  if inner is :list(_) | :bag(_) | :set(_) and rng.below(4) > 0 { :or_lone(inner) } else { inner }
}

pub fn draw_schema_with_lone_values(edit rng: Rng) -> Declared {
  // Few of the schemas that are drawn have a list right under an object, where it can be a default.
  list = Declared.set(draw_schema(edit rng, 2))
  plain: Declared = match rng.below(3) {
    0 => list
    1 => :map(draw_spelling(edit rng), list, [])
    else => draw_schema(edit rng, 3)
  }

  declared = with_lone_values(edit rng, plain)
  if rng.below(2) == 0 { with_defaults(edit rng, declared) } else { declared }
}

pub fn draw_doc(edit rng: Rng, declared: Declared) -> Doc {
  drawn_as = if rng.below(8) == 0 or declared is :exact | :ignored {
    draw_schema(edit rng, rng.below(2))
  } else {
    declared
  }

  match drawn_as {
    :exact => :null
    :ignored => :bool(rng.below(2) == 0)
    :number => :number(pick(edit rng, numbers[rng.below(numbers.size)]))
    :text(_) => :text(pick(edit rng, words))
    :list(_) | :bag(_) | :set(_) =>
      :list(List.filled_by(rng.below(4), _ => draw_doc(edit rng, of_item(declared))))
    :or_lone(list) => draw_doc(edit rng, if rng.below(3) == 0 { list } else { of_item(list) })
    :map(_, _, _) | :record(_, _, _, _) => :object(draw_members(edit rng, declared))
  }
}

// A name is sometimes one that's declared or was just used, so that fields and conflicts are met.
fn draw_members(edit rng: Rng, declared: Declared) -> List<(Text, Doc)> {
  var known = if declared is :record(_, fields, _, _) {
    fields.map(field => field.name)
  } else {
    []
  }

  var members = List<(Text, Doc)>()
  for _ in 0..rng.below(4) {
    word = if known.is_empty() or rng.below(5) > 0 {
      pick(edit rng, words)
    } else {
      pick(edit rng, known)
    }

    name = respell(edit rng, name_rules(declared), word)
    known.push(name)
    members.push((name, draw_value(edit rng, declared, name)))
  }

  members
}

// A member's value is often a near copy of one of its defaults.
fn draw_value(edit rng: Rng, declared: Declared, name: Str) -> Doc {
  defaults = defaults_of(declared, name)
  if defaults.is_empty() or rng.below(2) == 0 {
    return draw_doc(edit rng, of_member(declared, name))
  }

  near_copy(edit rng, of_member(declared, name), defaults[rng.below(defaults.size)])
}

// Usually picks a word that means the same.
fn respell(edit rng: Rng, rules: SpellingRules, word: Str) -> Text {
  is_any = rng.below(12) == 0
  pick(edit rng, words.filter(other => is_any or is_same_word(rules, word, other)))
}

// Sometimes repeats an item, drops one, or changes their order.
fn stir<T: Copy + Owned>(edit rng: Rng, items: [T]) -> List<T> {
  var stirred = copy items
  if not items.is_empty() and rng.below(4) == 0 { stirred.push(items[rng.below(items.size)]) }
  if rng.below(2) == 0 { rng.shuffle(edit stirred) }
  if rng.below(8) == 0 { _ = stirred.pop() }
  stirred
}

pub fn near_copy(edit rng: Rng, declared: Declared, doc: Doc) -> Doc {
  if declared is :ignored or rng.below(20) == 0 { return draw_doc(edit rng, declared) }
  if declared is :or_lone(list) {
    // An item may be taken out of its list even if it's null or a list, which changes the meaning.
    near = near_copy(edit rng, list, as_list(declared, doc))
    return if near is :list([item]) and rng.below(2) == 0 { item } else { near }
  }

  match doc {
    :null | :bool(_) => doc
    :number(digits) => {
      row = (value_of(digits) + Int(rng.below(5) == 0)) % numbers.size
      :number(pick(edit rng, numbers[row]))
    }
    :text(word) => :text(
      respell(edit rng, if declared is :text(rules) { rules } else { SpellingRules {} }, word)
    )
    :list(items) =>
      :list(stir(edit rng, items).map(item => near_copy(edit rng, of_item(declared), item)))
    :object(members) => :object(stir(edit rng, members).map(((name, value)) => {
      (
        respell(edit rng, name_rules(declared), name),
        if holds_default(declared, name, value) and rng.below(2) == 0 {
          draw_value(edit rng, declared, name)
        } else {
          near_copy(edit rng, of_member(declared, name), value)
        },
      )
    }))
  }
}
