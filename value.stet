// A JSON value, and how it's written.

part proofs/length, proofs/round_trip, proofs/tree, proofs/value

import json

// Unlike a json.Tree, an object here can repeat a name, so that the repeat can be merged or
// reported like any other pair of names that mean the same.
pub type Value =
  | null
  | bool(Bool)
  | number(json.Number)
  | text(Text)
  | list(List<Value>)
  | object(List<Member>)

pub data Member { name: Text, value: Value }

// True if no more than `levels` lists and objects are inside one another.
pub spec fn Value.is_within(self, levels: Int) -> Bool {
  match self {
    :null | :bool(_) | :number(_) | :text(_) => true
    :list(items) => levels > 0 and every item in items { item.is_within(levels - 1) }
    :object(members) => levels > 0
      and every member in members { member.value.is_within(levels - 1) }
  }
}

pub fn Value.is_deeper_than(self, levels: Size) -> Bool {
  claim result == not @is_within(levels)

  match self {
    :null | :bool(_) | :number(_) | :text(_) => false
    :list(items) => levels == 0 or items.any(item => item.is_deeper_than(levels - 1))
    :object(members) =>
      levels == 0 or members.any(member => member.value.is_deeper_than(levels - 1))
  }
}

// This is `==` for two values that may both be of any depth, where `==` could run out of stack.
//
// Only the schema limits how many lists of one item are put around a lone value, and such a value
// is sorted and compared before it's refused as too deep. So `equals` and `write` loop through
// those lists.
// allow(deep-input): it takes stack only for the document's levels, which are limited.
pub fn Value.equals(self, other: Value) -> Bool {
  decreases @weight()
  claim terminates
  claim result == (self == other)

  var a: read Value = self, b: read Value = other
  while a is :list([x]) and b is :list([y]) {
    decreases a.weight()
    invariant (a == b) == (self == other) and a.weight() <= @weight()

    a = x
    b = y
  }

  match (a, b) {
    (:list(xs), :list(ys)) => {
      if xs.size != ys.size { return false }
      for at, x in xs {
        if not x.equals(ys[at]) { return false }
      }

      true
    }
    (:object(xs), :object(ys)) => {
      if xs.size != ys.size { return false }
      for at, x in xs {
        if x.name != ys[at].name or not x.value.equals(ys[at].value) { return false }
      }

      true
    }
    else => a == b
  }
}

pub spec fn Value.wrapped(self, lists: Int) -> Value {
  decreases lists

  if lists <= 0 { self } else { :list([@wrapped(lists - 1)]) }
}

// Returns the value inside as many lists of one item.
pub fn Value.in_lists(take self, lists: Size) -> Value {
  claim result == (old self).wrapped(lists)

  var outer = self
  for done in 0..lists {
    invariant outer == (old self).wrapped(done)

    outer = :list([outer])
  }

  outer
}

// How many lists and objects the value has, which is what the proofs' recursions count down.
pub spec fn Value.weight(self) -> Int {
  claim result >= 0
  claim if self is :list(items) {
    every item in items { item.weight() < result }
  }

  claim if self is :object(members) {
    every member in members { member.value.weight() < result }
  }

  match self {
    :null | :bool(_) | :number(_) | :text(_) => 0
    :list(items) => 1 + items.sum(item => item.weight())
    :object(members) => 1 + members.sum(member => member.value.weight())
  }
}

pub spec fn Value.json_text(self) -> [u8] {
  match self {
    :null => "null".bytes
    :bool(flag) => if flag { "true".bytes } else { "false".bytes }
    :number(number) => number.source.bytes
    :text(text) => json.quoted(text)
    :list(items) => "[" + items_text(items, 0)
    :object(members) => "\{" + members_text(members, 0)
  }
}

// The text of a list from the item `at` to its closing bracket.
spec fn items_text(items: [Value], at: Int) -> [u8] {
  if not 0 <= at < items.size { return "]".bytes }
  comma_before(at) + items[at].json_text() + items_text(items, at + 1)
}

spec fn members_text(members: [Member], at: Int) -> [u8] {
  if not 0 <= at < members.size { return "}".bytes }
  comma_before(at)
    + json.quoted(members[at].name)
    + ":"
    + members[at].value.json_text()
    + members_text(members, at + 1)
}

spec fn comma_before(at: Int) -> [u8] {
  if at > 0 { ",".bytes } else { [] }
}

// Returns the value as JSON with no whitespace.
pub fn Value.json(self) -> Text {
  claim result == @json_text()

  var out = ""
  @write(edit out)
  out
}

// allow(deep-input): it takes stack only for the document's levels, which are limited.
fn Value.write(self, edit out: Text) {
  decreases @weight()
  claim terminates
  claim out == old out + @json_text()

  match self {
    :null => out.add("null")
    :bool(flag) => out.add(if flag { "true" } else { "false" })
    :number(number) => out.add(number.source)
    :text(text) => json.quote_into(edit out, text)
    :list([_]) => {
      var inner: read Value = self, lists: Size = 0
      while inner is :list([only]) {
        decreases inner.weight()
        invariant out + inner.json_text() + repeated_byte(']', lists) == old out + @json_text()

        out.push('[')
        inner = only
        lists += 1
      }

      inner.write(edit out)
      for closed in 0..lists {
        invariant out + repeated_byte(']', lists - closed) == old out + @json_text()

        out.push(']')
      }
    }
    :list(items) => {
      out.push('[')
      for index, item in items {
        // What's been written and what's left make up the whole text, here and for an object.
        invariant out + items_text(items, index) == old out + @json_text()

        if index > 0 { out.push(',') }
        item.write(edit out)
      }

      out.push(']')
    }
    :object(members) => {
      out.push('{')
      for index, member in members {
        invariant out + members_text(members, index) == old out + @json_text()

        if index > 0 { out.push(',') }
        json.quote_into(edit out, member.name)
        out.push(':')
        member.value.write(edit out)
      }

      out.push('}')
    }
  }
}

pub spec fn Value.has_distinct_names(self) -> Bool {
  match self {
    :null | :bool(_) | :number(_) | :text(_) => true
    :list(items) => every item in items { item.has_distinct_names() }
    :object(members) => (every j in 0..members.size {
      every i in 0..j { members[i].name != members[j].name }
    }) and every member in members { member.value.has_distinct_names() }
  }
}

// True if `tree` has just this value's contents, in the same order.
pub spec fn Value.is_held_by(self, tree: json.Tree) -> Bool {
  match self {
    :null => tree is :null
    :bool(flag) => tree == :bool(flag)
    :number(number) => tree == :number(number)
    :text(text) => tree == :text(text)
    :list(items) => tree is :list(trees)
      and trees.size == items.size
      and every at in 0..items.size { items[at].is_held_by(trees[at]) }
    :object(members) => tree is :object(fields)
      and fields.names.size == members.size
      and every at in 0..members.size {
        fields.names[at] == members[at].name and members[at].value.is_held_by(fields.values[at])
      }
  }
}

// Returns the value as std's Tree, which can't repeat a name.
pub fn Value.tree(self) -> json.Tree {
  claim if @has_distinct_names() { @is_held_by(result) }

  match self {
    :null => :null
    :bool(flag) => :bool(flag)
    :number(number) => :number(number)
    :text(text) => :text(text)
    :list(items) => :list(items.map(item => item.tree()))
    :object(members) =>
      json.from_members(members.map(member => (member.name[..], member.value.tree())))
  }
}
