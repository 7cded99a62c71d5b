// Reads JSON text as a Value.

part proofs/reading

import json
import ./syntax
import ./value as values { Member, Value }

// std's parser reads no deeper than this, and claims nothing about what lies beyond.
pub const deepest = 10_000

// How many lists and objects may be inside one another.
pub type Depth = Int where 0 <= it <= deepest

pub fn parse(source: [u8], max_depth: Depth) -> Value fails json.Error {
  claim if succeeds {
    syntax.is_well_formed(source) and result.is_within(max_depth)
  }

  claim if succeeds and max_depth < deepest { syntax.stands_for(source, result) }

  claim every value: Value {
    if syntax.is_well_formed(source)
        and syntax.stands_for(source, value)
        and value.is_within(max_depth) {
      succeeds and result == value
    }
  }

  // The levels are counted here and not by the parser, whose count no proof can follow. It reads
  // one level more, so that its claims cover the list or object that's one too deep.
  options = json.Options { max_depth: max_depth + 1, allow_duplicates: true, keep_deeper_raw: true }
  parsed = json.parse_with(source, options)
  document = from_node(parsed.root(), max_depth) else fail json.Error {
    path: "",
    reason: "is nested too deeply: the limit is {max_depth} levels",
    cause: :too_deep,
  }

  // The parser reads every such half as U+FFFD, which would give different strings the same key.
  if json.has_lone_surrogate(source) {
    fail json.Error { path: "", reason: "has half a surrogate pair in a string" }
  }

  document
}

// Returns none if the value has more than `levels` levels.
// allow(deep-input): `levels` counts down from at most 10,000.
fn from_node(node: json.Node, levels: Depth) -> Value? {
  decreases (levels, 0)
  claim if result is some(value) { value.is_within(levels) }
  claim if node_reaches_past(node, levels) and result is some(value) {
    node_holds(node, levels, value)
  }

  claim every value: Value {
    if node_holds(node, levels, value) { result == value }
  }

  match node.value() {
    :null => :null
    :bool(flag) => :bool(flag)
    :number(digits) => :number(json.Number.of(digits) else panic("the parser checked this number"))
    :text(text) => :text(text)
    :list(items) if levels > 0 => {
      proof if node.is_parsed() { items_follow_the_grammar(items, node.offset(), 0) }
      :list(try from_items(items, levels - 1))
    }
    :object(members) if levels > 0 => {
      proof if node.is_parsed() { members_follow_the_grammar(members, node.offset(), 0) }
      :object(try from_members(members, levels - 1))
    }
    :list(_) | :object(_) | :raw => none
    :missing => panic("a document has a value at each of its nodes")
  }
}

fn from_items(items: json.Items, levels: Depth) -> List<Value>? {
  decreases (levels, 1)
  claim if result is some(found) {
    every item in found { item.is_within(levels) }
  }

  claim if items_reach_past(items, levels) and result is some(found) {
    items_hold(items, levels, found)
  }

  claim every written: List<Value> {
    if items_hold(items, levels, written) { result == written }
  }

  var rest = items, found = List<Value>()
  found.reserve_exact(items.count())
  while rest.next() is some(item) {
    invariant if items.is_parsed() { items_are_left(items, found.size, rest) }
    invariant every written: List<Value> {
      if items_hold(items, levels, written) { found.is_prefix_of(written) }
    }

    found.push(try from_node(item, levels))
  }

  found
}

fn from_members(members: json.Members, levels: Depth) -> List<Member>? {
  decreases (levels, 1)
  claim if result is some(found) {
    every member in found { member.value.is_within(levels) }
  }

  claim if members_reach_past(members, levels) and result is some(found) {
    members_hold(members, levels, found)
  }

  claim every written: List<Member> {
    if members_hold(members, levels, written) { result == written }
  }

  var rest = members, found = List<Member>()
  found.reserve_exact(members.count())
  while rest.next() is some(member) {
    invariant if members.is_parsed() { members_are_left(members, found.size, rest) }
    invariant every written: List<Member> {
      if members_hold(members, levels, written) { found.is_prefix_of(written) }
    }

    found.push(Member { name: member.name, value: try from_node(member.value, levels) })
  }

  found
}
