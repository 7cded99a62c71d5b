// Puts a value in its standard form, from the inside out.

import json
import ./decimal
import ./schema { ListKind, Schema }
import ./value { Member, Value }

// Two names in one object mean the same, but their values don't.
//
// `path` is the JSON Pointer (RFC 6901) of that object in the document as it was written, and is
// empty for the document itself. `first` and `second` are the two names as they were written.
pub data Conflict { path: Text, first: Text, second: Text }

pub Conflict is Shown {
  fn text(self) -> Text {
    place = if @path.is_empty() { "the top level" } else { json.quote(@path) }
    "the keys {json.quote(@first)} and {json.quote(@second)} at {place} mean the same, but hold different values"
  }
}

// Returns the conflict as the list or object that holds it under `step` sees it.
fn Conflict.under(take self, step: Str) -> Conflict {
  path = "/{step.replace("~", "~0").replace("/", "~1")}{@path}"
  Conflict { ..self, path }
}

pub fn normalize(schema: Schema, value: Value) -> Value fails Conflict {
  if schema.is_ignored() { return :null }
  match value {
    :null | :bool(_) => value
    :number(number) => :number(normalize_number(schema, number))
    :text(text) => :text(schema.standard_text(text))
    :list(items) => :list(arrange(schema.list_kind(), normalize_items(schema.items(), items)))
    :object(members) => :object(merge(normalize_members(schema, members)))
  }
}

fn normalize_number(schema: Schema, number: json.Number) -> json.Number {
  if not schema.compares_by_value() { return number }
  decimal.by_value(number) else panic("std's json normalizes any number to a number")
}

fn normalize_items(schema: Schema, items: [Value]) -> List<Value> fails Conflict {
  var normalized = List<Value>()
  for index, item in items {
    normalized.push(normalize(schema, item) catch conflict { fail conflict.under("{index}") })
  }

  normalized
}

// The items are already in their standard forms, so those that mean the same are now equal.
fn arrange(kind: ListKind, take items: List<Value>) -> List<Value> {
  if kind is :sequence { return items }
  items.sort_by(item => item.json())
  if kind is :set { items.dedup() }
  items
}

// A member in its standard form, and the name that it was written with.
type Renamed { member: Member, written: Str }

fn normalize_members(schema: Schema, members: [Member]) -> List<Renamed> fails Conflict {
  from members

  var normalized = List<Renamed>()
  for member in members {
    name = schema.standard_name(member.name)
    field = schema.field(name)
    if field.is_ignored() { continue }
    value = normalize(field, member.value) catch conflict { fail conflict.under(member.name) }
    normalized.push(Renamed { member: Member { name, value }, written: member.name })
  }

  normalized
}

// Sorts the members by name, and keeps one for each name.
fn merge(take entries: List<Renamed>) -> List<Member> fails Conflict {
  entries.sort_by(entry => entry.member.name[..])
  for index in 1..entries.size {
    earlier = entries[index - 1]
    later = entries[index]
    if earlier.member.name == later.member.name and earlier.member.value != later.member.value {
      fail Conflict { path: "", first: earlier.written, second: later.written }
    }
  }

  var members = List<Member>()
  for entry in take entries { members.push(entry.member) }
  members.dedup()
  members
}
