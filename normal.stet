// Puts a value in its standard form, from the inside out.

import json
import ./schema { ListKind, Schema }
import ./value { Member, Value }

// Two names in one object mean the same, but their values don't.
//
// `path` is the JSON Pointer (RFC 6901) of that object in the document as it was written, and is
// empty for the document itself. `first` and `second` are the two names as they were written.
pub data Conflict { path: Text, first: Text, second: Text }

pub Conflict is Shown {
  fn text(self) -> Text {
    place = if @path.is_empty() { "the top level" } else { json.quote(@path) }
    "the keys {json.quote(@first)} and {json.quote(@second)} at {place} mean the same, but hold different values"
  }
}

// Returns the conflict as the list or object that holds it under `step` sees it.
fn Conflict.under(take self, step: Str) -> Conflict {
  path = "/{step.replace("~", "~0").replace("/", "~1")}{@path}"
  Conflict { ..self, path }
}

pub fn normalize(schema: Schema, value: Value) -> Value fails Conflict {
  if schema.is_ignored() { return :null }
  match value {
    :null | :bool(_) | :number(_) | :text(_) => value
    :list(items) => :list(arrange(schema.list_kind(), normalize_items(schema.items(), items)))
    :object(members) => :object(merge(normalize_members(schema, members)))
  }
}

fn normalize_items(schema: Schema, items: [Value]) -> List<Value> fails Conflict {
  var normalized = List<Value>()
  for index, item in items {
    normalized.push(normalize(schema, item) catch conflict { fail conflict.under("{index}") })
  }

  normalized
}

// The items are already in their standard forms, so those that mean the same are now equal.
fn arrange(kind: ListKind, take items: List<Value>) -> List<Value> {
  if kind is :sequence { return items }
  items.sort_by(item => item.json())
  if kind is :set { items.dedup() }
  items
}

fn normalize_members(schema: Schema, members: [Member]) -> List<Member> fails Conflict {
  var normalized = List<Member>()
  for member in members {
    field = schema.field(member.name)
    if field.is_ignored() { continue }
    inner = normalize(field, member.value) catch conflict { fail conflict.under(member.name) }
    normalized.push(Member { name: member.name, value: inner })
  }

  normalized
}

// Sorts the members by name, and keeps one for each name.
fn merge(take members: List<Member>) -> List<Member> fails Conflict {
  members.sort_by(member => member.name[..])
  var merged = List<Member>()
  for member in take members {
    if merged.last() is some(last) and last.name == member.name {
      if last.value != member.value {
        fail Conflict { path: "", first: last.name, second: member.name }
      }
    } else {
      merged.push(member)
    }
  }

  merged
}
