// How large a document is once it's rewritten. These definitions never run.

part proofs/size

import json
import ./amount
import ./form { is_canonical }
import ./meaning { innermost, is_lone }
import ./schema as schemas { Shape }
import ./value as values { Member, Value }

// The size that the value's key would have, if no repeated item or member were dropped, and nor
// was a member that holds a default.
pub spec fn rewritten(schema: Shape, value: Value) -> Int {
  "[]".size * lists_around(schema, value) + inside_its_lists(innermost(schema, value), value)
}

// How many lists are put around a lone value. They're counted apart, since a recursion through a
// `sum` is only known to end if each call has a part of the value.
pub spec fn lists_around(schema: Shape, value: Value) -> Int {
  decreases schema.weight()
  claim result >= 0

  if is_lone(schema, value) { 1 + lists_around(schema.items(), value) } else { 0 }
}

spec fn inside_its_lists(schema: Shape, value: Value) -> Int {
  if schema.is_ignored() { return "null".size }
  match value {
    :null | :bool(_) => value.json_text().size
    :number(number) => if schema.compares_by_value() {
      amount.standard(number.source).size
    } else {
      number.source.size
    }
    :text(text) => json.quoted(schema.rewritten_text(text)).size
    :list(items) => punctuation(items.size) + items.sum(item => rewritten(schema.items(), item))
    :object(members) => punctuation(members.count(member => not schema.leaves_out(member.name)))
      + members.sum(member => of_member(schema, member))
  }
}

// `schema` is that of the member's object.
pub spec fn of_member(schema: Shape, member: Member) -> Int {
  if schema.leaves_out(member.name) { return 0 }
  json.quoted(schema.rewritten_name(member.name)).size
    + ":".size
    + rewritten(schema.of_member(member.name), member.value)
}

// Two brackets, and a comma between each two entries.
pub spec fn punctuation(entries: Int) -> Int { 2 + max(entries - 1, 0) }
