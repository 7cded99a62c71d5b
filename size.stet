// How large a document is once it's rewritten. These definitions never run.

part proofs/size

import json
import ./amount
import ./form { is_canonical }
import ./meaning { innermost, is_lone }
import ./schema { Shape }
import ./value as values { Member, Value }

// The size that the value's key would have, if no repeated item or member were dropped, and nor
// was a member that holds a default.
pub spec fn rewritten(shape: Shape, value: Value) -> Int {
  "[]".size * lists_around(shape, value) + inside_its_lists(innermost(shape, value), value)
}

// How many lists are put around a lone value. They're counted apart, since a recursion through a
// `sum` is only known to end if each call has a part of the value.
pub spec fn lists_around(shape: Shape, value: Value) -> Int {
  decreases shape.weight()
  claim result >= 0

  if is_lone(shape, value) { 1 + lists_around(shape.items(), value) } else { 0 }
}

spec fn inside_its_lists(shape: Shape, value: Value) -> Int {
  if shape.is_ignored() { return "null".size }
  match value {
    :null | :bool(_) => value.json_text().size
    :number(number) => if shape.compares_by_value() {
      amount.standard(number.source).size
    } else {
      number.source.size
    }
    :text(text) => json.quoted(shape.rewritten_text(text)).size
    :list(items) => punctuation(items.size) + items.sum(item => rewritten(shape.items(), item))
    :object(members) => punctuation(members.count(member => not shape.leaves_out(member.name)))
      + members.sum(member => of_member(shape, member))
  }
}

// `shape` is that of the member's object.
pub spec fn of_member(shape: Shape, member: Member) -> Int {
  if shape.leaves_out(member.name) { return 0 }
  json.quoted(shape.rewritten_name(member.name)).size
    + ":".size
    + rewritten(shape.of_member(member.name), member.value)
}

// Two brackets, and a comma between each two entries.
pub spec fn punctuation(entries: Int) -> Int { 2 + max(entries - 1, 0) }
