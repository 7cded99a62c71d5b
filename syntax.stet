// Which value a JSON text stands for, in the terms of std's grammar. These definitions never run.

part proofs/syntax

import json
import json/grammar { byte_at, skip_space }
import ./value as values { Value }

// True if `source` is JSON that std's parser accepts, and has no half of a surrogate pair.
pub spec fn is_well_formed(source: [u8]) -> Bool {
  json.is_valid_json_at_any_depth(json.without_bom(source), json.max_size, 0, true)
    and not grammar.lone_surrogate_from(source, 0)
}

pub spec fn stands_for(source: [u8], value: Value) -> Bool {
  text = json.without_bom(source)
  is_written_at(text, json.top_value_offset(text), value)
}

// True if the JSON that starts at `at` is `value`, with any spacing and escapes.
pub spec fn is_written_at(text: [u8], at: Int, value: Value) -> Bool {
  decreases value.weight()

  at >= 0 and match value {
    :null => json.is_null_at(text, at)
    :bool(flag) => json.bool_at(text, at) == flag
    :number(number) => json.number_at(text, at) == some(number.source.bytes)
    :text(string) => json.text_at(text, at) == some(string.bytes)
    :list(items) => json.is_list_at(text, at)
      and entry_at(text, at, items.size) < 0
      and every index in 0..items.size {
        is_written_at(text, entry_at(text, at, index), items[index])
      }
    :object(members) => json.is_object_at(text, at)
      and entry_at(text, at, members.size) < 0
      and every index in 0..members.size {
        name_at = entry_at(text, at, index)
        json.text_at(text, name_at) == some(members[index].name.bytes)
          and is_written_at(text, json.value_offset_of(text, name_at), members[index].value)
      }
  }
}

// Where an item of the list, or a member of the object, that opens at `open` starts. It's -1 if
// there aren't that many.
pub spec fn entry_at(text: [u8], open: Int, index: Int) -> Int {
  decreases index
  claim if result >= 0 {
    every earlier in 0..index { entry_at(text, open, earlier) >= 0 }
  }

  close: u8 = if json.is_list_at(text, open) { ']' } else { '}' }
  if index > 0 {
    return entry_after(text, entry_at(text, open, index - 1), close)
  }

  first = skip_space(text, open + 1)
  if byte_at(text, first) == close { -1 } else { first }
}

pub spec fn entry_after(text: [u8], entry: Int, close: Int) -> Int {
  end = grammar.value_end(text, grammar.member_value_start(text, entry, close))
  comma = skip_space(text, end)
  if entry >= 0 and byte_at(text, comma) == ',' { skip_space(text, comma + 1) } else { -1 }
}
