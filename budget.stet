// Counts a document's rewritten size as it's rewritten. Each string is paid for before it's copied,
// so a document that's over the limit is refused before its memory is spent.

import json
import ./size

// How many more bytes the rewritten document may have.
pub data Budget { left: Size }

pub data OverBudget {}

pub fn Budget.spend(edit self, bytes: Int) fails OverBudget {
  proved require bytes >= 0
  claim fails == (bytes > old @left)
  claim if succeeds { @left == old @left - bytes }

  if bytes > @left { fail OverBudget {} }
  @left -= bytes
}

// Pays for the brackets and commas of a list or an object.
pub fn Budget.spend_on_punctuation(edit self, entries: Size) fails OverBudget {
  claim fails == (size.punctuation(entries) > old @left)
  claim if succeeds { @left == old @left - size.punctuation(entries) }

  @spend(if entries == 0 { 2 } else { entries + 1 })
}

// Pays for `text` as JSON writes it, with its quotes and escapes.
pub fn Budget.spend_on_string(edit self, text: [u8]) fails OverBudget {
  claim fails == (json.quoted(text).size > old @left)
  claim if succeeds { @left == old @left - json.quoted(text).size }

  // Counting is several times faster on a long string than adding up each byte's size.
  escapes = text.count(byte => is_escaped(byte))
  long_escapes = if escapes == 0 { 0 } else { text.count(byte => has_long_escape(byte)) }
  proof size_of_a_string(text)
  @spend(2 + text.size + escapes + 4 * long_escapes)
}

fn is_escaped(byte: u8) -> Bool { byte < ' ' or byte == '"' or byte == '\\' }

// True of a byte that's written like \u001f, since it has no short escape like \n.
fn has_long_escape(byte: u8) -> Bool { byte < ' ' and byte is not 0x08 | '\t' | '\n' | 0x0c | '\r' }

proof fn size_of_a_string(text: [u8]) {
  decreases text.size
  claim json.quoted(text).size
    == 2
      + text.size
      + text.count(byte => is_escaped(byte))
      + 4 * text.count(byte => has_long_escape(byte))
  claim text.count(byte => has_long_escape(byte)) <= text.count(byte => is_escaped(byte))

  if text.is_empty() { return }
  size_of_a_string(text[1..])
}
