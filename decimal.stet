// Gives a decimal that's written in a string one spelling.

// Drops the zeros that end a decimal such as "19.90", and its point if no digit is left after it.
// Any other text is returned as it is, such as "100" or the version "1.2.10".
pub fn without_trailing_zeros(text: Str) -> Str {
  claim result == trimmed(text)

  if not is_decimal(text) { return text }
  var end = text.size
  while text[end - 1] == '0' { end -= 1 }

  if text[end - 1] == '.' { end -= 1 }
  text[..end]
}

// True of an optional sign, some digits, a point and some more digits.
fn is_decimal(text: [u8]) -> Bool {
  claim result == has_decimal_form(text)

  point = text.find('.') else return false
  start = if text[0] is '+' | '-' { 1 } else { 0 }
  start < point and is_digits(text[start..point]) and is_digits(text[point + 1..])
}

fn is_digits(text: [u8]) -> Bool { not text.is_empty() and text.all(byte => byte.is_digit()) }

pub spec fn trimmed(text: [u8]) -> [u8] {
  if not has_decimal_form(text) { return text }
  end = before_zeros(text, text.size)
  if end > 0 and text[end - 1] == '.' { text[..end - 1] } else { text[..end] }
}

pub spec fn has_decimal_form(text: [u8]) -> Bool {
  start = if text.size > 0 and text[0] is '+' | '-' { 1 } else { 0 }
  any point in start + 1..text.size - 1 {
    text[point] == '.' and every at in start..text.size { at == point or '0' <= text[at] <= '9' }
  }
}

// Where the run of zeros that reaches `end` starts.
spec fn before_zeros(text: [u8], end: Int) -> Int {
  claim if 0 <= end <= text.size {
    0 <= result <= end
      and (result == 0 or text[result - 1] != '0')
      and every at in result..end { text[at] == '0' }
  }

  if 0 < end <= text.size and text[end - 1] == '0' { before_zeros(text, end - 1) } else { end }
}

pub proof fn trimming_settles(text: [u8]) {
  claim trimmed(trimmed(text)) == trimmed(text)
  claim trimmed(text) == text or every byte in trimmed(text) { byte <= '9' }
}

// The harm would be an amount that changes, as from "100.0" to "1". So nothing before a point is
// ever dropped, nor is any digit but 0.
pub proof fn trimming_keeps_the_amount(text: [u8]) {
  claim trimmed(text).is_prefix_of(text)
  claim every at in trimmed(text).size..text.size {
    text[at] is '0' | '.' and text[..at + 1].has('.')
  }
}
