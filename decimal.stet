// Gives a decimal one spelling, whether it's a JSON number or is written in a string. Nothing goes
// through a float, so no digit is lost.

import json

// Returns the one spelling of the number's exact value. None would be a fault in std's json.
pub fn by_value(number: json.Number) -> json.Number? {
  spelled = json.normalize(number.source) catch _ { return none }
  json.Number.of(spelled)
}

// Drops the zeros that end a decimal such as "19.90", and its point if no digit is left after it.
// Any other text is returned as it is, such as "100" or the version "1.2.10".
pub fn without_trailing_zeros(text: Str) -> Str {
  if not is_decimal(text) { return text }
  var end = text.size
  while text[end - 1] == '0' { end -= 1 }
  if text[end - 1] == '.' { end -= 1 }
  text[..end]
}

// True of an optional sign, some digits, a point and some more digits.
fn is_decimal(text: [u8]) -> Bool {
  point = text.find('.') else return false
  start = if text[0] is '+' | '-' { 1 } else { 0 }
  start < point and is_digits(text[start..point]) and is_digits(text[point + 1..])
}

fn is_digits(text: [u8]) -> Bool { not text.is_empty() and text.all(byte => byte.is_digit()) }
