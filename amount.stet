// What a JSON number is worth, in exact arithmetic, and how each value is spelled. These
// definitions never run, and share nothing with number.stet, which is proved against them.

part proofs/amount

import json/grammar { byte_at, skip_digits }

// The number `coefficient` × 10^`exponent`. Neither has a limit.
pub spec data Amount { coefficient: Int, exponent: Int }

pub spec fn amount_of(number: [u8]) -> Amount {
  is_negative = byte_at(number, 0) == '-'
  point = skip_digits(number, Int(is_negative))
  mark = if byte_at(number, point) == '.' { skip_digits(number, point + 1) } else { point }
  fraction = if mark > point { number[point + 1..mark] } else { [] }
  digits = value_of_digits(number[Int(is_negative)..point] + fraction, 10)
  exponent = if mark < number.size { parsed_int(number[mark + 1..]) else 0 } else { 0 }
  Amount {
    coefficient: if is_negative { -digits } else { digits },
    exponent: exponent - fraction.size,
  }
}

// The amount as a whole number of 10^`unit`.
spec fn Amount.in_units(self, unit: Int) -> Int { @coefficient * Int(10).power(@exponent - unit) }

pub spec fn are_equal(a: [u8], b: [u8]) -> Bool {
  opaque

  claim result == (standard(a) == standard(b)) by { equal_numbers_are_spelled_alike(a, b) }

  have_one_value(amount_of(a), amount_of(b))
}

pub spec fn have_one_value(a: Amount, b: Amount) -> Bool {
  unit = min(a.exponent, b.exponent)
  a.in_units(unit) == b.in_units(unit)
}

// The one way that a canonical document writes the number's value.
pub spec fn standard(number: [u8]) -> [u8] {
  opaque

  spelled(reduced(amount_of(number)))
}

// The same value, with no zero at the end of its coefficient.
spec fn reduced(amount: Amount) -> Amount {
  decreases amount.coefficient.abs()
  claim (result.coefficient == 0) == (amount.coefficient == 0)
  claim if amount.coefficient == 0 {
    result.exponent == 0
  } else {
    result.coefficient % 10 != 0 and result.exponent >= amount.exponent
  }

  if amount.coefficient == 0 { return Amount { coefficient: 0, exponent: 0 } }
  if amount.coefficient % 10 != 0 { return amount }
  reduced(Amount { coefficient: amount.coefficient / 10, exponent: amount.exponent + 1 })
}

spec fn spelled(amount: Amount) -> [u8] {
  if amount.coefficient == 0 { return "0".bytes }
  digits = signed_decimal(amount.coefficient.abs())
  sign(amount.coefficient < 0) + laid_out(digits, amount.exponent + digits.size - 1)
}

pub spec fn sign(is_negative: Bool) -> [u8] {
  if is_negative { "-".bytes } else { [] }
}

// JavaScript's layout of `digits`, whose first stands for 10^`power`.
pub spec fn laid_out(digits: [u8], power: Int) -> [u8] {
  if digits.is_empty() { return [] }
  if power < -6 or power > 20 {
    with_point(digits[..1], digits[1..]) + exponent_text(power)
  } else if power < 0 {
    with_point("0", repeated_byte('0', -power - 1) + digits)
  } else if power < digits.size {
    with_point(digits[..power + 1], digits[power + 1..])
  } else {
    digits + repeated_byte('0', power + 1 - digits.size)
  }
}

pub spec fn with_point(whole: [u8], fraction: [u8]) -> [u8] {
  if fraction.is_empty() { whole } else { whole + "." + fraction }
}

spec fn exponent_text(power: Int) -> [u8] {
  if power < 0 { "e" + signed_decimal(power) } else { "e+" + signed_decimal(power) }
}

pub spec fn are_digits(text: [u8]) -> Bool {
  every byte in text { '0' <= byte <= '9' }
}
