// Two numbers have the same standard spelling exactly when their values are equal, and that
// spelling is a JSON number with their value.

part of amount

proof fn equal_numbers_are_spelled_alike(a: [u8], b: [u8]) {
  claim have_one_value(amount_of(a), amount_of(b)) == (standard(a) == standard(b))

  x = amount_of(a)
  y = amount_of(b)
  unit = min(x.exponent, y.exponent)

  scaling_changes_nothing(x, unit)
  scaling_changes_nothing(y, unit)  // In the same unit, only the coefficients can differ.
  reducing_loses_nothing(x.in_units(unit), y.in_units(unit), unit)
  spelling_reads_back(reduced(x))
  spelling_reads_back(reduced(y))
}

pub proof fn standard_is_final(number: [u8]) {
  claim standard(standard(number)) == standard(number)
  claim is_number(standard(number))

  spelling_reads_back(reduced(amount_of(number)))
}

pub spec fn is_number(text: [u8]) -> Bool {
  grammar.number_end(text, 0) == text.size and every byte in text { byte < 128 }
}

proof fn scaling_changes_nothing(amount: Amount, unit: Int) {
  decreases amount.exponent - unit
  require unit <= amount.exponent
  claim reduced(Amount { coefficient: amount.in_units(unit), exponent: unit }) == reduced(amount)

  if unit == amount.exponent { return }
  scaling_changes_nothing(amount, unit + 1)
}

proof fn reducing_loses_nothing(a: Int, b: Int, exponent: Int) {
  decreases a.abs()
  claim if reduced(Amount { coefficient: a, exponent })
      == reduced(Amount { coefficient: b, exponent }) {
    a == b
  }

  if a != 0 and a % 10 == 0 and b % 10 == 0 { reducing_loses_nothing(a / 10, b / 10, exponent + 1) }
}

spec fn signed(is_negative: Bool, digits: [u8], exponent: Int) -> Amount {
  size = value_of_digits(digits, 10)
  Amount { coefficient: if is_negative { -size } else { size }, exponent }
}

// True if `digits` are all zeros outside `first..end`, and not at either end of it.
pub spec fn are_significant(digits: [u8], first: Int, end: Int) -> Bool {
  0 <= first < end <= digits.size
    and are_digits(digits)
    and digits[first] != '0'
    and digits[end - 1] != '0'
    and (every at in 0..first { digits[at] == '0' })
    and every at in end..digits.size { digits[at] == '0' }
}

pub proof fn leading_zeros_add_nothing(digits: [u8], first: Int) {
  decreases digits.size
  require 0 <= first <= digits.size, every at in 0..first { digits[at] == '0' }
  claim value_of_digits(digits, 10) == value_of_digits(digits[first..], 10)

  if digits.size > 0 {
    leading_zeros_add_nothing(digits[..digits.size - 1], min(first, digits.size - 1))
  }
}

proof fn reducing_drops_the_zeros(
  is_negative: Bool,
  digits: [u8],
  first: Int,
  end: Int,
  exponent: Int,
) {
  decreases digits.size
  require are_significant(digits, first, end)
  claim reduced(signed(is_negative, digits, exponent))
    == signed(is_negative, digits[first..end], exponent + digits.size - end)

  if end < digits.size {
    reducing_drops_the_zeros(is_negative, digits[..digits.size - 1], first, end, exponent + 1)
  } else {
    leading_zeros_add_nothing(digits, first)
  }
}

// What number.stet has to write, once it has found the digits that matter.
pub proof fn standard_has_the_significant_digits(
  number: [u8],
  is_negative: Bool,
  digits: [u8],
  first: Int,
  end: Int,
  power: Int,
) {
  require are_significant(digits, first, end)
  require amount_of(number) == signed(is_negative, digits, power + 1 + first - digits.size)
  claim standard(number) == sign(is_negative) + laid_out(digits[first..end], power)

  reducing_drops_the_zeros(is_negative, digits, first, end, power + 1 + first - digits.size)
  one_decimal(digits[first..end])
}

pub proof fn zero_is_standard(number: [u8]) {
  require amount_of(number).coefficient == 0
  claim standard(number) == "0"
}

proof fn digits_are_skipped(text: [u8], from: Int, to: Int) {
  decreases to - from
  require 0 <= from <= to <= text.size, not '0' <= byte_at(text, to) <= '9'
  require every at in from..to { '0' <= text[at] <= '9' }
  claim skip_digits(text, from) == to

  if from < to { digits_are_skipped(text, from + 1, to) }
}

// A number that's put together from its parts has the value that they give it.
proof fn parts_read_back(text: [u8], is_negative: Bool, whole: [u8], fraction: [u8], power: Int) {
  require text
    == sign(is_negative)
      + with_point(whole, fraction)
      + if power == 0 { [] } else { exponent_text(power) }
  require are_digits(whole),
    are_digits(fraction),
    whole.size == 1 or (whole.size > 1 and whole[0] != '0')
  claim is_number(text)
    and amount_of(text) == signed(is_negative, whole + fraction, power - fraction.size)

  start = Int(is_negative)
  point = start + whole.size
  mark = start + with_point(whole, fraction).size
  prove (byte_at(text, 0) == '-') == is_negative and text[start..point] == whole
  digits_are_skipped(text, start, point)
  if fraction.size > 0 { digits_are_skipped(text, point + 1, mark) }

  if power != 0 {
    prove text[mark] == 'e'
      and text[mark + 1] == (if power < 0 { '-' } else { '+' })
      and text[mark + 2..] == signed_decimal(power.abs())
    digits_are_skipped(text, mark + 2, text.size)
  }
}

proof fn spelling_reads_back(amount: Amount) {
  require reduced(amount) == amount
  claim is_number(spelled(amount)) and reduced(amount_of(spelled(amount))) == amount

  text = spelled(amount)
  if amount.coefficient == 0 { return }

  is_negative = amount.coefficient < 0
  digits = signed_decimal(amount.coefficient.abs())
  power = amount.exponent + digits.size - 1
  decimal_back(amount.coefficient.abs())
  if power < -6 or power > 20 {
    parts_read_back(text, is_negative, digits[..1], digits[1..], power)
  } else if power < 0 {
    fraction = repeated_byte('0', -power - 1) + digits
    parts_read_back(text, is_negative, "0", fraction, 0)
    leading_zeros_add_nothing("0" + fraction, -power)
  } else if power < digits.size {
    parts_read_back(text, is_negative, digits[..power + 1], digits[power + 1..], 0)
  } else {
    whole = digits + repeated_byte('0', power + 1 - digits.size)
    parts_read_back(text, is_negative, whole, [], 0)
    reducing_drops_the_zeros(is_negative, whole, 0, digits.size, 0)
  }
}

pub proof fn whole_numbers_have_one_spelling(a: [u8], b: [u8]) {
  require grammar.number_end(a, 0) == a.size, are_digits(a)
  require grammar.number_end(b, 0) == b.size, are_digits(b)
  claim are_equal(a, b) == (a == b)

  digits_are_skipped(a, 0, a.size)
  digits_are_skipped(b, 0, b.size)
  parts_read_back(a, false, a, [], 0)
  parts_read_back(b, false, b, [], 0)
  one_decimal(a)
  one_decimal(b)
}
