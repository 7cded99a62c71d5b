// Gives a JSON number's exact value one spelling. It works on the digits, so nothing is rounded,
// and it takes linear time however long they or the exponent are.

part proofs/number

import json
import json/grammar
import ./amount { are_digits }

pub fn by_value(number: json.Number) -> json.Number {
  claim result.source == amount.standard(number.source)

  spelled = respell(number.source)
  proof amount.standard_is_final(number.source)
  json.Number.of(spelled.utf8() else never) else never
}

fn respell(number: [u8]) -> List<u8> {
  proved require grammar.number_end(number, 0) == number.size
  claim result == amount.standard(number)

  is_negative = number[0] == '-'
  start = Int(is_negative)
  point = end_of_digits(number, start)
  mark = if number.get(point) == '.' { end_of_digits(number, point + 1) } else { point }
  digits = concat([number[start..point], number[min(point + 1, mark)..mark]])
  exponent = if mark < number.size { number[mark + 1..] } else { "0".bytes }
  prove are_digits(digits)
  proof grammar.skipped_are_digits(number, mark + 1)
  proof grammar.skipped_are_digits(number, mark + 2)
  prove is_integer(exponent)

  first = count_leading_zeros(digits)
  if first == digits.size {
    proof amount.leading_zeros_add_nothing(digits, first)
    proof amount.zero_is_standard(number)
    return ['0']
  }

  var end = digits.size
  while digits[end - 1] == '0' {
    invariant first < end <= digits.size and every at in end..digits.size { digits[at] == '0' }

    end -= 1
  }

  power = add(exponent, point - start - first - 1)
  spec exact_power = integer(exponent) + point - start - first - 1
  proof amount.standard_has_the_significant_digits(
    number, is_negative, digits, first, end, exact_power,
  )
  proof power_reads_back(exact_power)
  var out = List<u8>()
  out.reserve(number.size)
  if is_negative { out.push('-') }
  lay_out(edit out, digits[first..end], power)
  out
}

fn end_of_digits(text: [u8], start: Size) -> Size {
  claim result == grammar.skip_digits(text, start)
    and every at in start..result { '0' <= text[at] <= '9' }

  var end = start
  while end < text.size and text[end].is_digit() { end += 1 }

  end
}

fn count_leading_zeros(digits: [u8]) -> Size {
  digits.find_where(digit => digit != '0') else digits.size
}

// Writes `digits` as JavaScript would, where the first of them stands for 10^`power`.
fn lay_out(edit out: List<u8>, digits: [u8], power: [u8]) {
  proved require digits.size > 0,
    power == signed_decimal(integer(power)),
    parsed_int(power) is not none
  claim out == old out + amount.laid_out(digits, integer(power))

  if power.to_int() is some(places) and -6 <= places <= 20 {
    if places < 0 {
      out.extend("0.")
      out.grow_by(-places - 1, '0')
      out.extend(digits)
    } else if places < digits.size {
      write_with_point(edit out, digits, places + 1)
    } else {
      out.extend(digits)
      out.grow_by(places + 1 - digits.size, '0')
    }
  } else {
    write_with_point(edit out, digits, 1)
    out.extend(if power[0] == '-' { "e" } else { "e+" })
    out.extend(power)
  }
}

fn write_with_point(edit out: List<u8>, digits: [u8], point: Size) {
  proved require point <= digits.size
  claim out == old out + amount.with_point(digits[..point], digits[point..])

  out.extend(digits[..point])
  if point < digits.size {
    out.push('.')
    out.extend(digits[point..])
  }
}

// No more than a number's length.
type Shift = Int where -(1 << 57) <= it <= 1 << 57

// Adds to an integer of any length.
fn add(exponent: [u8], shift: Shift) -> List<u8> {
  proved require is_integer(exponent)
  claim result == signed_decimal(integer(exponent) + shift)

  if exponent.to_int() is some(small) and -(1 << 62) <= small <= 1 << 62 {
    return "{small + shift}".into_bytes()
  }

  // The exponent is too far from 0 for the shift to change its sign.
  match exponent[0] {
    '-' => concat(["-", add_to_digits(exponent[1..], -shift)])
    '+' => add_to_digits(exponent[1..], shift)
    else => add_to_digits(exponent, shift)
  }
}

fn add_to_digits(digits: [u8], shift: Shift) -> List<u8> {
  spec total = value_of_digits(digits, 10) + shift

  proved require are_digits(digits), total > 0
  claim result == signed_decimal(total)

  var low = copy digits, carry: Int = shift
  for at in reverse 0..digits.size {
    invariant followed_by(value_of_digits(digits[..at], 10) + carry, low[at..]) == total

    column = Int(digits[at] - '0') + carry
    low[at] = '0' + u8(column.floor_mod(10))
    carry = column.floor_div(10)
  }

  proof carry_completes_the_sum(carry, low)
  sum = concat(["{carry}", low])
  first = count_leading_zeros(sum)
  proof amount.leading_zeros_add_nothing(sum, first)
  proof one_decimal(sum[first..])
  copy sum[first..]
}
