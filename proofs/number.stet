// Adding to an exponent a digit at a time gives the exact sum.

part of number

spec fn is_integer(text: [u8]) -> Bool {
  start = Int(text.size > 0 and text[0] is '+' | '-')
  start < text.size and are_digits(text[start..])
}

spec fn integer(text: [u8]) -> Int { parsed_int(text) else 0 }

proof fn power_reads_back(power: Int) { claim parsed_int(signed_decimal(power)) == power }

// The number that's `high` with `digits` written after it.
spec fn followed_by(high: Int, digits: [u8]) -> Int {
  decreases digits.size
  claim if high < 0 and are_digits(digits) { result < 0 }

  first = digits.first() else return high
  followed_by(10 * high + first - 48, digits[1..])
}

proof fn digits_follow(high: [u8], low: [u8]) {
  decreases low.size
  require are_digits(low)
  claim value_of_digits(high + low, 10) == followed_by(value_of_digits(high, 10), low)

  if low.is_empty() { return }
  digits_follow(high + [low[0]], low[1..])
}

proof fn carry_completes_the_sum(carry: Int, low: [u8]) {
  require are_digits(low), followed_by(carry, low) > 0
  claim carry >= 0 and value_of_digits(signed_decimal(carry) + low, 10) == followed_by(carry, low)

  digits_follow(signed_decimal(carry), low)
}
