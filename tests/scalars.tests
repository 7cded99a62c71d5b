// Numbers, and strings that have a Spelling. number.tests and spelling.tests have the finer points.

import canonical { Conflict, Schema, Spelling }
import ./support/keys { key }

test "numbers that are declared as such are compared by their exact value" {
  source = `[1.50, 15e-1, 1.5000000000000000001, -0, 0.0, "1.50"]`
  expect key(Schema.set(Schema.number()), source) == `["1.50",0,1.5,1.5000000000000000001]`
}

test "a decimal in a string or a key can lose its trailing zeros" {
  prices = Spelling(aliases: [["free", "0.0"]], ignore_trailing_zeros: true)
  expect key(Schema.set(Schema.text(prices)), `["19.90", "19.9", "190", "0.000", 19.90]`)
    == `["19.9","190","free",19.90]`

  offers = Schema.map(prices, Schema.number())
  expect key(offers, `{"2.50": 3, "2.5": 3.0}`) == `{"2.5":3}`
  expect key(offers, `{"2.50": 3, "2.5": 4}`) fails Conflict { first: "2.50", second: "2.5", .. }
}

test "a decimal in a string keeps its sign and its leading zeros, and is never a number" {
  prices = Schema.text(Spelling(aliases: [["free", "0"]], ignore_trailing_zeros: true))
  expect key(Schema.bag(prices), `["0.00","-0.00","00.0",0,"0"]`) == `["-0","00","free","free",0]`
}
