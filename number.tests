fn respelled(source: Str) -> Text? { by_value(try json.Number.of(source)).source }

test respelled {
  "1.50"                             => "1.5"
  "15E-1"                            => "1.5"
  "100"                              => "100"
  "1e2"                              => "100"
  "-0.00"                            => "0"
  "9007199254740993.0"               => "9007199254740993"
  "0.100000000000000000000000000010" => "0.10000000000000000000000000001"
  "1000000000000000000000"           => "1e+21"
  "0.0000001"                        => "1e-7"
  "10e99999999999999999999"          => "1e+100000000000000000000"
  "0.1e-99999999999999999999"        => "1e-100000000000000000000"
  "0e99999999999999999999"           => "0"
}

test "numbers get one spelling exactly when they're equal, and it has their value" {
  var numbers = List<json.Number>()
  for digits in ["0", "-0.0", "1", "-1", "1.00", "10", "0.10", "1.01", "10.10", "101"] {
    for exponent in ["", "e0", "E1", "e-1", "e+02", "e-6", "e-7", "e20", "e21", "e400"] {
      numbers.push(try json.Number.of(digits + exponent))
    }
  }

  for a in numbers {
    standard = by_value(a)
    expect standard.compare(a) == 0 and by_value(standard) == standard
    for b in numbers { expect (by_value(b) == standard) == (a.compare(b) == 0) }
  }
}

type Digit = zero | also_zero | one | five | nine

// Runs of zeros and nines are what move a point or carry a digit, so most digits are those.
data Run { digit: Digit, count: u8 }

fn digits_of(runs: [Run]) -> Text {
  runs.first_items(4)
    .map(run => "00159"[Int(run.digit)..Int(run.digit) + 1].repeat(1 + run.count % 24))
    .join("")
}

// Keys that callers have saved were spelled by std's json.normalize, so this must never change.
test "any number is spelled as std spells it" (
  whole: List<Run>,
  fraction: List<Run>,
  exponent: List<Run>,
) {
  unpadded = digits_of(whole).trim_start_chars("0")
  var source = each("", "-") + if unpadded.is_empty() { "0" } else { unpadded }
  if not fraction.is_empty() { source.add(".{digits_of(fraction)}") }
  if not exponent.is_empty() { source.add(each("e", "E+", "e-") + digits_of(exponent)) }
  expect respelled(source) == json.normalize(source)
}

test "so is one whose exponent is at the edge of a layout or of an Int" {
  digits = each("1", "-12.5", "0.001", "1000", "0.0")
  sign = each("", "+", "-")
  size = each(
    "0",
    "005",
    "6",
    "7",
    "20",
    "21",
    "4611686018427387904",
    "4611686018427387905",
    "9223372036854775807",
    "9223372036854775808",
    "0099999999999999999999",
    "100000000000000000000",
  )
  source = "{digits}e{sign}{size}"
  expect respelled(source) == json.normalize(source)
}
