test without_trailing_zeros {
  "19.90"       => "19.9"
  "100.00"      => "100"
  "-0.0"        => "-0"
  "+007.050"    => "+007.05"
  "0.000000010" => "0.00000001"
  "1.5"         => "1.5"
  "100"         => "100"
  "1.2.10"      => "1.2.10"
  "v1.10"       => "v1.10"
  "1.0e10"      => "1.0e10"
  "1.50 "       => "1.50 "
  "é.0"         => "é.0"
  ".50"         => ".50"
  "-.0"         => "-.0"
  "10."         => "10."
  ""            => ""
}

fn respelled(source: Str) -> Text? { (try by_value(try json.Number.of(source))).source }

test respelled {
  "1.50"                             => "1.5"
  "15E-1"                            => "1.5"
  "100"                              => "100"
  "1e2"                              => "100"
  "-0.00"                            => "0"
  "9007199254740993.0"               => "9007199254740993"
  "0.100000000000000000000000000010" => "0.10000000000000000000000000001"
  "1000000000000000000000"           => "1e+21"
  "0.0000001"                        => "1e-7"
  "10e99999999999999999999"          => "1e+100000000000000000000"
  "0.1e-99999999999999999999"        => "1e-100000000000000000000"
  "0e99999999999999999999"           => "0"
}

test "numbers get one spelling exactly when they're equal, and it has their value" {
  var numbers = List<json.Number>()
  for digits in ["0", "-0.0", "1", "-1", "1.00", "10", "0.10", "1.01", "10.10", "101"] {
    for exponent in ["", "e0", "E1", "e-1", "e+02", "e-6", "e-7", "e20", "e21", "e400"] {
      numbers.push(try json.Number.of(digits + exponent))
    }
  }

  for a in numbers {
    standard = try by_value(a)
    expect standard.compare(a) == 0 and by_value(standard) == standard
    for b in numbers { expect (by_value(b) == standard) == (a.compare(b) == 0) }
  }
}
