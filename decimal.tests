test without_trailing_zeros {
  "19.90"       => "19.9"
  "100.00"      => "100"
  "-0.0"        => "-0"
  "+007.050"    => "+007.05"
  "0.000000010" => "0.00000001"
  "1.5"         => "1.5"
  "100"         => "100"
  "1.2.10"      => "1.2.10"
  "v1.10"       => "v1.10"
  "1.0e10"      => "1.0e10"
  "1.50 "       => "1.50 "
  "é.0"         => "é.0"
  ".50"         => ".50"
  "-.0"         => "-.0"
  "10."         => "10."
  ""            => ""
}
