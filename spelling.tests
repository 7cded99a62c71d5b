fn in_any_case(text: Str) -> Text { Spelling(ignore_case: true).standard(text) }

test in_any_case {
  ""         => ""
  "MiXed 1"  => "mixed 1"
  "ÉCOLE"    => "école"
  "ΟΔΟΣ"     => "οδοσ"
  "οδος"     => "οδοσ"
  "\u{212a}" => "k"
  "Maße"     => "maße"
  "İı"       => "İı"
}

test "a spelling ignores only what it's asked to" {
  expect Spelling(ignore_case: true).standard("1.10") == "1.10"
  expect Spelling(ignore_trailing_zeros: true).standard("Mb") == "Mb"
}

test "an alias becomes the first spelling of its group" {
  colors = Spelling(aliases: [["gray", "grey", "grey"], [], ["cyan", "aqua"]])
  expect colors.standard(each("gray", "grey")) == "gray"
  expect colors.standard("aqua") == "cyan"
  expect colors.standard("Grey") == "Grey"
  expect colors.standard("dark grey") == "dark grey"
}

test "aliases match in any case, and the first keeps its own" {
  currencies = Spelling(ignore_case: true, aliases: [["USD", "US Dollar"]])
  expect currencies.standard(each("usd", "USD", "us DOLLAR")) == "USD"
  expect currencies.standard("EUR") == "eur"
}

test "groups that share a spelling are refused" {
  expect Spelling(aliases: [["USD", "$"], ["CAD", "$"]]) fails AmbiguousAlias {
    alias: "$",
    first: "USD",
    second: "CAD",
  }

  expect Spelling(aliases: [["a", "b"], ["b", "a"]]) fails AmbiguousAlias { .. }
  expect "{AmbiguousAlias { alias: "$", first: "USD", second: "CAD" }}"
    == `the alias "$" is in the groups of both "USD" and "CAD"`
}

test "groups that only meet once case is ignored are refused" {
  units: List<List<Text>> = [["megabit", "Mb"], ["megabyte", "MB"]]
  expect Spelling(aliases: units) succeeds
  expect Spelling(ignore_case: true, aliases: units) fails AmbiguousAlias { alias: "MB", .. }
}
