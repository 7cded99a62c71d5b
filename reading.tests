fn rewritten(source: Str) -> Text { parse(source, 100).json() }

test rewritten {
  ` [ null , true , false ] `      => "[null,true,false]"
  `[[], {}, ""]`                   => `[[],{},""]`
  `{"b": 1.50, "a": -0, "b": 1E5}` => `{"b":1.50,"a":-0,"b":1E5}`
  `"\u00e9\/\ud83d\ude00"`         => `"é/😀"`
  `{"\"\n\u0000": "\\"}`           => `{"\"\n\u0000":"\\"}`
  "9007199254740993"               => "9007199254740993"
}

test "any JSON is read and written as std does it" (sample: json.Sample) {
  tree = sample.tree()
  value = parse(tree.json(), 100)
  expect value.json() == tree.json()
  expect value.tree() == tree
}

test "text that isn't JSON is refused" {
  expect parse(each("", "[1,", "01", "1 2", `{"a"}`, "NaN"), 100) fails json.Error {
    cause: :not_json,
    ..,
  }

  expect parse([0x22, 0xff, 0x22], 100) fails json.Error { cause: :not_json, .. }
}

test "half a surrogate pair is refused, in a string or a name" {
  expect parse(each(`"\ud83d"`, `["\ude00"]`, `{"\ud83d": 1}`), 100) fails json.Error {
    cause: :invalid,
    ..,
  }

  expect rewritten(`"\\ud83d"`) == `"\\ud83d"`
}

test "nesting is read up to the limit and no further" {
  expect parse(`[{"a": [1]}]`, 3) succeeds
  expect parse(`[{"a": [[]]}]`, 3) fails json.Error { cause: :too_deep, .. }
}

test "a list or an object past the limit is refused, even if it's empty" {
  source = each("[]", `{}`, "[1]", `{"a":1}`)
  expect parse(source, 0) fails json.Error { cause: :too_deep, .. }
  expect parse("[0,{source}]", 1) fails json.Error { cause: :too_deep, .. }
  expect parse("\{\"a\":{source}}", 1) fails json.Error { cause: :too_deep, .. }
  expect parse("\{\"a\":{source}}", 2) succeeds
}

test "the refusal names the limit" {
  expect parse("1", 0) succeeds
  problem = {
    _ = parse("[[[]]]", 2)
    ""
  } catch error {
    "{error}"
  }

  expect problem == "is nested too deeply: the limit is 2 levels"
}

// Returns the JSON that was read, or the message that it was refused with.
fn outcome(read: fn() -> Text fails json.Error) -> Text {
  read() catch error { "{error.cause}: {error}" }
}

// No proof says which error a text is refused with.
test "damaged or deep text is read or refused just as std's parser does it" (
  sample: json.Sample,
  place: u16,
  depth: u8,
) {
  var source = json.pretty("[{sample.tree().json()}]").into_bytes()
  at = place % source.size
  match each(0..5) {
    0 => {}
    1 => _ = source.remove(at)
    2 => source.insert(at, each('[', '}', ',', '"', '0', 0xff))
    3 => source = concat([`["\ud83d",`, source[1..]])
    else => source.truncate(at)
  }

  max_depth = depth % 5
  options = json.Options { max_depth, allow_duplicates: true }
  if json.has_lone_surrogate(source) {
    expect parse(source, max_depth) fails json.Error { .. }
  } else {
    expect outcome(() => parse(source, max_depth).json())
      == outcome(() => json.parse_with(source, options).root().json())
  }
}
