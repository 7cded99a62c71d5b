import ./tests/support/keys { key }
import ./tests/support/samples { any_case, exact, in_lists }

test "spacing, escapes and the order of members never matter" {
  result = normalize(exact, `{ "b": {"y": 1, "x": "\u0041"}, "a": [2, 1] }`)
  expect result.key == `{"a":[2,1],"b":{"x":"A","y":1}}`
  expect result.document.json() == result.key
  expect result.document.at("b").at("x").as_text() == "A"
}

test "everything else matters until it's declared not to" {
  (a, b) = each(
    ("[1,2]", "[2,1]"),
    ("[1]", "[1,1]"),
    (`"a"`, `"A"`),
    ("1.5", "1.50"),
    ("1", `"1"`),
    ("null", `"null"`),
    (`{}`, `{"a":null}`),
    (`{}`, "[]"),
    (`["a","b"]`, `["a\",\"b"]`),
  )
  expect key(exact, a) != key(exact, b)
}

test "a repeated name is merged if its values mean the same" {
  expect key(exact, `{"a": {"x": 1, "y": 2}, "b": 0, "a": {"y": 2, "x": 1}}`)
    == `{"a":{"x":1,"y":2},"b":0}`
}

test "a repeated name with another value is a conflict" {
  expect key(exact, `{"a": 1, "b": 0, "a": 1, "a": 2}`) fails Conflict {
    path: "",
    first: "a",
    second: "a",
  }
}

test "a conflict says where it is" {
  expect key(exact, `{"a/b~": [0, {"": {"x": 1, "x": 2}}]}`) fails Conflict {
    path: "/a~1b~0/1/",
    ..,
  }

  expect "{Conflict { path: "/a", first: "X", second: "x" }}"
    == `the keys "X" and "x" at "/a" mean the same, but hold different values`
  expect "{Conflict { path: "", first: "X", second: "x" }}".contains(" at the top level ")
}

test "a document may be 100 levels deep, unless the caller allows more" {
  expect key(exact, in_lists(100)) == in_lists(100)
  expect key(exact, in_lists(101)) fails json.Error { cause: :too_deep, .. }
  expect normalize(exact, in_lists(101), max_depth: 101).key == in_lists(101)
}

test "a list keeps its order, a bag its repeats, and a set neither" {
  source = `["b", 2, "a", "b", null, 10]`
  expect key(Schema.list(exact), source) == `["b",2,"a","b",null,10]`
  expect key(Schema.bag(exact), source) == `["a","b","b",10,2,null]`
  expect key(Schema.set(exact), source) == `["a","b",10,2,null]`
  expect key(Schema.set(exact), "[]") == "[]"
}

test "a declaration covers its own place, and not those inside it" {
  expect key(Schema.set(exact), "[[2,1], [1,2], [2,1]]") == "[[1,2],[2,1]]"
  expect key(Schema.list(Schema.set(exact)), "[[4,3], [2,1]]") == "[[3,4],[1,2]]"
}

test "a set drops the repeats that only show once its items are normalized" {
  expect key(Schema.set(Schema.set(exact)), "[[2,1], [3], [1,2,1]]") == "[[1,2],[3]]"

  event = Schema.record([("at", Schema.ignored())])
  expect key(Schema.set(event), `[{"id":1,"at":5}, {"at":6,"id":1}, {"id":1}]`) == `[{"id":1}]`
}

type FewNumbers = List<u8> where it.size < 25

test "a set or a bag of any size is sorted by its items' text" (numbers: FewNumbers) {
  texts = List.filled_by(each(0..25), at => "[{numbers.get(at) else 7}]")
  source = "[{texts.join(",")}]"
  expect key(Schema.bag(exact), source) == "[{texts.sorted().join(",")}]"
  expect key(Schema.set(exact), source) == "[{Set.of(texts).keys().sorted().join(",")}]"
}

test "a folder's children are sorted and lose their repeats" {
  var folders = exact
  for _ in 0..49 { folders = Schema.record([("children", Schema.set(folders))]) }
  expect key(folders, `{"children":[{"name":"f01"},{"name":"f00"},{"data":[1,1]},{"name":"f01"}]}`)
    == `{"children":[{"data":[1,1]},{"name":"f00"},{"name":"f01"}]}`
}

test "a field that isn't declared matters, unless the record says otherwise" {
  fields = [("tags"[..], Schema.set(exact))]
  source = `{"tags": [2,1], "steps": [2,1]}`
  expect key(Schema.record(fields), source) == `{"steps":[2,1],"tags":[1,2]}`
  expect key(Schema.record(fields, others: Schema.ignored()), source) == `{"tags":[1,2]}`
}

test "a record's names are exact, unless it says otherwise" {
  schema = Schema.record([("id", Schema.ignored()), ("1.5", Schema.ignored())])
  expect key(schema, `{"id": 1, "ID": 2, "1.5": 3, "1.50": 4}`) == `{"1.50":4,"ID":2}`
}

test "nothing in an ignored field can conflict" {
  schema = Schema.record([("trace", Schema.ignored())])
  expect key(schema, `{"trace": 1, "trace": {"a": 1, "a": 2}}`) == `{}`
}

test "an ignored value that isn't a member becomes null" {
  expect key(Schema.ignored(), `{"a": 1}`) == "null"
  expect key(Schema.list(Schema.ignored()), "[1, [2]]") == "[null,null]"
}

test "a value of another kind than its schema's is compared exactly" {
  source = each("null", `"b"`, `{"a":[2,1]}`)
  expect key(Schema.set(Schema.set(exact)), source) == source
  expect key(Schema.record([("a", Schema.ignored())]), `[{"a":1}]`) == `[{"a":1}]`
}

test "a conflict in a set is reported where the item was written" {
  expect key(Schema.set(exact), `[9, 9, {"a": 1, "a": 2}]`) fails Conflict { path: "/2", .. }
}

test "a record can't declare a field twice" {
  expect Schema.record([("a", exact), ("a", Schema.ignored())]) fails RepeatedField { name: "a" }

  expect "{RepeatedField { name: "a" }}" == `the field "a" is declared twice`
}

test "a set is sorted by the standard spellings, and drops the repeats that they reveal" {
  colors = Schema.text(Spelling(ignore_case: true, aliases: [["cyan", "aqua"], ["gray", "grey"]]))
  source = `["GREY", "Aqua", "blue", "gray", "Cyan"]`
  expect key(Schema.set(colors), source) == `["blue","cyan","gray"]`
  expect key(Schema.bag(colors), source) == `["blue","cyan","cyan","gray","gray"]`
}

test "a map's keys and its values each have their own spelling" {
  source = `{"B": "X", "a": "Y"}`
  expect key(Schema.map(any_case, exact), source) == `{"a":"Y","b":"X"}`
  expect key(Schema.map(Spelling.exact(), Schema.text(any_case)), source) == `{"B":"x","a":"y"}`
}

test "a map whose values are ignored still tells its keys apart" {
  guests = Schema.map(any_case, Schema.ignored())
  expect key(guests, `{"alice": 1}`) != key(guests, `{"bob": 1}`)
  expect key(guests, `{"alice": 1}`) != key(guests, `{}`)
  expect key(guests, `{"Bob": 1, "alice": {"x": 1, "x": 2}, "bob": 2}`)
    == `{"alice":null,"bob":null}`
}

test "keys that become identical are merged only if their values mean the same" {
  stock = Schema.map(Spelling(ignore_case: true, aliases: [["gray", "grey"]]), Schema.set(exact))
  expect key(stock, `{"Grey": [1, 2], "red": [], "gray": [2, 1, 2]}`) == `{"gray":[1,2],"red":[]}`
  expect key(stock, `{"Grey": [1, 2], "red": [], "gray": [1]}`) fails Conflict {
    path: "",
    first: "Grey",
    second: "gray",
  }
}

test "a conflict's path has the names as they were written" {
  schema = Schema.map(any_case, Schema.map(any_case, exact))
  expect key(schema, `{"Outer": {"X": 1, "x": 2}}`) fails Conflict {
    path: "/Outer",
    first: "X",
    second: "x",
  }
}

test "a record finds its fields under any of their spellings" {
  headers = Schema.record(
    [("Date", Schema.ignored()), ("Referer", Schema.text(any_case))],
    names: Spelling(ignore_case: true, aliases: [["referrer", "referer"]]),
  )
  expect key(headers, `{"DATE": 1, "date": 2, "REFERRER": "A", "Host": "B"}`)
    == `{"host":"B","referrer":"a"}`
}

test "a record can't declare two fields whose names mean the same" {
  expect Schema.record(
    [("id", exact), ("ID", Schema.ignored())],
    names: any_case,
  ) fails RepeatedField { name: "ID" }
}

test "numbers that are declared as such are compared by their exact value" {
  source = `[1.50, 15e-1, 1.5000000000000000001, -0, 0.0, "1.50"]`
  expect key(Schema.set(Schema.number()), source) == `["1.50",0,1.5,1.5000000000000000001]`
}

test "a decimal in a string or a key can lose its trailing zeros" {
  prices = Spelling(aliases: [["free", "0.0"]], ignore_trailing_zeros: true)
  expect key(Schema.set(Schema.text(prices)), `["19.90", "19.9", "190", "0.000", 19.90]`)
    == `["19.9","190","free",19.90]`

  offers = Schema.map(prices, Schema.number())
  expect key(offers, `{"2.50": 3, "2.5": 3.0}`) == `{"2.5":3}`
  expect key(offers, `{"2.50": 3, "2.5": 4}`) fails Conflict { first: "2.50", second: "2.5", .. }
}

test "a byte-order mark is skipped" { expect key(exact, "\u{feff}[1]") == "[1]" }

test "a conflict inside a value is reported before its object's own" {
  expect key(exact, `{"a": 1, "a": 2, "b": {"x": 1, "x": 2}}`) fails Conflict { path: "/b", .. }
}

test "an ignored field still has to be readable" {
  schema = Schema.record([("note", Schema.ignored())])
  expect key(schema, `{"note": "\ud83d"}`) fails json.Error { cause: :invalid, .. }
  expect key(schema, "\{\"note\": {in_lists(100)}}") fails json.Error { cause: :too_deep, .. }
}

test "only the original text shows half a surrogate pair, as README.md warns" {
  half = `"\ud83d"`
  expect key(exact, half) fails json.Error { cause: :invalid, .. }
  expect key(exact, json.parse(half).tree().json()) == key(exact, `"\ufffd"`)

  schema = Schema.record([("note", Schema.ignored())])
  expect key(schema, `{"id":1,"note":"hi \ud83d"}`) fails json.Error { cause: :invalid, .. }
}

// Returns the document's key, or the message that it's refused with for being too large.
fn key_within_size(schema: Schema, source: Str, max_size: SizeLimit) -> Text {
  normalize(schema, source, max_size: max_size).key catch json.Error(error) {
    expect error.cause is :too_large
    "{error}"
  }
}

fn text_is_over(limit: Int) -> Text { "is too large: its text is over the limit of {limit} bytes" }

test "the text may be as large as the limit, and all of it counts" {
  expect key_within_size(exact, "[1,2,3]", 7) == "[1,2,3]"
  expect key_within_size(exact, "[1, 2,3]", 7)
    == "is too large: its text is over the limit of 7 bytes"
  expect key_within_size(exact, `"é"`, 3) == text_is_over(3)
  expect key_within_size(exact, "\u{feff}1", 3) == text_is_over(3)
  expect key_within_size(exact, "\u{feff}1", 4) == "1"
  expect key_within_size(exact, "1", 0) == text_is_over(0)
}

test "the limit is 4 MiB, unless the caller gives another" {
  largest = json.quote("a".repeat(4_194_302))
  expect key(exact, largest) == largest

  larger = json.quote("a".repeat(4_194_303))
  expect key(exact, larger) fails json.Error { cause: :too_large, .. }
  expect key_within_size(exact, larger, 4_194_304) == text_is_over(4_194_304)
  expect normalize(exact, larger, 100, 4_194_305).key == larger
}

fn rewritten_is_over(limit: Int) -> Text {
  "is too large: its rewritten size is over the limit of {limit} bytes"
}

test "a number counts as it's rewritten" {
  numbers = Schema.list(Schema.number())
  expect key_within_size(numbers, "[1e20]", 23) == "[100000000000000000000]"
  expect key_within_size(numbers, "[100000000000000000000]", 23) == "[100000000000000000000]"
  expect key_within_size(numbers, "[1e20]", 22)
    == "is too large: its rewritten size is over the limit of 22 bytes"
}

const countries = Spelling(aliases: [["United States", "US"]])

test "a set's repeats count, though they're dropped" {
  schema = Schema.set(Schema.text(countries))
  expect key_within_size(schema, `["US","US"]`, 33) == `["United States"]`
  expect key_within_size(schema, `["US","US"]`, 32) == rewritten_is_over(32)
}

test "so do an object's" {
  schema = Schema.map(countries, exact)
  expect key_within_size(schema, `{"US":1,"US":1}`, 37) == `{"United States":1}`
  expect key_within_size(schema, `{"US":1,"US":1}`, 36) == rewritten_is_over(36)
}

test "a record's ignored field counts only as text" {
  schema = Schema.record([("note", Schema.ignored()), ("c", Schema.text(countries))])
  expect key_within_size(schema, `{"note":"US","c":"US"}`, 22) == `{"c":"United States"}`
  expect key_within_size(schema, `{"note":"US","c":"US"}`, 21) == text_is_over(21)
  expect key_within_size(schema, `{"c":"United States"}`, 21) == `{"c":"United States"}`
}

test "any other ignored value counts as null" {
  expect key_within_size(Schema.list(Schema.ignored()), "[1,2]", 11) == "[null,null]"
  expect key_within_size(Schema.list(Schema.ignored()), "[1,2]", 10) == rewritten_is_over(10)
}

test "a letter counts as it's folded, which can be longer" {
  expect key_within_size(Schema.text(any_case), `"Ⱥ"`, 5) == `"ⱥ"`
  expect key_within_size(Schema.text(any_case), `"Ⱥ"`, 4) == rewritten_is_over(4)
}

test "an alias counts with its escapes" {
  spelled = "a{Char(u8(each(0..256)))}"
  schema = Schema.text(Spelling(aliases: [[spelled, ""]]))
  quoted = json.quote(spelled)
  expect key_within_size(schema, `""`, quoted.size) == quoted
  expect key_within_size(schema, `""`, quoted.size - 1) == rewritten_is_over(quoted.size - 1)
}

test "a set's items are sorted by their text once they're rewritten" {
  expect key(Schema.set(Schema.number()), "[10,2,1.0,-1,1e0,1e21,0.0000001]")
    == "[-1,1,10,1e+21,1e-7,2]"
}

test "members are sorted by name, and items by their JSON text, which has the closing quote" {
  expect key(exact, `{"a!":1,"a":2}`) == `{"a":2,"a!":1}`
  expect key(Schema.set(exact), `["a","a!"]`) == `["a!","a"]`
}

// In UTF-16, which JavaScript sorts by, U+1F600 comes before U+FF5E.
test "names are sorted by code point" {
  expect key(exact, `{"😀":1,"～":2,"a":3,"Z":4,"":5}`) == `{"":5,"Z":4,"a":3,"～":2,"😀":1}`
}

test "a field's name is written folded, unless a group of aliases spells it" {
  fields = [("userId"[..], Schema.number())]
  expect key(Schema.record(fields, names: any_case), `{"USERID":1.0}`) == `{"userid":1}`

  names = Spelling(ignore_case: true, aliases: [["userId"]])
  expect key(Schema.record(fields, names: names), `{"USERID":1.0}`) == `{"userId":1}`
}

test "a decimal in a string keeps its sign and its leading zeros, and is never a number" {
  prices = Schema.text(Spelling(aliases: [["free", "0"]], ignore_trailing_zeros: true))
  expect key(Schema.bag(prices), `["0.00","-0.00","00.0",0,"0"]`) == `["-0","00","free","free",0]`
}
