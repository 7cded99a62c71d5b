// Lists, bags and sets.

import canonical { Schema, Spelling }
import ./support/keys { key }
import ./support/samples { exact }

test "a list keeps its order, a bag its repeats, and a set neither" {
  source = `["b", 2, "a", "b", null, 10]`
  expect key(Schema.list(exact), source) == `["b",2,"a","b",null,10]`
  expect key(Schema.bag(exact), source) == `["a","b","b",10,2,null]`
  expect key(Schema.set(exact), source) == `["a","b",10,2,null]`
  expect key(Schema.set(exact), "[]") == "[]"
}

test "a declaration covers its own place, and not those inside it" {
  expect key(Schema.set(exact), "[[2,1], [1,2], [2,1]]") == "[[1,2],[2,1]]"
  expect key(Schema.list(Schema.set(exact)), "[[4,3], [2,1]]") == "[[3,4],[1,2]]"
}

type FewNumbers = List<u8> where it.size < 25

test "a set or a bag of any size is sorted by its items' text" (numbers: FewNumbers) {
  for size in 0..25 {
    texts = List.filled_by(size, at => "[{numbers.get(at) else 7}]")
    source = "[{texts.join(",")}]"
    expect key(Schema.bag(exact), source) == "[{texts.sorted().join(",")}]"
    expect key(Schema.set(exact), source) == "[{Set.of(texts).keys().sorted().join(",")}]"
  }
}

test "a set's items are sorted by their text once they're rewritten" {
  expect key(Schema.set(Schema.number()), "[10,2,1.0,-1,1e0,1e21,0.0000001]")
    == "[-1,1,10,1e+21,1e-7,2]"
}

test "a set is sorted by the standard spellings, and drops the repeats that they reveal" {
  colors = Schema.text(Spelling(ignore_case: true, aliases: [["cyan", "aqua"], ["gray", "grey"]]))
  source = `["GREY", "Aqua", "blue", "gray", "Cyan"]`
  expect key(Schema.set(colors), source) == `["blue","cyan","gray"]`
  expect key(Schema.bag(colors), source) == `["blue","cyan","cyan","gray","gray"]`
}

test "a set drops the repeats that only show once its items are normalized" {
  expect key(Schema.set(Schema.set(exact)), "[[2,1], [3], [1,2,1]]") == "[[1,2],[3]]"

  event = Schema.record([("at", Schema.ignored())])
  expect key(Schema.set(event), `[{"id":1,"at":5}, {"at":6,"id":1}, {"id":1}]`) == `[{"id":1}]`
}

test "a folder's children are sorted and lose their repeats" {
  var folders = exact
  for _ in 0..49 { folders = Schema.record([("children", Schema.set(folders))]) }
  expect key(folders, `{"children":[{"name":"f01"},{"name":"f00"},{"data":[1,1]},{"name":"f01"}]}`)
    == `{"children":[{"data":[1,1]},{"name":"f00"},{"name":"f01"}]}`
}
