// Times documents that have sets or bags inside one another, and the building of large schemas. It
// uses processor time, and mostly compares one case with another, so that the machine's speed and
// load don't decide the result.

import canonical { Schema, Spelling }
import unix { Process }
import /tests/support/samples { list_of, search_filter }

type Kind = set | bag

fn folders(kind: Kind, levels: Size) -> Schema {
  var schema = Schema.exact()
  for _ in 0..levels {
    children = match kind {
      :set => Schema.set(schema)
      :bag => Schema.bag(schema)
    }

    schema = Schema.record([("children", children)])
  }

  schema
}

// Each level has `small` small items, and the next level comes after `place` of them.
data Tree { levels: Size, small: Size, place: Size, ones: Size }

fn Tree.json(self) -> Text {
  names = List.filled_by(@small, at => "\{\"name\":\"f{at.zero_pad(2)}\"}")
  before = `{"children":[` + names[..@place].map(name => "{name},").join("")
  after = names[@place..].map(name => ",{name}").join("") + "]}"
  bottom = "\{\"data\":{list_of(@ones, "1")}}"
  before.repeat(@levels) + bottom + after.repeat(@levels)
}

fn processor_time() -> Duration {
  :ok(user, system, _) = Process.resource_usage() else panic("the processor time can't be read")
  1us * (user + system)
}

fn time_of(schema: Schema, source: Str, key: Str) -> Duration {
  start = processor_time()
  result = canonical.normalize(schema, source)
  time = processor_time() - start
  if result.key != key { panic("wrong key for {source.first_bytes(100)}") }
  time
}

// The key has each level's large item first.
fn Tree.time(self, kind: Kind) -> Duration {
  time_of(folders(kind, @levels), @json(), Tree { ..self, place: 0 }.json())
}

fn fewer_items_take_no_longer(kind: Kind) {
  wide = Tree { levels: 49, small: 20, place: 20, ones: 2_000_000 }
  narrow = Tree { ..wide, small: 19, place: 19 }
  if narrow.json().size != 4_014_710 { panic("this isn't the document that was reported") }
  (time, usual) = (narrow.time(kind), wide.time(kind))
  if time > usual * 2 {
    panic("a {kind} with 19 small items took {time}, and with 20 took {usual}")
  }
}

// The quickest of three calls, since anything else that runs can only add time.
fn least_time<E>(time: fn() -> Duration fails E) -> Duration fails E {
  min(time(), min(time(), time()))
}

// Sorting has to write the large item out once at each level, as it does to put it beside one small
// item. Neither more small items nor their order should add to that.
fn every_width_takes_as_long(kind: Kind) {
  pair = Tree { levels: 20, small: 1, place: 1, ones: 100_000 }
  usual = least_time(() => pair.time(kind))
  for small in List.filled_by(25, count => count) + [50, 99] {
    for place in [0, small / 2, small] {
      tree = Tree { ..pair, small, place }
      if tree.time(kind) > usual * 2 and least_time(() => tree.time(kind)) > usual * 2 {
        panic("a {kind} in {tree} took over twice the {usual} that it takes with one small item")
      }
    }
  }
}

// This is the rule that README.md gives for choosing limits.
fn each_level_adds_no_more_than_a_pass(kind: Kind) {
  for levels in [1, 7, 49] {
    tree = Tree { levels, small: 19, place: 19, ones: 200_000 }
    unsorted = least_time(() => time_of(Schema.exact(), tree.json(), tree.json()))
    if least_time(() => tree.time(kind)) > unsorted * (2 + levels) {
      panic("a {kind} in {tree} added over {unsorted} for each level")
    }
  }
}

fn time_to_build<E>(build: fn() -> Schema fails E) -> Duration fails E {
  start = processor_time()
  _ = build()
  processor_time() - start
}

// No two of these fields can share a part, and none should have to be compared with all the rest.
fn wide_record(width: Size) -> Schema {
  names = List.filled_by(width, at => "field{at}")
  Schema.record(names.map(name => {
    (name[..], Schema.record([(name, Schema.text(Spelling(aliases: [[name]])))]))
  }))
}

fn schemas_are_built_quickly() {
  for defaults in [none, some(List<Text>()), some(["null"])] {
    if time_to_build(() => search_filter(40, defaults)) > 1s { panic("a filter was slow to build") }
  }

  narrow = least_time(() => time_to_build(() => wide_record(4_000)))
  if least_time(() => time_to_build(() => wide_record(40_000))) > narrow * 30 {
    panic("ten times the fields took over 30 times the {narrow} of 4,000")
  }
}

fn main() {
  schemas_are_built_quickly()
  for kind in Kind.all {
    every_width_takes_as_long(kind)
    each_level_adds_no_more_than_a_pass(kind)
    fewer_items_take_no_longer(kind)
  }
}
