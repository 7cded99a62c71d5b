// Times documents that have sets or bags inside one another. Each is compared with another of its
// size, by processor time, so neither the machine's speed nor its load decides the result.

import canonical { Schema, Spelling }
import unix { Process }

type Kind = set | bag

fn folders(kind: Kind, levels: Size) -> Schema {
  var schema = Schema.exact()
  for _ in 0..levels {
    children = match kind {
      :set => Schema.set(schema)
      :bag => Schema.bag(schema)
    }

    schema = Schema.record([("children", children)])
  }

  schema
}

// Each level has `small` small items, and the next level comes after `place` of them.
data Tree { levels: Size, small: Size, place: Size, ones: Size }

fn Tree.json(self) -> Text {
  names = List.filled_by(@small, at => "\{\"name\":\"f{at.zero_pad(2)}\"}")
  before = `{"children":[` + names[..@place].map(name => "{name},").join("")
  after = names[@place..].map(name => ",{name}").join("") + "]}"
  bottom = "\{\"data\":[{"1,".repeat(@ones - 1)}1]}"
  before.repeat(@levels) + bottom + after.repeat(@levels)
}

fn processor_time() -> Duration {
  :ok(user, system, _) = Process.resource_usage() else panic("the processor time can't be read")
  1us * (user + system)
}

fn time_of(schema: Schema, source: Str, key: Str) -> Duration {
  start = processor_time()
  result = canonical.normalize(schema, source)
  time = processor_time() - start
  if result.key != key { panic("wrong key for {source.first_bytes(100)}") }
  time
}

// The key has each level's large item first.
fn Tree.time(self, kind: Kind) -> Duration {
  time_of(folders(kind, @levels), @json(), Tree { ..self, place: 0 }.json())
}

fn fewer_items_take_no_longer(kind: Kind) {
  wide = Tree { levels: 49, small: 20, place: 20, ones: 2_000_000 }
  narrow = Tree { ..wide, small: 19, place: 19 }
  if narrow.json().size != 4_014_710 { panic("this isn't the document that was reported") }
  (time, usual) = (narrow.time(kind), wide.time(kind))
  if time > usual * 2 {
    panic("a {kind} with 19 small items took {time}, and with 20 took {usual}")
  }
}

fn main() {
  for kind in Kind.all { fewer_items_take_no_longer(kind) }
}
