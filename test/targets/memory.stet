// Runs the documents that take the most memory for their size. test/heap.sh holds it to the memory
// that README.md gives.

import canonical { Schema }

fn list_of(count: Size, item: Str) -> Text { "[{"{item},".repeat(count - 1)}{item}]" }

fn check_own_key(schema: Schema, source: Str) {
  if canonical.normalize(schema, source).key != source {
    panic("wrong key for {source.first_bytes(100)}")
  }
}

fn main() {
  check_own_key(Schema.exact(), list_of(699_050, "[1,2]"))
  check_own_key(Schema.exact(), list_of(20_971, "[".repeat(99) + "1" + "]".repeat(99)))
  check_own_key(Schema.bag(Schema.number()), list_of(2_097_151, "1"))
}
