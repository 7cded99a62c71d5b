// Two calls of `replace` escape each byte of a name once, and an index has nothing to escape.

part of pointer

spec fn swapped(text: [u8], byte: u8, by: [u8]) -> [u8] {
  text.flat_map(each => if each == byte { by } else { [each] })
}

proof fn absent_byte_is_not_swapped(text: [u8], byte: u8, by: [u8]) {
  decreases text.size
  require not text.has(byte)
  claim swapped(text, byte, by) == text

  if text.size > 0 { absent_byte_is_not_swapped(text[..text.size - 1], byte, by) }
}

proof fn replacing_swaps(text: [u8], byte: u8, by: [u8]) {
  decreases text.size
  claim text.replace([byte], by) == swapped(text, byte, by)

  if text.find_bytes([byte]) is some(at) {
    absent_byte_is_not_swapped(text[..at], byte, by)
    replacing_swaps(text[at + 1..], byte, by)
    prove text == text[..at] + [byte] + text[at + 1..]
  }
}

proof fn swapping_escapes(name: [u8]) {
  decreases name.size
  claim swapped(swapped(name, '~', "~0"), '/', "~1") == name.flat_map(byte => escaped(byte))

  if name.size > 0 { swapping_escapes(name[..name.size - 1]) }
}

proof fn replacing_escapes(name: [u8]) {
  claim "/" + name.replace("~", "~0").replace("/", "~1") == to_member(name)

  replacing_swaps(name, '~', "~0")

  // The first call adds no "/" for this to find.
  replacing_swaps(name.replace("~", "~0"), '/', "~1")
  swapping_escapes(name)
}

pub proof fn index_needs_no_escape(index: Int) {
  claim to_member(signed_decimal(index)) == to_item(index)
}
