// Writes a JSON Pointer (RFC 6901), which names a place in a document.

part proofs/pointer

// Returns the pointer to where `steps` lead. Each is a name or an index, and the innermost is
// first.
pub fn write(steps: [Text]) -> Text {
  claim result == of_steps(steps)

  var path = ""
  for at, step in reverse steps {
    // What's been written and what's left make up the whole pointer.
    invariant path + of_steps(steps[..at]) == of_steps(steps)

    proof replacing_escapes(step)
    path.push('/')
    path.add(step.replace("~", "~0").replace("/", "~1"))
  }

  path
}

pub spec fn of_steps(steps: [Text]) -> [u8] {
  outermost = steps.last() else return []
  to_member(outermost) + of_steps(steps[..steps.size - 1])
}

pub spec fn to_member(name: [u8]) -> [u8] { "/" + name.flat_map(byte => escaped(byte)) }

pub spec fn to_item(index: Int) -> [u8] { "/" + signed_decimal(index) }

spec fn escaped(byte: u8) -> [u8] {
  match byte {
    '~' => "~0".bytes
    '/' => "~1".bytes
    else => [byte]
  }
}
