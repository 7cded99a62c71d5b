// Takes a JSON text to its standard form, within the limits on depth and size. A default is read in
// the same way as a document.

import json
import ./budget { OverBudget }
import ./form
import ./normal { Conflict }
import ./reading { Depth }
import ./schema { Place }
import ./value { Value }

pub type SizeLimit = Int where 0 <= it <= 1 << 30

pub const usual_depth = 100
pub const usual_size = 4 << 20

pub fn standard_form(
  place: Place,
  source: [u8],
  max_depth: Depth = usual_depth,
  max_size: SizeLimit = usual_size,
) -> Value fails json.Error | Conflict {
  if source.size > max_size {
    fail too_large("its text is over the limit of {max_size} bytes")
  }

  written = reading.parse(source, max_depth)
  standard = normal.normalize(place, written, max_size) catch OverBudget(_) {
    fail too_large("its rewritten size is over the limit of {max_size} bytes")
  }

  // The list around a lone value adds a level, and a key that's too deep couldn't be normalized
  // again.
  proof form.key_is_as_deep(place.shape(), written, standard, max_depth)
  if standard.is_deeper_than(max_depth) {
    fail json.Error {
      path: "",
      reason: "is nested too deeply: its key would be over the limit of {max_depth} levels",
      cause: :too_deep,
    }
  }

  standard
}

pub fn too_large(why: LogLine) -> json.Error {
  json.Error { path: "", reason: "is too large: {why}", cause: :too_large }
}
