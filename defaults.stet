// Reads defaults, which are the values that mean the same as leaving a member out.

part proofs/defaults

import json
import ./document
import ./form
import ./meaning { means_same }
import ./normal { Conflict }
import ./schema { Place, Shape }
import ./size
import ./syntax
import ./value { Value }

// A default can't be used. `source` is its JSON text, and `reason` says what's wrong with it.
// `field` is the declared field that it was tried for, and is none for any other member.
pub data BadDefault { source: Text, field: Text?, reason: Text }

// A default may be at fault for being megabytes long, so a message shows only its start.
const shown_bytes = 200

pub BadDefault is Shown {
  fn text(self) -> Text {
    rest = if @source.size > shown_bytes { "... ({@source.size} bytes)" } else { "" }
    place = if @field is some(name) { " for the field {json.quote(name)}" } else { "" }
    "the default `{@source.first_bytes(shown_bytes)}`{rest}{place} {@reason}"
  }
}

// Returns the standard form of each JSON text in `sources`. `field` is only for the failure.
pub fn standard_forms(place: Place, sources: [Text], field: Str?) -> List<Value> fails BadDefault {
  spec shape = place.shape()

  claim succeeds == all_get_keys(shape, sources)
  claim if fails bad { sources.has(bad.source) and not gets_key(shape, bad.source) }
  claim if succeeds {
    stand_for(shape, result, sources)
      and every default in result { form.is_canonical(shape, default) }
  }

  var defaults = List<Value>()
  for done, source in sources {
    // Each text so far gets a key, and has its standard form at the same index.
    invariant defaults.size == done and every at in 0..done {
      gets_key(shape, sources[at]) and is_standard_form_of(shape, sources[at], defaults[at])
    }

    defaults.push(document.standard_form(place, source) catch problem {
      reason = match problem {
        json.Error(error) => "{error}"
        Conflict(conflict) => "has a conflict: {conflict}"
      }

      fail BadDefault { source, field, reason }
    })
  }

  proof standard_forms_match_alike(shape, sources, defaults)
  defaults
}

// True if `source` would get a key as a document, under the usual limits.
pub spec fn gets_key(shape: Shape, source: [u8]) -> Bool {
  source.size <= 4 << 20 and syntax.is_well_formed(source) and any written: Value {
    syntax.stands_for(source, written)
      and written.is_within(100)
      and form.key_is_within(shape, written, 100)
      and size.rewritten(shape, written) <= 4 << 20
      and not meaning.has_conflict(shape, written)
  }
}

pub spec fn all_get_keys(shape: Shape, sources: [Text]) -> Bool {
  every source in sources { gets_key(shape, source) }
}

// True if `value` means the same as what the JSON text `source` stands for.
pub spec fn matches(shape: Shape, value: Value, source: [u8]) -> Bool {
  any written: Value {
    syntax.stands_for(source, written) and means_same(shape, value, written)
  }
}

// True if the values that mean the same as one of `defaults` are just those that match `sources`.
pub spec fn stand_for(shape: Shape, defaults: [Value], sources: [Text]) -> Bool {
  every value: Value {
    (any default in defaults { means_same(shape, value, default) })
      == any source in sources { matches(shape, value, source) }
  }
}
