// Defaults are the values that mean the same as leaving a member out.

part proofs/defaults

import fnv
import json
import ./document
import ./form
import ./meaning { means_same }
import ./normal { Conflict }
import ./schema as schemas { Place, Schema, Shape }
import ./size
import ./syntax
import ./value { Value }

// What an object declares of a member. The defaults are kept in their standard forms.
pub type MemberRule { pub readonly shape: ProofOnly<Shape>, pub readonly defaults: List<Value> }
  claim every default in @defaults { form.is_canonical(@shape, default) }

// A default can't be used. `source` is its JSON text, and `reason` says what's wrong with it.
// `field` is the declared field that it was tried for, and is none for any other member.
pub data BadDefault { source: Text, field: Text?, reason: Text }

// A default may be at fault for being megabytes long, so a message shows only its start.
const shown_bytes = 200

pub BadDefault is Shown {
  fn text(self) -> Text {
    rest = if @source.size > shown_bytes { "... ({@source.size} bytes)" } else { "" }
    place = if @field is some(name) { " for the field {json.quote(name)}" } else { "" }
    "the default `{@source.first_bytes(shown_bytes)}`{rest}{place} {@reason}"
  }
}

pub fn MemberRule.exact() -> MemberRule { MemberRule { shape: proof_only(:exact), defaults: [] } }

pub fn MemberRule.without_defaults(schema: Schema) -> MemberRule {
  MemberRule { shape: proof_only(schema.shape()), defaults: [] }
}

// `sources` has the JSON text of each default. `field` is only for the failure.
pub fn MemberRule.new(place: Place, sources: [Text], field: Str? = none) -> MemberRule
    fails BadDefault {
  spec shape = place.shape()

  claim succeeds == all_get_keys(shape, sources)
  claim if fails bad { sources.has(bad.source) and not gets_key(shape, bad.source) }

  claim if succeeds { result.declares(shape, sources) }

  var defaults = List<Value>()
  for done, source in sources {
    // Each text so far gets a key, and has its standard form at the same index.
    invariant defaults.size == done and every at in 0..done {
      gets_key(shape, sources[at]) and is_standard_form_of(shape, sources[at], defaults[at])
    }

    defaults.push(document.standard_form(place, source) catch problem {
      reason = match problem {
        json.Error(error) => "{error}"
        Conflict(conflict) => "has a conflict: {conflict}"
      }

      fail BadDefault { source, field, reason }
    })
  }

  proof standard_forms_match_alike(shape, sources, defaults)
  MemberRule { shape: proof_only(shape), defaults }
}

// `standard` is in its standard form, so it means the same as a default only if it's equal to one.
// Nothing is copied, since a default can be far larger than the limit on a document.
pub fn MemberRule.is_default(self, standard: Value) -> Bool {
  // As a `proved require`, this condition would make each user's release prove all of normal.stet.
  claim if form.is_canonical(@shape, standard) {
    result == any default in @defaults { means_same(@shape, standard, default) }
  }

  prove every default in @defaults {
    if form.is_canonical(@shape, standard) {
      means_same(@shape, standard, default) == (standard == default)
    }
  } by {
    form.is_unique(@shape, standard, default)
  }

  // `==` is safe here without `Value.equals`. It goes no deeper than the shallower value, and a
  // default has at most 100 levels, counting its lone values' lists.
  @defaults.has(standard)
}

// Adds the defaults to the hash `earlier`.
pub fn MemberRule.hash(self, earlier: u64) -> u64 {
  var hash = earlier
  for default in @defaults { hash = fnv.hash_64(default.json(), hash) }
  hash
}

// True if `source` would get a key as a document, under the usual limits.
pub spec fn gets_key(shape: Shape, source: [u8]) -> Bool {
  source.size <= 4 << 20 and syntax.is_well_formed(source) and any written: Value {
    syntax.stands_for(source, written)
      and written.is_within(100)
      and form.key_is_within(shape, written, 100)
      and size.rewritten(shape, written) <= 4 << 20
      and not meaning.has_conflict(shape, written)
  }
}

pub spec fn all_get_keys(shape: Shape, sources: [Text]) -> Bool {
  every source in sources { gets_key(shape, source) }
}

// True if `value` means the same as what the JSON text `source` stands for.
pub spec fn matches(shape: Shape, value: Value, source: [u8]) -> Bool {
  any written: Value {
    syntax.stands_for(source, written) and means_same(shape, value, written)
  }
}

// True if the rule has this shape, and its defaults are just the values that match `sources`.
pub spec fn MemberRule.declares(self, shape: Shape, sources: [Text]) -> Bool {
  identical(@shape, shape) and every value: Value {
    (any default in @defaults { means_same(shape, value, default) })
      == any source in sources { matches(shape, value, source) }
  }
}
