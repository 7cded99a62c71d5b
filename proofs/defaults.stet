// A default's standard form is matched by the same values as its text.

part of defaults

spec fn is_standard_form_of(shape: Shape, source: [u8], standard: Value) -> Bool {
  form.is_canonical(shape, standard) and any written: Value {
    syntax.stands_for(source, written) and means_same(shape, written, standard)
  }
}

proof fn standard_form_matches_alike(shape: Shape, source: [u8], standard: Value, value: Value) {
  require is_standard_form_of(shape, source, standard)
  claim means_same(shape, value, standard) == matches(shape, value, source)

  spec text = json.without_bom(source)
  prove every a: Value, b: Value {
    if syntax.stands_for(source, a) and syntax.stands_for(source, b) { a == b }
  } by {
    syntax.is_unambiguous(text, json.top_value_offset(text), a, b)
  }

  prove every written: Value {
    if means_same(shape, written, standard) {
      means_same(shape, value, standard) == means_same(shape, value, written)
    }
  } by {
    meaning.symmetric(shape, written, standard)
    meaning.transitive(shape, value, written, standard)
  }
}

proof fn standard_forms_match_alike(shape: Shape, sources: [Text], defaults: [Value]) {
  require defaults.size == sources.size
  require every at in 0..sources.size { is_standard_form_of(shape, sources[at], defaults[at]) }
  claim every value: Value {
    (any default in defaults { means_same(shape, value, default) })
      == any source in sources { matches(shape, value, source) }
  } by {
    prove every at in 0..sources.size {
      means_same(shape, value, defaults[at]) == matches(shape, value, sources[at])
    } by {
      standard_form_matches_alike(shape, sources[at], defaults[at], value)
    }
  }
}
