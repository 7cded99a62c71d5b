// A default's standard form is matched by the same values as its text.

part of defaults

spec fn is_standard_form_of(schema: Shape, source: [u8], standard: Value) -> Bool {
  form.is_canonical(schema, standard) and any written: Value {
    syntax.stands_for(source, written) and means_same(schema, written, standard)
  }
}

proof fn standard_form_matches_alike(schema: Shape, source: [u8], standard: Value, value: Value) {
  require is_standard_form_of(schema, source, standard)
  claim means_same(schema, value, standard) == matches(schema, value, source)

  spec text = json.without_bom(source)
  prove every a: Value, b: Value {
    if syntax.stands_for(source, a) and syntax.stands_for(source, b) { a == b }
  } by {
    syntax.is_unambiguous(text, json.top_value_offset(text), a, b)
  }

  prove every written: Value {
    if means_same(schema, written, standard) {
      means_same(schema, value, standard) == means_same(schema, value, written)
    }
  } by {
    meaning.symmetric(schema, written, standard)
    meaning.transitive(schema, value, written, standard)
  }
}

proof fn standard_forms_match_alike(schema: Shape, sources: [Text], defaults: [Value]) {
  require defaults.size == sources.size
  require every at in 0..sources.size { is_standard_form_of(schema, sources[at], defaults[at]) }
  claim every value: Value {
    (any default in defaults { means_same(schema, value, default) })
      == any source in sources { matches(schema, value, source) }
  } by {
    prove every at in 0..sources.size {
      means_same(schema, value, defaults[at]) == matches(schema, value, sources[at])
    } by {
      standard_form_matches_alike(schema, sources[at], defaults[at], value)
    }
  }
}
