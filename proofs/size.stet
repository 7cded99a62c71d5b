// A rewritten size is never negative, and that of a standard form is the size of its own text.

part of size

pub proof fn is_never_negative(schema: Shape, value: Value) {
  about rewritten(schema, value)

  decreases (value.weight(), schema.weight())

  claim rewritten(schema, value) >= 0

  if is_lone(schema, value) { is_never_negative(schema.items(), value) }
  if value is :list(items) {
    prove every item in items { rewritten(schema.items(), item) >= 0 } by {
      is_never_negative(schema.items(), item)
    }
  }

  if value is :object(members) {
    prove every member in members { of_member(schema, member) >= 0 } by {
      is_never_negative(schema.of_member(member.name), member.value)
    }
  }
}

pub proof fn standard_form_keeps_its_size(schema: Shape, value: Value) {
  require is_canonical(schema, value)
  claim rewritten(schema, value) == value.json_text().size

  if schema.is_ignored() { return }
  if value is :list(items) {
    prove every item in items { rewritten(schema.items(), item) == item.json_text().size } by {
      standard_form_keeps_its_size(schema.items(), item)
    }

    values.size_of_a_list(items)
  }

  if value is :object(members) {
    prove every member in members { of_member(schema, member) == member.json_size() } by {
      standard_form_keeps_its_size(schema.of_member(member.name), member.value)
    }

    values.size_of_an_object(members)
  }
}
