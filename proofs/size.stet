// A rewritten size is never negative, and that of a standard form is the size of its own text.

part of size

pub proof fn is_never_negative(shape: Shape, value: Value) {
  about rewritten(shape, value)

  decreases (value.weight(), shape.weight())

  claim rewritten(shape, value) >= 0

  if is_lone(shape, value) { is_never_negative(shape.items(), value) }
  if value is :list(items) {
    prove every item in items { rewritten(shape.items(), item) >= 0 } by {
      is_never_negative(shape.items(), item)
    }
  }

  if value is :object(members) {
    prove every member in members { of_member(shape, member) >= 0 } by {
      is_never_negative(shape.of_member(member.name), member.value)
    }
  }
}

pub proof fn standard_form_keeps_its_size(shape: Shape, value: Value) {
  require is_canonical(shape, value)
  claim rewritten(shape, value) == value.json_text().size

  if shape.is_ignored() { return }
  if value is :list(items) {
    prove every item in items { rewritten(shape.items(), item) == item.json_text().size } by {
      standard_form_keeps_its_size(shape.items(), item)
    }

    values.size_of_a_list(items)
  }

  if value is :object(members) {
    prove every member in members { of_member(shape, member) == member.json_size() } by {
      standard_form_keeps_its_size(shape.of_member(member.name), member.value)
    }

    values.size_of_an_object(members)
  }
}
