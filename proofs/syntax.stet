// A text stands for only one value.

part of syntax

pub proof fn is_unambiguous(text: [u8], at: Int, a: Value, b: Value) {
  decreases a.weight()
  require is_written_at(text, at, a), is_written_at(text, at, b)
  claim a == b

  if a is :list(xs) and b is :list(ys) {
    prove every index in 0..xs.size { xs[index] == ys[index] } by {
      is_unambiguous(text, entry_at(text, at, index), xs[index], ys[index])
    }
  }

  if a is :object(xs) and b is :object(ys) {
    prove every index in 0..xs.size { xs[index] == ys[index] } by {
      value_at = json.value_offset_of(text, entry_at(text, at, index))
      is_unambiguous(text, value_at, xs[index].value, ys[index].value)
    }
  }
}
