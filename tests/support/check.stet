// The programs in test/ aren't tests, and so have no `expect`.

pub fn check(is_right: Bool, what: Str) {
  if not is_right { panic("wrong result for {what}") }
}
