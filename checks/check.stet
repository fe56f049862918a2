// Does for the checks and the benchmarks what `expect` does for a test.

pub fn check(is_right: Bool, what: Str) {
  if not is_right { panic("wrong: {what}") }
}
