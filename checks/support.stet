// What the tests, the checks and the benchmarks share.

// The least capacity whose buckets hold six tags each. README.md gives this number, so it's written
// out here, and a test compares it with what the package does.
pub const large_capacity = 707_788

// For programs, which have no `expect`.
pub fn check(is_right: Bool, what: Str) {
  if not is_right { panic("wrong: {what}") }
}
