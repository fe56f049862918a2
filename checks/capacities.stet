// The capacities that the tests and the checks share.

// The least capacity whose buckets hold six tags each. README.md gives this number, so it's written
// out here, and a test compares it with what the package does.
pub const large_capacity = 707_788
