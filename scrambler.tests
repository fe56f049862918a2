test "a hash gives back its tag" (seed: u64, tag: u64) {
  scrambler = Scrambler(seed)
  expect scrambler.tag(scrambler.hash(tag)) == tag
}

test "every number is some tag's hash" (seed: u64, hash: u64) {
  scrambler = Scrambler(seed)
  expect scrambler.hash(scrambler.tag(hash)) == hash
}
