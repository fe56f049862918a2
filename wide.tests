test "a lookup ignores every bucket but the tag's homes" (tag: u64, seed: u64) {
  var buckets = WideBuckets(50, seed)
  (first, second) = buckets.placement.homes(tag)
  for at in 0..buckets.list.size {
    if at != first and at != second { buckets.list[at].push(Entry { tag, runner: 1 }) }
  }

  expect buckets.get(tag) is none
}
