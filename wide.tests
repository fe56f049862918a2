test "a lookup ignores every bucket but the tag's homes" (tag: u64, seed: u64) {
  var buckets = WideBuckets(10, seed)
  (first, second) = buckets.placement.homes(tag)
  for at in 0..buckets.list.size {
    if at != first and at != second { buckets.list[at].push(Entry { tag, runner: 1 }) }
  }

  expect buckets.get(tag) is none
}

test "the fast lookups agree with the plain one" (seed: u64, stored: [u64], strays: [u64]) {
  var buckets = WideBuckets(each(2, 12), seed)
  for at, tag in stored { _ = buckets.put(Entry { tag, runner: u32(at) }) }
  for tag in stored.first_items(2) { _ = buckets.remove(tag) }

  asked =
    stored + strays + List.filled_by(8, at => u64(at)) + List.filled_by(6, at => u64(at) << 32)
  var runners = List<u32?>.filled(asked.size, 999)
  buckets.get_pack(asked, edit runners)
  for at, tag in asked {
    expect buckets.get(tag) == buckets.plain_get(tag) and runners[at] == buckets.plain_get(tag)
  }
}

test "a tag can be put in the next slot of either home, and nowhere else" (tag: u64, seed: u64) {
  empty = WideBuckets(4, seed)
  (first, second) = empty.placement.homes(tag)
  for at in 0..4 {
    for slot in 0..=slots_per_bucket {
      var buckets = copy empty
      is_put = buckets.put_at(Place { bucket: at, slot }, Entry { tag, runner: 1 })
      expect is_put == ((at == first or at == second) and slot == 0)
      expect if is_put { buckets.get(tag) == 1 } else { buckets == empty }
    }
  }
}
