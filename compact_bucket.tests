import ./bucket { list_bytes }

fn bucket_of(keys: [Key]) -> CompactBucket {
  var bucket = CompactBucket.new()
  for at, key in keys { bucket.push(key, u32(100 + at)) }
  bucket
}

fn some_keys(count: Size) -> List<Key> {
  List.filled_by(count, at => Key { check: u32(10 + at), rest: u16(20 + at) })
}

test "a compact bucket is the size of a cache line" {
  expect list_bytes(2048, CompactBucket.new()) - list_bytes(1024, CompactBucket.new()) == 1024 * 64
}

test "a compact bucket has room for six entries" {
  expect bucket_of(some_keys(5)).has_room() and not bucket_of(some_keys(6)).has_room()
}

test "a key is found in its own slot" {
  slot = each(0..6)
  keys = some_keys(6)
  bucket = bucket_of(keys)
  expect bucket.find(keys[slot]) == slot
  expect bucket.key(slot) == keys[slot] and bucket.runner(slot) == u32(100 + slot)
}

test "every bit of a key counts" {
  bit = u64(1) << each(0..48)
  key = Key { check: u32.wrap(bit), rest: u16(bit >> 32) }
  expect bucket_of([Key { check: 0, rest: 0 }]).find(key) is none
}

test "keys with the same check are told apart" {
  keys = List.filled_by(7, at => Key { check: 5, rest: u16(at) })
  bucket = bucket_of(keys[..6])
  expect keys.map(key => bucket.find(key)) == [some(0), 1, 2, 3, 4, 5, none]
}

test "neither an unused slot nor a runner is taken for a check" {
  expect bucket_of([]).candidates(0) == 0
  expect bucket_of(some_keys(6)).candidates(each(100, 101)) == 0
}

test "a removal frees its slot for the next entry" {
  slot = each(0..6)
  keys = some_keys(7)
  var bucket = bucket_of(keys[..6])
  expect bucket.remove(slot) == u32(100 + slot) and bucket.find(keys[slot]) is none

  bucket.push(keys[6], 7)
  expect bucket.find(keys[6]) == slot and not bucket.has_room()
}

test "a removal is undone in its own slot, though an earlier one is free" {
  slot = each(1..6)
  var bucket = bucket_of(some_keys(6))
  _ = bucket.remove(0)
  before = bucket
  _ = bucket.remove(slot)
  bucket.put_back(slot)
  expect bucket == before
}

test "a mark outlasts the entries, and changes none of them" (key: Key) {
  keys = some_keys(6)
  var bucket = bucket_of(keys[..5])
  expect not bucket.is_marked(key)

  bucket.mark(key)
  bucket.push(keys[5], 105)
  for slot, stored in keys {
    expect bucket.find(stored) == slot and bucket.remove(slot) == u32(100 + slot)
  }

  expect bucket.is_marked(key) and bucket.is_marked(key.moved())
}
