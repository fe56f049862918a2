import bytes

fn bucket_of(tags: [u64]) -> Bucket {
  var bucket = Bucket.new()
  for at, tag in tags { bucket.push(Entry { tag, runner: u32(100 + at) }) }
  bucket
}

pub fn list_bytes<T: Plain>(count: Size, item: T) -> Int {
  bytes.memory_size(List.filled(count, item)) else panic("a bucket can be measured")
}

// `memory_size` includes what the allocator adds. Taking a difference leaves out its header, and
// powers of two leave out its rounding.
test "a bucket is the size of a cache line" {
  expect list_bytes(2048, Bucket.new()) - list_bytes(1024, Bucket.new()) == 1024 * 64
}

test "a bucket has room for five entries" {
  expect bucket_of([1, 2, 3, 4]).has_room()
  expect not bucket_of([1, 2, 3, 4, 5]).has_room()
}

test "a tag matches its own slot" {
  slot = each(0..5)
  bucket = bucket_of([10, 11, 12, 13, 14])
  expect bucket.matches(u64(10 + slot)) == u32(1) << slot
  expect bucket.entry(slot) == Entry { tag: u64(10 + slot), runner: u32(100 + slot) }
}

test "the zeros in an unused slot aren't taken for tag 0" {
  expect bucket_of([]).matches(0) == 0
  expect bucket_of([7, 8]).matches(0) == 0
  expect bucket_of([7, 0]).matches(0) == 0b10
}

test "every bit of a tag counts" { expect bucket_of([0]).matches(u64(1) << each(0..64)) == 0 }

test "an entry can't be put over another, after a gap or past the end" {
  (size, slot) = (each(0..=5), each(0..=6))
  var bucket = bucket_of(List.filled_by(size, at => u64(at)))
  expect bucket.push_at(slot, Entry { tag: 15, runner: 1 }) == (slot == size and size < 5)
}

test "a removal closes the gap" {
  var bucket = bucket_of([10, 11, 12])
  expect bucket.remove(0) == Entry { tag: 10, runner: 100 }
  expect bucket.size == 2 and bucket.matches(10) == 0
  expect bucket.entry(0) == Entry { tag: 12, runner: 102 }
  expect bucket.remove(1).tag == 11 and bucket.remove(0).tag == 12 and bucket == Bucket.new()
}

test "a removal can be undone, whichever slot it was from" {
  size = each(1..=5)
  slot = each(0..size)
  before = bucket_of(List.filled_by(size, at => u64(at)))
  var bucket = copy before
  removed = bucket.remove(slot)
  bucket.put_back(slot, removed)
  expect bucket == before
}

test "two buckets are searched at once" {
  (first, second) = (bucket_of([10, 11, 12, 13, 14]), bucket_of([20, 21, 22]))
  slot = each(0..5)
  expect runner_in_either(first, second, u64(10 + slot)) == u32(100 + slot)
  expect runner_in_either(second, first, u64(10 + slot)) == u32(100 + slot)
  expect runner_in_either(first, second, 15) is none
}
