// The buckets of a large table, which is too large for the cache.
//
// They hold six entries each, since the top 17 bits of a tag's hash needn't be stored: they follow
// from its first home. And since waiting for memory is most of a call's time, a tag is stored in
// its first home whenever that has room, so that most calls read just one bucket.

import ./bucket { Entry, Outcome }
import ./chain { Chain, Place, Searchable }
import ./compact_bucket { CompactBucket, Key, slot_count }
import ./scrambler { Scrambler }

// The hashes that share a first home are consecutive. With this many buckets there are at most 2^47
// of them, so they differ in the low 47 bits, which a key holds.
const key_bits = 47
const min_buckets = 1 << (64 - key_bits)

pub const min_slots = min_buckets * slot_count

// How many tags `get_pack` asks the memory for before it reads any of their buckets.
const group_size = 32

pub type CompactBuckets { pub readonly scrambler: Scrambler, pub list: List<CompactBucket> }
  where list.size >= min_buckets, list.size % 2 == 0

// A bucket that a tag may be stored in, and the key that stands for the tag there.
pub data Home { bucket: Size, key: Key }

pub fn CompactBuckets.new(slots: Size, seed: u64) -> CompactBuckets {
  require slots >= min_slots

  count = 2 * slots.ceil_div(2 * slot_count)
  CompactBuckets { scrambler: Scrambler(seed), list: List.filled(count, CompactBucket.new()) }
}

pub inline fn CompactBuckets.first_home(self, tag: u64) -> Home {
  hash = @scrambler.hash(tag)
  key = Key { check: u32.wrap(hash <<% 1), rest: u16.wrap(hash >> 31) }
  Home { bucket: scaled(hash, @list.size), key }
}

// The numbers of a tag's two buckets add up to one that its check decides, so either gives the
// other. That sum is odd and the count of buckets is even, so the two are never the same.
pub inline fn CompactBuckets.opposite(self, home: Home) -> Home {
  sum = scaled(u64(home.key.check | 1) << 32, @list.size) | 1
  other = sum - home.bucket
  Home { bucket: if other < 0 { other + @list.size } else { other }, key: home.key.moved() }
}

// Undoes `first_home` and `opposite`.
pub fn CompactBuckets.tag_at(self, home: Home) -> u64 {
  first = if home.key.is_away() { @opposite(home) } else { home }
  (lowest_hash, _) = u64(first.bucket).div_wide(0, u64(@list.size))
  low_bits = (u64(first.key.rest) << 31) | u64(first.key.check >> 1)
  @scrambler.tag(lowest_hash +% ((low_bits -% lowest_hash) & ((1 << key_bits) - 1)))
}

pub inline fn CompactBuckets.get(self, tag: u64) -> u32? {
  place = try @find(@first_home(tag))
  @list[place.bucket].runner(place.slot)
}

pub fn CompactBuckets.get_pack(self, tags: [u64], edit runners: [u32?]) {
  require runners.size == tags.size

  for start in 0..tags.size by group_size {
    end = min(start + group_size, tags.size)
    for tag in tags[start..end] {
      first = @first_home(tag)
      @list.prefetch(first.bucket)
      @list.prefetch(@opposite(first).bucket)
    }

    for at in start..end { runners[at] = @get(tags[at]) }
  }
}

pub fn CompactBuckets.put(edit self, entry: Entry) -> Outcome {
  first = @first_home(entry.tag)
  if @find(first) is some(place) {
    @list[place.bucket].set_runner(place.slot, entry.runner)
    return :replaced
  }

  second = @opposite(first)
  if @list[first.bucket].has_room() {
    @list[first.bucket].push(first.key, entry.runner)
  } else if @list[second.bucket].has_room() {
    @list[first.bucket].mark(first.key)
    @list[second.bucket].push(second.key, entry.runner)
  } else {
    found = chain.find(self, (first.bucket, second.bucket)) else return :no_room
    @apply(found, first, entry.runner)
  }

  :added
}

pub fn CompactBuckets.remove(edit self, tag: u64) -> u32? {
  place = try @find(@first_home(tag))
  @list[place.bucket].remove(place.slot)
}

pub fn CompactBuckets.each_entry<E>(self, visit: fn(Entry) fails E) {
  for at, one in @list {
    for slot in 0..slot_count {
      if not one.is_used(slot) { continue }
      tag = @tag_at(Home { bucket: at, key: one.key(slot) })
      visit(Entry { tag, runner: one.runner(slot) })
    }
  }
}

pub CompactBuckets is Searchable {
  fn slots_per_bucket(self) -> Int { slot_count }
  fn has_room(self, at: Size) -> Bool { @list[at].has_room() }
  fn prefetch(self, at: Size) { @list.prefetch(at) }

  fn other_home(self, place: Place) -> Size {
    @opposite(Home { bucket: place.bucket, key: @list[place.bucket].key(place.slot) }).bucket
  }
}

// Stores the tag that the chain was found for. The buckets mustn't have changed since the search.
fn CompactBuckets.apply(edit self, found: Chain, first: Home, runner: u32) {
  var key = first.key, carried = runner
  if found.moves[found.size - 1].bucket != first.bucket {
    @list[first.bucket].mark(key)
    key = key.moved()
  }

  for place in reverse found.moves[..found.size] {
    edit one = @list[place.bucket]
    (displaced, its_runner) = (one.key(place.slot), one.runner(place.slot))
    one.set(place.slot, key, carried)
    if not displaced.is_away() { one.mark(displaced) }
    (key, carried) = (displaced.moved(), its_runner)
  }

  @list[found.end].push(key, carried)
}

inline fn CompactBuckets.find(self, first: Home) -> Place? {
  if @list[first.bucket].find(first.key) is some(slot) {
    return Place { bucket: first.bucket, slot }
  }

  if not @list[first.bucket].is_marked(first.key) { return none }
  second = @opposite(first)
  Place { bucket: second.bucket, slot: try @list[second.bucket].find(second.key) }
}

// The high word of a product scales a hash to any count without a division.
inline fn scaled(hash: u64, count: Size) -> Size {
  claim if count > 0 { result < count }

  Int(hash.mul_high(u64(count)))
}

pub spec fn CompactBuckets.entry_count(self) -> Int { @list.sum(one => one.size()) }

// Each entry is just where a search for its key ends.
pub spec fn CompactBuckets.is_valid(self) -> Bool {
  every at, one in @list {
    every slot in 0..slot_count {
      if one.is_used(slot) {
        home = Home { bucket: at, key: one.key(slot) }
        @find(if home.key.is_away() { @opposite(home) } else { home }) == Place { bucket: at, slot }
      }
    }
  }
}
