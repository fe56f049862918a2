// The buckets of a large table, which is too large for the cache.
//
// They hold six entries each, since the top 17 bits of a tag's hash needn't be stored: they follow
// from its first home. And since waiting for memory is most of a call's time, a tag is stored in
// its first home whenever that has room, so that most calls read just one bucket.

part proofs/compact

import ./chain { Searchable }
import ./compact_bucket { CompactBucket, Key, slots_per_bucket, slot_is_changed }
import ./scrambler { Scrambler }
import ./types { Entry, Outcome, Place, Removal, SlotsPerBucket }

// The hashes that share a first home are consecutive. With this many buckets there are at most 2^47
// of them, so they differ in the low 47 bits, which a key holds.
const key_bits = 47
pub const min_buckets = 1 << (64 - key_bits)

// How many tags `get_pack` asks the memory for before it reads any of their buckets.
const group_size = 128

// The processor overlaps fewer lookups than this by itself.
const min_group_size = 8

pub type CompactBuckets { pub readonly scrambler: Scrambler, pub list: List<CompactBucket> }
  where list.size >= min_buckets, list.size % 2 == 0

// A bucket that a tag may be stored in, and the key that stands for the tag there.
pub data Home { bucket: Size, key: Key }

pub fn CompactBuckets.new(count: Size, seed: u64) -> CompactBuckets {
  require count >= min_buckets, count % 2 == 0
  claim result.is_valid() and result.entry_count() == 0
  claim every tag: u64 { result.runner_of(tag) is none }

  // As in wide.stet, `filled_by` writes every page now, so that no lookup has to wait for one.
  list = List.filled_by(count, _ => CompactBucket.new())
  CompactBuckets { scrambler: Scrambler(seed), list }
}

// This and `opposite` aren't `inline`, so that their claims take guards out of a caller's loop.
// They are small enough to be inlined anyway.
pub fn CompactBuckets.first_home(self, tag: u64) -> Home {
  claim result.bucket < @list.size
  claim not result.key.is_away()

  // The rest holds the hash from bit 32 up, one place to the left, so the shift is by 31. `& ~1`
  // clears the bit below those, which says that the entry is away. compact_bucket.stet shows a key.
  hash = @scrambler.hash(tag)
  key = Key { check: u32.wrap(hash), rest: u16.wrap(hash >> 31) & ~1 }
  Home { bucket: scaled(hash, @list.size), key }
}

// The numbers of a tag's two buckets add up to one that its check decides, so either gives the
// other. That sum is odd and the count of buckets is even, so the two are never the same.
pub fn CompactBuckets.opposite(self, home: Home) -> Home {
  require home.bucket < @list.size
  claim result.bucket < @list.size
  claim result.bucket != home.bucket
  claim result.key == home.key.moved()

  sum = scaled(u64(home.key.check) << 32, @list.size) | 1
  other = sum - home.bucket
  Home { bucket: if other < 0 { other + @list.size } else { other }, key: home.key.moved() }
}

// Undoes `first_home` and `opposite`.
pub fn CompactBuckets.tag_at(self, home: Home) -> u64 {
  require home.bucket < @list.size

  first = if home.key.is_away() { @opposite(home) } else { home }

  // The key has the hash's low 47 bits, and just one of the first home's hashes ends in those.
  (lowest_hash, _) = u64(first.bucket).div_wide(0, u64(@list.size))
  low_bits = (u64(first.key.rest) << 31) | u64(first.key.check)
  @scrambler.tag(lowest_hash +% ((low_bits -% lowest_hash) & ((1 << key_bits) - 1)))
}

// The processor can only wait for as many lookups at once as fit in its window of instructions, so
// the path to a tag in its first home is kept as short as it can be.
pub inline fn CompactBuckets.get(self, tag: u64) -> u32? {
  claim if @is_valid() { result == @runner_of(tag) }

  proof tag_is_in_one_home(self, tag)
  first = @first_home(tag)
  one = @list[first.bucket]
  found = one.candidates(first.key.check)
  if found != 0 {
    slot = found.trailing_zeros()
    if one.key(slot).rest == first.key.rest { return one.runner(slot) }
  } else {
    if not one.is_marked(first.key) { return none }
    second = @opposite(first)
    other = @list[second.bucket]
    found_away = other.candidates(second.key.check)
    if found_away == 0 { return none }
    slot = found_away.trailing_zeros()
    if other.key(slot).rest == second.key.rest { return other.runner(slot) }
  }

  // Another tag has the same check.
  @plain_get(tag)
}

pub fn CompactBuckets.get_pack(self, tags: [u64], edit runners: [u32?]) {
  require runners.size == tags.size
  claim if @is_valid() {
    every at, tag in tags { runners[at] == @runner_of(tag) }
  }

  for start in 0..tags.size by group_size {
    end = min(start + group_size, tags.size)
    @get_group(tags[start..end], edit runners[start..end])
  }
}

// Each pass asks the memory for what the next one reads, and none has a branch that's hard to
// predict.
simd fn CompactBuckets.get_group(self, tags: [u64], edit runners: [u32?]) {
  require runners.size == tags.size, tags.size <= group_size
  claim if @is_valid() {
    every at, tag in tags { runners[at] == @runner_of(tag) }
  }

  if tags.size < min_group_size {
    for at, tag in tags { runners[at] = @get(tag) }
    return
  }

  var homes: [Home; group_size] = [Home { bucket: 0, key: Key { check: 0, rest: 0 } }; group_size]
  for at, tag in tags {
    homes[at] = @first_home(tag)
    @list[homes[at].bucket].prefetch()
  }

  for at in 0..tags.size {
    invariant every done in 0..at { @is_settled_by(tags[done], homes[done]) }

    proof likely_home_settles(self, tags[at])
    homes[at] = @likely_home(homes[at])
    @list[homes[at].bucket].prefetch()
  }

  for at in 0..tags.size {
    invariant if @is_valid() {
      every done in 0..at { runners[done] == @runner_of(tags[done]) }
    }

    home = homes[at]
    one = @list[home.bucket]
    found = one.candidates(home.key.check)

    // A stray gets the last slot, and what's read there is thrown away.
    slot = (found | (1 << (slots_per_bucket - 1))).trailing_zeros()
    runner = one.runner(slot)
    runners[at] = if found != 0 { runner } else { none }

    proof product_is_zero(one.key(slot).rest, home.key.rest, found)

    // The product tests for a candidate with the wrong rest by one branch, which is seldom taken.
    if u64(one.key(slot).rest ^ home.key.rest) * u64(found) != 0 {
      runners[at] = @plain_get(tags[at])
    }
  }
}

// If this home has no entry with the tag's check, then neither home has the tag.
inline fn CompactBuckets.likely_home(self, first: Home) -> Home {
  (one, second) = (@list[first.bucket], @opposite(first))
  is_away = (one.candidates(first.key.check) == 0) & one.is_marked(first.key)
  key = Key { check: first.key.check, rest: first.key.rest | u16(is_away) }
  Home { bucket: if is_away { second.bucket } else { first.bucket }, key }
}

fn CompactBuckets.plain_get(self, tag: u64) -> u32? {
  claim if @is_valid() { result == @runner_of(tag) }

  proof tag_is_in_one_home(self, tag)
  place = try @find(@first_home(tag))
  @list[place.bucket].runner(place.slot)
}

pub inline fn CompactBuckets.put(edit self, entry: Entry) -> Outcome {
  spec was = old self

  claim never panics
  claim @is_result_of_put(was, entry, result)

  first = @first_home(entry.tag)

  // Most insertions end here, having read one bucket.
  edit one = @list[first.bucket]
  if one.is_open() and one.candidates(first.key.check) == 0 {
    one.push(first.key, entry.runner)
    proof if was.is_valid() {
      tag_is_in_one_home(was, entry.tag)
      tag_is_updated(was, self, entry.tag, first, entry.runner)
    }

    return :added
  }

  proof homes_give_back_the_tag(self, entry.tag)
  @put_anywhere(first, entry.runner)
}

// This and `put_by_chain` are given a tag as its first home, which saves hashing it again.
//
// Not every Home is some tag's first, so their claims have `is_first_home` as a condition. It isn't
// a `require`, since a build would test that by undoing the hash on every call. Nor can it be
// marked `proved`, which would stop the release of an importer that says `must not panic`.
fn CompactBuckets.put_anywhere(edit self, first: Home, runner: u32) -> Outcome {
  spec was = old self
  spec tag = was.tag_at(first)

  require first.bucket < @list.size
  claim never panics
  claim if was.is_first_home(first) { @is_result_of_put(was, Entry { tag, runner }, result) }

  proof tag_is_in_one_home(self, tag)
  if @find(first) is some(place) {
    @list[place.bucket].set_runner(place.slot, runner)
    proof if was.is_valid() and was.is_first_home(first) {
      slot_is_changed(was.list[place.bucket], @list[place.bucket], place.slot)
      tag_is_updated(was, self, tag, was.home_at(place), runner)
    }

    return :replaced
  }

  second = @opposite(first)
  if @list[first.bucket].has_room() {
    @list[first.bucket].push(first.key, runner)
    proof if was.is_valid() and was.is_first_home(first) {
      tag_is_updated(was, self, tag, first, runner)
    }
  } else if @list[second.bucket].has_room() {
    @list[first.bucket].mark(first.key)
    @list[second.bucket].push(second.key, runner)
    proof if was.is_valid() and was.is_first_home(first) {
      tag_is_updated(was, self, tag, second, runner)
    }
  } else if not @put_by_chain(first, second.bucket, runner) {
    return :no_room
  }

  :added
}

pub fn CompactBuckets.put_at(edit self, place: Place, entry: Entry) -> Bool {
  spec was = old self
  spec is_new = was.is_valid() and was.runner_of(entry.tag) is none

  require place.bucket < @list.size, place.slot < slots_per_bucket
  claim never panics
  claim @has_homes_of(was) and @entry_count() == was.entry_count() + Int(result)
  claim result == was.can_put_at(place, entry.tag)
  claim if not result { identical(self, was) }
  claim if result and is_new { @is_valid() and @is_update_of(was, entry.tag, entry.runner) }
  claim if result {
    every other: Place {
      @stored_at(other) == if other == place { some(entry) } else { was.stored_at(other) }
    }
  }

  first = @first_home(entry.tag)
  home = if place.bucket == first.bucket { first } else { @opposite(first) }
  if place.bucket != home.bucket or @list[place.bucket].is_used(place.slot) { return false }

  if home.key.is_away() { @list[first.bucket].mark(first.key) }
  @list[place.bucket].fill(place.slot, home.key, entry.runner)
  proof if is_new {
    tag_is_in_one_home(was, entry.tag)
    tag_is_updated(was, self, entry.tag, home, entry.runner)
  }

  proof slot_is_filled(was, self, place, entry)
  true
}

pub inline fn CompactBuckets.remove(edit self, tag: u64) -> Removal? {
  spec was = old self

  claim never panics
  claim @entry_count() == was.entry_count() - Int(result is not none)
  claim if result is none { identical(self, was) }
  claim if result is some(removal) { @is_removal_from(was, removal.place) }
  claim if was.is_valid() { result?.runner == was.runner_of(tag) }
  claim if was.is_valid() { @is_valid() and @is_update_of(was, tag, none) }

  proof tag_is_in_one_home(self, tag)
  place = try @find(@first_home(tag))
  runner = @list[place.bucket].remove(place.slot)
  proof if was.is_valid() { tag_is_updated(was, self, tag, was.home_at(place), none) }
  Removal { runner, place }
}

// Undoes `remove`. It needs no entry, since that's still in its slot.
pub fn CompactBuckets.put_back(edit self, place: Place) {
  require @can_put_back(place)
  claim every was: CompactBuckets {
    if (old self).is_removal_from(was, place) { identical(self, was) }
  }

  @list[place.bucket].put_back(place.slot)
}

pub fn CompactBuckets.can_put_back(self, place: Place) -> Bool {
  place.bucket < @list.size and place.slot < slots_per_bucket
}

pub inline fn CompactBuckets.entry_at(self, place: Place) -> Entry? {
  require place.bucket < @list.size, place.slot < slots_per_bucket
  claim @entries_before(place.next_slot()) == @entries_before(place) + Int(result is not none)
  claim if @is_valid() and result is some(entry) {
    @place_of(entry.tag) == place and @runner_of(entry.tag) == entry.runner
  }

  (one, slot) = (@list[place.bucket], place.slot)
  proof compact_bucket.used_slots_add_up(one, slot)
  if not one.is_used(slot) { return none }
  proof if @is_valid() { used_slot_is_found(self, place) }
  home = Home { bucket: place.bucket, key: one.key(slot) }
  Entry { tag: @tag_at(home), runner: one.runner(slot) }
}

pub CompactBuckets is Searchable {
  fn padded_count(self) -> Size { @list.size }
  fn slots_per_bucket(self) -> SlotsPerBucket { slots_per_bucket }
  fn has_room(self, at: Size) -> Bool { @list[at].has_room() }
  fn prefetch(self, at: Size) { @list[at].prefetch() }

  fn other_home(self, place: Place) -> Size {
    @opposite(Home { bucket: place.bucket, key: @list[place.bucket].key(place.slot) }).bucket
  }

  fn is_full(self, at: Int) -> Bool { 0 <= at < @list.size and not @list[at].has_room() }

  spec fn destination(self, place: Place) -> Size {
    opaque

    claim result < @list.size

    if place.bucket >= @list.size or place.slot >= slots_per_bucket { return 0 }
    @opposite(@home_at(place)).bucket
  }
}

// Stores a tag whose homes are both full, by moving others aside. Returns false if it can't.
// The caller has just worked out `second`, and passes it to save doing that again.
fn CompactBuckets.put_by_chain(edit self, first: Home, second: Size, runner: u32) -> Bool {
  spec was = old self
  spec tag = was.tag_at(first)
  spec is_home_of_new_tag =
    was.is_valid() and was.is_first_home(first) and was.runner_of(tag) is none

  require @is_full(first.bucket), @is_full(second), second == @opposite(first).bucket
  claim never panics
  claim @entry_count() == was.entry_count() + Int(result)
  claim if not result { identical(self, was) }
  claim if result and is_home_of_new_tag { @is_valid() and @is_update_of(was, tag, runner) }

  found = chain.find(self, (first.bucket, second)) else return false
  var key = first.key, carried = runner
  spec var carried_tag = tag
  if found.moves[found.size - 1].bucket != first.bucket {
    @list[first.bucket].mark(key)
    key = key.moved()
  }

  proof if is_home_of_new_tag { tag_is_updated(was, self, tag, first, none) }

  for step, place in reverse found.moves[..found.size] {
    invariant @has_homes_of(was) and @entry_count() == was.entry_count()

    // The rest of the chain is as the search saw it.
    invariant @list[found.end].has_room()
    invariant every later in 0..step {
      from = found.moves[later]
      @list[from.bucket].has_at(from.slot, was.home_at(from).key)
    }

    // The buckets hold everything but the entry that's being carried to one of its homes.
    invariant if is_home_of_new_tag {
      @is_valid()
        and @runner_of(carried_tag) is none
        and @is_ready_for(carried_tag, Home { bucket: found.bucket(step), key })
    }

    invariant if is_home_of_new_tag {
      every other: u64 {
        @runner_with(carried_tag, carried, other) == was.runner_with(tag, runner, other)
      }
    }

    spec before = self
    edit one = @list[place.bucket]
    (displaced, its_runner) = (one.key(place.slot), one.runner(place.slot))
    one.set(place.slot, key, carried)
    if not displaced.is_away() { one.mark(displaced) }
    proof if is_home_of_new_tag {
      entry_is_displaced(before, self, place, carried_tag, key, carried)
      prove before.opposite(before.home_at(place)).bucket == found.bucket(step)
    }

    spec carried_tag = before.tag_at(before.home_at(place))
    (key, carried) = (displaced.moved(), its_runner)
  }

  spec before = self
  @list[found.end].push(key, carried)
  proof if is_home_of_new_tag {
    tag_is_updated(before, self, carried_tag, Home { bucket: found.end, key }, carried)
  }

  true
}

inline fn CompactBuckets.find(self, first: Home) -> Place? {
  spec away = @opposite(first)

  require first.bucket < @list.size
  claim if result is some(place) {
    @is_at(first, place) or @is_at(away, place)
  } else {
    @runner_at(first) is none and (@runner_at(away) is none or not @has_mark(first))
  }

  if @list[first.bucket].find(first.key) is some(slot) {
    return Place { bucket: first.bucket, slot }
  }

  if not @list[first.bucket].is_marked(first.key) { return none }
  second = @opposite(first)
  Place { bucket: second.bucket, slot: try @list[second.bucket].find(second.key) }
}

// The high word of a product scales a hash to any count without a division.
inline fn scaled(hash: u64, count: Size) -> Size {
  claim if count > 0 { result < count }

  Int(hash.mul_high(u64(count)))
}

pub spec fn CompactBuckets.entry_count(self) -> Int { @list.sum(one => one.size()) }

pub spec fn CompactBuckets.entries_before(self, place: Place) -> Int {
  claim result <= @entry_count()

  if place.bucket >= @list.size { return @entry_count() }
  @list[..place.bucket].sum(one => one.size()) + @list[place.bucket].used_before(place.slot)
}

pub spec fn CompactBuckets.place_of(self, tag: u64) -> Place? {
  opaque

  first = @first_home(tag)
  home = if @runner_at(first) is none { @opposite(first) } else { first }
  Place { bucket: home.bucket, slot: try @list[home.bucket].slot_of(home.key) }
}

// The plainest search, in whose terms the claims say what the buckets hold. It ignores the marks.
pub spec fn CompactBuckets.runner_of(self, tag: u64) -> u32? {
  opaque

  @runner_at(@first_home(tag)) else @runner_at(@opposite(@first_home(tag)))
}

// Each key that's stored is in just one slot of its bucket, and belongs there.
pub spec fn CompactBuckets.is_valid(self) -> Bool {
  opaque

  (every one in @list { one.has_no_repeats() })
    and every home: Home { @runner_at(home) is none or @may_hold(home) }
}

// This is a home of the tag that it stands for, and that tag isn't in its other home. If this is
// its second home, then the first has its mark.
spec fn CompactBuckets.may_hold(self, home: Home) -> Bool {
  opaque

  home.bucket < @list.size
    and @is_home(@tag_at(home), home)
    and @runner_at(@opposite(home)) is none
    and (not home.key.is_away() or @has_mark(@opposite(home)))
}

spec fn CompactBuckets.is_home(self, tag: u64, home: Home) -> Bool {
  opaque

  home == @first_home(tag) or home == @opposite(@first_home(tag))
}

spec fn CompactBuckets.is_first_home(self, home: Home) -> Bool {
  home.bucket < @list.size and home == @first_home(@tag_at(home))
}

spec fn CompactBuckets.runner_at(self, home: Home) -> u32? {
  if home.bucket < @list.size { @list[home.bucket].runner_of(home.key) } else { none }
}

spec fn CompactBuckets.has_mark(self, first: Home) -> Bool {
  first.bucket < @list.size and @list[first.bucket].has_mark(first.key)
}

pub spec fn CompactBuckets.stored_at(self, place: Place) -> Entry? {
  opaque

  if place.bucket < @list.size and place.slot < slots_per_bucket { @entry_at(place) } else { none }
}

pub spec fn CompactBuckets.can_put_at(self, place: Place, tag: u64) -> Bool {
  first = @first_home(tag)
  (place.bucket == first.bucket or place.bucket == @opposite(first).bucket)
    and place.slot < slots_per_bucket
    and not @list[place.bucket].is_used(place.slot)
}

pub spec fn CompactBuckets.has_full_homes(self, tag: u64) -> Bool {
  claim if result { @entry_count() >= 2 * slots_per_bucket }

  @is_full(@first_home(tag).bucket) and @is_full(@opposite(@first_home(tag)).bucket)
}

// This tag now gives this runner, and every other tag gives what it did.
spec fn CompactBuckets.is_update_of(self, was: CompactBuckets, tag: u64, runner: u32?) -> Bool {
  every other: u64 {
    @runner_of(other) == if other == tag { runner } else { was.runner_of(other) }
  }
}

spec fn CompactBuckets.is_result_of_put(
  self,
  was: CompactBuckets,
  entry: Entry,
  outcome: Outcome,
) -> Bool {
  if outcome is :no_room and not (identical(self, was) and @has_full_homes(entry.tag)) {
    return false
  }

  @entry_count() == was.entry_count() + Int(outcome is :added)
    and if was.is_valid() {
      (outcome is :replaced) == (was.runner_of(entry.tag) is not none)
        and (outcome is :no_room or (@is_valid() and @is_update_of(was, entry.tag, entry.runner)))
    }
}

// An entry has left this place, and no other bucket has changed.
pub spec fn CompactBuckets.is_removal_from(self, was: CompactBuckets, place: Place) -> Bool {
  @has_homes_of(was)
    and place.bucket < @list.size
    and place.slot < slots_per_bucket
    and @list[place.bucket].is_removal_from(was.list[place.bucket], place.slot)
    and every at, one in @list { at == place.bucket or identical(one, was.list[at]) }
}
