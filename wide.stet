// The buckets of a table that's small enough to stay in the cache. They store whole tags, five to a
// bucket. A lookup reads both of a tag's homes, which is quicker here than a branch between them.

part proofs/wide

import ./bucket { Bucket, runner_in_either, slots_per_bucket, unused_tag }
import ./chain { Searchable }
import ./placement { Placement, max_half }
import ./types { Entry, Outcome, Place, Removal, SlotsPerBucket, max_slots }

// `get_pack` finds the homes of this many tags before it reads any of them, a row at a time.
const group_size = 128
const lanes = 8

// Stet can't ask for an alignment, and its allocator starts some lists of up to twenty buckets
// partway through a cache line. So a tiny table's list ends in buckets that are no tag's home.
// Spare capacity wouldn't do, since a copy needn't keep it. test/alignment.py checks the result.
const min_list_size = 32

pub type WideBuckets { pub readonly placement: Placement, pub list: List<Bucket> }
  where list.size == max(placement.unpadded_count(), min_list_size)

pub fn WideBuckets.new(count: Size, seed: u64) -> WideBuckets {
  require 2 <= count <= 2 * max_half, count % 2 == 0
  claim result.is_valid() and result.entry_count() == 0
  claim every tag: u64 { result.runner_of(tag) is none }

  placement = Placement(half: count / 2, seed)
  padded_count = max(count, min_list_size)

  // `List.filled` wouldn't write these zeros, and a lookup would then wait for the system to supply
  // their pages. test/paging.sh checks that none does.
  WideBuckets { placement, list: List.filled_by(padded_count, _ => Bucket.new()) }
}

pub inline fn WideBuckets.get(self, tag: u64) -> u32? {
  claim if @is_valid() { result == @runner_of(tag) }

  if tag == unused_tag { return @plain_get(tag) }

  (first, second) = @homes(tag)
  runner_in_either(first, second, tag)
}

// This isn't `inline`, so that its indexes are proved here, and a caller's loop has no guards for
// them. It's small enough to be inlined anyway.
fn WideBuckets.homes(self, tag: u64) -> (read Bucket, read Bucket) {
  (first, second) = @placement.homes(tag)
  (@list[first], @list[second])
}

pub fn WideBuckets.get_pack(self, tags: [u64], edit runners: [u32?]) {
  require runners.size == tags.size
  claim if @is_valid() {
    every at, tag in tags { runners[at] == @runner_of(tag) }
  }

  for start in 0..tags.size by group_size {
    end = min(start + group_size, tags.size)
    @get_group(tags[start..end], edit runners[start..end])
  }
}

// Hashing all the tags first lets vectors do it, and leaves the searches a short chain of steps
// each, so that the processor can overlap many of them.
simd fn WideBuckets.get_group(self, tags: [u64], edit runners: [u32?]) {
  require runners.size == tags.size, tags.size <= group_size
  claim if @is_valid() {
    every at, tag in tags { runners[at] == @runner_of(tag) }
  }

  if tags.size < lanes {
    for at, tag in tags { runners[at] = @get(tag) }
    return
  }

  var firsts: [u32; group_size] = [0; group_size], seconds: [u32; group_size] = [0; group_size]
  var lowest: [u64; lanes] = [u64.max_value(); lanes]
  spec var done = 0
  for next in 0..tags.size by lanes {
    invariant done == min(next, tags.size)
    invariant every at in 0..done {
      @placement.homes(tags[at]) == (Int(firsts[at]), Int(seconds[at]))
    }

    invariant every at in 0..done {
      tags[at] != unused_tag or any lane in 0..lanes { lowest[lane] == unused_tag }
    }

    // The last row overlaps the one before it, so that no tags are left over.
    start = min(next, tags.size - lanes)
    var row: [u64; lanes] = [0; lanes]
    for lane in 0..lanes { row[lane] = tags[start + lane] }
    for lane in 0..lanes { lowest[lane] = min(lowest[lane], row[lane]) }
    for lane in 0..lanes {
      (first, second) = @placement.homes(row[lane])
      (firsts[start + lane], seconds[start + lane]) = (u32(first), u32(second))
    }

    spec done = start + lanes
  }

  for at, tag in tags {
    invariant if @is_valid() {
      every earlier in 0..at {
        tags[earlier] == unused_tag or runners[earlier] == @runner_of(tags[earlier])
      }
    }

    runners[at] = runner_in_either(@list[firsts[at]], @list[seconds[at]], tag)
  }

  // Testing for this tag in the loop above would cost every other one a branch.
  var has_unused = false
  for lane in 0..lanes {
    invariant has_unused or every earlier in 0..lane { lowest[earlier] != unused_tag }

    has_unused |= lowest[lane] == unused_tag
  }

  if has_unused {
    for at, tag in tags {
      if tag == unused_tag { runners[at] = @plain_get(tag) }
    }
  }
}

pub fn WideBuckets.put(edit self, entry: Entry) -> Outcome {
  spec was = old self

  claim never panics
  claim @entry_count() == was.entry_count() + Int(result is :added)
  claim (result is :replaced) == (was.runner_of(entry.tag) is not none)
  claim if result is :no_room { identical(self, was) and @has_full_homes(entry.tag) }
  claim if result is not :no_room and was.is_valid() {
    @is_valid() and @is_update_of(was, entry.tag, entry.runner)
  }

  if @find(entry.tag) is some(place) {
    @list[place.bucket].set(place.slot, entry)
    return :replaced
  }

  // Choosing the emptier home keeps the buckets level, so that few tags find both of theirs full.
  (first, second) = @placement.homes(entry.tag)
  emptier = if @list[first].size <= @list[second].size { first } else { second }
  if @list[emptier].has_room() {
    @list[emptier].push(entry)
    return :added
  }

  if @put_by_chain(entry, (first, second)) { :added } else { :no_room }
}

pub fn WideBuckets.put_at(edit self, place: Place, entry: Entry) -> Bool {
  spec was = old self
  spec is_new = was.is_valid() and was.runner_of(entry.tag) is none

  claim never panics
  claim @entry_count() == was.entry_count() + Int(result)
  claim result == was.can_put_at(place, entry.tag)
  claim if not result { identical(self, was) }
  claim if result and is_new { @is_valid() and @is_update_of(was, entry.tag, entry.runner) }
  claim if result {
    every other: Place {
      @stored_at(other) == if other == place { some(entry) } else { was.stored_at(other) }
    }
  }

  (first, second) = @placement.homes(entry.tag)
  is_home = place.bucket == first or place.bucket == second
  is_home and @list[place.bucket].push_at(place.slot, entry)
}

pub inline fn WideBuckets.remove(edit self, tag: u64) -> Removal? {
  spec was = old self

  claim never panics
  claim if was.is_valid() { result?.runner == was.runner_of(tag) }
  claim @entry_count() == was.entry_count() - Int(result is not none)
  claim if result is none { identical(self, was) }
  claim if result is some(removal) {
    @is_removal_from(was, removal.place, Entry { tag, runner: removal.runner })
  }

  claim if was.is_valid() { @is_valid() and @is_update_of(was, tag, none) }

  place = try @find(tag)
  Removal { runner: @list[place.bucket].remove(place.slot).runner, place }
}

// Undoes `remove`.
pub fn WideBuckets.put_back(edit self, place: Place, entry: Entry) {
  require @can_put_back(place)
  claim every was: WideBuckets {
    if (old self).is_removal_from(was, place, entry) { identical(self, was) }
  }

  @list[place.bucket].put_back(place.slot, entry)
}

pub fn WideBuckets.can_put_back(self, place: Place) -> Bool {
  @list.get(place.bucket) is some(one) and one.has_room() and place.slot <= one.size
}

pub inline fn WideBuckets.entry_at(self, place: Place) -> Entry? {
  require place.bucket < @list.size, place.slot < max_slots
  claim @entries_before(place.next_slot()) == @entries_before(place) + Int(result is not none)
  claim if @is_valid() and result is some(entry) {
    @place_of(entry.tag) == place and @runner_of(entry.tag) == entry.runner
  }

  (one, slot) = (@list[place.bucket], place.slot)
  prove if slot < one.size and one.has_no_repeats() { one.find(one.tags[slot]) == slot }
  if slot < one.size { one.entry(slot) } else { none }
}

pub WideBuckets is Searchable {
  fn padded_count(self) -> Size { @list.size }
  fn slots_per_bucket(self) -> SlotsPerBucket { slots_per_bucket }
  fn has_room(self, at: Size) -> Bool { @list[at].has_room() }
  fn prefetch(self, at: Size) { @list.prefetch(at) }

  fn other_home(self, place: Place) -> Size {
    @placement.other_home(@list[place.bucket].entry(place.slot).tag, place.bucket)
  }

  fn is_full(self, at: Int) -> Bool { 0 <= at < @list.size and not @list[at].has_room() }

  spec fn destination(self, place: Place) -> Size {
    opaque

    claim result < @list.size

    if place.bucket >= @list.size or place.slot >= slots_per_bucket { return 0 }
    @placement.other_home(@list[place.bucket].tags[place.slot], place.bucket)
  }
}

// Stores an entry whose homes are both full, by moving others aside. Returns false if it can't.
// The caller has just worked out `homes`, and passes them to save hashing the tag again.
pub fn WideBuckets.put_by_chain(edit self, entry: Entry, homes: (Size, Size)) -> Bool {
  spec was = old self
  spec is_new = was.is_valid() and was.runner_of(entry.tag) is none

  require homes == @placement.homes(entry.tag), @is_full(homes.0), @is_full(homes.1)
  claim never panics
  claim @entry_count() == was.entry_count() + Int(result)
  claim if not result { identical(self, was) }
  claim if result and is_new { @is_valid() and @is_update_of(was, entry.tag, entry.runner) }

  found = chain.find(self, homes) else return false
  var carried = entry
  for step, place in reverse found.moves[..found.size] {
    // A move swaps one entry for another.
    invariant @placement == was.placement and @entry_count() == was.entry_count()

    // The rest of the chain is as the search saw it.
    invariant @list[found.end] == was.list[found.end]
    invariant every later in 0..step {
      @list[found.moves[later].bucket] == was.list[found.moves[later].bucket]
    }

    // The buckets hold everything but the entry that's being carried to one of its homes.
    invariant if is_new {
      @is_valid() and @runner_of(carried.tag) is none and @is_home(carried.tag, found.bucket(step))
    }

    invariant if is_new {
      every tag: u64 { @runner_with(carried, tag) == was.runner_with(entry, tag) }
    }

    spec before = self
    displaced = @list[place.bucket].entry(place.slot)
    @list[place.bucket].set(place.slot, carried)
    proof if is_new {
      entry_is_displaced(before, self, place.bucket, carried, displaced)
    }

    carried = displaced
  }

  spec before = self
  @list[found.end].push(carried)
  proof if is_new {
    tag_is_updated(before, self, found.end, carried.tag, carried.runner)
  }

  true
}

fn WideBuckets.plain_get(self, tag: u64) -> u32? {
  claim if @is_valid() { result == @runner_of(tag) }

  place = try @find(tag)
  @list[place.bucket].entry(place.slot).runner
}

inline fn WideBuckets.find(self, tag: u64) -> Place? {
  claim if result is some(place) {
    one = @list[place.bucket]
    @is_home(tag, place.bucket)
      and place.slot < one.size
      and one.tags[place.slot] == tag
      and one.runner_of(tag) == one.runners[place.slot]
  } else {
    @runner_of(tag) is none
  }

  // A tag is about as likely to be in one home as in the other, so the choice between them is
  // arithmetic, and not a branch.
  (first, second) = @placement.homes(tag)
  in_first = @list[first].matches(tag)
  in_either = in_first | @list[second].matches(tag)
  if in_either == 0 { return none }

  slot = in_either.trailing_zeros()
  Place { bucket: first + (second - first) * Int((in_first >> slot) & 1 == 0), slot }
}

pub spec fn WideBuckets.entry_count(self) -> Int { @list.sum(one => Int(one.size)) }

pub spec fn WideBuckets.entries_before(self, place: Place) -> Int {
  claim result <= @entry_count()

  if place.bucket >= @list.size { return @entry_count() }
  @list[..place.bucket].sum(one => Int(one.size)) + min(place.slot, Int(@list[place.bucket].size))
}

pub spec fn WideBuckets.place_of(self, tag: u64) -> Place? {
  (first, second) = @placement.homes(tag)
  at = if @list[first].lacks(tag) { second } else { first }
  Place { bucket: at, slot: try @list[at].find(tag) }
}

// The plainest search, in whose terms the claims say what the buckets hold.
pub spec fn WideBuckets.runner_of(self, tag: u64) -> u32? {
  opaque

  (first, second) = @placement.homes(tag)
  @list[first].runner_of(tag) else @list[second].runner_of(tag)
}

// Each tag that's stored is in just one slot, of just one of its homes.
pub spec fn WideBuckets.is_valid(self) -> Bool {
  opaque

  every at, one in @list {
    one.has_no_repeats() and every tag: u64 {
      one.lacks(tag) or (@is_home(tag, at) and @list[@placement.other_home(tag, at)].lacks(tag))
    }
  }
}

pub spec fn WideBuckets.stored_at(self, place: Place) -> Entry? {
  opaque

  if place.bucket < @list.size and place.slot < max_slots { @entry_at(place) } else { none }
}

pub spec fn WideBuckets.can_put_at(self, place: Place, tag: u64) -> Bool {
  @is_home(tag, place.bucket)
    and place.slot == @list[place.bucket].size
    and place.slot < slots_per_bucket
}

pub spec fn WideBuckets.has_full_homes(self, tag: u64) -> Bool {
  claim if result { @entry_count() >= 2 * slots_per_bucket }

  (first, second) = @placement.homes(tag)
  @is_full(first) and @is_full(second)
}

spec fn WideBuckets.is_home(self, tag: u64, at: Int) -> Bool {
  (first, second) = @placement.homes(tag)
  at == first or at == second
}

// This tag now gives this runner, and every other tag gives what it did.
spec fn WideBuckets.is_update_of(self, was: WideBuckets, tag: u64, runner: u32?) -> Bool {
  every other: u64 {
    @runner_of(other) == if other == tag { runner } else { was.runner_of(other) }
  }
}

// This entry has left this place, and no other bucket has changed.
pub spec fn WideBuckets.is_removal_from(
  self,
  was: WideBuckets,
  place: Place,
  entry: Entry,
) -> Bool {
  @placement == was.placement
    and place.bucket < @list.size
    and @list[place.bucket].is_removal_from(was.list[place.bucket], place.slot)
    and was.list[place.bucket].entry(place.slot) == entry
    and every at, one in @list { at == place.bucket or identical(one, was.list[at]) }
}
