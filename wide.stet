// The buckets of a table that's small enough to stay in the cache. They store whole tags, five to a
// bucket. A lookup reads both of a tag's homes, which is quicker here than a branch between them.

import ./bucket { Bucket, Entry, Outcome, runner_in_either, slot_count, unused_tag }
import ./chain { Chain, Place, Searchable }
import ./placement { Placement }

// `get_pack` finds the homes of this many tags before it reads any of them, a row at a time.
const group_size = 128
const lanes = 8

pub type WideBuckets { pub placement: Placement, pub list: List<Bucket> }
  where list.size == placement.bucket_count()

pub fn WideBuckets.new(slots: Size, seed: u64) -> WideBuckets {
  placement = Placement(half: slots.ceil_div(2 * slot_count), seed)
  WideBuckets { placement, list: List.filled(placement.bucket_count(), Bucket.new()) }
}

pub inline fn WideBuckets.get(self, tag: u64) -> u32? {
  if tag == unused_tag { return @plain_get(tag) }

  (first, second) = @homes(tag)
  runner_in_either(first, second, tag)
}

// This isn't `inline`, so that its indexes are proved here, and a caller's loop has no guards for
// them. It's small enough to be inlined anyway.
fn WideBuckets.homes(self, tag: u64) -> (read Bucket, read Bucket) {
  (first, second) = @placement.homes(tag)
  (@list[first], @list[second])
}

pub fn WideBuckets.get_pack(self, tags: [u64], edit runners: [u32?]) {
  require runners.size == tags.size

  for start in 0..tags.size by group_size {
    end = min(start + group_size, tags.size)
    @get_group(tags[start..end], edit runners[start..end])
  }
}

// Hashing all the tags first lets vectors do it, and leaves the searches a short chain of steps
// each, so that the processor can overlap many of them.
simd fn WideBuckets.get_group(self, tags: [u64], edit runners: [u32?]) {
  require runners.size == tags.size, tags.size <= group_size

  if tags.size < lanes {
    for at, tag in tags { runners[at] = @get(tag) }
    return
  }

  var firsts: [u32; group_size] = [0; group_size], seconds: [u32; group_size] = [0; group_size]
  var lowest: [u64; lanes] = [u64.max_value(); lanes]
  for next in 0..tags.size by lanes {
    // The last row overlaps the one before it, so that no tags are left over.
    start = min(next, tags.size - lanes)
    var row: [u64; lanes] = [0; lanes]
    for lane in 0..lanes { row[lane] = tags[start + lane] }
    for lane in 0..lanes { lowest[lane] = min(lowest[lane], row[lane]) }
    for lane in 0..lanes {
      (first, second) = @placement.homes(row[lane])
      (firsts[start + lane], seconds[start + lane]) = (u32(first), u32(second))
    }
  }

  for at, tag in tags {
    runners[at] = runner_in_either(@list[firsts[at]], @list[seconds[at]], tag)
  }

  // Testing for this tag in the loop above would cost every other one a branch.
  var has_unused = false
  for lane in 0..lanes { has_unused |= lowest[lane] == unused_tag }
  if has_unused {
    for at, tag in tags {
      if tag == unused_tag { runners[at] = @plain_get(tag) }
    }
  }
}

pub fn WideBuckets.put(edit self, entry: Entry) -> Outcome {
  homes = @placement.homes(entry.tag)
  if @find(entry.tag, homes) is some(place) {
    @list[place.bucket].set(place.slot, entry)
    return :replaced
  }

  // Choosing the emptier home keeps the buckets level, so that few tags find both of theirs full.
  (first, second) = homes
  emptier = if @list[first].size <= @list[second].size { first } else { second }
  if @list[emptier].has_room() {
    @list[emptier].push(entry)
    return :added
  }

  @apply(chain.find(self, homes) else return :no_room, entry)
  :added
}

pub fn WideBuckets.remove(edit self, tag: u64) -> u32? {
  place = try @find(tag, @placement.homes(tag))
  @list[place.bucket].remove(place.slot).runner
}

pub fn WideBuckets.each_entry<E>(self, visit: fn(Entry) fails E) {
  for one in @list {
    for slot in 0..one.size { visit(one.entry(slot)) }
  }
}

pub WideBuckets is Searchable {
  fn slots_per_bucket(self) -> Int { slot_count }
  fn has_room(self, at: Size) -> Bool { @list[at].has_room() }
  fn prefetch(self, at: Size) { @list.prefetch(at) }

  fn other_home(self, place: Place) -> Size {
    @placement.other_home(@list[place.bucket].entry(place.slot).tag, place.bucket)
  }

  spec fn bucket_count(self) -> Int { @list.size }
  spec fn is_full(self, at: Int) -> Bool { 0 <= at < @list.size and not @list[at].has_room() }

  spec fn destination(self, at: Int, slot: Int) -> Int {
    opaque

    claim 0 <= result < @list.size

    if not (0 <= at < @list.size and 0 <= slot < slot_count) { return 0 }
    @placement.other_home(@list[at].tags[slot], at)
  }
}

// Stores the entry that the chain was found for. The buckets mustn't have changed since the search.
pub fn WideBuckets.apply(edit self, found: Chain, entry: Entry) {
  var carried = entry
  for place in reverse found.moves[..found.size] {
    displaced = @list[place.bucket].entry(place.slot)
    @list[place.bucket].set(place.slot, carried)
    carried = displaced
  }

  @list[found.end].push(carried)
}

fn WideBuckets.plain_get(self, tag: u64) -> u32? {
  place = try @find(tag, @placement.homes(tag))
  @list[place.bucket].entry(place.slot).runner
}

inline fn WideBuckets.find(self, tag: u64, homes: (Size, Size)) -> Place? {
  // A tag is about as likely to be in one home as in the other, so the choice between them is
  // arithmetic, and not a branch.
  (first, second) = homes
  in_first = @list[first].matches(tag)
  in_either = in_first | @list[second].matches(tag)
  if in_either == 0 { return none }

  slot = in_either.trailing_zeros()
  Place { bucket: first + (second - first) * Int((in_first >> slot) & 1 == 0), slot }
}

pub spec fn WideBuckets.entry_count(self) -> Int { @list.sum(one => Int(one.size)) }

// Each entry is just where a search for its tag ends.
pub spec fn WideBuckets.is_valid(self) -> Bool {
  every at, one in @list {
    every slot in 0..one.size {
      @find(one.entry(slot).tag, @placement.homes(one.entry(slot).tag))
        == Place { bucket: at, slot }
    }
  }
}
