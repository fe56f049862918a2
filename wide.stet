// A list of buckets that store whole tags, five to a bucket.

import ./bucket { Bucket, Entry, Outcome, slot_count }
import ./chain { Chain, Place, Searchable }
import ./placement { Placement }

// How many tags `get_pack` asks the memory for before it reads any of their buckets.
const group_size = 32

pub type WideBuckets { pub placement: Placement, pub list: List<Bucket> }
  where list.size == placement.bucket_count()

pub fn WideBuckets.new(slots: Size, seed: u64) -> WideBuckets {
  placement = Placement(half: slots.ceil_div(2 * slot_count), seed)
  WideBuckets { placement, list: List.filled(placement.bucket_count(), Bucket.new()) }
}

pub inline fn WideBuckets.get(self, tag: u64) -> u32? { @runner_of(tag, @placement.homes(tag)) }

pub fn WideBuckets.get_pack(self, tags: [u64], edit runners: [u32?]) {
  require runners.size == tags.size

  var homes: [(Size, Size); group_size] = [(0, 0); group_size]
  for start in 0..tags.size by group_size {
    count = min(group_size, tags.size - start)
    for at in 0..count {
      homes[at] = @placement.homes(tags[start + at])
      @list.prefetch(homes[at].0)
      @list.prefetch(homes[at].1)
    }

    for at in 0..count {
      runners[start + at] = @runner_of(tags[start + at], homes[at])
    }
  }
}

pub fn WideBuckets.put(edit self, entry: Entry) -> Outcome {
  homes = @placement.homes(entry.tag)
  if @find(entry.tag, homes) is some(place) {
    @list[place.bucket].set(place.slot, entry)
    return :replaced
  }

  // Choosing the emptier home keeps the buckets level, so that few tags find both of theirs full.
  (first, second) = homes
  emptier = if @list[first].size <= @list[second].size { first } else { second }
  if @list[emptier].has_room() {
    @list[emptier].push(entry)
    return :added
  }

  @apply(chain.find(self, homes) else return :no_room, entry)
  :added
}

pub fn WideBuckets.remove(edit self, tag: u64) -> u32? {
  place = try @find(tag, @placement.homes(tag))
  @list[place.bucket].remove(place.slot).runner
}

pub fn WideBuckets.each_entry<E>(self, visit: fn(Entry) fails E) {
  for one in @list {
    for slot in 0..one.size { visit(one.entry(slot)) }
  }
}

pub WideBuckets is Searchable {
  fn slots_per_bucket(self) -> Int { slot_count }
  fn has_room(self, at: Size) -> Bool { @list[at].has_room() }
  fn prefetch(self, at: Size) { @list.prefetch(at) }

  fn other_home(self, place: Place) -> Size {
    @placement.other_home(@list[place.bucket].entry(place.slot).tag, place.bucket)
  }
}

// Stores the entry that the chain was found for. The buckets mustn't have changed since the search.
pub fn WideBuckets.apply(edit self, found: Chain, entry: Entry) {
  var carried = entry
  for place in reverse found.moves[..found.size] {
    displaced = @list[place.bucket].entry(place.slot)
    @list[place.bucket].set(place.slot, carried)
    carried = displaced
  }

  @list[found.end].push(carried)
}

inline fn WideBuckets.runner_of(self, tag: u64, homes: (Size, Size)) -> u32? {
  place = try @find(tag, homes)
  @list[place.bucket].entry(place.slot).runner
}

inline fn WideBuckets.find(self, tag: u64, homes: (Size, Size)) -> Place? {
  // Both homes are always read, so that their cache misses overlap. A tag is about as likely to be
  // in one as in the other, so the choice between them is arithmetic, and not a branch.
  (first, second) = homes
  in_first = @list[first].matches(tag)
  in_either = in_first | @list[second].matches(tag)
  if in_either == 0 { return none }
  Place { bucket: first + (second - first) * Int(in_first == 0), slot: in_either.trailing_zeros() }
}

pub spec fn WideBuckets.entry_count(self) -> Int { @list.sum(one => Int(one.size)) }

// Each entry is just where a search for its tag ends.
pub spec fn WideBuckets.is_valid(self) -> Bool {
  every at, one in @list {
    every slot in 0..one.size {
      @find(one.entry(slot).tag, @placement.homes(one.entry(slot).tag))
        == Place { bucket: at, slot }
    }
  }
}
