// A cuckoo hash table from race tags to runner numbers.
//
// A lookup reads the tag's two buckets, each the size of a cache line, and one small stash. It does
// no more than that however full the table is, and it never allocates.

pub module

import ./bucket { Bucket, Entry, Place }
import ./chain
import ./placement { Placement }

// How many tags `get_pack` asks the memory for before it reads any of their buckets.
const group_size = 32

pub type Tag = u64
pub type Runner = u32

// The stash is the last of the buckets. It's no tag's home, and takes the tags that don't fit in
// theirs.
pub type TagTable { placement: Placement, buckets: List<Bucket>, pub readonly size: Size }
  where buckets.size == placement.bucket_count() + 1

// There was no room for a new tag.
pub data Full { tag: Tag }

Full is Shown {
  fn text(self) -> Text { "the table has no room for tag {@tag.hex(16)}" }
}

// Makes an empty table that will be at most nine-tenths full when it holds `capacity` tags. This is
// all the memory it will ever use. The seed decides which tags share buckets.
pub fn TagTable.new(capacity: Size, seed: u64 = 0) -> TagTable {
  // Each pair of buckets has ten slots, for nine tags.
  placement = Placement(half: max(capacity.ceil_div(9), 1), seed)
  TagTable { placement, buckets: List.filled(placement.bucket_count() + 1, Bucket.new()), size: 0 }
}

// How many tags the buckets would hold if every slot were used. It doesn't count the stash.
pub fn TagTable.slot_count(self) -> Int { @placement.bucket_count() * bucket.slot_count }

// Returns the runner who has this tag, or none for a stray.
pub fn TagTable.get(self, tag: Tag) -> Runner? {
  claim never allocates
  claim never panics
  claim terminates

  @runner_of(tag, @placement.homes(tag))
}

// Looks up a whole pack of tags, and sets `runners[i]` to `get(tags[i])`. In a table too large for
// the cache this is faster than calling `get` for each, since it waits for many buckets at once.
pub fn TagTable.get_pack(self, tags: [Tag], edit runners: [Runner?]) {
  require runners.size == tags.size
  claim never allocates
  claim never panics
  claim terminates
  tested claim every at, tag in tags { runners[at] == @get(tag) }

  var homes: [(Size, Size); group_size] = [(0, 0); group_size]
  for start in 0..tags.size by group_size {
    count = min(group_size, tags.size - start)
    for at in 0..count {
      homes[at] = @placement.homes(tags[start + at])
      @buckets.prefetch(homes[at].0)
      @buckets.prefetch(homes[at].1)
    }

    for at in 0..count {
      runners[start + at] = @runner_of(tags[start + at], homes[at])
    }
  }
}

// Gives a tag to a runner, in place of any runner who had it. Only a new tag can be refused, and
// then the table is left as it was.
pub fn TagTable.insert(edit self, tag: Tag, runner: Runner) fails Full {
  claim never allocates
  claim terminates
  claim if fails { identical(self, old self) }
  tested claim if fails { @get(tag) is none }
  tested claim if succeeds and (old self).is_valid() { @is_valid() and @get(tag) == runner }

  entry = Entry { tag, runner }
  homes = @placement.homes(tag)
  if @find(tag, homes) is some(place) {
    @buckets[place.bucket].set(place.slot, entry)
    return
  }

  if not (@add_to_home(entry, homes) or @add_to_stash(entry)) { fail Full { tag } }
  @size += 1
}

// Takes a tag out and returns its runner, or returns none if it wasn't there.
pub fn TagTable.remove(edit self, tag: Tag) -> Runner? {
  claim never allocates
  claim terminates
  claim if result is none { identical(self, old self) }
  tested claim result == old @get(tag)
  tested claim if (old self).is_valid() { @is_valid() and @get(tag) is none }

  place = try @find(tag, @placement.homes(tag))
  @size -= 1
  @buckets[place.bucket].remove(place.slot).runner
}

// Returns a new table with the same tags and runners, and leaves this one as it is. Use a larger
// capacity to grow, or another seed to separate tags that crowd the same buckets.
pub fn TagTable.rebuilt(self, capacity: Size, seed: u64) -> TagTable fails Full {
  var fresh = TagTable(capacity, seed)
  for one in @buckets {
    for slot in 0..one.size { fresh.insert(one.tags[slot], one.runners[slot]) }
  }

  fresh
}

inline fn TagTable.stash(self) -> Size { @placement.bucket_count() }

inline fn TagTable.runner_of(self, tag: Tag, homes: (Size, Size)) -> Runner? {
  place = try @find(tag, homes)
  @buckets[place.bucket].runners[place.slot]
}

inline fn TagTable.find(self, tag: Tag, homes: (Size, Size)) -> Place? {
  // Both homes are always read, so that their cache misses overlap. A tag is about as likely to be
  // in one as in the other, so the choice between them is arithmetic, and not a branch.
  (first, second) = homes
  in_first = @buckets[first].matches(tag)
  in_either = in_first | @buckets[second].matches(tag)
  if in_either != 0 {
    home = first + (second - first) * Int(in_first == 0)
    return Place { bucket: home, slot: in_either.trailing_zeros() }
  }

  in_stash = @buckets[@stash()].matches(tag)
  if in_stash == 0 { none } else { Place { bucket: @stash(), slot: in_stash.trailing_zeros() } }
}

// Returns false, with nothing changed, if no room can be made in either home.
fn TagTable.add_to_home(edit self, entry: Entry, homes: (Size, Size)) -> Bool {
  // Choosing the emptier home keeps the buckets level, so that few tags find both of theirs full.
  (first, second) = homes
  emptier = if @buckets[first].size <= @buckets[second].size { first } else { second }
  if @buckets[emptier].has_room() {
    @buckets[emptier].push(entry)
    return true
  }

  moves = chain.find(@buckets, @placement, homes) else return false
  moves.apply(edit @buckets, entry)
  true
}

// Returns false, with nothing changed, if the stash is full and none of its tags can leave.
fn TagTable.add_to_stash(edit self, entry: Entry) -> Bool {
  stash = @stash()
  if @buckets[stash].has_room() {
    @buckets[stash].push(entry)
    return true
  }

  // Removals may have made room for a tag since it was stashed. If it stayed for good, a table
  // whose tags come and go would in time have no stash to fall back on.
  for slot in 0..bucket.slot_count {
    stashed = @buckets[stash].entry(slot)
    if @add_to_home(stashed, @placement.homes(stashed.tag)) {
      @buckets[stash].set(slot, entry)
      return true
    }
  }

  false
}

// Each entry is just where a lookup of its tag ends, so it's in a home or the stash, and no tag is
// stored twice.
spec fn TagTable.is_valid(self) -> Bool {
  @size == @buckets.sum(one => Int(one.size)) and every at, one in @buckets {
    every slot in 0..one.size {
      @find(one.tags[slot], @placement.homes(one.tags[slot])) == Place { bucket: at, slot }
    }
  }
}
