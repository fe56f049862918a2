// A cuckoo hash table from race tags to runner numbers.
//
// A lookup reads at most the tag's two buckets, each the size of a cache line, and one small stash,
// however full the table is. It never allocates.

pub module

import ./bucket { Bucket, Entry }
import ./buckets { Buckets }

pub type Tag = u64
pub type Runner = u32

// The stash takes the tags that don't fit in their own buckets. It's nearly always empty.
pub type TagTable { buckets: Buckets, stash: Bucket, slots: Int, pub readonly size: Size }

// There was no room for a new tag.
pub data Full { tag: Tag }

Full is Shown {
  fn text(self) -> Text { "the table has no room for tag {@tag.hex(16)}" }
}

// Makes an empty table that will be at most nine-tenths full when it holds `capacity` tags. This is
// all the memory it will ever use. The seed decides which tags share buckets.
pub fn TagTable.new(capacity: Size, seed: u64 = 0) -> TagTable {
  slots = 10 * max(capacity.ceil_div(9), 1)
  TagTable { buckets: Buckets(slots, seed), stash: Bucket.new(), slots, size: 0 }
}

// How many tags the buckets would hold if every slot were used. It doesn't count the stash, or the
// few slots that round off a large table's last buckets.
pub fn TagTable.slot_count(self) -> Int { @slots }

// Returns the runner who has this tag, or none for a stray.
pub inline fn TagTable.get(self, tag: Tag) -> Runner? {
  claim never allocates
  claim never panics
  claim terminates

  if @stashed(tag) is some(slot) { return @stash.entry(slot).runner }
  @buckets.get(tag)
}

// Looks up a whole pack of tags, and sets `runners[i]` to `get(tags[i])`. This is faster than
// calling `get` for each, most of all in a large table, where it waits for many buckets at once.
pub fn TagTable.get_pack(self, tags: [Tag], edit runners: [Runner?]) {
  require runners.size == tags.size
  claim never allocates
  claim never panics
  claim terminates
  tested claim every at, tag in tags { runners[at] == @get(tag) }

  @buckets.get_pack(tags, edit runners)
  if @stash.size == 0 { return }
  for at, tag in tags {
    if @stash.find(tag) is some(slot) { runners[at] = @stash.entry(slot).runner }
  }
}

// Gives a tag to a runner, in place of any runner who had it. Only a new tag can be refused, and
// then the table is left as it was.
pub inline fn TagTable.insert(edit self, tag: Tag, runner: Runner) fails Full {
  claim never allocates
  claim terminates
  claim if fails { identical(self, old self) }
  tested claim if fails { @get(tag) is none }
  tested claim if succeeds and (old self).is_valid() { @is_valid() and @get(tag) == runner }

  entry = Entry { tag, runner }
  if @stashed(tag) is some(slot) {
    @stash.set(slot, entry)
    return
  }

  match @buckets.put(entry) {
    :added => {}
    :replaced => return
    :no_room => if not @add_to_stash(entry) { fail Full { tag } }
  }

  @size += 1
}

// Takes a tag out and returns its runner, or returns none if it wasn't there.
pub fn TagTable.remove(edit self, tag: Tag) -> Runner? {
  claim never allocates
  claim terminates
  claim if result is none { identical(self, old self) }
  tested claim result == old @get(tag)
  tested claim if (old self).is_valid() { @is_valid() and @get(tag) is none }

  runner = if @stashed(tag) is some(slot) {
    @stash.remove(slot).runner
  } else {
    try @buckets.remove(tag)
  }

  @size -= 1
  runner
}

// Returns a new table with the same tags and runners, and leaves this one as it is. Use a larger
// capacity to grow, or another seed to separate tags that crowd the same buckets.
pub fn TagTable.rebuilt(self, capacity: Size, seed: u64) -> TagTable fails Full {
  var fresh = TagTable(capacity, seed)
  @each_entry(entry => fresh.insert(entry.tag, entry.runner))
  fresh
}

fn TagTable.each_entry<E>(self, visit: fn(Entry) fails E) {
  @buckets.each_entry(visit)
  for slot in 0..@stash.size { visit(@stash.entry(slot)) }
}

inline fn TagTable.stashed(self, tag: Tag) -> bucket.Slot? {
  if @stash.size == 0 { none } else { @stash.find(tag) }
}

// Returns false, with nothing changed, if the stash is full and none of its tags can leave.
fn TagTable.add_to_stash(edit self, entry: Entry) -> Bool {
  if @stash.has_room() {
    @stash.push(entry)
    return true
  }

  // Removals may have made room for a tag since it was stashed. If it stayed for good, a table
  // whose tags come and go would in time have no stash to fall back on.
  for slot in 0..bucket.slot_count {
    if @buckets.put(@stash.entry(slot)) is not :no_room {
      @stash.set(slot, entry)
      return true
    }
  }

  false
}

// Each entry is just where a lookup of its tag ends, so it's in a home or the stash, and no tag is
// stored twice.
spec fn TagTable.is_valid(self) -> Bool {
  @size == @buckets.entry_count() + @stash.size
    and @buckets.is_valid()
    and every slot in 0..@stash.size {
      @stash.find(@stash.entry(slot).tag) == slot and @buckets.get(@stash.entry(slot).tag) is none
    }
}
