// A bucket holds up to five tags and their runners, in one cache line.

pub const slot_count = 5

pub type Slot = Int where 0 <= it < slot_count

pub data Entry { tag: u64, runner: u32 }

// What came of storing an entry. If there was no room, nothing has changed.
pub type Outcome = added | replaced | no_room

// What an unused slot holds. It's an ordinary tag too, so only `size` says which slots are used.
pub const unused_tag: u64 = 0

// The entries are in the first `size` slots. Five tags, five runners and the size fill the 64
// bytes. They aren't fields, so that a vector can be loaded over the five tags and whatever follows
// them.
pub type Bucket { bytes: [u8; 64] = [0; 64] } where bytes[size_at] <= slot_count

const runners_at = 8 * slot_count
const size_at = 60

pub fn Bucket.new() -> Bucket { Bucket {} }

pub inline fn Bucket.size(self) -> Size { @bytes[size_at] }

pub inline fn Bucket.has_room(self) -> Bool { @size() < slot_count }

// Returns a mask with a bit for each slot that holds the tag. It compares all five slots without a
// branch, since a processor can't predict which one will match.
pub inline fn Bucket.matches(self, tag: u64) -> u32 {
  claim result < 1 << slot_count
  claim every slot in 0..slot_count {
    ((result >> slot) & 1 == 1) == (slot < @size() and @word(slot) == tag)
  }

  var found: u32 = 0
  for slot in 0..slot_count {
    found |= if @word(slot) == tag { u32(1) << slot } else { 0 }
  }

  found & ((u32(1) << @size()) - 1)
}

pub inline fn Bucket.find(self, tag: u64) -> Slot? {
  found = @matches(tag)
  if found == 0 { none } else { found.trailing_zeros() }
}

// Searches two buckets at once, without a branch. It doesn't look at their sizes, so it would find
// `unused_tag` in any that isn't full.
pub inline fn runner_in_either(first: Bucket, second: Bucket, tag: u64) -> u32? {
  var found: u32 = 0
  for lane in 0..8 {
    found |= if (first.word(lane) == tag) | (second.word(lane) == tag) { u32(1) << lane } else { 0 }
  }

  // A stray gets the slot after the last. What's read there is in the bucket, and is thrown away.
  found &= (1 << slot_count) - 1
  slot = (found | (1 << slot_count)).trailing_zeros()
  home = if first.word(slot) == tag { first } else { second }
  runner = home.runner(slot)
  if found != 0 { runner } else { none }
}

pub inline fn Bucket.entry(self, slot: Slot) -> Entry {
  Entry { tag: @word(slot), runner: @runner(slot) }
}

pub inline fn Bucket.set(edit self, slot: Slot, entry: Entry) {
  @bytes.store_le64(8 * slot, entry.tag)
  @bytes.store_le32(runners_at + 4 * slot, entry.runner)
}

pub inline fn Bucket.push(edit self, entry: Entry) {
  require @has_room()

  @set(@size(), entry)
  @bytes[size_at] += 1
}

// The last entry moves into the gap, and its slot is cleared.
pub fn Bucket.remove(edit self, slot: Slot) -> Entry {
  require slot < @size()

  removed = @entry(slot)
  @bytes[size_at] -= 1
  @set(slot, @entry(@size()))
  @set(@size(), Entry { tag: unused_tag, runner: 0 })
  removed
}

pub spec fn Bucket.is_clean(self) -> Bool {
  every slot in @size()..slot_count { @word(slot) == unused_tag }
}

inline fn Bucket.word(self, at: Int) -> u64 { @bytes.load_le64(8 * at) }

inline fn Bucket.runner(self, slot: Int) -> u32 { @bytes.load_le32(runners_at + 4 * slot) }
