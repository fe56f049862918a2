// A bucket holds up to five tags and their runners, in one cache line.

pub const slot_count = 5

pub type Slot = Int where 0 <= it < slot_count

pub data Entry { tag: u64, runner: u32 }

// What came of storing an entry. If there was no room, nothing has changed.
pub type Outcome = added | replaced | no_room

// The fields add up to 40 + 20 + 4 = 64 bytes, with no padding. The entries are in the first `size`
// slots, so no tag has to be set aside to mean "empty".
pub type Bucket {
  pub readonly tags: [u64; slot_count] = [0; slot_count],
  pub readonly runners: [u32; slot_count] = [0; slot_count],
  pub readonly size: u32 = 0,
} where size <= slot_count

pub fn Bucket.new() -> Bucket { Bucket {} }

pub inline fn Bucket.has_room(self) -> Bool { @size < slot_count }

// Returns a mask with a bit for each slot that holds the tag. It compares all five slots without a
// branch, since a processor can't predict which one will match.
pub inline fn Bucket.matches(self, tag: u64) -> u32 {
  claim result < 1 << slot_count
  claim every slot in 0..slot_count {
    ((result >> slot) & 1 == 1) == (slot < @size and @tags[slot] == tag)
  }

  var found: u32 = 0
  for slot in 0..slot_count {
    found |= if @tags[slot] == tag { u32(1) << slot } else { 0 }
  }

  found & ((u32(1) << Int(@size)) - 1)
}

pub inline fn Bucket.find(self, tag: u64) -> Slot? {
  found = @matches(tag)
  if found == 0 { none } else { found.trailing_zeros() }
}

pub inline fn Bucket.entry(self, slot: Slot) -> Entry {
  Entry { tag: @tags[slot], runner: @runners[slot] }
}

pub inline fn Bucket.set(edit self, slot: Slot, entry: Entry) {
  @tags[slot] = entry.tag
  @runners[slot] = entry.runner
}

pub inline fn Bucket.push(edit self, entry: Entry) {
  require @has_room()

  @set(@size, entry)
  @size += 1
}

// The last entry moves into the gap, and its slot is cleared.
pub fn Bucket.remove(edit self, slot: Slot) -> Entry {
  require slot < @size

  removed = @entry(slot)
  @size -= 1
  @set(slot, @entry(@size))
  @set(@size, Entry { tag: 0, runner: 0 })
  removed
}
