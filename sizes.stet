// Works out how many slots and buckets a table has. A save depends on these numbers, so a change to
// them needs a new version in snapshot.stet.

import ./bucket
import ./compact
import ./compact_bucket

// Slots come in tens, which is a pair of a small table's buckets. Each ten is meant for nine tags.
const slot_step = 2 * bucket.slots_per_bucket
const tags_per_step = 9

// How many slots a table says that it has.
pub type SlotCount = Size where it >= slot_step, it % slot_step == 0

// A large table's pairs of buckets have twelve slots, so it may have this many more than it says.
pub const max_extra_slots = 10

// A list has no more items than this, and a table for so many tags would take petabytes.
pub const max_capacity = 1 << 48

pub fn slots_for(capacity: Size) -> SlotCount {
  require capacity <= max_capacity

  slot_step * max(capacity.ceil_div(tags_per_step), 1)
}

// A table has compact buckets as soon as it's large enough for them.
pub fn is_compact(slots: SlotCount) -> Bool {
  slots >= compact.min_buckets * compact_bucket.slots_per_bucket
}

// How many buckets have these slots. They come in pairs, and this leaves out the empty ones that
// pad a tiny table's list.
pub fn unpadded_count_for(slots: SlotCount) -> Size {
  per_bucket = if is_compact(slots) {
    compact_bucket.slots_per_bucket
  } else {
    bucket.slots_per_bucket
  }

  2 * slots.ceil_div(2 * per_bucket)
}
