// A bucket that holds six entries in one cache line, by storing 48 bits for each tag in place
// of 64. compact.stet works out the rest from where the bucket is.
//
// These are its 64 bytes. The numbers are little-endian.
//
//   Bytes 0 to 23    six checks, of 32 bits each
//   Bytes 24 to 47   six runners, of 32 bits each
//   Bytes 48 to 59   six rests, of 16 bits each
//   Bytes 60 to 63   the flags: bits 0 to 5 say which slots are used, bits 6 to 15 are always
//                    clear, and bits 16 to 31 are the marks
//
// A slot's check and rest make up its key, whose bits come from the tag's hash.
//
//   Check, bits 0 to 31   bits 0 to 31 of the hash, of which 27 to 30 also choose the tag's mark
//   Rest, bit 0           set if the entry is away from its first home
//   Rest, bits 1 to 15    bits 32 to 46 of the hash
//
// The hash's bits 47 to 63 aren't stored, since they follow from the key and the tag's first home.

part proofs/compact_bucket

pub const slots_per_bucket = 6

pub type Slot = Int where 0 <= it < slots_per_bucket

// A search compares the checks of all the slots at once, and only looks at the rest of a key whose
// check matches.
pub data Key { check: u32, rest: u16 }

pub inline fn Key.is_away(self) -> Bool { @rest & 1 == 1 }

// The same tag's key in its other home.
pub inline fn Key.moved(self) -> Key { Key { check: @check, rest: @rest ^ 1 } }

// These are bytes, and not fields, so that one vector of 32 can be loaded over the six checks.
pub type CompactBucket { bytes: [u8; 64] = [0; 64] }

const checks_at = 0
const runners_at = 24
const rests_at = 48
const flags_at = 60

// The flags of a full bucket that has no marks.
const all_used: u32 = (1 << slots_per_bucket) - 1

pub fn CompactBucket.new() -> CompactBucket {
  claim result.size() == 0 and result.has_no_repeats()
  claim every key: Key { result.lacks(key) }

  CompactBucket {}
}

pub inline fn CompactBucket.is_used(self, slot: Slot) -> Bool { (@flags() >> slot) & 1 == 1 }

pub spec fn CompactBucket.size(self) -> Int { (@flags() & all_used).count_ones() }

pub inline fn CompactBucket.has_room(self) -> Bool { @flags() & all_used != all_used }

// It has room, and none of its own tags has ever been stored elsewhere.
pub inline fn CompactBucket.is_open(self) -> Bool {
  claim if result {
    @has_room() and every key: Key { not @has_mark(key) }
  }

  // One comparison tests both. Any mark makes the flags larger than `all_used`, and with no marks
  // they're smaller just if a slot is free.
  @flags() < all_used
}

// A bucket starts on a cache line, as test/alignment.py checks. A list's own `prefetch` doesn't
// know that, and asks twice.
pub inline fn CompactBucket.prefetch(self) { @bytes.prefetch(0) }

pub inline fn CompactBucket.key(self, slot: Slot) -> Key {
  Key { check: @bytes.load_le32(checks_at + 4 * slot), rest: @bytes.load_le16(rests_at + 2 * slot) }
}

pub inline fn CompactBucket.runner(self, slot: Slot) -> u32 {
  @bytes.load_le32(runners_at + 4 * slot)
}

// Returns a mask with a bit for each used slot that has this check.
pub inline fn CompactBucket.candidates(self, check: u32) -> u32 {
  claim result < 1 << slots_per_bucket
  claim every slot in 0..slots_per_bucket {
    ((result >> slot) & 1 == 1) == (@is_used(slot) and @key(slot).check == check)
  }

  claim every key: Key {
    if key.check == check {
      if result == 0 {
        @lacks(key)
      } else if @key(result.trailing_zeros()).rest == key.rest {
        @runner_of(key) == @runner(result.trailing_zeros())
      }
    }
  }

  // A whole vector has eight lanes. The last two hold runners, and `all_used` masks them off.
  var found: u32 = 0
  for lane in 0..8 {
    found |= if @bytes.load_le32(checks_at + 4 * lane) == check { u32(1) << lane } else { 0 }
  }

  found & @flags() & all_used
}

pub inline fn CompactBucket.find(self, key: Key) -> Slot? {
  claim if result is some(slot) {
    @has_at(slot, key) and @runner_of(key) == @runner(slot)
  } else {
    @lacks(key)
  }

  var left = @candidates(key.check)
  while left != 0 {
    invariant left < 1 << slots_per_bucket
    invariant every slot in 0..slots_per_bucket {
      if (left >> slot) & 1 == 1 {
        @is_used(slot) and @key(slot).check == key.check
      } else {
        not @has_at(slot, key)
      }
    }

    slot = left.trailing_zeros()
    if @key(slot).rest == key.rest { return slot }
    left &= left - 1
  }

  none
}

pub inline fn CompactBucket.set_runner(edit self, slot: Slot, runner: u32) {
  spec was = old self

  claim @flags() == was.flags() and @differs_only_at(was, slot) and @keeps_marks_of(was)
  claim @key(slot) == was.key(slot) and @runner(slot) == runner

  @bytes.store_le32(runners_at + 4 * slot, runner)
}

pub inline fn CompactBucket.set(edit self, slot: Slot, key: Key, runner: u32) {
  claim @flags() == (old self).flags()
    and @differs_only_at(old self, slot)
    and @keeps_marks_of(old self)
  claim @key(slot) == key and @runner(slot) == runner

  @bytes.store_le32(checks_at + 4 * slot, key.check)
  @bytes.store_le16(rests_at + 2 * slot, key.rest)
  @set_runner(slot, runner)
}

pub inline fn CompactBucket.push(edit self, key: Key, runner: u32) {
  spec was = old self

  require @has_room()
  claim @size() == was.size() + 1 and @keeps_marks_of(was)
  claim if was.has_no_repeats() and was.lacks(key) {
    @has_no_repeats() and every other: Key {
      @runner_of(other) == if other == key { some(runner) } else { was.runner_of(other) }
    }
  }

  // The entry takes the lowest clear flag. Adding 1 carries into just that bit, and the `|` puts
  // back the ones below it. The bucket has room, so the carry never gets past the slots' flags.
  flags = @flags()
  @set((~flags).trailing_zeros(), key, runner)
  @set_flags(flags | (flags + 1))
  proof slot_is_changed(was, self, (~flags).trailing_zeros())
}

// Like `push`, but for any unused slot, and not just the first.
pub fn CompactBucket.fill(edit self, slot: Slot, key: Key, runner: u32) {
  spec was = old self

  require not @is_used(slot)
  claim @size() == was.size() + 1 and @keeps_marks_of(was)
  claim @differs_only_at(was, slot) and @has_at(slot, key) and @runner(slot) == runner
  claim if was.has_no_repeats() and was.lacks(key) {
    @has_no_repeats() and every other: Key {
      @runner_of(other) == if other == key { some(runner) } else { was.runner_of(other) }
    }
  }

  @set(slot, key, runner)
  @set_flags(@flags() | (u32(1) << slot))
  proof slot_is_changed(was, self, slot)
}

pub inline fn CompactBucket.remove(edit self, slot: Slot) -> u32 {
  spec was = old self

  claim @keeps_marks_of(was) and result == was.runner(slot)
  claim if was.is_used(slot) { @size() == was.size() - 1 and @is_removal_from(was, slot) }
  claim if was.is_used(slot) and was.has_no_repeats() {
    @has_no_repeats() and every other: Key {
      @runner_of(other) == if other == was.key(slot) { none } else { was.runner_of(other) }
    }
  }

  @set_flags(@flags() & ~(u32(1) << slot))
  proof slot_is_changed(was, self, slot)
  @runner(slot)
}

// Undoes `remove`, which leaves the key and the runner in their slot.
pub fn CompactBucket.put_back(edit self, slot: Slot) {
  claim every was: CompactBucket {
    if (old self).is_removal_from(was, slot) { identical(self, was) }
  }

  @set_flags(@flags() | (u32(1) << slot))
}

// A bucket is marked when a tag that has it as its first home is stored in its second. A tag has
// one of sixteen marks, so a search for a tag whose mark is missing can skip the second home. Marks
// are never taken off, since tags share them. A stale one only costs that second look.
pub inline fn CompactBucket.mark(edit self, key: Key) {
  spec was = old self

  claim @has_mark(key) and @keeps_marks_of(was)
  claim @size() == was.size()
    and @has_room() == was.has_room()
    and @has_no_repeats() == was.has_no_repeats()
  claim every other: Key { @runner_of(other) == was.runner_of(other) }
  claim every slot in 0..slots_per_bucket {
    @is_used(slot) == was.is_used(slot) and @is_same_at(was, slot)
  }

  @set_flags(@flags() | mark_of(key))
}

pub inline fn CompactBucket.is_marked(self, key: Key) -> Bool {
  claim result == @has_mark(key)

  @flags() & mark_of(key) != 0
}

// `>> 27` leaves the check's top five bits, a number from 0 to 31. `| 16` sets the highest of them,
// so that the other four choose one of the flags from 16 to 31. Both of a tag's keys have the same
// check, and so the same mark.
inline fn mark_of(key: Key) -> u32 { u32(1) << Int((key.check >> 27) | 16) }

inline fn CompactBucket.flags(self) -> u32 { @bytes.load_le32(flags_at) }

inline fn CompactBucket.set_flags(edit self, flags: u32) {
  claim @flags() == flags and @differs_only_in_flags(old self)
  claim every slot in 0..slots_per_bucket { @is_same_at(old self, slot) }

  @bytes.store_le32(flags_at, flags)
}

// The plainest search, in whose terms the claims say what a bucket holds.
pub spec fn CompactBucket.runner_of(self, key: Key) -> u32? {
  opaque

  @runner(try @slot_of(key))
}

pub spec fn CompactBucket.slot_of(self, key: Key) -> Slot? {
  for slot in 0..slots_per_bucket {
    if @has_at(slot, key) { return slot }
  }

  none
}

pub spec fn CompactBucket.used_before(self, end: Int) -> Int {
  opaque

  var count = 0
  for slot in 0..slots_per_bucket { count += Int(slot < end and @is_used(slot)) }
  count
}

pub spec fn CompactBucket.lacks(self, key: Key) -> Bool { @runner_of(key) is none }

pub spec fn CompactBucket.has_at(self, slot: Slot, key: Key) -> Bool {
  @is_used(slot) and @key(slot) == key
}

pub spec fn CompactBucket.has_no_repeats(self) -> Bool {
  opaque

  every slot in 0..slots_per_bucket {
    every earlier in 0..slot { not (@is_used(slot) and @has_at(earlier, @key(slot))) }
  }
}

pub spec fn CompactBucket.has_mark(self, key: Key) -> Bool {
  opaque

  @flags() & mark_of(key) != 0
}

pub spec fn CompactBucket.keeps_marks_of(self, was: CompactBucket) -> Bool {
  every key: Key {
    if was.has_mark(key) { @has_mark(key) }
  }
}

spec fn CompactBucket.is_same_at(self, was: CompactBucket, slot: Slot) -> Bool {
  @key(slot) == was.key(slot) and @runner(slot) == was.runner(slot)
}

pub spec fn CompactBucket.has_slots_of(self, was: CompactBucket) -> Bool {
  every slot in 0..slots_per_bucket {
    @is_used(slot) == was.is_used(slot) and @is_same_at(was, slot)
  }
}

pub spec fn CompactBucket.differs_only_at(self, was: CompactBucket, changed: Slot) -> Bool {
  every slot in 0..slots_per_bucket {
    slot == changed or (@is_used(slot) == was.is_used(slot) and @is_same_at(was, slot))
  }
}

spec fn CompactBucket.differs_only_in_flags(self, was: CompactBucket) -> Bool {
  opaque

  every at in 0..flags_at { @bytes[at] == was.bytes[at] }
}

// Nothing has changed but this slot's flag, which is now clear.
pub spec fn CompactBucket.is_removal_from(self, was: CompactBucket, gone: Slot) -> Bool {
  opaque

  claim if result { @has_room() }

  was.is_used(gone) and @flags() == was.flags() & ~(u32(1) << gone) and @differs_only_in_flags(was)
}
