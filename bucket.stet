// A bucket holds up to five tags and their runners, in one cache line.

import ./types { Entry }

pub const slots_per_bucket = 5

pub type Slot = Int where 0 <= it < slots_per_bucket

// What an unused slot holds. It's an ordinary tag too, so only `size` says which slots are used.
pub const unused_tag: u64 = 0

// The fields add up to 40 + 20 + 4 = 64 bytes, with no padding. The entries are in the first `size`
// slots.
pub type Bucket {
  pub readonly tags: [u64; slots_per_bucket] = [unused_tag; slots_per_bucket],
  pub readonly runners: [u32; slots_per_bucket] = [0; slots_per_bucket],
  pub readonly size: u32 = 0,
} where size <= slots_per_bucket
  // No tag lingers in an unused slot, where `runner_in_either` would find it.
  claim every slot in @size..slots_per_bucket { @tags[slot] == unused_tag }

pub fn Bucket.new() -> Bucket { Bucket {} }

pub inline fn Bucket.has_room(self) -> Bool { @size < slots_per_bucket }

// Returns a mask with a bit for each slot that holds the tag. It compares all five slots without a
// branch, since a processor can't predict which one will match.
pub inline fn Bucket.matches(self, tag: u64) -> u32 {
  claim result < 1 << slots_per_bucket
  claim every slot in 0..slots_per_bucket {
    ((result >> slot) & 1 == 1) == (slot < @size and @tags[slot] == tag)
  }

  var found: u32 = 0
  for slot in 0..slots_per_bucket {
    found |= if @tags[slot] == tag { u32(1) << slot } else { 0 }
  }

  found & ((u32(1) << Int(@size)) - 1)
}

pub inline fn Bucket.find(self, tag: u64) -> Slot? {
  claim if result is some(slot) {
    slot < @size and @tags[slot] == tag and @runner_of(tag) == @runners[slot]
  } else {
    @runner_of(tag) is none
  }

  found = @matches(tag)
  if found == 0 { none } else { found.trailing_zeros() }
}

// Searches two buckets at once, without a branch. It doesn't look at their sizes, so it would find
// `unused_tag` in any that isn't full.
pub inline fn runner_in_either(first: Bucket, second: Bucket, tag: u64) -> u32? {
  claim if tag != unused_tag {
    (result is none) == (first.matches(tag) == 0 and second.matches(tag) == 0)
  }

  claim if tag != unused_tag and (first.runner_of(tag) is none or second.runner_of(tag) is none) {
    result == (first.runner_of(tag) else second.runner_of(tag))
  }

  // One vector holds four of a bucket's tags. If none of those matches, only the last slot can.
  last = slots_per_bucket - 1
  var found: u32 = 0
  for at in 0..last {
    found |= if (first.tags[at] == tag) | (second.tags[at] == tag) { u32(1) << at } else { 0 }
  }

  slot = (found | (u32(1) << last)).trailing_zeros()
  home = if first.tags[slot] == tag { first } else { second }
  runner = home.runners[slot]
  if home.tags[slot] == tag { runner } else { none }
}

pub inline fn Bucket.entry(self, slot: Slot) -> Entry {
  Entry { tag: @tags[slot], runner: @runners[slot] }
}

pub inline fn Bucket.set(edit self, slot: Slot, entry: Entry) {
  spec was = old self

  require slot < @size
  claim @size == was.size
  claim if was.has_no_repeats() and (was.tags[slot] == entry.tag or was.lacks(entry.tag)) {
    @has_no_repeats() and every tag: u64 {
      @runner_of(tag)
        == if tag == entry.tag {
          some(entry.runner)
        } else if tag == was.tags[slot] {
          none
        } else {
          was.runner_of(tag)
        }
    }
  }

  @tags[slot] = entry.tag
  @runners[slot] = entry.runner
}

pub inline fn Bucket.push(edit self, entry: Entry) {
  spec was = old self

  require @has_room()
  claim @size == was.size + 1
  claim if was.has_no_repeats() and was.lacks(entry.tag) {
    @has_no_repeats() and every tag: u64 {
      @runner_of(tag) == if tag == entry.tag { some(entry.runner) } else { was.runner_of(tag) }
    }
  }

  @size += 1
  @set(@size - 1, entry)
}

// Pushes the entry if that would put it in this slot, and otherwise returns false.
pub fn Bucket.push_at(edit self, slot: Size, entry: Entry) -> Bool {
  if slot != @size or not @has_room() { return false }
  @push(entry)
  true
}

// The last entry moves into the gap, and its slot is cleared.
pub fn Bucket.remove(edit self, slot: Slot) -> Entry {
  spec was = old self

  require slot < @size
  claim @size == was.size - 1 and result == was.entry(slot) and @is_removal_from(was, slot)
  claim if was.has_no_repeats() {
    @has_no_repeats() and every tag: u64 {
      @runner_of(tag) == if tag == result.tag { none } else { was.runner_of(tag) }
    }
  }

  removed = @entry(slot)
  @set(slot, @entry(@size - 1))
  @set(@size - 1, Entry { tag: unused_tag, runner: 0 })
  @size -= 1
  removed
}

// Undoes `remove`. The entry that moved into the gap goes back to the end.
pub fn Bucket.put_back(edit self, slot: Slot, entry: Entry) {
  require @has_room(), slot <= @size
  claim every was: Bucket {
    if (old self).is_removal_from(was, slot) and was.entry(slot) == entry { identical(self, was) }
  }

  @push(@entry(slot))
  @set(slot, entry)
}

// The plainest search, in whose terms the claims say what a bucket holds.
pub spec fn Bucket.runner_of(self, tag: u64) -> u32? {
  opaque

  for slot in 0..slots_per_bucket {
    if slot < @size and @tags[slot] == tag { return @runners[slot] }
  }

  none
}

pub spec fn Bucket.lacks(self, tag: u64) -> Bool { @runner_of(tag) is none }

// It's what's left once this slot's entry has gone, and the last has taken its place.
pub spec fn Bucket.is_removal_from(self, was: Bucket, gone: Int) -> Bool {
  0 <= gone <= @size and @size == was.size - 1 and every slot in 0..slots_per_bucket {
    slot == @size or @entry(slot) == was.entry(if slot == gone { @size } else { slot })
  }
}

pub spec fn Bucket.has_no_repeats(self) -> Bool {
  opaque

  every slot in 0..slots_per_bucket {
    every earlier in 0..slot { slot >= @size or @tags[earlier] != @tags[slot] }
  }
}
