// A table's buckets are of one of two kinds, which its size decides.

import ./bucket
import ./compact { CompactBuckets }
import ./compact_bucket { used_slots_add_up }
import ./placement { Placement }
import ./scrambler { Scrambler }
import ./sizes { SlotCount, is_compact, max_extra_slots, unpadded_count_for }
import ./types { Entry, Outcome, Place, Removal, max_slots }
import ./wide { WideBuckets }

pub type Buckets = wide(WideBuckets) | compact(CompactBuckets)

pub fn Buckets.new(slots: SlotCount, seed: u64) -> Buckets {
  claim result.is_valid() and result.entry_count() == 0
  claim every tag: u64 { result.runner_of(tag) is none }
  claim slots <= result.usable_slots() <= slots + max_extra_slots
  claim result.shape() == shape_for(slots, seed)
    and result.unpadded_count() == unpadded_count_for(slots)

  count = unpadded_count_for(slots)
  if is_compact(slots) {
    :compact(CompactBuckets(count, seed))
  } else {
    :wide(WideBuckets(count, seed))
  }
}

pub inline fn Buckets.get(self, tag: u64) -> u32? {
  match self {
    :wide(buckets) => buckets.get(tag)
    :compact(buckets) => buckets.get(tag)
  }
}

pub inline fn Buckets.get_pack(self, tags: [u64], edit runners: [u32?]) {
  require runners.size == tags.size

  match self {
    :wide(buckets) => buckets.get_pack(tags, edit runners)
    :compact(buckets) => buckets.get_pack(tags, edit runners)
  }
}

pub inline fn Buckets.put(edit self, entry: Entry) -> Outcome {
  claim @usable_slots() == (old self).usable_slots() and @shape() == (old self).shape()

  match edit self {
    :wide(buckets) => buckets.put(entry)
    :compact(buckets) => buckets.put(entry)
  }
}

// Stores a new tag in just this slot. Returns false if the bucket isn't one of the tag's homes, or
// can't use that slot next.
pub fn Buckets.put_at(edit self, place: Place, entry: Entry) -> Bool {
  require place.bucket < @unpadded_count(), place.slot < max_slots

  match edit self {
    :wide(buckets) => buckets.put_at(place, entry)
    :compact(buckets) => buckets.put_at(place, entry)
  }
}

pub inline fn Buckets.remove(edit self, tag: u64) -> Removal? {
  match edit self {
    :wide(buckets) => buckets.remove(tag)
    :compact(buckets) => buckets.remove(tag)
  }
}

// Undoes the removal of this entry from this place. The buckets mustn't have changed since.
pub fn Buckets.put_back(edit self, place: Place, entry: Entry) {
  require @can_put_back(place)
  claim every was: Buckets {
    if (old self).is_removal_from(was, place, entry) { identical(self, was) }
  }

  match edit self {
    :wide(buckets) => buckets.put_back(place, entry)
    :compact(buckets) => buckets.put_back(place)
  }
}

fn Buckets.can_put_back(self, place: Place) -> Bool {
  match self {
    :wide(buckets) => buckets.can_put_back(place)
    :compact(buckets) => buckets.can_put_back(place)
  }
}

// How many buckets there are, apart from the empty ones that pad a tiny table's list.
pub fn Buckets.unpadded_count(self) -> Size {
  match self {
    :wide(buckets) => buckets.placement.unpadded_count()
    :compact(buckets) => buckets.list.size
  }
}

pub inline fn Buckets.entry_at(self, place: Place) -> Entry? {
  require place.bucket < @unpadded_count(), place.slot < max_slots

  match self {
    :wide(buckets) => buckets.entry_at(place)
    :compact(buckets) => buckets.entry_at(place)
  }
}

pub spec fn Buckets.place_of(self, tag: u64) -> Place? {
  match self {
    :wide(buckets) => buckets.place_of(tag)
    :compact(buckets) => buckets.place_of(tag)
  }
}

pub spec fn Buckets.entries_before(self, place: Place) -> Int {
  match self {
    :wide(buckets) => buckets.entries_before(place)
    :compact(buckets) => buckets.entries_before(place)
  }
}

pub spec fn Buckets.entry_count(self) -> Int {
  claim 0 <= result <= 1 << 51

  match self {
    :wide(buckets) => buckets.entry_count()
    :compact(buckets) => buckets.entry_count()
  }
}

// The slots in all the buckets, apart from those that pad a tiny table's list.
pub spec fn Buckets.usable_slots(self) -> Int {
  opaque

  match self {
    :wide(buckets) => buckets.placement.unpadded_count() * bucket.slots_per_bucket
    :compact(buckets) => buckets.list.size * compact_bucket.slots_per_bucket
  }
}

// All that decides where a tag's homes are. It never changes.
pub spec type Shape = wide(Placement) | compact(Scrambler, Int)

pub spec fn Buckets.shape(self) -> Shape {
  match self {
    :wide(buckets) => :wide(buckets.placement)
    :compact(buckets) => :compact(buckets.scrambler, buckets.list.size)
  }
}

pub spec fn shape_for(slots: SlotCount, seed: u64) -> Shape {
  opaque

  count = unpadded_count_for(slots)
  if is_compact(slots) {
    :compact(Scrambler(seed), count)
  } else {
    :wide(Placement(count / 2, seed))
  }
}

pub spec fn Buckets.is_valid(self) -> Bool {
  match self {
    :wide(buckets) => buckets.is_valid()
    :compact(buckets) => buckets.is_valid()
  }
}

pub spec fn Buckets.runner_of(self, tag: u64) -> u32? {
  match self {
    :wide(buckets) => buckets.runner_of(tag)
    :compact(buckets) => buckets.runner_of(tag)
  }
}

pub spec fn Buckets.stored_at(self, place: Place) -> Entry? {
  claim if place.bucket < @unpadded_count() and place.slot < max_slots {
    result == @entry_at(place)
  }

  match self {
    :wide(buckets) => buckets.stored_at(place)
    :compact(buckets) => buckets.stored_at(place)
  }
}

pub spec fn Buckets.can_put_at(self, place: Place, tag: u64) -> Bool {
  match self {
    :wide(buckets) => buckets.can_put_at(place, tag)
    :compact(buckets) => buckets.can_put_at(place, tag)
  }
}

pub spec fn Buckets.has_full_homes(self, tag: u64) -> Bool {
  match self {
    :wide(buckets) => buckets.has_full_homes(tag)
    :compact(buckets) => buckets.has_full_homes(tag)
  }
}

pub spec fn Buckets.is_removal_from(self, was: Buckets, place: Place, entry: Entry) -> Bool {
  claim if result { @can_put_back(place) }

  match self {
    :wide(buckets) => was is :wide(before) and buckets.is_removal_from(before, place, entry)
    :compact(buckets) => was is :compact(before) and buckets.is_removal_from(before, place)
  }
}

pub proof fn known_tag_is_stored(either: Buckets, tag: u64) {
  require either.runner_of(tag) is not none
  claim either.place_of(tag) is some(place)
    and place.bucket < either.unpadded_count()
    and place.slot < max_slots
    and either.entry_at(place)?.tag == tag

  if either is :wide(buckets) { wide.known_tag_is_stored(buckets, tag) }
  if either is :compact(buckets) { compact.known_tag_is_stored(buckets, tag) }
}

pub proof fn counts_carry_over(either: Buckets, at: Size) {
  require either.is_valid(), at <= either.unpadded_count()
  claim either.entries_before(Place.end_of(at)) == either.entries_before(Place.start_of(at + 1))
  claim if at == either.unpadded_count() {
    every slot in 0..=max_slots {
      either.entries_before(Place { bucket: at, slot }) == either.entry_count()
    }
  }

  if either is :wide(buckets) and at == either.unpadded_count() {
    prove every slot in 0..=max_slots {
      buckets.entries_before(Place { bucket: at, slot }) == buckets.entry_count()
    } by {
      wide.padding_is_empty(buckets, Place { bucket: at, slot })
    }
  }

  if either is :compact(buckets) and at < buckets.list.size {
    used_slots_add_up(buckets.list[at], 0)
  }
}

pub proof fn entry_fits_again(original: Buckets, fresh: Buckets, place: Place, entry: Entry) {
  require original.is_valid(), fresh.shape() == original.shape()
  require original.stored_at(place) == entry, fresh.stored_at(place) is none
  require if place.slot > 0 {
    previous = Place { ..place, slot: place.slot - 1 }
    fresh.stored_at(previous) == original.stored_at(previous)
  }

  claim fresh.can_put_at(place, entry.tag)

  if original is :compact(one) and fresh is :compact(other) {
    compact.entry_fits_again(one, other, place, entry)
  }
}

// A removal fills no bucket. Without this step, the proof of `replace` needs a long search.
pub proof fn homes_were_full(now: Buckets, was: Buckets, place: Place, entry: Entry, tag: u64) {
  require now.is_removal_from(was, place, entry), now.has_full_homes(tag)
  claim was.has_full_homes(tag)
}
