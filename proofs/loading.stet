// Why a saved table loads as it was, and a damaged one doesn't load.

part of tagtable

// A saved table always loads, and every tag then gives what it gave before, from the same slot.
pub proof fn saved_table_loads(original: TagTable) {
  claim TagTable.load(original.save()) returns loaded
    and loaded.size == original.size
    and loaded.slot_count() == original.slot_count()
    and loaded.is_replica_of(original)
    and every tag: Tag { loaded.get(tag) == original.get(tag) }
}

// A save that's cut short or lengthened is refused.
pub proof fn resized_save_is_refused(original: TagTable, saved: [u8], bytes: [u8]) {
  require saved == original.save(), bytes.size != saved.size
  require saved.starts_with(bytes) or bytes.starts_with(saved)
  claim TagTable.load(bytes) fails

  // If these bytes were a save too, the shorter of the two would be the start of the longer.
  if Snapshot.decode(bytes) returns other {
    if bytes.size < saved.size {
      snapshot.size_is_settled(other, bytes, original.to_snapshot(), saved)
    } else {
      snapshot.size_is_settled(original.to_snapshot(), saved, other, bytes)
    }
  }
}

// So is a save with any one byte changed.
pub proof fn changed_save_is_refused(
  original: TagTable,
  saved: [u8],
  bytes: [u8],
  at: Size,
  byte: u8,
) {
  require saved == original.save(), at < saved.size, byte != saved[at]
  require bytes == saved.with_item_at(at, byte)
  claim TagTable.load(bytes) fails

  if Snapshot.decode(bytes) succeeds { snapshot.byte_is_settled(saved, bytes, at, byte) }
}

// It has the same seed, and the same entry in each slot. A large table's marks may differ.
spec fn TagTable.is_replica_of(self, original: TagTable) -> Bool {
  (@slots, @seed, @size) == (original.slots, original.seed, original.size)
    and (every place: Place { @stored_at(place) == original.stored_at(place) })
    and every tag: Tag {
      runner_in(@stash, @buckets, tag) == runner_in(original.stash, original.buckets, tag)
    }
}

spec fn TagTable.stored_at(self, place: Place) -> Entry? {
  opaque

  claim result == if @has_place(place) { @entry_at(place) } else { none }

  if not @has_place(place) { return none }
  if place.bucket < @stash_at() { return @buckets.stored_at(place) }
  if place.slot < @stash.size { @stash.entry(place.slot) } else { none }
}

spec fn TagTable.has_snapshot(self, saved: Snapshot) -> Bool {
  (saved.slots, saved.seed) == (@slots, @seed)
    and @has_in_order(saved.entries)
    and every at, mask in saved.masks { @has_mask(at, mask) }
}

spec fn TagTable.has_mask(self, at: Size, mask: u8) -> Bool {
  mask >> max_slots == 0 and every slot in 0..max_slots {
    ((mask >> slot) & 1 == 1) == (@stored_at(Place { bucket: at, slot }) is not none)
  }
}

spec fn TagTable.is_blank(self) -> Bool {
  @size == 0
    and (every place: Place { @stored_at(place) is none })
    and every tag: Tag { runner_in(@stash, @buckets, tag) is none }
}

spec fn TagTable.can_put_at(self, place: Place, tag: Tag) -> Bool {
  runner_in(@stash, @buckets, tag) is none
    and if place.bucket < @stash_at() {
      @buckets.can_put_at(place, tag)
    } else {
      place.slot == @stash.size and @stash.has_room()
    }
}

spec fn TagTable.is_addition_to(self, was: TagTable, filled: Place, entry: Entry) -> Bool {
  (@slots, @seed) == (was.slots, was.seed)
    and @size == was.size + 1
    and (every place: Place {
      @stored_at(place) == if place == filled { some(entry) } else { was.stored_at(place) }
    })
    and every tag: Tag {
      runner_in(@stash, @buckets, tag)
        == if tag == entry.tag {
          some(entry.runner)
        } else {
          runner_in(was.stash, was.buckets, tag)
        }
    }
}

// If the snapshot is the original's, this has the original's entries before this place, in their
// slots.
spec fn TagTable.is_on_course(self, saved: Snapshot, original: TagTable, end: Place) -> Bool {
  opaque

  if not original.has_snapshot(saved) { return true }
  (@slots, @seed) == (original.slots, original.seed)
    and @is_copy_up_to(original, end)
    and every place: Place {
      @stored_at(place) == if place.is_before(end) { original.stored_at(place) } else { none }
    }
}

// If the original has an entry in this slot, it's the snapshot's next one, and won't be refused.
spec fn TagTable.is_ready_for(self, saved: Snapshot, original: TagTable, place: Place) -> Bool {
  if original.has_snapshot(saved) and original.stored_at(place) is some(entry) {
    saved.entries.get(@size) == entry and @can_put_at(place, entry.tag)
  } else {
    true
  }
}

proof fn loading_starts(tags: TagTable, saved: Snapshot, original: TagTable) {
  require tags.is_blank(), tags.slots == saved.slots, tags.seed == saved.seed
  claim tags.is_on_course(saved, original, Place.start_of(0))
}

proof fn next_entry_fits(tags: TagTable, saved: Snapshot, original: TagTable, place: Place) {
  require tags.is_on_course(saved, original, place)
  claim tags.is_ready_for(saved, original, place)

  if original.has_snapshot(saved) and original.stored_at(place) is some(entry) {
    prove saved.entries.get(tags.size) == entry
    prove tags.stored_at(place) is none
    if place.slot > 0 {
      previous = Place { ..place, slot: place.slot - 1 }
      prove tags.stored_at(previous) == original.stored_at(previous)
    }

    if place.bucket < original.stash_at() {
      buckets.entry_fits_again(original.buckets, tags.buckets, place, entry)
    }
  }
}

proof fn slot_is_loaded(
  was: TagTable,
  now: TagTable,
  saved: Snapshot,
  original: TagTable,
  place: Place,
) {
  require place.bucket < saved.masks.size,
    place.slot < max_slots,
    was.is_on_course(saved, original, place)
  require if (saved.masks[place.bucket] >> place.slot) & 1 == 1 {
    saved.entries.get(was.size) is some(entry) and now.is_addition_to(was, place, entry)
  } else {
    identical(now, was)
  }

  claim now.is_on_course(saved, original, place.next_slot())

  next_entry_fits(was, saved, original, place)
  prove every tag: Tag { original.is_stored_if_known(tag) } by {
    known_tag_is_stored(original, tag)
  }
}

proof fn bucket_is_loaded(tags: TagTable, saved: Snapshot, original: TagTable, at: Size) {
  require at < saved.masks.size, tags.is_on_course(saved, original, Place.end_of(at))
  claim tags.is_on_course(saved, original, Place.start_of(at + 1))

  if original.has_snapshot(saved) { buckets.counts_carry_over(original.buckets, at) }
}

proof fn loading_ends(tags: TagTable, saved: Snapshot, original: TagTable) {
  require original.has_snapshot(saved),
    tags.is_on_course(saved, original, Place.start_of(saved.masks.size))
  claim tags.is_replica_of(original)
}
