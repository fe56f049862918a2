// Turns a table into a snapshot, and back. snapshot.stet turns that into bytes.

part of tagtable

fn TagTable.to_snapshot(self) -> Snapshot {
  claim @has_snapshot(result)

  masks = List.filled_by(@count_with_stash(), at => @mask_at(at))
  Snapshot { slots: @slots, seed: @seed, entries: @entries(), masks }
}

fn TagTable.mask_at(self, at: Size) -> u8 {
  require at < @count_with_stash()
  claim @has_mask(at, result)

  var mask: u8 = 0
  for slot in 0..max_slots {
    mask |= u8(@entry_at(Place { bucket: at, slot }) is not none) << slot
  }

  mask
}

// Returns none if no table has this snapshot.
fn TagTable.from_snapshot(saved: Snapshot) -> TagTable? {
  claim every original: TagTable {
    if original.has_snapshot(saved) { result is some(tags) and tags.is_replica_of(original) }
  }

  var tags = TagTable.with_slots(saved.slots, saved.seed)
  prove every original: TagTable { tags.is_on_course(saved, original, Place.start_of(0)) } by {
    loading_starts(tags, saved, original)
  }

  for at, mask in saved.masks {
    invariant tags.slots == saved.slots

    // So far, it's a copy of any table that has this snapshot.
    invariant every original: TagTable { tags.is_on_course(saved, original, Place.start_of(at)) }

    if mask >> max_slots != 0 { return none }
    for slot in 0..max_slots {
      invariant every original: TagTable {
        tags.is_on_course(saved, original, Place { bucket: at, slot })
      }

      place = Place { bucket: at, slot }
      prove every original: TagTable { tags.is_ready_for(saved, original, place) } by {
        next_entry_fits(tags, saved, original, place)
      }

      spec was = tags
      if (mask >> slot) & 1 == 1 {
        entry = try saved.entries.get(tags.size)
        if not tags.put_at(place, entry) { return none }
      }

      prove every original: TagTable { tags.is_on_course(saved, original, place.next_slot()) } by {
        slot_is_loaded(was, tags, saved, original, place)
      }
    }

    prove every original: TagTable {
      tags.is_on_course(saved, original, Place.start_of(at + 1))
    } by {
      bucket_is_loaded(tags, saved, original, at)
    }
  }

  prove every original: TagTable {
    if original.has_snapshot(saved) { tags.is_replica_of(original) }
  } by {
    loading_ends(tags, saved, original)
  }

  if tags.size == saved.entries.size { tags } else { none }
}
