part of compact_bucket

// What a change to one slot does to the search for each key.
pub proof fn slot_is_changed(was: CompactBucket, now: CompactBucket, slot: Slot) {
  spec adds_a_repeat =
    now.is_used(slot) and not was.has_at(slot, now.key(slot)) and not was.lacks(now.key(slot))

  require now.differs_only_at(was, slot)

  claim if was.has_no_repeats() and not adds_a_repeat { now.has_no_repeats() }
  claim if was.has_no_repeats() and now.has_no_repeats() {
    every key: Key {
      now.runner_of(key)
        == if now.has_at(slot, key) {
          some(now.runner(slot))
        } else if was.has_at(slot, key) {
          none
        } else {
          was.runner_of(key)
        }
    }
  }

  if was.has_no_repeats() and now.has_no_repeats() {
    prove every key: Key {
      now.runner_of(key)
        == if now.has_at(slot, key) {
          some(now.runner(slot))
        } else if was.has_at(slot, key) {
          none
        } else {
          was.runner_of(key)
        }
    } by {
      search_finds_any_slot(was, key)
      search_finds_any_slot(now, key)
    }
  }
}

pub proof fn search_finds_any_slot(bucket: CompactBucket, key: Key) {
  claim bucket.lacks(key) == every slot in 0..slots_per_bucket { not bucket.has_at(slot, key) }
  claim every slot in 0..slots_per_bucket {
    if bucket.has_no_repeats() and bucket.has_at(slot, key) {
      bucket.slot_of(key) == slot and bucket.runner_of(key) == bucket.runner(slot)
    }
  }
}

pub proof fn used_slots_add_up(bucket: CompactBucket, slot: Slot) {
  claim bucket.used_before(slot + 1) == bucket.used_before(slot) + Int(bucket.is_used(slot))
  claim bucket.used_before(0) == 0 and bucket.used_before(slots_per_bucket) == bucket.size()
}
