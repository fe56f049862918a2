// The stash takes the tags that don't fit in their own buckets. It's nearly always empty.

part of tagtable

inline fn TagTable.stashed(self, tag: Tag) -> bucket.Slot? {
  if @stash.size == 0 { none } else { @stash.find(tag) }
}

// Returns false, with nothing changed, if the stash is full and none of its tags can leave.
fn add_to_stash(edit stash: Bucket, edit buckets: Buckets, entry: Entry) -> Bool {
  spec is_new = (old buckets).is_valid()
    and is_stash_for(old stash, old buckets)
    and runner_in(old stash, old buckets, entry.tag) is none

  claim never panics
  claim if is_new { buckets.is_valid() and is_stash_for(stash, buckets) }
  claim buckets.usable_slots() == (old buckets).usable_slots()
  claim buckets.shape() == (old buckets).shape()
  claim if is_new {
    buckets.entry_count() + stash.size == (old buckets).entry_count() + old stash.size + Int(result)
  }

  claim if result and is_new {
    every tag: Tag {
      runner_in(stash, buckets, tag)
        == if tag == entry.tag {
          some(entry.runner)
        } else {
          runner_in(old stash, old buckets, tag)
        }
    }
  }

  claim if not result {
    identical(stash, old stash) and identical(buckets, old buckets) and not stash.has_room()
  }

  if stash.has_room() {
    stash.push(entry)
    return true
  }

  // Removals may have made room for a tag since it was stashed. If it stayed for good, a table
  // whose tags come and go would in time have no stash to fall back on.
  for slot in 0..bucket.slots_per_bucket {
    invariant identical(stash, old stash) and identical(buckets, old buckets)

    prove if is_new { stash.runner_of(stash.tags[slot]) == stash.runners[slot] }
    if buckets.put(stash.entry(slot)) is not :no_room {
      stash.set(slot, entry)
      return true
    }
  }

  false
}

// A tag that's in the stash is there just once, and isn't in the buckets.
spec fn is_stash_for(stash: Bucket, buckets: Buckets) -> Bool {
  stash.has_no_repeats() and every tag: Tag { stash.lacks(tag) or buckets.runner_of(tag) is none }
}
