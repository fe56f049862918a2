part of tagtable

// No two slots, in the buckets or the stash, hold the same tag.
internal proof fn no_tag_is_stored_twice(tags: TagTable, one: Place, other: Place) {
  require tags.has_place(one), tags.has_place(other), one != other
  claim if tags.entry_at(one) is some(entry) { tags.entry_at(other)?.tag != entry.tag }
}

// A tag only gives a runner if some slot holds that very tag.
pub proof fn known_tag_is_stored(tags: TagTable, tag: Tag) {
  claim tags.is_stored_if_known(tag)

  if tags.buckets.runner_of(tag) is not none { buckets.known_tag_is_stored(tags.buckets, tag) }
}

// What a box that makes two calls is left with, or none if either is refused.
fn TagTable.after_two_calls(self, lost: Tag, spare: Tag) -> TagTable? {
  var tags = copy self
  runner = try tags.remove(lost)
  tags.insert(spare, runner) catch _ { return none }
  tags
}

spec fn TagTable.is_stored_if_known(self, tag: Tag) -> Bool {
  runner_in(@stash, @buckets, tag) is none
    or (@place_of(tag) is some(place) and @has_place(place) and @entry_at(place)?.tag == tag)
}

spec fn TagTable.has_place(self, place: Place) -> Bool {
  place.bucket <= @stash_at() and place.slot < max_slots
}

// The bucket and the slot where a plain search for the tag ends.
spec fn TagTable.place_of(self, tag: Tag) -> Place? {
  if @stash.find(tag) is some(slot) {
    Place { bucket: @stash_at(), slot }
  } else {
    @buckets.place_of(tag)
  }
}

spec fn TagTable.entries_before(self, place: Place) -> Int {
  if place.bucket > @stash_at() { return @size }
  @buckets.entries_before(place)
    + if place.bucket == @stash_at() { min(place.slot, Int(@stash.size)) } else { 0 }
}

// It has just the entries that the original has before this place.
spec fn TagTable.is_copy_up_to(self, original: TagTable, end: Place) -> Bool {
  @size == original.entries_before(end) and every tag: Tag {
    is_copied = original.place_of(tag) is some(place) and place.is_before(end)
    runner_in(@stash, @buckets, tag)
      == if is_copied { runner_in(original.stash, original.buckets, tag) } else { none }
  }
}

// How many entries are stored before this tag's.
spec fn TagTable.rank_of(self, tag: Tag) -> Int? { @entries_before(try @place_of(tag)) }

// These are just the table's entries, in the order of their slots.
spec fn TagTable.has_in_order(self, entries: [Entry]) -> Bool {
  entries.size == @size and @ranks_all(entries) and every tag: Tag {
    runner_in(@stash, @buckets, tag) is none or any entry in entries { entry.tag == tag }
  }
}

// The same, for the first `count` entries.
spec fn TagTable.is_listed_up_to(self, entries: [Entry], count: Int) -> Bool {
  entries.size == count and @ranks_all(entries) and every tag: Tag {
    if @is_among_first(tag, count) {
      any entry in entries { entry.tag == tag }
    }
  }
}

// It has just the original's first `count` entries.
spec fn TagTable.has_first_of(self, original: TagTable, count: Int) -> Bool {
  @size == count and every tag: Tag {
    runner_in(@stash, @buckets, tag)
      == if original.is_among_first(tag, count) {
        runner_in(original.stash, original.buckets, tag)
      } else {
        none
      }
  }
}

spec fn TagTable.is_among_first(self, tag: Tag, count: Int) -> Bool {
  runner_in(@stash, @buckets, tag) is not none and @rank_of(tag) is some(rank) and rank < count
}

spec fn TagTable.ranks_all(self, entries: [Entry]) -> Bool {
  every rank, entry in entries {
    @rank_of(entry.tag) == rank and runner_in(@stash, @buckets, entry.tag) == entry.runner
  }
}

// No other tag has the same rank as this entry's.
proof fn entry_has_its_rank(tags: TagTable, place: Place, entry: Entry) {
  spec rank = tags.entries_before(place)

  require tags.has_place(place), tags.entry_at(place) == entry

  claim rank < tags.size and not tags.is_among_first(entry.tag, rank)
  claim every tag: Tag {
    tags.is_among_first(tag, rank + 1) == (tag == entry.tag or tags.is_among_first(tag, rank))
  } by {
    known_tag_is_stored(tags, tag)
    if tags.place_of(tag) is some(other) and tags.has_place(other) {
      if other.is_before(place) { counts_rise(tags, other.next_slot(), place) }
      if place.is_before(other) { counts_rise(tags, place.next_slot(), other) }
    }
  }
}

proof fn every_tag_has_a_rank(tags: TagTable) {
  claim every tag: Tag {
    tags.is_among_first(tag, tags.size) == (runner_in(tags.stash, tags.buckets, tag) is not none)
      and not tags.is_among_first(tag, 0)
  } by {
    known_tag_is_stored(tags, tag)
    if tags.place_of(tag) is some(place) and tags.has_place(place) {
      counts_rise(tags, Place.start_of(0), place)
    }
  }
}

// A later place has at least as many entries before it.
proof fn counts_rise(tags: TagTable, from: Place, to: Place) {
  require not to.is_before(from), from.slot <= max_slots, to.slot <= max_slots
  require to.bucket <= tags.count_with_stash()
  decreases (to.bucket - from.bucket) * (max_slots + 1) + to.slot - from.slot
  claim tags.entries_before(from) <= tags.entries_before(to)

  if from == to or from.bucket == tags.count_with_stash() { return }
  if from.slot < max_slots {
    prove tags.entries_before(from.next_slot())
      == tags.entries_before(from) + Int(tags.entry_at(from) is not none)
    counts_rise(tags, from.next_slot(), to)
  } else {
    buckets.counts_carry_over(tags.buckets, from.bucket)
    counts_rise(tags, Place.start_of(from.bucket + 1), to)
  }
}
