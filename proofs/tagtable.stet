part of tagtable

// No two slots, in the buckets or the stash, hold the same tag.
internal proof fn no_tag_is_stored_twice(tags: TagTable, one: Place, other: Place) {
  require tags.has_place(one), tags.has_place(other), one != other
  claim if tags.entry_at(one) is some(entry) { tags.entry_at(other)?.tag != entry.tag }
}

// A tag only gives a runner if some slot holds that very tag.
pub proof fn known_tag_is_stored(tags: TagTable, tag: Tag) {
  claim tags.is_stored_if_known(tag)

  if tags.buckets.runner_of(tag) is not none { buckets.known_tag_is_stored(tags.buckets, tag) }
}

// What a box that makes two calls is left with, or none if either is refused.
fn TagTable.after_two_calls(self, lost: Tag, spare: Tag) -> TagTable? {
  var tags = copy self
  runner = try tags.remove(lost)
  tags.insert(spare, runner) catch _ { return none }
  tags
}

spec fn TagTable.is_stored_if_known(self, tag: Tag) -> Bool {
  runner_in(@stash, @buckets, tag) is none
    or (@place_of(tag) is some(place) and @has_place(place) and @entry_at(place)?.tag == tag)
}

// The bucket and the slot where a plain search for the tag ends.
spec fn TagTable.place_of(self, tag: Tag) -> Place? {
  if @stash.find(tag) is some(slot) {
    Place { bucket: @stash_at(), slot }
  } else {
    @buckets.place_of(tag)
  }
}

spec fn TagTable.entries_before(self, place: Place) -> Int {
  if place.bucket > @stash_at() { return @size }
  @buckets.entries_before(place)
    + if place.bucket == @stash_at() { min(place.slot, Int(@stash.size)) } else { 0 }
}

// It has just the entries that the original has before this place.
spec fn TagTable.is_copy_up_to(self, original: TagTable, end: Place) -> Bool {
  @size == original.entries_before(end) and every tag: Tag {
    is_copied = original.place_of(tag) is some(place) and place.is_before(end)
    runner_in(@stash, @buckets, tag)
      == if is_copied { runner_in(original.stash, original.buckets, tag) } else { none }
  }
}

// How many entries are stored before this tag's.
spec fn TagTable.rank_of(self, tag: Tag) -> Int? { @entries_before(try @place_of(tag)) }

// These are just the table's entries, in the order of their slots.
spec fn TagTable.has_in_order(self, entries: [Entry]) -> Bool {
  entries.size == @size and @ranks_all(entries) and every tag: Tag {
    runner_in(@stash, @buckets, tag) is none or any entry in entries { entry.tag == tag }
  }
}

// The same, for the entries before this place.
spec fn TagTable.is_listed_up_to(self, entries: [Entry], end: Place) -> Bool {
  entries.size == @entries_before(end) and @ranks_all(entries) and every tag: Tag {
    is_passed = @place_of(tag) is some(place) and place.is_before(end)
    if is_passed and runner_in(@stash, @buckets, tag) is not none {
      any entry in entries { entry.tag == tag }
    }
  }
}

spec fn TagTable.ranks_all(self, entries: [Entry]) -> Bool {
  every rank, entry in entries {
    @rank_of(entry.tag) == rank and runner_in(@stash, @buckets, entry.tag) == entry.runner
  }
}
