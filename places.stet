// Reaches a table's entries by where they are.
//
// The stash counts as the bucket after the last, so that every entry has a Place. Only this file
// tells the two apart by a Place. To the code that lists, rebuilds, saves or loads a table, the
// stash is one more bucket.

part of tagtable

// The number of the bucket that stands for the stash.
inline fn TagTable.stash_at(self) -> Size { @buckets.count() }

inline fn TagTable.count_with_stash(self) -> Size { @stash_at() + 1 }

inline fn TagTable.has_place(self, place: Place) -> Bool {
  place.bucket < @count_with_stash() and place.slot < max_slots
}

inline fn TagTable.entry_at(self, place: Place) -> Entry? {
  require @has_place(place)
  claim @entries_before(place.next_slot()) == @entries_before(place) + Int(result is not none)
  claim if result is some(entry) {
    @place_of(entry.tag) == place and @get(entry.tag) == entry.runner
  }

  if place.bucket < @stash_at() { return @buckets.entry_at(place) }
  proof buckets.counts_carry_over(@buckets, place.bucket)
  if place.slot < @stash.size { @stash.entry(place.slot) } else { none }
}

// Adds a tag in just this slot. Returns false if it's already present, or can't be stored there.
fn TagTable.put_at(edit self, place: Place, entry: Entry) -> Bool {
  require @has_place(place)
  claim result == (old self).can_put_at(place, entry.tag)
  claim if result { @is_addition_to(old self, place, entry) }

  if @get(entry.tag) is not none { return false }
  is_put = if place.bucket < @stash_at() {
    @buckets.put_at(place, entry)
  } else {
    @stash.push_at(place.slot, entry)
  }

  if is_put { @size += 1 }
  is_put
}

inline fn TagTable.take_out(edit self, tag: Tag) -> Removal? {
  removal = if @stashed(tag) is some(slot) {
    place = Place { bucket: @stash_at(), slot }
    Removal { runner: @stash.remove(slot).runner, place }
  } else {
    try @buckets.remove(tag)
  }

  @size -= 1
  removal
}

// The entries in the order of their slots.
fn TagTable.entries(self) -> List<Entry> {
  claim @has_in_order(result)

  var entries = List<Entry>()
  entries.reserve(@size)
  for at in 0..@count_with_stash() {
    invariant @is_listed_up_to(entries, Place.start_of(at))

    for slot in 0..max_slots {
      invariant @is_listed_up_to(entries, Place { bucket: at, slot })

      prove every tag: Tag { @is_stored_if_known(tag) } by { known_tag_is_stored(self, tag) }
      if @entry_at(Place { bucket: at, slot }) is some(entry) { entries.push(entry) }
    }

    proof buckets.counts_carry_over(@buckets, at)
  }

  prove every tag: Tag { @is_stored_if_known(tag) }
  entries
}
