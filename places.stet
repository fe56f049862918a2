// Reaches a table's entries by where they are.
//
// The stash counts as the bucket after the last, so that every entry has a Place. Only the code
// in this file has to tell it from the others. To the code that lists, rebuilds, saves or loads a
// table, it's just one more bucket.

part of tagtable

// The number of the bucket that stands for the stash.
inline fn TagTable.stash_at(self) -> Size { @buckets.unpadded_count() }

inline fn TagTable.count_with_stash(self) -> Size { @stash_at() + 1 }

inline fn TagTable.entry_at(self, place: Place) -> Entry? {
  require place.bucket < @count_with_stash(), place.slot < max_slots
  claim @entries_before(place.next_slot()) == @entries_before(place) + Int(result is not none)
  claim if result is some(entry) {
    @place_of(entry.tag) == place and @get(entry.tag) == entry.runner
  }

  if place.bucket < @stash_at() { return @buckets.entry_at(place) }
  proof buckets.counts_carry_over(@buckets, place.bucket)
  if place.slot < @stash.size { @stash.entry(place.slot) } else { none }
}

// Adds a tag in just this slot. Returns false if it's already present, or can't be stored there.
fn TagTable.put_at(edit self, place: Place, entry: Entry) -> Bool {
  require place.bucket < @count_with_stash(), place.slot < max_slots
  claim result == (old self).can_put_at(place, entry.tag)
  claim if result { @is_addition_to(old self, place, entry) }

  if @get(entry.tag) is not none { return false }
  is_put = if place.bucket < @stash_at() {
    @buckets.put_at(place, entry)
  } else {
    @stash.push_at(place.slot, entry)
  }

  if is_put { @size += 1 }
  is_put
}

inline fn TagTable.take_out(edit self, tag: Tag) -> Removal? {
  removal = if @stashed(tag) is some(slot) {
    place = Place { bucket: @stash_at(), slot }
    Removal { runner: @stash.remove(slot).runner, place }
  } else {
    try @buckets.remove(tag)
  }

  @size -= 1
  removal
}

// Visits the entries in the order of their places. An entry's rank is how many came before it,
// which lets the visitor's invariant say how far the walk has got.
inline fn TagTable.each_entry<E>(self, visit: fn(Int, Entry) fails E) {
  proof every_tag_has_a_rank(self)
  var rank = 0
  for at in 0..@count_with_stash() {
    invariant rank == @entries_before(Place.start_of(at))

    for slot in 0..max_slots {
      invariant rank == @entries_before(Place { bucket: at, slot })

      place = Place { bucket: at, slot }
      if @entry_at(place) is some(entry) {
        proof entry_has_its_rank(self, place, entry)
        visit(rank, entry)
        rank += 1
      }
    }

    proof buckets.counts_carry_over(@buckets, at)
  }
}

fn TagTable.entries(self) -> List<Entry> {
  claim @has_in_order(result)

  var entries = List<Entry>()
  entries.reserve(@size)
  @each_entry((rank, entry) => {
    invariant @is_listed_up_to(entries, rank)

    entries.push(entry)
  })

  entries
}
