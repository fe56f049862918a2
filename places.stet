// Reaches a table's entries by where they are, in the buckets or the stash.

part of tagtable

// What's stored in one slot of a bucket. The stash counts as the bucket after the last.
inline fn TagTable.entry_at(self, at: Size, slot: Size) -> Entry? {
  require at <= @buckets.count(), slot < max_slots
  claim @entries_before(at, slot + 1) == @entries_before(at, slot) + Int(result is not none)
  claim if result is some(entry) {
    @place_of(entry.tag) == (at, slot) and @get(entry.tag) == entry.runner
  }

  if at < @buckets.count() { return @buckets.entry_at(at, slot) }
  proof buckets.counts_carry_over(@buckets, at)
  if slot < @stash.size { @stash.entry(slot) } else { none }
}

// Adds a tag in just this slot. Returns false if it's already present, or can't be stored there.
fn TagTable.put_at(edit self, at: Size, slot: Size, entry: Entry) -> Bool {
  require at <= @buckets.count(), slot < max_slots
  claim result == (old self).can_put_at(at, slot, entry.tag)
  claim if result { @is_addition_to(old self, Place { bucket: at, slot }, entry) }

  if @get(entry.tag) is not none { return false }
  is_put = if at < @buckets.count() {
    @buckets.put_at(at, slot, entry)
  } else {
    @stash.push_at(slot, entry)
  }

  if is_put { @size += 1 }
  is_put
}

inline fn TagTable.take_out(edit self, tag: Tag) -> Removal? {
  removal = if @stashed(tag) is some(slot) {
    Removal { runner: @stash.remove(slot).runner, place: Place { bucket: @buckets.count(), slot } }
  } else {
    try @buckets.remove(tag)
  }

  @size -= 1
  removal
}

// The entries in the order of their slots.
fn TagTable.entries(self) -> List<Entry> {
  claim @has_in_order(result)

  var entries = List<Entry>()
  entries.reserve(@size)
  for at in 0..@buckets.count() + 1 {
    invariant @is_listed_up_to(entries, at, 0)

    for slot in 0..max_slots {
      invariant @is_listed_up_to(entries, at, slot)

      prove every tag: Tag { @is_stored_if_known(tag) } by { known_tag_is_stored(self, tag) }
      if @entry_at(at, slot) is some(entry) { entries.push(entry) }
    }

    proof buckets.counts_carry_over(@buckets, at)
  }

  prove every tag: Tag { @is_stored_if_known(tag) }
  entries
}
