// Why part of a hash can stand for a tag, and what a change to a bucket does to a large table.

part of compact

// An entry that's moved twice is back where it started.
pub proof fn opposite_is_undone(buckets: CompactBuckets, home: Home) {
  require home.bucket < buckets.list.size
  claim buckets.opposite(buckets.opposite(home)) == home
  claim buckets.opposite(home).key.is_away() != home.key.is_away()
}

// A bucket's number and a key settle the whole tag, so no two tags share a home and its key.
pub proof fn homes_give_back_the_tag(buckets: CompactBuckets, tag: u64) {
  claim buckets.tag_at(buckets.first_home(tag)) == tag
  claim buckets.tag_at(buckets.opposite(buckets.first_home(tag))) == tag

  (hash, first) = (buckets.scrambler.hash(tag), buckets.first_home(tag))
  (lowest_hash, left) = u64(first.bucket).div_wide(0, u64(buckets.list.size))
  hashes_of_a_bucket_are_close(hash, buckets.list.size, first.bucket, lowest_hash, left)
  key_settles_the_hash(hash, lowest_hash, first.key)
  scrambler.hash_is_undone(buckets.scrambler, tag)
  opposite_is_undone(buckets, first)
}

proof fn hashes_of_a_bucket_are_close(hash: Int, count: Int, at: Int, lowest_hash: Int, left: Int) {
  require count >= min_buckets, hash >= 0, at == hash * count / (1 << 64)
  require lowest_hash * count + left == at * (1 << 64), 0 <= left < count
  claim 0 <= hash - lowest_hash < 1 << key_bits

  // Each bucket has an equal share of the hashes, apart from rounding.
  prove left <= (hash - lowest_hash) * count < left + (1 << 64)

  // The smallest table has no bit to spare, but it has no rounding either.
  if count == min_buckets {
    prove left == ((at << key_bits) - lowest_hash) * min_buckets
    prove left == 0 by { cases lowest_hash < at << key_bits }
  }
}

proof fn key_settles_the_hash(hash: u64, lowest_hash: u64, key: Key) {
  spec low_bits = (u64(key.rest) << 31) | u64(key.check)

  require 0 <= hash - lowest_hash < 1 << key_bits
  require key.check == u32.wrap(hash), key.rest == u16.wrap(hash >> 31) & ~1

  claim lowest_hash +% ((low_bits -% lowest_hash) & ((1 << key_bits) - 1)) == hash
}

spec fn CompactBuckets.is_at(self, home: Home, place: Place) -> Bool {
  place.bucket == home.bucket
    and place.bucket < @list.size
    and place.slot < slots_per_bucket
    and @list[place.bucket].has_at(place.slot, home.key)
    and @runner_at(home) == @list[place.bucket].runner(place.slot)
}

// This home gives the tag's answer, unless all it has with the tag's check are other tags.
spec fn CompactBuckets.is_settled_by(self, tag: u64, home: Home) -> Bool {
  opaque

  home.bucket < @list.size
    and if @is_valid() {
      @runner_at(home) == @runner_of(tag)
        or (@runner_at(home) is none and @list[home.bucket].candidates(home.key.check) != 0)
    }
}

proof fn tag_is_in_one_home(buckets: CompactBuckets, tag: u64) {
  spec first = buckets.first_home(tag)
  spec second = buckets.opposite(first)

  claim buckets.is_home(tag, first)
    and buckets.is_home(tag, second)
    and buckets.opposite(second) == first
  claim if buckets.is_valid() {
    buckets.list[first.bucket].has_no_repeats() and buckets.list[second.bucket].has_no_repeats()
  }

  claim buckets.runner_of(tag) == (buckets.runner_at(first) else buckets.runner_at(second))
  claim if buckets.is_valid() and buckets.runner_at(second) is not none {
    buckets.runner_at(first) is none and buckets.has_mark(first)
  }

  // What validity says of the second home's opposite is about the first home.
  opposite_is_undone(buckets, first)
}

proof fn likely_home_settles(buckets: CompactBuckets, tag: u64) {
  claim buckets.is_settled_by(tag, buckets.likely_home(buckets.first_home(tag)))

  first = buckets.first_home(tag)
  (one, second) = (buckets.list[first.bucket], buckets.opposite(first))
  tag_is_in_one_home(buckets, tag)
  prove first.key.rest | 1 == second.key.rest
  is_away = one.candidates(first.key.check) == 0 and one.has_mark(first.key)
  prove buckets.likely_home(first) == if is_away { second } else { first }
}

proof fn product_is_zero(stored: u16, wanted: u16, found: u32) {
  claim (u64(stored ^ wanted) * u64(found) == 0) == (stored == wanted or found == 0)
}

spec fn CompactBuckets.home_at(self, place: Place) -> Home {
  require place.bucket < @list.size, place.slot < slots_per_bucket

  Home { bucket: place.bucket, key: @list[place.bucket].key(place.slot) }
}

spec fn CompactBuckets.runner_with(self, extra: u64, runner: u32, tag: u64) -> u32? {
  if tag == extra { runner } else { @runner_of(tag) }
}

spec fn CompactBuckets.has_homes_of(self, was: CompactBuckets) -> Bool {
  @scrambler == was.scrambler and @list.size == was.list.size
}

// A lookup would find the tag if it were stored in this home.
spec fn CompactBuckets.is_ready_for(self, tag: u64, home: Home) -> Bool {
  home.bucket < @list.size
    and @is_home(tag, home)
    and (not home.key.is_away() or @has_mark(@opposite(home)))
}

// What's true after any edit of valid buckets.
spec fn CompactBuckets.is_edit_of(self, was: CompactBuckets) -> Bool {
  was.is_valid() and @has_homes_of(was) and every at, one in @list {
    one == was.list[at] or (one.has_no_repeats() and one.keeps_marks_of(was.list[at]))
  }
}

proof fn homes_are_a_pair(buckets: CompactBuckets, tag: u64, home: Home) {
  require buckets.is_home(tag, home)
  claim home.bucket < buckets.list.size
  claim buckets.tag_at(home) == tag and buckets.tag_at(buckets.opposite(home)) == tag
  claim buckets.is_home(tag, buckets.opposite(home))
  claim if buckets.runner_at(buckets.opposite(home)) is none {
    buckets.runner_of(tag) == buckets.runner_at(home)
  }

  claim if buckets.runner_of(tag) is none { buckets.runner_at(buckets.opposite(home)) is none }

  homes_give_back_the_tag(buckets, tag)
  opposite_is_undone(buckets, buckets.first_home(tag))
  unfold buckets.is_home(tag, home)
}

proof fn homes_stay(was: CompactBuckets, now: CompactBuckets, tag: u64, home: Home) {
  require now.has_homes_of(was), home.bucket < was.list.size
  claim now.first_home(tag) == was.first_home(tag) and now.opposite(home) == was.opposite(home)
  claim now.tag_at(home) == was.tag_at(home) and now.is_home(tag, home) == was.is_home(tag, home)
}

proof fn tag_is_updated(
  was: CompactBuckets,
  now: CompactBuckets,
  tag: u64,
  home: Home,
  runner: u32?,
) {
  require now.is_edit_of(was), home.bucket < was.list.size, was.is_home(tag, home)
  require not home.key.is_away() or now.has_mark(was.opposite(home))
  require was.runner_of(tag) is none or was.runner_at(home) is not none
  require every other: Home {
    now.runner_at(other) == if other == home { runner } else { was.runner_at(other) }
  }

  claim now.is_valid() and now.is_update_of(was, tag, runner)

  homes_are_a_pair(was, tag, home)
  key_is_exchanged(was, now, home, runner, home)
}

// One home gets a runner, and the home `gone` loses its own, unless they're the same.
proof fn key_is_exchanged(
  was: CompactBuckets,
  now: CompactBuckets,
  home: Home,
  runner: u32?,
  gone: Home,
) {
  require now.is_edit_of(was), home.bucket < was.list.size, was.is_home(was.tag_at(home), home)
  require not home.key.is_away() or now.has_mark(was.opposite(home))
  require was.runner_of(was.tag_at(home)) is none or was.runner_at(home) is not none
  require gone == home or was.runner_at(gone) is not none
  require every other: Home {
    now.runner_at(other)
      == if other == home { runner } else if other == gone { none } else { was.runner_at(other) }
  }

  claim now.is_valid()
  claim every tag: u64 {
    now.runner_of(tag) == was.runner_after(home, runner, gone, tag)
  }

  homes_are_a_pair(was, was.tag_at(home), home)
  stored_key_belongs(was, home)
  stored_key_belongs(was, gone)
  prove was.runner_at(was.opposite(home)) is none and was.runner_at(was.opposite(gone)) is none
  prove every other: Home { now.runner_at(other) is none or now.may_hold(other) } by {
    stored_key_belongs(was, other)
    opposite_is_undone(was, other)
    homes_stay(was, now, was.tag_at(other), other)
  }

  prove every tag: u64 {
    now.runner_of(tag) == was.runner_after(home, runner, gone, tag)
  } by {
    if tag == was.tag_at(home) {
      homes_stay(was, now, tag, home)
      homes_are_a_pair(now, tag, home)
    } else if tag == was.tag_at(gone) {
      homes_stay(was, now, tag, gone)
      homes_are_a_pair(was, tag, gone)
      homes_are_a_pair(now, tag, gone)
    } else {
      homes_stay(was, now, tag, was.first_home(tag))
      homes_give_back_the_tag(was, tag)
    }
  }
}

spec fn CompactBuckets.runner_after(self, home: Home, runner: u32?, gone: Home, tag: u64) -> u32? {
  require home.bucket < @list.size, gone.bucket < @list.size

  if tag == @tag_at(home) { runner } else if tag == @tag_at(gone) { none } else { @runner_of(tag) }
}

proof fn stored_key_belongs(buckets: CompactBuckets, home: Home) {
  require buckets.is_valid(), home.bucket < buckets.list.size
  claim buckets.list[home.bucket].has_no_repeats()
  claim if buckets.runner_at(home) is not none {
    buckets.is_ready_for(buckets.tag_at(home), home)
      and buckets.runner_at(buckets.opposite(home)) is none
  }
}

// One move of a chain stores the tag that was being carried, and picks up another.
proof fn entry_is_displaced(
  was: CompactBuckets,
  now: CompactBuckets,
  place: Place,
  tag: u64,
  key: Key,
  runner: u32,
) {
  spec home = Home { bucket: place.bucket, key }
  spec gone = was.home_at(place)
  spec before = was.list[place.bucket]
  spec after = now.list[place.bucket]

  require was.is_valid(), was.is_ready_for(tag, home), was.runner_of(tag) is none
  require now.has_homes_of(was),
    every at, one in now.list { at == place.bucket or one == was.list[at] }
  require place.slot < slots_per_bucket,
    before.is_used(place.slot),
    after.differs_only_at(before, place.slot)
  require after.has_at(place.slot, key), after.runner(place.slot) == runner
  require after.keeps_marks_of(before), gone.key.is_away() or after.has_mark(gone.key)

  claim now.is_valid() and now.runner_of(was.tag_at(gone)) is none
  claim now.is_ready_for(was.tag_at(gone), was.opposite(gone))
  claim every other: u64 {
    now.runner_with(was.tag_at(gone), before.runner(place.slot), other)
      == was.runner_with(tag, runner, other)
  }

  homes_are_a_pair(was, tag, home)
  stored_key_belongs(was, gone)
  compact_bucket.search_finds_any_slot(before, gone.key)
  homes_are_a_pair(was, was.tag_at(gone), gone)
  slot_is_changed(before, after, place.slot)
  key_is_exchanged(was, now, home, runner, gone)
  opposite_is_undone(was, gone)
  homes_stay(was, now, was.tag_at(gone), was.opposite(gone))
}

proof fn used_slot_is_found(buckets: CompactBuckets, place: Place) {
  spec one = buckets.list[place.bucket]
  spec home = buckets.home_at(place)
  spec tag = buckets.tag_at(home)

  require buckets.is_valid(), place.bucket < buckets.list.size, place.slot < slots_per_bucket
  require one.is_used(place.slot)

  claim buckets.runner_of(tag) == one.runner(place.slot)
  claim buckets.place_of(tag) == place

  stored_key_belongs(buckets, home)
  compact_bucket.search_finds_any_slot(one, home.key)
  homes_are_a_pair(buckets, tag, home)
  tag_is_in_one_home(buckets, tag)
}

pub proof fn known_tag_is_stored(buckets: CompactBuckets, tag: u64) {
  require buckets.runner_of(tag) is not none
  claim buckets.place_of(tag) is some(place)
    and place.bucket < buckets.list.size
    and place.slot < slots_per_bucket
    and buckets.entry_at(place)?.tag == tag

  tag_is_in_one_home(buckets, tag)
  homes_give_back_the_tag(buckets, tag)
  unfold buckets.place_of(tag)
}

// Filling one slot leaves the others standing for the same tags.
proof fn slot_is_filled(was: CompactBuckets, now: CompactBuckets, filled: Place, entry: Entry) {
  require now.has_homes_of(was), filled.bucket < was.list.size, filled.slot < slots_per_bucket
  require now.list[filled.bucket].is_used(filled.slot),
    now.list[filled.bucket].runner(filled.slot) == entry.runner
  require was.is_home(entry.tag, now.home_at(filled))
  require now.list[filled.bucket].differs_only_at(was.list[filled.bucket], filled.slot)
  require every at, one in now.list { at == filled.bucket or one.has_slots_of(was.list[at]) }
  claim every place: Place {
    now.stored_at(place) == if place == filled { some(entry) } else { was.stored_at(place) }
  } by {
    if place.bucket < was.list.size and place.slot < slots_per_bucket {
      homes_are_a_pair(was, entry.tag, now.home_at(filled))
      homes_stay(was, now, entry.tag, now.home_at(place))
    }
  }
}

// An entry can go where other buckets of the same shape have it, if that slot is unused.
pub proof fn entry_fits_again(
  original: CompactBuckets,
  fresh: CompactBuckets,
  place: Place,
  entry: Entry,
) {
  require original.is_valid(), fresh.has_homes_of(original)
  require original.stored_at(place) == entry, fresh.stored_at(place) is none
  claim fresh.can_put_at(place, entry.tag)

  home = original.home_at(place)
  homes_stay(original, fresh, entry.tag, home)
}
