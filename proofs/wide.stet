// What a change to one bucket does to a small table.

part of wide

spec fn WideBuckets.runner_with(self, extra: Entry, tag: u64) -> u32? {
  if tag == extra.tag { extra.runner } else { @runner_of(tag) }
}

spec fn WideBuckets.differs_only_at(self, was: WideBuckets, at: Int) -> Bool {
  @placement == was.placement
    and 0 <= at < @list.size
    and every other in 0..@list.size { other == at or @list[other] == was.list[other] }
}

proof fn tag_is_updated(was: WideBuckets, now: WideBuckets, at: Size, tag: u64, runner: u32?) {
  require was.is_valid(), now.differs_only_at(was, at), now.list[at].has_no_repeats()
  require was.is_home(tag, at), was.runner_of(tag) is none or not was.list[at].lacks(tag)
  require every other: u64 {
    now.list[at].runner_of(other)
      == if other == tag { runner } else { was.list[at].runner_of(other) }
  }

  claim now.is_valid()
  claim now.is_update_of(was, tag, runner)
}

proof fn entry_is_displaced(
  was: WideBuckets,
  now: WideBuckets,
  at: Size,
  entry: Entry,
  displaced: Entry,
) {
  require was.is_valid(), now.differs_only_at(was, at), now.list[at].has_no_repeats()
  require was.is_home(entry.tag, at), was.runner_of(entry.tag) is none
  require was.list[at].runner_of(displaced.tag) == displaced.runner
  require every tag: u64 {
    now.list[at].runner_of(tag)
      == if tag == entry.tag {
        some(entry.runner)
      } else if tag == displaced.tag {
        none
      } else {
        was.list[at].runner_of(tag)
      }
  }

  claim now.is_valid()
  claim now.runner_of(displaced.tag) is none
  claim every tag: u64 {
    now.runner_with(displaced, tag) == was.runner_with(entry, tag)
  }
}

pub proof fn known_tag_is_stored(buckets: WideBuckets, tag: u64) {
  require buckets.runner_of(tag) is not none
  claim buckets.place_of(tag) is some(place)
    and place.bucket < buckets.list.size
    and place.slot < slots_per_bucket
    and buckets.entry_at(place)?.tag == tag
}

// The buckets that pad the list are no tag's home.
pub proof fn padding_is_empty(buckets: WideBuckets, place: Place) {
  require buckets.is_valid(), place.bucket >= buckets.placement.unpadded_count()
  claim buckets.entries_before(place) == buckets.entry_count()

  prove every later in place.bucket..buckets.list.size { buckets.list[later].size == 0 } by {
    prove buckets.list[later].lacks(buckets.list[later].tags[0])
  }
}
