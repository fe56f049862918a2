part of compact

// An entry that's moved twice is back where it started.
pub proof fn opposite_is_undone(buckets: CompactBuckets, home: Home) {
  require home.bucket < buckets.list.size
  claim buckets.opposite(buckets.opposite(home)) == home
  claim buckets.opposite(home).key.is_away() != home.key.is_away()
}

// A bucket's number and a key settle the whole tag, so no two tags share a home and its key.
pub proof fn homes_give_back_the_tag(buckets: CompactBuckets, tag: u64) {
  claim buckets.tag_at(buckets.first_home(tag)) == tag
  claim buckets.tag_at(buckets.opposite(buckets.first_home(tag))) == tag

  (hash, first) = (buckets.scrambler.hash(tag), buckets.first_home(tag))
  (lowest_hash, left) = u64(first.bucket).div_wide(0, u64(buckets.list.size))
  hashes_of_a_bucket_are_close(hash, buckets.list.size, first.bucket, lowest_hash, left)
  key_settles_the_hash(hash, lowest_hash, first.key)
  scrambler.hash_is_undone(buckets.scrambler, tag)
  opposite_is_undone(buckets, first)
}

proof fn hashes_of_a_bucket_are_close(hash: Int, count: Int, at: Int, lowest_hash: Int, left: Int) {
  require count >= min_buckets, hash >= 0, at == hash * count / (1 << 64)
  require lowest_hash * count + left == at * (1 << 64), 0 <= left < count
  claim 0 <= hash - lowest_hash < 1 << key_bits

  prove left <= (hash - lowest_hash) * count < left + (1 << 64)

  if count == min_buckets {
    prove left == ((at << key_bits) - lowest_hash) * min_buckets
    prove left == 0 by { cases lowest_hash < at << key_bits }
  }

  if hash - lowest_hash >= 1 << key_bits { mul_monotonic(1 << key_bits, hash - lowest_hash, count) }
}

proof fn key_settles_the_hash(hash: u64, lowest_hash: u64, key: Key) {
  spec low_bits = (u64(key.rest) << 31) | u64(key.check)

  require 0 <= hash - lowest_hash < 1 << key_bits
  require key.check == u32.wrap(hash), key.rest == u16.wrap(hash >> 31) & ~1

  claim lowest_hash +% ((low_bits -% lowest_hash) & ((1 << key_bits) - 1)) == hash
}

spec fn CompactBuckets.is_at(self, home: Home, place: Place) -> Bool {
  place.bucket == home.bucket
    and place.bucket < @list.size
    and place.slot < slot_count
    and @list[place.bucket].has_at(place.slot, home.key)
    and @runner_at(home) == @list[place.bucket].runner(place.slot)
}

// This home gives the tag's answer, unless all it has with the tag's check are other tags.
spec fn CompactBuckets.is_settled_by(self, tag: u64, home: Home) -> Bool {
  opaque

  home.bucket < @list.size
    and if @is_valid() {
      @runner_at(home) == @runner_of(tag)
        or (@runner_at(home) is none and @list[home.bucket].candidates(home.key.check) != 0)
    }
}

proof fn tag_is_in_one_home(buckets: CompactBuckets, tag: u64) {
  spec first = buckets.first_home(tag)
  spec second = buckets.opposite(first)

  claim buckets.runner_of(tag) == (buckets.runner_at(first) else buckets.runner_at(second))
  claim if buckets.is_valid() and buckets.runner_at(second) is not none {
    buckets.runner_at(first) is none and buckets.has_mark(first)
  }

  opposite_is_undone(buckets, first)
  prove if buckets.is_valid() and buckets.runner_at(second) is not none { buckets.may_hold(second) }
}

proof fn likely_home_settles(buckets: CompactBuckets, tag: u64) {
  claim buckets.is_settled_by(tag, buckets.likely_home(buckets.first_home(tag)))

  first = buckets.first_home(tag)
  (one, second) = (buckets.list[first.bucket], buckets.opposite(first))
  tag_is_in_one_home(buckets, tag)
  prove first.key.rest | 1 == second.key.rest
  is_away = one.candidates(first.key.check) == 0 and one.has_mark(first.key)
  prove buckets.likely_home(first) == if is_away { second } else { first }
}

proof fn product_is_zero(stored: u16, wanted: u16, found: u32) {
  claim (u64(stored ^ wanted) * u64(found) == 0) == (stored == wanted or found == 0)

  product_grows(1, 1, stored ^ wanted, found)
}
