part of compact

// An entry that's moved twice is back where it started.
pub proof fn opposite_is_undone(buckets: CompactBuckets, home: Home) {
  require home.bucket < buckets.list.size
  claim buckets.opposite(buckets.opposite(home)) == home
  claim buckets.opposite(home).key.is_away() != home.key.is_away()
}

// A bucket's number and a key settle the whole tag, so no two tags share a home and its key.
pub proof fn homes_give_back_the_tag(buckets: CompactBuckets, tag: u64) {
  claim buckets.tag_at(buckets.first_home(tag)) == tag
  claim buckets.tag_at(buckets.opposite(buckets.first_home(tag))) == tag

  (hash, first) = (buckets.scrambler.hash(tag), buckets.first_home(tag))
  (lowest_hash, left) = u64(first.bucket).div_wide(0, u64(buckets.list.size))
  hashes_of_a_bucket_are_close(hash, buckets.list.size, first.bucket, lowest_hash, left)
  key_settles_the_hash(hash, lowest_hash, first.key)
  scrambler.hash_is_undone(buckets.scrambler, tag)
  opposite_is_undone(buckets, first)
}

proof fn hashes_of_a_bucket_are_close(hash: Int, count: Int, at: Int, lowest_hash: Int, left: Int) {
  require count >= min_buckets, hash >= 0, at == hash * count / (1 << 64)
  require lowest_hash * count + left == at * (1 << 64), 0 <= left < count
  claim 0 <= hash - lowest_hash < 1 << key_bits

  prove left <= (hash - lowest_hash) * count < left + (1 << 64)

  if count == min_buckets {
    prove left == ((at << key_bits) - lowest_hash) * min_buckets
    prove left == 0 by { cases lowest_hash < at << key_bits }
  }

  if hash - lowest_hash >= 1 << key_bits { mul_monotonic(1 << key_bits, hash - lowest_hash, count) }
}

proof fn key_settles_the_hash(hash: u64, lowest_hash: u64, key: Key) {
  spec low_bits = (u64(key.rest) << 31) | u64(key.check)

  require 0 <= hash - lowest_hash < 1 << key_bits
  require key.check == u32.wrap(hash), key.rest == u16.wrap(hash >> 31) & ~1

  claim lowest_hash +% ((low_bits -% lowest_hash) & ((1 << key_bits) - 1)) == hash
}
