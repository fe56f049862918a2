// Turns a tag into a hash, and back. No two tags have the same hash.

pub type Scrambler { key: u64 }

// These are odd, so none loses a bit.
const first_multiplier: u64 = 0x94d0_49bb_1331_11eb
const middle_multiplier: u64 = 0x9e37_79b9_7f4a_7c15
const last_multiplier: u64 = 0xbf58_476d_1ce4_e5b9

const first_inverse = inverse_of(first_multiplier)
const middle_inverse = inverse_of(middle_multiplier)
const last_inverse = inverse_of(last_multiplier)

pub fn Scrambler.new(seed: u64) -> Scrambler {
  // Without this mixing, seeds 0 and 1 would give a run of serial numbers the same set of hashes.
  Scrambler { key: fold(Scrambler { key: last_multiplier }.hash(seed)) }
}

// With only one fold, some runs of serial numbers crowd together, and are refused before a table is
// nine-tenths full. A product comes first, since a fold can cancel a number that's in a tag twice.
pub fn Scrambler.hash(self, tag: u64) -> u64 {
  fold(fold((tag ^ @key) *% first_multiplier) *% middle_multiplier) *% last_multiplier
}

// Undoes `hash`.
pub fn Scrambler.tag(self, hash: u64) -> u64 {
  (fold(fold(hash *% last_inverse) *% middle_inverse) *% first_inverse) ^ @key
}

// A product only carries changes upward, so this brings the high bits down. It undoes itself.
fn fold(bits: u64) -> u64 { bits ^ (bits >> 33) }

// An odd number is its own inverse in its lowest three bits, and each of Newton's steps doubles the
// number of bits that are right.
fn inverse_of(odd: u64) -> u64 {
  var inverse = odd
  for _ in 0..5 { inverse *%= 2 -% odd *% inverse }
  inverse
}

// No two tags have the same hash, since the hash gives back the tag.
pub proof fn hash_is_undone(scrambler: Scrambler, tag: u64) {
  claim scrambler.tag(scrambler.hash(tag)) == tag

  // Each step of the hash is undone in turn, from the last to the first.
  keyed = tag ^ scrambler.key
  mixed = fold(keyed *% first_multiplier)
  product_is_undone(fold(mixed *% middle_multiplier), last_multiplier, last_inverse)
  fold_is_undone(mixed *% middle_multiplier)
  product_is_undone(mixed, middle_multiplier, middle_inverse)
  fold_is_undone(keyed *% first_multiplier)  // The prover would find this step by itself.
  product_is_undone(keyed, first_multiplier, first_inverse)
}

// Every number is some tag's hash.
pub proof fn tag_is_undone(scrambler: Scrambler, hash: u64) {
  claim scrambler.hash(scrambler.tag(hash)) == hash

  // The same steps, from the first to the last.
  mixed = fold(hash *% last_inverse) *% middle_inverse
  keyed = fold(mixed) *% first_inverse
  prove (keyed ^ scrambler.key) ^ scrambler.key == keyed
  product_is_undone(fold(mixed), first_inverse, first_multiplier)
  fold_is_undone(mixed)
  product_is_undone(fold(hash *% last_inverse), middle_inverse, middle_multiplier)
  fold_is_undone(hash *% last_inverse)  // The prover would find this step by itself.
  product_is_undone(hash, last_inverse, last_multiplier)
}

proof fn fold_is_undone(bits: u64) { claim fold(fold(bits)) == bits }

proof fn product_is_undone(bits: u64, factor: u64, inverse: u64) {
  require factor *% inverse == 1
  claim bits *% factor *% inverse == bits

  word = 1 << 64
  (lost, excess) = (bits * factor / word, factor * inverse / word)
  prove bits *% factor == bits * factor - lost * word
  prove (bits *% factor) * inverse == bits + (bits * excess - lost * inverse) * word
}
