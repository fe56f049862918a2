// Turns a tag into a hash, and back. No two tags have the same hash.

// The seed chooses the first of two multipliers. Both are odd, so neither loses a bit.
pub type Scrambler { multiplier: u64 }

const last_multiplier: u64 = 0xbf58_476d_1ce4_e5b9

pub fn Scrambler.new(seed: u64) -> Scrambler {
  // This is SplitMix64, which gives unrelated multipliers to seeds that are close together.
  var bits = seed +% 0x9e37_79b9_7f4a_7c15
  bits = (bits ^ (bits >> 30)) *% 0xbf58_476d_1ce4_e5b9
  bits = (bits ^ (bits >> 27)) *% 0x94d0_49bb_1331_11eb
  Scrambler { multiplier: (bits ^ (bits >> 31)) | 1 }
}

// Every step is needed. Without one of the folds, or with a rotation or a byte swap in its place,
// some runs of serial numbers crowd together, and are refused before a table is nine-tenths full.
pub inline fn Scrambler.hash(self, tag: u64) -> u64 {
  fold(fold(tag) *% @multiplier) *% last_multiplier
}

// Runs the same steps backward.
pub type Unscrambler { inverse: u64 }

const last_inverse = inverse_of(last_multiplier)

pub fn Unscrambler.new(scrambler: Scrambler) -> Unscrambler {
  Unscrambler { inverse: inverse_of(scrambler.multiplier) }
}

pub fn Unscrambler.tag(self, hash: u64) -> u64 { fold(fold(hash *% last_inverse) *% @inverse) }

// A product only carries changes upward, so this brings the high bits down. It undoes itself.
inline fn fold(bits: u64) -> u64 { bits ^ (bits >> 33) }

// An odd number is its own inverse in its lowest three bits, and each of Newton's steps doubles the
// number of bits that are right.
fn inverse_of(odd: u64) -> u64 {
  var inverse = odd
  for _ in 0..5 { inverse *%= 2 -% odd *% inverse }
  inverse
}
