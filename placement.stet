// Decides which two buckets a tag may be stored in. These are its homes.

// The buckets are in two equal halves, and a tag has a home in each, so its homes always differ.
pub type Placement { half: Half, key: u64 }

type Half = Int where 1 <= it <= 1 << 55

pub fn Placement.new(half: Half, seed: u64) -> Placement {
  // Without this mixing, seeds 0 and 1 would give a run of serial numbers the same set of hashes.
  Placement { half, key: mix(seed +% 0x9e37_79b9_7f4a_7c15) }
}

pub inline fn Placement.bucket_count(self) -> Size { 2 * @half }

pub inline fn Placement.homes(self, tag: u64) -> (Size, Size) {
  claim result.0 < @half <= result.1 < 2 * @half

  // The high word of a product scales a hash to any number of buckets without a division. The first
  // home comes from the hash's upper half, and the second from its lower half.
  hash = mix(tag ^ @key)
  half = u64(@half)
  (Int(hash.mul_high(half)), @half + Int(hash.rotate_left(32).mul_high(half)))
}

// Where a tag would go if it were moved out of `home`.
pub inline fn Placement.other_home(self, tag: u64, home: Size) -> Size {
  (first, second) = @homes(tag)
  if home == first { second } else { first }
}

// This is SplitMix64's finalizer. Each bit of the input affects all of the result, which matters
// because a race's tags tend to differ in only a few bits.
inline fn mix(n: u64) -> u64 {
  var bits = (n ^ (n >> 30)) *% 0xbf58_476d_1ce4_e5b9
  bits = (bits ^ (bits >> 27)) *% 0x94d0_49bb_1331_11eb
  bits ^ (bits >> 31)
}
