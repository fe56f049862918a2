// Decides which two buckets a tag may be stored in. These are its homes.

import ./scrambler { Scrambler }

// The buckets are in two equal halves, and a tag has a home in each, so its homes always differ.
pub type Placement { half: Half, scrambler: Scrambler }

// Larger tables have compact buckets, which compact.stet places.
pub const max_half = 1 << 17

type Half = Int where 1 <= it <= max_half

pub fn Placement.new(half: Half, seed: u64) -> Placement {
  Placement { half, scrambler: Scrambler(seed) }
}

pub fn Placement.unpadded_count(self) -> Size { 2 * @half }

pub fn Placement.homes(self, tag: u64) -> (Size, Size) {
  claim result.0 < @half <= result.1 < 2 * @half

  hash = @scrambler.hash(tag)
  (scaled(u32(hash >> 32), @half), @half + scaled(u32.wrap(hash), @half))
}

// Where a tag would go if it were moved out of `home`.
pub inline fn Placement.other_home(self, tag: u64, home: Size) -> Size {
  (first, second) = @homes(tag)
  if home == first { second } else { first }
}

// A product's upper half scales a hash to any count without a division. Vectors have no such
// product for 64 bits, so each home comes from 32.
fn scaled(bits: u32, count: Half) -> Size {
  claim result < count

  Int((u64(bits) * u64(count)) >> 32)
}
