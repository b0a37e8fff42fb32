// The seeded patterns of signs. Saved fingerprints depend on them, so they must never change.

import splitmix

// A voxel's sign in each of its brick's sums. Sum k subtracts the voxel if bit k is set.
pub type Signs = u8

// Bit 0 of each byte is left clear, which makes the first sum a plain total.
const seeded_bits: u64 = 0xfefe_fefe_fefe_fefe

pub type Patterns { key: u64 }

pub Patterns is Equal

// Mixing leaves 0 as it is, so seed 0 gives the first eight voxels a plus in every sum, and can't
// see them change places. New fingerprints use another seed in its place.
pub fn usable_seed(wanted: u64) -> u64 {
  if wanted == 0 { splitmix.increment } else { wanted }
}

// The seed is mixed first, so that no two seeds in practice give shifted copies of one pattern.
pub fn Patterns.new(seed: u64) -> Patterns { Patterns { key: splitmix.mix(seed) } }

// The signs depend only on the seed and the voxel's index, so voxels can come in any order.
pub fn Patterns.signs(self, voxel: Size) -> Signs {
  claim result & 1 == 0

  u8.wrap(@signs_of_eight(voxel / 8) >> (voxel % 8 * 8))
}

// Returns the signs of the eight voxels from `8 * group` on, with the first in the lowest byte.
pub inline fn Patterns.signs_of_eight(self, group: Size) -> u64 {
  splitmix.mix(@key +% u64(group) *% splitmix.increment) & seeded_bits
}
