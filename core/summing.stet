// Adds runs of voxels to the tallies of their bricks.

import ./fixed_point { FixedPoint }
import ./grid { Grid }
import ./signs { Patterns }
import ./tally { Tally }

// The types that a volume's values can have. Widening is exact, so an F32 volume can be compared
// with an F64 one.
pub trait Sample: Plain { widened(self) -> F64 }

pub F32 is Sample {
  fn widened(self) -> F64 { F64(self) }
}

pub F64 is Sample {
  fn widened(self) -> F64 { self }
}

pub data Summer { grid: Grid, fixed_point: FixedPoint, patterns: Patterns }

// Adds the values of the voxels from index `start` on.
pub fn Summer.add<T: Sample>(self, edit tallies: [Tally], start: Size, values: [T]) {
  require tallies.size == @grid.brick_count, values.size <= @grid.voxel_count - start

  for offset, sample in values {
    value = sample.widened()
    edit tally = tallies[@grid.brick_of(@grid.voxel_at(start + offset))]
    tally.add_code(@fixed_point.code(value), @patterns.signs(start + offset))
    tally.non_finite.add(value)
  }
}
