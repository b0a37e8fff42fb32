// Adds runs of voxels to the tallies of their bricks.

import ./fixed_point { FixedPoint, max_quick_steps, quick_code }
import ./grid { Grid }
import ./signs { Patterns, Signs }
import ./tally { Tally, sum_count }

// The types that a volume's values can have. Widening is exact, so an F32 volume can be compared
// with an F64 one.
pub trait Sample: Plain { pure widened(self) -> F64 }

pub F32 is Sample {
  fn widened(self) -> F64 { F64(self) }
}

pub F64 is Sample {
  fn widened(self) -> F64 { self }
}

pub data Summer { grid: Grid, fixed_point: FixedPoint, patterns: Patterns }

// Values are converted this many at a time, so that their codes stay in the nearest cache.
const block_size = 512

// A shorter run than this isn't worth sharing among cores.
const min_parallel_run = 64 * 1024

// Adds the values of the voxels from index `start` on.
pub fn Summer.add<T: Sample>(self, edit tallies: [Tally], start: Size, values: [T]) {
  require tallies.size == @grid.brick_count, values.size <= @grid.voxel_count - start

  // A band is read in strips, and short ones would cost more to start than to sum.
  if values.size >= min_parallel_run and @grid.shape.x * @grid.brick.y >= block_size {
    @add_by_bands(edit tallies, start, values)
  } else {
    @add_run(edit tallies, 0, start, values)
  }
}

// A band is a row of bricks along x, and its voxels are one unbroken strip of each slice. No two
// bands share a tally, so each can go to another core.
fn Summer.add_by_bands<T: Sample>(self, edit tallies: [Tally], start: Size, values: [T]) {
  require not values.is_empty()

  end = start + values.size
  (first_brick, end_brick) = @grid.bands_around(start, end)
  shape = @grid.shape
  tallies[first_brick..end_brick].parallel_chunks(@grid.bricks.x, (offset, edit band) => {
    region = @grid.region(first_brick + offset)
    for z in region.origin.z..region.origin.z + region.shape.z {
      strip_start = (z * shape.y + region.origin.y) * shape.x
      low = max(start, strip_start)
      high = min(end, strip_start + region.shape.y * shape.x)
      if low < high {
        @add_run(edit band, first_brick + offset, low, values[low - start..high - start])
      }
    }
  })
}

// `tallies` begins with that of `first_brick`, and has one for each brick that the run touches.
simd fn Summer.add_run<T: Sample>(
  self,
  edit tallies: [Tally],
  first_brick: Size,
  start: Size,
  values: [T],
) {
  var codes = [0; block_size], signs = [u8(0); block_size + 16]
  var walk = @grid.walk_from(start)
  for first in 0..values.size by block_size {
    block = values[first..min(first + block_size, values.size)]
    is_ordinary = convert(@fixed_point, block, edit codes[..block.size])

    // Signs come in groups of eight, so the block's own begin a few bytes in.
    first_group = (start + first) / 8
    skipped = (start + first) % 8
    for group in 0..(skipped + block.size + 7) / 8 {
      signs.store_le64(8 * group, @patterns.signs_of_eight(first_group + group))
    }

    var at: Size = 0
    while at < block.size {
      (brick, count) = walk.advance(@grid, block.size - at)
      end = at + count
      values.prefetch(first + block_size + at)  // This gets the next block on its way.
      edit tally = tallies[brick - first_brick]
      add_codes(edit tally.sums, codes[at..end], signs[skipped + at..skipped + end])
      if not is_ordinary {
        var counts = tally.non_finite
        for sample in block[at..end] { counts.add(sample.widened()) }
        tally.non_finite = counts
      }

      at = end
    }
  }
}

// Writes each value's code. Returns true if they were all small, and so finite.
inline fn convert<T: Sample>(fixed_point: FixedPoint, values: [T], edit codes: [Int]) -> Bool {
  require codes.size == values.size

  var large_count = 0
  for i, sample in values {
    steps = sample.widened() * fixed_point.steps_per_unit
    codes[i] = quick_code(steps)
    large_count += Int(not (steps.abs() < max_quick_steps))
  }

  if large_count == 0 { return true }

  for i, sample in values {
    steps = sample.widened() * fixed_point.steps_per_unit
    if not (steps.abs() < max_quick_steps) { codes[i] = fixed_point.code(sample.widened()) }
  }

  false
}

// For each byte of signs, a mask for each sum, which is all ones if that sum subtracts.
const minus_masks: [[Int; sum_count]; 256] = all_minus_masks()

fn all_minus_masks() -> [[Int; sum_count]; 256] {
  var masks = [[0; sum_count]; 256]
  for signs in 0..256 {
    for k in 0..sum_count { masks[signs][k] = -((signs >> k) & 1) }
  }

  masks
}

// The eight sums are the lanes of a vector. Each is the plain total, less twice what it subtracts.
inline fn add_codes(edit sums: [Int; sum_count], codes: [Int], signs: [Signs]) {
  require signs.size == codes.size

  var subtracted = [0; sum_count], total = 0
  for i, code in codes {
    total = total +% code
    for k in 0..sum_count {
      subtracted[k] = subtracted[k] +% (code & minus_masks[signs[i]][k])
    }
  }

  for k in 0..sum_count { sums[k] = sums[k] +% total -% 2 *% subtracted[k] }
}
