// Adds runs of voxels to the tallies of their bricks.

part proofs/summing

import ./fixed_point { FixedPoint, max_quick_steps, quick_code }
import ./grid { Grid, gap_is_outside_band, strips_keep_order }
import ./range { RankRange, highest, lowest, rank_of }
import ./signs { Patterns, Signs }
import ./tally { NonFinite, Tally, entry_count, share, stored, stored_adds_up, sum_count }

// The types that a volume's values can have. Widening is exact, so an F32 volume can be compared
// with an F64 one. All the other claims read values through `widened`, so they can't check it.
pub trait Sample: Plain { pure widened(self) -> F64 }

pub F32 is Sample {
  fn widened(self) -> F64 {
    claim identical(result, F64(self))

    F64(self)
  }
}

pub F64 is Sample {
  fn widened(self) -> F64 {
    claim identical(result, self)

    self
  }
}

pub data Summer { grid: Grid, fixed_point: FixedPoint, patterns: Patterns }

// What the value of one voxel adds to entry k of a brick's tally.
pub spec fn Summer.share_of(self, brick: Int, k: Int, voxel: Int, value: F64) -> Int {
  if not (0 <= voxel < @grid.voxel_count and @grid.brick_at(voxel) == brick) { return 0 }
  share(k, value, @fixed_point.code(value), @patterns.signs(voxel))
}

// What a run of values from index `start` on adds to it.
pub spec fn Summer.total<T: Sample>(self, brick: Int, k: Int, start: Int, values: [T]) -> Int {
  if values.size == 0 { return 0 }
  last = values.size - 1
  @total(brick, k, start, values[..last])
    + @share_of(brick, k, start + last, values[last].widened())
}

// The range of one voxel's value, if it's in this brick.
pub spec fn Summer.range_at(self, brick: Int, voxel: Int, value: F64) -> RankRange {
  if not (0 <= voxel < @grid.voxel_count and @grid.brick_at(voxel) == brick) {
    return RankRange.empty()
  }

  RankRange.of(value)
}

// The range of the values that a run has in this brick.
pub spec fn Summer.range_in<T: Sample>(self, brick: Int, start: Int, values: [T]) -> RankRange {
  if values.size == 0 { return RankRange.empty() }
  last = values.size - 1
  @range_in(brick, start, values[..last])
    .joined(@range_at(brick, start + last, values[last].widened()))
}

// Adding the run turns this brick's tally from `before` into `after`.
pub spec fn Summer.adds_to<T: Sample>(
  self,
  before: Tally,
  after: Tally,
  brick: Int,
  start: Int,
  values: [T],
) -> Bool {
  after.range == before.range.joined(@range_in(brick, start, values))
    and every k in 0..entry_count {
      after.entry(k) == stored(k, before.entry(k) + @total(brick, k, start, values))
    }
}

// The same, for the tallies of the bricks from `first_brick` on.
pub spec fn Summer.adds<T: Sample>(
  self,
  before: [Tally],
  after: [Tally],
  first_brick: Int,
  start: Int,
  values: [T],
) -> Bool {
  opaque
  after.size == before.size and every i in 0..after.size {
    @adds_to(before[i], after[i], first_brick + i, start, values)
  }
}

// Values are converted this many at a time, so that their codes stay in the nearest cache.
const block_size = 512

// A shorter run than this isn't worth sharing among cores.
const min_parallel_run = 64 * 1024

// Adds the values of the voxels from index `start` on.
pub fn Summer.add<T: Sample>(self, edit tallies: [Tally], start: Size, values: [T]) {
  require tallies.size == @grid.brick_count, values.size <= @grid.voxel_count - start

  claim @adds(old tallies, tallies, 0, start, values)

  prove every voxel in start..start + values.size { 0 <= @grid.brick_at(voxel) < tallies.size } by {
    grid.a_voxel_has_a_brick(@grid, voxel)
  }

  // A band is read in strips, and short ones would cost more to start than to sum.
  if values.size >= min_parallel_run and @grid.shape.x * @grid.brick.y >= block_size {
    @add_by_bands(edit tallies, start, values)
  } else {
    @add_run(edit tallies, 0, start, values)
  }
}

// A band is a row of bricks along x, and its voxels are one unbroken strip of each slice. No two
// bands share a tally, so each can go to another core.
fn Summer.add_by_bands<T: Sample>(self, edit tallies: [Tally], start: Size, values: [T]) {
  require tallies.size == @grid.brick_count, 0 < values.size <= @grid.voxel_count - start

  claim @adds(old tallies, tallies, 0, start, values)

  (first_brick, end_brick) = @grid.bands_around(start, start + values.size)
  tallies[first_brick..end_brick].parallel_chunks(@grid.bricks.x, (offset, edit band) => {
    invariant every brick in 0..tallies.size {
      if first_brick <= brick < min(first_brick + offset, end_brick) {
        @adds_to((old tallies)[brick], tallies[brick], brick, start, values)
      } else {
        tallies[brick] == (old tallies)[brick]
      }
    }

    @add_band(edit band, first_brick + offset, start, values)
  })

  prove every brick in 0..tallies.size {
    @adds_to((old tallies)[brick], tallies[brick], brick, start, values)
  } by {
    if not (first_brick <= brick < end_brick) {
      adds_nothing_to(self, tallies[brick], brick, start, values)
    }
  }
}

// Adds the parts of a run that are in the band which begins with `first_brick`.
fn Summer.add_band<T: Sample>(
  self,
  edit band: [Tally],
  first_brick: Size,
  start: Size,
  values: [T],
) {
  proved require @grid.is_band_start(first_brick),
    band.size == @grid.bricks.x,
    first_brick < @grid.brick_count
  proved require values.size <= @grid.voxel_count - start

  claim band.size == old band.size,
    every i in 0..band.size {
      @adds_to((old band)[i], band[i], first_brick + i, start, values)
    }

  claim never panics except [NonFinite.add]
  claim terminates

  end = start + values.size
  shape = @grid.shape
  region = @grid.region(first_brick)
  proof adds_nothing(self, band, first_brick, start, values[..0])
  spec var done = 0

  // A band may be far deeper than the run, so only the run's own slices are visited.
  (first_z, end_z) = @grid.slices_around(region, start, end)
  for z in first_z..end_z {
    invariant done
      == if z == first_z {
        0
      } else {
        items_before(@grid.strip_end(region, z - 1), start, values.size)
      }

    invariant @adds(old band, band, first_brick, start, values[..done])

    strip_start = (z * shape.y + region.origin.y) * shape.x
    low = max(start, strip_start)
    high = min(end, strip_start + region.shape.y * shape.x)
    spec from = items_before(strip_start, start, values.size)
    spec to = items_before(@grid.strip_end(region, z), start, values.size)
    spec before = band
    proof {
      strips_keep_order(@grid, region, z - 1, z)
      strips_keep_order(@grid, region, z, z)
      gap_is_outside_band(@grid, first_brick, region, z, start + done, start + from)
      skips(self, old band, band, first_brick, start, values, done, from)
    }

    if low < high {
      prove every voxel in low..high { 0 <= @grid.brick_at(voxel) - first_brick < band.size } by {
        grid.strip_is_inside_band(@grid, first_brick, region, z, voxel)
      }

      @add_run(edit band, first_brick, low, values[low - start..high - start])
      proof adds_in_turn(self, old band, before, band, first_brick, start, values, from, to - from)
    }

    spec done = to
  }

  proof {
    gap_is_outside_band(@grid, first_brick, region, end_z, start + done, end)
    skips(self, old band, band, first_brick, start, values, done, values.size)
    prove identical(values[..values.size], values)
    unfold @adds(old band, band, first_brick, start, values)
  }
}

// `tallies` begins with that of `first_brick`, and has one for each brick that the run touches.
simd fn Summer.add_run<T: Sample>(
  self,
  edit tallies: [Tally],
  first_brick: Size,
  start: Size,
  values: [T],
) {
  proved require values.size <= @grid.voxel_count - start
  proved require every voxel in start..start + values.size {
    0 <= @grid.brick_at(voxel) - first_brick < tallies.size
  }

  claim @adds(old tallies, tallies, first_brick, start, values)

  // A count can only overflow once a brick has been given more values than any volume has.
  claim never panics except [NonFinite.add]
  claim terminates

  proof adds_nothing(self, tallies, first_brick, start, values[..0])
  if values.is_empty() { return }  // It may start just past the last voxel, where no walk can.

  var codes = [0; block_size], ranks = [0; block_size], signs = [u8(0); block_size + 16]
  var walk = @grid.walk_from(start)
  spec var done = 0
  for first in 0..values.size by block_size {
    invariant done == first, done == values.size or walk.is_at(@grid, start + done)
    invariant @adds(old tallies, tallies, first_brick, start, values[..done])

    block = values[first..min(first + block_size, values.size)]
    are_quick = convert(@fixed_point, block, edit codes[..block.size], edit ranks[..block.size])
    skipped = write_signs(@patterns, start + first, block.size, edit signs)

    var at: Size = 0
    while at < block.size {
      invariant at <= block.size, done == first + at, walk.is_at(@grid, start + done)
      invariant @adds(old tallies, tallies, first_brick, start, values[..done])

      prove walk.index(@grid) == start + done by { unfold walk.is_at(@grid, start + done) }
      (brick, count) = walk.advance(@grid, block.size - at)
      prove brick == @grid.brick_at(start + done)
      end = at + count
      values.prefetch(first + block_size + at)  // This gets the next block on its way.
      spec before = tallies
      edit tally = tallies[brick - first_brick]
      add_codes(edit tally.sums, codes[at..end], signs[skipped + at..skipped + end])
      if are_quick {
        tally.range = tally.range.with_ranks(ranks[at..end], are_finite: true)
      } else {
        tally.range = tally.range.with_ranks(ranks[at..end], are_finite: false)
        tally.non_finite = with_counts(tally.non_finite, block[at..end])
      }

      proof {
        (run, own, from) = (block[at..end], signs[skipped + at..skipped + end], start + done)
        ranks_give_the_range(before[brick - first_brick].range, run, ranks[at..end])
        adds_stretch(self, before, tallies, first_brick, brick, from, run, codes[at..end], own)
        prove identical(run, values[done..done + count])
        adds_in_turn(self, old tallies, before, tallies, first_brick, start, values, done, count)
      }

      spec done += count
      at = end
    }
  }
}

// Signs come in groups of eight, so those of the `count` voxels from `start` on begin a few bytes
// in. Returns how many.
inline fn write_signs(
  patterns: Patterns,
  start: Size,
  count: Size,
  edit signs: [Signs; block_size + 16],
) -> Size {
  proved require count <= block_size, start + count <= 1 << 56

  claim result < 8
  claim every i in result..result + count { signs[i] == patterns.signs(start - result + i) }

  first_group = start / 8
  skipped = start % 8
  for group in 0..(skipped + count + 7) / 8 {
    signs.store_le64(8 * group, patterns.signs_of_eight(first_group + group))
  }

  skipped
}

inline fn with_counts<T: Sample>(before: NonFinite, values: [T]) -> NonFinite {
  claim is_counted(before, result, values)

  var counts = before
  for done, sample in values {
    invariant is_counted(before, counts, values[..done])

    counts.add(sample.widened())
  }

  counts
}

// Writes each value's code and rank. Returns true if they were all quick, and so finite.
inline fn convert<T: Sample>(
  fixed_point: FixedPoint,
  values: [T],
  edit codes: [Int],
  edit ranks: [Int],
) -> Bool {
  require codes.size == values.size, ranks.size == values.size

  claim every i in 0..values.size { codes[i] == fixed_point.code(values[i].widened()) }
  claim every i in 0..values.size { ranks[i] == rank_of(values[i].widened()) }
  claim if result {
    every i in 0..values.size { values[i].widened().is_finite() }
  }

  var slow_count = 0
  for i, sample in values {
    invariant every j in 0..i {
      if is_quick(fixed_point, values[j].widened()) {
        codes[j] == fixed_point.code(values[j].widened())
      } else {
        slow_count > 0
      }
    }

    steps = sample.widened() * fixed_point.steps_per_unit
    codes[i] = quick_code(steps)
    ranks[i] = rank_of(sample.widened())
    slow_count += Int(not (steps.abs() < max_quick_steps))
  }

  if slow_count == 0 { return true }

  for i, sample in values {
    steps = sample.widened() * fixed_point.steps_per_unit
    if not (steps.abs() < max_quick_steps) { codes[i] = fixed_point.code(sample.widened()) }
  }

  false
}

// For each byte of signs, a mask for each sum, which is all ones if that sum subtracts.
const minus_masks: [[Int; sum_count]; 256] = all_minus_masks()

fn all_minus_masks() -> [[Int; sum_count]; 256] {
  var masks = [[0; sum_count]; 256]
  for signs in 0..256 {
    for k in 0..sum_count { masks[signs][k] = -((signs >> k) & 1) }
  }

  masks
}

// The eight sums are the lanes of a vector. Each is the plain total, less twice what it subtracts.
inline fn add_codes(edit sums: [Int; sum_count], codes: [Int], signs: [Signs]) {
  require signs.size == codes.size

  claim every k in 0..sum_count {
    sums[k] == stored(0, (old sums)[k] + signed_sum(k, codes, signs, codes.size))
  }

  var subtracted = [0; sum_count], total = 0
  for i, code in codes {
    invariant every k in 0..sum_count {
      stored(0, total - 2 * subtracted[k]) == stored(0, signed_sum(k, codes, signs, i))
    }

    spec (total_before, before) = (total, subtracted)
    total = total +% code
    for k in 0..sum_count {
      subtracted[k] = subtracted[k] +% (code & minus_masks[signs[i]][k])
    }

    prove every k in 0..sum_count {
      stored(0, total - 2 * subtracted[k]) == stored(0, signed_sum(k, codes, signs, i + 1))
    } by {
      lane_adds_a_code(k, code, signs[i], total_before, before[k], signed_sum(k, codes, signs, i))
    }
  }

  for k in 0..sum_count { sums[k] = sums[k] +% total -% 2 *% subtracted[k] }
}
