// Lemmas about adding runs of voxels.

part of summing

spec fn is_quick(fixed_point: FixedPoint, value: F64) -> Bool {
  (value * fixed_point.steps_per_unit).abs() < max_quick_steps
}

// What the first `count` codes add to sum k, before it wraps.
spec fn signed_sum(k: Int, codes: [Int], signs: [Signs], count: Int) -> Int {
  if not (0 < count <= min(codes.size, signs.size)) { return 0 }
  signed_sum(k, codes, signs, count - 1) + share(k, 0.0, codes[count - 1], signs[count - 1])
}

proof fn mask_keeps_what_is_subtracted(k: Int, code: Int, signs: Signs) {
  require 0 <= k < sum_count

  claim code & minus_masks[signs][k] == if (signs >> k) & 1 == 1 { code } else { 0 }

  prove minus_masks[signs][k] == (if (signs >> k) & 1 == 1 { -1 } else { 0 })
}

proof fn lane_adds_a_code(k: Int, code: Int, signs: Signs, total: Int, subtracted: Int, sum: Int) {
  require 0 <= k < sum_count,
    every n in [code, total, subtracted] { Int.min_value() <= n <= Int.max_value() }
  require stored(0, total - 2 * subtracted) == stored(0, sum)

  claim stored(0, (total +% code) - 2 * (subtracted +% (code & minus_masks[signs][k])))
    == stored(0, sum + share(k, 0.0, code, signs))

  mask_keeps_what_is_subtracted(k, code, signs)
}

// What the values add to entry k, if that's one of the counts.
spec fn count_of_kind<T: Sample>(k: Int, values: [T]) -> Int {
  if values.size == 0 { return 0 }
  last = values.size - 1
  count_of_kind(k, values[..last]) + share(k, values[last].widened(), 0, 0)
}

spec fn is_counted<T: Sample>(before: NonFinite, after: NonFinite, values: [T]) -> Bool {
  after.nans == before.nans + count_of_kind(sum_count, values)
    and after.positive_infinities
      == before.positive_infinities + count_of_kind(sum_count + 1, values)
    and after.negative_infinities
      == before.negative_infinities + count_of_kind(sum_count + 2, values)
}

proof fn finite_values_count_for_nothing<T: Sample>(k: Int, values: [T]) {
  require k >= sum_count, every i in 0..values.size { values[i].widened().is_finite() }

  claim count_of_kind(k, values) == 0

  if values.size > 0 {
    finite_values_count_for_nothing(k, values[..values.size - 1])
  }
}

spec fn range_of<T: Sample>(values: [T]) -> RankRange {
  if values.size == 0 { return RankRange.empty() }
  last = values.size - 1
  range_of(values[..last]).with_value(values[last].widened())
}

proof fn ranks_give_the_range<T: Sample>(before: RankRange, values: [T], ranks: [Int]) {
  require ranks.size == values.size
  require every i in 0..values.size { ranks[i] == rank_of(values[i].widened()) }

  claim lowest(before.low, ranks) == min(before.low, range_of(values).low)
  claim highest(before.high, ranks) == max(before.high, range_of(values).high)

  if values.size > 0 {
    ranks_give_the_range(before, values[..values.size - 1], ranks[..values.size - 1])
  }
}

proof fn range_of_other_bricks<T: Sample>(summer: Summer, brick: Int, start: Int, values: [T]) {
  require every voxel in start..start + values.size { summer.grid.brick_at(voxel) != brick }

  claim summer.range_in(brick, start, values) == RankRange.empty()

  if values.size > 0 {
    range_of_other_bricks(summer, brick, start, values[..values.size - 1])
  }
}

proof fn range_of_stretch<T: Sample>(summer: Summer, brick: Int, start: Int, values: [T]) {
  require 0 <= start <= summer.grid.voxel_count - values.size
  require every voxel in start..start + values.size { summer.grid.brick_at(voxel) == brick }

  claim summer.range_in(brick, start, values) == range_of(values)

  if values.size > 0 {
    range_of_stretch(summer, brick, start, values[..values.size - 1])
  }
}

proof fn range_splits<T: Sample>(
  summer: Summer,
  brick: Int,
  start: Int,
  values: [T],
  middle: Int,
  end: Int,
) {
  require 0 <= middle <= end <= values.size
  decreases end

  spec first = summer.range_in(brick, start, values[..middle])
  claim summer.range_in(brick, start, values[..end])
    == first.joined(summer.range_in(brick, start + middle, values[middle..end]))

  if end > middle { range_splits(summer, brick, start, values, middle, end - 1) }
}

proof fn total_of_other_bricks<T: Sample>(
  summer: Summer,
  brick: Int,
  k: Int,
  start: Int,
  values: [T],
) {
  require every voxel in start..start + values.size { summer.grid.brick_at(voxel) != brick }

  claim summer.total(brick, k, start, values) == 0

  if values.size > 0 {
    total_of_other_bricks(summer, brick, k, start, values[..values.size - 1])
  }
}

proof fn total_splits<T: Sample>(
  summer: Summer,
  brick: Int,
  k: Int,
  start: Int,
  values: [T],
  middle: Int,
  end: Int,
) {
  require 0 <= middle <= end <= values.size
  decreases end

  claim summer.total(brick, k, start, values[..end])
    == summer.total(brick, k, start, values[..middle])
      + summer.total(brick, k, start + middle, values[middle..end])

  if end > middle {
    total_splits(summer, brick, k, start, values, middle, end - 1)
  }
}

// The run is all in one brick, and these are its codes and signs.
spec fn Summer.is_stretch<T: Sample>(
  self,
  brick: Int,
  start: Int,
  values: [T],
  codes: [Int],
  signs: [Signs],
) -> Bool {
  0 <= start <= @grid.voxel_count - values.size
    and values.size <= min(codes.size, signs.size)
    and (every voxel in start..start + values.size { @grid.brick_at(voxel) == brick })
    and (every i in 0..values.size { codes[i] == @fixed_point.code(values[i].widened()) })
    and (every i in 0..values.size { signs[i] == @patterns.signs(start + i) })
}

proof fn total_of_stretch<T: Sample>(
  summer: Summer,
  brick: Int,
  k: Int,
  start: Int,
  values: [T],
  codes: [Int],
  signs: [Signs],
) {
  require 0 <= k < entry_count, summer.is_stretch(brick, start, values, codes, signs)

  claim summer.total(brick, k, start, values)
    == if k < sum_count {
      signed_sum(k, codes, signs, values.size)
    } else {
      count_of_kind(k, values)
    }

  if values.size > 0 {
    total_of_stretch(summer, brick, k, start, values[..values.size - 1], codes, signs)
  }
}

proof fn adds_nothing_to<T: Sample>(
  summer: Summer,
  tally: Tally,
  brick: Int,
  start: Int,
  values: [T],
) {
  require every voxel in start..start + values.size { summer.grid.brick_at(voxel) != brick }

  claim summer.adds_to(tally, tally, brick, start, values)
}

// A run leaves alone the tallies of bricks that it doesn't touch.
proof fn adds_nothing<T: Sample>(
  summer: Summer,
  tallies: [Tally],
  first_brick: Int,
  start: Int,
  values: [T],
) {
  require every voxel in start..start + values.size {
    not (0 <= summer.grid.brick_at(voxel) - first_brick < tallies.size)
  }

  claim summer.adds(tallies, tallies, first_brick, start, values)

  prove every i in 0..tallies.size {
    summer.adds_to(tallies[i], tallies[i], first_brick + i, start, values)
  } by {
    adds_nothing_to(summer, tallies[i], first_brick + i, start, values)
  }
}

proof fn adds_in_turn<T: Sample>(
  summer: Summer,
  before: [Tally],
  between: [Tally],
  after: [Tally],
  first_brick: Int,
  start: Int,
  values: [T],
  middle: Int,
  count: Int,
) {
  spec end = middle + count

  require 0 <= middle <= end <= values.size
  require summer.adds(before, between, first_brick, start, values[..middle])
  require summer.adds(between, after, first_brick, start + middle, values[middle..end])

  claim summer.adds(before, after, first_brick, start, values[..end])

  prove every i in 0..after.size {
    every k in 0..entry_count {
      after[i].entry(k)
        == stored(k, before[i].entry(k) + summer.total(first_brick + i, k, start, values[..end]))
    }
  } by {
    total_splits(summer, first_brick + i, k, start, values, middle, end)
  }

  prove every i in 0..after.size {
    after[i].range == before[i].range.joined(summer.range_in(first_brick + i, start, values[..end]))
  } by {
    range_splits(summer, first_brick + i, start, values, middle, end)
  }
}

proof fn adds_stretch<T: Sample>(
  summer: Summer,
  before: [Tally],
  after: [Tally],
  first_brick: Int,
  brick: Int,
  start: Int,
  values: [T],
  codes: [Int],
  signs: [Signs],
) {
  spec at = brick - first_brick

  require summer.is_stretch(brick, start, values, codes, signs), 0 <= at < before.size
  require after.size == before.size, every i in 0..after.size { i == at or after[i] == before[i] }
  require every k in 0..sum_count {
    after[at].sums[k] == stored(0, before[at].sums[k] + signed_sum(k, codes, signs, values.size))
  }

  require is_counted(before[at].non_finite, after[at].non_finite, values)
    or (after[at].non_finite == before[at].non_finite
      and every i in 0..values.size { values[i].widened().is_finite() })
  require after[at].range == before[at].range.joined(range_of(values))

  claim summer.adds(before, after, first_brick, start, values)

  prove every i in 0..after.size {
    after[i].range == before[i].range.joined(summer.range_in(first_brick + i, start, values))
  } by {
    if i != at {
      range_of_other_bricks(summer, first_brick + i, start, values)
    } else {
      range_of_stretch(summer, brick, start, values)
    }
  }

  prove every i in 0..after.size {
    every k in 0..entry_count {
      after[i].entry(k)
        == stored(k, before[i].entry(k) + summer.total(first_brick + i, k, start, values))
    }
  } by {
    if i != at {
      total_of_other_bricks(summer, first_brick + i, k, start, values)
    } else {
      total_of_stretch(summer, brick, k, start, values, codes, signs)
      if k >= sum_count and not is_counted(before[at].non_finite, after[at].non_finite, values) {
        finite_values_count_for_nothing(k, values)
      }
    }
  }
}

// How many of the `size` voxels from `start` on come before `voxel`.
spec fn items_before(voxel: Int, start: Int, size: Int) -> Int { max(0, min(voxel - start, size)) }

// A part of a run needn't be read if it's all in other bricks.
proof fn skips<T: Sample>(
  summer: Summer,
  before: [Tally],
  after: [Tally],
  first_brick: Int,
  start: Int,
  values: [T],
  from: Int,
  to: Int,
) {
  require 0 <= from <= to <= values.size,
    summer.adds(before, after, first_brick, start, values[..from])
  require every voxel in start + from..start + to {
    not (0 <= summer.grid.brick_at(voxel) - first_brick < after.size)
  }

  claim summer.adds(before, after, first_brick, start, values[..to])

  adds_nothing(summer, after, first_brick, start + from, values[from..to])
  adds_in_turn(summer, before, after, after, first_brick, start, values, from, to - from)
}
