// Lemmas that a brick never counts more NaNs and infinities than it has been given values, and
// that its range is empty just when it counts as many.

part of forgiving

// How many values a brick has been given for the first `count` voxels.
spec fn given_to(layout: Grid, coverage: Coverage, brick: Int, count: Int) -> Int {
  if count <= 0 { return 0 }
  given_to(layout, coverage, brick, count - 1)
    + if layout.brick_at(count - 1) == brick { coverage.times(count - 1) } else { 0 }
}

spec fn fits(counted: Int, ends: RankRange, given: Int) -> Bool {
  counted <= given and ends.is_empty() == (counted == given)
}

spec fn counts_fit(layout: Grid, tallies: [Tally], coverage: Coverage) -> Bool {
  opaque
  every brick, mine in tallies {
    fits(mine.non_finite.total(), mine.range, given_to(layout, coverage, brick, layout.voxel_count))
  }
}

proof fn new_counts_fit(layout: Grid, tallies: [Tally], coverage: Coverage) {
  require every mine in tallies { mine == Tally {} }
  require every voxel: Size { coverage.times(voxel) == 0 }

  claim counts_fit(layout, tallies, coverage)
}

proof fn a_run_is_given(
  layout: Grid,
  before: Coverage,
  after: Coverage,
  brick: Int,
  start: Int,
  end: Int,
  count: Int,
) {
  require 0 <= start <= end, count >= 0
  require every voxel in 0..count {
    after.times(voxel) == before.times(voxel) + Int(start <= voxel < end)
  }

  decreases count

  claim given_to(layout, after, brick, count) - given_to(layout, before, brick, count)
    == layout.voxels_among(brick, max(start, min(count, end))) - layout.voxels_among(brick, start)

  if count > 0 {
    a_run_is_given(layout, before, after, brick, start, end, count - 1)
  }
}

proof fn a_value_is_counted_once<T: Sample>(summer: Summer, brick: Int, start: Int, values: [T]) {
  require 0 <= start <= summer.grid.voxel_count - values.size

  claim fits(
    summer.total(brick, sum_count, start, values)
      + summer.total(brick, sum_count + 1, start, values)
      + summer.total(brick, sum_count + 2, start, values),
    summer.range_in(brick, start, values),
    summer.grid.voxels_among(brick, start + values.size) - summer.grid.voxels_among(brick, start),
  )

  if values.size > 0 {
    a_value_is_counted_once(summer, brick, start, values[..values.size - 1])
  }
}

proof fn added_counts_fit<T: Sample>(
  before: Scan,
  tallies: [Tally],
  coverage: Coverage,
  start: Int,
  values: [T],
) {
  spec layout = before.plan.summer.grid
  spec end = start + values.size

  require 0 <= start,
    end <= layout.voxel_count,
    before.plan.summer.adds(before.tallies, tallies, 0, start, values)
  require every voxel: Size {
    coverage.times(voxel) == before.times(voxel) + Int(start <= voxel < end)
  }

  claim counts_fit(layout, tallies, coverage)

  prove every brick, mine in tallies {
    fits(mine.non_finite.total(), mine.range, given_to(layout, coverage, brick, layout.voxel_count))
  } by {
    a_run_is_given(layout, before.coverage, coverage, brick, start, end, layout.voxel_count)
    a_value_is_counted_once(before.plan.summer, brick, start, values)
  }
}

proof fn both_are_given(
  layout: Grid,
  a: Coverage,
  b: Coverage,
  both: Coverage,
  brick: Int,
  count: Int,
) {
  require every voxel in 0..count { both.times(voxel) == a.times(voxel) + b.times(voxel) }

  claim given_to(layout, both, brick, count)
    == given_to(layout, a, brick, count) + given_to(layout, b, brick, count)

  if count > 0 { both_are_given(layout, a, b, both, brick, count - 1) }
}

proof fn merged_counts_fit(a: Scan, b: Scan, tallies: [Tally], coverage: Coverage) {
  spec layout = a.plan.summer.grid

  require b.plan.summer.grid == layout, tallies.size == layout.brick_count
  require every brick, mine in tallies { mine.is_merger_of(a.tallies[brick], b.tallies[brick]) }
  require every voxel: Size { coverage.times(voxel) == a.times(voxel) + b.times(voxel) }

  claim counts_fit(layout, tallies, coverage)

  prove every brick, mine in tallies {
    fits(mine.non_finite.total(), mine.range, given_to(layout, coverage, brick, layout.voxel_count))
  } by {
    both_are_given(layout, a.coverage, b.coverage, coverage, brick, layout.voxel_count)
    prove mine.non_finite.total()
      == mine.entry(sum_count) + mine.entry(sum_count + 1) + mine.entry(sum_count + 2)
  }
}
