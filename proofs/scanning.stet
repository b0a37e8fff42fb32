// Lemmas that follow a scan through its calls, in whatever order they come.

part of forgiving

// What the first `count` voxels add to entry k of a brick, if each is added as often as it was
// given.
spec fn Scan.expected<T: Sample>(self, volume: [T], brick: Int, k: Int, count: Int) -> Int {
  if not (0 < count <= volume.size) { return 0 }
  share = @plan.summer.share_of(brick, k, count - 1, volume[count - 1].widened())
  @expected(volume, brick, k, count - 1) + @times(count - 1) * share
}

// The range of those that it was given at all.
spec fn Scan.expected_range<T: Sample>(self, volume: [T], brick: Int, count: Int) -> RankRange {
  if not (0 < count <= volume.size) { return RankRange.empty() }
  before = @expected_range(volume, brick, count - 1)
  if @times(count - 1) <= 0 { return before }
  before.joined(@plan.summer.range_at(brick, count - 1, volume[count - 1].widened()))
}

spec fn Scan.has_ranges_of<T: Sample>(self, volume: [T]) -> Bool {
  (every voxel in 0..volume.size { @times(voxel) >= 0 }) and every brick in 0..@tallies.size {
    @tallies[brick].range == @expected_range(volume, brick, volume.size)
  }
}

// All that the scan has been given came from this volume.
internal spec fn Scan.is_of<T: Sample>(self, volume: [T]) -> Bool {
  opaque
  volume.size == @plan.summer.grid.voxel_count
    and @has_ranges_of(volume)
    and every brick in 0..@tallies.size {
      every k in 0..entry_count {
        @tallies[brick].entry(k) == stored(k, @expected(volume, brick, k, volume.size))
      }
    }
}

proof fn nothing_is_expected<T: Sample>(scan: Scan, volume: [T], brick: Int, k: Int, count: Int) {
  require 0 <= count <= volume.size, every voxel in 0..count { scan.times(voxel) == 0 }

  claim scan.expected(volume, brick, k, count) == 0

  if count > 0 { nothing_is_expected(scan, volume, brick, k, count - 1) }
}

proof fn no_range_is_expected<T: Sample>(scan: Scan, volume: [T], brick: Int, count: Int) {
  require 0 <= count <= volume.size, every voxel in 0..count { scan.times(voxel) == 0 }

  claim scan.expected_range(volume, brick, count) == RankRange.empty()

  if count > 0 { no_range_is_expected(scan, volume, brick, count - 1) }
}

internal proof fn a_new_scan_suits_any_volume<T: Sample>(plan: Plan, scan: Scan, volume: [T]) {
  require volume.size == plan.shape().cells(), identical(scan, Scan.new(plan))

  claim scan.is_of(volume)

  prove every brick in 0..scan.tallies.size {
    every k in 0..entry_count {
      scan.tallies[brick].entry(k) == stored(k, scan.expected(volume, brick, k, volume.size))
    }
  } by {
    nothing_is_expected(scan, volume, brick, k, volume.size)
  }

  prove every brick in 0..scan.tallies.size {
    scan.tallies[brick].range == scan.expected_range(volume, brick, volume.size)
  } by {
    no_range_is_expected(scan, volume, brick, volume.size)
  }
}

proof fn a_run_is_expected<T: Sample>(
  before: Scan,
  after: Scan,
  volume: [T],
  start: Int,
  end: Int,
  brick: Int,
  k: Int,
  count: Int,
) {
  require 0 <= start <= end <= volume.size,
    0 <= count <= volume.size,
    identical(after.plan, before.plan)
  require every voxel in 0..count {
    after.times(voxel) == before.times(voxel) + Int(start <= voxel < end)
  }

  decreases count

  spec reached = max(start, min(count, end))
  claim after.expected(volume, brick, k, count)
    == before.expected(volume, brick, k, count)
      + before.plan.summer.total(brick, k, start, volume[start..reached])

  if count > 0 {
    a_run_is_expected(before, after, volume, start, end, brick, k, count - 1)
  }
}

proof fn a_run_widens_the_range<T: Sample>(
  before: Scan,
  after: Scan,
  volume: [T],
  start: Int,
  end: Int,
  brick: Int,
  count: Int,
) {
  require 0 <= start <= end <= volume.size,
    0 <= count <= volume.size,
    identical(after.plan, before.plan)
  require every voxel in 0..count {
    before.times(voxel) >= 0
      and after.times(voxel) == before.times(voxel) + Int(start <= voxel < end)
  }

  decreases count

  spec added = before.plan.summer.range_in(brick, start, volume[start..max(start, min(count, end))])
  claim after.expected_range(volume, brick, count)
    == before.expected_range(volume, brick, count).joined(added)

  if count > 0 {
    a_run_widens_the_range(before, after, volume, start, end, brick, count - 1)
  }
}

internal proof fn adding_keeps_the_volume<T: Sample>(
  before: Scan,
  after: Scan,
  volume: [T],
  start: Int,
  end: Int,
) {
  require 0 <= start <= end <= volume.size, before.is_of(volume)
  require after.follows_add(before, start, volume[start..end])

  claim after.is_of(volume)

  prove every brick in 0..after.tallies.size {
    every k in 0..entry_count {
      after.tallies[brick].entry(k) == stored(k, after.expected(volume, brick, k, volume.size))
    }
  } by {
    a_run_is_expected(before, after, volume, start, end, brick, k, volume.size)
  }

  prove every brick in 0..after.tallies.size {
    after.tallies[brick].range == after.expected_range(volume, brick, volume.size)
  } by {
    a_run_widens_the_range(before, after, volume, start, end, brick, volume.size)
  }
}

proof fn both_are_expected<T: Sample>(
  a: Scan,
  b: Scan,
  after: Scan,
  volume: [T],
  brick: Int,
  k: Int,
  count: Int,
) {
  require 0 <= count <= volume.size, identical(after.plan, a.plan), identical(b.plan, a.plan)
  require every voxel in 0..count { after.times(voxel) == a.times(voxel) + b.times(voxel) }
  decreases count

  claim after.expected(volume, brick, k, count)
    == a.expected(volume, brick, k, count) + b.expected(volume, brick, k, count)

  if count > 0 { both_are_expected(a, b, after, volume, brick, k, count - 1) }
}

proof fn both_ranges_are_expected<T: Sample>(
  a: Scan,
  b: Scan,
  after: Scan,
  volume: [T],
  brick: Int,
  count: Int,
) {
  require 0 <= count <= volume.size, identical(after.plan, a.plan), identical(b.plan, a.plan)
  require every voxel in 0..count { a.times(voxel) >= 0 and b.times(voxel) >= 0 }
  require every voxel in 0..count { after.times(voxel) == a.times(voxel) + b.times(voxel) }
  decreases count

  claim after.expected_range(volume, brick, count)
    == a.expected_range(volume, brick, count).joined(b.expected_range(volume, brick, count))

  if count > 0 {
    both_ranges_are_expected(a, b, after, volume, brick, count - 1)
  }
}

internal proof fn merging_keeps_the_volume<T: Sample>(a: Scan, b: Scan, after: Scan, volume: [T]) {
  require a.is_of(volume), b.is_of(volume), identical(b.plan, a.plan), after.follows_merge(a, b)

  claim after.is_of(volume)

  prove every brick in 0..after.tallies.size {
    every k in 0..entry_count {
      after.tallies[brick].entry(k) == stored(k, after.expected(volume, brick, k, volume.size))
    }
  } by {
    both_are_expected(a, b, after, volume, brick, k, volume.size)
    tally.stored_adds_up(
      k,
      a.expected(volume, brick, k, volume.size),
      b.expected(volume, brick, k, volume.size),
    )
  }

  prove every brick in 0..after.tallies.size {
    after.tallies[brick].range == after.expected_range(volume, brick, volume.size)
  } by {
    both_ranges_are_expected(a, b, after, volume, brick, volume.size)
  }
}

proof fn the_total_is_expected<T: Sample>(scan: Scan, volume: [T], brick: Int, k: Int, count: Int) {
  require 0 <= count <= volume.size, every voxel in 0..count { scan.times(voxel) == 1 }
  decreases count

  claim scan.expected(volume, brick, k, count)
    == scan.plan.summer.total(brick, k, 0, volume[..count])

  if count > 0 { the_total_is_expected(scan, volume, brick, k, count - 1) }
}

proof fn the_whole_range_is_expected<T: Sample>(scan: Scan, volume: [T], brick: Int, count: Int) {
  require 0 <= count <= volume.size, every voxel in 0..count { scan.times(voxel) == 1 }
  decreases count

  claim scan.expected_range(volume, brick, count)
    == scan.plan.summer.range_in(brick, 0, volume[..count])

  if count > 0 { the_whole_range_is_expected(scan, volume, brick, count - 1) }
}

internal proof fn finishing_keeps_the_volume<T: Sample>(
  scan: Scan,
  made: Fingerprint,
  volume: [T],
) {
  require scan.is_of(volume),
    made.is_end_of(scan),
    every voxel in 0..volume.size { scan.times(voxel) == 1 }

  claim made.is_of(volume)

  prove every brick in 0..made.tallies.size {
    every k in 0..entry_count {
      made.tallies[brick].entry(k) == stored(k, made.plan.summer.total(brick, k, 0, volume))
    }
  } by {
    the_total_is_expected(scan, volume, brick, k, volume.size)
  }

  prove every brick in 0..made.tallies.size {
    made.tallies[brick].range == made.plan.summer.range_in(brick, 0, volume)
  } by {
    the_whole_range_is_expected(scan, volume, brick, volume.size)
  }
}

proof fn entries_make_a_tally(a: Tally, b: Tally) {
  require a.range == b.range, every k in 0..entry_count { a.entry(k) == b.entry(k) }

  claim a == b
}

internal proof fn a_volume_has_one_fingerprint<T: Sample>(
  a: Fingerprint,
  b: Fingerprint,
  volume: [T],
) {
  require identical(a.plan, b.plan), a.has_ranges, b.has_ranges, a.is_of(volume), b.is_of(volume)

  claim identical(a, b)

  prove every brick in 0..a.tallies.size { a.tallies[brick] == b.tallies[brick] } by {
    entries_make_a_tally(a.tallies[brick], b.tallies[brick])
  }
}
