import random
import ./grid { Shape }
import ./judging { sums_move_too_far }

fn plain_add_code(edit tally: Tally, code: Int, signs: Signs) {
  for k in 0..sum_count {
    tally.sums[k] = if (signs >> k) & 1 == 1 {
      tally.sums[k] -% code
    } else {
      tally.sums[k] +% code
    }
  }
}

test "sums, worked by hand" {
  var tally = Tally {}
  plain_add_code(edit tally, 100, 0b0000_0110)
  plain_add_code(edit tally, -3, 0b1000_0100)
  expect tally.sums == [97, -103, -97, 97, 97, 97, 97, 103]
}

// The plain version of `Summer.add`, which takes one voxel at a time. These tests check the real
// one against it, so it's kept apart from that code.
fn Summer.plain_add(self, edit tallies: [Tally], start: Size, values: [F64]) {
  for offset, value in values {
    edit tally = tallies[@grid.brick_of(@grid.voxel_at(start + offset))]
    plain_add_code(edit tally, @fixed_point.code(value), @patterns.signs(start + offset))
    tally.non_finite.add(value)
    tally.range = tally.range.with_value(value)
  }
}

// With this tolerance, a step is 1 and the slack is 18.
const tolerance = 17.0

fn summer_for(shape: Shape, brick: Shape, seed: u64) -> Summer {
  fixed_point = FixedPoint.for_tolerance(tolerance) else panic("the tolerance is valid")
  Summer { grid: Grid.new(shape, brick), fixed_point, patterns: Patterns.new(seed) }
}

fn any_summer(edit rng: random.Rng) -> Summer {
  widest = if rng.chance(0.2) { 2 * block_size } else { 30 }
  shape = Shape { x: rng.between(1, widest), y: rng.between(1, 6), z: rng.between(1, 6) }
  brick = Shape { x: rng.between(1, widest), y: rng.between(1, 4), z: rng.between(1, 4) }
  summer_for(shape, brick, rng.next())
}

fn Summer.empty_tallies(self) -> List<Tally> { List.filled(@grid.brick_count, Tally {}) }

fn Summer.agrees_with_plain(self, start: Size, values: [F64]) -> Bool {
  var fast = @empty_tallies(), banded = @empty_tallies(), plain = @empty_tallies()
  @add(edit fast, start, values)
  if not values.is_empty() { @add_by_bands(edit banded, start, values) }
  @plain_add(edit plain, start, values)
  fast == plain and banded == plain
}

test "any run gives the plain version's tallies" (seed: u32) {
  var rng = random.new(seed)
  summer = any_summer(edit rng)
  start = rng.below(summer.grid.voxel_count)

  // The odd values are sometimes so rare that only some blocks have one.
  odd_share = rng.float().powi(8)
  odd = [F64.nan(), F64.infinity(), -F64.infinity(), 3e15, -1e17, 1e300]
  values = List.filled_by(rng.between(0, summer.grid.voxel_count - start), _ => {
    if rng.chance(odd_share) { odd[rng.below(odd.size)] } else { rng.normal().ldexp(rng.below(48)) }
  })

  expect summer.agrees_with_plain(start, values)
}

test "a run that's long enough to share among cores gives the plain version's tallies" {
  summer = summer_for(Shape { x: 70, y: 37, z: 29 }, Shape { x: 16, y: 8, z: 8 }, 3)
  var rng = random.new(3)
  expect summer.agrees_with_plain(3001, List.filled_by(min_parallel_run, _ => rng.normal() * 1e6))
}

// Each brick has 2^31 voxels, and is long along one axis.
fn any_enormous_summer(edit rng: random.Rng) -> Summer {
  (a, b) = (rng.between(0, 4), rng.between(0, 4))
  var edges = [1 << a, 1 << b, 1 << (31 - a - b)]
  rng.shuffle(edit edges)
  brick = Shape { x: edges[0], y: edges[1], z: edges[2] }
  shape = Shape {
    x: rng.between(brick.x, 4 * brick.x),
    y: rng.between(brick.y, 32 * brick.y),
    z: rng.between(brick.z, 4 * brick.z),
  }

  summer_for(shape, brick, rng.next())
}

// Work that grows with an edge of the volume or of a brick, and not with the run, runs out of time.
test "a short run anywhere in an enormous volume is quick, and has the right tallies" (seed: u32) {
  var rng = random.new(seed)
  summer = any_enormous_summer(edit rng)
  (layout, size) = (summer.grid, rng.between(1, 200))
  slice_size = layout.shape.x * layout.shape.y
  values = List.filled_by(size, _ => rng.normal() * 1e6)

  // The run is tried around a voxel, a slice's first, a layer of bricks' first, and at both ends.
  for around in [
    rng.below(layout.voxel_count),
    rng.below(layout.shape.z) * slice_size,
    layout.brick.z * slice_size,
    0,
    layout.voxel_count,
  ] {
    start = (around - rng.between(0, size)).clamp(0, layout.voxel_count - size)
    expect summer.agrees_with_plain(start, values)
  }
}

test "ties and the floats around each power of two round as in the plain version" {
  one = Shape { x: 1, y: 1, z: 1 }
  summer = summer_for(one, one, 0)
  for power in -2..66 {
    edge = F64(1).ldexp(power)
    for value in [edge, edge.nextafter(0.0), edge.nextafter(1e30), edge + 0.5, edge - 0.5] {
      expect summer.agrees_with_plain(0, [value]) and summer.agrees_with_plain(0, [-value])
    }
  }
}

test "the worst errors for each pattern of signs use up the allowance, and are forgiven" {
  cube = Shape { x: 8, y: 8, z: 8 }
  summer = summer_for(cube, cube, 7)
  k = each(0..sum_count)
  signs =
    List.filled_by(512, i => if (summer.patterns.signs(i) >> k) & 1 == 1 { -1.0 } else { 1.0 })

  var reference = summer.empty_tallies(), candidate = summer.empty_tallies()
  summer.add(edit reference, 0, signs.map(sign => sign * 0.5))
  summer.add(edit candidate, 0, signs.map(sign => sign * (0.5 + tolerance)))
  expect candidate[0].sums[k] - reference[0].sums[k] == 512 * summer.fixed_point.slack(tolerance)
  expect reference[0].non_finite == candidate[0].non_finite
  expect not sums_move_too_far(reference[0], candidate[0], 512, summer.fixed_point.slack(tolerance))
}
