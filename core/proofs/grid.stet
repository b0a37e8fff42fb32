// Lemmas about the numbering of voxels and bricks.

part of grid

proof fn quotient_is(n: Int, divisor: Int, quotient: Int) {
  require divisor >= 1, quotient >= 0, quotient * divisor <= n < quotient * divisor + divisor

  claim n / divisor == quotient, n % divisor == n - quotient * divisor
}

proof fn quotient_is_under(n: Int, divisor: Int, limit: Int) {
  require divisor >= 1, 0 <= n < limit * divisor

  claim 0 <= n / divisor < limit
}

proof fn edges_are_within_cells(shape: Shape) {
  require shape.is_solid()

  claim shape.x <= shape.x * shape.y <= shape.cells()
  claim shape.y <= shape.cells(), shape.z <= shape.cells()
}

proof fn smaller_shape_has_fewer_cells(small: Shape, large: Shape) {
  require small.is_solid(), small.x <= large.x, small.y <= large.y, small.z <= large.z

  claim 1 <= small.x * small.y <= small.cells() <= large.cells()
}

// An index has coordinates in the shape, which lead back to it.
pub proof fn index_splits(shape: Shape, index: Int) {
  require shape.is_solid(), 0 <= index < shape.cells()

  claim shape.has(shape.x_of(index), shape.y_of(index), shape.z_of(index))
  claim shape.index_of(shape.x_of(index), shape.y_of(index), shape.z_of(index)) == index
}

// Coordinates in the shape have an index, which leads back to them.
pub proof fn point_joins(shape: Shape, x: Int, y: Int, z: Int) {
  require shape.has(x, y, z)

  spec index = shape.index_of(x, y, z)
  claim 0 <= index < shape.cells()
  claim shape.x_of(index) == x, shape.y_of(index) == y, shape.z_of(index) == z

  row = z * shape.y + y
  quotient_is(index, shape.x, row)
}

proof fn brick_of_point(grid: Grid, x: Int, y: Int, z: Int) {
  require grid.shape.has(x, y, z)

  spec brick = grid.brick_at(grid.shape.index_of(x, y, z))
  claim grid.bricks.has(x / grid.brick.x, y / grid.brick.y, z / grid.brick.z)
  claim brick == grid.bricks.index_of(x / grid.brick.x, y / grid.brick.y, z / grid.brick.z)
  claim 0 <= brick < grid.brick_count

  point_joins(grid.shape, x, y, z)
}

pub proof fn a_voxel_has_a_brick(grid: Grid, voxel: Int) {
  require 0 <= voxel < grid.voxel_count

  claim 0 <= grid.brick_at(voxel) < grid.brick_count

  index_splits(grid.shape, voxel)
  brick_of_point(grid, grid.shape.x_of(voxel), grid.shape.y_of(voxel), grid.shape.z_of(voxel))
}

pub proof fn shape_and_brick_decide_a_grid(a: Grid, b: Grid) {
  require a.shape == b.shape, a.brick == b.brick

  claim a == b

  scaling_keeps_order(a.bricks.x, b.bricks.x, a.brick.x)
  scaling_keeps_order(a.bricks.y, b.bricks.y, a.brick.y)
  scaling_keeps_order(a.bricks.z, b.bricks.z, a.brick.z)
}

// Bricks overhang each edge by less than its length, so they'd hold under 8 times the volume.
proof fn many_bricks_are_small(grid: Grid, average: Int) {
  require average > 0, grid.brick_count > grid.voxel_count / average

  claim grid.brick.cells() <= 8 * average

  (shape, brick, bricks) = (grid.shape, grid.brick, grid.bricks)
  (x, y, z) = (bricks.x * brick.x, bricks.y * brick.y, bricks.z * brick.z)

  // A user's release proves this again without proofs/found/, so each product is spelled out, and
  // none is left to a long search.
  proof {
    prove 1 <= x <= 2 * shape.x and 1 <= y <= 2 * shape.y and 1 <= z <= 2 * shape.z
    product_grows(x, y, 2 * shape.x, 2 * shape.y)
    product_grows(x * y, z, 4 * shape.x * shape.y, 2 * shape.z)
    prove x * y * z <= 8 * grid.voxel_count
    prove x * y * z == grid.brick.cells() * grid.brick_count
    prove grid.voxel_count < average * grid.brick_count
    scaling_keeps_order(grid.brick.cells(), 8 * average, grid.brick_count)
  }
}

// Along one axis, `size` places from `origin` are piece number `at`.
spec fn is_piece(edge: Int, piece: Int, at: Int, origin: Int, size: Int) -> Bool {
  origin == at * piece and 0 <= origin < edge and size == min(piece, edge - origin)
}

pub spec fn Grid.is_placed(self, brick: Int, region: Region) -> Bool {
  (origin, shape) = (region.origin, region.shape)
  is_piece(@shape.x, @brick.x, @bricks.x_of(brick), origin.x, shape.x)
    and is_piece(@shape.y, @brick.y, @bricks.y_of(brick), origin.y, shape.y)
    and is_piece(@shape.z, @brick.z, @bricks.z_of(brick), origin.z, shape.z)
}

proof fn place_is_in_its_piece(edge: Int, piece: Int, at: Int, origin: Int, size: Int, place: Int) {
  require piece >= 1, is_piece(edge, piece, at, origin, size), 0 <= place < edge

  claim (place / piece == at) == (origin <= place < origin + size)
}

proof fn voxel_is_in_its_region(grid: Grid, brick: Int, region: Region, voxel: Int) {
  require 0 <= brick < grid.brick_count, grid.is_placed(brick, region)
  require 0 <= voxel < grid.voxel_count

  spec x = grid.shape.x_of(voxel)
  spec y = grid.shape.y_of(voxel)
  spec z = grid.shape.z_of(voxel)
  claim (grid.brick_at(voxel) == brick) == region.has(x, y, z)

  (origin, shape, bricks) = (region.origin, region.shape, grid.bricks)
  index_splits(grid.shape, voxel)
  point_joins(bricks, x / grid.brick.x, y / grid.brick.y, z / grid.brick.z)
  place_is_in_its_piece(grid.shape.y, grid.brick.y, bricks.y_of(brick), origin.y, shape.y, y)
  place_is_in_its_piece(grid.shape.z, grid.brick.z, bricks.z_of(brick), origin.z, shape.z, z)
}

proof fn placed_region_is_right(grid: Grid, brick: Int, region: Region) {
  require 0 <= brick < grid.brick_count, grid.is_placed(brick, region)

  claim grid.is_region_of(brick, region)

  prove every voxel in 0..grid.voxel_count {
    (grid.brick_at(voxel) == brick)
      == region.has(grid.shape.x_of(voxel), grid.shape.y_of(voxel), grid.shape.z_of(voxel))
  } by {
    voxel_is_in_its_region(grid, brick, region, voxel)
  }
}

// How many of the `size` places from `origin` come before `place`.
spec fn before(origin: Int, size: Int, place: Int) -> Int { max(0, min(place - origin, size)) }

proof fn row_is_counted(grid: Grid, brick: Int, region: Region, x: Int, y: Int, z: Int) {
  require 0 <= brick < grid.brick_count, grid.is_placed(brick, region)
  require grid.shape.has(0, y, z), 0 <= x <= grid.shape.x
  decreases x

  claim grid.voxels_among(brick, grid.shape.index_of(x, y, z))
    == grid.voxels_among(brick, grid.shape.index_of(0, y, z))
      + if region.has(region.origin.x, y, z) {
        before(region.origin.x, region.shape.x, x)
      } else {
        0
      }

  if x > 0 {
    row_is_counted(grid, brick, region, x - 1, y, z)
    point_joins(grid.shape, x - 1, y, z)
    voxel_is_in_its_region(grid, brick, region, grid.shape.index_of(x - 1, y, z))
  }
}

proof fn slice_is_counted(grid: Grid, brick: Int, region: Region, y: Int, z: Int) {
  require 0 <= brick < grid.brick_count, grid.is_placed(brick, region)
  require 0 <= y <= grid.shape.y, 0 <= z < grid.shape.z
  decreases y

  spec rows = before(region.origin.y, region.shape.y, y)
  claim grid.voxels_among(brick, grid.shape.index_of(0, y, z))
    == grid.voxels_among(brick, grid.shape.index_of(0, 0, z))
      + if 0 <= z - region.origin.z < region.shape.z { rows * region.shape.x } else { 0 }

  if y > 0 {
    slice_is_counted(grid, brick, region, y - 1, z)
    row_is_counted(grid, brick, region, grid.shape.x, y - 1, z)
    prove grid.shape.index_of(grid.shape.x, y - 1, z) == grid.shape.index_of(0, y, z)
  }
}

proof fn slices_are_counted(grid: Grid, brick: Int, region: Region, z: Int) {
  require 0 <= brick < grid.brick_count, grid.is_placed(brick, region), 0 <= z <= grid.shape.z
  decreases z

  claim grid.voxels_among(brick, grid.shape.index_of(0, 0, z))
    == before(region.origin.z, region.shape.z, z) * (region.shape.y * region.shape.x)

  if z > 0 {
    slices_are_counted(grid, brick, region, z - 1)
    slice_is_counted(grid, brick, region, grid.shape.y, z - 1)
  }
}

proof fn region_is_counted(grid: Grid, brick: Int, region: Region) {
  require 0 <= brick < grid.brick_count, grid.is_placed(brick, region)

  claim grid.voxels_among(brick, grid.voxel_count) == region.shape.cells()

  slices_are_counted(grid, brick, region, grid.shape.z)
}

pub proof fn a_brick_has_few_voxels(grid: Grid, brick: Int) {
  require 0 <= brick < grid.brick_count

  claim 1 <= grid.voxels_among(brick, grid.voxel_count) <= max_brick_voxels

  prove grid.voxels_in(brick) == grid.voxels_among(brick, grid.voxel_count)
}

pub proof fn a_counted_brick_has_a_voxel(grid: Grid, brick: Int, count: Int) {
  claim grid.voxels_among(brick, count) == 0
    or any voxel in 0..count { grid.brick_at(voxel) == brick }

  if count > 0 { a_counted_brick_has_a_voxel(grid, brick, count - 1) }
}

proof fn stretch_is_in_one_brick(grid: Grid, walk: Walk, index: Int, voxel: Int) {
  require walk.is_at(grid, index), 0 <= voxel - index < walk.stretch_end - walk.voxel.x

  claim grid.brick_at(voxel) == walk.brick

  unfold walk.is_at(grid, index)
  (x, y, z) = (walk.voxel.x + voxel - index, walk.voxel.y, walk.voxel.z)
  brick_of_point(grid, x, y, z)
}

// The first brick of the band that has this row of voxels.
spec fn Grid.band_of(self, y: Int, z: Int) -> Int {
  @bricks.index_of(0, y / @brick.y, z / @brick.z)
}

proof fn row_starts_a_band(grid: Grid, y: Int, z: Int) {
  require grid.shape.has(0, y, z)

  spec first = grid.band_of(y, z)
  claim grid.brick_at(grid.shape.index_of(0, y, z)) == first,
    first + grid.bricks.x <= grid.brick_count
  claim grid.is_band_start(first), grid.is_band_start(first + grid.bricks.x)

  brick_of_point(grid, 0, y, z)
}

proof fn indexes_keep_order(shape: Shape, a: Point, b: Point) {
  require shape.has(a.x, a.y, a.z), shape.has(b.x, b.y, b.z)
  require shape.index_of(a.x, a.y, a.z) <= shape.index_of(b.x, b.y, b.z)

  claim a.z < b.z or (a.z == b.z and a.y <= b.y)
}

proof fn bands_keep_order(grid: Grid, y: Int, z: Int, later_y: Int, later_z: Int) {
  require 0 <= y <= later_y, 0 <= z <= later_z

  claim grid.band_of(y, z) <= grid.band_of(later_y, later_z)
}

proof fn voxel_is_between_bands(
  grid: Grid,
  first: Point,
  last: Point,
  low_y: Int,
  high_y: Int,
  voxel: Int,
) {
  spec shape = grid.shape

  require shape.has(first.x, first.y, first.z), shape.has(last.x, last.y, last.z)
  require shape.index_of(first.x, first.y, first.z)
    <= voxel
    <= shape.index_of(last.x, last.y, last.z)
  require (low_y, high_y) == if first.z == last.z { (first.y, last.y) } else { (0, shape.y - 1) }

  claim grid.band_of(low_y, first.z)
    <= grid.brick_at(voxel)
    < grid.band_of(high_y, last.z) + grid.bricks.x

  index_splits(shape, voxel)
  point = Point { x: shape.x_of(voxel), y: shape.y_of(voxel), z: shape.z_of(voxel) }
  indexes_keep_order(shape, first, point)
  indexes_keep_order(shape, point, last)
  bands_keep_order(grid, low_y, first.z, point.y, point.z)
  bands_keep_order(grid, point.y, point.z, high_y, last.z)
}

pub proof fn strips_keep_order(grid: Grid, region: Region, z: Int, later_z: Int) {
  require 0 <= region.shape.y <= grid.shape.y, z <= later_z

  claim grid.strip_start(region, z) <= grid.strip_end(region, z)
  claim z == later_z or grid.strip_end(region, z) <= grid.strip_start(region, later_z)
}

proof fn band_voxel_is_in_a_strip(grid: Grid, first: Int, region: Region, voxel: Int) {
  require 0 <= first < grid.brick_count, grid.is_band_start(first), grid.is_placed(first, region)
  require 0 <= voxel < grid.voxel_count, 0 <= grid.brick_at(voxel) - first < grid.bricks.x

  spec z = grid.shape.z_of(voxel)
  claim 0 <= z - region.origin.z < region.shape.z
  claim grid.strip_start(region, z) <= voxel < grid.strip_end(region, z)

  (origin, shape, bricks) = (region.origin, region.shape, grid.bricks)
  (x, y) = (grid.shape.x_of(voxel), grid.shape.y_of(voxel))
  index_splits(grid.shape, voxel)
  brick_of_point(grid, x, y, z)
  point_joins(bricks, x / grid.brick.x, y / grid.brick.y, z / grid.brick.z)
  point_joins(bricks, grid.brick_at(voxel) - first, bricks.y_of(first), bricks.z_of(first))
  prove y / grid.brick.y == bricks.y_of(first) and z / grid.brick.z == bricks.z_of(first)
  place_is_in_its_piece(grid.shape.y, grid.brick.y, bricks.y_of(first), origin.y, shape.y, y)
  place_is_in_its_piece(grid.shape.z, grid.brick.z, bricks.z_of(first), origin.z, shape.z, z)
  scaling_keeps_order(origin.y, y, grid.shape.x)
}

pub proof fn strip_is_inside_band(grid: Grid, first: Int, region: Region, z: Int, voxel: Int) {
  require 0 <= first < grid.brick_count, grid.is_band_start(first), grid.is_placed(first, region)
  require 0 <= z - region.origin.z < region.shape.z
  require grid.strip_start(region, z) <= voxel < grid.strip_end(region, z)

  claim 0 <= grid.brick_at(voxel) - first < grid.bricks.x

  (origin, shape, bricks) = (region.origin, region.shape, grid.bricks)
  offset = voxel - grid.strip_start(region, z)
  quotient_is_under(offset, grid.shape.x, shape.y)
  (x, y) = (offset % grid.shape.x, origin.y + offset / grid.shape.x)
  brick_of_point(grid, x, y, z)
  place_is_in_its_piece(grid.shape.y, grid.brick.y, bricks.y_of(first), origin.y, shape.y, y)
  place_is_in_its_piece(grid.shape.z, grid.brick.z, bricks.z_of(first), origin.z, shape.z, z)
}

// A band has none of the voxels between its strip of slice z and the one before.
pub proof fn gap_is_outside_band(
  grid: Grid,
  first: Int,
  region: Region,
  z: Int,
  from: Int,
  to: Int,
) {
  require 0 <= first < grid.brick_count, grid.is_band_start(first), grid.is_placed(first, region)
  require 0 <= from <= to <= grid.voxel_count
  require from == to or z == region.origin.z or grid.strip_end(region, z - 1) <= from
  require from == to or z == region.origin.z + region.shape.z or to <= grid.strip_start(region, z)

  claim every voxel in from..to { not (0 <= grid.brick_at(voxel) - first < grid.bricks.x) } by {
    band_voxel_is_in_a_strip(grid, first, region, voxel)
    own_z = grid.shape.z_of(voxel)
    if own_z < z { strips_keep_order(grid, region, own_z, z - 1) }
  }
}
