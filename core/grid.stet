// Divides a volume into bricks. Voxels and bricks are both numbered with x changing fastest and z
// slowest, and the bricks at the far edges are cut short.

part proofs/grid

import ./tally { BrickVoxels, max_brick_voxels }

// A size along each axis.
pub data Shape { x: Int, y: Int, z: Int }

// A position along each axis, from 0.
pub data Point { x: Int, y: Int, z: Int }

Shape is Shown {
  fn text(self) -> Text { "{@x}x{@y}x{@z}" }
}

Point is Shown {
  fn text(self) -> Text { "({@x}, {@y}, {@z})" }
}

// How the cells of a shape are numbered, in exact arithmetic.
pub spec fn Shape.cells(self) -> Int { @x * @y * @z }
pub spec fn Shape.is_solid(self) -> Bool { @x >= 1 and @y >= 1 and @z >= 1 }
pub spec fn Shape.is_volume(self) -> Bool { @is_solid() and @cells() <= 1 << 56 }
pub spec fn Shape.index_of(self, x: Int, y: Int, z: Int) -> Int { (z * @y + y) * @x + x }
pub spec fn Shape.x_of(self, index: Int) -> Int { index % max(@x, 1) }
pub spec fn Shape.y_of(self, index: Int) -> Int { index / max(@x, 1) % max(@y, 1) }
pub spec fn Shape.z_of(self, index: Int) -> Int { index / max(@x, 1) / max(@y, 1) }

pub spec fn Shape.has(self, x: Int, y: Int, z: Int) -> Bool {
  0 <= x < @x and 0 <= y < @y and 0 <= z < @z
}

pub spec fn Shape.cut_to(self, limit: Shape) -> Shape {
  Shape { x: min(@x, limit.x), y: min(@y, limit.y), z: min(@z, limit.z) }
}

pub spec fn Shape.is_point_of(self, index: Int, point: Point) -> Bool {
  @has(point.x, point.y, point.z) and @index_of(point.x, point.y, point.z) == index
}

// Returns how many cells the shape has, or none if an edge is under 1 or they don't fit in a Size.
pub fn Shape.cell_count(self) -> Size? {
  claim (result is not none) == @is_volume()
  claim if result is some(count) { count == @cells() }

  if @x < 1 or @y < 1 or @z < 1 { return none }
  Size.of(try (try @x.checked_mul(@y)).checked_mul(@z))
}

fn Shape.point_at(self, index: Size) -> Point {
  proved require @is_solid()

  claim result.x == @x_of(index), result.y == @y_of(index), result.z == @z_of(index)
  claim if index < @cells() { @is_point_of(index, result) }

  Point { x: index % @x, y: index / @x % @y, z: index / @x / @y }
}

pub type GridError = bad_shape(Shape) | bad_brick(Shape)

pub type Grid {
  pub readonly shape: Shape,
  // The voxels in a whole brick, along each axis.
  pub readonly brick: Shape,
  // The bricks in the volume, along each axis.
  pub readonly bricks: Shape,
  pub readonly voxel_count: Size,
  pub readonly brick_count: Size,
}
  claim is_cut(@shape.x, @brick.x, @bricks.x)
  claim is_cut(@shape.y, @brick.y, @bricks.y)
  claim is_cut(@shape.z, @brick.z, @bricks.z)
  claim @voxel_count == @shape.cells(), @brick_count == @bricks.cells()
  claim 1 <= @brick_count <= @voxel_count, @brick.cells() <= max_brick_voxels

// It takes just `count` pieces of size `piece` to cover an edge.
spec fn is_cut(edge: Int, piece: Int, count: Int) -> Bool {
  1 <= piece <= edge <= 1 << 56
    and 1 <= count <= edge
    and (count - 1) * piece < edge <= count * piece
}

// The number of the brick that has the voxel with this index.
pub spec fn Grid.brick_at(self, voxel: Int) -> Int {
  opaque
  @bricks.index_of(
    @shape.x_of(voxel) / @brick.x,
    @shape.y_of(voxel) / @brick.y,
    @shape.z_of(voxel) / @brick.z,
  )
}

// How many of the first `count` voxels are in this brick.
pub spec fn Grid.voxels_among(self, brick: Int, count: Int) -> Int {
  if count <= 0 { return 0 }
  @voxels_among(brick, count - 1) + Int(@brick_at(count - 1) == brick)
}

// A brick that's longer than the volume is cut down to fit.
pub fn Grid.new(shape: Shape, wanted: Shape) -> Grid fails GridError {
  claim succeeds
    == (shape.is_volume()
      and wanted.is_solid()
      and wanted.cut_to(shape).cells() <= max_brick_voxels)
  claim if succeeds {
    result.shape == shape and result.brick == wanted.cut_to(shape)
  }

  claim never panics

  voxel_count = shape.cell_count() else fail :bad_shape(shape)
  brick = Shape { x: min(wanted.x, shape.x), y: min(wanted.y, shape.y), z: min(wanted.z, shape.z) }
  brick_voxels = brick.cell_count() else fail :bad_brick(wanted)
  if brick_voxels > max_brick_voxels { fail :bad_brick(wanted) }

  bricks = Shape {
    x: shape.x.ceil_div(brick.x),
    y: shape.y.ceil_div(brick.y),
    z: shape.z.ceil_div(brick.z),
  }

  // These steps show that the panic below never happens.
  proof edges_are_within_cells(shape)
  prove 1 <= bricks.x <= shape.x and 1 <= bricks.y <= shape.y and 1 <= bricks.z <= shape.z
  prove bricks.x * bricks.y <= shape.x * shape.y
  prove bricks.x * bricks.y * bricks.z <= shape.x * shape.y * shape.z
  brick_count = bricks.cell_count() else panic("there are no more bricks than voxels")
  Grid { shape, brick, bricks, voxel_count, brick_count }
}

// Grows a brick, as near to a cube as the volume allows, until there's only one or they hold an
// average of `voxels_per_brick`. A thin volume gets wide bricks, so it doesn't need more of them.
pub fn Grid.with_average(shape: Shape, voxels_per_brick: Int) -> Grid fails GridError {
  // A brick ends up with at most 16 times the average, so this keeps it within `max_brick_voxels`.
  require 0 < voxels_per_brick <= 1 << 27

  claim succeeds == shape.is_volume()
  claim if succeeds { result.shape == shape }
  claim terminates
  claim if succeeds {
    result.brick_count <= 1 or result.brick_count * voxels_per_brick <= result.voxel_count
  }

  var grid = Grid.new(shape, Shape { x: 1, y: 1, z: 1 })
  while grid.brick_count > max(1, grid.voxel_count / voxels_per_brick) {
    invariant grid.shape == shape
    decreases shape.x + shape.y + shape.z - grid.brick.x - grid.brick.y - grid.brick.z

    doubled = grid.doubled_brick()
    proof {
      many_bricks_are_small(grid, voxels_per_brick)
      smaller_shape_has_fewer_cells(doubled.cut_to(shape), doubled)
    }

    grid = Grid.new(shape, doubled)
  }

  grid
}

// Doubles the brick's shortest edge, of those that don't yet cross the volume.
fn Grid.doubled_brick(self) -> Shape {
  proved require @brick_count > 1

  spec cut = result.cut_to(@shape)
  claim result.is_solid(), result.cells() == 2 * @brick.cells()
  claim cut.x + cut.y + cut.z > @brick.x + @brick.y + @brick.z

  x = if @bricks.x > 1 { @brick.x } else { Int.max_value() }
  y = if @bricks.y > 1 { @brick.y } else { Int.max_value() }
  z = if @bricks.z > 1 { @brick.z } else { Int.max_value() }
  if x <= y and x <= z { return Shape { ..@brick, x: 2 * x } }
  if y <= z { Shape { ..@brick, y: 2 * y } } else { Shape { ..@brick, z: 2 * z } }
}

pub fn Grid.voxel_at(self, index: Size) -> Point {
  claim if index < @voxel_count { @shape.is_point_of(index, result) }

  @shape.point_at(index)
}

pub fn Grid.brick_of(self, voxel: Point) -> Size {
  claim if @shape.has(voxel.x, voxel.y, voxel.z) {
    result == @brick_at(@shape.index_of(voxel.x, voxel.y, voxel.z)) and result < @brick_count
  }

  proof if @shape.has(voxel.x, voxel.y, voxel.z) { brick_of_point(self, voxel.x, voxel.y, voxel.z) }
  (voxel.z / @brick.z * @bricks.y + voxel.y / @brick.y) * @bricks.x + voxel.x / @brick.x
}

// The voxels from `origin` that `shape` covers.
pub data Region { origin: Point, shape: Shape }

pub spec fn Region.has(self, x: Int, y: Int, z: Int) -> Bool {
  @shape.has(x - @origin.x, y - @origin.y, z - @origin.z)
}

// The region is inside the volume, and has the voxels of this brick and no others.
pub spec fn Grid.is_region_of(self, brick: Int, region: Region) -> Bool {
  opaque
  (origin, shape) = (region.origin, region.shape)
  shape.is_solid()
    and @shape.has(origin.x, origin.y, origin.z)
    and @shape.has(origin.x + shape.x - 1, origin.y + shape.y - 1, origin.z + shape.z - 1)
    and every voxel in 0..@voxel_count {
      (@brick_at(voxel) == brick)
        == region.has(@shape.x_of(voxel), @shape.y_of(voxel), @shape.z_of(voxel))
    }
}

pub fn Grid.region(self, brick: Size) -> Region {
  require brick < @brick_count

  claim @is_region_of(brick, result), @is_placed(brick, result)
  claim never panics

  at = @bricks.point_at(brick)
  origin = Point { x: at.x * @brick.x, y: at.y * @brick.y, z: at.z * @brick.z }
  shape = Shape {
    x: min(@brick.x, @shape.x - origin.x),
    y: min(@brick.y, @shape.y - origin.y),
    z: min(@brick.z, @shape.z - origin.z),
  }

  proof placed_region_is_right(self, brick, Region { origin, shape })
  Region { origin, shape }
}

pub fn Grid.voxels_in(self, brick: Size) -> BrickVoxels {
  require brick < @brick_count

  claim result == @voxels_among(brick, @voxel_count), result >= 1
  claim never panics

  region = @region(brick)
  shape = region.shape
  proof {
    region_is_counted(self, brick, region)
    smaller_shape_has_fewer_cells(shape, @brick)
  }

  shape.x * shape.y * shape.z
}

// A band is a row of bricks along x.
pub spec fn Grid.is_band_start(self, brick: Int) -> Bool { brick % @bricks.x == 0 }

// Where the voxels of a band's rows begin in slice z, given the region of its first brick.
pub spec fn Grid.strip_start(self, region: Region, z: Int) -> Int {
  @shape.index_of(0, region.origin.y, z)
}

pub spec fn Grid.strip_end(self, region: Region, z: Int) -> Int {
  @strip_start(region, z) + region.shape.y * @shape.x
}

// Returns the first and the end of a region's slices that the voxels in `start..end` reach.
pub fn Grid.slices_around(self, region: Region, start: Size, end: Size) -> (Int, Int) {
  proved require 0 <= region.origin.z <= region.origin.z + region.shape.z <= @shape.z
  proved require 0 <= region.origin.y, region.origin.y + region.shape.y <= @shape.y

  claim region.origin.z <= result.0 <= result.1 <= region.origin.z + region.shape.z

  // The slices that are left out have strips which end before the run, or begin after it.
  claim result.0 == region.origin.z or @strip_end(region, result.0 - 1) <= start
  claim result.1 == region.origin.z + region.shape.z or end <= @strip_start(region, result.1)
  claim never panics

  slice_size = @shape.x * @shape.y
  region_end = region.origin.z + region.shape.z
  first = (start / slice_size).clamp(region.origin.z, region_end)
  (first, end.ceil_div(slice_size).clamp(first, region_end))
}

// Returns the first and the end of the bricks in whole bands that have the voxels in `start..end`.
pub fn Grid.bands_around(self, start: Size, end: Size) -> (Size, Size) {
  require start < end <= @voxel_count

  claim @is_band_start(result.0), @is_band_start(result.1), result.0 < result.1 <= @brick_count
  claim every voxel in start..end { result.0 <= @brick_at(voxel) < result.1 }

  (first, last) = (@voxel_at(start), @voxel_at(end - 1))
  (low_y, high_y) = if first.z == last.z { (first.y, last.y) } else { (0, @shape.y - 1) }
  low = @brick_of(Point { x: 0, y: low_y, z: first.z })
  high = @brick_of(Point { x: 0, y: high_y, z: last.z })
  proof {
    row_starts_a_band(self, low_y, first.z)
    row_starts_a_band(self, high_y, last.z)
    prove every voxel in start..end { low <= @brick_at(voxel) < high + @bricks.x } by {
      voxel_is_between_bands(self, first, last, low_y, high_y, voxel)
    }

    prove low <= @brick_at(start) < high + @bricks.x
  }

  (low, high + @bricks.x)
}

// Follows the voxels in order, a brick's stretch of a row at a time, and only divides once a row.
pub type Walk { voxel: Point, brick: Size, stretch_end: Int }

// The walk has passed all the voxels before this index.
pub spec fn Walk.is_at(self, grid: Grid, index: Int) -> Bool {
  opaque
  (x, y, z) = (@voxel.x, @voxel.y, @voxel.z)
  column = @brick - grid.bricks.index_of(0, y / grid.brick.y, z / grid.brick.z)
  grid.shape.has(0, y, z)
    and index == grid.shape.index_of(x, y, z)
    and 0 <= column * grid.brick.x <= x <= @stretch_end
    and @stretch_end == min((column + 1) * grid.brick.x, grid.shape.x)
}

pub spec fn Walk.index(self, grid: Grid) -> Int {
  grid.shape.index_of(@voxel.x, @voxel.y, @voxel.z)
}

pub inline fn Grid.walk_from(self, index: Size) -> Walk {
  claim if index < @voxel_count { result.is_at(self, index) }

  @walk_at(@voxel_at(index))
}

inline fn Grid.walk_at(self, voxel: Point) -> Walk {
  claim result.voxel == voxel
  claim if @shape.has(voxel.x, voxel.y, voxel.z) {
    result.is_at(self, @shape.index_of(voxel.x, voxel.y, voxel.z)) and voxel.x < result.stretch_end
  }

  stretch_end = min((voxel.x / @brick.x + 1) * @brick.x, @shape.x)
  Walk { voxel, brick: @brick_of(voxel), stretch_end }
}

// Passes over as many as `most` voxels that are all in one brick. Returns it, and their number.
pub inline fn Walk.advance(edit self, grid: Grid, most: Size) -> (Size, Size) {
  spec index = (old self).index(grid)
  proved require @is_at(grid, index), 1 <= most <= grid.voxel_count - index

  claim 1 <= result.1 <= most, @is_at(grid, index + result.1)
  claim every voxel in index..index + result.1 { grid.brick_at(voxel) == result.0 }

  proof unfold @is_at(grid, index)
  if @voxel.x == grid.shape.x {
    (y, z) = if @voxel.y + 1 < grid.shape.y { (@voxel.y + 1, @voxel.z) } else { (0, @voxel.z + 1) }
    prove grid.shape.index_of(0, y, z) == index
    prove z < grid.shape.z
    self = grid.walk_at(Point { x: 0, y, z })
  } else if @voxel.x == @stretch_end {
    @brick += 1
    @stretch_end = min(@stretch_end + grid.brick.x, grid.shape.x)
  }

  prove @is_at(grid, index) and @voxel.x < @stretch_end
  count = min(@stretch_end - @voxel.x, most)
  prove every voxel in index..index + count { grid.brick_at(voxel) == @brick } by {
    stretch_is_in_one_brick(grid, self, index, voxel)
  }

  @voxel.x += count
  (@brick, count)
}
