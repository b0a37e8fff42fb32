type Edge = Int where 1 <= it <= 9

fn shape(x: Int, y: Int, z: Int) -> Shape { Shape { x, y, z } }

test "bricks, worked by hand" {
  grid = Grid.new(shape(10, 4, 5), shape(4, 9, 2))
  expect grid.brick == shape(4, 4, 2) and grid.bricks == shape(3, 1, 3)
  expect grid.voxel_at(199) == Point { x: 9, y: 3, z: 4 }
  expect grid.brick_of(Point { x: 9, y: 3, z: 2 }) == 5
  expect grid.region(8) == Region { origin: Point { x: 8, y: 0, z: 4 }, shape: shape(2, 4, 1) }
}

test "each brick has just the voxels of its region" (edges: [Edge; 3], brick: [Edge; 3]) {
  grid = Grid.new(shape(edges[0], edges[1], edges[2]), shape(brick[0], brick[1], brick[2]))
  var counts = List.filled(grid.brick_count, 0)
  for index in 0..grid.voxel_count {
    voxel = grid.voxel_at(index)
    region = grid.region(grid.brick_of(voxel))
    expect 0 <= voxel.x - region.origin.x < region.shape.x
    expect 0 <= voxel.y - region.origin.y < region.shape.y
    expect 0 <= voxel.z - region.origin.z < region.shape.z
    counts[grid.brick_of(voxel)] += 1
  }

  for index, count in counts { expect grid.voxels_in(index) == count }
}

test "impossible shapes are refused" {
  bad = each(shape(0, 1, 1), shape(1, -1, -1), shape(1 << 30, 1 << 30, 1 << 30))
  expect Grid.new(bad, shape(1, 1, 1)) fails :bad_shape(_)
  expect Grid.new(shape(4096, 4096, 4096), bad) fails :bad_brick(_)
}

test "a brick is as near to a cube as the volume allows" {
  expect Grid.with_average(shape(512, 512, 512), 4096).brick == shape(16, 16, 16)
  expect Grid.with_average(shape(1024, 1, 1024), 4096).brick == shape(64, 1, 64)
  expect Grid.with_average(shape(1, 1, 1 << 20), 4096).brick == shape(1, 1, 4096)
  expect Grid.with_average(shape(17, 17, 17), 4096).brick == shape(17, 17, 17)
}

test "every shape gets bricks, and they aren't needlessly large" (x: u16, y: u16, z: u16) {
  grid = Grid.with_average(shape(Int(x) + 1, Int(y) + 1, Int(z) + 1), 4096)
  expect grid.voxels_in(0) <= 16 * 4096
}
