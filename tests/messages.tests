import forgiving { BadBytes, BadPlan, BadTolerance, BadVolume, Point }
import ./volumes { shape }

test "failures say what was wrong" {
  flat = BadPlan.bad_shape(shape(4, 0, 2))
  expect "{flat}" == "a volume needs positive edges and at most 2^56 voxels, and not 4x0x2"

  gap = BadVolume.missing(Point { x: 1, y: 2, z: 3 })
  expect "{gap}" == "the voxel at (1, 2, 3) was never given"
  expect "{BadVolume.out_of_range(7, 2)}" == "2 values from index 7 don't fit in the volume"
  expect "{BadBytes.unknown_version(3)}"
    == "the fingerprint has version 3, and only 1 and 2 are known"

  tight = BadTolerance { given: 0.5, saved: 1.0 }
  expect "{tight}"
    == "a comparison's tolerance has to be finite and at least the saved 1, and not 0.5"
}
