import forgiving { BadBytes, BadPlan, BadTolerance, BadVolume, Fingerprint, Plan, Point, Scan }
import ./volumes { shape }

// What a call fails with, as a user would print it.
fn message_of<T, E: Shown>(call: fn() -> T fails E) -> Text {
  _ = call() catch e { return "{e}" }
  "it didn't fail"
}

test "failures say what was wrong" {
  flat = BadPlan.bad_shape(shape(4, 0, 2))
  expect "{flat}" == "a volume needs positive edges and at most 2^56 voxels, and not 4x0x2"

  gap = BadVolume.missing(Point { x: 1, y: 2, z: 3 })
  expect "{gap}" == "the voxel at (1, 2, 3) was never given"
  expect "{BadVolume.out_of_range(7, 2)}" == "2 values from index 7 don't fit in the volume"
  expect "{BadBytes.unknown_version(3)}"
    == "the fingerprint has version 3, and only 1 and 2 are known"

  tight = BadTolerance { given: 0.5, saved: 1.0 }
  expect "{tight}"
    == "a comparison's tolerance has to be finite and at least the saved 1, and not 0.5"
}

test "merged scans name the voxel that was repeated or left out" {
  (start, count, message) = each(
    (0, 3, "the voxel at (0, 1, 0) was given more than once"),
    (1, 2, "the voxel at (0, 0, 0) was never given"),
  )

  plan = Plan.new(shape(2, 2, 1), 1.0, 7, shape(4, 1, 1))
  var first = Scan.new(plan), second = Scan.new(plan)
  first.add(start, List.filled(count, 0.0))
  second.add(2, [0.0, 0.0])
  first.merge(second)
  expect message_of(() => first.finish()) == message
}

test "a plan that's refused says why" {
  expect message_of(() => Plan.new(shape(4, 1, 1), -0.5, 7, shape(4, 1, 1)))
    == "a tolerance has to be finite and at least 0, and not -0.5"
  expect message_of(() => Plan.new(shape(4, 1, 1), 1.0, 7, shape(0, 1, 1)))
    == "a brick needs positive edges and at most 4294967295 voxels, and not 0x1x1"
}

test "a comparison of different seeds says that the plans differ" {
  reference = Fingerprint.of(Plan.new(shape(4, 1, 1), 1.0, 7), [0.0; 4])
  candidate = Fingerprint.of(Plan.new(shape(4, 1, 1), 1.0, 8), [0.0; 4])
  expect message_of(() => reference.compare(candidate))
    == "the two plans differ in shape, brick, tolerance or seed"
}

test "bytes that can't be opened say whether they began as a fingerprint" {
  expect message_of(() => Fingerprint.decode("")) == "these bytes aren't a fingerprint"
  expect message_of(() => Fingerprint.decode("FGVS")) == "the fingerprint is damaged or incomplete"
}
