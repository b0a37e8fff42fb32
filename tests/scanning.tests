import forgiving { DifferentPlans, Fingerprint, Plan, Point, Scan }
import random
import ./volumes { any_plan, any_volume, shape }

test "any cuts, order and sharing among workers give the same fingerprint" (seed: u32) {
  var rng = random.new(seed)
  plan = any_plan(edit rng)
  values = any_volume(edit rng, plan)

  var runs = List<(Int, Int)>(), at = 0
  longest = rng.between(1, values.size)
  while at < values.size {
    end = min(at + rng.between(0, longest), values.size)
    runs.push((at, end))
    at = end
  }

  rng.shuffle(edit runs)
  var workers = List.filled(3, Scan.new(plan))
  for (start, end) in runs { workers[rng.below(3)].add(start, values[start..end]) }

  var scan = Scan.new(plan)
  for worker in workers { scan.merge(worker) }
  expect scan.finish() == Fingerprint.of(plan, values)
}

test "0 and -0 give the same bytes in any order" {
  plan = Plan.new(shape(2, 1, 1), 1.0, 7)
  values = [0.0, -0.0]
  (first, second) = each((0, 1), (1, 0))
  var scan = Scan.new(plan), worker = Scan.new(plan)
  scan.add(first, [values[first]])
  if each(false, true) {
    worker.add(second, [values[second]])
    scan.merge(worker)
  } else {
    scan.add(second, [values[second]])
  }

  expect scan.finish().encode() == Fingerprint.of(plan, values).encode()
}

test "F32s have the fingerprint of the equal F64s" (seed: u32) {
  var rng = random.new(seed)
  plan = any_plan(edit rng)
  narrow = any_volume(edit rng, plan).map(value => F32(value))
  expect Fingerprint.of(plan, narrow) == Fingerprint.of(plan, narrow.map(value => F64(value)))
}

test "a volume that's too short or too long is refused" {
  plan = Plan.new(shape(2, 2, 2), 0.1)
  expect Fingerprint.of(plan, [1.0; 7]) fails :missing(Point { x: 1, y: 1, z: 1 })
  expect Fingerprint.of(plan, [1.0; 9]) fails :out_of_range(0, 9)
  expect Scan.new(plan).finish() fails :missing(Point { x: 0, y: 0, z: 0 })
}

test "a slice that's given twice doesn't make up for one that's left out" {
  var scan = Scan.new(Plan.new(shape(2, 2, 2), 0.1))
  scan.add(0, [0.0; 4])
  scan.add(0, [0.0; 4])
  expect scan.finish() fails :repeated(Point { x: 0, y: 0, z: 0 })
}

test "a scan carries on after a run that doesn't fit" {
  plan = Plan.new(shape(2, 2, 2), 0.1)
  var scan = Scan.new(plan)
  expect scan.add(each(-1, 7, Int.max_value(), Int.min_value()), [1.0, 2.0]) fails :out_of_range(
    _,
    2,
  )
  scan.add(0, [3.0; 8])
  expect scan.finish() == Fingerprint.of(plan, [3.0; 8])
}

test "an empty run changes nothing, even at the volume's very end" {
  plan = Plan.new(shape(2, 2, 2), 0.1, brick: shape(1, 1, 1))
  var scan = Scan.new(plan)
  scan.add(0, [3.0; 8])
  scan.add(each(0, 3, 8), List<F64>())
  expect scan.finish() == Fingerprint.of(plan, [3.0; 8])
}

// This runs out of time if adding one slice visits all the others.
test "a slice is quick to add, however deep its bricks are" {
  depth = 200_000_000
  var scan = Scan.new(Plan.new(shape(512, 128, depth), 0.1, brick: shape(16, 1, depth)))
  scan.add(0, List.filled(512 * 128, 1.0))
  expect scan.finish() fails :missing(Point { x: 0, y: 0, z: 1 })
}

test "scans with different plans aren't merged" {
  var scan = Scan.new(Plan.new(shape(2, 2, 2), 0.1))
  expect scan.merge(Scan.new(Plan.new(shape(2, 2, 2), 0.1, seed: 1))) fails DifferentPlans {}
}

test "impossible plans are refused" {
  expect Plan.new(shape(4, 0, 4), 0.1) fails :bad_shape(_)
  expect Plan.new(shape(4, 4, 4), 0.1, brick: shape(2, -2, 2)) fails :bad_brick(_)
  expect Plan.new(shape(4, 4, 4), each(-0.1, F64.nan(), F64.infinity())) fails :bad_tolerance(_)
}
