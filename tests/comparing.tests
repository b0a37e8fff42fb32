import forgiving { DifferentPlans, Fingerprint, Plan, Reason, Report, Suspect }
import random
import ./volumes {
  any_plan, any_volume, cells, compare, compare_without_ranges, shape, without_ranges,
}

// How many bricks are suspect for this reason.
fn marked_for(reason: Reason, report: Report) -> Int {
  report.suspects().count(suspect => suspect.reason == reason)
}

// Moves a value by a share of the tolerance, unless rounding would take it further than that.
fn nudged(value: F64, share: F64, tolerance: F64) -> F64 {
  moved = value + share * tolerance
  change = moved - value

  // A change can be rounded down to the tolerance, as it is from 5e-324 to minus the tolerance.
  is_exact = value + change == moved and moved - change == value
  if change.abs() < tolerance or (change.abs() == tolerance and is_exact) { moved } else { value }
}

fn with_noise(edit rng: random.Rng, plan: Plan, values: [F64]) -> List<F64> {
  values.map(value => nudged(value, 2.0 * rng.float() - 1.0, plan.tolerance))
}

fn has_voxel(plan: Plan, suspect: Suspect, index: Int) -> Bool {
  volume = plan.shape()
  is_in_x = 0 <= index % volume.x - suspect.origin.x < suspect.shape.x
  is_in_y = 0 <= index / volume.x % volume.y - suspect.origin.y < suspect.shape.y
  is_in_x and is_in_y and 0 <= index / volume.x / volume.y - suspect.origin.z < suspect.shape.z
}

test "noise within the tolerance passes" (seed: u32) {
  var rng = random.new(seed)
  plan = any_plan(edit rng)
  reference = any_volume(edit rng, plan)
  expect compare(plan, reference, with_noise(edit rng, plan, reference)).passed()
}

test "noise within a looser tolerance passes at it, in any version" (seed: u32) {
  var rng = random.new(seed)
  plan = any_plan(edit rng)
  reference = any_volume(edit rng, plan)
  tolerance = (plan.tolerance * (1.0 + rng.float())).ldexp(rng.below(64))
  (shift, noise) = [(0.0, 1.0), (1.0, 0.0), (-1.0, 0.0)][rng.below(3)]
  candidate = reference.map(value => {
    nudged(value, shift + noise * (2.0 * rng.float() - 1.0), tolerance)
  })

  (a, b) = (Fingerprint.of(plan, reference), Fingerprint.of(plan, candidate))
  for saved in [a, without_ranges(a)] {
    for scanned in [b, without_ranges(b)] { expect saved.compare_at(scanned, tolerance).passed() }
  }
}

// This is the worst case for the plain total, where nothing cancels.
test "a shift by the whole tolerance passes" (seed: u32) {
  var rng = random.new(seed)
  plan = any_plan(edit rng)
  reference = any_volume(edit rng, plan)
  for share in [-1.0, 1.0] {
    shifted = reference.map(value => nudged(value, share, plan.tolerance))
    expect compare(plan, reference, shifted).passed()
  }
}

test "a shift passes even if every voxel rounds the wrong way" {
  // A step is 1/16, so these round from 0.5 steps down to 0, and from 17.5 up to 18.
  plan = Plan.new(shape(16, 16, 16), 17.0 / 16.0)
  expect compare(plan, [0.5 / 16.0; 4096], [17.5 / 16.0; 4096]).passed()
}

test "a shift of a little over the tolerance marks every brick" (seed: u32) {
  var rng = random.new(seed)
  plan = any_plan(edit rng)
  reference = List.filled_by(cells(plan.shape()), _ => rng.normal() * plan.tolerance * 1e5)
  report = compare(plan, reference, reference.map(value => value - 1.13 * plan.tolerance))
  expect marked_for(:sums, report) == cells(plan.bricks())
}

test "a shift is caught right up to the limits in README.md" (seed: u32) {
  var rng = random.new(seed)
  plan = any_plan(edit rng)
  largest = min(plan.tolerance.ldexp(58) / F64(cells(plan.brick())), plan.tolerance.ldexp(56))
  for shift in [largest, -largest, largest * (0.01 + 0.99 * rng.float())] {
    reference = List.filled(cells(plan.shape()), -shift / 2.0)
    report = compare(plan, reference, reference.map(value => value + shift))
    expect marked_for(:sums, report) == cells(plan.bricks())
  }
}

// Errors with random signs mostly cancel, so they only show at about the square root of n.
test "noise at every voxel moves the ranges at 10 tolerances, and the sums at 200" {
  var rng = random.new(1)
  plan = Plan.new(shape(32, 32, 16), 1e-6)
  reference = List.filled_by(cells(plan.shape()), _ => rng.float())
  (size, marked) = each((10e-6, 0), (200e-6, 4))
  noisy = reference.map(value => if rng.chance(0.5) { value + size } else { value - size })
  report = compare(plan, reference, noisy)
  expect marked_for(:sums, report) == marked
  expect marked_for(:range, report) == 4 - marked
}

// Each voxel moves by 2^60 steps, so the plain total wraps to just where it was. Another sum does
// too if it subtracts 0, 8 or 16 of the voxels, and a few seeds make all seven do that.
test "a shift that wraps the total is left to the seeded sums and the range" {
  (low, high) = ([-F64(1 << 55); 16], [F64(1 << 55); 16])
  blind = Plan.new(shape(16, 1, 1), 1.0, 154331)
  expect compare_without_ranges(blind, low, high).passed()
  expect marked_for(:range, compare(blind, low, high)) == 1
  for seed in 0..1280 {
    expect marked_for(:sums, compare(Plan.new(shape(16, 1, 1), 1.0, u64(seed)), low, high)) == 1
  }
}

test "one large change among noise marks just its brick" (seed: u32) {
  var rng = random.new(seed)
  plan = any_plan(edit rng)
  var reference = any_volume(edit rng, plan)
  index = rng.below(reference.size)
  reference[index] = rng.normal()

  var candidate = with_noise(edit rng, plan, reference)
  candidate[index] = reference[index] + 2.2 * F64(cells(plan.brick())) * plan.tolerance
  suspects = compare(plan, reference, candidate).suspects()
  expect suspects is [only] and only.reason == :sums and has_voxel(plan, only, index)
}

test "a value that changes its kind marks just its brick, whatever the tolerance" (seed: u32) {
  var rng = random.new(seed)
  small = any_plan(edit rng)
  plan = Plan.new(small.shape(), if seed % 2 == 0 { 1e-6 } else { 1e308 }, brick: small.brick())
  var kinds = [0.0, F64.nan(), F64.infinity(), -F64.infinity()]
  rng.shuffle(edit kinds)

  var reference = any_volume(edit rng, small)
  index = rng.below(reference.size)
  reference[index] = kinds[0]
  var candidate = copy reference
  candidate[index] = kinds[1]

  report = compare(plan, reference, candidate)
  expect not report.passed()
  expect report.suspects() is [only] and only.reason == :non_finite_count
  expect has_voxel(plan, report.suspects()[0], index)
}

// The plain total can't see a swap, and each of the seven other sums does so half of the time.
test "about one seed in 128 misses two voxels that changed places" {
  other = each(5.0, F64.nan())
  var missed = 0
  for seed in 0..1280 {
    plan = Plan.new(shape(4, 1, 1), 1e-3, u64(seed))
    missed += Int(compare(plan, [other, 0.0, 1.0, 0.0], [1.0, 0.0, other, 0.0]).passed())
  }

  expect missed <= 20
}

test "the default seed catches a small volume that's mirrored" {
  values = [1.0, 2.0, 3.0, 4.0, 5.0, 6.0, 7.0, 8.0]
  expect not compare(Plan.new(shape(2, 2, 2), 1e-6), values, values.reversed()).passed()
}

// Small numbers, powers of two and their complements, which a mixer is likeliest to leave unmixed.
fn likely_seeds() -> List<u64> {
  plain = List.filled_by(100, n => u64(n)) + List.filled_by(64, power => u64(1) << power)
  plain + plain.map(seed => ~seed)
}

// These values can't cancel each other, so random signs miss one such mirroring in 2^28.
test "no seed that a person would pick is blind to a stretch of voxels" {
  reference = List.filled_by(32, index => F64(3).powi(index % 8))
  for seed in likely_seeds() {
    plan = Plan.new(shape(32, 1, 1), 1e-6, seed)
    for start in 0..=24 {
      var candidate = copy reference
      candidate[start..start + 8].reverse()
      expect not compare(plan, reference, candidate).passed()
    }
  }
}

test "fingerprints with different plans aren't compared" {
  reference = Fingerprint.of(Plan.new(shape(4, 2, 1), 0.1), [0.0; 8])
  other = each(
    Plan.new(shape(2, 4, 1), 0.1),
    Plan.new(shape(4, 2, 1), 0.100001),
    Plan.new(shape(4, 2, 1), 0.1, seed: 1),
    Plan.new(shape(4, 2, 1), 0.1, brick: shape(2, 2, 1)),
  )

  expect reference.compare(Fingerprint.of(other, [0.0; 8])) fails DifferentPlans {}
}
