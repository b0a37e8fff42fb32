// Checks reasons, ranges and sizes against a slow model, which has both volumes and never rounds.

import big { Integer }
import forgiving { Fingerprint, Plan, Range }
import random
import ./volumes { shape, without_ranges }

// A finite float, in units of 2^-1074.
fn exact(value: F64) -> Integer {
  (fraction, exponent) = value.frexp()
  whole = Integer.from_float(fraction.ldexp(53)) else panic("the value is finite")
  whole.shl(exponent + 1074).shr(53)
}

fn apart(a: F64, b: F64) -> Integer { exact(a).sub(exact(b)).abs() }

fn differs_by(size: F64, a: F64, b: F64) -> Bool {
  if a.is_finite() and b.is_finite() {
    return size.is_finite() and apart(a, b).compare(exact(size)) >= 0
  }

  size == 0.0 or a.bits() != b.bits()
}

// Whether a size is no less than `total / count`, rounded down to a float.
fn reaches(size: F64, total: Integer, count: Int) -> Bool {
  size == F64.max_value() or exact(size.nextafter(F64.infinity())).mul_int(count).compare(total) > 0
}

fn range_of(values: [F64]) -> Range {
  finite = values.filter(value => value.is_finite())
  if finite.min() is some(low) and finite.max() is some(high) {
    :between(low, high)
  } else {
    :empty
  }
}

fn end_moves(reference: [F64], candidate: [F64]) -> List<Integer> {
  :between(low, high) = range_of(reference) else return []
  :between(new_low, new_high) = range_of(candidate) else return []
  [apart(low, new_low), apart(high, new_high)]
}

fn non_finite(values: [F64]) -> List<u64> {
  values.filter(value => not value.is_finite()).map(value => value.bits()).sorted()
}

// Returns the size of the total change, if all the values are ordinary and it can't wrap.
fn total_change(tolerance: F64, reference: [F64], candidate: [F64]) -> Integer? {
  if tolerance <= 1e-300 { return none }

  var total = Integer.from_int(0)
  for i, was in reference {
    for value in [was, candidate[i]] {
      if not value.is_finite() or value.abs() > tolerance.ldexp(55) { return none }
    }

    total = total.add(exact(candidate[i])).sub(exact(was))
  }

  if total.abs().compare(exact(tolerance).shl(57)) <= 0 { total.abs() } else { none }
}

// The power of two that's over 1/32 of the saved tolerance, and no more than 1/16 if it can be.
fn step_for(saved: F64) -> Integer {
  power = if saved == 0.0 { -1023 } else { max(saved.frexp().1 - 5, -1023) }
  exact(F64(1).ldexp(power))
}

// Whether a saved sum of the only brick moves by more than the tolerance in steps, rounded down,
// plus one step, for each voxel.
fn sums_move(a: Fingerprint, b: Fingerprint, tolerance: F64) -> Bool {
  (was, now) = (a.encode(), b.encode())
  List.filled_by(8, k => 60 + 8 * k).any(at => {
    gap = i128(Int.wrap(now.load_le64(at) -% was.load_le64(at))).abs()
    steps_needed = Int((gap - 1) / a.plan.shape().x)
    step_for(a.plan.tolerance).mul_int(steps_needed).compare(exact(tolerance)) > 0
  })
}

// Whether a saved sum of the only brick differs at all, while its allowance is 2^56 steps or more.
fn sums_differ_unseen(a: Fingerprint, b: Fingerprint, tolerance: F64) -> Bool {
  whole_steps_needed = (1 << 56).ceil_div(a.plan.shape().x) - 1
  a.encode()[60..124] != b.encode()[60..124]
    and step_for(a.plan.tolerance).mul_int(whole_steps_needed).compare(exact(tolerance)) <= 0
}

fn is_hashed(saved: F64, value: F64) -> Bool {
  value.is_finite() and exact(value).abs().compare(step_for(saved).shl(60)) >= 0
}

fn any_tolerance(edit rng: random.Rng) -> F64 {
  odd = [0.0, 5e-324, 1e-300, 1.0, 1e300, F64.max_value()]
  if rng.chance(0.3) { return odd[rng.below(odd.size)] }
  (1.0 + rng.float()).ldexp(rng.between(-1000, 1000))
}

// A third of these are the saved tolerance itself.
fn any_looser(edit rng: random.Rng, saved: F64) -> F64 {
  if rng.below(3) == 0 { return saved }
  power = rng.below([4, 16, 70, 2100][rng.below(4)])
  min((max(saved, 5e-324) * (1.0 + rng.float())).ldexp(power), F64.max_value())
}

// The values are of any size up to well past the switch to hashes. They all shift, or all get
// noise, and the first two often stay put, so that the range doesn't show the change.
fn any_bricks(edit rng: random.Rng, tolerance: F64) -> (List<F64>, List<F64>) {
  unit = max(tolerance, 5e-324)
  power = rng.between(-4, 64)
  odd = [F64.nan(), F64.infinity(), -F64.infinity(), F64.max_value(), -0.0, 5e-324]
  odd_share = if rng.chance(0.7) { 0.0 } else { rng.float() }
  var reference = List.filled_by(rng.between(1, 40), _ => {
    if rng.chance(odd_share) { odd[rng.below(odd.size)] } else { unit * rng.normal().ldexp(power) }
  })

  change = unit * rng.normal().ldexp(if rng.chance(0.5) { 0 } else { rng.between(-4, power) })
  is_shift = rng.chance(0.5)
  var candidate = reference.map(value => value + change * if is_shift { 1.0 } else { rng.normal() })
  if rng.chance(0.1) { candidate.swap(0, rng.below(reference.size)) }
  if rng.chance(0.5) {
    ends = [unit.ldexp(power + 3), -unit.ldexp(power + 3)]
    reference.extend(ends)
    candidate.extend(ends)
  }

  (reference, candidate)
}

test "a brick's range, reason and size agree with the model" (seed: u64) {
  var rng = random.new(seed)
  saved = any_tolerance(edit rng)
  tolerance = any_looser(edit rng, saved)
  (reference, candidate) = any_bricks(edit rng, tolerance)
  count = reference.size
  plan = Plan.new(shape(count, 1, 1), saved, rng.next())
  (a, b) = (Fingerprint.of(plan, reference), Fingerprint.of(plan, candidate))
  report = a.compare_at(b, tolerance)
  size = report.size()

  // A size is never overstated.
  old_a = without_ranges(a)
  older = [b, without_ranges(b)].map(other => old_a.compare_at(other, tolerance).size())
  for claimed in older + [size] {
    expect claimed >= 0.0
    expect List.filled_by(count, i => differs_by(claimed, reference[i], candidate[i])).has(true)
  }

  for suspect in report.suspects() {
    expect suspect.size == size and size >= tolerance
    expect suspect.reference_range == range_of(reference)
    expect suspect.candidate_range == range_of(candidate)
  }

  reason = report.suspects().first()?.reason
  if non_finite(reference) != non_finite(candidate) {
    expect reason == :non_finite_count and size == F64.infinity()
    return
  }

  moves = end_moves(reference, candidate)
  expect size.is_finite() and moves.all(move => reaches(size, move, 1))
  range_moves = moves.any(move => move.compare(exact(tolerance)) > 0)
  if reason != :sums { expect (reason == :range) == range_moves }

  is_excused = report.excused_count() == 1
  if not sums_move(a, b, tolerance) {
    expect reason != :sums
    expect is_excused == (reason is none and sums_differ_unseen(a, b, tolerance))
  } else if reason == :sums {
    expect not is_excused
  } else {
    expect is_excused
    expect report.passed() and exact(tolerance).compare(step_for(saved).mul_int(128)) >= 0
    expect (reference + candidate).any(value => is_hashed(saved, value))
  }

  if report.passed() { expect size <= tolerance }
  if total_change(saved, reference, candidate) is some(total) {
    expect reaches(size, total.mul_int(4).sub(exact(saved).mul_int(count)), 4 * count)
  }
}

// Shuffling keeps the range and the counts, so only the sums can tell.
test "a gross change never reads as a plain pass, at any two tolerances" (seed: u64) {
  var rng = random.new(seed)
  saved = min(any_tolerance(edit rng), 1e250)
  tolerance = min(any_looser(edit rng, saved), 1e250)
  unit = max(tolerance, 1e-300).ldexp(rng.between(20, 80))
  reference = List.filled_by(rng.between(40, 80), _ => unit * rng.normal())
  var candidate = copy reference
  rng.shuffle(edit candidate)

  plan = Plan.new(shape(reference.size, 1, 1), saved, rng.next())
  (a, b) = (Fingerprint.of(plan, reference), Fingerprint.of(plan, candidate))
  for kept in [a, without_ranges(a)] {
    report = kept.compare_at(b, tolerance)
    expect not report.passed() or report.excused_count() == 1
  }
}
