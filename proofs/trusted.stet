// All that the proofs take on trust about floats.
//
// The prover can't follow floats to the last bit, so eight claims in core/ are only tested. No
// proof can use a tested claim. These functions repeat them, and each rule requires what it needs.
//
//   Function               Says that the code is exact about         Tested claims
//   rounds_exactly         the step, and each value's code           for_tolerance, code
//   compares_exactly       whether values are beyond a tolerance     is_beyond
//   Plan.hashes_exactly    which values are hashed                   is_hashed
//   Plan.loosens_exactly   a looser tolerance's slack and hashes     slack, is_hashed_within
//   Plan.measures_exactly  the parts of a size                       distance_between, worth
//
// The last two include `hashes_exactly`, and `loosens_exactly` includes `compares_exactly` too.
// `Plan.sums_exactly` adds nothing, and only gathers what the rules about sums need.

part of forgiving

spec fn rounds_exactly<T: Sample>(tolerance: F64, volume: [T]) -> Bool {
  point = FixedPoint.for_tolerance(tolerance) else return true
  point.suits(tolerance) and every voxel in 0..volume.size { point.rounds(volume[voxel].widened()) }
}

internal spec fn compares_exactly(tolerance: F64) -> Bool {
  every a: F64 {
    every b: F64 {
      if a.is_finite() and b.is_finite() {
        is_beyond(tolerance, a, b) == not is_within(tolerance, a, b)
      }
    }
  }
}

spec fn Plan.hashes_exactly(self) -> Bool {
  point = @summer.fixed_point
  every value: F64 { point.is_hashed(value) == point.needs_hash(value) }
}

// This is only true of a tolerance that a comparison takes.
internal spec fn Plan.loosens_exactly(self, tolerance: F64) -> Bool {
  point = @summer.fixed_point
  @allows(tolerance)
    and compares_exactly(tolerance)
    and @hashes_exactly()
    and point.has_exact_slack(tolerance)
    and if point.has_close_hashes(tolerance) {
      every value: F64 {
        point.is_hashed_within(value, tolerance) == point.needs_hash_within(value, tolerance)
      }
    }
}

internal spec fn Plan.measures_exactly(self) -> Bool {
  point = @summer.fixed_point
  @hashes_exactly()
    and (every a: F64 {
      every b: F64 {
        if a.is_finite() and b.is_finite() {
          is_rounded_down(distance_between(a, b), (grains(a) - grains(b)).abs())
        }
      }
    })
    and every steps: Int {
      if steps >= 0 { is_rounded_down(point.worth(steps), steps * point.step()) }
    }
}

// At the saved tolerance, it's enough that both volumes round exactly.
internal spec fn Plan.sums_exactly<A: Sample, B: Sample>(
  self,
  tolerance: F64,
  reference: [A],
  candidate: [B],
) -> Bool {
  rounds_exactly(@tolerance, reference)
    and rounds_exactly(@tolerance, candidate)
    and (identical(tolerance, @tolerance) or @loosens_exactly(tolerance))
}
