// Rules about several calls. Each function makes the real calls, and claims what comes of them.
//
// A requirement whose name ends in `_exactly` is a fact about floats that's only tested. Those are
// all in proofs/trusted.stet.

import ./core/exact { is_within }
import ./core/summing { Sample }
import ./forgiving { Fingerprint, Plan, Report, Scan, Shape, compares_exactly }

// Given the saved tolerance, a comparison gives the report that it gives without one. So each rule
// below about `compare_at` holds of `compare` too.
pub fn the_saved_tolerance_changes_nothing(a: Fingerprint, b: Fingerprint) -> (Report, Report) {
  claim succeeds == (a.plan == b.plan)
  claim if succeeds { identical(result.0, result.1) }
  claim if succeeds { result.0.excused_count() == 0 }

  (a.compare(b), a.compare_at(b, a.plan.tolerance))
}

// Loosening the tolerance never makes a brick suspect, whatever the fingerprints hold.
pub fn loosening_marks_no_other_brick(
  a: Fingerprint,
  b: Fingerprint,
  tight: F64,
  loose: F64,
  brick: Size,
) -> (Report, Report) {
  proved require a.plan == b.plan, brick < a.plan.bricks().cells(), tight <= loose
  proved require a.plan.loosens_exactly(tight), a.plan.loosens_exactly(loose)

  claim succeeds and if result.0.reason_for(brick) is none { result.1.reason_for(brick) is none }

  (before, after) = (a.compare_at(b, tight), a.compare_at(b, loose))
  proof forgiving.a_cleared_brick_stays_clear(a, b, before, after, brick)
  (before, after)
}

// Checks one volume against another, as a caller does.
fn check<A: Sample, B: Sample>(
  plan: Plan,
  tolerance: F64,
  reference: [A],
  candidate: [B],
) -> Report {
  proved require plan.allows(tolerance)

  claim succeeds == (reference.size == plan.shape().cells() and candidate.size == reference.size)
  claim if succeeds {
    result.is_about(plan, reference, candidate)
      and result.ranges_checked
      and identical(result.tolerance, tolerance)
  }

  (a, b) = (Fingerprint.of(plan, reference), Fingerprint.of(plan, candidate))
  report = a.compare_at(b, tolerance)
  proof forgiving.a_report_is_about_its_volumes(a, b, report, reference, candidate)
  report
}

// A volume whose every value is within the tolerance is never rejected.
pub fn a_close_volume_passes<A: Sample, B: Sample>(
  plan: Plan,
  tolerance: F64,
  reference: [A],
  candidate: [B],
) -> Bool {
  proved require reference.size == plan.shape().cells(), candidate.size == reference.size
  proved require plan.sums_exactly(tolerance, reference, candidate), compares_exactly(tolerance)
  proved require every voxel in 0..reference.size {
    is_within(tolerance, reference[voxel].widened(), candidate[voxel].widened())
  }

  claim succeeds and result

  report = check(plan, tolerance, reference, candidate)
  prove every brick: Size { report.reason_for(brick) is none } by {
    forgiving.a_close_brick_passes(plan, report, reference, candidate, brick)
  }

  report.passed()
}

// The same goes for any fingerprints of those volumes, whether or not they have ranges.
pub fn a_close_volume_passes_in_any_version<A: Sample, B: Sample>(
  a: Fingerprint,
  b: Fingerprint,
  tolerance: F64,
  reference: [A],
  candidate: [B],
) -> Bool {
  proved require identical(a.plan, b.plan), a.is_of(reference), b.is_of(candidate)
  proved require a.plan.sums_exactly(tolerance, reference, candidate), compares_exactly(tolerance)
  proved require every voxel in 0..reference.size {
    is_within(tolerance, reference[voxel].widened(), candidate[voxel].widened())
  }

  claim succeeds and result

  report = a.compare_at(b, tolerance)
  proof forgiving.a_report_is_about_its_volumes(a, b, report, reference, candidate)
  prove every brick: Size { report.reason_for(brick) is none } by {
    forgiving.a_close_brick_passes(a.plan, report, reference, candidate, brick)
  }

  report.passed()
}

// The map marks only bricks in which something really changed.
pub fn a_close_brick_is_not_suspect<A: Sample, B: Sample>(
  plan: Plan,
  tolerance: F64,
  reference: [A],
  candidate: [B],
  brick: Size,
) -> Report {
  proved require reference.size == plan.shape().cells(), candidate.size == reference.size
  proved require plan.sums_exactly(tolerance, reference, candidate), compares_exactly(tolerance)
  proved require every voxel in 0..reference.size {
    if plan.brick_at(voxel) == brick {
      is_within(tolerance, reference[voxel].widened(), candidate[voxel].widened())
    }
  }

  claim succeeds and result.reason_for(brick) is none

  report = check(plan, tolerance, reference, candidate)
  proof forgiving.a_close_brick_passes(plan, report, reference, candidate, brick)
  report
}

// A change in a brick's count of NaNs, or of either infinity, always fails the comparison. This
// doesn't depend on how anything rounds.
pub fn a_changed_count_fails<A: Sample, B: Sample>(
  plan: Plan,
  tolerance: F64,
  reference: [A],
  candidate: [B],
  brick: Size,
  kind: F64,
) -> Report {
  spec size = plan.shape().cells()
  proved require plan.allows(tolerance),
    reference.size == size,
    candidate.size == size,
    brick < plan.bricks().cells(),
    not kind.is_finite()
  proved require plan.count_in(brick, reference, kind, size)
    != plan.count_in(brick, candidate, kind, size)

  claim succeeds and result.reason_for(brick) == :non_finite_count and not result.passed()

  report = check(plan, tolerance, reference, candidate)
  proof forgiving.a_changed_count_is_marked(plan, report, reference, candidate, brick, kind)
  report
}

// An end of a brick's range moves by more than the tolerance just when one volume has a value
// that's that far outside all of the other's. The brick is then suspect.
pub fn a_moved_end_fails<A: Sample, B: Sample>(
  plan: Plan,
  tolerance: F64,
  reference: [A],
  candidate: [B],
  end: Size,
  is_above: Bool,
) -> Report {
  spec brick = plan.brick_at(end)
  proved require reference.size == plan.shape().cells(), candidate.size == reference.size
  proved require plan.allows(tolerance), compares_exactly(tolerance), end < reference.size
  proved require plan.is_outside(tolerance, brick, reference, candidate[end].widened(), is_above)
    or plan.is_outside(tolerance, brick, candidate, reference[end].widened(), is_above)

  claim succeeds and result.reason_for(brick) is not none and not result.passed()

  report = check(plan, tolerance, reference, candidate)
  proof forgiving.a_moved_end_is_marked(plan, report, reference, candidate, end, is_above)
  report
}

// A size is never overstated, whether or not the fingerprints have ranges.
pub fn a_size_is_never_overstated<A: Sample, B: Sample>(
  a: Fingerprint,
  b: Fingerprint,
  tolerance: F64,
  reference: [A],
  candidate: [B],
  brick: Size,
) -> Report {
  proved require identical(a.plan, b.plan), a.is_of(reference), b.is_of(candidate)
  proved require a.plan.sums_exactly(tolerance, reference, candidate), compares_exactly(tolerance)
  proved require a.plan.measures_exactly(), brick < a.plan.bricks().cells()

  claim succeeds and a.plan.bears_out(brick, result.size_for(brick), reference, candidate)
  claim succeeds and result.has_fitting_size(brick, tolerance)

  report = a.compare_at(b, tolerance)
  proof forgiving.a_size_is_borne_out(a, b, report, reference, candidate, brick)
  report
}

// A brick is suspect if its values all shift the same way, even by different amounts.
pub fn a_shifted_brick_fails<A: Sample, B: Sample>(
  plan: Plan,
  tolerance: F64,
  reference: [A],
  candidate: [B],
  brick: Size,
  is_upward: Bool,
) -> Report {
  proved require reference.size == plan.shape().cells(), candidate.size == reference.size
  proved require plan.sums_exactly(tolerance, reference, candidate), brick < plan.bricks().cells()
  proved require every voxel in 0..reference.size {
    (was, now) = (reference[voxel].widened(), candidate[voxel].widened())
    (low, high) = if is_upward { (was, now) } else { (now, was) }
    if plan.brick_at(voxel) == brick { plan.is_shift(tolerance, low, high, plan.voxels_in(brick)) }
  }

  claim succeeds and result.reason_for(brick) is some(:non_finite_count | :sums)
  claim succeeds and not result.passed()

  report = check(plan, tolerance, reference, candidate)
  proof forgiving.a_shifted_brick_is_marked(plan, report, reference, candidate, brick, is_upward)
  report
}

// The rest of a brick can't hide one voxel's jump by moving within the tolerance.
pub fn a_jump_fails<A: Sample, B: Sample>(
  plan: Plan,
  tolerance: F64,
  reference: [A],
  candidate: [B],
  changed: Size,
) -> Report {
  spec brick = plan.brick_at(changed)
  proved require reference.size == plan.shape().cells(), candidate.size == reference.size
  proved require plan.sums_exactly(tolerance, reference, candidate), changed < reference.size
  proved require tolerance == plan.tolerance or plan.are_ordinary(brick, reference, candidate)
  proved require plan.is_jump(
    tolerance,
    reference[changed].widened(),
    candidate[changed].widened(),
    plan.voxels_in(brick),
  )
  proved require every voxel in 0..reference.size {
    if voxel != changed and plan.brick_at(voxel) == brick {
      is_within(tolerance, reference[voxel].widened(), candidate[voxel].widened())
    }
  }

  claim succeeds and result.reason_for(brick) is some(:non_finite_count | :sums)
  claim succeeds and not result.passed()

  report = check(plan, tolerance, reference, candidate)
  proof forgiving.a_jump_is_marked(plan, report, reference, candidate, changed)
  report
}

pub data Run { start: Size, end: Size } where start <= end

spec fn times_in(runs: [Run], voxel: Int) -> Int { runs.count(run => run.start <= voxel < run.end) }

fn scan_runs<T: Sample>(plan: Plan, volume: [T], runs: [Run]) -> Scan {
  proved require volume.size == plan.shape().cells(), every run in runs { run.end <= volume.size }

  claim succeeds and identical(result.plan, plan) and result.is_of(volume)
  claim if succeeds {
    every voxel: Size { result.times(voxel) == times_in(runs, voxel) }
  }

  var scan = Scan.new(plan)
  proof forgiving.a_new_scan_suits_any_volume(plan, scan, volume)
  for done, run in runs {
    // Whatever the order, the scan holds each voxel's share as often as it was given.
    invariant scan.is_of(volume),
      every voxel: Size { scan.times(voxel) == times_in(runs[..done], voxel) }

    spec before = scan
    scan.add(run.start, volume[run.start..run.end])
    proof forgiving.adding_keeps_the_volume(before, scan, volume, run.start, run.end)
  }

  scan
}

// Each worker scans its own runs, of any lengths and in any order, and their scans are merged. That
// succeeds exactly when each voxel came once, and it gives the fingerprint of the whole volume.
pub fn any_order_gives_one_fingerprint<T: Sample>(
  plan: Plan,
  volume: [T],
  workers: [List<Run>],
) -> Bool {
  proved require volume.size == plan.shape().cells()
  proved require every runs in workers {
    every run in runs { run.end <= volume.size }
  }

  claim succeeds
    == every voxel in 0..volume.size { workers.sum(runs => times_in(runs, voxel)) == 1 }
  claim if succeeds { result }

  var scan = Scan.new(plan)
  proof forgiving.a_new_scan_suits_any_volume(plan, scan, volume)
  for done, runs in workers {
    invariant identical(scan.plan, plan), scan.is_of(volume)
    invariant every voxel: Size {
      scan.times(voxel) == workers[..done].sum(each => times_in(each, voxel))
    }

    spec before = scan
    part = scan_runs(plan, volume, runs)
    scan.merge(part)
    proof forgiving.merging_keeps_the_volume(before, part, scan, volume)
  }

  spec merged = scan
  in_pieces = scan.finish()
  whole = Fingerprint.of(plan, volume)
  proof {
    forgiving.finishing_keeps_the_volume(merged, in_pieces, volume)
    forgiving.a_volume_has_one_fingerprint(in_pieces, whole, volume)
  }

  in_pieces == whole
}

// With the default brick, the saved bytes are at most 1/160 of the volume's, plus 160.
pub proof fn a_fingerprint_is_tiny(shape: Shape, tolerance: F64, seed: u64, volume: [F32]) {
  require volume.size == shape.cells()

  claim if Plan.new(shape, tolerance, seed) returns plan
      and Fingerprint.of(plan, volume) returns made {
    made.encode().size <= 4 * volume.size / 160 + 160
  }
}

pub fn decoding_undoes_encoding(saved: Fingerprint) -> Fingerprint {
  claim succeeds and identical(result, saved)

  bytes = saved.encode()
  decoded = Fingerprint.decode(bytes)
  proof forgiving.bytes_hold_one_fingerprint(bytes, decoded, saved)
  decoded
}

// So nothing in the bytes is ignored or mended as it's read.
pub fn encoding_undoes_decoding(bytes: [u8]) -> List<u8> {
  claim if succeeds { result == bytes }

  decoded = Fingerprint.decode(bytes)
  written = decoded.encode()
  proof forgiving.a_fingerprint_has_one_encoding(decoded, written, bytes)
  written
}
