// The helpers that the other tests share, for making up plans and volumes and comparing them.

import crc
import forgiving { Fingerprint, Plan, Report, Shape }
import random

pub fn shape(x: Int, y: Int, z: Int) -> Shape { Shape { x, y, z } }

pub fn cells(edges: Shape) -> Size { edges.x * edges.y * edges.z }

// A small volume whose bricks seldom divide it evenly.
pub fn any_plan(edit rng: random.Rng) -> Plan {
  volume = shape(rng.between(1, 40), rng.between(1, 7), rng.between(1, 7))
  brick = shape(rng.between(1, 20), rng.between(1, 4), rng.between(1, 4))
  tolerance = (1.0 + rng.float()).ldexp(rng.between(-40, 10))
  Plan.new(volume, tolerance, rng.next(), brick)
}

// Half of these volumes have only ordinary values. The others also have some that aren't finite,
// and some around the sizes at which fixed point runs out.
pub fn any_volume(edit rng: random.Rng, plan: Plan) -> List<F64> {
  odd_share = if rng.chance(0.5) { 0.0 } else { rng.float().powi(3) }
  odd = [F64.nan(), F64.infinity(), -F64.infinity(), F64.max_value(), -0.0, 5e-324]
  List.filled_by(cells(plan.shape()), _ => {
    if not rng.chance(odd_share) { return rng.normal() * plan.tolerance * 1e5 }
    if rng.chance(0.5) { return odd[rng.below(odd.size)] }
    (rng.normal() * plan.tolerance).ldexp(rng.between(42, 62))
  })
}

// What the package saved for the same volume before it kept ranges.
pub fn in_version1(fingerprint: Fingerprint) -> List<u8> {
  saved = fingerprint.encode()
  var bytes = copy saved[..60]
  bytes[4] = 1
  for brick in saved[60..saved.size - 4].chunks(92) { bytes.extend(brick[..76]) }
  bytes.put_le32(crc.crc32(0, bytes))
  bytes
}

pub fn row(values: [F64], tolerance: F64 = 1.0) -> Fingerprint {
  Fingerprint.of(Plan.new(shape(values.size, 1, 1), tolerance, 7), values)
}

// Up to an edge of 16, the default brick is the whole cube.
pub fn cube_plan(edge: Int, tolerance: F64 = 1.0, seed: u64 = 7, brick: Shape? = none) -> Plan {
  Plan.new(shape(edge, edge, edge), tolerance, seed, brick)
}

// Fingerprints 64 values as a cube of one brick.
pub fn cube(values: [F64], tolerance: F64 = 1.0) -> Fingerprint {
  Fingerprint.of(cube_plan(4, tolerance), values)
}

// 64 values, of which the first two fix the range at -100 to 100.
pub fn between_two_ends(value: F64) -> List<F64> {
  List.filled_by(64, i => if i < 2 { 200.0 * F64(i) - 100.0 } else { value })
}

pub fn without_ranges(fingerprint: Fingerprint) -> Fingerprint {
  Fingerprint.decode(in_version1(fingerprint))
}

pub fn fails_for_sums(report: Report, least: F64, most: F64) -> Bool {
  report.suspects() is [only] and only.reason == :sums and least <= only.size <= most
}

pub fn compare(plan: Plan, reference: [F64], candidate: [F64]) -> Report {
  Fingerprint.of(plan, reference).compare(Fingerprint.of(plan, candidate))
}

// Compares two rows, with a tolerance of 1.
pub fn in_one_brick(reference: [F64], candidate: [F64]) -> Report {
  row(reference).compare(row(candidate))
}

// Compares the counts and sums alone, as when the reference was saved in version 1.
pub fn compare_without_ranges(plan: Plan, reference: [F64], candidate: [F64]) -> Report {
  without_ranges(Fingerprint.of(plan, reference)).compare(Fingerprint.of(plan, candidate))
}
