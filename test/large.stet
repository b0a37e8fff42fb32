// Streams volumes of a real scanner's size through the package, on real threads.

import forgiving { Fingerprint, Plan, Point, Scan, Shape }
import random

const edge = 512
const slice_size = edge * edge

data Unexpected { what: Text }

// Each slice is another window on the same values. They're given last slice first.
fn by_slices(plan: Plan, values: [F32], patch: fn(Int, edit [F32])) -> Fingerprint {
  var scan = Scan.new(plan)
  for z in reverse 0..edge {
    var slice = copy values[z..z + slice_size]
    patch(z, edit slice)
    scan.add(z * slice_size, slice)
  }

  scan.finish()
}

// A row is too short to share among cores, so this stays on one.
fn by_rows(plan: Plan, values: [F32]) -> Fingerprint {
  var scan = Scan.new(plan)
  for z in 0..edge {
    for at in 0..slice_size by edge { scan.add(z * slice_size + at, values[z + at..z + at + edge]) }
  }

  scan.finish()
}

fn main() {
  plan = Plan.new(Shape { x: edge, y: edge, z: edge }, 1e-6, seed: 9)
  var rng = random.new(1)
  var values = List.filled_by(slice_size + edge, _ => F32(rng.float()))
  values[7] = 0.0

  saved = by_rows(plan, values).encode()
  if saved.size * 160 > 4 * edge * slice_size { fail Unexpected { what: "it isn't tiny" } }
  reference = Fingerprint.decode(saved)
  if by_slices(plan, values, (_, edit _slice) => {}) != reference {
    fail Unexpected { what: "the order changed the fingerprint" }
  }

  // Every value is off by nearly the tolerance, and three have really changed. The first is
  // too small a change for the sums, but it lowers its brick's range.
  noisy = values.map(value => value + 9e-7)
  changed = by_slices(plan, noisy, (z, edit slice) => {
    if z == 7 { slice[0] -= 1e-5 }
    if z == 100 { slice[40 * edge + 20] -= 0.01 }
    if z == edge - 1 { slice[slice_size - 1] = F32.nan() }
  })

  found = reference.compare(changed).suspects().map(suspect => (suspect.origin, suspect.reason))
  expected = [
    (Point { x: 0, y: 0, z: 0 }, forgiving.Reason.range),
    (Point { x: 16, y: 32, z: 96 }, forgiving.Reason.sums),
    (Point { x: 496, y: 496, z: 496 }, forgiving.Reason.non_finite_count),
  ]

  if found != expected { fail Unexpected { what: "the suspects were {found}" } }

  // Twenty times the tolerance allows for the first two, but not for the NaN.
  loose = reference.compare_at(changed, 2e-5)
  if loose.suspects().map(suspect => suspect.origin) != [expected[2].0] {
    fail Unexpected { what: "at a looser tolerance, it {loose}" }
  }

  // This allows each sum over 2^56 steps, so every other brick is excused for its noise.
  blind = reference.compare_at(changed, 1e7)
  if not "{blind}".ends_with("(32,767 bricks excused)") or blind.map_text().count("?") != 32_767 {
    fail Unexpected { what: "at a far looser tolerance, it {blind}" }
  }
}
