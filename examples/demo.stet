// Fingerprints a made-up scan of a head, and checks four later builds against it. No volume is ever
// in memory, since each is made and scanned a slice at a time.

import forgiving { Fingerprint, Plan, Scan, Shape }

const width = 192
const depth = 64

table Build     | title: Str {
  reference     | "the reference"
  reordered     | "a build that multiplies in another order"
  lost_lesion   | "a build that loses a faint lesion"
  wrong_gain    | "a build whose gain is 0.01% too high in its last slices"
  zero_division | "a build that divides by zero at one voxel"
}

// A skull around soft tissue, in which there's a small lesion.
fn density(build: Build, x: Int, y: Int, z: Int) -> F32 {
  (across, down, along) = (F32(x - 96) / 70.0, F32(y - 96) / 90.0, F32(z - 32) / 60.0)
  radius = (across * across + down * down + along * along).sqrt()
  if radius > 1.0 { return 0.0 }
  if build is :zero_division and (x, y, z) == (96, 96, 20) { return F32.infinity() }

  is_lesion = (x - 120).pow(2) + (y - 64).pow(2) + (z - 40).pow(2) < 16
  tissue: F32 = if radius > 0.9 { 1.9 } else { 1.03 }
  value = if is_lesion and build is not :lost_lesion { tissue + 0.002 } else { tissue }
  shading = 1.0 - 0.05 * radius
  gain: F32 = if build is :wrong_gain and z >= 48 { 0.9801 } else { 0.98 }
  if build is :reordered { value * (shading * gain) } else { value * shading * gain }
}

fn fingerprint(plan: Plan, build: Build) -> Fingerprint {
  var scan = Scan.new(plan)
  for z in 0..depth {
    slice = List.filled_by(width * width, i => density(build, i % width, i / width, z))
    scan.add(z * slice.size, slice)
  }

  scan.finish()
}

fn main() {
  plan = Plan.new(Shape { x: width, y: width, z: depth }, 1e-6, seed: 2027)
  saved = fingerprint(plan, :reference).encode()
  volume_size = 4 * width * width * depth
  Console.print(
    "{volume_size.with_commas()} bytes have a fingerprint of {saved.size.with_commas()}."
  )

  reference = Fingerprint.decode(saved)
  for build in Build.all {
    if build is :reference { continue }

    candidate = fingerprint(reference.plan, build)
    report = reference.compare(candidate)
    Console.print("\nChecking {build.title}: {report}")
    if report.passed() and candidate != reference { Console.print("Its fingerprint did differ.") }
    for line in report.map_text().lines() { Console.print(line) }
  }
}
