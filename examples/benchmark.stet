// Times scans of a cube, whose edge is the argument or else 512.

import codec
import forgiving { Fingerprint, Plan, Scan, Shape }
import random

// Prints the best of three runs, and the fingerprint's checksum, to show which ones are equal.
fn time(label: Str, voxel_count: Size, run: fn() -> Fingerprint fails forgiving.BadVolume) {
  var best = forever, checksum = ""
  for _ in 0..3 {
    start = Clock.monotonic()
    fingerprint = run()
    best = min(best, Clock.monotonic() - start)
    checksum = codec.hex(fingerprint.encode().last_items(4))
  }

  rate = F64(voxel_count) / best.float_seconds() / 1e6
  Console.print("{label.pad_end(24)}{rate.to_fixed(0).pad_start(6)} million voxels/s  {checksum}")
}

fn in_runs(plan: Plan, values: [F32], run_size: Size) -> Fingerprint {
  var scan = Scan.new(plan)
  for start in 0..values.size by run_size {
    scan.add(start, values[start..min(start + run_size, values.size)])
  }

  scan.finish()
}

fn main() -> u8 {
  argument = if Env.args() is [first] { first.to_int() } else { 512 }
  edge = argument else {
    Log.line("usage: benchmark [EDGE]")
    return 2
  }

  plan = Plan.new(Shape { x: edge, y: edge, z: edge }, 1e-6)
  count = edge * edge * edge
  var rng = random.new(1)
  var values = List.filled_by(count, _ => F32(rng.float()))
  time("F32, whole", count, () => Fingerprint.of(plan, values))
  time("F32, a slice at a time", count, () => in_runs(plan, values, edge * edge))
  time("F32, a row at a time", count, () => in_runs(plan, values, edge))

  wide = values.map(value => F64(value))
  time("F64, whole", count, () => Fingerprint.of(plan, wide))

  for start in 0..count by edge { values[start..start + edge / 4].fill(F32.nan()) }
  time("F32, a quarter NaN", count, () => Fingerprint.of(plan, values))
  0
}
