// A user's program that makes every public call. test/releasing.sh releases it.

import forgiving { Fingerprint, Plan, Scan, Shape }

fn main() {
  shape = Shape { x: 4, y: 1, z: 1 }
  plan = Plan.new(shape, 1e-6)
  fine = Plan.new(shape, 1e-6, seed: 7, brick: Shape { x: 2, y: 1, z: 1 })
  Console.print("{plan.shape()} {plan.brick()} {fine.bricks()} {plan.encoded_size()}")
  Console.print("{plan.tolerance} {plan.seed} {plan == fine}")

  (singles, doubles) = ([F32(0), 1.0, 2.0, 3.0], [0.0, 1.0, 2.0, 5.0])
  reference = Fingerprint.decode(Fingerprint.of(plan, singles).encode())
  var scan = Scan.new(reference.plan), worker = Scan.new(reference.plan)
  scan.add(0, singles[..2])
  worker.add(2, doubles[2..])
  scan.merge(worker)
  candidate = scan.finish()
  Console.print("{reference.has_ranges} {candidate == Fingerprint.of(plan, doubles)}")

  for report in [reference.compare(candidate), reference.compare_at(candidate, 1e-5)] {
    Console.print("{report}\n{report.map_text()}{report.suspects()}")
    Console.print("{report.passed()} {report.size()} {report.excused_count()}")
    Console.print("{report.ranges_checked} {report.tolerance}")
  }
}
