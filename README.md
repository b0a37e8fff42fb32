# forgiving

Checksums that forgive rounding. This Stet package fingerprints a large volume of floats, so that
you can check a later volume against it without keeping the first. It reads a volume in one pass,
and gives a verdict and a map of suspect bricks. A 512 MiB volume has a fingerprint of 2.4 MiB.

Add it with `stet add PATH_TO_THIS_FOLDER scanner/forgiving`, and then:

```stet
import scanner/forgiving { Fingerprint, Plan, Scan, Shape }

fn main() {
  // Once: fingerprint the reference, and keep the bytes.
  plan = Plan.new(Shape { x: 64, y: 48, z: 32 }, 1e-6, seed: 2027)
  volume = List.filled_by(64 * 48 * 32, i => F32(i % 100) / 100.0)
  saved = Fingerprint.of(plan, volume).encode()

  // Later: stream a new volume, here a slice at a time.
  reference = Fingerprint.decode(saved)
  var scan = Scan.new(reference.plan)
  for z in 0..32 {
    start = z * 64 * 48
    var slice = volume[start..start + 64 * 48].map(value => value + 5e-7)  // This is harmless.
    if z == 20 { slice[20] += 0.5 }  // This isn't.
    scan.add(start, slice)
  }

  report = reference.compare(scan.finish())
  if not report.passed() { Console.print("{report}\n{report.map_text()}") }
}
```
```text
failed in 1 of 24 bricks
z = 16 to 31
.#..
....
....
```

- Values are F32s or F64s, with x changing fastest and z slowest. The tolerance is absolute.
- `scan.add` takes runs of any length in any order, and shares a long one among the cores. Workers
  can also each fill a scan, which `scan.merge` joins. `finish` fails unless each voxel came once.
- In the map, `#` is a brick whose sums moved, and `!` one whose count of NaNs or infinities changed.
  `report.suspects()` gives each one's place, size and reason.

For a longer tour, run `stet run examples/demo.stet`.

## How it works, and what it can miss

Each value is rounded to a whole number of steps, where a step is 1/32 to 1/16 of the tolerance.
NaNs, infinities and values over 2^60 steps are hashed instead, so there's no range to stay in.
A brick, usually 16 x 16 x 16 voxels, keeps eight 64-bit sums: a plain total, and seven with seeded
signs. It's suspect if a sum moves further than it could if every voxel were within the tolerance.

So **a failure is certain, but a pass only means that no change was large enough to show.** For a
brick of n voxels and a tolerance t above 1e-300, calling a value *ordinary* if it's no more than
2^55 t in size:

| Change | Is it caught? |
|-|-|
| Its count of NaNs, or of either infinity | Always |
| All n values are ordinary, and shift together by 1.13 t to 2^58 t / n | Yes |
| One ordinary value moves to another by 2.2 n t or more, and the rest stay within t | Yes |
| Such large changes that cancel in the total, as when two voxels swap | By about 127 seeds in 128, or more |
| A shift by over 2^58 t / n, which can wrap the total back to where it was | By about 127 seeds in 128, or more |
| Such a shift or move, to or from a value that isn't ordinary | Unless the hashes happen to hide it |
| Changes whose sizes add up to less than n t, such as one voxel that moves by 1,000 t | No, as a rule |

Keep the tolerance as tight as your rounding allows. To see smaller changes, pass `Plan.new` a
smaller `brick: Shape { … }`. Each costs 76 bytes, and `plan.encoded_size()` gives the total. Someone
who knows the seed can hide a change on purpose, so this is no defense against tampering.

## Speed

On a 4-core Xeon with AVX-512, a 512 x 512 x 512 volume is scanned at about 700 million voxels a
second on one core, and 1,800 million on four. A scan needs 88 bytes for each brick, and a little
for each gap between the runs that it has had. To time your machine:

    stet build examples/benchmark.stet -o tmp/benchmark && tmp/benchmark

## What's proved, and what's only tested

These are proved:
- A brick is never suspect if each voxel's rounded value is within the tolerance, rounded up to the
  next step. It is suspect if one of them moves by over twice the brick's allowance, up to 2^61
  steps, while the rest stay that close.
- Adding two voxels in either order, or adding one before or after a merge, gives the same sums.
- `compare` judges every brick by that rule, and fails the volume if any brick's recorded count of
  NaNs or of either infinity differs. It refuses fingerprints exactly when their plans differ.
- With the default brick, a saved fingerprint is at most 1/200 of the volume's size as F32s, plus
  140 bytes.
- `decode` can't panic on any bytes, apart from one step that works out the size of a step.

The first two are about adding one voxel at a time. These are only tested:
- The vector and multi-core code that scans a volume gives the same sums and counts as that does.
- Floats within the tolerance round to values that are that close, and the table above.
- Finding each voxel's brick, counting a brick's voxels, and listing and drawing the suspects.
- Voxels that are missing or repeated are noticed.
- A saved fingerprint reads back the same, damage to it is refused, and its format doesn't change.
  The format is described in saving.stet.
