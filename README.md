# forgiving

Checksums that forgive rounding. This Stet package fingerprints a large volume of floats, so that
you can check a later volume against it without keeping the first. It reads a volume in one pass,
and gives a verdict, a map of suspect bricks and the size of the change. A 512 MiB volume has a
fingerprint of 2.9 MiB.

Add it with `stet add PATH_TO_THIS_FOLDER scanner/forgiving`, and then:

```stet
import scanner/forgiving { Fingerprint, Plan, Scan, Shape }

fn main() {
  // Once: fingerprint the reference, and keep the bytes.
  plan = Plan.new(Shape { x: 64, y: 48, z: 32 }, 1e-6, seed: 2027)
  volume = List.filled_by(64 * 48 * 32, i => F32(i % 100) / 100.0)
  saved = Fingerprint.of(plan, volume).encode()

  // Later: stream a new volume, here a slice at a time.
  reference = Fingerprint.decode(saved)
  var scan = Scan.new(reference.plan)
  for z in 0..32 {
    start = z * 64 * 48
    var slice = volume[start..start + 64 * 48].map(value => value + 5e-7)  // This is harmless.
    if z == 20 { slice[20] += 0.5 }  // This isn't.
    scan.add(start, slice)
  }

  report = reference.compare(scan.finish())
  if not report.passed() { Console.print("{report}\n{report.map_text()}") }
}
```
```text
failed in 1 of 24 bricks, by at least 0.11000049114227295
z = 16 to 31
.#..
....
....
```

- Values are F32s or F64s, with x changing fastest and z slowest. The tolerance is absolute.
- Scan a later volume with `reference.plan`, since only fingerprints with equal plans are compared.
- `scan.add` takes runs of any length in any order, and shares a long one among the cores. Workers
  can also each fill a scan, which `scan.merge` joins. `finish` fails unless each voxel came once.
- In the map, `!` is a brick whose count of NaNs or infinities changed, or else `#` one whose sums
  moved, or else `^` one whose range moved. `report.suspects()` gives each one's place, shape,
  reason and size, and its range in both volumes. A `?` isn't a suspect, but a brick that was
  excused at a looser tolerance (see below).
- A size means "some voxel here differs by at least this much", and the real change may be far
  larger. `report.size()` is the largest of any brick, on a pass too, to show how near it came.
- **Beside enormous values, such as a filler of 1e30, a small size is no reason to loosen the
  tolerance.** Such a brick's size can't use its mean change. So at 1e-6, an error of 1000 in nearly
  all of its other voxels can fail `by at least 0.000001`, and at 1e-5 it's only excused.
- A fingerprint that was saved in version 1 of the format still works, but has no ranges. Then only
  counts and sums are compared, `report.ranges_checked` is false, and the report's line ends with
  `(ranges not checked)`.

For a longer tour, run `stet run examples/demo.stet`.

## Comparing at a looser tolerance

If a new compiler or graphics card rounds a little worse than you allowed for, you don't need the
reference volume again. Scan with `reference.plan` as usual, and give the comparison a tolerance:

```stet
report = reference.compare_at(scan.finish(), 3e-6)
Console.print("At a tolerance of {report.tolerance}: {report}\n{report.map_text()}")
```

That's for this comparison alone, and works with either version of the format. It fails with
`DifferentPlans` if the plans differ, or else with `BadTolerance { given, saved }` if the tolerance
is tighter than the saved one, infinite or NaN.

A failure is still certain, and loosening never marks a brick that wasn't marked before. A changed
count of NaNs or infinities is still always caught, and so is an end of a range that moves by more
than the given tolerance. For ordinary values, the rest of the table below holds too, with the given
tolerance as t, unless the brick is excused. But its limits of 2^55 t, 2^57 t and 2^58 t, and the
t / 4 that a size may lose, stay in saved tolerances. The sums see less and less as the given
tolerance nears 2^58 / n saved ones.

**A brick whose sums can't be judged is *excused*.** It then isn't suspect, even after a real change,
and doesn't fail the comparison. `report.excused_count()` says how many such bricks there were. The
line ends with that count, as in `passed (1 brick excused)`, or without ranges
`passed (1 brick excused, ranges not checked)`. The map shows each as `?`, and draws every layer that
has a suspect or an excused brick, so print it on a pass too.

No brick is excused at the saved tolerance, or if its sums are equal in both fingerprints. Otherwise
there are two reasons to excuse one.

The first is that it isn't suspect, but some sum differs, and **its allowance is 2^56 saved steps or
more.** The allowance is how far a sum may move: the brick's count of voxels, times one more than the
given tolerance in whole saved steps. Sums wrap at 64 bits, so one that wide could hide any change.
The usual brick gets there at about 2^39 to 2^40 times the saved tolerance. If you saved a tolerance
of 0, every brick does from 1e-291, and even harmless rounding then shows as `?`.

The second is that **its sums moved too far, but hashing might explain that.** That only happens if
the given tolerance is at least 128 saved steps, which is 4 to 8 times the saved one. From there a
hashed value can move within the tolerance, and that moves the sums by any amount. Sums that moved
too far are still believed if:
- both fingerprints have ranges, and the brick has no hashed value or its range moved too far, or
- either range stays more than the tolerance short of the hashed values, or
- either range holds only values too large to move within the tolerance, or
- the brick has no finite value, or the step is so large that no finite value is hashed.

So while the allowance is under 2^56 steps, ordinary values are judged in full if both fingerprints
have ranges, and as a rule if one has. But from a tolerance of 128 steps, only counts and ranges are
left for a brick that mixes small values with a filler such as 1e30, or for nearly any brick if the
saved tolerance is 0. **If both fingerprints are in version 1, little but the counts is left,** so
scan the new volume afresh.

## How it works, and what it can miss

Each value is rounded to a whole number of steps, where a step is 1/32 to 1/16 of the tolerance.
NaNs, infinities and values over 2^60 steps are hashed instead, so a value can have any size.
A brick, usually 16 x 16 x 16 voxels, keeps eight 64-bit sums: a plain total, and seven with seeded
signs. It's suspect if a sum moves further than it could if every voxel were within the tolerance.
It also keeps its *range*, which is its lowest and highest finite values, and it's suspect if either
moves by more than the tolerance.

So **a failure is certain, but a pass only means that no change was large enough to show.** For a
brick of n voxels and a tolerance t above 1e-300, calling a value *ordinary* if it's no more than
2^55 t in size:

| Change | Is it caught? |
|-|-|
| Its count of NaNs, or of either infinity | Always |
| Its lowest or highest finite value moves by more than t, as noise or rings on a flat region do | Always, if both fingerprints have ranges |
| All n values are ordinary, and shift together by 1.13 t to 2^58 t / n | Yes |
| One ordinary value moves to another by 2.2 n t or more, and the rest stay within t | Yes |
| Such large changes that cancel in the total, as when two voxels swap | By about 127 seeds in 128, or more |
| A shift by over 2^58 t / n, which can wrap the total back to where it was | By about 127 seeds in 128, or more |
| Such a shift or move, to or from a value that isn't ordinary | Unless the hashes happen to hide it |
| Changes whose sizes add up to less than n t, such as one voxel that moves by 1,000 t | As a rule, only if the range moves |
| Noise at every voxel, which averages to 0 and is under about √n t / 4, or 16 t in the usual brick | As a rule, only if the range moves |

So a small change that stays inside its brick's range still goes unseen. That's likeliest in a brick
with an edge in it, whose range is wide.

**A feature that moves within its brick can pass, however bright it is,** since that changes neither
the range nor the plain total. For example, in the usual brick and with seed 7:
- At a tolerance of 0.01, a ball of ones in zeros, 9 voxels across, moves by one voxel. That changes
  122 voxels by 100 tolerances each, and passes, as it does with nearly any seed. Smaller bricks or
  a tighter tolerance help: it's caught in bricks of 8 x 8 x 8, or at 0.001.
- At 0.000001, a point of 1000 in zeros moves from (3, 7, 0) to (4, 7, 0). Those two places have the
  same signs in all eight sums, as about one pair in 128 does, so it passes on every run. Another
  seed is blind in other places, so a second fingerprint with its own seed helps.

A brick's size is infinite if a count changed. Otherwise it's the largest of these, rounded down to
a float: the move of either end of its range, t if it's suspect, and its mean change less up to
t / 4. The mean can be counted on if all the values are ordinary and it's under 2^57 t / n, and it's
left out if any finite value is hashed. Without ranges, a size is just infinite for a changed count,
t for another suspect, and otherwise 0.

Keep the tolerance as tight as your rounding allows. The default brick is larger where the usual one
would make too large a fingerprint, such as 32 x 16 x 16 for a cube of 200, and `plan.brick()` gives
it. To see smaller changes, pass `Plan.new` a smaller `brick: Shape { … }`. Each costs 92 bytes, and
`plan.encoded_size()` gives the total. Someone who knows the seed can hide a change on purpose, so
this is no defense against tampering.

## Speed

On a 4-core Xeon with AVX-512, a 512 x 512 x 512 volume is scanned at about 700 million voxels a
second on one core, and 1,800 million on four. A scan needs 104 bytes for each brick, and a
little for each gap between the runs that it has had. To time your machine:

    stet build examples/benchmark.stet -o tmp/benchmark && tmp/benchmark

## What's proved, and what's only tested

The proofs are about the calls that you make and the floats that you give them, through the vector
and multi-core code that really runs. proved.stet states the main ones. Those about verdicts and
sizes hold at the saved tolerance and at any looser one, unless they say otherwise.

**At a looser tolerance, less is proved about what's caught.** Changed counts and moved ranges are
covered as before. Any other change is only covered if both fingerprints have ranges and all of the
brick's finite values are ordinary. That's measured in saved tolerances, so if you saved a tolerance
of 0, no value is ordinary.

These are proved:
- You get the same fingerprint however you cut a volume into runs, order them, or share them among
  workers. `finish` succeeds exactly when each voxel came once, and otherwise names one that didn't.
- If a brick's count of NaNs or of either infinity changes, that brick is suspect and the comparison
  fails.
- `compare` and `merge` refuse exactly when the plans differ. `compare_at` refuses exactly when the
  plans differ, or its tolerance is tighter than the saved one, infinite or NaN.
- Given the saved tolerance, `compare_at` gives the same report as `compare`, with no brick excused.
  A report gives the tolerance that it was judged at.
- No brick is both suspect and excused, and none is excused if its sums are equal.
- At a looser tolerance, a brick is suspect or excused if one of its saved sums moved by 2^56 steps
  or more, taking the shorter way round where it wraps.
- The map is empty exactly when no brick is suspect or excused. The line is a bare `passed` exactly
  when that's so and the ranges were checked.
- `suspects` lists just the suspect bricks, each with its reason, its size and the place of its
  voxels. A range that it gives is exactly the brick's lowest and highest finite values.
- `report.size()` is the size of one of the bricks, and none has a larger one.
- If either fingerprint has no ranges, `ranges_checked` is false, and only counts and sums can make
  a brick suspect. At the saved tolerance, a sum that moves too far always does.
- `Plan.new` finds a default brick for every volume. With it, `encode` writes at most 1/160 of the
  volume's size as F32s, plus 160 bytes.
- `decode` gives back any fingerprint that `encode` saved. Whatever it accepts encodes to the same
  bytes again, in either version.
- `decode` refuses a brick that counts more NaNs and infinities than it has voxels, and a range
  that's backwards, isn't finite, or disagrees with those counts.
- `compare` and `compare_at` can't panic. Nor can `decode`, on any bytes.

These are proved **if floats round and subtract as described above, which is only tested**:
- A volume whose every value is within the tolerance is never rejected, and a brick in which that's
  so is never suspect. That holds for every tolerance and every float, with differences taken
  exactly, and whether or not the fingerprints have ranges.
- When both have ranges, a brick whose lowest or highest finite value moves by more than the
  tolerance is suspect.
- Loosening the tolerance never makes a brick suspect that wasn't before.
- When both have ranges, a shift of a whole brick is caught, and so is a large move of one voxel,
  within the limits in the table's two rows that say "Yes". The shift's upper limit is always in
  saved tolerances.
- A size is never overstated: some voxel of its brick differs by at least that much. It's infinite
  exactly when a count changed, it's never negative, and a suspect's is at least the tolerance.

The prover can't follow floats to the last bit. So eight `tested claim`s say in exact arithmetic
what the float operations come to. Those in core/fixed_point.stet say what step and slack a
tolerance gets, what code a value gets, which values are hashed or within a tolerance of that, and
what a number of steps is worth. Those in core/distance.stet say how far apart two floats are. Tests
try them at edges, at ties and on random floats of every size.

The proofs only cover calls that return. Summing a run is proved to end, and not to panic unless a
count passes 2^56. That the code around it doesn't panic is only tested, including the code that
hands the work to the cores. The proofs take it from Stet that a parallel loop gives a plain one's
result.

These are only tested:
- A size is as large as the range's move and the mean change call for. tests/model.tests checks that
  against a model in exact arithmetic.
- Just which bricks are excused: none under a tolerance of 128 steps, none for hashing in the cases
  listed above, and from an allowance of 2^56 steps, each whose sums differ and that isn't suspect.
- The line, the map and `excused_count()` agree on how many bricks are excused, and each `?` is in
  its brick's place.
- A fingerprint in version 1 has the sums and counts that a scan gives today.
- The table's rows about 127 seeds in 128, on a swap and on one shift that wraps, and that the signs
  look random, under the default seed and other likely ones. That hashes seldom hide a change is
  tried on a few values. The last two rows are only warnings.
- The default brick has at most 65,536 voxels, and a run is quick to add however large the bricks
  are.
- A program that uses the package can be proved and released from its own project.
  test/releasing.sh tries the first example above, and a program that makes every public call.
- An F32 counts as the equal F64.
- The rest of the text of the map and of a report's line, and that of the messages.
- Damage to saved bytes is refused, which rests on their CRC-32. `decode` doesn't check that some
  volume could have the saved sums, or that they suit the range, so it accepts any sums that come
  with a valid checksum.
- The signs, the hash and the saved format don't change. The format is described in saving.stet.
