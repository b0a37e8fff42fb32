# forgiving

Checksums that forgive rounding. An ordinary checksum changes whenever the last bit of a float
rounds differently. This Stet package tells that from a real change, in a large three-dimensional
array of floats such as a scanner's output. The array is a *volume*, and each cell is a *voxel*.

You make a small *fingerprint* of a volume that you trust, the *reference*, and keep only that. A
512 MiB volume has a fingerprint of 2.9 MiB. You also choose a *tolerance*, which is the largest
absolute difference to forgive in any voxel. A later volume is then read in one pass, and you get a
verdict, a map of where it changed, and the size of the change.

**A failure is certain, but a pass only means that no change was large enough to show.**

## Checking a volume

Make a project, and add the package to it:

    stet new check tool empty
    cd check
    stet add PATH_TO_THIS_FOLDER scanner/forgiving

Put this program in src/main.stet, and run it with `stet run`. It prints the text below it.

```stet
import scanner/forgiving { Fingerprint, Plan, Scan, Shape }

fn main() {
  // Once: fingerprint the reference, and keep the bytes.
  plan = Plan.new(Shape { x: 64, y: 48, z: 32 }, 1e-6, seed: 2027)
  volume = List.filled_by(64 * 48 * 32, i => F32(i % 100) / 100.0)
  saved = Fingerprint.of(plan, volume).encode()

  // Later: stream a new volume, here a slice at a time.
  reference = Fingerprint.decode(saved)
  var scan = Scan.new(reference.plan)
  for z in 0..32 {
    start = z * 64 * 48
    var slice = volume[start..start + 64 * 48].map(value => value + 5e-7)  // This is harmless.
    if z == 20 { slice[20] += 0.5 }  // This isn't.
    scan.add(start, slice)
  }

  report = reference.compare(scan.finish())
  if not report.passed() { Console.print("{report}\n{report.map_text()}") }
}
```
```text
failed in 1 of 24 bricks, by at least 0.11000049114227295
z = 16 to 31
.#..
....
....
```

A *plan* holds the volume's shape, the tolerance and a *seed*, which can be any number. Only
fingerprints with equal plans can be compared, so scan a later volume with `reference.plan`. Keep
the tolerance as tight as your rounding allows.

A *scan* builds a fingerprint from F32s or F64s, with x changing fastest and z slowest. `scan.add`
takes runs of any length in any order, and shares a long one among the cores. Workers can also each
fill a scan, and `scan.merge` joins them. `finish` fails unless each voxel came exactly once.

For a longer tour, run `stet run examples/demo.stet` in this folder.

### Reading the report

The volume is cut into *bricks*, usually of 16 x 16 x 16 voxels. For each brick, a fingerprint keeps
its counts of NaNs and of each infinity, eight sums of its values, and its *range*, which is its
lowest and highest finite values. A brick is *suspect* if one of those shows a real change, and the
comparison fails if any brick is suspect.

A report prints as one line. Its map draws layers of bricks, with x across and y down, and leaves
out any layer that would be all dots. A brick gets the first mark that applies:

| Mark | Meaning |
|-|-|
| `!` | Its count of NaNs or of either infinity changed. |
| `#` | A sum moved further than it could if every voxel were within the tolerance. |
| `^` | An end of its range moved by more than the tolerance. |
| `?` | It's *excused*, and not suspect, because its sums differ but can't be judged. |
| `.` | No change showed. |

Each brick also has a *size*. Some voxel in it differs by at least that much, and the real change
may be far larger. `report.size()` is the largest size, on a pass too, to show how near it came.
`report.suspects()` gives each suspect's place, shape, reason and size, and its range in both
volumes.

### Comparing at a looser tolerance

If a new compiler or graphics card rounds a little worse than you allowed for, you don't need the
reference volume again. Scan as usual, and call `reference.compare_at(scan.finish(), 3e-6)` in place
of `compare`. This *given* tolerance is for one comparison, and the plan keeps its *saved* one. The
call fails with `DifferentPlans` if the plans differ, or else with `BadTolerance` if the given
tolerance is tighter than the saved one, infinite or NaN. `report.tolerance` is the one it used.

A failure is still certain, and loosening never makes a brick suspect that wasn't before. But a
looser tolerance can excuse a brick, and **an excused brick passes, even after a real change.** So
print the map on a pass too. `report.excused_count()` counts such bricks, and so does the line, as
in `passed (1 brick excused)`.

### Older fingerprints

A fingerprint that was saved in version 1 of the format still works, at any tolerance, but it has no
ranges. Then only counts and sums are compared, `report.ranges_checked` is false, and the line says
so, as in `passed (ranges not checked)`.

### Speed and space

On a 4-core Xeon with AVX-512, a 512 x 512 x 512 volume is scanned at about 700 million voxels a
second on one core, and 1,800 million on four. To time your machine, run this in this folder:

    stet build examples/benchmark.stet -o tmp/benchmark && tmp/benchmark

A scan needs 104 bytes for each brick, and a little for each gap between the runs that it has had. A
saved brick takes 92 bytes, and `plan.encoded_size()` gives the total. The default brick is larger
where the usual one would make too large a fingerprint, such as 32 x 16 x 16 for a cube of 200, and
`plan.brick()` gives it. To see smaller changes, pass `Plan.new` a smaller `brick: Shape { … }`.

## What a pass can miss

Before it's summed, each value is rounded to a whole number of *steps*, where a step is 1/32 to 1/16
of the saved tolerance. NaNs, infinities and values of 2^60 steps or more are *hashed* instead,
which means that their bits are scrambled into a number. So no value is too large. A value is
*ordinary* if the saved tolerance is above 1e-300, and the value is no more than 2^55 times that
from 0. An ordinary value is never hashed.

One of a brick's sums is its plain total. The other seven add some voxels and subtract the rest, in
patterns of signs that the seed picks. Sums wrap at 64 bits.

In this table, n is the number of voxels in a brick, and t is a saved tolerance above 1e-300.

| Change | Is it caught? |
|-|-|
| Its count of NaNs, or of either infinity | Always |
| Its lowest or highest finite value moves by more than t, as noise or rings on a flat region do | Always, if both fingerprints have ranges |
| All n values are ordinary, and shift together by 1.13 t to 2^58 t / n | Yes |
| One ordinary value moves to another by 2.2 n t or more, and the rest stay within t | Yes |
| Such large changes that cancel in the total, as when two voxels swap | By about 127 seeds in 128, or more |
| A shift by over 2^58 t / n, which can wrap the total back to where it was | By about 127 seeds in 128, or more |
| Such a shift or move, to or from a value that isn't ordinary | Unless the hashes happen to hide it |
| Changes whose sizes add up to less than n t, such as one voxel that moves by 1,000 t | As a rule, only if the range moves |
| Noise at every voxel, which averages to 0 and is under about √n t / 4, or 16 t in the usual brick | As a rule, only if the range moves |

So a small change that stays inside its brick's range still goes unseen. That's likeliest in a brick
with an edge in it, whose range is wide.

**A feature that moves within its brick can pass, however bright it is,** since that changes neither
the range nor the plain total. For example, in the usual brick and with seed 7:
- At a tolerance of 0.01, a ball of ones in zeros, 9 voxels across, moves by one voxel. That changes
  122 voxels by 100 tolerances each, and passes, as it does with nearly any seed. Smaller bricks or
  a tighter tolerance help: it's caught in bricks of 8 x 8 x 8, or at 0.001.
- At 0.000001, a point of 1000 in zeros moves from (3, 7, 0) to (4, 7, 0). Those two places have the
  same signs in all eight sums, as about one pair in 128 does, so it passes on every run. Another
  seed is blind in other places, so a second fingerprint with its own seed helps.

Someone who knows the seed can hide a change on purpose, so this is no defense against tampering.

### A size can be far too small

A brick's size is infinite if a count changed. Otherwise it's the largest of these, rounded down to
a float: the move of either end of its range, t if it's suspect, and its mean change less up to
t / 4. The mean can be counted on if all the values are ordinary and it's under 2^57 t / n, and it's
left out if any finite value is hashed. Without ranges, a size is just infinite for a changed count,
t for another suspect, and otherwise 0.

A *filler* is an enormous value, such as 1e30, that stands for missing data. **Beside any such
hashed value, a small size is no reason to loosen the tolerance.** At 1e-6, an error of 1000 in
nearly all of a brick's other voxels can fail `by at least 0.000001`, and at 1e-5 it's only excused.

### The fine print on excusing

At a looser tolerance, changed counts and moved ranges are caught as the table says, with the given
tolerance as t. For ordinary values the other rows hold too, unless the brick is excused. But the
limits of 2^57 t and 2^58 t, and the t / 4 that a size may lose, stay in saved tolerances.
The sums see less and less as the given tolerance nears 2^58 / n saved ones.

A brick's *allowance* is how far a sum may move. In steps, that's n times one more than the given
tolerance in whole steps. No brick is excused at the saved tolerance, or if its sums are equal in
both fingerprints. Otherwise there are two grounds for excusing one.

The first is that it isn't suspect, but **its allowance is 2^56 steps or more.** Since sums wrap,
one that wide could hide any change. The usual brick gets there at about 2^39 to 2^40 times the
saved tolerance. If you saved a tolerance of 0, every brick does from 1e-291, and even harmless
rounding then shows as `?`.

The second is that **its sums moved too far, but hashing might explain that.** That only happens if
the given tolerance is at least 128 steps, which is 4 to 8 times the saved one. From there a hashed
value can move within the tolerance, and that moves the sums by any amount. Sums that moved too far
are still believed in each of these cases:
- Both fingerprints have ranges, and no finite value is hashed or the range moved too far.
- Either range stays more than the tolerance short of the hashed values.
- Either range holds only values too large to move within the tolerance.
- The brick has no finite value, or the step is so large that no finite value is hashed.

So while the allowance is under 2^56 steps, ordinary values are judged in full if both fingerprints
have ranges, and as a rule if one has. But from a tolerance of 128 steps, only counts and ranges are
left for a brick that mixes small values with a filler, or for nearly any brick if the saved
tolerance is 0. **If both fingerprints are in version 1, little but the counts is left,** so scan
the new volume afresh.

## What's proved, and what's only tested

The proofs cover the calls that you make, through the vector and multi-core code that really runs.
proved.stet states the main ones. They hold at the saved tolerance and at any looser one, unless
they say otherwise.

These are proved:
- You get the same fingerprint however you cut a volume into runs, order them, or share them among
  workers. `finish` succeeds exactly when each voxel came once, and otherwise names one that didn't.
- A brick whose count of NaNs or of either infinity changes is suspect, and the comparison fails.
- Comparing and merging are refused exactly when the plans differ or the given tolerance is bad.
- Given the saved tolerance, `compare_at` gives the same report as `compare`, and excuses no brick.
- No brick is both suspect and excused, and none is excused if its sums are equal. At a looser
  tolerance, a brick is one or the other if a sum ends up 2^56 steps or more from where it was, the
  shorter way round.
- The map is empty exactly when no brick is suspect or excused. The line is a bare `passed` exactly
  when that's so and the ranges were checked.
- A report gives the right tolerance, the largest size, and just the suspect bricks, each with its
  own place, reason, size and exact ranges.
- If either fingerprint has no ranges, the report says so, and only counts and sums can make a brick
  suspect. At the saved tolerance, a sum that moves too far always does.
- Every volume has a default brick, with which the fingerprint is at most 1/160 of the volume's size
  as F32s, plus 160 bytes.
- `decode` and `encode` undo each other, in either version. `decode` refuses a brick that counts
  more NaNs and infinities than it has voxels, and a range that's backwards, isn't finite, or
  disagrees with those counts.
- `compare`, `compare_at` and `decode` never panic.

The prover can't follow floats to the last bit. So the next rules are proved **if floats round and
subtract as proofs/trusted.stet says, which is only tested,** at edges, at ties and at random.
- A brick whose every value is within the tolerance is never suspect, so a volume of them is never
  rejected. That holds for every float, with differences taken exactly, in either version.
- Loosening the tolerance never makes a brick suspect that wasn't before.
- When both fingerprints have ranges, the table's row on ranges holds, and so do its two rows that
  say "Yes". **At a looser tolerance, those two are only proved if all of the brick's finite values
  are ordinary.** If you saved a tolerance of 0, no value is.
- A size is never overstated or negative. It's infinite exactly when a count changed, and a
  suspect's is at least the tolerance.

The proofs only cover calls that return, and they trust that a parallel loop gives a plain one's
result. Summing a run is proved to end, and not to panic unless a count passes 2^56.

These are only tested:
- The rest of a scan doesn't panic, including the code that hands work to the cores.
- A size is as large as the range's move and the mean change call for.
- Bricks are excused just when the fine print says.
- The line, the map and `excused_count()` agree, and each mark is in its brick's place. The rest of
  their text is right, and so is that of the messages.
- The signs look random under likely seeds. The table's rows on 127 seeds in 128 are tried on a swap
  and on one shift, and its row on hashes on a few values. Its last two rows are only warnings.
- The default brick has at most 65,536 voxels, and a run is quick to add however large bricks are.
- An F32 counts as the equal F64.
- The signs, the hash and the format in saving.stet don't change, so a fingerprint in version 1 has
  the sums and counts that a scan gives today.
- Damaged bytes are refused, which rests on their CRC-32. `decode` accepts any sums that come with a
  valid checksum, even ones that no volume with that range could have.
- A program that uses the package can be proved and released from its own project.
  test/releasing.sh tries the example above, and a program that makes every public call.
