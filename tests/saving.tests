import codec
import crc
import forgiving { DifferentPlans, Fingerprint, Plan }
import random
import ./volumes { any_plan, any_volume, in_version1, shape }

// Separate programs wrote these from the format's description, using exact fractions. If they stop
// matching, fingerprints that users have saved will stop matching too.
const version1: [u8] = embed "version1.fingerprint"
const version2: [u8] = embed "version2.fingerprint"

fn sample() -> Fingerprint {
  plan = Plan.new(shape(3, 2, 2), 0.001, 2027, shape(2, 2, 2))
  (nan, infinity) = (F64.nan(), F64.infinity())
  values = [0.0, 1.5, -2.25, 1e-4, 1000.1, nan, infinity, -infinity, -infinity, 1e30, 3.0, -7e11]
  Fingerprint.of(plan, values)
}

test "version 1 of the format hasn't changed" {
  expect in_version1(sample()) == version1
  decoded = Fingerprint.decode(version1)
  expect decoded.plan == sample().plan and not decoded.has_ranges
  expect decoded.encode() == version1
}

test "version 2 of the format hasn't changed" {
  expect sample().encode() == version2
  expect Fingerprint.decode(version2) == sample()
}

test "a fingerprint that was saved with seed 0 still matches, under its own plan" {
  bytes = codec.from_hex(
    "4647565301000000030000000000000002000000000000000200000000000000030000"
      + "000200000002000000fca9f1d24d62503f000000000000000000801000000000000000"
      + "07000000000000000300000000000080fdffffffffff00000600000000000000070000"
      + "00000000800600000000000000080000000000000000000000000000000000865322a9"
  ) else panic("the text is hex")

  values = List.filled_by(12, index => F64(index))
  reference = Fingerprint.decode(bytes)
  expect reference.plan.seed == 0
  again = Fingerprint.of(reference.plan, values)
  expect in_version1(again) == bytes
  expect Fingerprint.decode(again.encode()).compare(reference).passed()

  // A new plan has other signs, so it's refused, and doesn't give a false alarm.
  fresh = Fingerprint.of(Plan.new(shape(3, 2, 2), 0.001), values)
  expect reference.compare(fresh) fails DifferentPlans {}
}

test "the default seed hasn't changed" {
  expect Plan.new(shape(1, 1, 1), 0.1).seed == 0x9e37_79b9_7f4a_7c15
}

test "decoding undoes encoding" (seed: u32) {
  var rng = random.new(seed)
  plan = any_plan(edit rng)
  fingerprint = Fingerprint.of(plan, any_volume(edit rng, plan))
  expect Fingerprint.decode(fingerprint.encode()) == fingerprint
  expect Fingerprint.decode(in_version1(fingerprint)).encode() == in_version1(fingerprint)
}

test "a flipped bit anywhere is refused" {
  saved = each(version1, version2)
  for bit in 0..saved.size * 8 {
    var bytes = copy saved
    bytes[bit / 8] ^= u8(1) << (bit % 8)
    if bit < 32 {
      expect Fingerprint.decode(bytes) fails :not_a_fingerprint
    } else if bit < 64 {
      expect Fingerprint.decode(bytes) fails :unknown_version(_)
    } else {
      expect Fingerprint.decode(bytes) fails :damaged
    }
  }
}

test "bytes that are cut short or run on are refused" {
  saved = each(version1, version2)
  expect Fingerprint.decode(saved[..3]) fails :not_a_fingerprint
  for size in 4..saved.size { expect Fingerprint.decode(saved[..size]) fails :damaged }
  expect Fingerprint.decode(concat([saved, [u8(0)]])) fails :damaged
}

// Overwrites some 8-byte fields, and gives the result a valid checksum.
fn forged(saved: [u8], fields: [(Int, u64)]) -> List<u8> {
  var bytes = copy saved[..saved.size - 4]
  for (at, value) in fields { bytes.store_le64(at, value) }
  bytes.put_le32(crc.crc32(0, bytes))
  bytes
}

test "an impossible header is refused, even with a valid checksum" {
  saved = each(version1, version2)
  expect Fingerprint.decode(forged(saved, [
    (8, each(0, 1, 1 << 40, 1 << 62, u64.max_value())),
  ])) fails :damaged
  expect Fingerprint.decode(forged(saved, [(32, 0)])) fails :damaged
  expect Fingerprint.decode(forged(saved, [(44, F64.nan().bits())])) fails :damaged

  // This is the largest volume, in bricks of one voxel.
  largest = forged(saved, [(8, 1 << 56), (16, 1), (24, 1), (32, 0x1_0000_0001)])
  expect Fingerprint.decode(largest) fails :damaged
}

// Two 4-byte fields that are side by side.
fn pair(first: u32, second: u32) -> u64 { u64(first) | (u64(second) << 32) }

test "a brick that's longer than the volume is refused, even with a valid checksum" {
  saved = each(version1, version2)

  // The volume is 3x2x2, so cutting either of these down would give the saved 2x2x2.
  expect Fingerprint.decode(forged(saved, [(36, each(pair(3, 2), pair(2, 3)))])) fails :damaged

  // A brick of 3x1x2 needs as many tallies as the saved one, and has room for their counts.
  expect Fingerprint.decode(forged(saved, [(32, pair(3, 1))])) succeeds
  expect Fingerprint.decode(forged(saved, [(32, pair(4, 1))])) fails :damaged
}

test "a brick can't count more NaNs and infinities than it has voxels" {
  // The second brick is cut short, so it has 4 voxels where the first has 8.
  (at, voxels) = each((124, u32(8)), (200, u32(4)))
  possible: List<(u32, u32, u32)> = [(voxels, 0, 0), (0, 0, voxels), (1, voxels - 2, 1)]
  impossible: List<(u32, u32, u32)> = [
    (9, 0, 0),
    (0, 9, 0),
    (0, 0, 9),
    (1, voxels - 1, 1),
    (u32.max_value(), 1, 0),
  ]
  for (nans, positive, negative) in possible {
    fields = [(at, pair(nans, positive)), (at + 4, pair(positive, negative))]
    expect Fingerprint.decode(forged(version1, fields)).encode() == forged(version1, fields)
  }

  for (nans, positive, negative) in impossible {
    fields = [(at, pair(nans, positive)), (at + 4, pair(positive, negative))]
    expect Fingerprint.decode(forged(version1, fields)) fails :damaged
  }
}

test "a version's bytes are refused under the other's number" {
  expect Fingerprint.decode(forged(version1, [(4, pair(2, 3))])) fails :damaged
  expect Fingerprint.decode(forged(version2, [(4, pair(1, 3))])) fails :damaged
}

// Gives the first brick, which has 8 voxels and 2 infinities, this many NaNs and this range.
fn with_range(nans: u32, low: F64, high: F64) -> List<u8> {
  forged(version2, [(124, pair(nans, 1)), (136, low.bits()), (144, high.bits())])
}

test "an impossible range is refused, even with a valid checksum" {
  (nan, infinity) = (F64.nan(), F64.infinity())
  for bytes in [
    with_range(0, F64.min_value(), F64.max_value()),
    with_range(5, 0.0, 0.0),
    with_range(6, infinity, -infinity),
  ] {
    expect Fingerprint.decode(bytes).encode() == bytes
  }

  // These are backwards, aren't finite, or end in -0.
  for (low, high) in [
    (2.0, 1.0),
    (-1.0, -2.0),
    (5e-324, 0.0),
    (-infinity, 1.0),
    (1.0, infinity),
    (infinity, 1.0),
    (infinity, infinity),
    (nan, 1.0),
    (1.0, nan),
    (nan, nan),
    (-0.0, 1.0),
    (-1.0, -0.0),
  ] {
    for nans in 0..=6 {
      expect Fingerprint.decode(with_range(u32(nans), low, high)) fails :damaged
    }
  }

  // These disagree with the counts.
  expect Fingerprint.decode(with_range(5, infinity, -infinity)) fails :damaged
  expect Fingerprint.decode(with_range(6, 1.0, 2.0)) fails :damaged
  expect Fingerprint.decode(with_range(7, infinity, -infinity)) fails :damaged
  expect Fingerprint.decode(with_range(7, 1.0, 2.0)) fails :damaged
}

test "the default bricks haven't changed" {
  expect Plan.new(shape(512, 512, 512), 1.0).brick() == shape(16, 16, 16)
  expect Plan.new(shape(200, 200, 200), 1.0).brick() == shape(32, 16, 16)

  // Bricks hold an average of at least 3,800 voxels.
  expect Plan.new(shape(7600, 1, 1), 1.0).brick() == shape(4096, 1, 1)
  expect Plan.new(shape(7599, 1, 1), 1.0).brick() == shape(7599, 1, 1)
}

test "the sizes of some common volumes' fingerprints" {
  expect Plan.new(shape(512, 512, 512), 1e-4).encoded_size() == 3_014_720
  expect Plan.new(shape(4096, 4096, 1), 1e-4).encoded_size() == 376_896
  expect Plan.new(shape(1, 1, 1), 1e-4).encoded_size() == 156
}
