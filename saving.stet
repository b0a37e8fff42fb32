// Writes a fingerprint as bytes, and reads it back. Every number is little-endian.
//
//   4 bytes      "FGVS"
//   4 bytes      the version, which is 2
//   3 x 8 bytes  the volume's x, y and z
//   3 x 4 bytes  a brick's x, y and z
//   8 bytes      the tolerance, as an F64
//   8 bytes      the seed
//   for each brick, with x changing fastest and z slowest:
//     8 x 8 bytes  its sums
//     3 x 4 bytes  its counts of NaNs, positive infinities and negative infinities
//     2 x 8 bytes  its lowest and highest finite values, as F64s, with -0 written as 0, or
//                  infinity and then -infinity if it has none
//   4 bytes      the CRC-32 of all that comes before
//
// Version 1 is the same, but without the lowest and highest values.

part of forgiving

const magic = "FGVS"
const header_size = 60
const sums_and_counts_size = 8 * sum_count + 12
const range_size = 16
const checksum_size = 4

fn version(has_ranges: Bool) -> u32 {
  if has_ranges { 2 } else { 1 }
}

fn saved_brick_size(has_ranges: Bool) -> Size {
  if has_ranges { sums_and_counts_size + range_size } else { sums_and_counts_size }
}

// The size in bytes of each fingerprint that's made with this plan.
pub fn Plan.encoded_size(self) -> Int { @saved_size(has_ranges: true) }

fn Plan.saved_size(self, has_ranges: Bool) -> Int {
  header_size + @summer.grid.brick_count * saved_brick_size(has_ranges) + checksum_size
}

// The format above, for claims to use.
internal spec fn Fingerprint.is_saved_in(self, bytes: [u8]) -> Bool {
  end = header_size + @tallies.size * saved_brick_size(@has_ranges)
  bytes.size == end + checksum_size
    and bytes[..4] == magic.bytes
    and bytes.load_le32(4) == version(@has_ranges)
    and holds_plan(bytes[..header_size], @plan)
    and (every brick, mine in @tallies {
      holds_tally(saved_brick(bytes, brick, @has_ranges), mine, @has_ranges)
    })
    and bytes.size <= Size.max_items()
    and bytes.load_le32(end) == crc.crc32(0, bytes[..end])
}

spec fn holds_plan(header: [u8], plan: Plan) -> Bool {
  opaque
  (shape, brick) = (plan.shape(), plan.brick())
  header.size == header_size
    and header.load_le64(8) == shape.x
    and header.load_le64(16) == shape.y
    and header.load_le64(24) == shape.z
    and header.load_le32(32) == brick.x
    and header.load_le32(36) == brick.y
    and header.load_le32(40) == brick.z
    and header.load_le64(44) == plan.tolerance.bits()
    and header.load_le64(52) == plan.seed
}

spec fn saved_brick(bytes: [u8], brick: Int, has_ranges: Bool) -> [u8] {
  size = saved_brick_size(has_ranges)
  at = header_size + brick * size
  if 0 <= at <= bytes.size - size { bytes[at..at + size] } else { [] }
}

spec fn holds_tally(bytes: [u8], saved: Tally, has_ranges: Bool) -> Bool {
  opaque
  bytes.size == saved_brick_size(has_ranges)
    and (every k in 0..sum_count { Int.wrap(bytes.load_le64(8 * k)) == saved.sums[k] })
    and bytes.load_le32(64) == saved.non_finite.nans
    and bytes.load_le32(68) == saved.non_finite.positive_infinities
    and bytes.load_le32(72) == saved.non_finite.negative_infinities
    and if has_ranges {
      bytes.load_le64(76) == bits_at(saved.range.low)
        and bytes.load_le64(84) == bits_at(saved.range.high)
    } else {
      saved.range.is_empty()
    }
}

// Returns the same bytes on every machine. A fingerprint without ranges stays in version 1.
pub fn Fingerprint.encode(self) -> List<u8> {
  claim result.size == @plan.saved_size(@has_ranges)
  claim @is_saved_in(result)

  var out = copy magic.bytes
  out.put_le32(version(@has_ranges))
  (shape, brick) = (@plan.shape(), @plan.brick())
  out.put_le64(u64(shape.x))
  out.put_le64(u64(shape.y))
  out.put_le64(u64(shape.z))
  out.put_le32(u32(brick.x))
  out.put_le32(u32(brick.y))
  out.put_le32(u32(brick.z))
  out.put_le64(@plan.tolerance.bits())
  out.put_le64(@plan.seed)

  spec header = out
  prove holds_plan(header, @plan)
  prove header[..4] == magic.bytes and header.load_le32(4) == version(@has_ranges)
  for done, saved in @tallies {
    invariant out.size == header_size + done * saved_brick_size(@has_ranges),
      out[..header_size] == header
    invariant every i in 0..done {
      holds_tally(saved_brick(out, i, @has_ranges), @tallies[i], @has_ranges)
    }

    spec before = out
    put_tally(edit out, saved, @has_ranges)
    prove every i in 0..done {
      saved_brick(out, i, @has_ranges) == saved_brick(before, i, @has_ranges)
    }
  }

  spec body = out
  out.put_le32(crc.crc32(0, out))
  prove out[..body.size] == body and out[..header_size] == header
  prove every i in 0..@tallies.size {
    saved_brick(out, i, @has_ranges) == saved_brick(body, i, @has_ranges)
  }

  out
}

fn put_tally(edit out: List<u8>, saved: Tally, has_ranges: Bool) {
  proved require has_ranges or saved.range.is_empty()

  claim out.size == old out.size + saved_brick_size(has_ranges)
  claim out[..old out.size] == old out, holds_tally(out[old out.size..], saved, has_ranges)

  for done, sum in saved.sums {
    invariant out.size == old out.size + 8 * done, out[..old out.size] == old out
    invariant every k in 0..done {
      Int.wrap(out.load_le64(old out.size + 8 * k)) == saved.sums[k]
    }

    out.put_le64(u64.wrap(sum))
  }

  out.put_le32(u32(saved.non_finite.nans))
  out.put_le32(u32(saved.non_finite.positive_infinities))
  out.put_le32(u32(saved.non_finite.negative_infinities))
  if has_ranges {
    out.put_le64(bits_at(saved.range.low))
    out.put_le64(bits_at(saved.range.high))
  }
}

pub type BadBytes = not_a_fingerprint | unknown_version(u32) | damaged

BadBytes is Shown {
  fn text(self) -> Text {
    match self {
      :not_a_fingerprint => "these bytes aren't a fingerprint"
      :unknown_version(found) => "the fingerprint has version {found}, and only 1 and 2 are known"
      :damaged => "the fingerprint is damaged or incomplete"
    }
  }
}

// Reads what `encode` wrote.
pub fn Fingerprint.decode(bytes: [u8]) -> Fingerprint fails BadBytes {
  claim never panics
  claim if succeeds { result.is_saved_in(bytes) }
  claim every saved: Fingerprint {
    if saved.is_saved_in(bytes) { succeeds }
  }

  if not bytes.starts_with(magic) { fail :not_a_fingerprint }
  found_version = bytes.le32(4) else fail :damaged
  has_ranges = found_version == version(has_ranges: true)
  if found_version != version(has_ranges) { fail :unknown_version(found_version) }
  if bytes.size < header_size + checksum_size { fail :damaged }

  end = bytes.size - checksum_size
  if crc.crc32(0, bytes[..end]) != bytes.load_le32(end) { fail :damaged }

  // The size is checked before any memory is allocated for the bricks that the header announces.
  plan = read_plan(bytes[..header_size]) else fail :damaged
  if bytes.size != plan.saved_size(has_ranges) { fail :damaged }

  size = saved_brick_size(has_ranges)
  var tallies = List<Tally>()
  tallies.reserve(plan.summer.grid.brick_count)
  for brick in 0..plan.summer.grid.brick_count {
    invariant tallies.size == brick

    at = header_size + brick * size
    prove bytes[at..at + size] == saved_brick(bytes, brick, has_ranges)
    prove every whole: Fingerprint {
      if whole.is_saved_in(bytes) {
        identical(whole.plan, plan)
          and whole.has_ranges == has_ranges
          and holds_tally(bytes[at..at + size], whole.tallies[brick], has_ranges)
      }
    }

    saved = read_tally(bytes[at..at + size], has_ranges) else fail :damaged
    finite_count = plan.summer.grid.voxels_in(brick) - saved.non_finite.total()
    if finite_count < 0 { fail :damaged }
    if has_ranges and saved.range.is_empty() != (finite_count == 0) { fail :damaged }
    tallies.push(saved)
  }

  Fingerprint { plan, has_ranges, tallies }
}

fn read_plan(header: [u8]) -> Plan? {
  require header.size == header_size

  claim if result is some(plan) { holds_plan(header, plan) }
  claim every saved: Plan {
    if holds_plan(header, saved) { result is some(plan) and identical(plan, saved) }
  }

  shape = Shape {
    x: try Int.of(header.load_le64(8)),
    y: try Int.of(header.load_le64(16)),
    z: try Int.of(header.load_le64(24)),
  }

  brick = Shape { x: header.load_le32(32), y: header.load_le32(36), z: header.load_le32(40) }
  tolerance = F64.from_bits(header.load_le64(44))
  unseeded = Plan.new(shape, tolerance, brick: brick) catch _ { return none }

  // `Plan.new` would replace a seed of 0, but sums that were saved with it need its signs.
  plan = unseeded.with_seed(header.load_le64(52))

  // `Plan.new` cuts down a brick that's too long, but a saved one has been cut down already.
  if plan.brick() != brick { return none }

  prove every saved: Plan {
    if holds_plan(header, saved) { identical(plan, saved) }
  } by {
    a_header_has_one_plan(header, plan, saved)
  }

  plan
}

fn read_tally(bytes: [u8], has_ranges: Bool) -> Tally? {
  require bytes.size == saved_brick_size(has_ranges)

  claim if result is some(found) { holds_tally(bytes, found, has_ranges) }
  claim every saved: Tally {
    if holds_tally(bytes, saved, has_ranges) { result == saved }
  }

  var sums = [0; sum_count]
  for k in 0..sum_count { sums[k] = Int.wrap(bytes.load_le64(8 * k)) }
  non_finite = NonFinite {
    nans: bytes.load_le32(8 * sum_count),
    positive_infinities: bytes.load_le32(8 * sum_count + 4),
    negative_infinities: bytes.load_le32(8 * sum_count + 8),
  }

  if not has_ranges { return Tally { sums, non_finite } }

  (low, high) = (bytes.load_le64(sums_and_counts_size), bytes.load_le64(sums_and_counts_size + 8))
  Tally { sums, non_finite, range: try RankRange.from_bits(low, high) }
}
