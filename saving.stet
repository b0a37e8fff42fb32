// Writes a fingerprint as bytes, and reads it back. Every number is little-endian.
//
//   4 bytes      "FGVS"
//   4 bytes      the version, which is 1
//   3 x 8 bytes  the volume's x, y and z
//   3 x 4 bytes  a brick's x, y and z
//   8 bytes      the tolerance, as an F64
//   8 bytes      the seed
//   for each brick, with x changing fastest and z slowest:
//     8 x 8 bytes  its sums
//     3 x 4 bytes  its counts of NaNs, positive infinities and negative infinities
//   4 bytes      the CRC-32 of all that comes before

part of forgiving

const magic = "FGVS"
const version = 1
const header_size = 60
const saved_brick_size = 8 * sum_count + 12
const checksum_size = 4

// The size in bytes of each fingerprint that's made with this plan.
pub fn Plan.encoded_size(self) -> Int {
  header_size + @summer.grid.brick_count * saved_brick_size + checksum_size
}

// The format above, for claims to use.
internal spec fn Fingerprint.is_saved_in(self, bytes: [u8]) -> Bool {
  end = header_size + @tallies.size * saved_brick_size
  bytes.size == end + checksum_size
    and bytes[..4] == magic.bytes
    and bytes.load_le32(4) == version
    and holds_plan(bytes[..header_size], @plan)
    and (every brick, mine in @tallies { holds_tally(saved_brick(bytes, brick), mine) })
    and bytes.size <= Size.max_items()
    and bytes.load_le32(end) == crc.crc32(0, bytes[..end])
}

spec fn holds_plan(header: [u8], plan: Plan) -> Bool {
  opaque
  (shape, brick) = (plan.shape(), plan.brick())
  header.size == header_size
    and header.load_le64(8) == shape.x
    and header.load_le64(16) == shape.y
    and header.load_le64(24) == shape.z
    and header.load_le32(32) == brick.x
    and header.load_le32(36) == brick.y
    and header.load_le32(40) == brick.z
    and header.load_le64(44) == plan.tolerance.bits()
    and header.load_le64(52) == plan.seed
}

spec fn saved_brick(bytes: [u8], brick: Int) -> [u8] {
  at = header_size + brick * saved_brick_size
  if 0 <= at <= bytes.size - saved_brick_size { bytes[at..at + saved_brick_size] } else { [] }
}

spec fn holds_tally(bytes: [u8], saved: Tally) -> Bool {
  opaque
  bytes.size == saved_brick_size
    and (every k in 0..sum_count { Int.wrap(bytes.load_le64(8 * k)) == saved.sums[k] })
    and bytes.load_le32(64) == saved.non_finite.nans
    and bytes.load_le32(68) == saved.non_finite.positive_infinities
    and bytes.load_le32(72) == saved.non_finite.negative_infinities
}

// Returns the same bytes on every machine.
pub fn Fingerprint.encode(self) -> List<u8> {
  claim result.size == @plan.encoded_size()
  claim @is_saved_in(result)

  var out = copy magic.bytes
  out.put_le32(version)
  (shape, brick) = (@plan.shape(), @plan.brick())
  out.put_le64(u64(shape.x))
  out.put_le64(u64(shape.y))
  out.put_le64(u64(shape.z))
  out.put_le32(u32(brick.x))
  out.put_le32(u32(brick.y))
  out.put_le32(u32(brick.z))
  out.put_le64(@plan.tolerance.bits())
  out.put_le64(@plan.seed)

  spec header = out
  prove holds_plan(header, @plan)
  prove header[..4] == magic.bytes and header.load_le32(4) == version
  for done, saved in @tallies {
    invariant out.size == header_size + done * saved_brick_size, out[..header_size] == header
    invariant every i in 0..done { holds_tally(saved_brick(out, i), @tallies[i]) }

    spec before = out
    put_tally(edit out, saved)
    prove every i in 0..done { saved_brick(out, i) == saved_brick(before, i) }
  }

  spec body = out
  out.put_le32(crc.crc32(0, out))
  prove out[..body.size] == body and out[..header_size] == header
  prove every i in 0..@tallies.size { saved_brick(out, i) == saved_brick(body, i) }
  out
}

fn put_tally(edit out: List<u8>, saved: Tally) {
  claim out.size == old out.size + saved_brick_size
  claim out[..old out.size] == old out, holds_tally(out[old out.size..], saved)

  for done, sum in saved.sums {
    invariant out.size == old out.size + 8 * done, out[..old out.size] == old out
    invariant every k in 0..done {
      Int.wrap(out.load_le64(old out.size + 8 * k)) == saved.sums[k]
    }

    out.put_le64(u64.wrap(sum))
  }

  out.put_le32(u32(saved.non_finite.nans))
  out.put_le32(u32(saved.non_finite.positive_infinities))
  out.put_le32(u32(saved.non_finite.negative_infinities))
}

pub type BadBytes = not_a_fingerprint | unknown_version(u32) | damaged

BadBytes is Shown {
  fn text(self) -> Text {
    match self {
      :not_a_fingerprint => "these bytes aren't a fingerprint"
      :unknown_version(found) => "the fingerprint has version {found}, and only {version} is known"
      :damaged => "the fingerprint is damaged or incomplete"
    }
  }
}

// Reads what `encode` wrote.
pub fn Fingerprint.decode(bytes: [u8]) -> Fingerprint fails BadBytes {
  // The exception rests on a fact about floats, which is only tested.
  claim never panics except [FixedPoint.for_tolerance]

  claim if succeeds { result.is_saved_in(bytes) }
  claim every saved: Fingerprint {
    if saved.is_saved_in(bytes) { succeeds }
  }

  if not bytes.starts_with(magic) { fail :not_a_fingerprint }
  found_version = bytes.le32(4) else fail :damaged
  if found_version != version { fail :unknown_version(found_version) }
  if bytes.size < header_size + checksum_size { fail :damaged }

  end = bytes.size - checksum_size
  if crc.crc32(0, bytes[..end]) != bytes.load_le32(end) { fail :damaged }

  // The size is checked before any memory is allocated for the bricks that the header announces.
  plan = read_plan(bytes[..header_size]) else fail :damaged
  if bytes.size != plan.encoded_size() { fail :damaged }

  tallies = List.filled_by(plan.summer.grid.brick_count, brick => {
    at = header_size + brick * saved_brick_size
    read_tally(bytes[at..at + saved_brick_size])
  })

  for brick, saved in tallies {
    if saved.non_finite.total() > plan.summer.grid.voxels_in(brick) { fail :damaged }
  }

  Fingerprint { plan, tallies }
}

fn read_plan(header: [u8]) -> Plan? {
  require header.size == header_size

  claim if result is some(plan) { holds_plan(header, plan) }
  claim every saved: Plan {
    if holds_plan(header, saved) { result is some(plan) and identical(plan, saved) }
  }

  shape = Shape {
    x: try Int.of(header.load_le64(8)),
    y: try Int.of(header.load_le64(16)),
    z: try Int.of(header.load_le64(24)),
  }

  brick = Shape { x: header.load_le32(32), y: header.load_le32(36), z: header.load_le32(40) }
  tolerance = F64.from_bits(header.load_le64(44))
  unseeded = Plan.new(shape, tolerance, brick: brick) catch _ { return none }

  // `Plan.new` would replace a seed of 0, but sums that were saved with it need its signs.
  plan = unseeded.with_seed(header.load_le64(52))

  // `Plan.new` cuts down a brick that's too long, but a saved one has been cut down already.
  if plan.brick() != brick { return none }

  prove every saved: Plan {
    if holds_plan(header, saved) { identical(plan, saved) }
  } by {
    a_header_has_one_plan(header, plan, saved)
  }

  plan
}

fn read_tally(bytes: [u8]) -> Tally {
  require bytes.size == saved_brick_size

  claim holds_tally(bytes, result)
  claim every saved: Tally {
    if holds_tally(bytes, saved) { result == saved }
  }

  var sums = [0; sum_count]
  for k in 0..sum_count { sums[k] = Int.wrap(bytes.load_le64(8 * k)) }
  non_finite = NonFinite {
    nans: bytes.load_le32(8 * sum_count),
    positive_infinities: bytes.load_le32(8 * sum_count + 4),
    negative_infinities: bytes.load_le32(8 * sum_count + 8),
  }

  Tally { sums, non_finite }
}
