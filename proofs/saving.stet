// Lemmas that a fingerprint and its saved bytes decide each other.

part of forgiving

proof fn a_header_has_one_plan(header: [u8], a: Plan, b: Plan) {
  require holds_plan(header, a), holds_plan(header, b)

  claim identical(a, b)

  grid.shape_and_brick_decide_a_grid(a.summer.grid, b.summer.grid)
}

proof fn a_plan_has_one_header(plan: Plan, a: [u8], b: [u8]) {
  require holds_plan(a, plan), holds_plan(b, plan), a[..8] == b[..8]

  claim a == b
}

proof fn saved_bricks_match(a: [u8], first: Tally, b: [u8], second: Tally, has_ranges: Bool) {
  require holds_tally(a, first, has_ranges), holds_tally(b, second, has_ranges)

  claim (a == b) == (first == second)

  if first == second {
    prove every i in 0..8 * sum_count { a[i] == b[i] } by { loads_same(a, i / 8 * 8, b, i / 8 * 8) }
  } else if a == b {}
}

internal proof fn bytes_hold_one_fingerprint(bytes: [u8], a: Fingerprint, b: Fingerprint) {
  require a.is_saved_in(bytes), b.is_saved_in(bytes)

  claim identical(a, b)

  a_header_has_one_plan(bytes[..header_size], a.plan, b.plan)
  prove every brick in 0..a.tallies.size { a.tallies[brick] == b.tallies[brick] }
}

internal proof fn a_fingerprint_has_one_encoding(saved: Fingerprint, a: [u8], b: [u8]) {
  require saved.is_saved_in(a), saved.is_saved_in(b)

  claim a == b

  end = a.size - checksum_size
  a_plan_has_one_header(saved.plan, a[..header_size], b[..header_size])
  prove every i in header_size..end { a[i] == b[i] } by {
    brick = (i - header_size) / saved_brick_size(saved.has_ranges)
    saved_bricks_match(
      saved_brick(a, brick, saved.has_ranges),
      saved.tallies[brick],
      saved_brick(b, brick, saved.has_ranges),
      saved.tallies[brick],
      saved.has_ranges,
    )
  }
}
