const size = 4

fn runs() -> List<(Size, Size)> {
  var all = List<(Size, Size)>()
  for start in 0..=size {
    for end in start..=size { all.push((start, end)) }
  }

  all
}

fn plain_first_flaw(given: [(Size, Size)]) -> Flaw? {
  for voxel in 0..size {
    times = given.count(((start, end)) => start <= voxel < end)
    if times == 0 { return :missing(voxel) }
    if times > 1 { return :repeated(voxel) }
  }

  none
}

test "any three runs agree with counting each voxel, across a merge too" {
  for a in runs() {
    for b in runs() {
      for c in runs() {
        var coverage = Coverage.new(), other = Coverage.new()
        coverage.add(a.0, a.1)
        other.add(b.0, b.1)
        other.add(c.0, c.1)
        coverage.merge(other)
        expect coverage.first_flaw(size) == plain_first_flaw([a, b, c])
      }
    }
  }
}

test "runs that join up take no more memory than one" {
  var coverage = Coverage.new()
  for start in 0..1000 { coverage.add(start, start + 1) }
  expect coverage.balances.size == 2
}
