// Checks that runs of voxels, given in any order, cover a volume exactly once.
//
// It counts the runs that start at each index, less those that end there, and forgets an index when
// those cancel. So its memory grows with the number of gaps, and not with the volume.

pub type Coverage { balances: Map<Size, Int> }

pub fn Coverage.new() -> Coverage { Coverage { balances: Map() } }

pub fn Coverage.add(edit self, start: Size, end: Size) {
  @adjust(start, 1)
  @adjust(end, -1)
}

pub fn Coverage.merge(edit self, other: Coverage) {
  for index, balance in other.balances { @adjust(index, balance) }
}

fn Coverage.adjust(edit self, index: Size, change: Int) {
  balance = (@balances.get(index) else 0) + change
  if balance == 0 { _ = @balances.swap_remove(index) } else { @balances[index] = balance }
}

pub type Flaw = missing(Size) | repeated(Size)

// Returns the first voxel that wasn't given exactly once.
pub fn Coverage.first_flaw(self, voxel_count: Size) -> Flaw? {
  // Taking away one run over the whole volume should leave nothing.
  var rest = copy self
  rest.adjust(0, -1)
  rest.adjust(voxel_count, 1)

  index = try rest.balances.keys().min()
  balance = rest.balances.get(index) else panic("the index is one of the keys")
  if balance < 0 { :missing(index) } else { :repeated(index) }
}
