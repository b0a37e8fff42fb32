// Checks that runs of voxels, given in any order, cover a volume exactly once.
//
// It counts the runs that start at each index, less those that end there, and forgets an index when
// those cancel. So its memory grows with the number of gaps, and not with the volume.

pub type Coverage { balances: Map<Size, Int> }
  claim every _, balance in @balances { balance != 0 }

// How many times this voxel has been given.
pub spec fn Coverage.times(self, voxel: Int) -> Int { balance_up_to(@balances.entry_list(), voxel) }

spec fn balance_up_to(entries: [MapEntry<Size, Int>], voxel: Int) -> Int {
  entries.sum(entry => if entry.key <= voxel { entry.value } else { 0 })
}

// The voxel was given once if it's in the volume, and otherwise never.
pub spec fn Coverage.is_right_at(self, voxel: Int, voxel_count: Int) -> Bool {
  @times(voxel) == Int(0 <= voxel < voxel_count)
}

pub fn Coverage.new() -> Coverage {
  claim every voxel: Size { result.times(voxel) == 0 }

  Coverage { balances: Map() }
}

pub fn Coverage.add(edit self, start: Size, end: Size) {
  require start <= end

  claim every voxel: Size {
    @times(voxel) == (old self).times(voxel) + Int(start <= voxel < end)
  }

  @adjust(start, 1)
  @adjust(end, -1)
}

pub fn Coverage.merge(edit self, other: Coverage) {
  claim every voxel: Size {
    @times(voxel) == (old self).times(voxel) + other.times(voxel)
  }

  for index, balance in other.balances { @adjust(index, balance) }
}

fn Coverage.adjust(edit self, index: Size, change: Int) {
  claim every voxel: Size {
    @times(voxel) == (old self).times(voxel) + if index <= voxel { change } else { 0 }
  }

  balance = (@balances.get(index) else 0) + change
  if balance == 0 { _ = @balances.swap_remove(index) } else { @balances[index] = balance }
}

pub type Flaw = missing(Size) | repeated(Size)

// Returns the first voxel that wasn't given exactly once.
pub fn Coverage.first_flaw(self, voxel_count: Size) -> Flaw? {
  claim match result {
    none => every voxel: Size { @is_right_at(voxel, voxel_count) }
    some(:missing(voxel)) => @times(voxel) < Int(voxel < voxel_count)
    some(:repeated(voxel)) => @times(voxel) > Int(voxel < voxel_count)
  }

  claim if result is some(:missing(first) | :repeated(first)) {
    every voxel in 0..first { @is_right_at(voxel, voxel_count) }
  }

  // Taking away one run over the whole volume should leave nothing.
  var rest = copy self
  rest.adjust(0, -1)
  rest.adjust(voxel_count, 1)

  index = try rest.balances.keys().min()
  balance = rest.balances.get(index) else panic("the index is one of the keys")
  proof lowest_key_comes_first(rest.balances, index)
  if balance < 0 { :missing(index) } else { :repeated(index) }
}

proof fn lowest_key_comes_first(balances: Map<Size, Int>, lowest: Size) {
  require balances.has(lowest), every index, _ in balances { index >= lowest }

  claim balance_up_to(balances.entry_list(), lowest) == balances[lowest]
  claim every voxel in 0..lowest { balance_up_to(balances.entry_list(), voxel) == 0 }
}
