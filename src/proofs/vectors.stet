// Lemmas about counting a vector's picked lanes.
part of vectors

spec fn bits_before(picks: Picks, end: Int) -> u32 {
  require 0 <= end <= width

  u32(picks) & ((u32(1) <<% end) -% 1)
}

proof fn ones_before(picks: Picks, end: Int) {
  require 0 <= end <= width
  claim bits_before(picks, end).count_ones() == rank(picks, end)

  if end > 0 {
    ones_before(picks, end - 1)
    prove bits_before(picks, end).count_ones()
      == bits_before(picks, end - 1).count_ones() + Int(has(picks, end - 1)) by bits
  }
}

pub proof fn ones_are_lanes(picks: Picks) {
  claim picks.count_ones() == rank(picks, width)

  ones_before(picks, width)
}
