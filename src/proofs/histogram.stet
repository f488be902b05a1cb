// Why visiting a mask's bits, from the lowest, reaches each selected lane once.
part of histogram

spec fn in_lanes(picks: Picks, results: Vector, ending: Ending) -> Int {
  if ending is :finished(value) { vectors.showing(picks, results, value) } else { 0 }
}

spec fn in_group(groups: u32, group: Group, mask: Mask, results: Row, ending: Ending) -> Int {
  if has_bit32(groups, group) { in_lanes(mask[group], results[group], ending) } else { 0 }
}

spec fn in_groups(groups: u32, mask: Mask, results: Row, ending: Ending) -> Int {
  range_list(0, group_count).sum(group => in_group(groups, group, mask, results, ending))
}

proof fn no_lanes(results: Vector) {
  claim every ending: Ending { in_lanes(0, results, ending) == 0 }
}

proof fn first_lane(picks: Picks, first: Lane16, results: Vector) {
  require picks != 0, first == picks.trailing_zeros()

  spec rest = picks & (picks -% 1)
  claim every ending: Ending {
    in_lanes(picks, results, ending)
      == in_lanes(rest, results, ending) + Int(ending == :finished(results[first]))
  }

  // Clearing the lowest bit takes away the first lane, and no other.
  prove every lane in 0..16 {
    vectors.has(rest, lane) == (vectors.has(picks, lane) and lane != first)
  } by bits

  prove every value: i32 {
    vectors.showing(picks, results, value)
      == vectors.showing(rest, results, value) + Int(value == results[first])
  } by {
    count_differs_at(
      range_list(0, width),
      first,
      lane => vectors.has(picks, lane) and results[lane] == value,
      lane => vectors.has(rest, lane) and results[lane] == value,
    )
  }
}

proof fn all_groups(groups: u32, mask: Mask, results: Row) {
  require every group in 0..group_count { has_bit32(groups, group) == (mask[group] != 0) }
  claim every ending: Ending {
    in_groups(groups, mask, results, ending) == finishing(mask, results, ending)
  }

  claim every ending: Ending { in_groups(0, mask, results, ending) == 0 }
}

proof fn first_group(groups: u32, first: Group, mask: Mask, results: Row) {
  require groups != 0, first == groups.trailing_zeros()

  spec rest = groups & (groups -% 1)
  claim every ending: Ending {
    in_groups(groups, mask, results, ending)
      == in_groups(rest, mask, results, ending) + in_lanes(mask[first], results[first], ending)
  } by {
    sum_differs_at(
      range_list(0, group_count),
      first,
      group => in_group(groups, group, mask, results, ending),
      group => in_group(rest, group, mask, results, ending),
    )
  }
}
