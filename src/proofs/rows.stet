// Lemmas that relate a row's lanes to its groups.
part of rows

pub proof fn rank_in_group(mask: Mask, group: Group, end: Int) {
  require 0 <= end <= width
  claim rank(mask, group * width + end)
    == rank(mask, group * width) + vectors.rank(mask[group], end)

  if end > 0 { rank_in_group(mask, group, end - 1) }
}

pub proof fn showing_by_lane(mask: Mask, row: Row, value: i32) {
  claim showing(mask, row, value)
    == range_list(0, lane_count).count(lane => selects(mask, lane) and get(row, lane) == value)

  showing_in_groups(mask, row, value, group_count)
}

spec fn showing_before(mask: Mask, row: Row, value: i32, end: Int) -> Int {
  require end <= lane_count

  range_list(0, end).count(lane => selects(mask, lane) and get(row, lane) == value)
}

proof fn showing_in_groups(mask: Mask, row: Row, value: i32, end: Int) {
  require 0 <= end <= group_count
  claim showing_before(mask, row, value, end * width)
    == range_list(0, end).sum(group => vectors.showing(mask[group], row[group], value))

  if end > 0 {
    showing_in_groups(mask, row, value, end - 1)
    showing_in_group(mask, row, value, end - 1, width)
  }
}

proof fn showing_in_group(mask: Mask, row: Row, value: i32, group: Group, end: Int) {
  require 0 <= end <= width
  claim showing_before(mask, row, value, group * width + end)
    == showing_before(mask, row, value, group * width) + range_list(0, end)
      .count(lane => vectors.has(mask[group], lane) and row[group][lane] == value)

  if end > 0 {
    showing_in_group(mask, row, value, group, end - 1)
    prove selects(mask, group * width + end - 1) == vectors.has(mask[group], end - 1)
  }
}

pub proof fn rank_rises(mask: Mask, lane: Int, end: Int) {
  require 0 <= lane < end
  claim rank(mask, lane) + Int(selects(mask, lane)) <= rank(mask, end)

  if lane < end - 1 { rank_rises(mask, lane, end - 1) }
}

pub proof fn rank_of_first(mask: Mask, wanted: Int, first: Mask, end: Int) {
  require 0 <= end <= lane_count, wanted >= 0
  require every lane in 0..lane_count {
    selects(first, lane) == (selects(mask, lane) and rank(mask, lane) < wanted)
  }

  claim rank(first, end) == min(wanted, rank(mask, end))

  if end > 0 { rank_of_first(mask, wanted, first, end - 1) }
}

pub proof fn rank_of_others(mask: Mask, others: Mask, end: Int) {
  require 0 <= end <= lane_count
  require every lane in 0..lane_count { selects(others, lane) != selects(mask, lane) }
  claim rank(others, end) == end - rank(mask, end)

  if end > 0 { rank_of_others(mask, others, end - 1) }
}

pub proof fn constant_masks(mask: Mask, lane: Int) {
  about selects(mask, lane)
  claim if mask == nobody { not selects(mask, lane) }
  claim if mask == everyone and 0 <= lane < lane_count { selects(mask, lane) }
}
