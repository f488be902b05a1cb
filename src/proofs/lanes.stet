// Why each new trial gets a lane to itself, and leaves it with one ending.
part of lanes

// The lanes' trials, once the fresh lanes have been given those from `first` on.
spec fn numbered(numbers: [Int?], running: Mask, fresh: Mask, first: Int) -> List<Int?> {
  opaque

  require numbers.size == lane_count
  claim result.size == lane_count
  claim every lane in 0..lane_count {
    result[lane] == number_in(numbers, running, fresh, first, lane)
  }

  range_list(0, lane_count).map(lane => number_in(numbers, running, fresh, first, lane))
}

spec fn number_in(numbers: [Int?], running: Mask, fresh: Mask, first: Int, lane: Lane) -> Int? {
  require numbers.size == lane_count

  if selects(fresh, lane) { return first + rows.rank(fresh, lane) }
  if selects(running, lane) { numbers[lane] } else { none }
}

proof fn each_gets_a_lane(numbers: [Int?], running: Mask, fresh: Mask, first: Int, end: Int) {
  require numbers.size == lane_count, 0 <= end <= lane_count
  require every lane in 0..lane_count { not (selects(fresh, lane) and selects(running, lane)) }
  claim every trial: Int {
    range_list(0, end).count(lane => numbered(numbers, running, fresh, first)[lane] == trial)
      == range_list(0, end).count(lane => numbers[lane] == trial and selects(running, lane))
        + Int(first <= trial < first + rows.rank(fresh, end))
  }

  if end > 0 { each_gets_a_lane(numbers, running, fresh, first, end - 1) }
}

proof fn one_ending(lanes: Lanes, results: Row, lane: Lane) {
  claim (lanes.ending_in(lane, results) is not none)
    == (lanes.numbers[lane] is not none and not selects(lanes.running, lane))
  claim every stop: Stop {
    (lanes.ending_in(lane, results) == :stopped(stop)) == selects(lanes.stopped[Int(stop)], lane)
  }

  claim every value: i32 {
    (lanes.ending_in(lane, results) == :finished(value))
      == (selects(lanes.finished, lane) and rows.get(results, lane) == value)
  }
}

proof fn ended_before(lanes: Lanes, results: Row, end: Int) {
  require 0 <= end <= lane_count
  claim every trial: Int {
    range_list(0, end).count(lane => lanes.numbers[lane] == trial)
      == times_ended(lanes.ended(results, end), trial) + range_list(0, end)
        .count(lane => lanes.numbers[lane] == trial and selects(lanes.running, lane))
  }

  claim every stop: Stop {
    with_ending(lanes.ended(results, end), :stopped(stop))
      == rows.rank(lanes.stopped[Int(stop)], end)
  }

  claim every value: i32 {
    with_ending(lanes.ended(results, end), :finished(value)) == range_list(0, end)
      .count(lane => selects(lanes.finished, lane) and rows.get(results, lane) == value)
  }

  if end > 0 {
    ended_before(lanes, results, end - 1)
    one_ending(lanes, results, end - 1)
  }
}

// The list has each trial that's no longer running, and the endings that the masks have.
pub proof fn ended_is_complete(lanes: Lanes, results: Row) {
  claim every trial: Int {
    times_ended(lanes.ended(results, lane_count), trial) + lanes.still_rolling(trial)
      == lanes.holding(trial)
  }

  claim every ending: Ending {
    with_ending(lanes.ended(results, lane_count), ending) == lanes.count_of(ending, results)
  }

  ended_before(lanes, results, lane_count)
  prove every value: i32 {
    with_ending(lanes.ended(results, lane_count), :finished(value))
      == rows.showing(lanes.finished, results, value)
  } by {
    rows.showing_by_lane(lanes.finished, results, value)
  }
}

// If no trial is running, the new ones take the first lanes in order.
proof fn all_are_free(running: Mask, free: Mask, fresh: Mask, count: Size) {
  require every lane in 0..lane_count { selects(free, lane) != selects(running, lane) }
  require every lane in 0..lane_count {
    selects(fresh, lane) == (selects(free, lane) and rows.rank(free, lane) < count)
  }

  claim if every lane in 0..lane_count { not selects(running, lane) } {
    every lane in 0..lane_count {
      if selects(fresh, lane) { lane < count and rows.rank(fresh, lane) == lane }
    }
  } by {
    prove every lane in 0..lane_count {
      rows.rank(free, lane) == lane and rows.rank(fresh, lane) == min(lane, count)
    }
  }
}

// A group takes the streams that follow the earlier groups', and there are enough of them.
proof fn group_is_dealt(fresh: Mask, group: rows.Group) {
  spec dealt = rows.rank(fresh, group * width)
  claim rows.rank(fresh, (group + 1) * width) == dealt + fresh[group].count_ones()
  claim every lane in 0..width {
    0 <= vectors.rank(fresh[group], lane) < width
      and dealt + vectors.rank(fresh[group], lane) + Int(vectors.has(fresh[group], lane))
        <= rows.rank(fresh, lane_count)
  } by {
    rows.rank_rises(fresh, group * width + lane, lane_count)
  }

  vectors.ones_are_lanes(fresh[group])
  rows.rank_in_group(fresh, group, width)
}
