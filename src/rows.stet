// Rows of numbers, one for each lane of a batch, and masks that select some of the lanes. A *group*
// is the lanes of one vector, and work is skipped in a group whose lanes are all waiting.
part proofs/rows

import masks
import cpu/simd512
import ./procedure { Comparison }
import ./vectors { Picks, Vector, width }

// A batch is wide enough to share the cost of reading a step, and its rows still fit the nearest
// cache.
pub const group_count = 32
pub const lane_count = group_count * width

pub type Group = Int where 0 <= it < group_count
pub type Lane = Int where 0 <= it < lane_count
pub type Row = [Vector; group_count]
pub type Mask = [Picks; group_count]

pub const zeros: Row = [vectors.zero; group_count]
pub const everyone: Mask = [vectors.everyone; group_count]
pub const nobody: Mask = [0; group_count]

// A number for each lane, which is usually the same in all of them.
pub type Numbers = same(i32) | varied(Frozen<Row>)

pub inline fn Numbers.at(self, group: Group) -> Vector {
  match self {
    :same(value) => vectors.all(value)
    :varied(row) => row[group]
  }
}

pub inline fn mask_of(picks_in: fn(Group) -> Picks) -> Mask {
  var mask = nobody
  for group in 0..group_count { mask[group] = picks_in(group) }
  mask
}

pub spec fn selects(mask: Mask, lane: Int) -> Bool {
  opaque
  0 <= lane < lane_count and vectors.has(mask[lane / width], lane % width)
}

// How many of the lanes before `end` are selected.
pub spec fn rank(mask: Mask, end: Int) -> Int {
  range_list(0, end).count(lane => selects(mask, lane))
}

// How many of the selected lanes hold a value.
pub spec fn showing(mask: Mask, row: Row, value: i32) -> Int {
  range_list(0, group_count).sum(group => vectors.showing(mask[group], row[group], value))
}

pub inline fn both(a: Mask, b: Mask) -> Mask {
  claim every lane in 0..lane_count {
    selects(result, lane) == (selects(a, lane) and selects(b, lane))
  }

  mask_of(group => a[group] & b[group])
}

pub inline fn either(a: Mask, b: Mask) -> Mask {
  claim every lane in 0..lane_count {
    selects(result, lane) == (selects(a, lane) or selects(b, lane))
  }

  mask_of(group => a[group] | b[group])
}

pub inline fn without(a: Mask, b: Mask) -> Mask {
  claim every lane in 0..lane_count {
    selects(result, lane) == (selects(a, lane) and not selects(b, lane))
  }

  mask_of(group => a[group] & ~b[group])
}

pub inline fn has(mask: Mask, lane: Lane) -> Bool { vectors.has(mask[lane / width], lane % width) }

pub inline fn get(row: Row, lane: Lane) -> i32 { row[lane / width][lane % width] }

// Returns a bit for each group that has a selected lane.
pub inline fn groups(mask: Mask) -> u32 {
  claim every group in 0..group_count { has_bit32(result, group) == (mask[group] != 0) }

  simd512.enable()  // in each `simd` function that goes through groups
  masks.bitmask_x32(group => mask[group] != 0)
}

pub inline fn has_any(mask: Mask) -> Bool {
  claim result or every lane in 0..lane_count { not selects(mask, lane) }

  groups(mask) != 0
}

pub inline fn count(mask: Mask) -> Int {
  claim result == rank(mask, lane_count)

  var total = u16(0)
  for group in 0..group_count {
    proof {
      vectors.ones_are_lanes(mask[group])
      rank_in_group(mask, group, width)
    }

    total += u16(mask[group].count_ones())
  }

  total
}

// Returns the first `wanted` lanes that a mask selects.
pub inline fn first_lanes(mask: Mask, wanted: Size) -> Mask {
  claim every lane in 0..lane_count {
    selects(result, lane) == (selects(mask, lane) and rank(mask, lane) < wanted)
  }

  if count(mask) <= wanted { return mask }

  var first = nobody, earlier = 0
  for group in 0..group_count {
    invariant earlier == rank(mask, group * width)
    invariant every done in 0..group {
      every lane in 0..width {
        vectors.has(first[done], lane)
          == (vectors.has(mask[done], lane)
            and rank(mask, done * width) + vectors.rank(mask[done], lane) < wanted)
      }
    }

    picks = mask[group]
    first[group] =
      vectors.compare(:below, picks, vectors.ranks(picks), vectors.all(i32(wanted - earlier)))
    proof {
      vectors.ones_are_lanes(picks)
      rank_in_group(mask, group, width)
    }

    earlier += picks.count_ones()
  }

  prove every lane in 0..lane_count {
    selects(first, lane) == (selects(mask, lane) and rank(mask, lane) < wanted)
  } by {
    rank_in_group(mask, lane / width, lane % width)
  }

  first
}

// Visits the groups that have a selected lane.
pub inline fn each_group(mask: Mask, visit: fn(Group, Picks)) {
  var left = groups(mask)
  while left != 0 {
    group: Group = left.trailing_zeros()
    left &= left - 1
    visit(group, mask[group])
  }
}

// Visits at least the groups that have a selected lane. It goes four at a time, which is quicker
// for work of only a few instructions.
pub inline fn sweep(mask: Mask, visit: fn(Group, Picks)) {
  var left = groups(mask)
  left |= left >> 1
  left = (left | (left >> 2)) & 0x1111_1111
  while left != 0 {
    first = left.trailing_zeros() & (group_count - 4)
    left &= left - 1
    for next in 0..4 { visit(first + next, mask[first + next]) }
  }
}

pub inline fn each_lane(mask: Mask, visit: fn(Lane)) {
  each_group(mask, (group, picks) => {
    var left = picks
    while left != 0 {
      visit(group * width + left.trailing_zeros())
      left &= left - 1
    }
  })
}

// Makes a mask from what `narrow` picks in each group that has a selected lane.
pub inline fn select(mask: Mask, narrow: fn(Group, Picks) -> Picks) -> Mask {
  var selected = nobody
  each_group(mask, (group, picks) => { selected[group] = narrow(group, picks) })
  selected
}

// The same, by a sweep.
pub inline fn sweep_select(mask: Mask, narrow: fn(Group, Picks) -> Picks) -> Mask {
  var selected = nobody
  sweep(mask, (group, picks) => { selected[group] = narrow(group, picks) })
  selected
}

// Changes only the selected lanes.
pub inline fn update(edit row: Row, mask: Mask, values_in: fn(Group) -> Vector) {
  sweep(mask, (group, picks) => vectors.update(edit row[group], picks, values_in(group)))
}

// Narrows a mask to the lanes where a comparison holds. Each case gets a loop of its own.
pub inline fn compare(
  comparison: Comparison,
  mask: Mask,
  pair_in: fn(Group) -> (Vector, Vector),
) -> Mask {
  match comparison {
    :equal => compare_by(:equal, mask, pair_in)
    :different => compare_by(:different, mask, pair_in)
    :below => compare_by(:below, mask, pair_in)
    :at_most => compare_by(:at_most, mask, pair_in)
    :above => compare_by(:above, mask, pair_in)
    :at_least => compare_by(:at_least, mask, pair_in)
  }
}

inline fn compare_by(
  comparison: Comparison,
  mask: Mask,
  pair_in: fn(Group) -> (Vector, Vector),
) -> Mask {
  sweep_select(mask, (group, picks) => {
    (left, right) = pair_in(group)
    vectors.compare(comparison, picks, left, right)
  })
}
