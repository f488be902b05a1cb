// Rows of numbers, one for each lane. These helpers are inlined into `simd` functions, where each
// becomes a few vector instructions.
//
// A lane that's waiting still computes, on whatever it holds, and its answer is thrown away. So
// arithmetic on rows wraps, and an overflow that matters is looked for separately.
import ./procedure { Comparison }

// This is several vectors wide, so that they share the cost of reading each step.
pub const lane_count = 64

pub type Lane = Int where 0 <= it < lane_count
pub type Row = [i32; lane_count]

// A row that has all of its bits set in the lanes that it selects, and is 0 in the others.
pub type Mask = Row

pub const zeros: Row = [0; lane_count]

pub inline fn row_of(value_in: fn(Lane) -> i32) -> Row {
  var row = zeros
  for lane in 0..lane_count { row[lane] = value_in(lane) }
  row
}

pub inline fn mask_of(selects: fn(Lane) -> Bool) -> Mask {
  row_of(lane => if selects(lane) { -1 } else { 0 })
}

pub inline fn masked(row: Row, mask: Mask) -> Row { row_of(lane => row[lane] & mask[lane]) }

pub inline fn without(row: Row, mask: Mask) -> Row { row_of(lane => row[lane] & ~mask[lane]) }

pub inline fn either(a: Mask, b: Mask) -> Mask { row_of(lane => a[lane] | b[lane]) }

pub inline fn blend(mask: Mask, selected: Row, others: Row) -> Row {
  row_of(lane => if mask[lane] < 0 { selected[lane] } else { others[lane] })
}

// Adds one in the selected lanes, whose mask is -1.
pub inline fn count_up(edit counts: Row, mask: Mask) {
  for lane in 0..lane_count { counts[lane] = counts[lane] -% mask[lane] }
}

// Returns whether any lane isn't 0.
pub inline fn has_any(row: Row) -> Bool {
  var bits = i32(0)
  for lane in 0..lane_count { bits |= row[lane] }
  bits != 0
}

pub inline fn largest(row: Row) -> i32 {
  var most = i32.min_value()
  for lane in 0..lane_count { most = max(most, row[lane]) }
  most
}

pub inline fn compare(comparison: Comparison, left: Row, right: Row) -> Mask {
  match comparison {
    :equal => mask_of(lane => left[lane] == right[lane])
    :different => mask_of(lane => left[lane] != right[lane])
    :below => mask_of(lane => left[lane] < right[lane])
    :at_most => mask_of(lane => left[lane] <= right[lane])
    :above => mask_of(lane => left[lane] > right[lane])
    :at_least => mask_of(lane => left[lane] >= right[lane])
  }
}
