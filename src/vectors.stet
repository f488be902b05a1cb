// Sixteen lanes' numbers. These helpers are inlined into `simd` functions, where each becomes a
// vector instruction or two.
//
// A lane that's waiting still computes, on whatever it holds, and its answer is thrown away. So
// arithmetic on vectors wraps, and an overflow that matters is looked for separately.
part proofs/vectors

import masks { Lane16 }
import ./procedure { Comparison }

pub const width = 16

pub type Vector = [i32; width]

// A bit for each of a vector's lanes.
pub type Picks = u16

pub const everyone: Picks = 0xffff
pub const zero: Vector = [0; width]

pub inline fn of(value_in: fn(Lane16) -> i32) -> Vector {
  var vector = zero
  for lane in 0..width { vector[lane] = value_in(lane) }
  vector
}

pub inline fn all(value: i32) -> Vector { [value; width] }

pub inline fn pick(selects: fn(Lane16) -> Bool) -> Picks { masks.bitmask_x16(selects) }

pub inline fn has(picks: Picks, lane: Lane16) -> Bool { ((picks >> lane) & 1) != 0 }

pub inline fn pick_among(picks: Picks, selects: fn(Lane16) -> Bool) -> Picks {
  pick(lane => has(picks, lane) and selects(lane))
}

// How many of the lanes before `end` are picked.
pub spec fn rank(picks: Picks, end: Int) -> Int {
  range_list(0, end).count(lane => lane < width and has(picks, lane))
}

// How many of the picked lanes hold a value.
pub spec fn showing(picks: Picks, vector: Vector, value: i32) -> Int {
  range_list(0, width).count(lane => has(picks, lane) and vector[lane] == value)
}

const earlier_lanes: Vector = of(lane => i32((1 << lane) - 1))

// Returns how many picked lanes come before each lane.
pub inline fn ranks(picks: Picks) -> Vector {
  claim every lane in 0..width { result[lane] == rank(picks, lane) }

  earlier = of(lane => i32(picks) & earlier_lanes[lane])
  prove every lane in 0..width { u32.wrap(earlier[lane]).count_ones() == rank(picks, lane) } by {
    ones_before(picks, lane)
    prove u32.wrap(earlier[lane]) == bits_before(picks, lane)
  }

  of(lane => i32(u32.wrap(earlier[lane]).count_ones()))
}

// Reads a vector into a register. A plain name for it would read memory at each use.
pub inline fn load(vector: Vector) -> Vector { of(lane => vector[lane]) }

// If `picked` takes one operation to work out, this is one masked instruction.
pub inline fn blend(picks: Picks, picked: Vector, others: Vector) -> Vector {
  of(lane => if has(picks, lane) { picked[lane] } else { others[lane] })
}

// Changes only the picked lanes.
pub inline fn update(edit vector: Vector, picks: Picks, values: Vector) {
  vector = blend(picks, values, vector)
}

pub inline fn masked(vector: Vector, picks: Picks) -> Vector {
  of(lane => if has(picks, lane) { vector[lane] } else { 0 })
}

pub inline fn add(a: Vector, b: Vector) -> Vector { of(lane => a[lane] +% b[lane]) }

pub inline fn subtract(a: Vector, b: Vector) -> Vector { of(lane => a[lane] -% b[lane]) }

pub inline fn either(a: Vector, b: Vector) -> Vector { of(lane => a[lane] | b[lane]) }

pub inline fn xor(a: Vector, b: Vector) -> Vector { of(lane => a[lane] ^ b[lane]) }

pub inline fn smaller(a: Vector, b: Vector) -> Vector { of(lane => min(a[lane], b[lane])) }

pub inline fn larger(a: Vector, b: Vector) -> Vector { of(lane => max(a[lane], b[lane])) }

pub inline fn add_to(edit totals: Vector, picks: Picks, values: Vector) {
  update(edit totals, picks, add(totals, values))
}

pub inline fn count_up(edit counts: Vector, picks: Picks) { add_to(edit counts, picks, all(1)) }

// Without AVX-512, this is quicker than picking the lanes and then counting them.
pub inline fn count_where(edit counts: Vector, picks: Picks, selects: fn(Lane16) -> Bool) {
  counts =
    of(lane => if has(picks, lane) and selects(lane) { counts[lane] +% 1 } else { counts[lane] })
}

pub inline fn smallest(vector: Vector) -> i32 {
  var least = i32.max_value()
  for lane in 0..width { least = min(least, vector[lane]) }
  least
}

pub inline fn largest(vector: Vector) -> i32 {
  var most = i32.min_value()
  for lane in 0..width { most = max(most, vector[lane]) }
  most
}

pub inline fn compare(comparison: Comparison, picks: Picks, left: Vector, right: Vector) -> Picks {
  claim every lane in 0..width {
    has(result, lane) == (has(picks, lane) and comparison.holds(left[lane], right[lane]))
  }

  match comparison {
    :equal => pick_among(picks, lane => left[lane] == right[lane])
    :different => pick_among(picks, lane => left[lane] != right[lane])
    :below => pick_among(picks, lane => left[lane] < right[lane])
    :at_most => pick_among(picks, lane => left[lane] <= right[lane])
    :above => pick_among(picks, lane => left[lane] > right[lane])
    :at_least => pick_among(picks, lane => left[lane] >= right[lane])
  }
}
