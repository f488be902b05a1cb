// Counts results that are close together, a vector at a time.
part proofs/pages

import masks { Lane16 }
import ./rows { Mask, Row, group_count }
import ./vectors { Picks, Vector, width, xor, zero }

// A page counts the results from its base on, each in one bit of a lane.
pub const page_size = 32

pub type Offset = Int where 0 <= it < page_size

const digit_count = 16

// A batch adds at most one to a lane's count for each group, so the digits can hold this many.
pub const max_batches = ((1 << digit_count) - 1) / group_count

// Bit v of `digits[k]` is binary digit k of a count of the result `base + v`, and each lane has
// such a count. So adding a vector of results takes a few bit operations, whatever they are.
type Digits = [Vector; digit_count]

pub type Page {
  pub readonly base: i32,
  counted: u32,  // a bit for each result that's counted here
  digits: Box<Digits> = Box.of([zero; digit_count]),
  pub readonly batches: Size = 0,  // since it was cleared
}
  claim every lane in 0..width {
    every offset in 0..page_size {
      lane_total(@digits, digit_count, lane, offset) <= @batches * group_count
    }
  }

spec fn bit(word: i32, offset: Offset) -> Int {
  opaque

  claim 0 <= result <= 1

  Int((word & (i32(1) <<% offset)) != 0)
}

// The number that the first few digits make, in one bit of one lane.
spec fn lane_total(digits: Digits, places: Int, lane: Lane16, offset: Offset) -> Int {
  require 0 <= places <= digit_count
  claim result >= 0

  if places == 0 { return 0 }
  lane_total(digits, places - 1, lane, offset)
    + bit(digits[places - 1][lane], offset) * (1 << (places - 1))
}

spec fn total(digits: Digits, places: Int, offset: Offset) -> Int {
  require 0 <= places <= digit_count

  range_list(0, width).sum(lane => lane_total(digits, places, lane, offset))
}

pub spec fn Page.offset_of(self, value: i32) -> Int { u32.wrap(value -% @base) }

pub spec fn Page.count_of(self, value: i32) -> Int {
  if @offset_of(value) < page_size { total(@digits, digit_count, @offset_of(value)) } else { 0 }
}

pub fn Page.new(base: i32, counted: u32) -> Page {
  claim result.batches == 0, every value: i32 { result.count_of(value) == 0 }

  Page { base, counted }
}

pub inline fn Page.clear(edit self) {
  claim @batches == 0, every value: i32 { @count_of(value) == 0 }

  @digits.fill(zero)
  @batches = 0
}

// Returns the count of the result `base + offset`.
pub inline fn Page.count_at(self, offset: Offset) -> Int {
  claim result >= 0
  claim every value: i32 {
    if @offset_of(value) == offset { result == @count_of(value) }
  }

  mask = i32(1) <<% offset
  var count = 0
  for place, digit in @digits {
    ones = vectors.pick(lane => (digit[lane] & mask) != 0)
    proof total_of_place(@digits, place, offset, ones)
    count += ones.count_ones() * (1 << place)
  }

  count
}

// Counts those of the selected results that belong here, and leaves the others selected.
pub simd fn Page.add(edit self, results: Row, edit left: Mask) {
  proved require @batches < max_batches
  claim @batches == old @batches + 1
  claim every value: i32 {
    @count_of(value) + rows.showing(left, results, value)
      == (old self).count_of(value) + rows.showing(old left, results, value)
  }

  var carries = rows.zeros
  take_results(@base, @counted, results, edit left, edit carries)
  spec taken = carries
  add_row(edit @digits, edit carries)
  @batches += 1
  prove every offset in 0..page_size {
    total(@digits, digit_count, offset)
      == total(old @digits, digit_count, offset) + row_ones(taken, offset)
  } by {
    totals_grow(old @digits, @digits, taken, offset)
  }
}

// Turns each selected result that's counted here into its bit, and leaves the others selected.
inline fn take_results(base: i32, counted: u32, results: Row, edit left: Mask, edit taken: Row) {
  claim every value: i32 {
    offset = u32.wrap(value -% base)
    rows.showing(old left, results, value)
      == rows.showing(left, results, value)
        + if offset < page_size { row_ones(taken, offset) } else { 0 }
  } by {
    row_is_taken(base, results, old left, left, taken, value, group_count)
  }

  for group in 0..group_count {
    (taken[group], left[group]) = take_vector(base, counted, results[group], left[group])
  }
}

inline fn take_vector(base: i32, counted: u32, results: Vector, picks: Picks) -> (Vector, Picks) {
  claim is_taken(base, results, picks, result.1, result.0)

  bits =
    vectors.masked(vectors.of(lane => bit_for(u32.wrap(results[lane] -% base), counted)), picks)
  left = vectors.compare(:equal, picks, bits, zero)
  proof vector_is_taken(base, counted, results, picks, left, bits)
  (bits, left)
}

inline fn bit_for(offset: u32, counted: u32) -> i32 {
  i32.wrap((if offset < page_size { u32(1) <<% Int(offset) } else { 0 }) & counted)
}

// Each digit takes in the carries two at a time, and passes on half as many.
inline fn add_row(edit digits: Digits, edit carries: Row) {
  proved require every lane in 0..width {
    every offset in 0..page_size {
      lane_total(digits, digit_count, lane, offset) + group_count < (1 << digit_count)
    }
  }

  claim every lane in 0..width {
    every offset in 0..page_size {
      lane_total(digits, digit_count, lane, offset)
        == lane_total(old digits, digit_count, lane, offset)
          + ones(old carries, group_count, lane, offset)
    }
  }

  for place in 0..digit_count {
    // The sum fits in the digits, so at the end this leaves nothing to carry.
    invariant is_added(old digits, old carries, digits, carries, place)

    spec (earlier_digits, earlier_carries) = (digits, carries)
    var digit = digits[place]
    add_carries(edit digit, edit carries, group_count >> (place + 1))
    digits[place] = digit
    proof place_is_added(
      old digits,
      old carries,
      earlier_digits,
      earlier_carries,
      digits,
      carries,
      place,
    )
  }
}

// Takes in that many pairs of carries, or if there are none, just the first carry.
inline fn add_carries(edit digit: Vector, edit carries: Row, pairs: Int) {
  require 0 <= pairs <= group_count / 2
  claim is_carried(old digit, old carries, max(2 * pairs, 1), digit, carries, max(pairs, 1))

  for pair in 0..pairs {
    invariant is_carried(old digit, old carries, 2 * pair, digit, carries, pair)

    spec earlier = carries
    carries[pair] = add_bits(edit digit, carries[2 * pair], carries[2 * pair + 1])
    proof same_ones(earlier, carries, pair)
  }

  if pairs == 0 { carries[0] = add_bits(edit digit, carries[0], zero) }
}

// Adds two more bits to each bit of `digit`, and returns the carries.
inline fn add_bits(edit digit: Vector, a: Vector, b: Vector) -> Vector {
  claim every lane in 0..width {
    every offset in 0..page_size {
      bit(digit[lane], offset) + 2 * bit(result[lane], offset)
        == bit((old digit)[lane], offset) + bit(a[lane], offset) + bit(b[lane], offset)
    }
  } by {
    full_adder((old digit)[lane], a[lane], b[lane])
  }

  carries = vectors.of(lane => (a[lane] & b[lane]) | (digit[lane] & (a[lane] | b[lane])))
  digit = xor(xor(digit, a), b)
  carries
}
