// Why a page's digits hold its counts. The adding is followed in one bit of one lane, and then the
// lanes are added up.
part of pages

// How many of the first few vectors have a bit set in a lane.
spec fn ones(row: Row, end: Int, lane: Lane16, offset: Offset) -> Int {
  require 0 <= end <= group_count
  claim 0 <= result <= end

  if end == 0 {
    0
  } else {
    ones(row, end - 1, lane, offset) + bit(row[end - 1][lane], offset)
  }
}

spec fn vector_ones(vector: Vector, offset: Offset) -> Int {
  range_list(0, width).sum(lane => bit(vector[lane], offset))
}

spec fn row_ones(row: Row, offset: Offset) -> Int {
  range_list(0, group_count).sum(group => vector_ones(row[group], offset))
}

proof fn zero_has_no_bit(offset: Offset) {
  about bit(0, offset)
  claim bit(0, offset) == 0
}

proof fn total_of_place(digits: Digits, place: Int, offset: Offset, picks: Picks) {
  require 0 <= place < digit_count
  require every lane in 0..width {
    Int(vectors.has(picks, lane)) == bit(digits[place][lane], offset)
  }

  claim total(digits, place + 1, offset)
    == total(digits, place, offset) + picks.count_ones() * (1 << place)

  vectors.ones_are_lanes(picks)
  lanes_of_place(digits, place, offset, picks, width)
}

proof fn lanes_of_place(digits: Digits, place: Int, offset: Offset, picks: Picks, end: Int) {
  require 0 <= place < digit_count, 0 <= end <= width
  require every lane in 0..width {
    Int(vectors.has(picks, lane)) == bit(digits[place][lane], offset)
  }

  claim range_list(0, end).sum(lane => lane_total(digits, place + 1, lane, offset))
    == range_list(0, end).sum(lane => lane_total(digits, place, lane, offset))
      + vectors.rank(picks, end) * (1 << place)

  if end > 0 { lanes_of_place(digits, place, offset, picks, end - 1) }
}

// Each picked result is either still picked, or has become its bit.
spec fn is_taken(base: i32, results: Vector, picks: Picks, left: Picks, bits: Vector) -> Bool {
  every value: i32 {
    offset = u32.wrap(value -% base)
    vectors.showing(picks, results, value)
      == vectors.showing(left, results, value)
        + if offset < page_size { vector_ones(bits, offset) } else { 0 }
  }
}

proof fn only_its_bit(offset: u32, counted: u32, other: Offset) {
  claim bit(bit_for(offset, counted), other)
    == Int(bit_for(offset, counted) != 0 and other == offset)
}

proof fn lanes_are_taken(
  base: i32,
  counted: u32,
  results: Vector,
  picks: Picks,
  left: Picks,
  bits: Vector,
  value: i32,
  end: Int,
) {
  require 0 <= end <= width
  require every lane in 0..width {
    bits[lane]
      == if vectors.has(picks, lane) {
        bit_for(u32.wrap(results[lane] -% base), counted)
      } else {
        0
      }
  }

  require every lane in 0..width {
    vectors.has(left, lane) == (vectors.has(picks, lane) and bits[lane] == 0)
  }

  spec offset = u32.wrap(value -% base)
  claim range_list(0, end).count(lane => vectors.has(picks, lane) and results[lane] == value)
    == range_list(0, end).count(lane => vectors.has(left, lane) and results[lane] == value)
      + if offset < page_size { range_list(0, end).sum(lane => bit(bits[lane], offset)) } else { 0 }

  if end > 0 {
    lanes_are_taken(base, counted, results, picks, left, bits, value, end - 1)
    if offset < page_size {
      only_its_bit(u32.wrap(results[end - 1] -% base), counted, offset)
    }
  }
}

proof fn vector_is_taken(
  base: i32,
  counted: u32,
  results: Vector,
  picks: Picks,
  left: Picks,
  bits: Vector,
) {
  require every lane in 0..width {
    bits[lane]
      == if vectors.has(picks, lane) {
        bit_for(u32.wrap(results[lane] -% base), counted)
      } else {
        0
      }
  }

  require every lane in 0..width {
    vectors.has(left, lane) == (vectors.has(picks, lane) and bits[lane] == 0)
  }

  claim is_taken(base, results, picks, left, bits)

  prove every value: i32 {
    offset = u32.wrap(value -% base)
    vectors.showing(picks, results, value)
      == vectors.showing(left, results, value)
        + if offset < page_size { vector_ones(bits, offset) } else { 0 }
  } by {
    lanes_are_taken(base, counted, results, picks, left, bits, value, width)
  }
}

proof fn row_is_taken(
  base: i32,
  results: Row,
  mask: Mask,
  left: Mask,
  taken: Row,
  value: i32,
  end: Int,
) {
  require 0 <= end <= group_count
  require every group in 0..group_count {
    is_taken(base, results[group], mask[group], left[group], taken[group])
  }

  spec offset = u32.wrap(value -% base)
  claim range_list(0, end).sum(group => vectors.showing(mask[group], results[group], value))
    == range_list(0, end).sum(group => vectors.showing(left[group], results[group], value))
      + if offset < page_size {
        range_list(0, end).sum(group => vector_ones(taken[group], offset))
      } else {
        0
      }

  if end > 0 {
    row_is_taken(base, results, mask, left, taken, value, end - 1)
  }
}

proof fn full_adder(digit: i32, a: i32, b: i32) {
  claim every offset in 0..page_size {
    bit((digit ^ a) ^ b, offset) + 2 * bit((a & b) | (digit & (a | b)), offset)
      == bit(digit, offset) + bit(a, offset) + bit(b, offset)
  }
}

proof fn same_ones(a: Row, b: Row, end: Int) {
  require 0 <= end <= group_count, every group in 0..end { a[group] == b[group] }
  claim every lane in 0..width {
    every offset in 0..page_size { ones(a, end, lane, offset) == ones(b, end, lane, offset) }
  }

  if end > 0 { same_ones(a, b, end - 1) }
}

proof fn same_totals(a: Digits, b: Digits, places: Int) {
  require 0 <= places <= digit_count, every place in 0..places { a[place] == b[place] }
  claim every lane in 0..width {
    every offset in 0..page_size {
      lane_total(a, places, lane, offset) == lane_total(b, places, lane, offset)
    }
  }

  if places > 0 { same_totals(a, b, places - 1) }
}

// A digit has taken in the first `taken` of its carries, and passed on `passed` that are each worth
// two.
spec fn is_carried(
  digit: Vector,
  carries: Row,
  taken: Int,
  new_digit: Vector,
  new_carries: Row,
  passed: Int,
) -> Bool {
  require 0 <= taken <= group_count, 0 <= passed <= group_count

  every lane in 0..width {
    every offset in 0..page_size {
      bit(new_digit[lane], offset) + 2 * ones(new_carries, passed, lane, offset)
        == bit(digit[lane], offset) + ones(carries, taken, lane, offset)
    }
  }
}

spec fn carries_into(place: Int) -> Int {
  require 0 <= place <= digit_count
  claim 1 <= result <= group_count

  max(group_count >> place, 1)
}

// A row has been added to the digits before `place`, apart from what they've carried.
spec fn is_added(start: Digits, row: Row, digits: Digits, carries: Row, place: Int) -> Bool {
  require 0 <= place <= digit_count

  every lane in 0..width {
    every offset in 0..page_size {
      lane_total(digits, place, lane, offset)
          + ones(carries, carries_into(place), lane, offset) * (1 << place)
        == lane_total(start, place, lane, offset) + ones(row, group_count, lane, offset)
    }
  }
}

proof fn place_is_added(
  start: Digits,
  row: Row,
  digits: Digits,
  carries: Row,
  new_digits: Digits,
  new_carries: Row,
  place: Int,
) {
  require 0 <= place < digit_count, is_added(start, row, digits, carries, place)
  require every lower in 0..place { new_digits[lower] == digits[lower] }

  spec pairs = group_count >> (place + 1)

  require is_carried(
    start[place],
    carries,
    max(2 * pairs, 1),
    new_digits[place],
    new_carries,
    max(pairs, 1),
  )

  claim is_added(start, row, new_digits, new_carries, place + 1)

  same_totals(digits, new_digits, place)
  prove max(2 * pairs, 1) == carries_into(place) and (1 << (place + 1)) == 2 * (1 << place)
}

proof fn totals_grow(start: Digits, digits: Digits, row: Row, offset: Offset) {
  require every lane in 0..width {
    lane_total(digits, digit_count, lane, offset)
      == lane_total(start, digit_count, lane, offset) + ones(row, group_count, lane, offset)
  }

  claim total(digits, digit_count, offset)
    == total(start, digit_count, offset) + row_ones(row, offset)

  ones_by_group(row, offset, group_count)
}

proof fn ones_by_group(row: Row, offset: Offset, end: Int) {
  require 0 <= end <= group_count
  claim range_list(0, width).sum(lane => ones(row, end, lane, offset))
    == range_list(0, end).sum(group => vector_ones(row[group], offset))

  if end > 0 {
    ones_by_group(row, offset, end - 1)
    prove range_list(0, width).sum(lane => ones(row, end, lane, offset))
      == range_list(0, width).sum(lane => ones(row, end - 1, lane, offset))
        + vector_ones(row[end - 1], offset)
  }
}
