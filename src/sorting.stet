// Sorts a column of vectors, each lane by itself.
import ./vectors { Vector }

// This is Batcher's merge exchange (Knuth, Algorithm 5.2.2M). Which rows it compares doesn't depend
// on what they hold, so all the lanes go together.
pub inline fn sort_each_lane(edit column: [Vector]) {
  levels = max(column.size - 1, 0).bit_width()
  for level in reverse 0..levels {
    bit = 1 << level
    order_pairs(edit column, bit, first: 0, distance: bit)
    for higher in reverse level + 1..levels {
      order_pairs(edit column, bit, first: bit, distance: (1 << higher) - bit)
    }
  }
}

// Takes each row whose index agrees with `first` in one bit, and orders it with a later row.
inline fn order_pairs(edit column: [Vector], bit: Size, first: Size, distance: Size) {
  var at = first
  while at + distance < column.size {
    (a, b) = (vectors.load(column[at]), vectors.load(column[at + distance]))
    column[at] = vectors.smaller(a, b)
    column[at + distance] = vectors.larger(a, b)
    at = (((at | bit) + 1) & ~bit) | first
  }
}
