// Works out a number from a pool. Each function changes its answers only in the selected lanes.
import ./handfuls { Kept, max_kept }
import ./pools { DiceRow, FaceRun, Wanted }
import ./procedure { End }
import ./scorers
import ./rows { Group, Mask, Row }
import ./vectors { Picks, Vector, zero }

// Gives each small size of pool its own copy of a loop, in which the dice are unrolled.
inline fn by_size(pool: [DiceRow], measure: fn(Size)) {
  match pool.size {
    2 => measure(2)
    3 => measure(3)
    4 => measure(4)
    5 => measure(5)
    else => measure(pool.size)
  }
}

inline fn answer(edit answers: Row, mask: Mask, answers_in: fn(Group) -> Vector) {
  rows.each_group(
    mask,
    (group, picks) => vectors.update(edit answers[group], picks, answers_in(group)),
  )
}

// No face is negative, so a sum of two has wrapped just when it is. `signs` has such sums' bits.
data Sum { totals: Vector = zero, signs: Vector = zero }

inline fn Sum.add(edit self, picks: Picks, faces: Vector) {
  vectors.add_to(edit @totals, picks, faces)
  @signs = vectors.either(@signs, @totals)
}

// Returns the lanes that overflowed.
inline fn Sum.store(self, picks: Picks, edit answers: Vector) -> Picks {
  vectors.update(edit answers, picks, @totals)
  vectors.compare(:below, picks, @signs, zero)
}

// Returns the lanes whose totals overflowed.
pub simd fn total(pool: [DiceRow], mask: Mask, edit answers: Row) -> Mask {
  var overflows = rows.nobody
  by_size(pool, dice => rows.each_group(mask, (group, picks) => {
    var sum = Sum {}
    for at in 0..dice { sum.add(pool[at].present[group], pool[at].faces[group]) }
    overflows[group] = sum.store(picks, edit answers[group])
  }))

  overflows
}

// Adds up only the highest or lowest dice, and returns the lanes where that overflowed.
pub fn total_kept(pool: [DiceRow], end: End, kept: Kept, mask: Mask, edit answers: Row) -> Mask {
  match kept {
    1 => total_of<1>(pool, end, mask, edit answers)
    2 => total_of<2>(pool, end, mask, edit answers)
    3 => total_of<3>(pool, end, mask, edit answers)
    4 => total_of<4>(pool, end, mask, edit answers)
    else => total_of<max_kept>(pool, end, mask, edit answers)
  }
}

simd fn total_of<kept>(pool: [DiceRow], end: End, mask: Mask, edit answers: Row) -> Mask {
  rows.select(mask, (group, picks) => {
    var best = scorers.empty(), sum = Sum {}
    for row in pool {
      scorers.rank(
        edit best,
        kept,
        vectors.masked(turned(row.faces[group], end), row.present[group]),
      )
    }

    for place in 0..kept { sum.add(vectors.everyone, turned(best[place], end)) }
    sum.store(picks, edit answers[group])
  })
}

// Numbers are ranked without their signs, so negating the faces puts the lowest first, and gaps
// last.
inline fn turned(faces: Vector, end: End) -> Vector {
  if end is :lowest { vectors.subtract(zero, faces) } else { faces }
}

pub simd fn size(pool: [DiceRow], mask: Mask, edit answers: Row) {
  answer(edit answers, mask, group => {
    var sizes = zero
    for row in pool { vectors.count_up(edit sizes, row.present[group]) }
    sizes
  })
}

// Counts the dice that show a wanted face.
pub simd fn count(pool: [DiceRow], wanted: Wanted, mask: Mask, edit answers: Row) {
  if wanted is :compared(comparison, :same(value)) {
    run = FaceRun(comparison, value)
    return by_size(pool, dice => answer(edit answers, mask, group => {
      var counts = zero
      for at in 0..dice {
        vectors.count_up(edit counts, run.picks(pool[at].present[group], pool[at].faces[group]))
      }

      counts
    }))
  }

  answer(edit answers, mask, group => {
    var counts = zero
    for row in pool {
      vectors.count_up(
        edit counts,
        wanted.picks(group, row.present[group], row.faces[group], row.sides.at(group)),
      )
    }

    counts
  })
}

// Above this many dice, it's quicker to go through their faces than their pairs.
pub const max_paired = 16

// Finds the most dice that show one face.
pub simd fn matches(pool: [DiceRow], mask: Mask, edit answers: Row) {
  if pool.size <= max_paired {
    return by_size(
      pool,
      dice => answer(edit answers, mask, group => matches_by_pair(pool, dice, group)),
    )
  }

  var column = List<Vector>()
  answer(edit answers, mask, group => {
    copy_column(pool, mask, group, edit column)
    if has_few_faces(column) { matches_by_face(column) } else { matches_by_sorting(edit column) }
  })
}

inline fn matches_by_pair(pool: [DiceRow], dice: Size, group: Group) -> Vector {
  var most = zero
  for at in 0..dice {
    var same = vectors.all(1)
    for later in at + 1..dice {
      vectors.count_up(
        edit same,
        vectors.compare(
          :equal,
          pool[later].present[group],
          pool[at].faces[group],
          pool[later].faces[group],
        ),
      )
    }

    vectors.update(edit most, pool[at].present[group], vectors.larger(most, same))
  }

  most
}

// Copies a group's faces, to go through them several times. A gap or a waiting lane gets 0.
pub inline fn copy_column(pool: [DiceRow], mask: Mask, group: Group, edit column: List<Vector>) {
  column.clear()
  for row in pool {
    column.push(vectors.masked(row.faces[group], row.present[group] & mask[group]))
  }
}

// Each lane goes down its own faces.
inline fn matches_by_face(column: [Vector]) -> Vector {
  var most = zero, ceiling = vectors.all(i32.max_value())
  loop {
    var face = zero, same = zero
    for faces in column {
      lower = vectors.pick(lane => faces[lane] <= ceiling[lane])
      vectors.update(edit face, lower, vectors.larger(face, faces))
    }

    found = vectors.pick(lane => face[lane] > 0)
    if found == 0 { return most }
    for faces in column {
      vectors.count_up(edit same, vectors.compare(:equal, found, faces, face))
    }

    most = vectors.larger(most, same)
    ceiling = vectors.subtract(face, vectors.all(1))
  }
}

// Guesses whether going through the faces is quicker than sorting them. A wrong guess only costs
// time, so faces that are 32 apart are taken for one.
inline fn has_few_faces(column: [Vector]) -> Bool {
  var highest = zero, seen = zero
  for faces in column { highest = vectors.larger(highest, faces) }
  if vectors.largest(highest) <= 4 * column.size.bit_width() { return true }

  for faces in column {
    seen = vectors.of(lane => seen[lane] | i32.wrap(u32(1) << Int(faces[lane] & 31)))
  }

  vectors.pick(lane => u32.wrap(seen[lane]).count_ones() > 24) == 0
}

// Sorting puts each lane's equal faces in a run.
inline fn matches_by_sorting(edit column: List<Vector>) -> Vector {
  column.retain(faces => vectors.pick(lane => faces[lane] > 0) != 0)
  sort_each_lane(edit column)

  var most = zero, run = zero, previous = zero
  for faces in column {
    run = vectors.masked(run, vectors.pick(lane => faces[lane] == previous[lane]))
    vectors.count_up(edit run, vectors.pick(lane => faces[lane] > 0))
    most = vectors.larger(most, run)
    previous = vectors.load(faces)
  }

  most
}

// This is Batcher's merge exchange (Knuth, Algorithm 5.2.2M). Which rows it compares doesn't depend
// on what they hold, so all the lanes go together.
inline fn sort_each_lane(edit column: [Vector]) {
  levels = max(column.size - 1, 0).bit_width()
  for level in reverse 0..levels {
    bit = 1 << level
    order_pairs(edit column, bit, first: 0, distance: bit)
    for higher in reverse level + 1..levels {
      order_pairs(edit column, bit, first: bit, distance: (1 << higher) - bit)
    }
  }
}

// Takes each row whose index agrees with `first` in one bit, and orders it with a later row.
inline fn order_pairs(edit column: [Vector], bit: Size, first: Size, distance: Size) {
  var at = first
  while at + distance < column.size {
    (a, b) = (vectors.load(column[at]), vectors.load(column[at + distance]))
    column[at] = vectors.smaller(a, b)
    column[at + distance] = vectors.larger(a, b)
    at = (((at | bit) + 1) & ~bit) | first
  }
}
