// Works out a number from a pool. Each function changes its answers only in the selected lanes.
import ./handfuls { Kept, max_kept }
import ./pools { DiceRow, FaceRun, Wanted }
import ./procedure { End }
import ./scorers
import ./rows { Group, Mask, Row }
import ./vectors { Picks, Vector, zero }

// Gives each small size of pool its own copy of a loop, in which the dice are unrolled.
pub inline fn by_size(pool: [DiceRow], measure: fn(Size)) {
  match pool.size {
    2 => measure(2)
    3 => measure(3)
    4 => measure(4)
    5 => measure(5)
    else => measure(pool.size)
  }
}

// Sets the answers of the selected lanes, a group at a time.
pub inline fn answer(edit answers: Row, mask: Mask, answers_in: fn(Group) -> Vector) {
  rows.each_group(
    mask,
    (group, picks) => vectors.update(edit answers[group], picks, answers_in(group)),
  )
}

// No face is negative, so a sum of two has wrapped just when it is. `signs` has such sums' bits.
data Sum { totals: Vector = zero, signs: Vector = zero }

inline fn Sum.add(edit self, picks: Picks, faces: Vector) {
  vectors.add_to(edit @totals, picks, faces)
  @signs = vectors.either(@signs, @totals)
}

// Returns the lanes that overflowed.
inline fn Sum.store(self, picks: Picks, edit answers: Vector) -> Picks {
  vectors.update(edit answers, picks, @totals)
  vectors.compare(:below, picks, @signs, zero)
}

// Returns the lanes whose totals overflowed.
pub simd fn total(pool: [DiceRow], mask: Mask, edit answers: Row) -> Mask {
  var overflows = rows.nobody
  by_size(pool, dice => rows.each_group(mask, (group, picks) => {
    var sum = Sum {}
    for at in 0..dice { sum.add(pool[at].present[group], pool[at].faces[group]) }
    overflows[group] = sum.store(picks, edit answers[group])
  }))

  overflows
}

// Adds up only the highest or lowest dice, and returns the lanes where that overflowed.
pub fn total_kept(pool: [DiceRow], end: End, kept: Kept, mask: Mask, edit answers: Row) -> Mask {
  match kept {
    1 => total_of<1>(pool, end, mask, edit answers)
    2 => total_of<2>(pool, end, mask, edit answers)
    3 => total_of<3>(pool, end, mask, edit answers)
    4 => total_of<4>(pool, end, mask, edit answers)
    else => total_of<max_kept>(pool, end, mask, edit answers)
  }
}

simd fn total_of<kept>(pool: [DiceRow], end: End, mask: Mask, edit answers: Row) -> Mask {
  rows.select(mask, (group, picks) => {
    var best = scorers.empty(), sum = Sum {}
    for row in pool {
      scorers.rank(
        edit best,
        kept,
        vectors.masked(turned(row.faces[group], end), row.present[group]),
      )
    }

    for place in 0..kept { sum.add(vectors.everyone, turned(best[place], end)) }
    sum.store(picks, edit answers[group])
  })
}

// Numbers are ranked without their signs, so negating the faces puts the lowest first, and gaps
// last.
inline fn turned(faces: Vector, end: End) -> Vector {
  if end is :lowest { vectors.subtract(zero, faces) } else { faces }
}

pub simd fn size(pool: [DiceRow], mask: Mask, edit answers: Row) {
  answer(edit answers, mask, group => {
    var sizes = zero
    for row in pool { vectors.count_up(edit sizes, row.present[group]) }
    sizes
  })
}

// Counts the dice that show a wanted face.
pub simd fn count(pool: [DiceRow], wanted: Wanted, mask: Mask, edit answers: Row) {
  if wanted is :compared(comparison, :same(value)) {
    run = FaceRun(comparison, value)
    return by_size(pool, dice => answer(edit answers, mask, group => {
      var counts = zero
      for at in 0..dice {
        vectors.count_up(edit counts, run.picks(pool[at].present[group], pool[at].faces[group]))
      }

      counts
    }))
  }

  answer(edit answers, mask, group => {
    var counts = zero
    for row in pool {
      vectors.count_up(
        edit counts,
        wanted.picks(group, row.present[group], row.faces[group], row.sides.at(group)),
      )
    }

    counts
  })
}

// Copies a group's faces, to go through them several times. A gap or a waiting lane gets 0.
pub inline fn copy_column(pool: [DiceRow], mask: Mask, group: Group, edit column: List<Vector>) {
  column.clear()
  for row in pool {
    column.push(vectors.masked(row.faces[group], row.present[group] & mask[group]))
  }
}
