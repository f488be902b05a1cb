// Works out a number from a pool. Each function changes its answers only in the selected lanes.
import ./pools { DiceRow }
import ./rows { Group, Mask, Row }
import ./vectors { Vector, zero }

// Returns the lanes whose totals overflowed. No face is negative, so a sum of two has wrapped just
// when it is.
pub simd fn total(pool: [DiceRow], mask: Mask, edit answers: Row) -> Mask {
  rows.select(mask, (group, picks) => {
    var totals = zero, signs = zero
    for row in pool {
      vectors.add_to(edit totals, row.present[group], row.faces[group])
      signs = vectors.either(signs, totals)
    }

    vectors.update(edit answers[group], picks, totals)
    vectors.compare(:below, picks, signs, zero)
  })
}

pub simd fn size(pool: [DiceRow], mask: Mask, edit answers: Row) {
  rows.update(edit answers, mask, group => {
    var sizes = zero
    for row in pool { vectors.count_up(edit sizes, row.present[group]) }
    sizes
  })
}

// Finds the most dice that show one face.
pub simd fn matches(pool: [DiceRow], mask: Mask, edit answers: Row) {
  var column = List<Vector>()
  rows.update(edit answers, mask, group => {
    copy_column(pool, mask, group, edit column)
    matches_by_face(column)
  })
}

// Copies a group's faces, to go through them several times. A gap or a waiting lane gets 0.
pub inline fn copy_column(pool: [DiceRow], mask: Mask, group: Group, edit column: List<Vector>) {
  column.clear()
  for row in pool {
    column.push(vectors.masked(row.faces[group], row.present[group] & mask[group]))
  }
}

// Each lane goes down its own faces.
inline fn matches_by_face(column: [Vector]) -> Vector {
  var most = zero, ceiling = vectors.all(i32.max_value())
  loop {
    var face = zero, count = zero
    for faces in column {
      lower = vectors.pick(lane => faces[lane] <= ceiling[lane])
      vectors.update(edit face, lower, vectors.larger(face, faces))
    }

    found = vectors.pick(lane => face[lane] > 0)
    if found == 0 { return most }
    for faces in column {
      vectors.count_up(edit count, vectors.compare(:equal, found, faces, face))
    }

    most = vectors.larger(most, count)
    ceiling = vectors.subtract(face, vectors.all(1))
  }
}
