// Keeps `matches` up to date for a pool that grows, as in `p = p with d365`. Only a new die can
// make more of a kind, so the others needn't be compared with each other again.
import ./measures
import ./pools { DiceRow }
import ./rows { Mask, Row }
import ./vectors

// Above this many new dice, it's quicker to start afresh.
const max_new_dice = 8

// In each lane, the pool's first `counted` dice have `most` of a kind.
pub type KnownMatches { counted: Row = rows.zeros, most: Row = rows.zeros }

pub fn KnownMatches.new() -> KnownMatches { KnownMatches {} }

// Call this for the lanes whose pool changes in any way but by gaining dice at its end.
pub simd fn KnownMatches.forget(edit self, mask: Mask) {
  rows.update(edit @counted, mask, _ => vectors.zero)
  rows.update(edit @most, mask, _ => vectors.zero)
}

// Gives the answers of `measures.matches`.
pub simd fn KnownMatches.measure(edit self, pool: [DiceRow], mask: Mask, edit answers: Row) {
  if pool.size <= measures.max_paired { return measures.matches(pool, mask, edit answers) }

  var sizes = rows.zeros
  measures.size(pool, mask, edit sizes)
  far_behind = rows.compare(:above, mask, group => {
    (vectors.subtract(sizes[group], @counted[group]), vectors.all(max_new_dice))
  })

  measures.matches(pool, far_behind, edit @most)
  rows.update(edit @counted, far_behind, group => sizes[group])
  for row in reverse pool {
    behind = rows.compare(:below, mask, group => (@counted[group], sizes[group]))
    if not rows.has_any(behind) { break }
    @add(pool, row.faces, rows.both(row.present, behind))
  }

  rows.update(edit answers, mask, group => @most[group])
}

// Counts one more of the pool's dice, in the selected lanes.
inline fn KnownMatches.add(edit self, pool: [DiceRow], faces: Row, mask: Mask) {
  if not rows.has_any(mask) { return }

  var same = rows.zeros
  for row in pool {
    rows.each_group(rows.both(row.present, mask), (group, picks) => {
      vectors.count_up(
        edit same[group],
        vectors.compare(:equal, picks, row.faces[group], faces[group]),
      )
    })
  }

  rows.each_group(mask, (group, picks) => {
    @most[group] = vectors.larger(@most[group], same[group])
    vectors.count_up(edit @counted[group], picks)
  })
}
