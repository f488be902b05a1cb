// Finds `matches`, the most dice that show one face. There are four ways, which give the same
// answer. The first that applies is used:
//
// | When                                               | Way            | Cost for n dice     |
// | a long `PoolVariable` has only gained a few dice   | `KnownMatches` | n for each new die  |
// | the pool is short                                  | `by_pair`      | n * n               |
// | a group of lanes seems to have few different faces | `by_face`      | n for each face     |
// | otherwise                                          | `by_sorting`   | n * log(n) * log(n) |
//
// `KnownMatches.measure` decides on the first, and `afresh` among the others. A pool's length here
// is its rows, gaps included. `PoolVariable` says why a remembered count can be trusted.
import ./lanes { Lanes }
import ./measures
import ./pools { DiceRow, Pools }
import ./procedure { Pool, Slot }
import ./rows { Group, Mask, Row }
import ./sorting
import ./vectors { Vector, zero }

// Up to this length, counting a pool afresh is quicker than keeping track of its new dice.
const max_recounted = 16

// Above this many new dice, it's quicker to start afresh.
const max_new_dice = 8

// Above this length, it's quicker to go through a pool's faces than its pairs.
const max_paired = 16

// Counts all of a pool's dice, and changes the answers only in the selected lanes.
pub simd fn afresh(pool: [DiceRow], mask: Mask, edit answers: Row) {
  if pool.size <= max_paired {
    return measures.by_size(
      pool,
      dice => measures.answer(edit answers, mask, group => by_pair(pool, dice, group)),
    )
  }

  var column = List<Vector>()
  measures.answer(edit answers, mask, group => {
    measures.copy_column(pool, mask, group, edit column)
    if has_few_faces(column) { by_face(column) } else { by_sorting(edit column) }
  })
}

// `by_face` goes through a column twice for each face. A sort has a level for each bit of the
// column's length, and each level is taken to cost about as much as this many faces.
const faces_per_sort_level = 4

// Faces are marked in 32 bits, so those that are 32 apart are taken for one. A lane that has marked
// more than three quarters of the bits may have many more faces than that.
const max_marked_faces = 24

// Guesses whether going through the faces is quicker than sorting them. They're few if even the
// highest is low, or else if no lane marks many. A wrong guess only costs time.
inline fn has_few_faces(column: [Vector]) -> Bool {
  var highest = zero, seen = zero
  for faces in column { highest = vectors.larger(highest, faces) }
  if vectors.largest(highest) <= faces_per_sort_level * column.size.bit_width() { return true }

  for faces in column {
    seen = vectors.of(lane => seen[lane] | i32.wrap(u32(1) << Int(faces[lane] & 31)))
  }

  vectors.pick(lane => u32.wrap(seen[lane]).count_ones() > max_marked_faces) == 0
}

inline fn by_pair(pool: [DiceRow], dice: Size, group: Group) -> Vector {
  var most = zero
  for at in 0..dice {
    var same = vectors.all(1)
    for later in at + 1..dice {
      vectors.count_up(
        edit same,
        vectors.compare(
          :equal,
          pool[later].present[group],
          pool[at].faces[group],
          pool[later].faces[group],
        ),
      )
    }

    vectors.update(edit most, pool[at].present[group], vectors.larger(most, same))
  }

  most
}

// Each lane goes down its own faces.
inline fn by_face(column: [Vector]) -> Vector {
  var most = zero, ceiling = vectors.all(i32.max_value())
  loop {
    var face = zero, same = zero
    for faces in column {
      lower = vectors.pick(lane => faces[lane] <= ceiling[lane])
      vectors.update(edit face, lower, vectors.larger(face, faces))
    }

    found = vectors.pick(lane => face[lane] > 0)
    if found == 0 { return most }
    for faces in column {
      vectors.count_up(edit same, vectors.compare(:equal, found, faces, face))
    }

    most = vectors.larger(most, same)
    ceiling = vectors.subtract(face, vectors.all(1))
  }
}

// Sorting puts each lane's equal faces in a run.
inline fn by_sorting(edit column: List<Vector>) -> Vector {
  column.retain(faces => vectors.pick(lane => faces[lane] > 0) != 0)
  sorting.sort_each_lane(edit column)

  var most = zero, run = zero, previous = zero
  for faces in column {
    run = vectors.masked(run, vectors.pick(lane => faces[lane] == previous[lane]))
    vectors.count_up(edit run, vectors.pick(lane => faces[lane] > 0))
    most = vectors.larger(most, run)
    previous = vectors.load(faces)
  }

  most
}

// A name's dice, with what's remembered of their matches. That's safe while the dice that a lane
// has counted are still its first, with the same faces:
// - Only `store` changes the dice, and it forgets the active lanes' counts unless the line only
//   appends. A waiting lane keeps both its dice and its count.
// - Loading, joining, packing and storing a pool all keep each lane's dice in order.
// - A new trial or attempt can't begin by appending, since no name is read before it's set. So the
//   count that the last one left in its lane is forgotten first.
pub type PoolVariable {
  pub readonly dice: List<DiceRow> = [],
  known: Box<KnownMatches>? = none,  // Only a variable that has been appended to needs this.
}

pub fn PoolVariable.new() -> PoolVariable { PoolVariable {} }

// Whether setting a variable to this pool only adds dice at its end, as `p = p with d365` does.
pub fn only_appends(slot: Slot, pool: Pool) -> Bool {
  pool is :joined(parts) and parts[0] == :variable(slot)
}

// Pops a pool into the active lanes. `appends` has to be what `only_appends` said of its line.
pub inline fn PoolVariable.store(edit self, edit stack: Pools, lanes: Lanes, appends: Bool) {
  stack.store(edit @dice, lanes)
  if edit @known is some(known) {
    if not appends { known.forget(lanes.active) }
  } else if appends {
    @known = Box.of(KnownMatches {})
  }
}

pub inline fn PoolVariable.find_matches(edit self, mask: Mask, edit answers: Row) {
  if edit @known is some(known) {
    known.measure(@dice, mask, edit answers)
  } else {
    afresh(@dice, mask, edit answers)
  }
}

// In each lane, the pool's first `counted` dice have `most` of a kind. Only a new die can make more
// of a kind, so those needn't be compared with each other again.
type KnownMatches { counted: Row = rows.zeros, most: Row = rows.zeros }

simd fn KnownMatches.forget(edit self, mask: Mask) {
  rows.update(edit @counted, mask, _ => zero)
  rows.update(edit @most, mask, _ => zero)
}

// Gives the same answers as `afresh`.
simd fn KnownMatches.measure(edit self, pool: [DiceRow], mask: Mask, edit answers: Row) {
  if pool.size <= max_recounted { return afresh(pool, mask, edit answers) }

  var sizes = rows.zeros
  measures.size(pool, mask, edit sizes)
  far_behind = rows.compare(:above, mask, group => {
    (vectors.subtract(sizes[group], @counted[group]), vectors.all(max_new_dice))
  })

  afresh(pool, far_behind, edit @most)
  rows.update(edit @counted, far_behind, group => sizes[group])
  for row in reverse pool {
    behind = rows.compare(:below, mask, group => (@counted[group], sizes[group]))
    if not rows.has_any(behind) { break }
    @add(pool, row.faces, rows.both(row.present, behind))
  }

  rows.update(edit answers, mask, group => @most[group])
}

// Counts one more of the pool's dice, in the selected lanes.
inline fn KnownMatches.add(edit self, pool: [DiceRow], faces: Row, mask: Mask) {
  if not rows.has_any(mask) { return }

  var same = rows.zeros
  for row in pool {
    rows.each_group(rows.both(row.present, mask), (group, picks) => {
      vectors.count_up(
        edit same[group],
        vectors.compare(:equal, picks, row.faces[group], faces[group]),
      )
    })
  }

  rows.each_group(mask, (group, picks) => {
    @most[group] = vectors.larger(@most[group], same[group])
    vectors.count_up(edit @counted[group], picks)
  })
}
