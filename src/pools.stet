// A stack of pools, in all lanes at once.
//
// Lanes can have different numbers of dice, so a pool is a run of rows with gaps. Dropping a die
// leaves a gap, and a new die goes in a new row. That way each lane sees its own dice in the same
// order as it would alone.
import ./dice
import ./lanes { DiceRow, Lanes }
import ./procedure { Comparison, End }
import ./rows { Mask, Row, lane_count, zeros }

pub type Pools {
  dice: List<DiceRow> = [],
  starts: List<Size> = [],  // where each pool's rows begin
  chosen: List<Mask> = [],  // which dice the last choice picked, for each row of the top pool
}

pub type Wanted = top_face | compared(Comparison, Row)

pub fn Pools.new() -> Pools { Pools {} }

inline fn Pools.start(self) -> Size { @starts.last() else panic("a step needs a pool") }

inline fn Pools.discard(edit self) {
  @dice.truncate(@start())
  _ = @starts.pop()
}

inline fn present(row: DiceRow) -> Mask { rows.mask_of(lane => row.faces[lane] > 0) }

inline fn Wanted.selects(self, row: DiceRow) -> Mask {
  mask = match self {
    :top_face => rows.compare(:equal, row.faces, row.sides)
    :compared(comparison, values) => rows.compare(comparison, row.faces, values)
  }

  rows.masked(mask, present(row))
}

inline fn Pools.sizes(self) -> Row {
  var sizes = zeros
  for row in @dice[@start()..] { rows.count_up(edit sizes, present(row)) }
  sizes
}

// Pushes a pool of new dice.
pub simd fn Pools.roll(edit self, edit lanes: Lanes, counts: Row, sides: Row) {
  lanes.stop(
    rows.mask_of(lane => (sides[lane] < 1) | (sides[lane] > dice.max_sides)),
    :impossible_die,
  )
  lanes.check_sizes(counts)

  @starts.push(@dice.size)
  wanted = rows.masked(counts, lanes.active)
  for rolled in 0..rows.largest(wanted) {
    faces = lanes.roll(rows.mask_of(lane => wanted[lane] > rolled), sides)
    @dice.push(DiceRow { faces, sides })
  }
}

// Pushes the active lanes' dice from a variable.
pub simd fn Pools.load(edit self, variable: [DiceRow], active: Mask) {
  @starts.push(@dice.size)
  for row in variable {
    faces = rows.masked(row.faces, active)
    if rows.has_any(faces) { @dice.push(DiceRow { faces, sides: row.sides }) }
  }
}

// Pops a pool into a variable. The waiting lanes keep the dice that they had there.
pub simd fn Pools.store(edit self, edit variable: List<DiceRow>, active: Mask) {
  @pack_if_sparse()
  pool = @dice[@start()..]
  variable.grow_to(pool.size, DiceRow { faces: zeros, sides: zeros })
  for index, row in pool {
    edit stored = variable[index]
    stored.faces = rows.blend(active, row.faces, stored.faces)
    stored.sides = rows.blend(active, row.sides, stored.sides)
  }

  for edit stored in variable[pool.size..] { stored.faces = rows.without(stored.faces, active) }
  @discard()
}

// A pool that's changed in a loop gains gaps on each pass. Closing them goes a lane at a time, so
// it waits until most of the pool is gaps.
inline fn Pools.pack_if_sparse(edit self) {
  start = @start()
  sizes = @sizes()
  needed = Int(rows.largest(sizes))
  if @dice.size - start <= 3 * needed { return }

  edit pool = @dice[start..]
  for lane in 0..lane_count {
    var packed = 0
    for index in 0..pool.size {
      (face, sides) = (pool[index].faces[lane], pool[index].sides[lane])
      pool[index].faces[lane] = 0
      pool[packed].faces[lane] = face
      pool[packed].sides[lane] = sides
      packed += Int(face > 0)
    }
  }

  @dice.truncate(start + needed)
}

// Makes the top two pools into one.
pub simd fn Pools.join(edit self, edit lanes: Lanes) {
  _ = @starts.pop()
  if @dice.size - @start() > lanes.setup.dice_limit { lanes.check_sizes(@sizes()) }
}

// No face is negative, so a sum of two has wrapped just when it is. `signs` has such sums' bits.
inline fn stop_wrapped(edit lanes: Lanes, signs: Row) {
  lanes.stop(rows.compare(:below, signs, zeros), :overflow)
}

pub simd fn Pools.pop_total(edit self, edit lanes: Lanes) -> Row {
  var totals = zeros, signs = zeros
  for row in @dice[@start()..] {
    totals = rows.row_of(lane => totals[lane] +% row.faces[lane])
    signs = rows.either(signs, totals)
  }

  stop_wrapped(edit lanes, signs)

  @discard()
  totals
}

pub simd fn Pools.pop_size(edit self) -> Row {
  sizes = @sizes()
  @discard()
  sizes
}

// Pops a pool, and returns the most dice that show one face. Each lane goes down its own faces.
pub simd fn Pools.pop_matches(edit self) -> Row {
  var most = zeros, ceiling: Row = [i32.max_value(); lane_count]
  loop {
    var face = zeros, count = zeros
    for row in @dice[@start()..] {
      lower = rows.masked(row.faces, rows.compare(:at_most, row.faces, ceiling))
      face = rows.row_of(lane => max(face[lane], lower[lane]))
    }

    if not rows.has_any(face) { break }
    for row in @dice[@start()..] {
      rows.count_up(edit count, Wanted.compared(:equal, face).selects(row))
    }

    most = rows.row_of(lane => max(most[lane], count[lane]))
    ceiling = rows.row_of(lane => face[lane] -% 1)
  }

  @discard()
  most
}

pub simd fn Pools.choose_showing(edit self, wanted: Wanted) {
  @chosen.clear()
  for row in @dice[@start()..] { @chosen.push(wanted.selects(row)) }
}

// Chooses each lane's `counts` highest or lowest dice. Nothing is sorted: a lane finds the score of
// the last die that gets in, and takes the dice above that, and the first of those that equal it.
pub simd fn Pools.choose_ranked(edit self, end: End, counts: Row) {
  pool = @dice[@start()..]
  var face_bits = zeros
  for row in pool { face_bits = rows.either(face_bits, row.faces) }
  ceiling = rows.largest(face_bits)  // No face is above this.

  // `chosen` holds the scores at first. They're from 1 to the ceiling, and a gap scores 0.
  @chosen.clear()
  for row in pool {
    flipped = rows.masked(rows.row_of(lane => ceiling +% 1 -% row.faces[lane]), present(row))
    @chosen.push(if end is :highest { row.faces } else { flipped })
  }

  cutoffs = find_cutoffs(@chosen, counts, ceiling.bit_width())
  var taken = zeros
  for scores in @chosen {
    rows.count_up(edit taken, rows.compare(:above, scores, cutoffs))
  }

  for edit scores in @chosen {
    ties = rows.mask_of(
      lane => (scores[lane] == cutoffs[lane]) & (scores[lane] > 0) & (taken[lane] < counts[lane])
    )

    rows.count_up(edit taken, ties)
    scores = rows.either(rows.compare(:above, scores, cutoffs), ties)
  }
}

// Returns the highest score that at least `counts` dice reach, or 0. It's found a bit at a time.
inline fn find_cutoffs(scores: [Row], counts: Row, bits: Int) -> Row {
  var cutoffs = zeros
  for bit in reverse 0..bits {
    guesses = rows.either(cutoffs, [i32(1) << bit; lane_count])
    var reached = zeros
    for row in scores {
      rows.count_up(edit reached, rows.compare(:at_least, row, guesses))
    }

    cutoffs = rows.blend(rows.compare(:at_least, reached, counts), guesses, cutoffs)
  }

  cutoffs
}

// Keeps only the chosen dice, or only the others.
pub simd fn Pools.filter(edit self, keeps_chosen: Bool) {
  start = @start()
  for index, chosen in @chosen {
    edit faces = @dice[start + index].faces
    faces = if keeps_chosen { rows.masked(faces, chosen) } else { rows.without(faces, chosen) }
  }
}

pub simd fn Pools.reroll_chosen(edit self, edit lanes: Lanes) {
  start = @start()
  for index, chosen in @chosen {
    mask = rows.masked(chosen, lanes.active)
    if not rows.has_any(mask) { continue }
    edit row = @dice[start + index]
    row.faces = rows.blend(mask, lanes.roll(mask, row.sides), row.faces)
  }
}

// Chooses the wanted dice from row `from` on, and counts a pass in the lanes that have any. Returns
// false when there are none, and the chain reaction is over in every lane.
inline fn Pools.begin_round(edit self, edit lanes: Lanes, wanted: Wanted, from: Size) -> Bool {
  var going = zeros
  @chosen.clear()
  for row in @dice[from..] {
    mask = rows.masked(wanted.selects(row), lanes.active)
    going = rows.either(going, mask)
    @chosen.push(mask)
  }

  lanes.spend_pass(going)
  rows.has_any(going)
}

pub simd fn Pools.reroll_repeatedly(edit self, edit lanes: Lanes, wanted: Wanted) {
  while @begin_round(edit lanes, wanted, @start()) { @reroll_chosen(edit lanes) }
}

pub simd fn Pools.explode(edit self, edit lanes: Lanes, wanted: Wanted) {
  var newest = @start(), sizes = @sizes()
  while @begin_round(edit lanes, wanted, newest) {
    end = @dice.size
    for index, chosen in @chosen {
      mask = rows.masked(chosen, lanes.active)
      if not rows.has_any(mask) { continue }
      sides = @dice[newest + index].sides
      @dice.push(DiceRow { faces: lanes.roll(mask, sides), sides })
      rows.count_up(edit sizes, mask)
    }

    lanes.check_sizes(sizes)
    newest = end
  }
}

// After the first round, `chosen` has the dice whose latest roll was wanted.
pub simd fn Pools.compound(edit self, edit lanes: Lanes, wanted: Wanted) {
  start = @start()
  var is_going = @begin_round(edit lanes, wanted, start)
  while is_going {
    var going = zeros, signs = zeros
    for index, edit chosen in @chosen {
      mask = rows.masked(chosen, lanes.active)
      if not rows.has_any(mask) { continue }
      edit row = @dice[start + index]
      added = lanes.roll(mask, row.sides)
      sums = rows.row_of(lane => row.faces[lane] +% added[lane])
      signs = rows.either(signs, sums)
      row.faces = rows.row_of(lane => max(sums[lane], 0))  // A die that wrapped leaves a gap.
      chosen = wanted.selects(DiceRow { faces: added, sides: row.sides })
      going = rows.either(going, chosen)
    }

    stop_wrapped(edit lanes, signs)
    lanes.spend_pass(going)
    is_going = rows.has_any(going)
  }
}
