// A stack of pools, in all lanes at once.
//
// Lanes can have different numbers of dice, so a pool is a run of rows with gaps. Dropping a die
// leaves a gap, and a new die goes in a new row. That way each lane sees its own dice in the same
// order as it would alone.
import ./dice
import ./lanes { Lanes }
import ./measures
import ./procedure { Comparison, End, shows_max }
import ./rows { Group, Mask, Numbers, Row, nobody }
import ./vectors { Picks, Vector, width, zero }

// One die for each lane that's `present`. The others have a gap, and their faces mean nothing.
pub data DiceRow { present: Mask, faces: Box<Row>, sides: Numbers }

pub type Pools {
  dice: List<DiceRow> = [],
  starts: List<Size> = [],     // where each pool's rows begin
  chosen: List<Mask> = [],     // which dice the last choice picked, for each row of the top pool
  spare: List<Box<Row>> = [],  // rows to use again
}

pub type Wanted = top_face | compared(Comparison, Numbers)

pub fn Pools.new() -> Pools { Pools {} }

inline fn Pools.start(self) -> Size { @starts.last() else panic("a step needs a pool") }

pub inline fn Pools.top(self) -> [DiceRow] { @dice[@start()..] }

pub fn Pools.discard(edit self) {
  @discard_rows(@start())
  _ = @starts.pop()
}

fn Pools.discard_rows(edit self, from: Size) {
  while @dice.size > from and @dice.pop() is some(row) { @spare.push(take row.faces) }
}

fn Pools.new_row(edit self) -> Box<Row> { @spare.pop() else Box.of(rows.zeros) }

pub inline fn Wanted.picks(
  self,
  group: Group,
  among: Picks,
  faces: Vector,
  sides: Vector,
) -> Picks {
  claim if self is :top_face {
    every lane in 0..width {
      vectors.has(result, lane)
        == (vectors.has(among, lane) and shows_max(faces[lane], sides[lane]))
    }
  }

  match self {
    :top_face => vectors.compare(:at_least, among, faces, sides)
    :compared(comparison, values) => vectors.compare(comparison, among, faces, values.at(group))
  }
}

// `length` faces in a row. The run may wrap around, so one test serves for every comparison.
pub type FaceRun { first: u32, length: u32 }

spec fn FaceRun.has(self, face: i32) -> Bool { u32.wrap(face) -% @first < @length }

pub inline fn FaceRun.picks(self, among: Picks, faces: Vector) -> Picks {
  claim every lane in 0..width {
    vectors.has(result, lane) == (vectors.has(among, lane) and @has(faces[lane]))
  }

  vectors.pick_among(among, lane => u32.wrap(faces[lane]) -% @first < @length)
}

pub fn FaceRun.new(comparison: Comparison, value: i32) -> FaceRun {
  claim every face: i32 {
    if face >= 1 { result.has(face) == comparison.holds(face, value) }
  }

  face = u32(max(value, 0))
  (first, length): (u32, u32) = match comparison {
    :equal => (face, 1)
    :different => (face + 1, u32.max_value())
    :below => (0, face)
    :at_most => (0, face + 1)
    :above => (face + 1, 1 << 31)
    :at_least => (face, 1 << 31)
  }

  FaceRun { first, length }
}

// Returns the wanted faces of a die, if they're the same in every lane.
inline fn Wanted.run(self, sides: i32) -> FaceRun? {
  claim if self is :top_face and result is some(run) {
    every face: i32 {
      if face >= 1 { run.has(face) == shows_max(face, sides) }
    }
  }

  match self {
    :top_face => FaceRun(:at_least, sides)
    :compared(comparison, :same(value)) => FaceRun(comparison, value)
    :compared(_, :varied(_)) => none
  }
}

simd fn Wanted.selects(self, row: DiceRow) -> Mask {
  faces = row.faces
  match self {
    :top_face => rows.sweep_select(
      row.present,
      (group, picks) => Wanted.top_face.picks(group, picks, faces[group], row.sides.at(group)),
    )
    :compared(comparison, values) =>
      rows.compare(comparison, row.present, group => (faces[group], values.at(group)))
  }
}

// Narrows a mask to the lanes whose number passes a test.
inline fn lanes_where(mask: Mask, numbers: Numbers, passes: fn(i32) -> Bool) -> Mask {
  match numbers {
    :same(value) => if passes(value) { mask } else { nobody }
    :varied(row) => rows.select(
      mask,
      (group, picks) => vectors.pick_among(picks, lane => passes(row[group][lane])),
    )
  }
}

// Pushes a pool of new dice.
pub simd fn Pools.roll(edit self, edit lanes: Lanes, counts: Numbers, sides: Numbers) {
  limit = i32(lanes.setup.dice_limit)
  lanes.stop(lanes_where(lanes.active, sides, n => (n < 1) | (n > dice.max_sides)), :impossible_die)
  lanes.stop(lanes_where(lanes.active, counts, n => n > limit), :dice_limit)

  @starts.push(@dice.size)
  var wanting = lanes.active
  for rolled in 0..limit {
    wanting = lanes_where(wanting, counts, n => n > rolled)
    if not rows.has_any(wanting) { break }
    @add_die(edit lanes, wanting, sides)
  }
}

// Adds a new die to the top pool, in the selected lanes.
simd fn Pools.add_die(edit self, edit lanes: Lanes, mask: Mask, sides: Numbers) {
  var faces = @new_row()
  match sides {
    :same(size) => roll_row(edit lanes, mask, edit faces, _ => vectors.all(size))
    :varied(sizes) => roll_row(edit lanes, mask, edit faces, group => sizes[group])
  }

  @dice.push(DiceRow { present: mask, faces, sides })
}

inline fn roll_row(edit lanes: Lanes, mask: Mask, edit faces: Row, sides_in: fn(Group) -> Vector) {
  rows.each_group(mask, (group, picks) => {
    var stream = lanes.streams[group]
    faces[group] = stream.roll(picks, sides_in(group))
    lanes.streams[group] = stream
  })
}

// Pushes the active lanes' dice from a variable.
pub simd fn Pools.load(edit self, variable: [DiceRow], active: Mask) {
  @starts.push(@dice.size)
  for row in variable {
    present = rows.both(row.present, active)
    if not rows.has_any(present) { continue }
    var faces = @new_row()
    rows.each_group(present, (group, _) => { faces[group] = row.faces[group] })
    @dice.push(DiceRow { present, faces, sides: row.sides })
  }
}

// Pops a pool into a variable. The waiting lanes keep the dice that they had there.
pub simd fn Pools.store(edit self, edit variable: List<DiceRow>, lanes: Lanes) {
  @pack_if_sparse(lanes.active)
  waiting = rows.without(lanes.running, lanes.active)
  for edit stored in variable { stored.present = rows.both(stored.present, waiting) }

  start = @start()
  while variable.size < @dice.size - start {
    variable.push(DiceRow { present: nobody, faces: @new_row(), sides: :same(1) })
  }

  for index, edit row in @dice[start..] {
    edit stored = variable[index]
    if rows.has_any(stored.present) { stored.fill_gaps(row) } else { swap(edit stored, edit row) }
  }

  @discard()
}

inline fn DiceRow.fill_gaps(edit self, added: DiceRow) {
  rows.update(edit @faces, added.present, group => added.faces[group])
  if @sides != added.sides {
    var sides = rows.zeros
    rows.update(edit sides, @present, group => @sides.at(group))
    rows.update(edit sides, added.present, group => added.sides.at(group))
    @sides = :varied(Frozen.of(sides))
  }

  @present = rows.either(@present, added.present)
}

// A pool that's changed in a loop gains gaps on each pass. Closing them goes a lane at a time, so
// it waits until the pool is long, and most of it is gaps.
inline fn Pools.pack_if_sparse(edit self, active: Mask) {
  if @top().size > 8 and @top().size > 3 * most_dice(@top(), active) { @pack(@start(), active) }
}

// A gap takes as much memory as a die, so whatever adds rows to a pool packs it once this is true.
// One chain reaction seldom gets this far.
fn Pools.is_too_long(self, lanes: Lanes) -> Bool { @top().size > 8 * lanes.setup.dice_limit }

simd fn most_dice(pool: [DiceRow], active: Mask) -> Size {
  var sizes = rows.zeros, most = i32(0)
  measures.size(pool, active, edit sizes)
  rows.each_group(active, (group, _) => { most = max(most, vectors.largest(sizes[group])) })
  most
}

// Closes the gaps in the rows from `from` on.
simd fn Pools.pack(edit self, from: Size, active: Mask) {
  needed = most_dice(@dice[from..], active)
  var packed =
    List.filled_by(needed, _ => DiceRow { present: nobody, faces: @new_row(), sides: :same(1) })
  var sides = List.filled(needed, rows.zeros), sizes = [0; rows.lane_count]
  for row in @dice[from..] {
    rows.each_lane(rows.both(row.present, active), lane => {
      (index, group, place) = (sizes[lane], lane / width, lane % width)
      packed[index].present[group] |= u16(1) << place
      packed[index].faces[group][place] = row.faces[group][place]
      sides[index][group][place] = row.sides.at(group)[place]
      sizes[lane] += 1
    })
  }

  @discard_rows(from)
  for index, edit row in packed { row.sides = :varied(Frozen.of(sides[index])) }
  @dice.append(packed)
}

// Packs the top pool's rows before `newest` apart from the others, and returns where those now
// begin.
fn Pools.pack_around(edit self, newest: Size, active: Mask) -> Size {
  @pack(newest, active)
  added = @dice.split_off(newest)
  @pack(@start(), active)
  end = @dice.size
  @dice.append(added)
  end
}

// Makes the top two pools into one.
pub fn Pools.join(edit self, edit lanes: Lanes) {
  _ = @starts.pop()
  @check_size(edit lanes)
  if @is_too_long(lanes) { @pack(@start(), lanes.active) }
}

// Stops the lanes that have too many dice in the top pool.
fn Pools.check_size(self, edit lanes: Lanes) {
  if @top().size <= lanes.setup.dice_limit { return }

  var sizes = rows.zeros
  measures.size(@top(), lanes.active, edit sizes)
  lanes.check_sizes(sizes)
}

pub fn Pools.choose_showing(edit self, wanted: Wanted) {
  @chosen.clear()
  for row in @dice[@start()..] { @chosen.push(wanted.selects(row)) }
}

// Chooses each lane's `counts` highest or lowest dice. Nothing is sorted: a lane finds the score of
// the last die that gets in, and takes the dice above that, and the first of those that equal it.
pub simd fn Pools.choose_ranked(edit self, active: Mask, end: End, counts: Numbers) {
  pool = @dice[@start()..]
  @chosen.clear()
  @chosen.grow_to(pool.size, nobody)

  var column = List<Vector>()
  rows.each_group(active, (group, _) => {
    measures.copy_column(pool, active, group, edit column)
    wanted = counts.at(group)
    ceiling = score(edit column, end)
    cutoffs = find_cutoffs(column, wanted, ceiling.bit_width())
    var taken = zero
    for scores in column {
      vectors.count_up(edit taken, vectors.pick(lane => scores[lane] > cutoffs[lane]))
    }

    for index, scores in column {
      ties = vectors.pick(
        lane => scores[lane] == cutoffs[lane] and scores[lane] > 0 and taken[lane] < wanted[lane]
      )
      vectors.count_up(edit taken, ties)
      @chosen[index][group] = ties | vectors.pick(lane => scores[lane] > cutoffs[lane])
    }
  })
}

// Turns faces into scores, from 1 to the ceiling that it returns. A gap scores 0.
inline fn score(edit column: [Vector], end: End) -> i32 {
  var highest = zero
  for faces in column { highest = vectors.larger(highest, faces) }
  ceiling = vectors.largest(highest)
  if end is :highest { return ceiling }

  for edit faces in column {
    faces = vectors.of(lane => if faces[lane] > 0 { ceiling -% faces[lane] +% 1 } else { 0 })
  }

  ceiling
}

// Returns the highest score that at least `counts` dice reach, or 0. It's found a bit at a time.
inline fn find_cutoffs(column: [Vector], counts: Vector, bits: Int) -> Vector {
  var cutoffs = zero
  for bit in reverse 0..bits {
    guesses = vectors.either(cutoffs, vectors.all(i32(1) << bit))
    var reached = zero
    for scores in column {
      vectors.count_up(edit reached, vectors.pick(lane => scores[lane] >= guesses[lane]))
    }

    vectors.update(edit cutoffs, vectors.pick(lane => reached[lane] >= counts[lane]), guesses)
  }

  cutoffs
}

// Keeps only the chosen dice, or only the others.
pub simd fn Pools.filter(edit self, keeps_chosen: Bool) {
  start = @start()
  for index, chosen in @chosen {
    edit present = @dice[start + index].present
    present = if keeps_chosen { chosen } else { rows.without(present, chosen) }
  }
}

pub simd fn Pools.reroll_chosen(edit self, edit lanes: Lanes) {
  start = @start()
  for index, chosen in @chosen {
    edit row = @dice[start + index]
    rows.each_group(rows.both(chosen, lanes.active), (group, picks) => {
      faces = lanes.streams[group].roll(picks, row.sides.at(group))
      vectors.update(edit row.faces[group], picks, faces)
    })
  }
}

// Chooses the wanted dice from row `from` on, and counts a pass in the lanes that have any. Returns
// false when there are none, and the chain reaction is over in every lane.
simd fn Pools.begin_round(edit self, edit lanes: Lanes, wanted: Wanted, from: Size) -> Bool {
  var going = nobody
  @chosen.clear()
  for row in @dice[from..] {
    mask = rows.both(wanted.selects(row), lanes.active)
    going = rows.either(going, mask)
    @chosen.push(mask)
  }

  lanes.spend_pass(going)
  rows.has_any(going)
}

pub fn Pools.reroll_repeatedly(edit self, edit lanes: Lanes, wanted: Wanted) {
  while @begin_round(edit lanes, wanted, @start()) { @reroll_chosen(edit lanes) }
}

pub simd fn Pools.explode(edit self, edit lanes: Lanes, wanted: Wanted) {
  var newest = @start(), sizes = rows.zeros
  measures.size(@top(), lanes.active, edit sizes)
  while @begin_round(edit lanes, wanted, newest) {
    end = @dice.size
    for index in newest..end {
      mask = rows.both(@chosen[index - newest], lanes.active)
      if not rows.has_any(mask) { continue }
      @add_die(edit lanes, mask, @dice[index].sides)
      rows.each_group(mask, (group, picks) => vectors.count_up(edit sizes[group], picks))
    }

    lanes.check_sizes(sizes)
    newest = if @is_too_long(lanes) { @pack_around(end, lanes.active) } else { end }
  }
}

// After the first round, `chosen` has the dice whose latest roll was wanted.
pub simd fn Pools.compound(edit self, edit lanes: Lanes, wanted: Wanted) {
  start = @start()
  var is_going = @begin_round(edit lanes, wanted, start)
  while is_going {
    var going = nobody, signs = zero
    for index, edit chosen in @chosen {
      edit row = @dice[start + index]
      mask = rows.both(chosen, lanes.active)
      if row.sides is :same(size) and wanted.run(size) is some(run) {
        chosen = row.compound(
          edit lanes,
          mask,
          edit signs,
          _ => vectors.all(size),
          (_, picks, added) => run.picks(picks, added),
        )
      } else {
        sides = copy row.sides
        chosen = row.compound(
          edit lanes,
          mask,
          edit signs,
          group => sides.at(group),
          (group, picks, added) => wanted.picks(group, picks, added, sides.at(group)),
        )
      }

      going = rows.either(going, chosen)
    }

    if vectors.pick(lane => signs[lane] < 0) != 0 {
      for row in @top() {
        lanes.stop(Wanted.compared(:below, :same(0)).selects(row), :overflow)
      }
    }

    going = rows.both(going, lanes.active)
    lanes.spend_pass(going)
    is_going = rows.has_any(going)
  }
}

// Adds a roll to the selected dice, and returns those whose roll is wanted. A die that wraps is
// negative, and `signs` gathers the bits of them all.
inline fn DiceRow.compound(
  edit self,
  edit lanes: Lanes,
  mask: Mask,
  edit signs: Vector,
  sides_in: fn(Group) -> Vector,
  wants: fn(Group, Picks, Vector) -> Picks,
) -> Mask {
  rows.select(mask, (group, picks) => {
    var stream = lanes.streams[group], faces = vectors.load(@faces[group])
    added = stream.roll(picks, sides_in(group))
    vectors.add_to(edit faces, picks, added)
    lanes.streams[group] = stream
    @faces[group] = faces
    vectors.update(edit signs, picks, vectors.either(signs, faces))
    wants(group, picks, added)
  })
}
