// The machine's numbers, and the arithmetic on them.
import ./handfuls { PlainDice }
import ./lanes { Lanes }
import ./procedure { Comparison, Operator }
import ./rows { Mask, Numbers, Row }
import ./steps { Operand, Register }
import ./vectors { Picks, Vector }

// A spare row follows the program's registers, for a constant on the left of an operator.
pub type Registers { pub rows: List<Row> }

pub fn Registers.new(count: Size) -> Registers {
  Registers { rows: List.filled(count + 1, rows.zeros) }
}

inline fn Registers.row_for(edit self, operand: Operand, mask: Mask) -> Register {
  if operand is :register(row) { return row }

  @set(@rows.size - 1, mask, operand)
  @rows.size - 1
}

pub inline fn Registers.numbers(self, operand: Operand) -> Numbers {
  match operand {
    :constant(value) => :same(value)
    :register(row) => :varied(Frozen.of(@rows[row]))
  }
}

pub simd fn Registers.set(edit self, into: Register, mask: Mask, value: Operand) {
  edit all = @rows[..]
  match value {
    :constant(number) => rows.update(edit all[into], mask, _ => vectors.all(number))
    :register(from) => rows.sweep(mask, (group, picks) => {
      vectors.update(edit all[into][group], picks, vectors.load(all[from][group]))
    })
  }
}

// Narrows a mask to the lanes where the comparison holds.
pub simd fn Registers.compare(
  edit self,
  comparison: Comparison,
  mask: Mask,
  left: Operand,
  right: Operand,
) -> Mask {
  first = @row_for(left, mask)
  lefts = @rows[first]
  match right {
    :constant(number) =>
      rows.compare(comparison, mask, group => (lefts[group], vectors.all(number)))
    :register(second) => {
      rights = @rows[second]
      rows.compare(comparison, mask, group => (lefts[group], rights[group]))
    }
  }
}

// `operate` returns its answers, and the lanes where they're wrong. This returns all of those
// lanes.
inline fn Registers.combine(
  edit self,
  into: Register,
  mask: Mask,
  left: Operand,
  right: Operand,
  operate: fn(Picks, Vector, Vector) -> (Vector, Picks),
) -> Mask {
  first = @row_for(left, mask)
  edit all = @rows[..]
  rows.select(mask, (group, picks) => {
    rights = match right {
      :constant(number) => vectors.all(number)
      :register(second) => vectors.load(all[second][group])
    }

    (answers, wrong) = operate(picks, vectors.load(all[first][group]), rights)
    vectors.update(edit all[into][group], picks, answers)
    wrong
  })
}

// The same for the commonest operators. It's quicker, and eight times as much code.
inline fn Registers.combine_by_sweep(
  edit self,
  into: Register,
  mask: Mask,
  left: Operand,
  right: Operand,
  operate: fn(Vector, Vector) -> (Vector, Picks),
) -> Mask {
  first = @row_for(left, mask)
  edit all = @rows[..]
  match right {
    :constant(number) => rows.sweep_select(mask, (group, picks) => {
      (answers, wrong) = operate(vectors.load(all[first][group]), vectors.all(number))
      vectors.update(edit all[into][group], picks, answers)
      wrong
    })
    :register(second) => rows.sweep_select(mask, (group, picks) => {
      (answers, wrong) = operate(vectors.load(all[first][group]), vectors.load(all[second][group]))
      vectors.update(edit all[into][group], picks, answers)
      wrong
    })
  }
}

pub simd fn Registers.apply(
  edit self,
  edit lanes: Lanes,
  into: Register,
  operator: Operator,
  left: Operand,
  right: Operand,
) {
  if operator is :divide {
    lanes.stop(@compare(:equal, lanes.active, right, :constant(0)), :division_by_zero)
  }

  mask = lanes.active
  overflows = match operator {
    :add => @combine_by_sweep(into, mask, left, right, (a, b) => {
      sums = vectors.add(a, b)
      (sums, wrapped(a, b, sums))
    })
    :subtract => @combine_by_sweep(into, mask, left, right, (a, b) => {
      differences = vectors.subtract(a, b)
      (differences, wrapped(differences, b, a))
    })
    :multiply => @combine(into, mask, left, right, (_, a, b) => multiply(a, b))
    :divide => @combine(into, mask, left, right, divide)
    :smaller => @combine(into, mask, left, right, (_, a, b) => (vectors.smaller(a, b), 0))
    :larger => @combine(into, mask, left, right, (_, a, b) => (vectors.larger(a, b), 0))
    :compare(comparison) => @combine(into, mask, left, right, (picks, a, b) => {
      (vectors.masked(vectors.all(1), vectors.compare(comparison, picks, a, b)), 0)
    })
  }

  lanes.stop(overflows, :overflow)
}

// Rolls some dice and adds them to a number, or subtracts them, as damage does.
pub simd fn Registers.add_dice(
  edit self,
  edit lanes: Lanes,
  into: Register,
  from: Register,
  dice: PlainDice,
  subtracts: Bool,
) {
  // The dice are positive, so a number has wrapped just when it's moved the wrong way.
  overflows = if subtracts {
    @move_by_dice(edit lanes, into, from, dice, vectors.subtract, :above)
  } else {
    @move_by_dice(edit lanes, into, from, dice, vectors.add, :below)
  }

  lanes.stop(overflows, :overflow)
}

inline fn Registers.move_by_dice(
  edit self,
  edit lanes: Lanes,
  into: Register,
  from: Register,
  dice: PlainDice,
  move: fn(Vector, Vector) -> Vector,
  wrong_way: Comparison,
) -> Mask {
  require into < @rows.size, from < @rows.size

  (sides, lowest) = (vectors.all(dice.sides), vectors.all(dice.count + dice.bonus))
  edit all = @rows[..]
  rows.select(lanes.active, (group, picks) => {
    var stream = lanes.streams[group]
    var total = vectors.add(lowest, stream.roll_from_zero(picks, sides))
    for _ in 1..dice.count {
      total = vectors.add(total, stream.roll_from_zero(picks, sides))
    }

    lanes.streams[group] = stream
    before = vectors.load(all[from][group])
    after = vectors.blend(picks, move(before, total), all[into][group])
    all[into][group] = after
    vectors.compare(wrong_way, picks, after, before)
  })
}

// Picks the lanes where adding `a` and `b` wrapped, which gives a sum with the sign of neither.
inline fn wrapped(a: Vector, b: Vector, sums: Vector) -> Picks {
  signs = vectors.of(lane => (a[lane] ^ sums[lane]) & (b[lane] ^ sums[lane]))
  vectors.pick(lane => signs[lane] < 0)
}

inline fn multiply(a: Vector, b: Vector) -> (Vector, Picks) {
  products = vectors.of(lane => a[lane] *% b[lane])
  highs = vectors.of(lane => i32((Int(a[lane]) * b[lane]) >> 32))
  (products, vectors.pick(lane => highs[lane] != (products[lane] >> 31)))
}

// Vector units can't divide integers, so this goes a lane at a time.
inline fn divide(picks: Picks, a: Vector, b: Vector) -> (Vector, Picks) {
  overflows = vectors.pick(lane => a[lane] == i32.min_value() and b[lane] == -1)
  safe = picks & ~overflows
  (
    vectors.of(lane => if vectors.has(safe, lane) { a[lane].floor_div(b[lane]) } else { 0 }),
    overflows,
  )
}
