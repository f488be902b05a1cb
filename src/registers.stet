// The machine's numbers, and the arithmetic on them.
import hint
import ./lanes { Lanes }
import ./procedure { Comparison, Operator }
import ./rows { Group, Mask, Numbers, Row, group_count }
import ./steps { Operand, Register }
import ./vectors { Picks, Vector }

// Two more rows follow the program's registers, for the constants of the current step.
pub type Registers { pub rows: List<Row> }

pub fn Registers.new(count: Size) -> Registers {
  Registers { rows: List.filled(count + 2, rows.zeros) }
}

// Where an operand's vectors are. A constant has just one, which all the groups share, so one loop
// serves both kinds of operand without a branch.
data Source { row: Size, group_bits: Group }

inline fn Registers.source(edit self, operand: Operand, spare: Size) -> Source {
  match operand {
    :register(row) => Source { row, group_bits: group_count - 1 }
    :constant(value) => {
      row = @rows.size - 1 - spare
      @rows[row][0] = vectors.all(value)
      Source { row, group_bits: 0 }
    }
  }
}

inline fn Source.at(self, all: [Row], group: Group) -> Vector { all[@row][group & @group_bits] }

pub inline fn Registers.numbers(self, operand: Operand) -> Numbers {
  match operand {
    :constant(value) => :same(value)
    :register(row) => :varied(Frozen.of(@rows[row]))
  }
}

pub simd fn Registers.set(edit self, into: Register, mask: Mask, value: Operand) {
  hint.no_inline()
  _ = @combine(into, mask, value, value, (_, values, _) => (values, 0))
}

// Narrows a mask to the lanes where the comparison holds.
pub simd fn Registers.compare(
  edit self,
  comparison: Comparison,
  mask: Mask,
  left: Operand,
  right: Operand,
) -> Mask {
  hint.no_inline()
  (first, second) = (@source(left, 0), @source(right, 1))
  all = @rows[..]
  rows.compare(comparison, mask, group => (first.at(all, group), second.at(all, group)))
}

// `operate` returns its answers, and the lanes where they're wrong. This returns all of those
// lanes.
inline fn Registers.combine(
  edit self,
  into: Register,
  mask: Mask,
  left: Operand,
  right: Operand,
  operate: fn(Picks, Vector, Vector) -> (Vector, Picks),
) -> Mask {
  (first, second) = (@source(left, 0), @source(right, 1))
  edit all = @rows[..]
  rows.select(mask, (group, picks) => {
    (answers, wrong) = operate(picks, first.at(all, group), second.at(all, group))
    vectors.update(edit all[into][group], picks, answers)
    wrong
  })
}

pub simd fn Registers.apply(
  edit self,
  edit lanes: Lanes,
  into: Register,
  operator: Operator,
  left: Operand,
  right: Operand,
) {
  hint.no_inline()
  if operator is :divide {
    lanes.stop(@compare(:equal, lanes.active, right, :constant(0)), :division_by_zero)
  }

  mask = lanes.active
  overflows = match operator {
    :add => @combine(into, mask, left, right, (_, a, b) => {
      sums = vectors.add(a, b)
      (sums, wrapped(a, b, sums))
    })
    :subtract => @combine(into, mask, left, right, (_, a, b) => {
      differences = vectors.subtract(a, b)
      (differences, wrapped(differences, b, a))
    })
    :multiply => @combine(into, mask, left, right, (_, a, b) => multiply(a, b))
    :divide => @combine(into, mask, left, right, divide)
    :smaller => @combine(into, mask, left, right, (_, a, b) => (vectors.smaller(a, b), 0))
    :larger => @combine(into, mask, left, right, (_, a, b) => (vectors.larger(a, b), 0))
    :compare(comparison) => @combine(into, mask, left, right, (picks, a, b) => {
      (vectors.masked(vectors.all(1), vectors.compare(comparison, picks, a, b)), 0)
    })
  }

  lanes.stop(overflows, :overflow)
}

// Picks the lanes where adding `a` and `b` wrapped, which gives a sum with the sign of neither.
inline fn wrapped(a: Vector, b: Vector, sums: Vector) -> Picks {
  vectors.pick(lane => ((a[lane] ^ sums[lane]) & (b[lane] ^ sums[lane])) < 0)
}

inline fn multiply(a: Vector, b: Vector) -> (Vector, Picks) {
  products = vectors.of(lane => a[lane] *% b[lane])
  highs = vectors.of(lane => i32((Int(a[lane]) * b[lane]) >> 32))
  (products, vectors.pick(lane => highs[lane] != (products[lane] >> 31)))
}

// Vector units can't divide integers, so this goes a lane at a time.
inline fn divide(picks: Picks, a: Vector, b: Vector) -> (Vector, Picks) {
  overflows = vectors.pick(lane => a[lane] == i32.min_value() and b[lane] == -1)
  safe = picks & ~overflows
  (
    vectors.of(lane => if vectors.has(safe, lane) { a[lane].floor_div(b[lane]) } else { 0 }),
    overflows,
  )
}
