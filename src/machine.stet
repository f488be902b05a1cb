// Runs a program's steps on a batch of trials, one in each lane.
import ./lanes { DiceRow, Lanes }
import ./pools { Pools, Wanted }
import ./procedure { Operator }
import ./rows { Lane, Mask, Row, lane_count, zeros }
import ./steps { Faces, Operand, Program, Register }
import ./trial { Ending, Setup, TrialNumber }

// A machine is used for many batches, so that its lists are only allocated once. Its variables
// needn't be cleared in between, since the parser lets nothing be read before it's set.
pub type Machine {
  lanes: Lanes,
  pools: Pools = Pools(),
  masks: List<Mask> = [],
  registers: List<Row>,
  pool_variables: List<List<DiceRow>>,
}

pub fn Machine.new(program: Program, setup: Setup) -> Machine {
  Machine {
    lanes: Lanes(setup),
    registers: List.filled(program.registers, zeros),
    pool_variables: List.filled(program.pool_slots, List<DiceRow>()),
  }
}

// How a trial of the last batch ended.
pub inline fn Machine.ending(self, lane: Lane) -> Ending { @lanes.ending(lane) }

// Rolls `count` trials, from `first` on, of the program that the machine was made for.
pub simd fn Machine.run(edit self, program: Program, first: TrialNumber, count: Int) {
  require 0 <= count <= lane_count

  @lanes.begin(first, count)
  var next: Size = 0
  while program.steps.get(next) is some(step) {
    next += 1
    match step {
      :set(into, value) => @store(into, @read(value))
      :apply(into, operator, left, right) => {
        (lefts, rights) = (@read(left), @read(right))
        values = apply(edit @lanes, operator, lefts, rights)
        @store(into, values)
      }
      :finish => @lanes.finish(@registers[program.result])
      :roll(size, sides) => {
        (counts, all_sides) = (@read(size), @read(sides))
        @pools.roll(edit @lanes, counts, all_sides)
      }
      :load_pool(slot) => @pools.load(@pool_variables[slot], @lanes.active)
      :store_pool(slot) => @pools.store(edit @pool_variables[slot], @lanes.active)
      :join => @pools.join(edit @lanes)
      :measure(into, measure) => {
        values = match measure {
          :total => @pools.pop_total(edit @lanes)
          :size => @pools.pop_size()
          :matches => @pools.pop_matches()
        }

        @store(into, values)
      }
      :choose_ranked(end, size) => @pools.choose_ranked(end, @read(size))
      :choose_showing(faces) => @pools.choose_showing(@wanted(faces))
      :keep_chosen => @pools.filter(keeps_chosen: true)
      :drop_chosen => @pools.filter(keeps_chosen: false)
      :reroll_chosen => @pools.reroll_chosen(edit @lanes)
      :reroll_repeatedly(faces) => {
        wanted = @wanted(faces)
        @pools.reroll_repeatedly(edit @lanes, wanted)
      }
      :explode(faces) => {
        wanted = @wanted(faces)
        @pools.explode(edit @lanes, wanted)
      }
      :compound(faces) => {
        wanted = @wanted(faces)
        @pools.compound(edit @lanes, wanted)
      }
      :fork => @masks.push(@lanes.active)
      :narrow(comparison, left, right) => {
        holds = rows.compare(comparison, @read(left), @read(right))
        @lanes.activate(rows.masked(@lanes.active, holds))
      }
      :switch => {
        saved = @masks.last() else panic("a switch follows a fork")
        @lanes.activate(rows.without(saved, @lanes.active))
      }
      :rejoin => @lanes.activate(@masks.pop() else panic("a rejoin follows a fork"))
      :forget => _ = @masks.pop()
      :spend_pass => @lanes.spend_pass(@lanes.active)
      :skip_if_idle(target) => if not rows.has_any(@lanes.active) { next = target }
      :jump(target) => next = target
    }
  }
}

inline fn Machine.read(self, operand: Operand) -> Row {
  match operand {
    :constant(value) => [value; lane_count]
    :register(register) => @registers[register]
  }
}

inline fn Machine.store(edit self, into: Register, values: Row) {
  @registers[into] = rows.blend(@lanes.active, values, @registers[into])
}

inline fn Machine.wanted(self, faces: Faces) -> Wanted {
  match faces {
    :top_face => :top_face
    :compared(comparison, operand) => :compared(comparison, @read(operand))
  }
}

inline fn apply(edit lanes: Lanes, operator: Operator, left: Row, right: Row) -> Row {
  match operator {
    :add => {
      sums = rows.row_of(lane => left[lane] +% right[lane])
      lanes.stop(wrapped(left, right, sums), :overflow)
      sums
    }
    :subtract => {
      differences = rows.row_of(lane => left[lane] -% right[lane])
      lanes.stop(wrapped(differences, right, left), :overflow)
      differences
    }
    :multiply => {
      products = rows.row_of(lane => left[lane] *% right[lane])
      lanes.stop(rows.mask_of(lane => Int(left[lane]) * right[lane] != products[lane]), :overflow)
      products
    }
    :divide => divide(edit lanes, left, right)
    :smaller => rows.row_of(lane => min(left[lane], right[lane]))
    :larger => rows.row_of(lane => max(left[lane], right[lane]))
    :compare(comparison) => rows.masked(rows.compare(comparison, left, right), [1; lane_count])
  }
}

// Selects the lanes where adding `a` and `b` wrapped, which gives a sum with the sign of neither.
inline fn wrapped(a: Row, b: Row, sums: Row) -> Mask {
  rows.mask_of(lane => ((a[lane] ^ sums[lane]) & (b[lane] ^ sums[lane])) < 0)
}

// Vector units can't divide integers, so this goes a lane at a time.
inline fn divide(edit lanes: Lanes, left: Row, right: Row) -> Row {
  lanes.stop(rows.compare(:equal, right, zeros), :division_by_zero)
  lanes.stop(rows.mask_of(lane => (left[lane] == i32.min_value()) & (right[lane] == -1)), :overflow)
  rows.row_of(lane => if lanes.active[lane] == 0 { 0 } else { left[lane].floor_div(right[lane]) })
}
