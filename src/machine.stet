// Runs a program's steps on a batch of trials, one in each lane.
import ./lanes { DiceRow, Lanes }
import ./pools { Pools, Wanted }
import ./procedure { Operator }
import ./rows { Lane, Mask, Row, lane_count, zeros }
import ./steps { Faces, Program }
import ./trial { Ending, Setup, TrialNumber }

// A machine is used for many batches, so that its lists are only allocated once. Its variables
// needn't be cleared in between, since the parser lets nothing be read before it's set.
pub type Machine {
  lanes: Lanes,
  numbers: List<Row> = [],
  pools: Pools = Pools(),
  masks: List<Mask> = [],
  number_variables: List<Row>,
  pool_variables: List<List<DiceRow>>,
}

pub fn Machine.new(program: Program, setup: Setup) -> Machine {
  Machine {
    lanes: Lanes(setup),
    number_variables: List.filled(program.number_slots, zeros),
    pool_variables: List.filled(program.pool_slots, List<DiceRow>()),
  }
}

// How a trial of the last batch ended.
pub inline fn Machine.ending(self, lane: Lane) -> Ending { @lanes.ending(lane) }

// Rolls `count` trials, from `first` on, of the program that the machine was made for.
pub simd fn Machine.run(edit self, program: Program, first: TrialNumber, count: Int) {
  require 0 <= count <= lane_count

  @lanes.begin(first, count)
  var next: Size = 0
  while program.steps.get(next) is some(step) {
    next += 1
    match step {
      :push(value) => @numbers.push([value; lane_count])
      :load_number(slot) => @numbers.push(@number_variables[slot])
      :store_number(slot) => {
        values = @pop()
        @number_variables[slot] = rows.blend(@lanes.active, values, @number_variables[slot])
      }
      :apply(operator) => {
        right = @pop()
        left = @pop()
        @numbers.push(apply(edit @lanes, operator, left, right))
      }
      :finish => @lanes.finish(@pop())
      :roll => {
        sides = @pop()
        counts = @pop()
        @pools.roll(edit @lanes, counts, sides)
      }
      :load_pool(slot) => @pools.load(@pool_variables[slot], @lanes.active)
      :store_pool(slot) => @pools.store(edit @pool_variables[slot], @lanes.active)
      :join => @pools.join(edit @lanes)
      :total => @numbers.push(@pools.pop_total(edit @lanes))
      :size => @numbers.push(@pools.pop_size())
      :matches => @numbers.push(@pools.pop_matches())
      :choose_ranked(end) => @pools.choose_ranked(end, @pop())
      :choose_showing(faces) => @pools.choose_showing(@wanted(faces))
      :keep_chosen => @pools.filter(keeps_chosen: true)
      :drop_chosen => @pools.filter(keeps_chosen: false)
      :reroll_chosen => @pools.reroll_chosen(edit @lanes)
      :reroll_repeatedly(faces) => {
        wanted = @wanted(faces)
        @pools.reroll_repeatedly(edit @lanes, wanted)
      }
      :explode(faces) => {
        wanted = @wanted(faces)
        @pools.explode(edit @lanes, wanted)
      }
      :compound(faces) => {
        wanted = @wanted(faces)
        @pools.compound(edit @lanes, wanted)
      }
      :fork => @masks.push(@lanes.active)
      :narrow(skip_to) => {
        holds = rows.compare(:different, @pop(), zeros)
        @lanes.activate(rows.masked(@lanes.active, holds))
        if not rows.has_any(@lanes.active) { next = skip_to }
      }
      :switch(skip_to) => {
        saved = @masks.last() else panic("a switch follows a fork")
        @lanes.activate(rows.without(saved, @lanes.active))
        if not rows.has_any(@lanes.active) { next = skip_to }
      }
      :rejoin => @lanes.activate(@masks.pop() else panic("a rejoin follows a fork"))
      :spend_pass => @lanes.spend_pass(@lanes.active)
      :jump(target) => next = target
    }
  }
}

inline fn Machine.pop(edit self) -> Row { @numbers.pop() else panic("a step needs a number") }

inline fn Machine.wanted(edit self, faces: Faces) -> Wanted {
  match faces {
    :top_face => :top_face
    :compared(comparison) => :compared(comparison, @pop())
  }
}

inline fn apply(edit lanes: Lanes, operator: Operator, left: Row, right: Row) -> Row {
  match operator {
    :add => {
      sums = rows.row_of(lane => left[lane] +% right[lane])
      lanes.stop(wrapped(left, right, sums), :overflow)
      sums
    }
    :subtract => {
      differences = rows.row_of(lane => left[lane] -% right[lane])
      lanes.stop(wrapped(differences, right, left), :overflow)
      differences
    }
    :multiply => {
      products = rows.row_of(lane => left[lane] *% right[lane])
      lanes.stop(rows.mask_of(lane => Int(left[lane]) * right[lane] != products[lane]), :overflow)
      products
    }
    :divide => divide(edit lanes, left, right)
    :smaller => rows.row_of(lane => min(left[lane], right[lane]))
    :larger => rows.row_of(lane => max(left[lane], right[lane]))
    :compare(comparison) => rows.masked(rows.compare(comparison, left, right), [1; lane_count])
  }
}

// Selects the lanes where adding `a` and `b` wrapped, which gives a sum with the sign of neither.
inline fn wrapped(a: Row, b: Row, sums: Row) -> Mask {
  rows.mask_of(lane => ((a[lane] ^ sums[lane]) & (b[lane] ^ sums[lane])) < 0)
}

// Vector units can't divide integers, so this goes a lane at a time.
inline fn divide(edit lanes: Lanes, left: Row, right: Row) -> Row {
  lanes.stop(rows.compare(:equal, right, zeros), :division_by_zero)
  lanes.stop(rows.mask_of(lane => (left[lane] == i32.min_value()) & (right[lane] == -1)), :overflow)
  rows.row_of(lane => if lanes.active[lane] == 0 { 0 } else { left[lane].floor_div(right[lane]) })
}
