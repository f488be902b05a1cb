// Runs a program's steps on a batch of trials, one in each lane.
import ./cup { Cup }
import ./histogram { Histogram }
import ./lanes { Lanes }
import ./matches { PoolVariable }
import ./measures
import ./pools { Pools, Wanted }
import ./procedure { Slot }
import ./registers { Registers }
import ./rows { Mask, Row, lane_count }
import ./steps { Faces, Measure, Program, Register }
import ./trial { Ended, Ending, Setup, TrialNumber, times_ended, with_ending }

// A machine is used for many batches, so that its lists are only allocated once. Its variables
// needn't be cleared between trials or attempts, since the parser lets nothing be read before it's
// set.
pub type Machine {
  pub readonly lanes: Lanes,
  pub readonly registers: Registers,
  result: Register,
  cup: Cup = Cup(),
  pools: Pools = Pools(),
  pool_variables: List<PoolVariable>,
  pub readonly masks: List<Mask> = [],
}

// The trials that ended in the last run.
pub spec fn Machine.ended(self) -> List<Ended> { @lanes.ended(@results(), lane_count) }

spec fn Machine.results(self) -> Row { @registers.rows.get(@result) else rows.zeros }

// How many lanes are running a trial.
pub spec fn Machine.still_rolling(self, trial: Int) -> Int { @lanes.still_rolling(trial) }

pub fn Machine.new(program: Program) -> Machine {
  claim result.lanes.setup == program.setup
  claim every trial: Int { result.still_rolling(trial) == 0 }

  Machine {
    lanes: Lanes(program.setup),
    registers: Registers(program.registers),
    result: program.result,
    pool_variables: List.filled(program.pool_slots, PoolVariable()),
  }
}

// Counts the trials that ended in the last run.
pub inline fn Machine.count(self, edit histogram: Histogram) {
  claim every ending: Ending {
    histogram.count_of(ending) == (old histogram).count_of(ending) + with_ending(@ended(), ending)
  }

  proof lanes.ended_is_complete(@lanes, @results())
  histogram.add(@lanes, @registers.rows[@result])
}

// The number of trials that have begun and not ended.
pub simd fn Machine.running(self) -> Size {
  claim if result == 0 {
    every trial: Int { @still_rolling(trial) == 0 }
  }

  rows.count(@lanes.running)
}

// Begins `count` more trials, from `first` on, of the program that the machine was made for. Trials
// may be left running in its main loop or waiting to restart, and the next run goes on with them.
pub fn Machine.run(edit self, program: Program, first: Int, count: Size) {
  // No trial is lost or repeated, whatever the steps are.
  claim every trial: Int {
    times_ended(@ended(), trial) + @still_rolling(trial)
      == (old self).still_rolling(trial) + Int(first <= trial < first + count)
  }

  // A lane whose attempt was thrown away has nothing to count.
  claim every lane in 0..lane_count {
    if rows.selects(@lanes.restarting, lane) { @lanes.ending_in(lane, @results()) is none }
  }

  @lanes.begin(first, count)
  @follow_steps(program)
  proof lanes.ended_is_complete(@lanes, @results())
}

simd fn Machine.follow_steps(edit self, program: Program) {
  claim @lanes.numbers == old @lanes.numbers

  // Refilling has a cost, so it waits until a quarter of the lanes have left the main loop.
  few = rows.count(@lanes.running) * 3 / 4
  var newcomers = rows.nobody
  var next: Size = 0
  while next < program.steps.size {
    next += 1
    match program.steps[next - 1] {
      :set(into, value) => @registers.set(into, @lanes.active, value)
      :apply(into, operator, left, right) =>
        @registers.apply(edit @lanes, into, operator, left, right)
      :roll_handful(into, size, handful) => {
        match size {
          :constant(dice) => @cup.fill(edit @lanes, dice)
          :register(row) => @cup.fill_each(edit @lanes, @registers.rows[row])
        }

        @cup.roll(edit @lanes, handful, edit @registers.rows[into])
      }
      :add_dice(into, from, dice, subtracts) =>
        @registers.add_dice(edit @lanes, into, from, dice, subtracts)
      :finish => @lanes.finish()
      :restart => @lanes.restart()
      :roll(size, sides) =>
        @pools.roll(edit @lanes, @registers.numbers(size), @registers.numbers(sides))
      :load_pool(slot) => @pools.load(@pool_variables[slot].dice, @lanes.active)
      :store_pool(slot, appends) => @pool_variables[slot].store(edit @pools, @lanes, appends)
      :join => @pools.join(edit @lanes)
      :measure(into, measure, variable) => @measure(into, measure, variable)
      :choose_ranked(end, size) =>
        @pools.choose_ranked(@lanes.active, end, @registers.numbers(size))
      :choose_showing(faces) => @pools.choose_showing(@wanted(faces))
      :keep_chosen => @pools.filter(keeps_chosen: true)
      :drop_chosen => @pools.filter(keeps_chosen: false)
      :reroll_chosen => @pools.reroll_chosen(edit @lanes)
      :reroll_repeatedly(faces) => {
        wanted = @wanted(faces)
        @pools.reroll_repeatedly(edit @lanes, wanted)
      }
      :explode(faces) => {
        wanted = @wanted(faces)
        @pools.explode(edit @lanes, wanted)
      }
      :compound(faces) => {
        wanted = @wanted(faces)
        @pools.compound(edit @lanes, wanted)
      }
      :fork => @masks.push(@lanes.active)
      :narrow(comparison, left, right) =>
        @lanes.activate(@registers.compare(comparison, @lanes.active, left, right))
      :narrow_by_die(cut) => @lanes.narrow_by_die(cut)
      :switch => {
        saved = @masks.last() else panic("a switch follows a fork")
        @lanes.activate(rows.without(saved, @lanes.active))
      }
      :rejoin => @lanes.activate(@masks.pop() else panic("a rejoin follows a fork"))
      :forget => _ = @masks.pop()
      :resume => {
        newcomers = copy @lanes.active
        @lanes.activate(rows.without(@lanes.running, newcomers))
      }
      :admit => @lanes.activate(rows.either(@lanes.active, replace(edit newcomers, rows.nobody)))
      :loop_or_pause(top) => if rows.count(@lanes.active) > few {
        next = top
      } else {
        @lanes.activate(rows.without(@lanes.running, @lanes.active))
      }
      :spend_pass => @lanes.spend_pass(@lanes.active)
      :skip_if_idle(target) => if not rows.has_any(@lanes.active) { next = target }
      :jump(target) => next = target
    }
  }

  if rows.has_any(@lanes.active) { panic("the parser lets no roll end without a result") }
}

inline fn Machine.wanted(self, faces: Faces) -> Wanted {
  match faces {
    :top_face => :top_face
    :compared(comparison, operand) => :compared(comparison, @registers.numbers(operand))
  }
}

inline fn Machine.measure(edit self, into: Register, measure: Measure, variable: Slot?) {
  pool = if variable is some(slot) { @pool_variables[slot].dice[..] } else { @pools.top() }
  active = @lanes.active
  match measure {
    :total => @lanes.stop(measures.total(pool, active, edit @registers.rows[into]), :overflow)
    :total_kept(end, kept) => @lanes.stop(
      measures.total_kept(pool, end, kept, active, edit @registers.rows[into]),
      :overflow,
    )
    :size => measures.size(pool, active, edit @registers.rows[into])
    :count(faces) => {
      wanted = @wanted(faces)
      measures.count(pool, wanted, active, edit @registers.rows[into])
    }
    :matches => if variable is some(slot) {
      @pool_variables[slot].find_matches(active, edit @registers.rows[into])
    } else {
      matches.afresh(pool, active, edit @registers.rows[into])
    }
  }

  if variable is none { @pools.discard() }
}
