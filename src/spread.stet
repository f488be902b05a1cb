// A run's outcomes in order, with the stopped rolls set apart.
import ./tally { Tally, count_in }
import ./trial { Stop, TrialNumber }

pub data Outcome { value: i32, count: Int, first_trial: TrialNumber } where count >= 1
pub data Stopped { stop: Stop, count: Int, first_trial: TrialNumber } where count >= 1

pub type Spread {
  pub readonly trials: TrialNumber,
  pub readonly outcomes: List<Outcome>,
  pub readonly stopped: List<Stopped>,
} where every i in 1..outcomes.size { outcomes[i - 1].value < outcomes[i].value }
  claim @outcomes.sum(outcome => outcome.count) + @stopped.sum(stopped => stopped.count) == @trials

spec fn rolls_of(outcomes: [Outcome], value: i32) -> Int {
  outcomes.sum(outcome => if outcome.value == value { outcome.count } else { 0 })
}

spec fn rolls_stopped_by(stopped: [Stopped], stop: Stop) -> Int {
  stopped.sum(each => if each.stop == stop { each.count } else { 0 })
}

pub fn Spread.new(tally: Tally) -> Spread {
  claim result.trials == tally.trials
  claim every value: i32 {
    rolls_of(result.outcomes, value) == tally.count_of(:finished(value))
  }

  claim every stop: Stop {
    rolls_stopped_by(result.stopped, stop) == tally.count_of(:stopped(stop))
  }

  var outcomes = List<Outcome>(), stopped = List<Stopped>()
  for at, entry in tally.entries {
    invariant outcomes.sum(each => each.count) + stopped.sum(each => each.count)
      == tally.entries[..at].sum(each => each.count)
    invariant every value: i32 {
      rolls_of(outcomes, value) == count_in(tally.entries[..at], :finished(value))
    }

    invariant every stop: Stop {
      rolls_stopped_by(stopped, stop) == count_in(tally.entries[..at], :stopped(stop))
    }

    (count, first_trial) = (entry.count, entry.first_trial)
    match entry.ending {
      :finished(value) => outcomes.push(Outcome { value, count, first_trial })
      :stopped(stop) => stopped.push(Stopped { stop, count, first_trial })
    }
  }

  outcomes.sort_by(outcome => outcome.value)
  stopped.sort_by(each => each.first_trial)
  Spread { trials: tally.trials, outcomes, stopped }
}

pub spec fn rolls(outcomes: [Outcome]) -> Int { outcomes.sum(outcome => outcome.count) }

pub spec fn rolls_below(outcomes: [Outcome], value: Int) -> Int {
  outcomes.sum(outcome => if outcome.value < value { outcome.count } else { 0 })
}

pub spec fn is_rising(outcomes: [Outcome]) -> Bool {
  every i in 0..outcomes.size {
    every j in 0..i { outcomes[j].value < outcomes[i].value }
  }
}

pub proof fn rolls_before(outcomes: [Outcome], at: Int) {
  require 0 <= at < outcomes.size, is_rising(outcomes)
  claim rolls_below(outcomes, outcomes[at].value) == rolls(outcomes[..at])
  claim rolls_below(outcomes, outcomes[at].value + 1) == rolls(outcomes[..at]) + outcomes[at].count
}

// The number of trials that weren't stopped.
pub fn Spread.finished(self) -> Int { @outcomes.sum(outcome => outcome.count) }

// Whether this is the finished rolls' mean, to the nearest hundredth. A tie goes away from zero.
pub spec fn Spread.has_mean(self, hundredths: Int) -> Bool {
  total = @outcomes.sum(outcome => outcome.value * outcome.count)
  error = 2 * (hundredths * rolls(@outcomes) - 100 * total)
  error.abs() < rolls(@outcomes)
    or error == if total < 0 { -rolls(@outcomes) } else { rolls(@outcomes) }
}

pub fn Spread.mean_in_hundredths(self) -> Int {
  require not @outcomes.is_empty()
  claim @has_mean(result)

  var total = i128(0)
  for outcome in @outcomes { total += i128(outcome.value) * i128(outcome.count) }
  finished = i128(@finished())
  size = Int((200 * max(total, -total) + finished) / (2 * finished))
  if total < 0 { -size } else { size }
}

// Whether fewer than half of the finished rolls are lower, and no more than half are higher.
pub spec fn Spread.has_median(self, value: Int) -> Bool {
  2 * rolls_below(@outcomes, value) < rolls(@outcomes) <= 2 * rolls_below(@outcomes, value + 1)
}

pub fn Spread.median(self) -> Outcome {
  require not @outcomes.is_empty()
  claim @outcomes.has(result) and @has_median(result.value)

  rank = (@finished() - 1) / 2
  var below = 0
  for at, outcome in @outcomes {
    invariant below == rolls(@outcomes[..at]) and below <= rank

    proof rolls_before(@outcomes, at)
    below += outcome.count
    if rank < below { return outcome }
  }

  panic("the rank is less than the number of finished rolls")
}

// The rank of one of `count` even steps. The first step is at rank 0, and the last at `last_rank`.
spec fn rank_of_step(step: Int, count: Int, last_rank: Int) -> Int {
  opaque

  require count >= 2

  last_rank * step / (count - 1)
}

// Whether this is the roll at such a step, with the finished rolls in order.
spec fn Spread.has_at_step(self, value: Int, step: Int, count: Int) -> Bool {
  require count >= 2

  rank = rank_of_step(step, count, rolls(@outcomes) - 1)
  rolls_below(@outcomes, value) <= rank < rolls_below(@outcomes, value + 1)
}

// Rounding `rolled * (count - 1) / last_rank` up counts the steps among the lowest `rolled` rolls.
proof fn steps_reached(reached: Int, rolled: Int, count: Int, last_rank: Int) {
  require 2 <= count <= last_rank, 0 <= rolled <= last_rank + 1
  require (reached - 1) * last_rank < rolled * (count - 1) <= reached * last_rank
  claim 0 <= reached <= count and if rolled > last_rank { reached == count }
  claim every step in 0..count {
    (step < reached) == (rank_of_step(step, count, last_rank) < rolled)
  }
}

// Picks up to `count` different outcomes, evenly from the lowest roll to the highest. A single one
// is the median, and if there's room for them all, none is left out.
pub fn Spread.samples(self, count: Int) -> List<Outcome> {
  require count >= 0
  claim result.size <= count and is_rising(result)
  claim every sample in result { @outcomes.has(sample) }
  claim if count >= @outcomes.size { result == @outcomes }
  claim if 1 == count < @outcomes.size { result.size == 1 and @has_median(result[0].value) }

  // Each sample is at a step, and each step has its sample.
  claim if 2 <= count < @outcomes.size {
    every sample in result {
      any step in 0..count { @has_at_step(sample.value, step, count) }
    }
  }

  claim if 2 <= count < @outcomes.size {
    every step in 0..count {
      any sample in result { @has_at_step(sample.value, step, count) }
    }
  }

  if count == 0 or @outcomes.is_empty() { return [] }
  if count == 1 { return [@median()] }
  if count >= @outcomes.size { return @outcomes }

  // `reached` counts the steps that are among the rolls so far.
  last_rank = @finished() - 1
  var picked = List<Outcome>(), rolled = 0, earlier = 0
  for at, outcome in @outcomes {
    invariant rolled == rolls(@outcomes[..at])
    invariant every step in 0..count {
      (step < earlier) == (rank_of_step(step, count, last_rank) < rolled)
    }

    invariant picked.size <= earlier <= count and is_rising(picked)
    invariant every sample in picked { @outcomes[..at].has(sample) }
    invariant every sample in picked {
      any step in 0..earlier { @has_at_step(sample.value, step, count) }
    }

    invariant every step in 0..earlier {
      any sample in picked { @has_at_step(sample.value, step, count) }
    }

    proof rolls_before(@outcomes, at)
    rolled += outcome.count
    reached = rolled.mul_div(count - 1, last_rank, :ceiling) else panic("a share always fits")
    proof steps_reached(reached, rolled, count, last_rank)
    prove every step in earlier..reached { @has_at_step(outcome.value, step, count) }
    if reached > earlier { picked.push(outcome) }
    earlier = reached
  }

  picked
}
