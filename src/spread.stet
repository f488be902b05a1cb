// A run's outcomes in order, with the stopped rolls set apart.
import ./tally { Tally, count_in }
import ./trial { Stop, TrialNumber }

pub data Outcome { value: i32, count: Int, first_trial: TrialNumber } where count >= 1
pub data Stopped { stop: Stop, count: Int, first_trial: TrialNumber } where count >= 1

pub type Spread {
  pub readonly trials: TrialNumber,
  pub readonly outcomes: List<Outcome>,
  pub readonly stopped: List<Stopped>,
} where every i in 1..outcomes.size { outcomes[i - 1].value < outcomes[i].value }
  claim @outcomes.sum(outcome => outcome.count) + @stopped.sum(stopped => stopped.count) == @trials

spec fn rolls_of(outcomes: [Outcome], value: i32) -> Int {
  outcomes.sum(outcome => if outcome.value == value { outcome.count } else { 0 })
}

spec fn rolls_stopped_by(stopped: [Stopped], stop: Stop) -> Int {
  stopped.sum(each => if each.stop == stop { each.count } else { 0 })
}

pub fn Spread.new(tally: Tally) -> Spread {
  claim result.trials == tally.trials
  claim every value: i32 {
    rolls_of(result.outcomes, value) == tally.count_of(:finished(value))
  }

  claim every stop: Stop {
    rolls_stopped_by(result.stopped, stop) == tally.count_of(:stopped(stop))
  }

  var outcomes = List<Outcome>(), stopped = List<Stopped>()
  for at, entry in tally.entries {
    invariant outcomes.sum(each => each.count) + stopped.sum(each => each.count)
      == tally.entries[..at].sum(each => each.count)
    invariant every value: i32 {
      rolls_of(outcomes, value) == count_in(tally.entries[..at], :finished(value))
    }

    invariant every stop: Stop {
      rolls_stopped_by(stopped, stop) == count_in(tally.entries[..at], :stopped(stop))
    }

    (count, first_trial) = (entry.count, entry.first_trial)
    match entry.ending {
      :finished(value) => outcomes.push(Outcome { value, count, first_trial })
      :stopped(stop) => stopped.push(Stopped { stop, count, first_trial })
    }
  }

  outcomes.sort_by(outcome => outcome.value)
  stopped.sort_by(each => each.first_trial)
  Spread { trials: tally.trials, outcomes, stopped }
}

// The number of trials that weren't stopped.
pub fn Spread.finished(self) -> Int { @outcomes.sum(outcome => outcome.count) }

pub fn Spread.mean(self) -> F64 {
  require not @outcomes.is_empty()

  var total = 0.0
  for outcome in @outcomes { total += F64(outcome.value) * F64(outcome.count) }
  total / F64(@finished())
}

// Returns the outcome that's `part / whole` of the way from the lowest finished roll to the
// highest.
pub fn Spread.quantile(self, part: Int, whole: Int) -> Outcome {
  require not @outcomes.is_empty(), 0 <= part <= whole, whole >= 1

  var rank = (@finished() - 1).mul_div(part, whole, :floor) else panic("a share always fits")
  for outcome in @outcomes {
    if rank < outcome.count { return outcome }
    rank -= outcome.count
  }

  panic("the rank is less than the number of finished rolls")
}

// Picks up to `count` different outcomes, evenly from the lowest roll to the highest. A single one
// is the median.
pub fn Spread.samples(self, count: Int) -> List<Outcome> {
  require count >= 0

  if @outcomes.is_empty() { return [] }
  if count == 1 { return [@quantile(1, 2)] }
  if count >= @outcomes.size { return @outcomes }

  var picked = List.filled_by(count, part => @quantile(part, count - 1))
  picked.dedup()
  picked
}
