// Finds the target number whose success rate is closest to one that's asked for, and the success
// rate of a target that's named.
import ./lists { Whole }
import ./spread { Outcome, Spread, is_rising, rolls, rolls_below }

pub type Percentage = Decimal(4)
pub type Rate = Percentage where 0 <= it <= 100

// A rate of 100%, in a Rate's units.
const certain = 1_000_000

// What a roll has to do to succeed against a target.
pub table Goal | heading: Str | suffix: Str {
  at_least     | "At least"   | "or more"
  at_most      | "At most"    | "or less"
}

// What the user asks of a run: targets for these rates, and the rates of the named targets.
pub data Questions { goal: Goal, rates: List<Rate>, named: Set<Whole> }

pub data Target { number: i32, successes: Int }

pub spec fn meets(goal: Goal, value: Int, number: Int) -> Bool {
  if goal is :at_least { value >= number } else { value <= number }
}

pub spec fn is_easier(goal: Goal, number: Int, other: Int) -> Bool {
  if goal is :at_least { number < other } else { number > other }
}

pub spec fn successes(outcomes: [Outcome], goal: Goal, number: Int) -> Int {
  outcomes.sum(outcome => if meets(goal, outcome.value, number) { outcome.count } else { 0 })
}

// The number needn't have come up.
pub fn count_successes(spread: Spread, goal: Goal, number: Int) -> Int {
  claim result == successes(spread.outcomes, goal, number)

  // Whatever the target, the stopped rolls are among the failures.
  claim 0 <= result <= spread.trials - spread.stopped.sum(stopped => stopped.count)

  spread.outcomes.sum(outcome => {
    is_met = if goal is :at_least { outcome.value >= number } else { outcome.value <= number }
    if is_met { outcome.count } else { 0 }
  })
}

pub fn Questions.named_in_order(self) -> List<Whole> {
  // Each target is there once, and they go from easy to hard.
  claim every number: Whole { result.has(number) == @named.has(number) }
  claim every at in 1..result.size { is_easier(@goal, result[at - 1], result[at]) }

  rising = @named.keys().sorted()
  if @goal is :at_least { rising } else { rising.reversed() }
}

// How far a target's success rate is from the rate, scaled to be a whole number.
pub spec fn miss(spread: Spread, goal: Goal, number: Int, rate: Rate) -> Int {
  (successes(spread.outcomes, goal, number) * 1_000_000 - rate.units * spread.trials).abs()
}

pub fn closest(spread: Spread, goal: Goal, rate: Rate) -> Target? {
  claim (result is none) == spread.outcomes.is_empty()

  // The target came up, so it can be met, and its successes are the rolls that did meet it.
  claim if result is some(target) {
    (any outcome in spread.outcomes { outcome.value == target.number })
      and target.successes == successes(spread.outcomes, goal, target.number)
  }

  // No other result is closer, and none that's easier is as close.
  claim if result is some(target) {
    every outcome in spread.outcomes { beats(spread, goal, rate, target.number, outcome.value) }
  }

  finished = spread.finished()
  var best: Target? = none, best_distance = 0, below = 0
  for at, outcome in spread.outcomes {
    invariant below == spread.outcomes[..at].sum(done => done.count)
    invariant (best is none) == (at == 0)
    invariant if best is some(target) {
      (any i in 0..at { spread.outcomes[i].value == target.number })
        and target.successes == successes(spread.outcomes, goal, target.number)
        and best_distance == miss(spread, goal, target.number, rate)
    }

    invariant if best is some(target) {
      every i in 0..at {
        beats(spread, goal, rate, target.number, spread.outcomes[i].value)
      }
    }

    proof successes_from_position(spread.outcomes, goal, at)
    meeting = if goal is :at_least { finished - below } else { below + outcome.count }
    distance = (meeting * certain - rate.units * spread.trials).abs()
    if best is none
        or distance < best_distance
        or (distance == best_distance and goal is :at_most) {
      best = Target { number: outcome.value, successes: meeting }
      best_distance = distance
    }

    below += outcome.count
  }

  best
}

pub spec fn beats(spread: Spread, goal: Goal, rate: Rate, number: Int, other: Int) -> Bool {
  if is_easier(goal, other, number) {
    miss(spread, goal, number, rate) < miss(spread, goal, other, rate)
  } else {
    miss(spread, goal, number, rate) <= miss(spread, goal, other, rate)
  }
}

// Asking for a lower success rate never gives an easier number, or one that more rolls meet.
pub proof fn harder_is_never_easier(spread: Spread, goal: Goal, hard: Rate, easy: Rate) {
  require hard <= easy
  claim if closest(spread, goal, hard) is some(a) and closest(spread, goal, easy) is some(b) {
    not is_easier(goal, a.number, b.number) and a.successes <= b.successes
  }
}

proof fn successes_from_position(outcomes: [Outcome], goal: Goal, at: Int) {
  require 0 <= at < outcomes.size
  require is_rising(outcomes)
  claim successes(outcomes, goal, outcomes[at].value)
    == if goal is :at_least {
      outcomes.sum(each => each.count) - outcomes[..at].sum(each => each.count)
    } else {
      outcomes[..at].sum(each => each.count) + outcomes[at].count
    }
}

pub proof fn successes_from_rolls_below(outcomes: [Outcome], number: Int) {
  claim successes(outcomes, :at_least, number) == rolls(outcomes) - rolls_below(outcomes, number)
  claim successes(outcomes, :at_most, number) == rolls_below(outcomes, number + 1)
}
