// What a trial is given, and how it can end.

// Trials are counted from 1. The limit keeps a count times a rate within 64 bits.
pub const max_trials = 1_000_000_000_000
pub type TrialNumber = Int where 1 <= it <= max_trials

// `--replay` holds the explanation of every pass in memory.
pub type LoopLimit = Int where 0 <= it <= 1_000_000

// A stored die takes 2 KB across the lanes. So the largest pool takes 40 MB on each core, and up to
// about 20 times that while it has gaps.
pub type DiceLimit = Int where 1 <= it <= 20_000

pub data Setup {
  seed: u64 = 1,
  loop_limit: LoopLimit = 100,   // passes in one trial: its loops, chain reactions and restarts
  dice_limit: DiceLimit = 1000,  // dice in one pool
}

pub table Stop     | cause: Str {
  loop_limit       | "the loop limit"
  dice_limit       | "the dice limit"
  impossible_die   | "a die with an impossible number of sides"
  division_by_zero | "a division by zero"
  overflow         | "a number too large to hold"
}

pub type Ending = finished(i32) | stopped(Stop)

// Proofs keep a list of these, to say what the counts are counts of.
pub data Ended { trial: Int, ending: Ending }

pub spec fn times_ended(log: [Ended], trial: Int) -> Int {
  log.count(ended => ended.trial == trial)
}

pub spec fn with_ending(log: [Ended], ending: Ending) -> Int {
  log.count(ended => ended.ending == ending)
}
