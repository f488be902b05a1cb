// Shares a run's trials among the cores, and adds up how they ended.
import parallel
import ./histogram { Histogram }
import ./machine { Machine }
import ./rows { lane_count }
import ./steps { Program }
import ./tally { Entry, Tally }
import ./trial { Setup, TrialNumber }

// There are more shares than cores, to even out the work. The result doesn't depend on this.
const share_count = 32

// Rolls the trials from 1 to `trials`.
pub fn roll_trials(program: Program, trials: TrialNumber) -> Tally {
  claim result.trials == trials

  shares = parallel.filled_by(
    share_count,
    share => roll_share(program, trials_before(share, trials), trials_before(share + 1, trials)),
  )

  var tally = Tally()
  for index, share in shares {
    invariant tally.trials == trials_before(index, trials)

    tally.merge(share)
  }

  tally
}

fn trials_before(share: Int, trials: TrialNumber) -> Int { trials * share / share_count }

// Rolls the trials that come after `start`, up to and including `end`.
fn roll_share(program: Program, start: Int, end: Int) -> Tally {
  require 0 <= start <= end
  claim result.trials == end - start

  var machine = Machine(program), histogram = Histogram(), begun = start
  while begun < end or machine.running() > 0 {
    count = min(lane_count - machine.running(), end - begun)
    machine.run(program, begun + 1, count)
    machine.count(edit histogram)
    begun += count
  }

  tally = histogram.into_tally()
  if tally.trials != end - start { panic("every trial is counted once") }
  tally
}
