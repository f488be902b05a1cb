// Shares a run's trials among the cores, and adds up how they ended.
import parallel
import ./histogram { Histogram }
import ./machine { Machine }
import ./rows { lane_count }
import ./steps { Program }
import ./tally { Tally }
import ./trial { TrialNumber }

// Rolls the trials from 1 to `trials`. The result doesn't depend on the number of cores, or on
// which of them rolls what, apart from the order of its entries.
pub fn roll_trials(program: Program, trials: TrialNumber, cores: Int) -> Tally {
  require cores >= 1
  claim result.trials == trials

  run = parallel.work_through(
    Run { trials, cores },
    at_once: cores,
    next: (edit run) => run.next_share(),
    run: (take share) => share.roll(program),
    finish: (edit run, take worker) => run.idle.push(worker),
  )

  var tally = Tally()
  for worker in take run.idle {
    counted = worker.histogram.into_tally()
    if tally.trials == 0 { tally = counted } else { tally.merge(counted) }
  }

  if tally.trials != trials { panic("every trial is counted once") }
  tally
}

type Run { trials: TrialNumber, cores: Int, shared_out: Int = 0, idle: List<Worker> = [] }

// A worker's shares come in rising order, which its histogram relies on.
type Worker { machine: Machine, histogram: Histogram = Histogram() }

// The trials that come after `start`, up to and including `end`.
type Share { start: Int, end: Int, worker: Worker? }

// Shares shrink as the run goes on, so that the cores finish together.
fn Run.next_share(edit self) -> Share? {
  start = @shared_out
  if start == @trials { return none }

  batches = (@trials - start).ceil_div(4 * @cores * lane_count)
  @shared_out = min(start + batches * lane_count, @trials)
  Share { start, end: @shared_out, worker: @idle.pop() }
}

fn Share.roll(take self, program: Program) -> Worker {
  var worker = take @worker else Worker { machine: Machine(program) }, begun = @start
  while begun < @end or worker.machine.running() > 0 {
    count = min(lane_count - worker.machine.running(), @end - begun)
    worker.machine.run(program, begun + 1, count)
    worker.machine.count(edit worker.histogram)
    begun += count
  }

  worker
}
