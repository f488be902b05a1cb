// Shares a run's trials among the cores, and adds up how they ended.
part proofs/simulation

import parallel
import ./histogram { Histogram }
import ./machine { Machine }
import ./rows { lane_count }
import ./steps { Program }
import ./tally { Tally }
import ./trial { Ended, Ending, TrialNumber, times_ended, with_ending }
import ./witness { Nobody, Witness }

// Rolls the trials from 1 to `trials`. The result doesn't depend on the number of cores, or on
// which of them rolls what, apart from the order of its entries.
pub fn roll_trials(program: Program, trials: TrialNumber, cores: Int) -> Tally {
  require cores >= 1
  claim result.trials == trials

  workers = roll_shares(program, share_out(trials, cores), cores)
  spec log = log_of(workers)
  tally = add_up(workers)
  proof counts_add_up(tally, log, trials)
  tally
}

// The trials that come after `start`, up to and including `end`.
data Share { start: Int, end: Int } where start <= end

spec fn Share.has(self, trial: Int) -> Bool { @start < trial <= @end }

spec fn times_shared(shares: [Share], trial: Int) -> Int { shares.count(share => share.has(trial)) }

// Shares shrink as the run goes on, so that the cores finish together.
fn share_out(trials: TrialNumber, cores: Int) -> List<Share> {
  require cores >= 1

  // The shares cover the run, and don't overlap.
  claim every trial: Int { times_shared(result, trial) == Int(1 <= trial <= trials) }

  var shares = List<Share>(), start = 0
  while start < trials {
    batches = (trials - start).ceil_div(4 * cores * lane_count)
    end = min(start + batches * lane_count, trials)
    shares.push(Share { start, end })
    start = end
  }

  shares
}

// A worker's shares come in rising order, which its histogram relies on to find first trials.
type Worker {
  machine: Machine,
  histogram: Histogram = Histogram(),
  shares: List<Share> = [],
  log: ProofOnly<List<Ended>> = proof_only([]),  // what its lanes held at the end of each run
}
  // Each trial of its shares has ended once, and is counted under the ending that its lane had.
  claim every trial: Int {
    times_ended(@log, trial) == times_shared(@shares, trial) and @machine.still_rolling(trial) == 0
  }
  claim every ending: Ending { @histogram.count_of(ending) == with_ending(@log, ending) }

spec fn log_of(workers: [Worker]) -> List<Ended> {
  last = workers.last() else return []
  log_of(workers[..workers.size - 1]) + last.log
}

fn Share.roll(self, program: Program, take idle: Worker?) -> Worker {
  claim result.shares == if idle is some(worker) { worker.shares + [self] } else { [self] }

  worker = idle else Worker { machine: Machine(program) }
  var machine = take worker.machine, histogram = take worker.histogram, shares = take worker.shares
  var log = worker.log, begun = @start
  while begun < @end or machine.running() > 0 {
    invariant @start <= begun <= @end
    invariant every trial: Int {
      times_ended(log, trial) + machine.still_rolling(trial)
        == times_shared(shares, trial) + Int(@start < trial <= begun)
    }

    invariant every ending: Ending { histogram.count_of(ending) == with_ending(log, ending) }

    count = min(lane_count - machine.running(), @end - begun)
    with Witness = Nobody {} { machine.run(program, begun + 1, count) }
    log = proof_only(log + machine.ended())
    machine.count(edit histogram)
    begun += count
  }

  shares.push(self)
  Worker { machine, histogram, shares, log }
}

// The next share is the last that's waiting.
type Agenda { waiting: List<Share>, idle: List<Worker> = [] }
type Job { share: Share, worker: Worker? }

// Rolls each share on the next core that's free.
fn roll_shares(program: Program, shares: [Share], cores: Int) -> List<Worker> {
  require cores >= 1
  claim every trial: Int {
    times_ended(log_of(result), trial) == times_shared(shares, trial)
  }

  agenda = parallel.work_through(
    Agenda { waiting: shares.reversed() },
    at_once: cores,
    next: (edit agenda) => agenda.next_job(),
    run: (take job) => job.share.roll(program, take job.worker),
    finish: (edit agenda, take worker) => agenda.idle.push(worker),
  )

  // A proof can't see into `work_through`, so that it ran each job once has to be checked.
  rolled = agenda.idle.flat_map(worker => worker.shares)
  if rolled.sorted_by(share => share.start) != shares { panic("each share comes back once") }
  proof logs_match_shares(agenda.idle)
  take agenda.idle
}

fn Agenda.next_job(edit self) -> Job? {
  // No share is skipped or handed out twice, and no worker is dropped.
  claim match result {
    none => @waiting.is_empty() and identical(self, old self)
    some(job) => old @waiting == @waiting + [job.share]
      and identical(old @idle, if job.worker is some(worker) { @idle + [worker] } else { @idle })
  }

  Job { share: try @waiting.pop(), worker: @idle.pop() }
}

fn add_up(take workers: List<Worker>) -> Tally {
  claim every ending: Ending {
    result.count_of(ending) == with_ending(log_of(workers), ending)
  }

  var tally = Tally()
  for at, worker in take workers {
    counted = worker.histogram.into_tally()
    if at == 0 { tally = counted } else { tally.merge(counted) }
  }

  tally
}
