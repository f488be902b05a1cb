// Why counting each trial once makes the counts add up.
part of simulation

proof fn logs_match_shares(workers: [Worker]) {
  claim every trial: Int {
    times_ended(log_of(workers), trial)
      == times_shared(workers.flat_map(worker => worker.shares), trial)
  }

  if workers.size > 0 { logs_match_shares(workers[..workers.size - 1]) }
}

proof fn counts_add_up(tally: Tally, log: [Ended], trials: TrialNumber) {
  require every trial: Int { times_ended(log, trial) == Int(1 <= trial <= trials) }
  require every ending: Ending { tally.count_of(ending) == with_ending(log, ending) }
  claim tally.trials == trials

  // The log has as many items as there are trials.
  trials_up_to(log, trials)
  prove every ended in log { 1 <= ended.trial <= trials } by {
    prove times_ended(log, ended.trial) > 0
  }

  // And each of them is in just one of the tally's entries.
  entries_up_to(tally, log, tally.entries.size)
  prove every ended in log { is_among(tally, tally.entries.size, ended.ending) }
}

proof fn trials_up_to(log: [Ended], last: Int) {
  require last >= 0, every trial in 1..last + 1 { times_ended(log, trial) == 1 }
  claim log.count(ended => 1 <= ended.trial <= last) == last

  if last > 0 { trials_up_to(log, last - 1) }
}

spec fn is_among(tally: Tally, end: Int, ending: Ending) -> Bool {
  require 0 <= end <= tally.entries.size

  any at in 0..end { tally.entries[at].ending == ending }
}

proof fn entries_up_to(tally: Tally, log: [Ended], end: Int) {
  require 0 <= end <= tally.entries.size
  require every ending: Ending { tally.count_of(ending) == with_ending(log, ending) }
  claim log.count(ended => is_among(tally, end, ended.ending))
    == tally.entries[..end].sum(entry => entry.count)

  if end > 0 {
    entries_up_to(tally, log, end - 1)
    spec last = tally.entries[end - 1]
    prove tally.count_of(last.ending) == last.count
  }
}
