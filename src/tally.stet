// Counts how trials ended.
import ./trial { Ending, TrialNumber }

pub data Entry { ending: Ending, count: Int, first_trial: TrialNumber } where count >= 1

const hint_count = 1024

pub type Tally {
  pub readonly trials: Int = 0,
  pub readonly entries: List<Entry> = [],
  positions: Map<Ending, Size> = Map(),

  // Where an ending with this key was last found. That saves hashing nearly every trial.
  hints: List<Size> = List.filled(hint_count, 0),
}
  // Every trial is counted once.
  claim @entries.sum(entry => entry.count) == @trials

  // Each ending has one entry.
  claim every at in 0..@entries.size { @positions.get(@entries[at].ending) == at }
  claim every ending, at in @positions { at < @entries.size and @entries[at].ending == ending }

pub fn Tally.new() -> Tally {
  claim result.trials == 0 and result.entries.is_empty()

  Tally {}
}

pub spec fn Tally.count_of(self, ending: Ending) -> Int { count_in(@entries, ending) }

pub spec fn count_in(entries: [Entry], ending: Ending) -> Int {
  entries.sum(entry => if entry.ending == ending { entry.count } else { 0 })
}

inline fn hint_key(ending: Ending) -> Size {
  match ending {
    :finished(result) => Int(result) & (hint_count - 1)
    :stopped(stop) => hint_count / 2 + Int(stop)
  }
}

// Trials may be added in any order.
pub inline fn Tally.add(edit self, added: Entry) {
  claim @trials == old @trials + added.count

  // The trials count for their own ending and for no other. So a stopped roll is never an outcome.
  claim every ending: Ending {
    @count_of(ending)
      == (old self).count_of(ending) + if ending == added.ending { added.count } else { 0 }
  }

  key = hint_key(added.ending)
  var at = @hints[key]
  if at >= @entries.size or @entries[at].ending != added.ending {
    at = @positions.get_or_insert(added.ending, @entries.size)
    @hints[key] = at
  }

  if at == @entries.size {
    @entries.push(added)
  } else {
    @entries[at].count += added.count
    if added.first_trial < @entries[at].first_trial { @entries[at].first_trial = added.first_trial }
  }

  @trials += added.count
}

pub fn Tally.merge(edit self, later: Tally) {
  claim @trials == old @trials + later.trials
  claim every ending: Ending {
    @count_of(ending) == (old self).count_of(ending) + later.count_of(ending)
  }

  for at, entry in later.entries {
    invariant @trials == old @trials + later.entries[..at].sum(done => done.count)
    invariant every ending: Ending {
      @count_of(ending) == (old self).count_of(ending) + count_in(later.entries[..at], ending)
    }

    @add(entry)
  }
}
