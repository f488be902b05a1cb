// A batch of trials, one in each lane: their streams, which of them are taking part in the current
// step, and how they ended.
part proofs/lanes

import ./dice { Stream }
import ./generators { Deck, Generator, Seeder, new_stream }
import ./handfuls { Cut }
import ./rows { Lane, Mask, Row, group_count, lane_count, nobody, selects }
import ./trial { Ended, Ending, Setup, Stop, TrialNumber, max_trials, times_ended, with_ending }
import ./vectors { width }
import ./witness { Witness }

// Once a run's last trial has begun, the next is one past it.
type NextTrial = Int where 1 <= it <= max_trials + 1

// Rows are boxed so that each vector has a cache line to itself.
pub type Lanes {
  pub readonly setup: Setup,
  pub readonly active: Mask = nobody,  // taking part in the current step. The others wait
  pub readonly running: Mask = nobody,  // with a trial that hasn't ended
  pub readonly restarting: Mask = nobody,  // running, and waiting to begin another attempt
  pub readonly finished: Mask = nobody,  // with a result
  pub readonly stopped: List<Mask> = List.filled(Stop.all.size, nobody),  // for each Stop
  // The number of each lane's trial, if it has one. The code only keeps the low bits.
  pub readonly numbers: ProofOnly<List<Int?>> = proof_only(List<Int?>.filled(lane_count, none)),
  next_trial: Int = 1,
  trials: Box<Row> = Box.of(rows.zeros),  // the low 32 bits of each one's number
  deck: Box<Deck<lane_count + width>> = Box.of(Deck<lane_count + width>()),
  passes_left: List<Mask>,  // in binary, with a mask for each digit, from the lowest
  pub streams: Box<[Generator; group_count]> = Box.of([generators.idle; group_count]),
}
  claim @stopped.size == Stop.all.size and @numbers.size == lane_count

  // Whatever steps are run, a lane's trial is either running or has just one ending.
  claim every lane in 0..lane_count {
    Int(selects(@running, lane)) + Int(selects(@finished, lane)) + stops_in(@stopped, lane)
      == Int(@numbers[lane] is not none)
  }

  claim every lane in 0..lane_count {
    if selects(@active, lane) { selects(@running, lane) }
  }

  // A thrown-away attempt takes part in no step and gets no ending, since its trial is running.
  claim every lane in 0..lane_count {
    if selects(@restarting, lane) { selects(@running, lane) and not selects(@active, lane) }
  }

  // Nothing brings it back before the next trials begin, at the first step.
  claim every method except [begin] {
    every lane in 0..lane_count {
      if selects(old @restarting, lane) { selects(@restarting, lane) }
    }
  }

  // Until the next trials begin, a lane that isn't active can't end, and one that has ended stays
  // that way. So a stopped roll never goes on to finish.
  claim every method except [begin] {
    every lane in 0..lane_count {
      if not selects(old @active, lane) {
        selects(@finished, lane) == selects(old @finished, lane)
          and has_same_stops(@stopped, old @stopped, lane)
      }
    }
  }

spec fn has_same_stops(stopped: [Mask], before: [Mask], lane: Int) -> Bool {
  stopped.size == before.size
    and every stop, mask in stopped { selects(mask, lane) == selects(before[stop], lane) }
}

pub spec fn stops_in(stopped: [Mask], lane: Int) -> Int {
  claim result >= 0

  stopped.count(mask => selects(mask, lane))
}

// How many lanes have a trial, whether it's running or has just ended.
pub spec fn Lanes.holding(self, trial: Int) -> Int {
  range_list(0, lane_count).count(lane => @numbers[lane] == trial)
}

pub spec fn Lanes.still_rolling(self, trial: Int) -> Int {
  range_list(0, lane_count).count(lane => @numbers[lane] == trial and selects(@running, lane))
}

pub spec fn Lanes.stopped_by(self, stop: Stop) -> Int { rows.rank(@stopped[Int(stop)], lane_count) }

// How many of the lanes have just had an ending.
pub spec fn Lanes.count_of(self, ending: Ending, results: Row) -> Int {
  match ending {
    :finished(value) => rows.showing(@finished, results, value)
    :stopped(stop) => @stopped_by(stop)
  }
}

pub spec fn Lanes.ending_in(self, lane: Lane, results: Row) -> Ending? {
  if selects(@finished, lane) { return :finished(rows.get(results, lane)) }
  :stopped(Stop.all[try @stopped.find_where(mask => selects(mask, lane))])
}

// The trials that have just ended in the lanes before `end`, each with its lane's ending.
pub spec fn Lanes.ended(self, results: Row, end: Int) -> List<Ended> {
  require 0 <= end <= lane_count

  if end == 0 { return [] }
  if @numbers[end - 1] is some(trial) and @ending_in(end - 1, results) is some(ending) {
    return @ended(results, end - 1) + [Ended { trial, ending }]
  }

  @ended(results, end - 1)
}

pub fn Lanes.new(setup: Setup) -> Lanes {
  claim result.running == nobody and result.setup == setup

  Lanes { setup, passes_left: List.filled(setup.loop_limit.bit_width(), nobody) }
}

// Begins `count` trials, from `first` on, in lanes that aren't running one. Those become the
// active lanes, along with the ones that were waiting to restart. The trials that are running have
// to be the latest before `first`.
pub simd fn Lanes.begin(edit self, first: NextTrial, count: Size) {
  require count <= lane_count - rows.count(@running)

  // Each new trial gets one lane, and none that's running loses its own.
  claim every trial: Int {
    @holding(trial) == (old self).still_rolling(trial) + Int(first <= trial < first + count)
  }

  // A new trial starts with the stream that its replay does, and a running one keeps its stream.
  claim every lane in 0..lane_count {
    if selects(old @running, lane) {
      @numbers[lane] == (old @numbers)[lane] and @stream_in(lane) == (old self).stream_in(lane)
    } else if @numbers[lane] is some(trial) {
      selects(@active, lane) and @stream_in(lane) == new_stream(@setup.seed, trial)
    }
  }

  // Of the running trials, just those that threw an attempt away begin again.
  claim @restarting == nobody
  claim every lane in 0..lane_count {
    if selects(old @running, lane) { selects(@active, lane) == selects(old @restarting, lane) }
  }

  free = rows.without(rows.everyone, @running)
  fresh = rows.first_lanes(free, count)
  proof {
    rows.rank_of_others(@running, free, lane_count)
    rows.rank_of_first(free, count, fresh, lane_count)
    all_are_free(@running, free, fresh, count)
  }

  if rows.has_any(@running) { @fill_gaps(fresh, first, count) } else { @fill(first, count) }
  for place, edit digit in @passes_left {
    digit = if ((@setup.loop_limit >> place) & 1) == 1 {
      rows.either(digit, fresh)
    } else {
      rows.without(digit, fresh)
    }
  }

  @next_trial = first + count
  @numbers = proof_only(numbered(@numbers, @running, fresh, first))
  proof each_gets_a_lane(old @numbers, @running, fresh, first, lane_count)
  (@active, @running) = (rows.either(@restarting, fresh), rows.either(@running, fresh))
  (@restarting, @finished) = (nobody, nobody)
  @stopped.fill(nobody)
  prove every lane in 0..lane_count { stops_in(@stopped, lane) == 0 }
}

pub fn Lanes.stream_in(self, lane: Lane) -> Stream {
  @streams[lane / width].stream_in(lane % width)
}

inline fn Lanes.fill(edit self, first: NextTrial, count: Size) {
  claim every lane in 0..lane_count {
    if lane < count { @stream_in(lane) == new_stream(@setup.seed, first + lane) }
  }

  var seeder = Seeder(@setup.seed, u64(first))
  var trials = vectors.of(lane => i32.wrap(first) +% i32(lane))
  for group in 0..count.ceil_div(width) {
    invariant seeder.is_at(@setup.seed, first + group * width)
    invariant every done in 0..group {
      every lane in 0..width {
        @streams[done].stream_in(lane) == new_stream(@setup.seed, first + done * width + lane)
      }
    }

    @streams[group] = seeder.next()
    @trials[group] = trials
    trials = vectors.add(trials, vectors.all(width))
  }
}

// Seeding costs as much as several dice, so it's done in full vectors, which are then dealt out.
inline fn Lanes.fill_gaps(edit self, fresh: Mask, first: NextTrial, count: Size) {
  proved require rows.rank(fresh, lane_count) == count
  claim every lane in 0..lane_count {
    @stream_in(lane)
      == if selects(fresh, lane) {
        new_stream(@setup.seed, first + rows.rank(fresh, lane))
      } else {
        (old self).stream_in(lane)
      }
  } by {
    rows.rank_in_group(fresh, lane / width, lane % width)
  }

  var seeder = Seeder(@setup.seed, u64(first)), dealt: Size = 0
  for group in 0..count.ceil_div(width) {
    invariant seeder.is_at(@setup.seed, first + group * width)
    invariant every at in 0..group * width {
      @deck.stream_at(at) == new_stream(@setup.seed, first + at)
    }

    @deck.put(group * width, seeder.next())
  }

  // A `for` over the groups would be unrolled, which takes 200 KB of code.
  var group = 0
  while dealt < count {
    invariant 0 <= group <= group_count and dealt == rows.rank(fresh, group * width)
    invariant every later in group..group_count { @streams[later] == (old @streams)[later] }
    invariant every done in 0..group {
      every lane in 0..width {
        @streams[done].stream_in(lane)
          == if vectors.has(fresh[done], lane) {
            new_stream(
              @setup.seed,
              first + rows.rank(fresh, done * width) + vectors.rank(fresh[done], lane),
            )
          } else {
            (old @streams)[done].stream_in(lane)
          }
      }
    }

    picks = fresh[group]
    proof group_is_dealt(fresh, group)
    ranks = vectors.ranks(picks)
    @deck.deal(dealt, ranks, picks, edit @streams[group])
    vectors.update(
      edit @trials[group],
      picks,
      vectors.add(ranks, vectors.all(i32.wrap(first + dealt))),
    )
    dealt += picks.count_ones()
    group += 1
  }

  prove every lane in group * width..lane_count { not selects(fresh, lane) } by {
    rows.rank_rises(fresh, lane, lane_count)
  }
}

// Makes the selected lanes the active ones, apart from those whose trials or attempts have ended.
pub inline fn Lanes.activate(edit self, mask: Mask) {
  @active = rows.without(rows.both(mask, @running), @restarting)
}

// Rolls a die in the active lanes, and makes those wait where it's on the wrong side of the cut.
pub simd fn Lanes.narrow_by_die(edit self, cut: Cut) {
  :from(boundary) | :below(boundary) = cut
  high = rows.select(@active, (group, picks) => {
    var stream = @streams[group]
    bits = stream.draw(picks)
    Witness.compared(stream, picks, bits, boundary)
    @streams[group] = stream
    generators.reaching(picks, bits, boundary)
  })

  @active = if cut is :from(_) { high } else { rows.without(@active, high) }
}

// Ends the active lanes' trials.
pub inline fn Lanes.finish(edit self) {
  claim @stopped == old @stopped and @active == nobody
  claim every lane in 0..lane_count {
    if selects(old @active, lane) { selects(@finished, lane) }
  }

  @finished = rows.either(@finished, @active)
  @running = rows.without(@running, @active)
  @active = nobody
}

// Throws the active lanes' attempts away. Their trials go on when the next ones begin. That costs a
// pass, so that none can start over for ever.
pub simd fn Lanes.restart(edit self) {
  // No lane gets a result, and each active one either waits to restart or is out of passes.
  claim @finished == old @finished and @active == nobody
  claim every lane in 0..lane_count {
    if selects(old @active, lane) {
      selects(@restarting, lane) != selects(@stopped[Int(Stop.loop_limit)], lane)
    } else {
      selects(@restarting, lane) == selects(old @restarting, lane)
    }
  }

  // The trial keeps its number, and goes on to its next dice.
  claim @numbers == old @numbers and @streams == old @streams

  @spend_pass(@active)
  @restarting = rows.either(@restarting, @active)
  @active = nobody
}

// Stops the trials of the lanes that are both selected and active.
pub inline fn Lanes.stop(edit self, mask: Mask, stop: Stop) {
  // Just those lanes end, and they do so with this cause and with no result.
  claim @finished == old @finished
  claim every lane in 0..lane_count {
    if selects(mask, lane) and selects(old @active, lane) {
      selects(@stopped[Int(stop)], lane)
    } else {
      has_same_stops(@stopped, old @stopped, lane)
        and selects(@active, lane) == selects(old @active, lane)
    }
  }

  stopping = rows.both(mask, @active)
  if not rows.has_any(stopping) { return }

  @stopped[Int(stop)] = rows.either(@stopped[Int(stop)], stopping)
  @running = rows.without(@running, stopping)
  @active = rows.without(@active, stopping)
}

// Counts a pass of a loop in the selected lanes, and stops those that had none left.
pub simd fn Lanes.spend_pass(edit self, mask: Mask) {
  var borrowing = mask
  for edit digit in @passes_left {
    digit = rows.mask_of(group => digit[group] ^ borrowing[group])
    borrowing = rows.both(borrowing, digit)
  }

  @stop(borrowing, :loop_limit)
}

// Stops the lanes whose pools have too many dice.
pub simd fn Lanes.check_sizes(edit self, sizes: Row) {
  limit = vectors.all(i32(@setup.dice_limit))
  @stop(rows.compare(:above, @active, group => (sizes[group], limit)), :dice_limit)
}

// A trial spends a pass each time that others begin around it, so the loop limit keeps its age
// within 31 bits.
pub inline fn Lanes.trial(self, lane: Lane) -> TrialNumber {
  @next_trial - Int(i32.wrap(@next_trial) -% rows.get(@trials, lane))
}

// Returns the earliest trial in the selected lanes, or if there's none, the next that will begin.
pub simd fn Lanes.earliest(self, mask: Mask) -> Int {
  var oldest = vectors.zero
  rows.each_group(mask, (group, picks) => {
    ages = vectors.subtract(vectors.all(i32.wrap(@next_trial)), @trials[group])
    vectors.update(edit oldest, picks, vectors.larger(oldest, ages))
  })

  @next_trial - Int(vectors.largest(oldest))
}
