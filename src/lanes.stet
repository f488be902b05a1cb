// A batch of trials, one in each lane: their streams, which of them are taking part in the current
// step, and how they ended.
import hint
import ./generators { Generator, Seeder }
import ./handfuls { Cut }
import ./rows { Lane, Mask, Row, group_count, lane_count, nobody }
import ./trial { Setup, Stop, TrialNumber }
import ./vectors { width }

// Rows are boxed so that each vector has a cache line to itself.
pub type Lanes {
  pub readonly setup: Setup,
  pub readonly active: Mask = nobody,  // taking part in the current step. The others wait
  pub readonly running: Mask = nobody,  // with a trial that hasn't ended
  pub readonly finished: Mask = nobody,  // with a result
  pub readonly stopped: List<Mask> = List.filled(Stop.all.size, nobody),  // for each Stop
  first_trial: TrialNumber = 1,
  next_trial: Int = 1,
  passes: Box<Row> = Box.of(rows.zeros),
  pub streams: Box<[Generator; group_count]> = Box.of([generators.idle; group_count]),
}

pub fn Lanes.new(setup: Setup) -> Lanes { Lanes { setup } }

// Begins `count` trials, from `first` on. Any lanes that are left over wait throughout.
pub simd fn Lanes.begin(edit self, first: TrialNumber, count: Int) {
  require 0 <= count <= lane_count

  fresh = rows.mask_of(group => u16((1 << (count - group * width).clamp(0, width)) - 1))
  var seeder = Seeder(@setup.seed, u64(first))
  for group in 0..count.ceil_div(width) {
    @streams[group] = seeder.next()
    @passes[group] = vectors.zero
  }

  (@first_trial, @next_trial) = (first, first + count)
  (@active, @running, @finished) = (fresh, fresh, nobody)
  @stopped.fill(nobody)
}

// Makes the selected lanes the active ones, apart from those whose trials have ended.
pub inline fn Lanes.activate(edit self, mask: Mask) { @active = rows.both(mask, @running) }

// Rolls a die in the active lanes, and makes those wait where it's on the wrong side of the cut.
pub simd fn Lanes.narrow_by_die(edit self, cut: Cut) {
  hint.no_inline()
  :from(boundary) | :below(boundary) = cut
  high = rows.select(@active, (group, picks) => {
    var stream = @streams[group]
    bits = stream.draw(picks)
    @streams[group] = stream
    generators.reaching(picks, bits, boundary)
  })

  @active = if cut is :from(_) { high } else { rows.without(@active, high) }
}

// Ends the active lanes' trials.
pub inline fn Lanes.finish(edit self) {
  @finished = rows.either(@finished, @active)
  @running = rows.without(@running, @active)
  @active = nobody
}

// Stops the trials of the lanes that are both selected and active.
pub inline fn Lanes.stop(edit self, mask: Mask, stop: Stop) {
  stopping = rows.both(mask, @active)
  if not rows.has_any(stopping) { return }

  @stopped[Int(stop)] = rows.either(@stopped[Int(stop)], stopping)
  @running = rows.without(@running, stopping)
  @active = rows.without(@active, stopping)
}

// Counts a pass of a loop in the selected lanes, and stops those that had none left.
pub simd fn Lanes.spend_pass(edit self, mask: Mask) {
  limit = vectors.all(i32(@setup.loop_limit))
  over = rows.select(mask, (group, picks) => {
    vectors.count_up(edit @passes[group], picks)
    vectors.compare(:above, picks, @passes[group], limit)
  })

  @stop(over, :loop_limit)
}

// Stops the lanes whose pools have too many dice.
pub simd fn Lanes.check_sizes(edit self, sizes: Row) {
  limit = vectors.all(i32(@setup.dice_limit))
  @stop(rows.compare(:above, @active, group => (sizes[group], limit)), :dice_limit)
}

pub inline fn Lanes.trial(self, lane: Lane) -> TrialNumber { @first_trial + lane }

// Returns the earliest trial in the selected lanes, or if there's none, the next that will begin.
pub simd fn Lanes.earliest(self, mask: Mask) -> Int {
  group = mask.find_where(picks => picks != 0) else return @next_trial
  @trial(group * width + mask[group].trailing_zeros())
}
