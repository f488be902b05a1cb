// A batch of trials, one in each lane: their dice, which of them are taking part in the current
// step, and how they ended.
import ./dice { Stream }
import ./rows { Lane, Mask, Row, lane_count, zeros }
import ./trial { Ending, Setup, Stop, TrialNumber }

// One die for each lane. A face of 0 is a gap, where that lane has no die.
pub data DiceRow { faces: Row, sides: Row }

// A Stream for each lane, with each of its words in a row.
type Streams { a: Words, b: Words, c: Words, d: Words }
type Words = [u32; lane_count]

const no_words: Words = [0; lane_count]

pub type Lanes {
  pub readonly setup: Setup,
  pub readonly active: Mask = zeros,  // taking part in the current step. The others wait
  ended: Mask = zeros,
  passes: Row = zeros,
  results: Row = zeros,
  stops: Row = zeros,  // 0, or one more than the Stop's position
  streams: Streams = Streams { a: no_words, b: no_words, c: no_words, d: no_words },
  pub log: List<DiceRow>? = none,  // A test sets this to a list, to see every die that's rolled.
}

pub fn Lanes.new(setup: Setup) -> Lanes { Lanes { setup } }

// Begins `count` trials, from `first` on. Any lanes that are left over wait throughout.
pub simd fn Lanes.begin(edit self, first: TrialNumber, count: Int) {
  require 0 <= count <= lane_count

  seed = @setup.seed
  for lane in 0..lane_count { @streams.set(lane, Stream(seed, u64(first + lane))) }
  @active = rows.mask_of(lane => i32(lane) < i32(count))
  (@ended, @passes, @stops) = (zeros, zeros, zeros)
}

inline fn Streams.get(self, lane: Lane) -> Stream {
  Stream { a: @a[lane], b: @b[lane], c: @c[lane], d: @d[lane] }
}

inline fn Streams.set(edit self, lane: Lane, stream: Stream) {
  @a[lane] = stream.a
  @b[lane] = stream.b
  @c[lane] = stream.c
  @d[lane] = stream.d
}

// Rolls a die in the selected lanes. The other lanes' streams mustn't move, or a trial's dice would
// depend on its neighbors.
pub inline fn Lanes.roll(edit self, mask: Mask, sides: Row) -> Row {
  var faces = zeros
  for lane in 0..lane_count {
    stream = @streams.get(lane)
    next = stream.next()
    faces[lane] = i32.wrap(dice.face_for(stream.bits(), u32.wrap(sides[lane]))) & mask[lane]
    @streams.set(lane, if mask[lane] < 0 { next } else { stream })
  }

  if edit @log is some(log) { log.push(DiceRow { faces, sides }) }
  faces
}

// Makes the selected lanes the active ones, apart from those whose trials have ended.
pub inline fn Lanes.activate(edit self, mask: Mask) { @active = rows.without(mask, @ended) }

// Ends the active lanes' trials with these results.
pub inline fn Lanes.finish(edit self, results: Row) {
  @results = rows.blend(@active, results, @results)
  @ended = rows.either(@ended, @active)
  @active = zeros
}

// Stops the trials of the lanes that are both selected and active.
pub inline fn Lanes.stop(edit self, mask: Mask, stop: Stop) {
  stopping = rows.masked(mask, @active)
  if not rows.has_any(stopping) { return }

  @stops = rows.blend(stopping, [i32(Int(stop) + 1); lane_count], @stops)
  @ended = rows.either(@ended, stopping)
  @active = rows.without(@active, stopping)
}

// Counts a pass of a loop in the selected lanes, and stops those that had none left.
pub inline fn Lanes.spend_pass(edit self, mask: Mask) {
  rows.count_up(edit @passes, mask)
  limit = i32(@setup.loop_limit)
  @stop(rows.mask_of(lane => @passes[lane] > limit), :loop_limit)
}

// Stops the lanes whose pools have too many dice.
pub inline fn Lanes.check_sizes(edit self, sizes: Row) {
  limit = i32(@setup.dice_limit)
  @stop(rows.mask_of(lane => sizes[lane] > limit), :dice_limit)
}

pub inline fn Lanes.ending(self, lane: Lane) -> Ending {
  if @ended[lane] == 0 { panic("the parser lets no roll end without a result") }
  if @stops[lane] == 0 { :finished(@results[lane]) } else { :stopped(Stop.all[@stops[lane] - 1]) }
}
