// Compares what the machine rolls with each trial's replay.
import /src/dice { Die, Stream, face_for }
import /src/generators { Generator }
import /src/lanes { Lanes }
import /src/machine { Machine }
import /src/parser
import /src/replay
import /src/rows { Lane, Row, lane_count }
import /src/steps { Program }
import /src/trial { Ending, Setup, Stop, TrialNumber }
import /src/vectors { Picks, Vector, width }
import /src/witness { Nobody, Witness }

// Some trials of a procedure. With `at_once` lanes in use, later ones take over from earlier ones.
pub data Case {
  source: Text,
  setup: Setup,
  first: TrialNumber = 1,
  count: TrialNumber = 2 * lane_count,
  at_once: Int = lane_count,
}

pub data Difference { trial: Int?, problem: Text }

type Seen = rolled(face: Int, sides: Int) | compared(bits: u32, boundary: u32) | rolled_twice

// Files each die under the stream that follows it.
type Watcher { seen: Map<Stream, Seen> = Map() }

Watcher is Witness {
  fn rolled(edit self, after: Generator, picks: Picks, faces: Vector, sides: Vector) {
    @note(after, picks, lane => :rolled(faces[lane], sides[lane]))
  }

  fn compared(edit self, after: Generator, picks: Picks, bits: Vector, boundary: u32) {
    @note(after, picks, lane => :compared(u32.wrap(bits[lane]), boundary))
  }
}

fn Watcher.note(edit self, after: Generator, picks: Picks, seen_in: fn(Int) -> Seen) {
  for lane in 0..width {
    if not vectors.has(picks, lane) { continue }
    stream = after.stream_in(lane)
    @seen[stream] = if @seen.has(stream) { :rolled_twice } else { seen_in(lane) }
  }
}

// A die that's only compared has to have the replay's bits, and be cut where one of its faces
// begins.
fn Seen.is_die(self, die: Die, die_bits: u32) -> Bool {
  sides = u32(die.sides)
  match self {
    :rolled(face, seen_sides) => face == die.face and seen_sides == die.sides
    :compared(bits, boundary) =>
      bits == die_bits and face_for(boundary - 1, sides) < face_for(boundary, sides)
    :rolled_twice => false
  }
}

// Checks a trial's dice in order, and forgets them. Returns the stream that follows the last.
fn Watcher.check_off(edit self, seed: u64, trial: Int, replayed: [Die]) -> Stream {
  var stream = Stream(seed, u64(trial))
  for index, die in replayed {
    bits = stream.bits()
    stream = stream.next()
    seen = @seen.swap_remove(stream)
      else fail Difference { trial, problem: "die {index + 1} wasn't rolled" }
    if not seen.is_die(die, bits) {
      fail Difference { trial, problem: "die {index + 1} is {seen}, and alone it's {die}" }
    }
  }

  stream
}

// Returns every ending that a lane would be counted under.
pub fn endings(lanes: Lanes, results: Row, lane: Lane) -> List<Ending> {
  var found = Stop.all
    .filter(stop => rows.has(lanes.stopped[Int(stop)], lane))
    .map(stop => Ending.stopped(stop))
  if rows.has(lanes.finished, lane) { found.push(:finished(rows.get(results, lane))) }
  found
}

// Checks that each trial ends once, with just the dice and the ending that it has alone. A machine
// that nobody watches is compiled separately, so one of those runs alongside.
pub fn compare_lanes(case: Case) {
  procedure = parser.parse(case.source)
  program = steps.compile(procedure, case.setup)
  var watched = Machine(program), unwatched = Machine(program), watcher = Watcher {}
  var begun = 0, ended = List<Int>()
  while begun < case.count or watched.running() > 0 {
    added = min(case.at_once - watched.running(), case.count - begun)
    with Witness = edit watcher { watched.run(program, case.first + begun, added) }
    with Witness = Nobody {} { unwatched.run(program, case.first + begun, added) }
    begun += added
    if not watched.masks.is_empty() {
      fail Difference { trial: none, problem: "a mask is left over" }
    }

    for lane in 0..lane_count {
      if endings(watched.lanes, watched.registers.rows[program.result], lane).is_empty() {
        continue
      }

      trial = watched.lanes.trial(lane)
      alone = replay.replay(procedure, case.setup, trial)
      stream = watcher.check_off(case.setup.seed, trial, alone.dice)
      check_lane(watched, program, lane, trial, alone.ending, stream)
      check_lane(unwatched, program, lane, trial, alone.ending, stream)
      ended.push(trial)
    }
  }

  if not watcher.seen.is_empty() {
    fail Difference { trial: none, problem: "a die is in no replay" }
  }

  if ended.sorted() != List.filled_by(case.count, index => case.first + index) {
    fail Difference { trial: none, problem: "the trials didn't each end once" }
  }
}

fn check_lane(
  machine: Machine,
  program: Program,
  lane: Lane,
  trial: Int,
  ending: Ending,
  stream: Stream,
) {
  found = endings(machine.lanes, machine.registers.rows[program.result], lane)
  if found != [ending] {
    fail Difference { trial, problem: "it ends as {found}, and alone as {ending}" }
  }

  if machine.lanes.stream_in(lane) != stream {
    fail Difference { trial, problem: "its stream stopped somewhere else" }
  }
}
