import tasks
import ./parser
import ./replay
import ./trial { Ending, Setup }

fn tally_for(source: Str, trials: TrialNumber, setup: Setup = Setup {}) -> Tally {
  roll_trials(steps.compile(parser.parse(source), setup), trials, cores: 2)
}

// The sizes leave cores idle, fill their batches exactly, and leave a lane over.
test "a run counts just what its trials give when they're replayed one by one" {
  trials = each(1, 31, 2048, 2049, 4200)
  (source, setup) = ("d4 explode >= 3 / (d4 - 1)", Setup { seed: 9, loop_limit: 2 })
  expect_replayed(tally_for(source, trials, setup), source, setup, trials)
}

test "each ending keeps its first trial, though trials end out of order" {
  source = each(
    `n = 0; while d6 > 1 { n = n + 1 }; d40 / (d20 > 1 or n < 5)`,
    `if d6 > 1 { restart }; d40 / (d20 > 1)`,
  )
  setup = Setup { seed: u64(each(1..4)), loop_limit: 15 }
  worker = Share { start: 0, end: 3000 }.roll(steps.compile(parser.parse(source), setup), none)
  expect_replayed(worker.histogram.into_tally(), source, setup, 3000)
}

// That they cover the run is proved. The first trials, and the check that each came back, also need
// them to be in order.
test "shares rise, and all but the last fill their batches" {
  trials = each(1, 511, 512, 513, 1_000_000, (1 << 32) + 1, trial.max_trials)
  shares = share_out(trials, each(1, 3, 64))
  expect shares[0].start == 0 and shares.last()?.end == trials
  for at in 1..shares.size {
    expect shares[at - 1].end == shares[at].start and shares[at].start < shares[at].end
    expect shares[at].start % lane_count == 0
  }
}

// In a test, one worker takes every share of a run. So this deals them out as cores might.
test "it doesn't matter which worker rolls which share" (seed: u64, turns: [u8; 6]) {
  source = `n = 0; while d3 > 1 { n = n + d2 }; n * d3 / (d12 > 1)`
  setup = Setup { seed, loop_limit: 6 }
  program = steps.compile(parser.parse(source), setup)
  var idle = List<Worker>()
  for at, share in share_out(2700, 3) {
    turn = Int(turns[at]) % 3
    worker = if turn < idle.size { some(idle.remove(turn)) } else { none }
    idle.push(share.roll(program, worker))
  }

  expect_replayed(add_up(idle), source, setup, 2700)
}

fn expect_replayed(tally: Tally, source: Str, setup: Setup, trials: TrialNumber) {
  procedure = parser.parse(source)
  endings = List.filled_by(trials, index => replay.replay(procedure, setup, index + 1).ending)
  expect tally.entries.sum(entry => entry.count) == trials
  for entry in tally.entries {
    expect entry.count == endings.count(ending => ending == entry.ending)
    expect endings.find(entry.ending) == entry.first_trial - 1
  }
}

// A hundred dice take 200 KB across the lanes.
test "the dice limit bounds a run's memory, however many gaps its pools gain" {
  source = each("5d6" + " explode 6".repeat(16), "d6" + " with 100d6 keep highest".repeat(60))
  tally = tasks.isolated(
    limits: tasks.Limits { memory: 8 << 20 },
    () => tally_for(source, lane_count, Setup { dice_limit: 100 }),
  )
  expect tally.entries.any(entry => entry.ending is :finished(_))
}

// These odds were worked out by hand. A count may be four standard deviations from them.
test "well-known rolls have their known odds" {
  (source, ending, chance): (Str, Ending, F64) = each(
    ("2d6", :finished(7), 6.0 / 36.0),
    ("4d6 drop lowest", :finished(13), 172.0 / 1296.0),
    ("2d20 keep highest", :finished(20), 39.0 / 400.0),
    ("d6 explode 6", :finished(6), 0.0),
    ("d6 explode 6", :finished(9), 1.0 / 36.0),
    ("2d6 compound 6 keep highest", :finished(7), 61.0 / 1296.0),
    ("d6 reroll 1", :finished(1), 1.0 / 36.0),
    ("d6 reroll <= 2 repeatedly", :finished(3), 1.0 / 4.0),
    ("3d10 count >= 8", :finished(0), 0.343),
    ("matches(3d6)", :finished(2), 90.0 / 216.0),
    (`r = 2d6; if r < 10 { restart }; r`, :finished(12), 1.0 / 6.0),
    (`if d2 == 2 { restart }; 1`, :stopped(:loop_limit), 1.0 / 32.0),
    ("d2 explode 2", :stopped(:loop_limit), 1.0 / 32.0),
  )

  limit = if ending is :stopped(_) { 4 } else { 100 }
  entries = tally_for(source, 20_000, Setup { loop_limit: limit }).entries
  count = entries.filter(entry => entry.ending == ending).sum(entry => entry.count)
  expected = 20_000.0 * chance
  expect (F64(count) - expected).abs() <= 4.0 * (expected * (1.0 - chance)).sqrt()
}
