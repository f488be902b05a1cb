// Tests run vector code a lane at a time, so test/generated_dice.sh builds this to try the real
// instructions. It compares generated procedures with their replays, die by die and then as whole
// runs. For each, it saves N.dice, N.options and N.expected, which is how the command's output has
// to begin.
import io
import random
import /src/parser
import /src/replay
import /src/report
import /src/rows { lane_count }
import /src/simulation
import /src/spread { Spread }
import /src/steps
import /src/tally { Entry, Tally }
import ./comparison { Case, Difference, compare_lanes }
import ./procedures { Choices, any_handfuls, any_procedure }

// Enough for a histogram to choose its pages and counters, and then use them.
const trials = 5 * lane_count + 77

type Seeded { rng: random.Rng }

Seeded is Choices {
  fn below(edit self, count: Int) -> Int { @rng.below(count) }
}

fn replayed(case: Case) -> Spread {
  procedure = parser.parse(case.source)
  var tally = Tally()
  for trial in 1..=trials {
    ending = replay.replay(procedure, case.setup, trial).ending
    tally.add(Entry { ending, count: 1, first_trial: trial })
  }

  Spread(tally)
}

fn check(number: Int, case: Case) {
  compare_lanes(case)

  setup = case.setup
  alone = replayed(case)
  together = Spread(
    simulation.roll_trials(steps.compile(parser.parse(case.source), setup), trials, cores: 1)
  )
  if together.outcomes != alone.outcomes or together.stopped != alone.stopped {
    fail Difference { trial: none, problem: "a run's counts or first trials aren't its replays'" }
  }

  options = "-n {trials} --rows {trials} --seed {setup.seed}"
    + " --loop-limit {setup.loop_limit} --dice-limit {setup.dice_limit}"
  expected = report.summary(alone, setup)
    + report.outcome_table(alone, :at_least, trials)
    + report.stopped_rolls(alone)
  io.save("./{number}.dice", case.source, durable: false)
  io.save("./{number}.options", options, durable: false)
  io.save("./{number}.expected", expected, durable: false)
}

fn main() -> u8 {
  count = Env.args().first()?.to_int() else return io.report(2, "usage: real_vectors COUNT")
  for number in 0..count {
    seed = u64(number)
    case = with Choices = Seeded { rng: random.new(seed) } {
      generated = if number % 3 == 0 { any_handfuls(seed) } else { any_procedure(seed) }
      Case { ..generated, first: 1 + Choices.below(1 << 33) }
    }

    check(number, case) catch e {
      problem = match e {
        Difference(found) => "{found.trial.map(trial => "trial {trial}: ") else ""}{found.problem}"
        else => "it couldn't be parsed or saved"
      }

      io.print_error("procedure {number}, with {case.setup}: {problem}\n{case.source}")
      return 1
    }
  }

  0
}
