// The odds command. This is the only module that reads or prints.
import cli
import cores
import io
import ./bands { RowLimit }
import ./for_option { Refusal, Setting }
import ./lists { NumberList }
import ./procedure { Procedure }
import ./replay
import ./report
import ./simulation
import ./spread { Outcome, Spread }
import ./steps
import ./targets { Percentage, Questions, Rate }
import ./tokens { Mistake }
import ./trial { DiceLimit, LoopLimit, Setup, TrialNumber }

// Finds the odds of a dice procedure, such as "4d6 explode 6 keep highest 3".
//
// Dice:       d20   3d6   (skill + 1)d10   d(step)   d8 with d6
// Keeping:    keep highest 3   drop lowest   keep >= 5
// Rerolling:  reroll 1   reroll <= 2 repeatedly   explode 6   compound max
// Counting:   5d10 count >= 8   size(dice)   matches(dice)
// Numbers:    + - * /   == != < <= > >=   and or not   min(a, b)   max(a, b)
// Lines:      x = 2d6   pool dice = 4d6   result x   restart
// Blocks:     if x > 7 { … } else { … }   while x < 20 { … }   repeat 3 { … }
//
data Options {
  procedure: Text?,
  file: cli.FileOrDash?,  // read the procedure from a file
  // set a name to each value, as in skill=1..5,8, with a row for each
  for_lists: List<(Text, Text)>,
  want: List<Rates>,  // success rates to find targets for (default: 90,75,50,25,10)
  target: List<NumberList>,  // targets to find the success rates of, such as 10,15..18
  under: Bool,  // a roll succeeds at or under its target, and not at or over it
  trials: TrialNumber = 1_000_000,  // how many times to roll
  examples: Examples = 3,  // how many rolls to explain, from the lowest to the highest
  row_limit: RowLimit = 50,  // group the outcomes if there are more than this
  replay: TrialNumber?,  // roll only this trial, and explain it
  seed: u64 = 1,  // another seed rolls other dice
  loop_limit: LoopLimit = 100,  // stop a roll that needs more passes of loops, chains and restarts
  dice_limit: DiceLimit = 1000,  // stop a roll that has more dice in one pool
} where (procedure is none) != (file is none), "give either a procedure or --file"

Options is cli.Cli {
  procedure as "PROCEDURE",
  file as "-f --file",
  for_lists as "--for NAME=LIST",
  want as "-w --want PERCENTS",
  target as "--target LIST",
  trials as "-n --trials",
  row_limit as "--rows",
  replay as "--replay TRIAL"
}

type Examples = Int where it >= 0

// A long chain reaction shouldn't scroll the odds off the screen.
const max_example_lines = 20

const max_targets = 100

const usual_rates: List<Rate> = [90, 75, 50, 25, 10]

// Percentages with commas between them, such as 90,62.5%.
type Rates { rates: List<Rate> }

Rates is Shown {
  fn text(self) -> Text { @rates.map(rate => rate.text()).join(",") }
}

Rates is FromText {
  misfit = "must be percentages from 0 to 100 with up to 4 decimals, such as 90,62.5"

  fn read(text: Str) -> Rates? {
    var rates = List<Rate>()
    for part in text.split(',') {
      rates.push(try Rate.of(try Percentage.read(part.trim().trim_suffix("%"))))
    }

    Rates { rates }
  }
}

fn read_questions(options: Options) -> Questions {
  named = lists.different(options.target, max_targets)
    else fail cli.invalid("odds", "--target takes at most {max_targets} different targets")
  rates = if options.want.is_empty() and named.is_empty() {
    usual_rates
  } else {
    options.want.flat_map(want => want.rates)
  }

  Questions { goal: if options.under { :at_most } else { :at_least }, rates, named }
}

fn read_combinations(options: Options) -> List<List<Setting>> {
  combinations = for_option.combinations(options.for_lists) catch refusal {
    fail cli.invalid("odds", refusal.text())
  }

  if combinations.size > 1 and options.replay is not none {
    fail cli.invalid("odds", "--replay needs a single row, so give each --for just one value")
  }

  combinations
}

fn read_source(options: Options) -> Text {
  if options.procedure is some(source) { return source }

  // A byte that isn't UTF-8 does no harm in a comment, and anywhere else the parser points at it.
  io.reader_or_stdin(options.file?.path()).read_all().utf8_lossy()
}

fn example(procedure: Procedure, setup: Setup, outcome: Outcome) -> Text {
  roll = replay.replay(procedure, setup, outcome.first_trial, max_example_lines)
  if roll.ending != :finished(outcome.value) { panic("a trial replays as it was counted") }
  report.explanation(outcome.first_trial, roll)
}

fn spread_of_run(procedure: Procedure, setup: Setup, trials: TrialNumber) -> Spread {
  Spread(simulation.roll_trials(steps.compile(procedure, setup), trials, cores.count()))
}

fn usual_report(
  procedure: Procedure,
  setup: Setup,
  options: Options,
  questions: Questions,
) -> Text {
  spread = spread_of_run(procedure, setup, options.trials)
  var sections: List<Text> = [
    report.summary(spread, setup),
    report.outcome_table(spread, questions.goal, options.row_limit),
    report.stopped_rolls(spread),
    report.target_tables(spread, questions),
  ]

  for outcome in spread.samples(options.examples) {
    sections.push(example(procedure, setup, outcome))
  }

  sections.filter(section => not section.is_empty()).join("\n")
}

fn table_of_runs(
  source: Str,
  combinations: [List<Setting>],
  setup: Setup,
  trials: TrialNumber,
  questions: Questions,
) -> Text {
  rolled = combinations.map(settings => {
    spread = spread_of_run(for_option.parse(source, settings), setup, trials)
    report.for_row(settings, spread, questions)
  })

  names = combinations[0].map(setting => setting.name)
  report.for_table(names, rolled, questions, trials, setup)
}

fn answer(
  source: Str,
  combinations: [List<Setting>],
  options: Options,
  questions: Questions,
) -> Text {
  setup = Setup {
    seed: options.seed,
    loop_limit: options.loop_limit,
    dice_limit: options.dice_limit,
  }

  procedure = for_option.parse_and_check(source, combinations[0])
  if combinations.size > 1 {
    table_of_runs(source, combinations, setup, options.trials, questions)
  } else if options.replay is some(trial) {
    report.explanation(trial, replay.replay(procedure, setup, trial))
  } else {
    usual_report(procedure, setup, options, questions)
  }
}

fn main() -> u8 {
  options = cli.read<Options>("odds") catch e { return cli.report(e) }
  questions = read_questions(options) catch e { return cli.report(e) }
  combinations = read_combinations(options) catch e { return cli.report(e) }
  source = read_source(options) catch e { return io.report(2, "odds: {e}") }
  output = answer(source, combinations, options, questions) catch e {
    match e {
      Refusal(refusal) => return cli.report(cli.invalid("odds", refusal.text()))
      Mistake(mistake) => {
        io.print_error("odds: {mistake.show(source)}")
        return 1
      }
    }
  }

  io.with_stdout(add => add(output)) catch e { return io.report(3, "odds: output was lost: {e}") }
  0
}
