// The odds command. This is the only module that reads or prints.
import cli
import io
import ./parser
import ./replay
import ./report
import ./trial { DiceLimit, LoopLimit, Setup, TrialNumber }

// Finds the odds of a dice procedure, such as "4d6 explode 6 keep highest 3".
data Options {
  procedure: Text?,
  file: cli.FileOrDash?,         // read the procedure from a file, or with - from standard input
  replay: TrialNumber = 1,       // roll only this trial, and explain it
  seed: u64 = 1,                 // another seed rolls other dice
  loop_limit: LoopLimit = 100,   // stop a roll that needs more passes of loops and chain reactions
  dice_limit: DiceLimit = 1000,  // stop a roll that has more dice in one pool
} where (procedure is none) != (file is none), "give either a procedure or --file"

Options is cli.Cli {
  procedure as "PROCEDURE", file as "-f --file", replay as "--replay TRIAL"
}

fn read_source(options: Options) -> Text {
  if options.procedure is some(source) { return source }

  // A byte that isn't UTF-8 does no harm in a comment, and anywhere else the parser points at it.
  io.reader_or_stdin(options.file?.path()).read_all().utf8_lossy()
}

fn main() -> u8 {
  options = cli.read<Options>("odds") catch e { return cli.report(e) }
  source = read_source(options) catch e { return io.report(2, "odds: {e}") }
  procedure = parser.parse(source) catch mistake {
    io.print_error("odds: {mistake.show(source)}")
    return 1
  }

  setup = Setup {
    seed: options.seed,
    loop_limit: options.loop_limit,
    dice_limit: options.dice_limit,
  }

  output = report.explanation(options.replay, replay.replay(procedure, setup, options.replay))
  io.with_stdout(add => add(output)) catch e { return io.report(3, "odds: output was lost: {e}") }
  0
}
