// The tests in command/ run the real main on a simulated machine, with a file for each subject.
// This file has their helpers, and the tests of main's own jobs: input, options, exit codes and
// memory.
import tasks
import server/scenarios { CommandResult, run_command, start_command, write_file }
import ./parser

pub fn with_tool(scene: fn()) {
  scenarios.run(main, autostart: false, files: [("two.dice", "# A comment\r\n2d6\r\n")], scene)
}

// Checks that a command prints no odds, only a message with all of these words.
fn expect_failure(exit_code: Int, command: Str, words: [Str]) {
  ran = run_command(command)
  expect (ran.exit_code, ran.stdout) == (exit_code, "")
  for word in words { expect ran.stderr.contains(word) }
}

// Checks that a command is refused for a mistake in its procedure.
pub fn expect_mistake(command: Str, words: [Str]) { expect_failure(1, command, words) }

// Checks that a command is refused for a wrong option.
pub fn expect_refusal(command: Str, words: [Str]) { expect_failure(2, command, words) }

// Writes a share of 400 trials, each of which is exactly a quarter of a percent.
pub fn out_of_400(count: Int) -> Text { "{count / 4}.{["00", "25", "50", "75"][count % 4]}%" }

test "a procedure comes from an argument, a file or standard input" with scenarios {
  expected = CommandResult {
    stdout: "Trial 1 gives 4:\n  result 2d6 → 4\n    roll 2d6: 3 1\n    3 + 1 = 4\n",
  }

  with_tool(() => {
    expect run_command("2d6 --replay 1") == expected
    expect run_command("-f two.dice --replay 1") == expected
    expect run_command("-f - --replay 1", input: "2d6") == expected
    expect run_command("2d6 --replay 1 --seed 2") != expected
  })
}

test "the help shows --for and --target" with scenarios {
  with_tool(() => {
    help = run_command("--help").stdout
    expect help.contains("--for NAME=LIST") and help.contains("--target LIST")
  })
}

test "the help shows `restart` among the lines" with scenarios {
  with_tool(() => {
    expect run_command("--help").stdout.contains("result x   restart\n")
  })
}

test "the limits can be changed" with scenarios {
  with_tool(() => {
    expect run_command("'d1 explode 1' --replay 7 --loop-limit 1").stdout
      == "Trial 7 is stopped by the loop limit:\n  result d1 explode 1\n    roll 1d1: 1\n    explode: 1 adds 1\n"
    expect run_command("3d6 --replay 7 --dice-limit 2").stdout
      == "Trial 7 is stopped by the dice limit:\n  result 3d6\n"
  })
}

test "a mistake in the procedure exits with 1, and one in the command with 2" with scenarios {
  with_tool(() => {
    expect run_command("'2d6 + * 3'") == CommandResult {
      exit_code: 1,
      stderr: "odds: line 1: expected a number, dice or a name, but found `*`\n  2d6 + * 3\n        ^\n",
    }

    expect run_command("''").stderr
      == "odds: line 1: a roll could get here without a `result`\n  \n  ^\n"
    expect run_command("-f x")
      == CommandResult { exit_code: 2, stderr: "odds: \"x\": no such file or folder\n" }
    for arguments in ["", "d6 -f two.dice", "d6 --replay 0", "d6 -n 0", "d6 --dice-limit 20001"] {
      expect_refusal(arguments, [])
    }
  })
}

test "a reader that goes away ends the tool with 141" with scenarios {
  with_tool(() => {
    process = start_command("d6 --replay 1")
    process.close_output()
    expect process.wait_for_exit(1m) == 141
  })
}

// Each row's outcomes take over 100 KB, so all of them wouldn't fit.
test "a table holds the outcomes of only one row at a time" {
  options = Options {
    procedure: "d100000 + x",
    file: none,
    for_lists: [("x", "1..60")],
    want: [],
    target: [],
    under: false,
    trials: 5000,
    replay: none,
  }

  (combinations, questions) = (read_combinations(options), read_questions(options))
  printed = tasks.isolated(limits: tasks.Limits { memory: 3 << 20 }, () => {
    answer("d100000 + x", combinations, options, questions)
  })

  expect printed.lines().size == 63
}

// Explains the first trial as an example, with memory for little more than what's shown.
fn example_in_a_megabyte(source: Str) -> Text {
  (procedure, setup) = (parser.parse(source), Setup { loop_limit: 1_000_000 })
  :finished(value) = replay.replay(procedure, setup, 1).ending else panic("the roll finishes")
  tasks.isolated(limits: tasks.Limits { memory: 1 << 20 }, () => example(procedure, setup, Outcome {
    value,
    count: 1,
    first_trial: 1,
  }))
}

test "an example of a long roll doesn't hold the lines that it leaves out" {
  expect example_in_a_megabyte(`n = 0; repeat 20000 { n = n + 10d6 }; n`)
    .ends_with("  … and 59,983 more lines. To see the whole roll, add --replay 1\n")
}

test "whatever makes a roll long, its example is the start of its replay, in little memory" {
  set_time_limit(120s)
  source = each(
    `repeat 100 { x = 1000d6 }; 1`,
    `n = 0; while n < 9000 { if d2 == 1 { n = n + 1 } else { pool p = d4 drop lowest } }; n`,
    "10d5000 reroll > 1 repeatedly",
    "10d5000 compound > 1",
    `pool p = 10d6; if d20000 > 1 { restart }; p`,
    `repeat 200 { x = 30d10 explode > 1 }; 1`,
    "d6" + " + d6".repeat(30_000),
  )

  whole = replay.replay(parser.parse(source), Setup { loop_limit: 1_000_000 }, 1)
  lines = report.explanation(1, whole).lines().map(line => copy line)
  expect example_in_a_megabyte(source)
    == lines[..21].join("\n")
      + "\n  … and {(lines.size - 21).with_commas()} more lines."
      + " To see the whole roll, add --replay 1\n"
}
