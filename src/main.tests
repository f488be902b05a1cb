// These tests run the real main on a simulated machine.
import tasks
import server/scenarios { CommandResult, run_command, start_command, write_file }
import ./parser

pub fn with_tool(scene: fn()) {
  scenarios.run(main, autostart: false, files: [("two.dice", "# A comment\r\n2d6\r\n")], scene)
}

// Checks that a command prints no odds, only a message with all of these words.
fn expect_failure(exit_code: Int, command: Str, words: [Str]) {
  ran = run_command(command)
  expect (ran.exit_code, ran.stdout) == (exit_code, "")
  for word in words { expect ran.stderr.contains(word) }
}

// Checks that a command is refused for a mistake in its procedure.
pub fn expect_mistake(command: Str, words: [Str]) { expect_failure(1, command, words) }

// Checks that a command is refused for a wrong option.
pub fn expect_refusal(command: Str, words: [Str]) { expect_failure(2, command, words) }

// Writes a share of 400 trials, each of which is exactly a quarter of a percent.
pub fn out_of_400(count: Int) -> Text { "{count / 4}.{["00", "25", "50", "75"][count % 4]}%" }

test "a procedure comes from an argument, a file or standard input" with scenarios {
  expected = CommandResult {
    stdout: "Trial 1 gives 4:\n  result 2d6 → 4\n    roll 2d6: 3 1\n    3 + 1 = 4\n",
  }

  with_tool(() => {
    expect run_command("2d6 --replay 1") == expected
    expect run_command("-f two.dice --replay 1") == expected
    expect run_command("-f - --replay 1", input: "2d6") == expected
    expect run_command("2d6 --replay 1 --seed 2") != expected
  })
}

test "the spread is printed, with the stopped rolls counted apart" with scenarios {
  with_tool(() => {
    expect run_command("'d2 explode 2' -n 1000 --loop-limit 2").stdout.starts_with("""
      1,000 trials with seed 1. Results from 1 to 5, with mean 2.13 and median 1.

      Result  Rolls  Chance  At least
           1    509  50.90%    87.30%  ████████████████████████████████████
           3    233  23.30%    36.40%  ████████████████▍
           5    131  13.10%    13.10%  █████████▎

      Stopped by the loop limit: 127 (12.70%). To see one, add --replay 11
      """)
    expect run_command("'d2 explode 2' --loop-limit 2 --replay 11").stdout
      .starts_with("Trial 11 is stopped by the loop limit:")
    expect run_command("1/0 -n 1") == CommandResult {
      stdout: "1 trial with seed 1. None of them finished.\n\n"
        + "Stopped by a division by zero: 1 (100.00%). To see one, add --replay 1\n",
    }
  })
}

// The numbers are proved as far as a table's cells. This reads them back from what's printed. Each
// of 400 trials is exactly a quarter of a percent.
test "each printed row agrees with the trials' replays" (seed: u8, under: Bool) with scenarios {
  source = "d8 explode max - d6 / (d12 > 1)"
  procedure = parser.parse(source)
  results = List
    .filled_by(400, at => replay.replay(procedure, Setup { seed }, at + 1).ending)
    .filter_map(ending => if ending is :finished(value) { some(Int(value)) } else { none })
  options = "-n 400 --seed {seed} --rows {each(3, 7, 50)}{if under { " --under" } else { "" }}"
  with_tool(() => {
    sections = run_command("'{source}' {options}").stdout.split_text("\n\n").map(part => copy part)
    expect sections[0].ends_with("median {results.sorted()[(results.size - 1) / 2]}.")

    var listed = 0
    for line in sections[1].lines()[1..] {
      [range, rolls, chance, meeting, ..] = line.replace(" to ", ":").words().map(word => copy word)
        else panic("a row has four columns")
      ends = range.split(':').map(end => end.to_int() else panic("a result is a number"))
      (low, high) = (ends[0], ends[ends.size - 1])
      inside = results.count(value => low <= value <= high)
      expect (rolls, chance) == ("{inside}", out_of_400(inside))
      expect meeting
        == out_of_400(results.count(value => if under { value <= high } else { value >= low }))
      listed += inside
    }

    expect listed == results.size
    expect sections[2].starts_with(
      "Stopped by a division by zero: {400 - listed} ({out_of_400(400 - listed)})."
    )
  })
}

test "targets are listed from easy to hard, for rolling over or under" with scenarios {
  with_tool(() => {
    expect run_command("'d2 explode 2' -n 1000 --loop-limit 2 -w 12.5,90% -w 30").stdout
      .contains("""
        Wanted     Target  Succeeds
           90%  1 or more    87.30%
           30%  3 or more    36.40%
         12.5%  5 or more    13.10%
        Stopped rolls count as failures here. They could add as much as 12.70%.
        """)

    under = run_command("'d2 explode 2' -n 1000 --loop-limit 2 --under -w 70").stdout
    expect under.contains("At most\n     1    509  50.90%   50.90%")
    expect under.contains("70%  3 or less    74.20%")
    for rates in ["101", "-1", "50,", "half", "0.00001"] { expect_refusal("d6 --want={rates}", []) }
  })
}

test "named targets have their own table, in place of the usual rates" with scenarios {
  command = "'d2 explode 2' -n 1000 --loop-limit 2 --examples 0 --target 6,-1,2..3 --target 3"
  with_tool(() => {
    expect run_command(command).stdout.ends_with("""
      --replay 11

          Target  Succeeds
      -1 or more    87.30%
       2 or more    36.40%
       3 or more    36.40%
       6 or more     0.00%
      Stopped rolls count as failures here. They could add as much as 12.70%.

      """)
    expect run_command("{command} --under --want 70").stdout.ends_with("""
      --replay 11

      Wanted     Target  Succeeds
         70%  3 or less    74.20%

          Target  Succeeds
       6 or less    87.30%
       3 or less    74.20%
       2 or less    50.90%
      -1 or less     0.00%
      Stopped rolls count as failures here. They could add as much as 12.70%.

      """)
    expect run_command("7 --examples 0 --target -2..-2").stdout
      .ends_with("█\n\n    Target  Succeeds\n-2 or more   100.00%\n")
    expect run_command("1/0 -n 1 --want 50 --target 1") == run_command("1/0 -n 1")
    expect run_command("d6 --replay 1 --target 1") == run_command("d6 --replay 1")
  })
}

test "a named target's chance is the share of replays that meet it" (seed: u8, under: Bool)
    with scenarios {
  source = "d8 explode max - d6 / (d12 > 1)"
  procedure = parser.parse(source)
  endings = List.filled_by(400, at => replay.replay(procedure, Setup { seed }, at + 1).ending)
  options = "-n 400 --seed {seed} --rows 3 --target -9..30{if under { " --under" } else { "" }}"
  with_tool(() => {
    sections = run_command("'{source}' {options}").stdout.split_text("\n\n").map(part => copy part)
    for at, line in sections[3].lines()[1..41] {
      target = if under { 30 - at } else { at - 9 }
      met = endings.count(ending => {
        ending is :finished(value) and if under { value <= target } else { value >= target }
      })

      expect line.words().list().join(" ")
        == "{target} or {if under { "less" } else { "more" }} {out_of_400(met)}"
    }
  })
}

test "a bad list of targets is refused, and so are over 100 different ones" with scenarios {
  with_tool(() => {
    for list in ["", "1,", "3..1", "high", "0..100", "1..100 --target 0", "1..2147483647"] {
      expect_refusal("d6 --target={list}", ["--target"])
    }

    expect run_command("d6 -n 1 --target 1..100,50 --target 1..100").exit_code == 0
  })
}

// Each row's outcomes take over 100 KB, so all of them wouldn't fit.
test "a table holds the outcomes of only one row at a time" {
  options = Options {
    procedure: "d100000 + x",
    file: none,
    for_lists: [("x", "1..60")],
    want: [],
    target: [],
    under: false,
    trials: 5000,
    replay: none,
  }

  (combinations, questions) = (read_combinations(options), read_questions(options))
  printed = tasks.isolated(limits: tasks.Limits { memory: 3 << 20 }, () => {
    answer("d100000 + x", combinations, options, questions)
  })

  expect printed.lines().size == 63
}

test "the help shows --for and --target" with scenarios {
  with_tool(() => {
    help = run_command("--help").stdout
    expect help.contains("--for NAME=LIST") and help.contains("--target LIST")
  })
}

test "the help shows `restart` among the lines" with scenarios {
  with_tool(() => {
    expect run_command("--help").stdout.contains("result x   restart\n")
  })
}

test "each example is what --replay prints for its trial" with scenarios {
  with_tool(() => {
    command = "'4d6 explode 6 keep highest 3' --seed 77 -n 2000"
    examples = run_command(command).stdout.split_text("\nTrial ").list()[1..]
    expect examples.size == 3
    for example in examples {
      trial = example.cut(' ').0
      expect run_command("{command} --replay {trial}").stdout == "Trial {example}"
    }

    expect not run_command("{command} --examples 0").stdout.contains("Trial ")
  })
}

test "an example shows each reroll, as far as its twentieth line" with scenarios {
  command =
    `'n = 0; repeat 9 { n = n + d3 reroll 1 repeatedly }; n'` + " -n 500 --want 50 --examples 1"
  with_tool(() => {
    expect run_command(command) == CommandResult {
      stdout: """
        500 trials with seed 1. Results from 19 to 26, with mean 22.52 and median 23.

        Result  Rolls  Chance  At least
            19     16   3.20%   100.00%  ████▎
            20     36   7.20%    96.80%  █████████▋
            21     70  14.00%    89.60%  ██████████████████▉
            22    114  22.80%    75.60%  ██████████████████████████████▊
            23    133  26.60%    52.80%  ████████████████████████████████████
            24     83  16.60%    26.20%  ██████████████████████▍
            25     41   8.20%     9.60%  ███████████
            26      7   1.40%     1.40%  █▉

        Wanted      Target  Succeeds
           50%  23 or more    52.80%

        Trial 1 gives 23:
          n = 0
          repeat 9
            n = n + d3 reroll 1 repeatedly → 2
              roll 1d3: 2
            n = n + d3 reroll 1 repeatedly → 4
              roll 1d3: 1
              reroll: 1 becomes 1
              reroll: 1 becomes 2
            n = n + d3 reroll 1 repeatedly → 7
              roll 1d3: 3
            n = n + d3 reroll 1 repeatedly → 10
              roll 1d3: 1
              reroll: 1 becomes 3
            n = n + d3 reroll 1 repeatedly → 12
              roll 1d3: 2
            n = n + d3 reroll 1 repeatedly → 15
              roll 1d3: 1
              reroll: 1 becomes 3
            n = n + d3 reroll 1 repeatedly → 17
              roll 1d3: 2
          … and 7 more lines. To see the whole roll, add --replay 1

        """,
    }
  })
}

test "a long example is cut short, and its replay isn't" with scenarios {
  with_tool(() => {
    command = `'repeat 15 { x = d6 }; 1' -n 10`
    expect run_command(command).stdout
      .ends_with("  … and 12 more lines. To see the whole roll, add --replay 1\n")
    expect run_command("{command} --replay 1").stdout.ends_with("  result 1\n")
  })
}

// Explains the first trial as an example, with memory for little more than what's shown.
fn example_in_a_megabyte(source: Str) -> Text {
  (procedure, setup) = (parser.parse(source), Setup { loop_limit: 1_000_000 })
  :finished(value) = replay.replay(procedure, setup, 1).ending else panic("the roll finishes")
  tasks.isolated(limits: tasks.Limits { memory: 1 << 20 }, () => example(procedure, setup, Outcome {
    value,
    count: 1,
    first_trial: 1,
  }))
}

test "an example of a long roll doesn't hold the lines that it leaves out" {
  expect example_in_a_megabyte(`n = 0; repeat 20000 { n = n + 10d6 }; n`)
    .ends_with("  … and 59,983 more lines. To see the whole roll, add --replay 1\n")
}

test "whatever makes a roll long, its example is the start of its replay, in little memory" {
  set_time_limit(120s)
  source = each(
    `repeat 100 { x = 1000d6 }; 1`,
    `n = 0; while n < 9000 { if d2 == 1 { n = n + 1 } else { pool p = d4 drop lowest } }; n`,
    "10d5000 reroll > 1 repeatedly",
    "10d5000 compound > 1",
    `pool p = 10d6; if d20000 > 1 { restart }; p`,
    `repeat 200 { x = 30d10 explode > 1 }; 1`,
    "d6" + " + d6".repeat(30_000),
  )

  whole = replay.replay(parser.parse(source), Setup { loop_limit: 1_000_000 }, 1)
  lines = report.explanation(1, whole).lines().map(line => copy line)
  expect example_in_a_megabyte(source)
    == lines[..21].join("\n")
      + "\n  … and {(lines.size - 21).with_commas()} more lines."
      + " To see the whole roll, add --replay 1\n"
}

test "outcomes are grouped to fit the rows" with scenarios {
  with_tool(() => {
    rows = run_command("d100 -n 10000 --rows 4").stdout
    expect rows.contains("\n  1 to 50  ") and rows.contains("\n51 to 100  ")
  })
}

test "a long tail shares a row, and the rest are grouped evenly" with scenarios {
  command = "'3d6 explode 6' -n 5000 --rows 12 --want 50 --examples 0"
  with_tool(() => {
    expect run_command(command) == CommandResult {
      stdout: """
        5,000 trials with seed 1. Results from 3 to 50, with mean 12.66 and median 11.

          Result  Rolls  Chance  At least
          3 to 7    774  15.48%   100.00%  █████████████▏
         8 to 12  2,119  42.38%    84.52%  ████████████████████████████████████
        13 to 17  1,217  24.34%    42.14%  ████████████████████▋
        18 to 22    570  11.40%    17.80%  █████████▋
        23 to 27    221   4.42%     6.40%  ███▊
        28 to 32     70   1.40%     1.98%  █▏
        33 to 36     21   0.42%     0.58%  ▎
              38      4   0.08%     0.16%
        41 to 50      4   0.08%     0.08%

        Wanted      Target  Succeeds
           50%  12 or more    48.78%

        """,
    }
  })
}

test "results can be negative, and each example shows the branch that it took" with scenarios {
  command = "--file - -n 1000"
  source = """
    roll = d10 - 6
    if roll < 0 \{ result max(roll / 2, -2) }
    else if roll == 0 \{ result 0 }
    else \{ result min(roll, 3) }

    """
  with_tool(() => {
    expect run_command(command, source) == CommandResult {
      stdout: """
        1,000 trials with seed 1. Results from -2 to 3, with mean 0.10 and median -1.

        Result  Rolls  Chance  At least
            -2    316  31.60%   100.00%  ████████████████████████████████████
            -1    193  19.30%    68.40%  █████████████████████▉
             0     85   8.50%    49.10%  █████████▋
             1     93   9.30%    40.60%  ██████████▌
             2    108  10.80%    31.30%  ████████████▎
             3    205  20.50%    20.50%  ███████████████████████▎

        Wanted      Target  Succeeds
           90%  -2 or more   100.00%
           75%  -1 or more    68.40%
           50%   0 or more    49.10%
           25%   3 or more    20.50%
           10%   3 or more    20.50%

        Trial 2 gives -2:
          roll = d10 - 6 → -5
            roll 1d10: 1
          if roll < 0 → yes
            result max(roll / 2, -2) → -2

        Trial 1 gives -1:
          roll = d10 - 6 → -1
            roll 1d10: 5
          if roll < 0 → yes
            result max(roll / 2, -2) → -1

        Trial 7 gives 3:
          roll = d10 - 6 → 3
            roll 1d10: 9
          if roll < 0 → no
          if roll == 0 → no
          else
            result min(roll, 3) → 3

        """,
    }
  })
}

test "each cause of stopped rolls has a line, in the order of their first trials" with scenarios {
  command = "'(d4)d(d6 - 1) explode max / (d12 - 1)'"
    + " -n 2000 --loop-limit 2 --dice-limit 5 --want 50 --examples 0"
  with_tool(() => {
    expect run_command(command) == CommandResult {
      stdout: """
        2,000 trials with seed 1. Results from 0 to 18, with mean 1.38 and median 1.

        Result  Rolls  Chance  At least
             0    463  23.15%    50.25%  ████████████████████████████████████
             1    278  13.90%    27.10%  █████████████████████▌
             2    102   5.10%    13.20%  ███████▉
             3     54   2.70%     8.10%  ████▏
             4     33   1.65%     5.40%  ██▌
             5     14   0.70%     3.75%  █
             6     11   0.55%     3.05%  ▊
             7     11   0.55%     2.50%  ▊
             8     15   0.75%     1.95%  █▏
             9      5   0.25%     1.20%  ▍
            10      7   0.35%     0.95%  ▌
            11      3   0.15%     0.60%  ▏
            12      1   0.05%     0.45%
            13      4   0.20%     0.40%  ▎
            14      1   0.05%     0.20%
            17      1   0.05%     0.15%
            18      2   0.10%     0.10%  ▏

        Stopped by a die with an impossible number of sides: 304 (15.20%). To see one, add --replay 1
        Stopped by the dice limit: 463 (23.15%). To see one, add --replay 4
        Stopped by a division by zero: 86 (4.30%). To see one, add --replay 13
        Stopped by the loop limit: 142 (7.10%). To see one, add --replay 31

        Wanted     Target  Succeeds
           50%  0 or more    50.25%
        Stopped rolls count as failures here. They could add as much as 49.75%.

        """,
    }
  })
}

test "the limits can be changed" with scenarios {
  with_tool(() => {
    expect run_command("'d1 explode 1' --replay 7 --loop-limit 1").stdout
      == "Trial 7 is stopped by the loop limit:\n  result d1 explode 1\n    roll 1d1: 1\n    explode: 1 adds 1\n"
    expect run_command("3d6 --replay 7 --dice-limit 2").stdout
      == "Trial 7 is stopped by the dice limit:\n  result 3d6\n"
  })
}

test "`max` counts the dice that came up 6 and compounded" with scenarios {
  command = "'3d6 compound 6 count max' -n 1000 --examples 0 --want 40"
  with_tool(() => {
    expect run_command(command) == CommandResult {
      stdout: """
        1,000 trials with seed 1. Results from 0 to 3, with mean 0.53 and median 0.

        Result  Rolls  Chance  At least
             0    555  55.50%   100.00%  ████████████████████████████████████
             1    366  36.60%    44.50%  ███████████████████████▋
             2     72   7.20%     7.90%  ████▋
             3      7   0.70%     0.70%  ▍

        Wanted     Target  Succeeds
           40%  1 or more    44.50%

        """,
    }
  })
}

test "`max` drops each die of a mixed pool by its own sides" with scenarios {
  command = "'(d8 with d4) compound max drop max' -n 1000 --examples 0 --want 50"
  with_tool(() => {
    expect run_command(command) == CommandResult {
      stdout: """
        1,000 trials with seed 1. Results from 0 to 10, with mean 4.98 and median 5.

        Result  Rolls  Chance  At least
             0     32   3.20%   100.00%  ███████▉
             1     61   6.10%    96.80%  ███████████████
             2     94   9.40%    90.70%  ███████████████████████▏
             3    120  12.00%    81.30%  █████████████████████████████▌
             4    135  13.50%    69.30%  █████████████████████████████████▎
             5    146  14.60%    55.80%  ████████████████████████████████████
             6     98   9.80%    41.20%  ████████████████████████▏
             7    128  12.80%    31.40%  ███████████████████████████████▌
             8     89   8.90%    18.60%  █████████████████████▉
             9     61   6.10%     9.70%  ███████████████
            10     36   3.60%     3.60%  ████████▉

        Wanted     Target  Succeeds
           50%  5 or more    55.80%

        """,
    }
  })
}

test "`max` counts a die that compounded up to its sides or past them" with scenarios {
  command = "'2d4 compound 1 count max' -n 1000 --examples 0 --want 60"
  with_tool(() => {
    expect run_command(command) == CommandResult {
      stdout: """
        1,000 trials with seed 1. Results from 0 to 2, with mean 0.89 and median 1.

        Result  Rolls  Chance  At least
             0    300  30.00%   100.00%  █████████████████████▎
             1    507  50.70%    70.00%  ████████████████████████████████████
             2    193  19.30%    19.30%  █████████████▋

        Wanted     Target  Succeeds
           60%  1 or more    70.00%

        """,
    }
  })
}

test "a pool's matches are right as it grows and shrinks, with few faces or many" with scenarios {
  set_time_limit(120s)
  command = "--file crowd.dice --for sides=6,40,365 --want 50 -n 1500"
  source = """
    pool p = 20d(sides)
    seen = 0
    repeat 6 \{
      p = p with (d12)d(sides)
      seen = seen + matches(p)
      if d3 == 1 \{ p = p drop lowest 9 }
    }
    seen + matches(p)

    """
  with_tool(() => {
    write_file("crowd.dice", source)
    expect run_command(command) == CommandResult {
      stdout: """
        1,500 trials a row with seed 1. Success is the target or more.

        sides   Mean  Median     Want 50%
            6  72.84      72  72 (51.40%)
           40  25.84      25  26 (49.20%)
          365  13.26      14  14 (55.40%)

        """,
    }
  })
}

test "a pool can grow until several of its dice match" with scenarios {
  set_time_limit(120s)
  command = `'pool p = 0d6; while matches(p) < kind { p = p with d365 }; size(p)'`
    + " --for kind=2..4 --loop-limit 1000 --under --want 50 -n 2000"
  with_tool(() => {
    expect run_command(command) == CommandResult {
      stdout: """
        2,000 trials a row with seed 1. Success is the target or less.

        kind    Mean  Median      Want 50%
           2   24.65      23   23 (50.35%)
           3   88.97      87   87 (50.45%)
           4  184.91     184  184 (50.00%)

        """,
    }
  })
}

const damage_of_a_hit =
  "roll = d20\nif roll + 5 < 14 \{ restart }\nif roll == 20 \{ result 2d4 }\nd4\n"

test "attempts that are thrown away aren't counted" with scenarios {
  command = "--file hit.dice -n 1000 --want 50 --examples 0"
  with_tool(() => {
    write_file("hit.dice", damage_of_a_hit)
    expect run_command(command) == CommandResult {
      stdout: """
        1,000 trials with seed 1. Results from 1 to 8, with mean 2.74 and median 3.

        Result  Rolls  Chance  At least
             1    227  22.70%   100.00%  ████████████████████████████████▉
             2    225  22.50%    77.30%  ████████████████████████████████▋
             3    245  24.50%    54.80%  ███████████████████████████████████▌
             4    248  24.80%    30.30%  ████████████████████████████████████
             5     18   1.80%     5.50%  ██▌
             6     15   1.50%     3.70%  ██▏
             7     16   1.60%     2.20%  ██▎
             8      6   0.60%     0.60%  ▊

        Wanted     Target  Succeeds
           50%  3 or more    54.80%

        """,
    }
  })
}

test "a replay shows every attempt" with scenarios {
  command = "--file hit.dice --replay 37"
  with_tool(() => {
    write_file("hit.dice", damage_of_a_hit)
    expect run_command(command) == CommandResult {
      stdout: """
        Trial 37 gives 3:
          roll = d20 → 7
            roll 1d20: 7
          if roll + 5 < 14 → yes
            restart
          roll = d20 → 3
            roll 1d20: 3
          if roll + 5 < 14 → yes
            restart
          roll = d20 → 16
            roll 1d20: 16
          if roll + 5 < 14 → no
          if roll == 20 → no
          result d4 → 3
            roll 1d4: 3

        """,
    }
  })
}

test "`restart` leaves its loop, and no total is kept" with scenarios {
  command =
    `'total = 0; repeat 2 { score = d6; if score == 1 { restart }; total = total + score }; total'`
      + " -n 2000 --target 8,12 --examples 0"
  with_tool(() => {
    expect run_command(command) == CommandResult {
      stdout: """
        2,000 trials with seed 1. Results from 4 to 12, with mean 8.03 and median 8.

        Result  Rolls  Chance  At least
             4     79   3.95%   100.00%  ██████▊
             5    175   8.75%    96.05%  ███████████████▏
             6    218  10.90%    87.30%  ██████████████████▉
             7    299  14.95%    76.40%  █████████████████████████▉
             8    415  20.75%    61.45%  ████████████████████████████████████
             9    340  17.00%    40.70%  █████████████████████████████▍
            10    218  10.90%    23.70%  ██████████████████▉
            11    174   8.70%    12.80%  ███████████████
            12     82   4.10%     4.10%  ███████

            Target  Succeeds
         8 or more    61.45%
        12 or more     4.10%

        """,
    }
  })
}

test "a name from --for gets its value again in each attempt" with scenarios {
  command = `'repeat 2 { score = d6; if score == 1 { restart }; total = total + score }; total'`
    + " --for total=10 --replay 1"
  with_tool(() => {
    expect run_command(command) == CommandResult {
      stdout: """
        Trial 1 gives 16:
          total = 10
          repeat 2
            score = d6 → 3
              roll 1d6: 3
            if score == 1 → no
            total = total + score → 13
            score = d6 → 1
              roll 1d6: 1
            if score == 1 → yes
              restart
          total = 10
          repeat 2
            score = d6 → 2
              roll 1d6: 2
            if score == 1 → no
            total = total + score → 12
            score = d6 → 4
              roll 1d6: 4
            if score == 1 → no
            total = total + score → 16
          result total → 16

        """,
    }
  })
}

test "a procedure can end with `restart`" with scenarios {
  command = `'mine = d20 + bonus; yours = d20; if mine != yours { result mine > yours }; restart'`
    + " --for bonus=0,2,5 --target 1 -n 5000 --seed 2"
  with_tool(() => {
    expect run_command(command) == CommandResult {
      stdout: """
        5,000 trials a row with seed 2. Success is the target or more.

        bonus  Mean  Median  Target 1
            0  0.51       1    50.96%
            2  0.61       1    60.92%
            5  0.74       1    73.76%

        """,
    }
  })
}

test "a procedure can end with a choice between a result and `restart`" with scenarios {
  command = `'pool dice = 2d4; if matches(dice) == 1 { result dice } else { restart }'`
    + " -n 600 --under --want 75,25 --examples 0"
  with_tool(() => {
    expect run_command(command) == CommandResult {
      stdout: """
        600 trials with seed 1. Results from 3 to 7, with mean 5.07 and median 5.

        Result  Rolls  Chance  At most
             3     88  14.67%   14.67%  ████████████████▏
             4    104  17.33%   32.00%  ███████████████████▏
             5    195  32.50%   64.50%  ████████████████████████████████████
             6    103  17.17%   81.67%  ███████████████████
             7    110  18.33%  100.00%  ████████████████████▎

        Wanted     Target  Succeeds
           75%  6 or less    81.67%
           25%  4 or less    32.00%

        """,
    }
  })
}

test "`restart` is no name, and doesn't excuse a missing result" with scenarios {
  with_tool(() => {
    expect_mistake(`'roll = d6; if roll == 1 { restart }'`, ["without a `result`"])
    expect_mistake("'restart = d6; result 3'", ["found `restart`"])
    expect_refusal("restart --for restart=1", ["--for", "restart", "legal"])
  })
}

test "a roll that only ever restarts is stopped by the loop limit" with scenarios {
  command = `'if d6 > 6 { result 1 }; restart' --loop-limit 1`
  with_tool(() => {
    expect run_command("{command} -n 600").stdout
      == "600 trials with seed 1. None of them finished.\n\n"
        + "Stopped by the loop limit: 600 (100.00%). To see one, add --replay 1\n"
    expect run_command("{command} --replay 1").stdout == """
      Trial 1 is stopped by the loop limit:
        if d6 > 6 → no
          roll 1d6: 3
        restart
        if d6 > 6 → no
          roll 1d6: 1
        restart

      """
  })
}

test "a mistake in the procedure exits with 1, and one in the command with 2" with scenarios {
  with_tool(() => {
    expect run_command("'2d6 + * 3'") == CommandResult {
      exit_code: 1,
      stderr: "odds: line 1: expected a number, dice or a name, but found `*`\n  2d6 + * 3\n        ^\n",
    }

    expect run_command("''").stderr
      == "odds: line 1: a roll could get here without a `result`\n  \n  ^\n"
    expect run_command("-f x")
      == CommandResult { exit_code: 2, stderr: "odds: \"x\": no such file or folder\n" }
    for arguments in ["", "d6 -f two.dice", "d6 --replay 0", "d6 -n 0", "d6 --dice-limit 20001"] {
      expect_refusal(arguments, [])
    }
  })
}

test "`reroll 1 or 2` and its like are refused" with scenarios {
  command = each(
    "'2d6 reroll 1 or 2'",
    "--file attack.dice",
    "'bonus = 3; 2d6 reroll 1 or 2 + bonus' --replay 1",
    "'5d10 count 9 or 10'",
    "'5d10 count 9 and 10 >= 3'",
  )

  with_tool(() => {
    write_file("attack.dice", "roll = d20\nif roll == 19 or 20 \{ result 4d6 }\n2d6\n")
    expect_mistake(command, ["whole condition", "`roll == 19 or roll == 20`", "`reroll <= 2`"])
  })
}

test "the caret is under the `or` whose side isn't a condition" with scenarios {
  with_tool(() => {
    expect run_command("'r = d20; r == 1 or r == 19 or 20'").stderr
      == "odds: line 1: each side of `or` must be a whole condition, and not just dice or numbers."
        + " Write `roll == 19 or roll == 20`, or to pick several faces, `reroll <= 2`\n"
        + "  r = d20; r == 1 or r == 19 or 20\n"
        + "                             ^\n"
  })
}

test "names, counts and comparisons of dice can be joined by `and` and `or`" with scenarios {
  source = "pool dice = 3d6; crit = d20 == 20; crit or 19 <= d20 or dice count 6 and dice count 1"
  with_tool(() => {
    expect run_command("'{source}' -n 1000 --examples 0 --want 30") == CommandResult {
      stdout: """
        1,000 trials with seed 1. Results from 0 to 1, with mean 0.27 and median 0.

        Result  Rolls  Chance  At least
             0    733  73.30%   100.00%  ████████████████████████████████████
             1    267  26.70%    26.70%  █████████████

        Wanted     Target  Succeeds
           30%  1 or more    26.70%

        """,
    }
  })
}

test "a rulebook's range is refused, with the caret under it" with scenarios {
  advice = "a range needs a comparison, as in `reroll <= 2` or `roll >= 19`,"
    + " and a subtraction needs spaces around its `-`"
  with_tool(() => {
    expect run_command("'2d6 reroll 1-2'") == CommandResult {
      exit_code: 1,
      stderr: "odds: line 1: {advice}\n  2d6 reroll 1-2\n             ^\n",
    }

    write_file("fumble.dice", "roll = d100\nif roll == 96-00 \{ result 0 }\nroll\n")
    expect run_command("--file fumble.dice --replay 1") == CommandResult {
      exit_code: 1,
      stderr: "odds: line 2: {advice}\n  if roll == 96-00 \{ result 0 }\n             ^\n",
    }
  })
}

test "every other `-` still subtracts" with scenarios {
  source = """
    # Each of these still subtracts.
    luck = 2d6-7
    best = 2d20 keep highest 1-2
    hurt = 2d6 reroll 1 - 2
    if best + luck + bonus > 20-2d6 \{ result hurt }
    if best == (9-1) \{ result 0 }
    -1

    """
  with_tool(() => {
    write_file("minus.dice", source)
    expect run_command("--file minus.dice --for bonus=0,3 --target 0,6 -n 2000") == CommandResult {
      stdout: """
        2,000 trials a row with seed 1. Success is the target or more.

        bonus  Mean  Median  Target 0  Target 6
            0  1.95      -1    47.70%    23.65%
            3  3.22       4    65.75%    34.30%

        """,
    }
  })
}

test "a subtraction that runs onto the next line is refused, with the caret under it"
    with scenarios {
  (line, options) = each(
    ("result 2d6", "-n 100"),
    ("damage = 2d6", "--replay 1"),
    ("damage = 2d6", "-n 100 --for damage=1,2"),
  )
  with_tool(() => {
    write_file("damage.dice", "{line}\n\n# Armor takes one off.\n  - 1\n")
    expect run_command("--file damage.dice {options}") == CommandResult {
      exit_code: 1,
      stderr: "odds: line 4: this `-` begins a new line."
        + " To subtract, write it on the line above. For a negative result, put `result` first\n"
        + "    - 1\n    ^\n",
    }
  })
}

test "a last line can still be negative after a `;`, a block or a line from --for" with scenarios {
  with_tool(
    () => for (source, options) in [
      ("x = d1; -x", ""),
      ("if d6 > 6 \{ result 1 }\n-1", ""),
      ("x = d1\nresult -x", ""),
      ("# A comment\n-x", "--for x=1"),
    ] {
      expect run_command("-f - --replay 1 {options}", source).stdout
        .starts_with("Trial 1 gives -1:")
    }
  )
}

test "a byte-order mark doesn't move the caret" with scenarios {
  with_tool(() => {
    expect run_command("-f -", input: "\u{feff}2d6 + * 3").stderr
      .ends_with("\n  2d6 + * 3\n        ^\n")
  })
}

test "whatever is skipped before a mistake, the caret is under it" (gaps: [u8; 4], has_mark: Bool)
    with scenarios {
  blanks: List<Text> = ["", " ", "\t", "\r", "\n", "\r\n", " # 日本語\n"]
  gap = gaps.map(choice => blanks[Int(choice) % blanks.size])
  input = "{if has_mark { "\u{feff}" } else { "" }}{gap[0]}({gap[1]}2d6{gap[2]}+{gap[3]}* 3)"
  with_tool(() => {
    [_, line, caret] = run_command("-f -", input).stderr.lines() else panic("a mistake has 3 lines")
    expect line.find('*') == caret.find('^')
  })
}

test "a reader that goes away ends the tool with 141" with scenarios {
  with_tool(() => {
    process = start_command("d6 --replay 1")
    process.close_output()
    expect process.wait_for_exit(1m) == 141
  })
}
