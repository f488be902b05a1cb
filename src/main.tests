// These tests run the real main on a simulated machine.
import tasks
import server/scenarios { CommandResult, run_command, start_command, write_file }
import ./parser

pub fn with_tool(scene: fn()) {
  scenarios.run(main, autostart: false, files: [("two.dice", "# A comment\r\n2d6\r\n")], scene)
}

// Checks that a command prints no odds, only a message with all of these words.
fn expect_failure(exit_code: Int, command: Str, words: [Str]) {
  ran = run_command(command)
  expect (ran.exit_code, ran.stdout) == (exit_code, "")
  for word in words { expect ran.stderr.contains(word) }
}

// Checks that a command is refused for a mistake in its procedure.
pub fn expect_mistake(command: Str, words: [Str]) { expect_failure(1, command, words) }

// Checks that a command is refused for a wrong option.
pub fn expect_refusal(command: Str, words: [Str]) { expect_failure(2, command, words) }

// Writes a share of 400 trials, each of which is exactly a quarter of a percent.
pub fn out_of_400(count: Int) -> Text { "{count / 4}.{["00", "25", "50", "75"][count % 4]}%" }

test "a procedure comes from an argument, a file or standard input" with scenarios {
  expected = CommandResult {
    stdout: "Trial 1 gives 4:\n  result 2d6 → 4\n    roll 2d6: 3 1\n    3 + 1 = 4\n",
  }

  with_tool(() => {
    expect run_command("2d6 --replay 1") == expected
    expect run_command("-f two.dice --replay 1") == expected
    expect run_command("-f - --replay 1", input: "2d6") == expected
    expect run_command("2d6 --replay 1 --seed 2") != expected
  })
}

// Each row's outcomes take over 100 KB, so all of them wouldn't fit.
test "a table holds the outcomes of only one row at a time" {
  options = Options {
    procedure: "d100000 + x",
    file: none,
    for_lists: [("x", "1..60")],
    want: [],
    target: [],
    under: false,
    trials: 5000,
    replay: none,
  }

  (combinations, questions) = (read_combinations(options), read_questions(options))
  printed = tasks.isolated(limits: tasks.Limits { memory: 3 << 20 }, () => {
    answer("d100000 + x", combinations, options, questions)
  })

  expect printed.lines().size == 63
}

test "the help shows --for and --target" with scenarios {
  with_tool(() => {
    help = run_command("--help").stdout
    expect help.contains("--for NAME=LIST") and help.contains("--target LIST")
  })
}

test "the help shows `restart` among the lines" with scenarios {
  with_tool(() => {
    expect run_command("--help").stdout.contains("result x   restart\n")
  })
}

// Explains the first trial as an example, with memory for little more than what's shown.
fn example_in_a_megabyte(source: Str) -> Text {
  (procedure, setup) = (parser.parse(source), Setup { loop_limit: 1_000_000 })
  :finished(value) = replay.replay(procedure, setup, 1).ending else panic("the roll finishes")
  tasks.isolated(limits: tasks.Limits { memory: 1 << 20 }, () => example(procedure, setup, Outcome {
    value,
    count: 1,
    first_trial: 1,
  }))
}

test "an example of a long roll doesn't hold the lines that it leaves out" {
  expect example_in_a_megabyte(`n = 0; repeat 20000 { n = n + 10d6 }; n`)
    .ends_with("  … and 59,983 more lines. To see the whole roll, add --replay 1\n")
}

test "whatever makes a roll long, its example is the start of its replay, in little memory" {
  set_time_limit(120s)
  source = each(
    `repeat 100 { x = 1000d6 }; 1`,
    `n = 0; while n < 9000 { if d2 == 1 { n = n + 1 } else { pool p = d4 drop lowest } }; n`,
    "10d5000 reroll > 1 repeatedly",
    "10d5000 compound > 1",
    `pool p = 10d6; if d20000 > 1 { restart }; p`,
    `repeat 200 { x = 30d10 explode > 1 }; 1`,
    "d6" + " + d6".repeat(30_000),
  )

  whole = replay.replay(parser.parse(source), Setup { loop_limit: 1_000_000 }, 1)
  lines = report.explanation(1, whole).lines().map(line => copy line)
  expect example_in_a_megabyte(source)
    == lines[..21].join("\n")
      + "\n  … and {(lines.size - 21).with_commas()} more lines."
      + " To see the whole roll, add --replay 1\n"
}

test "the limits can be changed" with scenarios {
  with_tool(() => {
    expect run_command("'d1 explode 1' --replay 7 --loop-limit 1").stdout
      == "Trial 7 is stopped by the loop limit:\n  result d1 explode 1\n    roll 1d1: 1\n    explode: 1 adds 1\n"
    expect run_command("3d6 --replay 7 --dice-limit 2").stdout
      == "Trial 7 is stopped by the dice limit:\n  result 3d6\n"
  })
}

test "`max` counts the dice that came up 6 and compounded" with scenarios {
  command = "'3d6 compound 6 count max' -n 1000 --examples 0 --want 40"
  with_tool(() => {
    expect run_command(command) == CommandResult {
      stdout: """
        1,000 trials with seed 1. Results from 0 to 3, with mean 0.53 and median 0.

        Result  Rolls  Chance  At least
             0    555  55.50%   100.00%  ████████████████████████████████████
             1    366  36.60%    44.50%  ███████████████████████▋
             2     72   7.20%     7.90%  ████▋
             3      7   0.70%     0.70%  ▍

        Wanted     Target  Succeeds
           40%  1 or more    44.50%

        """,
    }
  })
}

test "`max` drops each die of a mixed pool by its own sides" with scenarios {
  command = "'(d8 with d4) compound max drop max' -n 1000 --examples 0 --want 50"
  with_tool(() => {
    expect run_command(command) == CommandResult {
      stdout: """
        1,000 trials with seed 1. Results from 0 to 10, with mean 4.98 and median 5.

        Result  Rolls  Chance  At least
             0     32   3.20%   100.00%  ███████▉
             1     61   6.10%    96.80%  ███████████████
             2     94   9.40%    90.70%  ███████████████████████▏
             3    120  12.00%    81.30%  █████████████████████████████▌
             4    135  13.50%    69.30%  █████████████████████████████████▎
             5    146  14.60%    55.80%  ████████████████████████████████████
             6     98   9.80%    41.20%  ████████████████████████▏
             7    128  12.80%    31.40%  ███████████████████████████████▌
             8     89   8.90%    18.60%  █████████████████████▉
             9     61   6.10%     9.70%  ███████████████
            10     36   3.60%     3.60%  ████████▉

        Wanted     Target  Succeeds
           50%  5 or more    55.80%

        """,
    }
  })
}

test "`max` counts a die that compounded up to its sides or past them" with scenarios {
  command = "'2d4 compound 1 count max' -n 1000 --examples 0 --want 60"
  with_tool(() => {
    expect run_command(command) == CommandResult {
      stdout: """
        1,000 trials with seed 1. Results from 0 to 2, with mean 0.89 and median 1.

        Result  Rolls  Chance  At least
             0    300  30.00%   100.00%  █████████████████████▎
             1    507  50.70%    70.00%  ████████████████████████████████████
             2    193  19.30%    19.30%  █████████████▋

        Wanted     Target  Succeeds
           60%  1 or more    70.00%

        """,
    }
  })
}

test "a pool's matches are right as it grows and shrinks, with few faces or many" with scenarios {
  set_time_limit(120s)
  command = "--file crowd.dice --for sides=6,40,365 --want 50 -n 1500"
  source = """
    pool p = 20d(sides)
    seen = 0
    repeat 6 \{
      p = p with (d12)d(sides)
      seen = seen + matches(p)
      if d3 == 1 \{ p = p drop lowest 9 }
    }
    seen + matches(p)

    """
  with_tool(() => {
    write_file("crowd.dice", source)
    expect run_command(command) == CommandResult {
      stdout: """
        1,500 trials a row with seed 1. Success is the target or more.

        sides   Mean  Median     Want 50%
            6  72.84      72  72 (51.40%)
           40  25.84      25  26 (49.20%)
          365  13.26      14  14 (55.40%)

        """,
    }
  })
}

test "a pool can grow until several of its dice match" with scenarios {
  set_time_limit(120s)
  command = `'pool p = 0d6; while matches(p) < kind { p = p with d365 }; size(p)'`
    + " --for kind=2..4 --loop-limit 1000 --under --want 50 -n 2000"
  with_tool(() => {
    expect run_command(command) == CommandResult {
      stdout: """
        2,000 trials a row with seed 1. Success is the target or less.

        kind    Mean  Median      Want 50%
           2   24.65      23   23 (50.35%)
           3   88.97      87   87 (50.45%)
           4  184.91     184  184 (50.00%)

        """,
    }
  })
}

const damage_of_a_hit =
  "roll = d20\nif roll + 5 < 14 \{ restart }\nif roll == 20 \{ result 2d4 }\nd4\n"

test "attempts that are thrown away aren't counted" with scenarios {
  command = "--file hit.dice -n 1000 --want 50 --examples 0"
  with_tool(() => {
    write_file("hit.dice", damage_of_a_hit)
    expect run_command(command) == CommandResult {
      stdout: """
        1,000 trials with seed 1. Results from 1 to 8, with mean 2.74 and median 3.

        Result  Rolls  Chance  At least
             1    227  22.70%   100.00%  ████████████████████████████████▉
             2    225  22.50%    77.30%  ████████████████████████████████▋
             3    245  24.50%    54.80%  ███████████████████████████████████▌
             4    248  24.80%    30.30%  ████████████████████████████████████
             5     18   1.80%     5.50%  ██▌
             6     15   1.50%     3.70%  ██▏
             7     16   1.60%     2.20%  ██▎
             8      6   0.60%     0.60%  ▊

        Wanted     Target  Succeeds
           50%  3 or more    54.80%

        """,
    }
  })
}

test "a replay shows every attempt" with scenarios {
  command = "--file hit.dice --replay 37"
  with_tool(() => {
    write_file("hit.dice", damage_of_a_hit)
    expect run_command(command) == CommandResult {
      stdout: """
        Trial 37 gives 3:
          roll = d20 → 7
            roll 1d20: 7
          if roll + 5 < 14 → yes
            restart
          roll = d20 → 3
            roll 1d20: 3
          if roll + 5 < 14 → yes
            restart
          roll = d20 → 16
            roll 1d20: 16
          if roll + 5 < 14 → no
          if roll == 20 → no
          result d4 → 3
            roll 1d4: 3

        """,
    }
  })
}

test "`restart` leaves its loop, and no total is kept" with scenarios {
  command =
    `'total = 0; repeat 2 { score = d6; if score == 1 { restart }; total = total + score }; total'`
      + " -n 2000 --target 8,12 --examples 0"
  with_tool(() => {
    expect run_command(command) == CommandResult {
      stdout: """
        2,000 trials with seed 1. Results from 4 to 12, with mean 8.03 and median 8.

        Result  Rolls  Chance  At least
             4     79   3.95%   100.00%  ██████▊
             5    175   8.75%    96.05%  ███████████████▏
             6    218  10.90%    87.30%  ██████████████████▉
             7    299  14.95%    76.40%  █████████████████████████▉
             8    415  20.75%    61.45%  ████████████████████████████████████
             9    340  17.00%    40.70%  █████████████████████████████▍
            10    218  10.90%    23.70%  ██████████████████▉
            11    174   8.70%    12.80%  ███████████████
            12     82   4.10%     4.10%  ███████

            Target  Succeeds
         8 or more    61.45%
        12 or more     4.10%

        """,
    }
  })
}

test "a name from --for gets its value again in each attempt" with scenarios {
  command = `'repeat 2 { score = d6; if score == 1 { restart }; total = total + score }; total'`
    + " --for total=10 --replay 1"
  with_tool(() => {
    expect run_command(command) == CommandResult {
      stdout: """
        Trial 1 gives 16:
          total = 10
          repeat 2
            score = d6 → 3
              roll 1d6: 3
            if score == 1 → no
            total = total + score → 13
            score = d6 → 1
              roll 1d6: 1
            if score == 1 → yes
              restart
          total = 10
          repeat 2
            score = d6 → 2
              roll 1d6: 2
            if score == 1 → no
            total = total + score → 12
            score = d6 → 4
              roll 1d6: 4
            if score == 1 → no
            total = total + score → 16
          result total → 16

        """,
    }
  })
}

test "a procedure can end with `restart`" with scenarios {
  command = `'mine = d20 + bonus; yours = d20; if mine != yours { result mine > yours }; restart'`
    + " --for bonus=0,2,5 --target 1 -n 5000 --seed 2"
  with_tool(() => {
    expect run_command(command) == CommandResult {
      stdout: """
        5,000 trials a row with seed 2. Success is the target or more.

        bonus  Mean  Median  Target 1
            0  0.51       1    50.96%
            2  0.61       1    60.92%
            5  0.74       1    73.76%

        """,
    }
  })
}

test "a procedure can end with a choice between a result and `restart`" with scenarios {
  command = `'pool dice = 2d4; if matches(dice) == 1 { result dice } else { restart }'`
    + " -n 600 --under --want 75,25 --examples 0"
  with_tool(() => {
    expect run_command(command) == CommandResult {
      stdout: """
        600 trials with seed 1. Results from 3 to 7, with mean 5.07 and median 5.

        Result  Rolls  Chance  At most
             3     88  14.67%   14.67%  ████████████████▏
             4    104  17.33%   32.00%  ███████████████████▏
             5    195  32.50%   64.50%  ████████████████████████████████████
             6    103  17.17%   81.67%  ███████████████████
             7    110  18.33%  100.00%  ████████████████████▎

        Wanted     Target  Succeeds
           75%  6 or less    81.67%
           25%  4 or less    32.00%

        """,
    }
  })
}

test "`restart` is no name, and doesn't excuse a missing result" with scenarios {
  with_tool(() => {
    expect_mistake(`'roll = d6; if roll == 1 { restart }'`, ["without a `result`"])
    expect_mistake("'restart = d6; result 3'", ["found `restart`"])
    expect_refusal("restart --for restart=1", ["--for", "restart", "legal"])
  })
}

test "a roll that only ever restarts is stopped by the loop limit" with scenarios {
  command = `'if d6 > 6 { result 1 }; restart' --loop-limit 1`
  with_tool(() => {
    expect run_command("{command} -n 600").stdout
      == "600 trials with seed 1. None of them finished.\n\n"
        + "Stopped by the loop limit: 600 (100.00%). To see one, add --replay 1\n"
    expect run_command("{command} --replay 1").stdout == """
      Trial 1 is stopped by the loop limit:
        if d6 > 6 → no
          roll 1d6: 3
        restart
        if d6 > 6 → no
          roll 1d6: 1
        restart

      """
  })
}

test "a mistake in the procedure exits with 1, and one in the command with 2" with scenarios {
  with_tool(() => {
    expect run_command("'2d6 + * 3'") == CommandResult {
      exit_code: 1,
      stderr: "odds: line 1: expected a number, dice or a name, but found `*`\n  2d6 + * 3\n        ^\n",
    }

    expect run_command("''").stderr
      == "odds: line 1: a roll could get here without a `result`\n  \n  ^\n"
    expect run_command("-f x")
      == CommandResult { exit_code: 2, stderr: "odds: \"x\": no such file or folder\n" }
    for arguments in ["", "d6 -f two.dice", "d6 --replay 0", "d6 -n 0", "d6 --dice-limit 20001"] {
      expect_refusal(arguments, [])
    }
  })
}

test "`reroll 1 or 2` and its like are refused" with scenarios {
  command = each(
    "'2d6 reroll 1 or 2'",
    "--file attack.dice",
    "'bonus = 3; 2d6 reroll 1 or 2 + bonus' --replay 1",
    "'5d10 count 9 or 10'",
    "'5d10 count 9 and 10 >= 3'",
  )

  with_tool(() => {
    write_file("attack.dice", "roll = d20\nif roll == 19 or 20 \{ result 4d6 }\n2d6\n")
    expect_mistake(command, ["whole condition", "`roll == 19 or roll == 20`", "`reroll <= 2`"])
  })
}

test "the caret is under the `or` whose side isn't a condition" with scenarios {
  with_tool(() => {
    expect run_command("'r = d20; r == 1 or r == 19 or 20'").stderr
      == "odds: line 1: each side of `or` must be a whole condition, and not just dice or numbers."
        + " Write `roll == 19 or roll == 20`, or to pick several faces, `reroll <= 2`\n"
        + "  r = d20; r == 1 or r == 19 or 20\n"
        + "                             ^\n"
  })
}

test "names, counts and comparisons of dice can be joined by `and` and `or`" with scenarios {
  source = "pool dice = 3d6; crit = d20 == 20; crit or 19 <= d20 or dice count 6 and dice count 1"
  with_tool(() => {
    expect run_command("'{source}' -n 1000 --examples 0 --want 30") == CommandResult {
      stdout: """
        1,000 trials with seed 1. Results from 0 to 1, with mean 0.27 and median 0.

        Result  Rolls  Chance  At least
             0    733  73.30%   100.00%  ████████████████████████████████████
             1    267  26.70%    26.70%  █████████████

        Wanted     Target  Succeeds
           30%  1 or more    26.70%

        """,
    }
  })
}

test "a rulebook's range is refused, with the caret under it" with scenarios {
  advice = "a range needs a comparison, as in `reroll <= 2` or `roll >= 19`,"
    + " and a subtraction needs spaces around its `-`"
  with_tool(() => {
    expect run_command("'2d6 reroll 1-2'") == CommandResult {
      exit_code: 1,
      stderr: "odds: line 1: {advice}\n  2d6 reroll 1-2\n             ^\n",
    }

    write_file("fumble.dice", "roll = d100\nif roll == 96-00 \{ result 0 }\nroll\n")
    expect run_command("--file fumble.dice --replay 1") == CommandResult {
      exit_code: 1,
      stderr: "odds: line 2: {advice}\n  if roll == 96-00 \{ result 0 }\n             ^\n",
    }
  })
}

test "every other `-` still subtracts" with scenarios {
  source = """
    # Each of these still subtracts.
    luck = 2d6-7
    best = 2d20 keep highest 1-2
    hurt = 2d6 reroll 1 - 2
    if best + luck + bonus > 20-2d6 \{ result hurt }
    if best == (9-1) \{ result 0 }
    -1

    """
  with_tool(() => {
    write_file("minus.dice", source)
    expect run_command("--file minus.dice --for bonus=0,3 --target 0,6 -n 2000") == CommandResult {
      stdout: """
        2,000 trials a row with seed 1. Success is the target or more.

        bonus  Mean  Median  Target 0  Target 6
            0  1.95      -1    47.70%    23.65%
            3  3.22       4    65.75%    34.30%

        """,
    }
  })
}

test "a subtraction that runs onto the next line is refused, with the caret under it"
    with scenarios {
  (line, options) = each(
    ("result 2d6", "-n 100"),
    ("damage = 2d6", "--replay 1"),
    ("damage = 2d6", "-n 100 --for damage=1,2"),
  )
  with_tool(() => {
    write_file("damage.dice", "{line}\n\n# Armor takes one off.\n  - 1\n")
    expect run_command("--file damage.dice {options}") == CommandResult {
      exit_code: 1,
      stderr: "odds: line 4: this `-` begins a new line."
        + " To subtract, write it on the line above. For a negative result, put `result` first\n"
        + "    - 1\n    ^\n",
    }
  })
}

test "a last line can still be negative after a `;`, a block or a line from --for" with scenarios {
  with_tool(
    () => for (source, options) in [
      ("x = d1; -x", ""),
      ("if d6 > 6 \{ result 1 }\n-1", ""),
      ("x = d1\nresult -x", ""),
      ("# A comment\n-x", "--for x=1"),
    ] {
      expect run_command("-f - --replay 1 {options}", source).stdout
        .starts_with("Trial 1 gives -1:")
    }
  )
}

test "a byte-order mark doesn't move the caret" with scenarios {
  with_tool(() => {
    expect run_command("-f -", input: "\u{feff}2d6 + * 3").stderr
      .ends_with("\n  2d6 + * 3\n        ^\n")
  })
}

test "whatever is skipped before a mistake, the caret is under it" (gaps: [u8; 4], has_mark: Bool)
    with scenarios {
  blanks: List<Text> = ["", " ", "\t", "\r", "\n", "\r\n", " # 日本語\n"]
  gap = gaps.map(choice => blanks[Int(choice) % blanks.size])
  input = "{if has_mark { "\u{feff}" } else { "" }}{gap[0]}({gap[1]}2d6{gap[2]}+{gap[3]}* 3)"
  with_tool(() => {
    [_, line, caret] = run_command("-f -", input).stderr.lines() else panic("a mistake has 3 lines")
    expect line.find('*') == caret.find('^')
  })
}

test "a reader that goes away ends the tool with 141" with scenarios {
  with_tool(() => {
    process = start_command("d6 --replay 1")
    process.close_output()
    expect process.wait_for_exit(1m) == 141
  })
}
