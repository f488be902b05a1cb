// The parts of the usual report: the outcomes, the stopped rolls, the targets and the examples.
import server/scenarios { CommandResult, run_command }
import /src/main { expect_refusal, out_of_400, with_tool }
import /src/parser
import /src/replay
import /src/trial { Setup }

test "the spread is printed, with the stopped rolls counted apart" with scenarios {
  with_tool(() => {
    expect run_command("'d2 explode 2' -n 1000 --loop-limit 2").stdout.starts_with("""
      1,000 trials with seed 1. Results from 1 to 5, with mean 2.13 and median 1.

      Result  Rolls  Chance  At least
           1    509  50.90%    87.30%  ████████████████████████████████████
           3    233  23.30%    36.40%  ████████████████▍
           5    131  13.10%    13.10%  █████████▎

      Stopped by the loop limit: 127 (12.70%). To see one, add --replay 11
      """)
    expect run_command("'d2 explode 2' --loop-limit 2 --replay 11").stdout
      .starts_with("Trial 11 is stopped by the loop limit:")
    expect run_command("1/0 -n 1") == CommandResult {
      stdout: "1 trial with seed 1. None of them finished.\n\n"
        + "Stopped by a division by zero: 1 (100.00%). To see one, add --replay 1\n",
    }
  })
}

// The numbers are proved as far as a table's cells. This reads them back from what's printed.
test "each printed row agrees with the trials' replays" (seed: u8, under: Bool) with scenarios {
  source = "d8 explode max - d6 / (d12 > 1)"
  procedure = parser.parse(source)
  results = List
    .filled_by(400, at => replay.replay(procedure, Setup { seed }, at + 1).ending)
    .filter_map(ending => if ending is :finished(value) { some(Int(value)) } else { none })
  options = "-n 400 --seed {seed} --rows {each(3, 7, 50)}{if under { " --under" } else { "" }}"
  with_tool(() => {
    sections = run_command("'{source}' {options}").stdout.split_text("\n\n").map(part => copy part)
    expect sections[0].ends_with("median {results.sorted()[(results.size - 1) / 2]}.")

    var listed = 0
    for line in sections[1].lines()[1..] {
      [range, rolls, chance, meeting, ..] = line.replace(" to ", ":").words().map(word => copy word)
        else panic("a row has four columns")
      ends = range.split(':').map(end => end.to_int() else panic("a result is a number"))
      (low, high) = (ends[0], ends[ends.size - 1])
      inside = results.count(value => low <= value <= high)
      expect (rolls, chance) == ("{inside}", out_of_400(inside))
      expect meeting
        == out_of_400(results.count(value => if under { value <= high } else { value >= low }))
      listed += inside
    }

    expect listed == results.size
    expect sections[2].starts_with(
      "Stopped by a division by zero: {400 - listed} ({out_of_400(400 - listed)})."
    )
  })
}

test "outcomes are grouped to fit the rows" with scenarios {
  with_tool(() => {
    rows = run_command("d100 -n 10000 --rows 4").stdout
    expect rows.contains("\n  1 to 50  ") and rows.contains("\n51 to 100  ")
  })
}

test "a long tail shares a row, and the rest are grouped evenly" with scenarios {
  command = "'3d6 explode 6' -n 5000 --rows 12 --want 50 --examples 0"
  with_tool(() => {
    expect run_command(command) == CommandResult {
      stdout: """
        5,000 trials with seed 1. Results from 3 to 50, with mean 12.66 and median 11.

          Result  Rolls  Chance  At least
          3 to 7    774  15.48%   100.00%  █████████████▏
         8 to 12  2,119  42.38%    84.52%  ████████████████████████████████████
        13 to 17  1,217  24.34%    42.14%  ████████████████████▋
        18 to 22    570  11.40%    17.80%  █████████▋
        23 to 27    221   4.42%     6.40%  ███▊
        28 to 32     70   1.40%     1.98%  █▏
        33 to 36     21   0.42%     0.58%  ▎
              38      4   0.08%     0.16%
        41 to 50      4   0.08%     0.08%

        Wanted      Target  Succeeds
           50%  12 or more    48.78%

        """,
    }
  })
}

test "each cause of stopped rolls has a line, in the order of their first trials" with scenarios {
  command = "'(d4)d(d6 - 1) explode max / (d12 - 1)'"
    + " -n 2000 --loop-limit 2 --dice-limit 5 --want 50 --examples 0"
  with_tool(() => {
    expect run_command(command) == CommandResult {
      stdout: """
        2,000 trials with seed 1. Results from 0 to 18, with mean 1.38 and median 1.

        Result  Rolls  Chance  At least
             0    463  23.15%    50.25%  ████████████████████████████████████
             1    278  13.90%    27.10%  █████████████████████▌
             2    102   5.10%    13.20%  ███████▉
             3     54   2.70%     8.10%  ████▏
             4     33   1.65%     5.40%  ██▌
             5     14   0.70%     3.75%  █
             6     11   0.55%     3.05%  ▊
             7     11   0.55%     2.50%  ▊
             8     15   0.75%     1.95%  █▏
             9      5   0.25%     1.20%  ▍
            10      7   0.35%     0.95%  ▌
            11      3   0.15%     0.60%  ▏
            12      1   0.05%     0.45%
            13      4   0.20%     0.40%  ▎
            14      1   0.05%     0.20%
            17      1   0.05%     0.15%
            18      2   0.10%     0.10%  ▏

        Stopped by a die with an impossible number of sides: 304 (15.20%). To see one, add --replay 1
        Stopped by the dice limit: 463 (23.15%). To see one, add --replay 4
        Stopped by a division by zero: 86 (4.30%). To see one, add --replay 13
        Stopped by the loop limit: 142 (7.10%). To see one, add --replay 31

        Wanted     Target  Succeeds
           50%  0 or more    50.25%
        Stopped rolls count as failures here. They could add as much as 49.75%.

        """,
    }
  })
}

test "targets are listed from easy to hard, for rolling over or under" with scenarios {
  with_tool(() => {
    expect run_command("'d2 explode 2' -n 1000 --loop-limit 2 -w 12.5,90% -w 30").stdout
      .contains("""
        Wanted     Target  Succeeds
           90%  1 or more    87.30%
           30%  3 or more    36.40%
         12.5%  5 or more    13.10%
        Stopped rolls count as failures here. They could add as much as 12.70%.
        """)

    under = run_command("'d2 explode 2' -n 1000 --loop-limit 2 --under -w 70").stdout
    expect under.contains("At most\n     1    509  50.90%   50.90%")
    expect under.contains("70%  3 or less    74.20%")
    for rates in ["101", "-1", "50,", "half", "0.00001"] { expect_refusal("d6 --want={rates}", []) }
  })
}

test "named targets have their own table, in place of the usual rates" with scenarios {
  command = "'d2 explode 2' -n 1000 --loop-limit 2 --examples 0 --target 6,-1,2..3 --target 3"
  with_tool(() => {
    expect run_command(command).stdout.ends_with("""
      --replay 11

          Target  Succeeds
      -1 or more    87.30%
       2 or more    36.40%
       3 or more    36.40%
       6 or more     0.00%
      Stopped rolls count as failures here. They could add as much as 12.70%.

      """)
    expect run_command("{command} --under --want 70").stdout.ends_with("""
      --replay 11

      Wanted     Target  Succeeds
         70%  3 or less    74.20%

          Target  Succeeds
       6 or less    87.30%
       3 or less    74.20%
       2 or less    50.90%
      -1 or less     0.00%
      Stopped rolls count as failures here. They could add as much as 12.70%.

      """)
    expect run_command("7 --examples 0 --target -2..-2").stdout
      .ends_with("█\n\n    Target  Succeeds\n-2 or more   100.00%\n")
    expect run_command("1/0 -n 1 --want 50 --target 1") == run_command("1/0 -n 1")
    expect run_command("d6 --replay 1 --target 1") == run_command("d6 --replay 1")
  })
}

test "a named target's chance is the share of replays that meet it" (seed: u8, under: Bool)
    with scenarios {
  source = "d8 explode max - d6 / (d12 > 1)"
  procedure = parser.parse(source)
  endings = List.filled_by(400, at => replay.replay(procedure, Setup { seed }, at + 1).ending)
  options = "-n 400 --seed {seed} --rows 3 --target -9..30{if under { " --under" } else { "" }}"
  with_tool(() => {
    sections = run_command("'{source}' {options}").stdout.split_text("\n\n").map(part => copy part)
    for at, line in sections[3].lines()[1..41] {
      target = if under { 30 - at } else { at - 9 }
      met = endings.count(ending => {
        ending is :finished(value) and if under { value <= target } else { value >= target }
      })

      expect line.words().list().join(" ")
        == "{target} or {if under { "less" } else { "more" }} {out_of_400(met)}"
    }
  })
}

test "a bad list of targets is refused, and so are over 100 different ones" with scenarios {
  with_tool(() => {
    for list in ["", "1,", "3..1", "high", "0..100", "1..100 --target 0", "1..2147483647"] {
      expect_refusal("d6 --target={list}", ["--target"])
    }

    expect run_command("d6 -n 1 --target 1..100,50 --target 1..100").exit_code == 0
  })
}

test "each example is what --replay prints for its trial" with scenarios {
  with_tool(() => {
    command = "'4d6 explode 6 keep highest 3' --seed 77 -n 2000"
    examples = run_command(command).stdout.split_text("\nTrial ").list()[1..]
    expect examples.size == 3
    for example in examples {
      trial = example.cut(' ').0
      expect run_command("{command} --replay {trial}").stdout == "Trial {example}"
    }

    expect not run_command("{command} --examples 0").stdout.contains("Trial ")
  })
}

test "results can be negative, and each example shows the branch that it took" with scenarios {
  command = "--file - -n 1000"
  source = """
    roll = d10 - 6
    if roll < 0 \{ result max(roll / 2, -2) }
    else if roll == 0 \{ result 0 }
    else \{ result min(roll, 3) }

    """
  with_tool(() => {
    expect run_command(command, source) == CommandResult {
      stdout: """
        1,000 trials with seed 1. Results from -2 to 3, with mean 0.10 and median -1.

        Result  Rolls  Chance  At least
            -2    316  31.60%   100.00%  ████████████████████████████████████
            -1    193  19.30%    68.40%  █████████████████████▉
             0     85   8.50%    49.10%  █████████▋
             1     93   9.30%    40.60%  ██████████▌
             2    108  10.80%    31.30%  ████████████▎
             3    205  20.50%    20.50%  ███████████████████████▎

        Wanted      Target  Succeeds
           90%  -2 or more   100.00%
           75%  -1 or more    68.40%
           50%   0 or more    49.10%
           25%   3 or more    20.50%
           10%   3 or more    20.50%

        Trial 2 gives -2:
          roll = d10 - 6 → -5
            roll 1d10: 1
          if roll < 0 → yes
            result max(roll / 2, -2) → -2

        Trial 1 gives -1:
          roll = d10 - 6 → -1
            roll 1d10: 5
          if roll < 0 → yes
            result max(roll / 2, -2) → -1

        Trial 7 gives 3:
          roll = d10 - 6 → 3
            roll 1d10: 9
          if roll < 0 → no
          if roll == 0 → no
          else
            result min(roll, 3) → 3

        """,
    }
  })
}

test "an example shows each reroll, as far as its twentieth line" with scenarios {
  command =
    `'n = 0; repeat 9 { n = n + d3 reroll 1 repeatedly }; n'` + " -n 500 --want 50 --examples 1"
  with_tool(() => {
    expect run_command(command) == CommandResult {
      stdout: """
        500 trials with seed 1. Results from 19 to 26, with mean 22.52 and median 23.

        Result  Rolls  Chance  At least
            19     16   3.20%   100.00%  ████▎
            20     36   7.20%    96.80%  █████████▋
            21     70  14.00%    89.60%  ██████████████████▉
            22    114  22.80%    75.60%  ██████████████████████████████▊
            23    133  26.60%    52.80%  ████████████████████████████████████
            24     83  16.60%    26.20%  ██████████████████████▍
            25     41   8.20%     9.60%  ███████████
            26      7   1.40%     1.40%  █▉

        Wanted      Target  Succeeds
           50%  23 or more    52.80%

        Trial 1 gives 23:
          n = 0
          repeat 9
            n = n + d3 reroll 1 repeatedly → 2
              roll 1d3: 2
            n = n + d3 reroll 1 repeatedly → 4
              roll 1d3: 1
              reroll: 1 becomes 1
              reroll: 1 becomes 2
            n = n + d3 reroll 1 repeatedly → 7
              roll 1d3: 3
            n = n + d3 reroll 1 repeatedly → 10
              roll 1d3: 1
              reroll: 1 becomes 3
            n = n + d3 reroll 1 repeatedly → 12
              roll 1d3: 2
            n = n + d3 reroll 1 repeatedly → 15
              roll 1d3: 1
              reroll: 1 becomes 3
            n = n + d3 reroll 1 repeatedly → 17
              roll 1d3: 2
          … and 7 more lines. To see the whole roll, add --replay 1

        """,
    }
  })
}

test "a long example is cut short, and its replay isn't" with scenarios {
  with_tool(() => {
    command = `'repeat 15 { x = d6 }; 1' -n 10`
    expect run_command(command).stdout
      .ends_with("  … and 12 more lines. To see the whole roll, add --replay 1\n")
    expect run_command("{command} --replay 1").stdout.ends_with("  result 1\n")
  })
}
