// What `--for` prints: a table with a row for each combination, or the report of a single one.
import server/scenarios { CommandResult, run_command, write_file }
import /checks/procedures { Choices, Simulated, any_rest_of_procedure }
import /src/main { out_of_400, with_tool }

test "each value of a name gets a row" with scenarios {
  command =
    "'skill d10 explode 10 count >= 8' --for skill=2..4,8" + " --want 25,75 --target 3,1 -n 1000"
  with_tool(() => {
    expect run_command(command) == CommandResult {
      stdout: """
        1,000 trials a row with seed 1. Success is the target or more.

        skill  Mean  Median    Want 75%    Want 25%  Target 1  Target 3
            2  0.70       1  1 (52.90%)  2 (14.00%)    52.90%     3.10%
            3  1.04       1  1 (66.50%)  2 (27.60%)    66.50%     8.50%
            4  1.37       1  1 (77.00%)  3 (15.00%)    77.00%    15.00%
            8  2.71       3  2 (77.20%)  4 (28.80%)    95.10%    52.80%

        """,
    }
  })
}

test "each combination of values gets a row" with scenarios {
  command = "'d20 + bonus >= armor' --for bonus=5,-1..0 --for armor=12,20 --target 1 -n 1000"
  with_tool(() => {
    expect run_command(command) == CommandResult {
      stdout: """
        1,000 trials a row with seed 1. Success is the target or more.

        bonus  armor  Mean  Median  Target 1
            5     12  0.68       1    68.40%
            5     20  0.31       0    31.30%
           -1     12  0.41       0    40.60%
           -1     20  0.00       0     0.00%
            0     12  0.45       0    45.00%
            0     20  0.06       0     6.10%

        """,
    }
  })
}

test "a value replaces a default, and the usual rates are the columns" with scenarios {
  command = "--file fight.dice --for hero=10,20,40 -n 1000"
  fight = """
    # The hero's lead when one of them falls.
    hero = 30
    ogre = 20
    while hero > 0 and ogre > 0 \{
      ogre = ogre - d8
      hero = hero - 2d4
    }
    hero - ogre

    """
  with_tool(() => {
    write_file("fight.dice", fight)
    expect run_command(command) == CommandResult {
      stdout: """
        1,000 trials a row with seed 1. Success is the target or more.

        hero    Mean  Median      Want 90%      Want 75%      Want 50%     Want 25%    Want 10%
          10  -11.27     -11  -16 (88.20%)  -14 (76.70%)  -11 (52.10%)  -8 (25.20%)  -5 (8.80%)
          20   -2.06      -2   -9 (91.60%)   -6 (76.70%)   -2 (50.50%)   3 (23.80%)   6 (9.10%)
          40   17.42      18    9 (89.80%)   14 (74.20%)   19 (48.80%)  23 (24.00%)  26 (9.10%)

        """,
    }
  })
}

test "a table shows stopped rolls, even where none finished" with scenarios {
  command = "'(n - 1)d6 explode >= 4 + 12 / n' --for n=0,1,3"
    + " --under --want 62.5 --target 4,100 --target 12,4 --loop-limit 2 -n 2000"
  with_tool(() => {
    expect run_command(command) == CommandResult {
      stdout: """
        2,000 trials a row with seed 1. Success is the target or less.

        n   Mean  Median    Want 62.5%  Target 100  Target 12  Target 4          Stopped
        0      -       -             -       0.00%      0.00%     0.00%  2,000 (100.00%)
        1  12.00      12  12 (100.00%)     100.00%    100.00%     0.00%        0 (0.00%)
        3  13.67      13   18 (62.10%)      76.10%     34.05%     0.00%     478 (23.90%)

        """,
    }
  })
}

test "a single row gets the usual report" with scenarios {
  command = "'skill d4 explode 4 count >= 3' --for skill=2"
    + " --target 10,2,-1 --want 50 --loop-limit 1 --examples 1 -n 1000"
  with_tool(() => {
    expect run_command(command) == CommandResult {
      stdout: """
        1,000 trials with seed 1. Results from 0 to 4, with mean 1.04 and median 1.

        Result  Rolls  Chance  At least
             0    256  25.60%    86.40%  █████████████████████████▎
             1    364  36.40%    60.80%  ████████████████████████████████████
             2    200  20.00%    24.40%  ███████████████████▊
             3     39   3.90%     4.40%  ███▊
             4      5   0.50%     0.50%  ▍

        Stopped by the loop limit: 136 (13.60%). To see one, add --replay 11

        Wanted     Target  Succeeds
           50%  1 or more    60.80%

            Target  Succeeds
        -1 or more    86.40%
         2 or more    24.40%
        10 or more     0.00%
        Stopped rolls count as failures here. They could add as much as 13.60%.

        Trial 3 gives 1:
          skill = 2
          result skill d4 explode 4 count >= 3 → 1
            roll 2d4: 3 2
            keep 3, drop 2
            that's 1 die

        """,
    }
  })
}

test "a replay shows the values as if they were written in" with scenarios {
  command = "'might = 3d6; might = might + bonus; d20 + might'"
    + " --for might=12 --for bonus=-2 --replay 7"
  with_tool(() => {
    expect run_command(command) == CommandResult {
      stdout: """
        Trial 7 gives 27:
          bonus = -2 → -2
          might = 12
          might = might + bonus → 10
          result d20 + might → 27
            roll 1d20: 17

        """,
    }
  })
}

// Reads what a row should say of 400 trials from their usual report, with two rates and two
// targets.
fn cells_in_report(printed: Str) -> List<Text> {
  if printed.contains("None of them finished") {
    return ["-", "-", "-", "-", "0.00%", "0.00%", "400 (100.00%)"]
  }

  lines = printed.cut_text("\nTrial ").0.lines().map(line => line.words().map(word => copy word))
  [.., "mean", mean, "and", "median", median] = lines[0] else panic("the summary comes first")
  var cells: List<Text> = [mean, median.trim_suffix(".")], stopped = 0
  for line in lines {
    match line {
      [_, target, "or", _, share] => cells.push("{target} ({share})")
      [_, "or", _, share] => cells.push(share)
      ["Stopped", "by", .., count, _, "To", "see", "one,", "add", "--replay", _] =>
        stopped += count.to_int() else panic("a count is a number")
      else => {}
    }
  }

  cells + ["{stopped} ({out_of_400(stopped)})"]
}

test "any procedure's rows are what it gives alone, with their values written in" (
  seed: u64,
  under: Bool,
) with scenarios, Choices = Simulated {} {
  set_time_limit(120s)
  case = any_rest_of_procedure(seed)
  ending = each(" + bonus", " + 100 / (bonus + d2)")  // The second stops some rolls.

  // A drawn line may set `x` again, so it's read at once.
  rest = "first = x; {case.source}{ending}"
  source = "zero = 0; x = d4; {rest}"
  trace(source)
  options = "-f - -n 400 --seed {seed} --want 20,75 --target 400,300 --examples 1"
    + " --loop-limit {case.setup.loop_limit} --dice-limit {case.setup.dice_limit}"
    + if under { " --under" } else { "" }
  with_tool(() => {
    printed = run_command("{options} --for bonus=-1,2 --for x=3,-2", source).stdout
    rows = printed.lines()[3..]
    expect rows.size == 4
    for at, (bonus, x) in [(-1, 3), (-1, -2), (2, 3), (2, -2)] {
      written = "bonus = {bonus}\nzero = 0; x = {x}; {rest}"
      alone = run_command(options, written)
      expect run_command("{options} --for bonus={bonus} --for x={x}", source) == alone

      var cells = cells_in_report(alone.stdout)
      if not printed.contains("Stopped") { expect cells.pop() == "0 (0.00%)" }
      expect rows[at].words().list().join(" ") == "{bonus} {x} {cells.join(" ")}"
    }
  })
}
