// The odds of procedures that use the finer points of the notation.
import server/scenarios { CommandResult, run_command, write_file }
import /src/main { with_tool }

test "`max` counts the dice that came up 6 and compounded" with scenarios {
  command = "'3d6 compound 6 count max' -n 1000 --examples 0 --want 40"
  with_tool(() => {
    expect run_command(command) == CommandResult {
      stdout: """
        1,000 trials with seed 1. Results from 0 to 3, with mean 0.53 and median 0.

        Result  Rolls  Chance  At least
             0    555  55.50%   100.00%  ████████████████████████████████████
             1    366  36.60%    44.50%  ███████████████████████▋
             2     72   7.20%     7.90%  ████▋
             3      7   0.70%     0.70%  ▍

        Wanted     Target  Succeeds
           40%  1 or more    44.50%

        """,
    }
  })
}

test "`max` drops each die of a mixed pool by its own sides" with scenarios {
  command = "'(d8 with d4) compound max drop max' -n 1000 --examples 0 --want 50"
  with_tool(() => {
    expect run_command(command) == CommandResult {
      stdout: """
        1,000 trials with seed 1. Results from 0 to 10, with mean 4.98 and median 5.

        Result  Rolls  Chance  At least
             0     32   3.20%   100.00%  ███████▉
             1     61   6.10%    96.80%  ███████████████
             2     94   9.40%    90.70%  ███████████████████████▏
             3    120  12.00%    81.30%  █████████████████████████████▌
             4    135  13.50%    69.30%  █████████████████████████████████▎
             5    146  14.60%    55.80%  ████████████████████████████████████
             6     98   9.80%    41.20%  ████████████████████████▏
             7    128  12.80%    31.40%  ███████████████████████████████▌
             8     89   8.90%    18.60%  █████████████████████▉
             9     61   6.10%     9.70%  ███████████████
            10     36   3.60%     3.60%  ████████▉

        Wanted     Target  Succeeds
           50%  5 or more    55.80%

        """,
    }
  })
}

test "`max` counts a die that compounded up to its sides or past them" with scenarios {
  command = "'2d4 compound 1 count max' -n 1000 --examples 0 --want 60"
  with_tool(() => {
    expect run_command(command) == CommandResult {
      stdout: """
        1,000 trials with seed 1. Results from 0 to 2, with mean 0.89 and median 1.

        Result  Rolls  Chance  At least
             0    300  30.00%   100.00%  █████████████████████▎
             1    507  50.70%    70.00%  ████████████████████████████████████
             2    193  19.30%    19.30%  █████████████▋

        Wanted     Target  Succeeds
           60%  1 or more    70.00%

        """,
    }
  })
}

test "a pool's matches are right as it grows and shrinks, with few faces or many" with scenarios {
  set_time_limit(120s)
  command = "--file crowd.dice --for sides=6,40,365 --want 50 -n 1500"
  source = """
    pool p = 20d(sides)
    seen = 0
    repeat 6 \{
      p = p with (d12)d(sides)
      seen = seen + matches(p)
      if d3 == 1 \{ p = p drop lowest 9 }
    }
    seen + matches(p)

    """
  with_tool(() => {
    write_file("crowd.dice", source)
    expect run_command(command) == CommandResult {
      stdout: """
        1,500 trials a row with seed 1. Success is the target or more.

        sides   Mean  Median     Want 50%
            6  72.84      72  72 (51.40%)
           40  25.84      25  26 (49.20%)
          365  13.26      14  14 (55.40%)

        """,
    }
  })
}

test "a pool can grow until several of its dice match" with scenarios {
  set_time_limit(120s)
  command = `'pool p = 0d6; while matches(p) < kind { p = p with d365 }; size(p)'`
    + " --for kind=2..4 --loop-limit 1000 --under --want 50 -n 2000"
  with_tool(() => {
    expect run_command(command) == CommandResult {
      stdout: """
        2,000 trials a row with seed 1. Success is the target or less.

        kind    Mean  Median      Want 50%
           2   24.65      23   23 (50.35%)
           3   88.97      87   87 (50.45%)
           4  184.91     184  184 (50.00%)

        """,
    }
  })
}

test "names, counts and comparisons of dice can be joined by `and` and `or`" with scenarios {
  source = "pool dice = 3d6; crit = d20 == 20; crit or 19 <= d20 or dice count 6 and dice count 1"
  with_tool(() => {
    expect run_command("'{source}' -n 1000 --examples 0 --want 30") == CommandResult {
      stdout: """
        1,000 trials with seed 1. Results from 0 to 1, with mean 0.27 and median 0.

        Result  Rolls  Chance  At least
             0    733  73.30%   100.00%  ████████████████████████████████████
             1    267  26.70%    26.70%  █████████████

        Wanted     Target  Succeeds
           30%  1 or more    26.70%

        """,
    }
  })
}

test "every other `-` still subtracts" with scenarios {
  source = """
    # Each of these still subtracts.
    luck = 2d6-7
    best = 2d20 keep highest 1-2
    hurt = 2d6 reroll 1 - 2
    if best + luck + bonus > 20-2d6 \{ result hurt }
    if best == (9-1) \{ result 0 }
    -1

    """
  with_tool(() => {
    write_file("minus.dice", source)
    expect run_command("--file minus.dice --for bonus=0,3 --target 0,6 -n 2000") == CommandResult {
      stdout: """
        2,000 trials a row with seed 1. Success is the target or more.

        bonus  Mean  Median  Target 0  Target 6
            0  1.95      -1    47.70%    23.65%
            3  3.22       4    65.75%    34.30%

        """,
    }
  })
}

test "a last line can still be negative after a `;`, a block or a line from --for" with scenarios {
  with_tool(
    () => for (source, options) in [
      ("x = d1; -x", ""),
      ("if d6 > 6 \{ result 1 }\n-1", ""),
      ("x = d1\nresult -x", ""),
      ("# A comment\n-x", "--for x=1"),
    ] {
      expect run_command("-f - --replay 1 {options}", source).stdout
        .starts_with("Trial 1 gives -1:")
    }
  )
}
