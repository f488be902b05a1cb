// What the command prints for a procedure that restarts.
import server/scenarios { CommandResult, run_command, write_file }
import /src/main { expect_mistake, expect_refusal, with_tool }

const damage_of_a_hit =
  "roll = d20\nif roll + 5 < 14 \{ restart }\nif roll == 20 \{ result 2d4 }\nd4\n"

test "attempts that are thrown away aren't counted" with scenarios {
  command = "--file hit.dice -n 1000 --want 50 --examples 0"
  with_tool(() => {
    write_file("hit.dice", damage_of_a_hit)
    expect run_command(command) == CommandResult {
      stdout: """
        1,000 trials with seed 1. Results from 1 to 8, with mean 2.74 and median 3.

        Result  Rolls  Chance  At least
             1    227  22.70%   100.00%  ████████████████████████████████▉
             2    225  22.50%    77.30%  ████████████████████████████████▋
             3    245  24.50%    54.80%  ███████████████████████████████████▌
             4    248  24.80%    30.30%  ████████████████████████████████████
             5     18   1.80%     5.50%  ██▌
             6     15   1.50%     3.70%  ██▏
             7     16   1.60%     2.20%  ██▎
             8      6   0.60%     0.60%  ▊

        Wanted     Target  Succeeds
           50%  3 or more    54.80%

        """,
    }
  })
}

test "a replay shows every attempt" with scenarios {
  command = "--file hit.dice --replay 37"
  with_tool(() => {
    write_file("hit.dice", damage_of_a_hit)
    expect run_command(command) == CommandResult {
      stdout: """
        Trial 37 gives 3:
          roll = d20 → 7
            roll 1d20: 7
          if roll + 5 < 14 → yes
            restart
          roll = d20 → 3
            roll 1d20: 3
          if roll + 5 < 14 → yes
            restart
          roll = d20 → 16
            roll 1d20: 16
          if roll + 5 < 14 → no
          if roll == 20 → no
          result d4 → 3
            roll 1d4: 3

        """,
    }
  })
}

test "`restart` leaves its loop, and no total is kept" with scenarios {
  command =
    `'total = 0; repeat 2 { score = d6; if score == 1 { restart }; total = total + score }; total'`
      + " -n 2000 --target 8,12 --examples 0"
  with_tool(() => {
    expect run_command(command) == CommandResult {
      stdout: """
        2,000 trials with seed 1. Results from 4 to 12, with mean 8.03 and median 8.

        Result  Rolls  Chance  At least
             4     79   3.95%   100.00%  ██████▊
             5    175   8.75%    96.05%  ███████████████▏
             6    218  10.90%    87.30%  ██████████████████▉
             7    299  14.95%    76.40%  █████████████████████████▉
             8    415  20.75%    61.45%  ████████████████████████████████████
             9    340  17.00%    40.70%  █████████████████████████████▍
            10    218  10.90%    23.70%  ██████████████████▉
            11    174   8.70%    12.80%  ███████████████
            12     82   4.10%     4.10%  ███████

            Target  Succeeds
         8 or more    61.45%
        12 or more     4.10%

        """,
    }
  })
}

test "a name from --for gets its value again in each attempt" with scenarios {
  command = `'repeat 2 { score = d6; if score == 1 { restart }; total = total + score }; total'`
    + " --for total=10 --replay 1"
  with_tool(() => {
    expect run_command(command) == CommandResult {
      stdout: """
        Trial 1 gives 16:
          total = 10
          repeat 2
            score = d6 → 3
              roll 1d6: 3
            if score == 1 → no
            total = total + score → 13
            score = d6 → 1
              roll 1d6: 1
            if score == 1 → yes
              restart
          total = 10
          repeat 2
            score = d6 → 2
              roll 1d6: 2
            if score == 1 → no
            total = total + score → 12
            score = d6 → 4
              roll 1d6: 4
            if score == 1 → no
            total = total + score → 16
          result total → 16

        """,
    }
  })
}

test "a procedure can end with `restart`" with scenarios {
  command = `'mine = d20 + bonus; yours = d20; if mine != yours { result mine > yours }; restart'`
    + " --for bonus=0,2,5 --target 1 -n 5000 --seed 2"
  with_tool(() => {
    expect run_command(command) == CommandResult {
      stdout: """
        5,000 trials a row with seed 2. Success is the target or more.

        bonus  Mean  Median  Target 1
            0  0.51       1    50.96%
            2  0.61       1    60.92%
            5  0.74       1    73.76%

        """,
    }
  })
}

test "a procedure can end with a choice between a result and `restart`" with scenarios {
  command = `'pool dice = 2d4; if matches(dice) == 1 { result dice } else { restart }'`
    + " -n 600 --under --want 75,25 --examples 0"
  with_tool(() => {
    expect run_command(command) == CommandResult {
      stdout: """
        600 trials with seed 1. Results from 3 to 7, with mean 5.07 and median 5.

        Result  Rolls  Chance  At most
             3     88  14.67%   14.67%  ████████████████▏
             4    104  17.33%   32.00%  ███████████████████▏
             5    195  32.50%   64.50%  ████████████████████████████████████
             6    103  17.17%   81.67%  ███████████████████
             7    110  18.33%  100.00%  ████████████████████▎

        Wanted     Target  Succeeds
           75%  6 or less    81.67%
           25%  4 or less    32.00%

        """,
    }
  })
}

test "`restart` is no name, and doesn't excuse a missing result" with scenarios {
  with_tool(() => {
    expect_mistake(`'roll = d6; if roll == 1 { restart }'`, ["without a `result`"])
    expect_mistake("'restart = d6; result 3'", ["found `restart`"])
    expect_refusal("restart --for restart=1", ["--for", "restart", "legal"])
  })
}

test "a roll that only ever restarts is stopped by the loop limit" with scenarios {
  command = `'if d6 > 6 { result 1 }; restart' --loop-limit 1`
  with_tool(() => {
    expect run_command("{command} -n 600").stdout
      == "600 trials with seed 1. None of them finished.\n\n"
        + "Stopped by the loop limit: 600 (100.00%). To see one, add --replay 1\n"
    expect run_command("{command} --replay 1").stdout == """
      Trial 1 is stopped by the loop limit:
        if d6 > 6 → no
          roll 1d6: 3
        restart
        if d6 > 6 → no
          roll 1d6: 1
        restart

      """
  })
}
