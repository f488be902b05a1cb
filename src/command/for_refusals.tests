// When `--for` is refused, when it only comes close, and how it meets a mistake in the procedure.
import server/scenarios { CommandResult, run_command }
import /checks/uses_of_hero { any_use_of_hero }
import /src/for_option { Setting }
import /src/lists
import /src/main { expect_mistake, expect_refusal, with_tool }
import /src/replay
import /src/trial { Setup, TrialNumber }

test "a wrong --for is refused, by a message that names it" with scenarios {
  with_tool(() => {
    expect_refusal("'skill = 5; skill d10 count >= 8  # talent comes later' --for talent=1..10", [
      "--for", "talent",
    ])
    expect_refusal("'skill d10 count >= 8' --for skill=1..2 --replay 3", ["--replay"])
    expect_refusal("'skill d10' --for skill=1,1 --replay 3", ["--replay"])
    expect_refusal("'skills = 2; skills d10' --for skill=1", ["--for", "skill "])
    expect_refusal("'skill d10' --for skill=1 --for skill=1", ["--for", "skill", "twice"])
    expect_refusal("'5d10 count 8' --for count=1", ["--for", "count", "legal"])
    expect_refusal("'a + b' --for a=1..7 --for b=1..143", ["--for", "1,000 rows"])
    for wrong in ["skill", "=1", "skill=", "skill=3..1", "skill=1,", "skill=1=2"] {
      expect_refusal("'skill d10' --for {wrong}", ["--for"])
    }
  })
}

test "a --for name whose value is never read is refused" with scenarios {
  source = `won = 0; repeat 3 { hero = 30; won = won + (hero > 8d6) }; won`
  options = each("hero=10,20,40", "hero=10", "hero=10 --replay 1")
  with_tool(() => expect_refusal("'{source}' -n 100 --for {options}", ["--for", "hero", "read"]))
}

test "a name that appears nowhere is refused ahead of one that's set again" with scenarios {
  command = "'hero = 1; hero = 2; hero' --for hero=1"
  with_tool(() => {
    expect_refusal(command, ["--for: hero is never read, or only after a line sets it again"])
    expect_refusal("{command} --for ogre=1", ["--for: ogre appears nowhere in the procedure"])
  })
}

test "a --for name that a loop reads and then sets gets its rows" with scenarios {
  command = `'total = 0; repeat 2 { total = total + edge + d6; edge = 0 }; total'`
    + " --for edge=-1,3 --target 8 -n 1000"
  with_tool(() => {
    expect run_command(command) == CommandResult {
      stdout: """
        1,000 trials a row with seed 1. Success is the target or more.

        edge   Mean  Median  Target 8
          -1   6.07       6    29.70%
           3  10.07      10    84.50%

        """,
    }
  })
}

test "a --for name that only some rolls overwrite gets its rows" with scenarios {
  source = `won = 0; repeat 3 { if d4 == 1 { hero = 30 }; won = won + (hero > 8d6) }; won`
  with_tool(() => {
    expect run_command("'{source}' --for hero=10,20,40 --target 2 -n 2000") == CommandResult {
      stdout: """
        2,000 trials a row with seed 1. Success is the target or more.

        hero  Mean  Median  Target 2
          10  0.81       0    24.95%
          20  0.88       1    26.35%
          40  2.51       3    89.15%

        """,
    }
  })
}

fn is_hero_refused(source: Str) -> Bool {
  trace(source)
  ran = run_command("-f - --for other=1 --for hero=2 --replay 1", source)
  if ran.exit_code == 0 { return false }
  expect (ran.exit_code, ran.stdout) == (2, "") and ran.stderr.contains("hero")
  true
}

test "a --for name is refused just when each read follows a line that sets it" (_seed: u64)
    with scenarios {
  with_tool(
    () => for _ in 0..20 {
      lines = any_use_of_hero()
      expect is_hero_refused(lines.text) == not lines.reads_first
    }
  )
}

// Returns all that a trial does, but for the line that gives `hero` its value.
fn story_with_hero(source: Str, value: lists.Whole, trial: TrialNumber) -> List<Text> {
  procedure =
    for_option.parse(source, [Setting { name: "other", value: 1 }, Setting { name: "hero", value }])
  replay.replay(procedure, Setup { loop_limit: 8 }, trial).story
    .filter(line => line != "hero = {value}")
}

test "a --for value that's refused makes no difference to any roll" (_seed: u64) with scenarios {
  with_tool(
    () => for _ in 0..5 {
      source = any_use_of_hero().text
      if not is_hero_refused(source) { continue }
      for trial in 1..=20 {
        expect story_with_hero(source, 0, trial) == story_with_hero(source, 50, trial)
      }
    }
  )
}

test "a replaced default neither sets nor reads a name" with scenarios {
  with_tool(() => {
    expect_refusal("'hero = 30; d6' -n 1 --for hero=1", ["hero"])
    expect_refusal("'hero = 5 * level; hero' -n 1 --for hero=1 --for level=2", ["level"])
    expect_refusal("'level = 1; hero = level; hero' -n 1 --for hero=1 --for level=2", ["level"])
    expect_refusal("'level = 1; hero = 5 * level; hero + d6' --for hero=10 --for level=1,2", [
      "level",
    ])
    expect run_command("'level = 1; hero = level; hero' -n 1 --for level=2").exit_code == 0
  })
}

test "a replaced default can use a name with no value as dice" with scenarios {
  command = "'hero = dice keep highest 3; extra = size(dice); hero + extra + d6'"
    + " --for hero=10,12 --for extra=0 --target 15 -n 1000"
  with_tool(() => {
    expect run_command(command) == CommandResult {
      stdout: """
        1,000 trials a row with seed 1. Success is the target or more.

        hero  extra   Mean  Median  Target 15
          10      0  13.51      13     35.60%
          12      0  15.51      15     65.20%

        """,
    }

    expect_mistake("'dice = 4d6; hero = size(dice); hero' --for hero=10", ["holds only a total"])
  })
}

test "a mistake is reported ahead of a --for name that isn't read" with scenarios {
  source = each("hero = 1; hero = 2; hero + * 3", "hero = 1; bonus", "d20 == 19-20", "heroes d6")
  with_tool(() => {
    expect_mistake("'{source}' --for hero=1,2", [])
    expect run_command("'{source}' --for hero=1,2") == run_command("'{source}'")
  })
}

test "a misspelled --for name is reported as the mistake that it causes" with scenarios {
  with_tool(() => expect_mistake("'skill d10' --for skil=1..5", ["`skill` has no value"]))
}

test "with --for, a mistake is shown in the user's own line" with scenarios {
  with_tool(() => {
    expect run_command("-f - --for x={each("1000", "1,2")} --for y=-1", "x = 3; x + y + * 3")
      == CommandResult {
        exit_code: 1,
        stderr: "odds: line 1: expected a number, dice or a name, but found `*`\n"
          + "  x = 3; x + y + * 3\n                 ^\n",
      }

    expect run_command("'x $ 1' --for x=1,2") == run_command("'x $ 1'")
  })
}
