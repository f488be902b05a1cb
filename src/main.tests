// These tests run the real main on a simulated machine.
import server/scenarios { CommandResult, run_command, start_command }

fn with_tool(scene: fn()) {
  scenarios.run(main, autostart: false, files: [("two.dice", "# A comment\r\n2d6\r\n")], scene)
}

test "a procedure comes from an argument, a file or standard input" with scenarios {
  expected = CommandResult {
    stdout: "Trial 1 gives 4:\n  result 2d6 → 4\n    roll 2d6: 3 1\n    3 + 1 = 4\n",
  }

  with_tool(() => {
    expect run_command("2d6 --replay 1") == expected
    expect run_command("-f two.dice --replay 1") == expected
    expect run_command("-f - --replay 1", input: "2d6") == expected
    expect run_command("2d6 --replay 1 --seed 2") != expected
  })
}

test "the limits can be changed" with scenarios {
  with_tool(() => {
    expect run_command("'d1 explode 1' --replay 7 --loop-limit 1").stdout
      == "Trial 7 is stopped by the loop limit:\n  result d1 explode 1\n    roll 1d1: 1\n    explode: 1 adds 1\n"
    expect run_command("3d6 --replay 7 --dice-limit 2").stdout
      == "Trial 7 is stopped by the dice limit:\n  result 3d6\n"
  })
}

test "a mistake in the procedure exits with 1, and one in the command with 2" with scenarios {
  with_tool(() => {
    expect run_command("'2d6 + * 3'") == CommandResult {
      exit_code: 1,
      stderr: "odds: line 1: expected a number, dice or a name, but found `*`\n  2d6 + * 3\n        ^\n",
    }

    expect run_command("-f x")
      == CommandResult { exit_code: 2, stderr: "odds: \"x\": no such file or folder\n" }
    for arguments in ["", "d6 -f two.dice", "d6 --replay 0", "d6 --dice-limit 20001"] {
      expect run_command(arguments).exit_code == 2
    }
  })
}

test "a reader that goes away ends the tool with 141" with scenarios {
  with_tool(() => {
    process = start_command("d6 --replay 1")
    process.close_output()
    expect process.wait_for_exit(1m) == 141
  })
}
