// How the command points at a mistake in the procedure.
import server/scenarios { CommandResult, run_command, write_file }
import /src/main { expect_mistake, with_tool }

test "`reroll 1 or 2` and its like are refused" with scenarios {
  command = each(
    "'2d6 reroll 1 or 2'",
    "--file attack.dice",
    "'bonus = 3; 2d6 reroll 1 or 2 + bonus' --replay 1",
    "'5d10 count 9 or 10'",
    "'5d10 count 9 and 10 >= 3'",
  )

  with_tool(() => {
    write_file("attack.dice", "roll = d20\nif roll == 19 or 20 \{ result 4d6 }\n2d6\n")
    expect_mistake(command, ["whole condition", "`roll == 19 or roll == 20`", "`reroll <= 2`"])
  })
}

test "the caret is under the `or` whose side isn't a condition" with scenarios {
  with_tool(() => {
    expect run_command("'r = d20; r == 1 or r == 19 or 20'").stderr
      == "odds: line 1: each side of `or` must be a whole condition, and not just dice or numbers."
        + " Write `roll == 19 or roll == 20`, or to pick several faces, `reroll <= 2`\n"
        + "  r = d20; r == 1 or r == 19 or 20\n"
        + "                             ^\n"
  })
}

test "a rulebook's range is refused, with the caret under it" with scenarios {
  advice = "a range needs a comparison, as in `reroll <= 2` or `roll >= 19`,"
    + " and a subtraction needs spaces around its `-`"
  with_tool(() => {
    expect run_command("'2d6 reroll 1-2'") == CommandResult {
      exit_code: 1,
      stderr: "odds: line 1: {advice}\n  2d6 reroll 1-2\n             ^\n",
    }

    write_file("fumble.dice", "roll = d100\nif roll == 96-00 \{ result 0 }\nroll\n")
    expect run_command("--file fumble.dice --replay 1") == CommandResult {
      exit_code: 1,
      stderr: "odds: line 2: {advice}\n  if roll == 96-00 \{ result 0 }\n             ^\n",
    }
  })
}

test "a subtraction that runs onto the next line is refused, with the caret under it"
    with scenarios {
  (line, options) = each(
    ("result 2d6", "-n 100"),
    ("damage = 2d6", "--replay 1"),
    ("damage = 2d6", "-n 100 --for damage=1,2"),
  )
  with_tool(() => {
    write_file("damage.dice", "{line}\n\n# Armor takes one off.\n  - 1\n")
    expect run_command("--file damage.dice {options}") == CommandResult {
      exit_code: 1,
      stderr: "odds: line 4: this `-` begins a new line."
        + " To subtract, write it on the line above. For a negative result, put `result` first\n"
        + "    - 1\n    ^\n",
    }
  })
}

test "a byte-order mark doesn't move the caret" with scenarios {
  with_tool(() => {
    expect run_command("-f -", input: "\u{feff}2d6 + * 3").stderr
      .ends_with("\n  2d6 + * 3\n        ^\n")
  })
}

test "whatever is skipped before a mistake, the caret is under it" (gaps: [u8; 4], has_mark: Bool)
    with scenarios {
  blanks: List<Text> = ["", " ", "\t", "\r", "\n", "\r\n", " # 日本語\n"]
  gap = gaps.map(choice => blanks[Int(choice) % blanks.size])
  input = "{if has_mark { "\u{feff}" } else { "" }}{gap[0]}({gap[1]}2d6{gap[2]}+{gap[3]}* 3)"
  with_tool(() => {
    [_, line, caret] = run_command("-f -", input).stderr.lines() else panic("a mistake has 3 lines")
    expect line.find('*') == caret.find('^')
  })
}
