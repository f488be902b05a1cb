import ./parser

fn ending(source: Str, setup: Setup = Setup {}) -> Ending {
  replay(parser.parse(source), setup, 1).ending
}

// A one-sided die always shows 1, which makes a roll's result known.
test "arithmetic and logic" {
  expect ending("2 + 3 * 4d1 - 1") == :finished(13)
  expect ending("7 / 2") == :finished(3)
  expect ending("-7 / 2") == :finished(-4)
  expect ending("7 / -2") == :finished(-4)
  expect ending("min(3, 1, 2) + max(10, 30, 20)") == :finished(31)
  expect ending("a = 5; b = 7; c = 0; e = 9; (a and b) + (c or e) + (not 3)") == :finished(2)
  expect ending("no = 0; yes = 1; (no and 1 / no) + (yes or 1 / no)") == :finished(1)
  expect ending("(0 - 2)d6 + (3d6 keep highest (-1)) + matches(0d6)") == :finished(0)
}

test "conditions and loops" {
  expect ending(`x = 0; repeat 4 { x = x + 2 }; repeat -1 { x = 0 }; x`) == :finished(8)
  expect ending(`x = 1; while x < 50 { x = x * 3 }; x`) == :finished(81)
  expect ending(`if 0 { result 1 } else if 2 { result 2 } else { result 3 }`) == :finished(2)
  expect ending(`repeat 9 { result 4 }; 5`) == :finished(4)
}

test "a roll may use its limits up, and is stopped when it needs more" {
  expect ending(`repeat 100 {}; 1`) == :finished(1)
  expect ending(`repeat 101 {}; 1`) == :stopped(:loop_limit)
  expect ending(`repeat 10 { repeat 10 {} }; 1`) == :stopped(:loop_limit)
  expect ending("d1 explode 1") == :stopped(:loop_limit)
  expect ending("d1 compound 1") == :stopped(:loop_limit)
  expect ending("d6 reroll <= 6 repeatedly") == :stopped(:loop_limit)
  expect ending("d1 reroll 1", Setup { loop_limit: 0 }) == :finished(1)
  expect ending("999d1 with d1") == :finished(1000)
  expect ending("1000d1 with d1") == :stopped(:dice_limit)
  expect ending("1001d1") == :stopped(:dice_limit)
  expect ending("600d1 explode 1") == :stopped(:dice_limit)
}

test "a restart is a pass, and a trial's attempts share its limit" {
  expect ending("restart") == :stopped(:loop_limit)
  expect replay(parser.parse("restart"), Setup { loop_limit: 2 }, 1).story.size == 3

  // The first trial rolls 3, 1, 2, 4 and 6, so this takes 5 attempts.
  source = `repeat 2 {}; if d6 < 6 { restart }; 1`
  expect ending(source, Setup { loop_limit: 14 }) == :finished(1)
  expect ending(source, Setup { loop_limit: 13 }) == :stopped(:loop_limit)
}

test "a stop ends the trial, even in an attempt that would have been thrown away" {
  expect ending("x = 1 / 0; restart") == :stopped(:division_by_zero)
}

test "an impossible step stops the roll" {
  expect ending("d(1 - 1)") == :stopped(:impossible_die)
  expect ending("1 / 0") == :stopped(:division_by_zero)
  expect ending("2147483647 + 1") == :stopped(:overflow)
  expect ending("(-2147483647 - 1) / -1") == :stopped(:overflow)
}

test "a roll is explained die by die" {
  source = "pool p = 4d6 reroll 1 explode max\nif size(p) > 4 \{ result p keep highest 3 }\n0"
  roll = replay(parser.parse(source), Setup {}, 1)
  expect roll.dice.map(die => die.face) == [3, 1, 2, 4, 6, 2]
  expect roll.story.join("\n") == """
    pool p = 4d6 reroll 1 explode max → 3 6 2 4 2
      roll 4d6: 3 1 2 4
      reroll: 1 becomes 6
      explode: 6 adds 2
    if size(p) > 4 → yes
      that's 5 dice
      result p keep highest 3 → 13
        keep 3 6 4, drop 2 2
        3 + 6 + 4 = 13
    """
}
