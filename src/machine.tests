import sim
import ./parser
import ./replay
import /checks/comparison { Case, compare_lanes }
import /checks/procedures { Choices, Simulated, any_growing_pools, any_handfuls, any_procedure }
import /checks/procedures { any_restart_and_loop }

const samples: List<Text> = [
  "4d6 explode 6 keep highest 3",
  "(d8 explode max with d6 explode max) keep highest",
  "(2d4 with 2d6 with 2d8) keep lowest 3 reroll highest 2 explode max",
  "(3d4 with 2d6) compound >= 3 keep highest 3 reroll max",
  "(d10)d10 reroll <= 2 repeatedly explode >= 9 count >= 8",
  "matches(5d6 reroll != 6) * 100 / (d4 - 2)",
  `armor = 13; edge = -2; if d20 + 5 - edge >= armor or d6 - 1 < 2 { result d8 + armor }; edge d6`,
  "matches(d4 with (d20 + 5)d6) + (4d6 with d8) count != 3",
  "d6 + 2147483643 - 5",
  "x = 2147483630 + d6; x = x + (2d6 + 3); -x - (d8 + 1) - (d4 - 3)",
  "d2 == 1 and d3 > 1 or not d4 < 3",
  "3d100000 drop lowest * (d3 * 7000) + d(d3 - 1)",
  "(2147483646 + d2) - (d3 - 2) + (-2147483647 - d2) / (d3 - 2)",
  `r = d20; if r == 1 { result 0 } else if r < 12 { r = d4 } else { r = 2d8 }; r + d6`,
  `pool p = 3d6; while matches(p) < 3 { p = p drop lowest with d(d3 + 3) }; p reroll lowest`,
  `pool p = 0d6; repeat 12 { p = (p with d4 with d6) keep highest 2 reroll lowest }; p`,
  `pool p = d4; repeat d12 { p = p with p reroll 1 }; p`,
  `n = 0; repeat d6 { while d4 > 1 { n = n + 1; if d20 == 1 { result -n } } }; n`,
  `if (d6 explode 6) >= 4 and (d8 reroll 1) + 1 < 7 and (d4 count 4) < 1 { result 1 }; 0`,
  "restart",
  `r = d20; if r < 9 { restart }; if r == 20 { result 2d4 }; d4`,
  `pool p = (d4)d(d4 + 2); if matches(p) == 1 { restart } else { result p drop lowest }`,
  `n = d3; repeat d4 { while d3 > 1 { n = n + 1; if d8 == 1 { restart } } }; n`,
  `if d4 == 1 { restart }; x = d6; while x > 2 { if d6 == 1 { restart }; x = d6 }; x`,
  `n = 0; while d3 > 1 { n = n + 1 }; if n > 1 { result n }; restart`,
  `while 1 { if d4 == 1 { restart } else if d4 == 1 { result d6 } }`,
  // None of these dice reaches the result.
  `x = 3d6 + (4d8 drop lowest) + (3d10 count > 7) - 2d4; if d20 > 7 {}; 0`,
  "pool p = (d6 with d12) reroll < 3 explode max compound > 4; 0",
]

test "each sample replays alone, under loose and tight limits" {
  setup = each(Setup { loop_limit: 30, dice_limit: 40 }, Setup { loop_limit: 2, dice_limit: 5 })
  expect compare_lanes(Case { source: each(samples), setup }) succeeds
}

// With their gaps these pools are too long, so they're packed partway through a step.
test "dice keep their order and their sides when a pool is packed" {
  source = each(
    "(d4 with d6 with d8)" + " explode max".repeat(10) + " reroll lowest 2",
    "(3d4 with 3d6)" + " explode > 3 keep lowest 5".repeat(5) + " reroll 1",
    "(d4" + " with 14d(d3 + 3) keep highest".repeat(10) + ") reroll max",
  )

  setup = Setup { dice_limit: 14 }
  expect compare_lanes(Case { source: `if d8 > 1 { result ` + source + ` }; 0`, setup }) succeeds
}

// Each die goes on until it rolls very low. By then a die is often too large, or the total is.
test "dice that compound until they overflow replay too" {
  set_time_limit(120s)
  source = each("3d100000 compound > 4 keep lowest 2", "6d100000 compound > 12")
  expect compare_lanes(Case { source, setup: Setup { loop_limit: 1_000_000 }, count: 6 }) succeeds
}

test "the last trials replay too" {
  first = trial.max_trials - 2
  expect compare_lanes(Case { source: samples[0], setup: Setup {}, first, count: 3 }) succeeds
}

test "a trial keeps its number when later ones pass 32 bits" {
  first = each((1 << 31) - 20, (1 << 32) - 20)
  source = each(`n = 0; while d4 > 1 { n = n + 1 }; n`, `if d4 > 1 { restart }; d6`)
  expect compare_lanes(Case { source, setup: Setup {}, first, count: 60, at_once: 16 }) succeeds
}

with Choices = Simulated {}

test "any procedure replays alone, in a few lanes" (seed: u64, first: u32, spare_lanes: u8) {
  set_time_limit(120s)
  at_once = 48 - Int(spare_lanes) % 48
  case = Case { ..any_procedure(seed), first: Int(first) + 1, count: 80, at_once }
  trace(case)
  expect compare_lanes(case) succeeds
}

test "any procedure replays alone, in all the lanes" (seed: u64, first: u32, extra: u8) {
  set_time_limit(120s)
  case = Case { ..any_procedure(seed), first: Int(first) + 1, count: lane_count + 200 + Int(extra) }
  trace(case)
  expect compare_lanes(case) succeeds
}

test "any handful replays alone, while other lanes wait" (seed: u64) {
  set_time_limit(120s)
  case = Case { ..any_handfuls(seed), count: lane_count + 40 }
  trace(case)
  expect compare_lanes(case) succeeds
}

test "a long pool's matches follow each way of changing it" {
  line = each(
    "p = p with (d12 - 2)d30",
    "p = 3d30 with p",
    "p = p reroll < 9 with d30",
    "p = q with 3d30",
    `if d3 == 1 { p = p drop lowest 4 }`,
  )

  source = "n = 0; pool p = 17d30; pool q = 17d30"
    + "; while d4 > 1 \{ p = p with d30; n = n + matches(p); {line}; n = n + matches(p) }; n"
  case = Case { source, setup: Setup { loop_limit: 6 }, count: 60, at_once: 20 }
  expect compare_lanes(case) succeeds
}

// The lanes remember a pool's matches, and a replay counts them afresh. Each lane is used again.
test "a pool's matches replay alone, however it grows or changes" (seed: u64) {
  set_time_limit(120s)
  case = Case { ..any_growing_pools(seed), count: 60, at_once: 20 }
  trace(case)
  expect compare_lanes(case) succeeds
}

// Checks that a case's trials roll just what another procedure's do, alone and in the lanes.
fn expect_same_rolls(case: Case, other: Str) {
  trace(case)
  (first, second) = (parser.parse(case.source), parser.parse(other))
  for trial in case.first..case.first + case.count {
    (a, b) = (replay.replay(first, case.setup, trial), replay.replay(second, case.setup, trial))
    expect (a.ending, a.dice) == (b.ending, b.dice)
  }

  expect compare_lanes(case) succeeds
}

// The loop sets every name afresh on each pass, so this would show a value that an attempt left.
test "a restart rolls just what a `while` around a copy of the lines does" (seed: u64) {
  set_time_limit(120s)
  (case, looped) = any_restart_and_loop(seed)
  expect_same_rolls(Case { ..case, count: 40, at_once: 20 }, looped)
}

// What a slip leaves may still be a procedure, and often an odd one.
test "a procedure with a slip in it is either pointed at, or replays alone" (seed: u64) {
  set_time_limit(120s)
  whole = any_procedure(seed)
  var words = whole.source.split(' ').map(word => copy word)
  at = Sim.below(words.size)
  other = words[Sim.below(words.size)]
  words[at] = sim.one_of(["", other, "0", "result", "restart", "while 1", "\n", "-"])
  source = words.join(" ")
  trace(source)
  _ = parser.parse(source) catch mistake {
    expect mistake.offset <= source.size and mistake.show(source).ends_with("^")
    return
  }

  expect compare_lanes(Case { ..whole, source, count: 40, at_once: 20 }) succeeds
}

// Writes two dice, which may have compounded to their sides or past them.
fn any_compounded(sides: Str) -> Text {
  "2d{sides} {sim.one_of(["", "compound 1", "compound max", "compound > 1", "compound != 2"])}"
}

fn expect_max_means(seed: u64, pools: Str, with_max: Str, spelled_out: Str) {
  case = Case { source: "{pools}; {with_max}", setup: Setup { seed, loop_limit: 30 }, count: 24 }
  expect_same_rolls(case, "{pools}; {spelled_out}")
}

test "wherever `max` picks dice, it means their sides or more" (seed: u64) {
  set_time_limit(120s)
  change = each(
    "count _",
    "keep _",
    "drop _",
    "reroll _",
    "reroll _ repeatedly",
    "explode _",
    "compound _",
  )
  pool = any_compounded("(sides)")
  expect_max_means(
    seed,
    "sides = {sim.one_of(["1", "3", "4", "6", "d4 + 1"])}",
    "{pool} {change.replace("_", "max")}",
    "{pool} {change.replace("_", ">= sides")}",
  )
}

test "in a mixed pool, `max` goes by each die's own sides" (seed: u64) {
  set_time_limit(120s)
  verb = each("count", "keep", "drop", "reroll")
  expect_max_means(
    seed,
    "pool a = {any_compounded("3")}; pool b = {any_compounded("5")}",
    "(a with b) {verb} max",
    "(a {verb} >= 3) + (b {verb} >= 5)",
  )
}
