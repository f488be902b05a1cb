import sim
import /checks/comparison { Case, compare_lanes }

const samples: List<Text> = [
  "4d6 explode 6 keep highest 3",
  "(d8 explode max with d6 explode max) keep highest",
  "(2d4 with 2d6 with 2d8) keep lowest 3 reroll highest 2 explode max",
  "(3d4 with 2d6) compound >= 3 keep highest 3 reroll max",
  "(d10)d10 reroll <= 2 repeatedly explode >= 9 count >= 8",
  "matches(5d6 reroll != 6) * 100 / (d4 - 2)",
  `armor = 13; edge = -2; if d20 + 5 - edge >= armor or d6 - 1 < 2 { result d8 + armor }; edge d6`,
  "matches(d4 with (d20 + 5)d6) + (4d6 with d8) count != 3",
  "d6 + 2147483643 - 5",
  "x = 2147483630 + d6; x = x + (2d6 + 3); -x - (d8 + 1) - (d4 - 3)",
  "d2 == 1 and d3 > 1 or not d4 < 3",
  "3d100000 drop lowest * (d3 * 7000) + d(d3 - 1)",
  "(2147483646 + d2) - (d3 - 2) + (-2147483647 - d2) / (d3 - 2)",
  `r = d20; if r == 1 { result 0 } else if r < 12 { r = d4 } else { r = 2d8 }; r + d6`,
  `pool p = 3d6; while matches(p) < 3 { p = p drop lowest with d(d3 + 3) }; p reroll lowest`,
  `pool p = 0d6; repeat 12 { p = (p with d4 with d6) keep highest 2 reroll lowest }; p`,
  `pool p = d4; repeat d12 { p = p with p reroll 1 }; p`,
  `n = 0; repeat d6 { while d4 > 1 { n = n + 1; if d20 == 1 { result -n } } }; n`,
  // None of these dice reaches the result.
  `x = 3d6 + (4d8 drop lowest) + (3d10 count > 7) - 2d4; if d20 > 7 {}; 0`,
  "pool p = (d6 with d12) reroll < 3 explode max compound > 4; 0",
]

test "each sample replays alone, under loose and tight limits" {
  setup = each(Setup { loop_limit: 30, dice_limit: 40 }, Setup { loop_limit: 2, dice_limit: 5 })
  expect compare_lanes(Case { source: each(samples), setup }) succeeds
}

// Each die goes on until it rolls very low. By then a die is often too large, or the total is.
test "dice that compound until they overflow replay too" {
  set_time_limit(120s)
  source = each("3d100000 compound > 4 keep lowest 2", "6d100000 compound > 12")
  expect compare_lanes(Case { source, setup: Setup { loop_limit: 1_000_000 }, count: 6 }) succeeds
}

test "the last trials replay too" {
  first = trial.max_trials - 2
  expect compare_lanes(Case { source: samples[0], setup: Setup {}, first, count: 3 }) succeeds
}

test "a trial keeps its number when later ones pass 32 bits" {
  first = each((1 << 31) - 20, (1 << 32) - 20)
  source = `n = 0; while d4 > 1 { n = n + 1 }; n`
  expect compare_lanes(Case { source, setup: Setup {}, first, count: 60, at_once: 16 }) succeeds
}

// These write random procedures over two numbers, x and y, and two pools, p and q.
fn any_atom(depth: Int) -> Text {
  if depth > 0 and Sim.below(3) == 0 { return "({any_number(depth - 1)})" }
  if Sim.below(30) == 0 {
    return sim.one_of(["2147483647", "(-2147483647 - 1)", "65536"])
  }

  sim.one_of(["0", "1", "2", "3", "4", "x", "y", "(d3)", "(d4 - 2)"])
}

fn any_comparison() -> Text { sim.one_of(["==", "!=", "<", "<=", ">", ">="]) }

fn any_number(depth: Int) -> Text {
  if depth == 0 { return any_atom(0) }
  (left, right) = (any_atom(depth), "({any_number(depth - 1)})")
  match Sim.below(9) {
    0 | 1 => "{left} {sim.one_of(["+", "-", "*", "/"])} {right}"
    2 => "{left} {any_comparison()} {right}"
    3 => "{sim.one_of(["", "not "])}{left} {sim.one_of(["and", "or"])} {right}"
    4 => "{sim.one_of(["min", "max"])}({left}, {right})"
    5 => "{sim.one_of(["size", "matches"])}({any_pool(depth - 1)})"
    6 => "d{1 + Sim.below(6)} {sim.one_of(["+", "-"])} {any_atom(0)} {any_comparison()} {left}"
    else => any_pool(depth - 1)
  }
}

fn any_faces(depth: Int) -> Text {
  if Sim.below(3) == 0 { "max" } else { "{any_comparison()} {any_atom(depth)}" }
}

fn any_pool(depth: Int) -> Text {
  if depth == 0 {
    return sim.one_of(["p", "q", "d2", "3d4", "2d6", "(d4)d3", "2d(d6)"])
  }

  base = "({any_pool(depth - 1)})"
  verb = sim.one_of(["keep", "drop", "reroll"])
  match Sim.below(7) {
    0 => "{any_atom(depth)} d({any_atom(depth)} + 2)"
    1 => "{base} with {any_pool(depth - 1)}"
    2 | 3 => "{base} {verb} {sim.one_of(["highest", "lowest"])} {any_atom(depth)}"
    4 => "{base} {verb} {any_faces(depth)}"
    5 => "{base} reroll {any_faces(depth)} repeatedly"
    else => "{base} {sim.one_of(["explode", "compound"])} {any_faces(depth)}"
  }
}

fn any_statement(depth: Int) -> Text {
  match Sim.below(if depth == 0 { 2 } else { 8 }) {
    0 => "{sim.one_of(["x", "y"])} = {any_number(2)}"
    1 => "{sim.one_of(["p", "q"])} = {any_pool(2)}"
    2 => "if {any_number(1)} {any_block(depth)}"
    3 => "if d3 == 1 {any_block(depth)} else if {any_number(1)} {any_block(depth)} else {any_block(depth)}"
    4 => "while d2 == 1 and ({any_number(1)}) {any_block(depth)}"
    5 => "repeat {any_atom(1)} {any_block(depth)}"
    6 => "if d6 == 1 \{ result {any_number(2)} }"
    else => "{any_statement(depth - 1)}; {any_statement(depth - 1)}"
  }
}

fn any_block(depth: Int) -> Text { "\{ {any_statement(depth - 1)} }" }

test "any procedure replays alone" (seed: u64, first: u32, spare_lanes: u8) {
  set_time_limit(120s)
  shared = any_statement(0)
  middle = sim.one_of([
    any_statement(2),
    any_statement(2),
    "{shared}; while d3 > 1 \{ {any_statement(1)}; {shared} }",
  ])
  source = "x = d4; y = d3 - 1; pool p = 2d4; pool q = (y)d6\n{middle}\n"
    + "{any_statement(1)}\nx + 7 * y + 31 * p + 101 * (q reroll lowest)"
  trace(source)
  setup = Setup {
    seed,
    loop_limit: sim.one_of([0, 3, 12, 12]),
    dice_limit: sim.one_of([4, 20, 20]),
  }

  at_once = 48 - Int(spare_lanes) % 48
  expect compare_lanes(Case { source, setup, first: Int(first) + 1, count: 80, at_once }) succeeds
}

// Writes a pool that's a handful, or nearly one.
fn any_handful() -> Text {
  sides = sim.one_of([2, 3, 6, 6, 10, 100_000])
  (low, high) = (1 + Sim.below(sides), sides - Sim.below(2) * Sim.below(sides))
  parts: List<Text> = [
    "{sim.one_of(["0", "1", "2", "4", "7", "13", "(d6 - 2)", "(d4 + 8)", "(d20)"])}d{sides}",
    sim.one_of(["", "", "reroll 1", "reroll <= {low}", "reroll < {low} repeatedly"]),
    sim.one_of(["", "explode max", "explode >= {high}", "compound {sides}", "compound >= {high}"]),
    sim.one_of([
      "",
      "count {any_comparison()} {high}",
      "keep highest {Sim.below(7)}",
      "drop lowest {Sim.below(4)}",
    ]),
  ]

  parts.join(" ")
}

test "any handful replays alone, while other lanes wait" (seed: u64) {
  set_time_limit(120s)
  source = "x = {any_handful()}; if d3 > 1 \{ x = ({any_handful()}) + {Sim.below(3)} }; x"
  trace(source)
  setup = Setup {
    seed,
    loop_limit: sim.one_of([1, 3, 20, 20]),
    dice_limit: sim.one_of([5, 14, 40, 40]),
  }

  expect compare_lanes(Case { source, setup, count: 40 }) succeeds
}
