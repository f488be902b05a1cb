// Generates procedures, for the tests and for the built check.
import /src/trial { Setup }
import ./comparison { Case }

// A test answers from its simulation, which can shrink a procedure that fails.
pub port Choices {
  below(count: Int) -> Int
}

fn one_of<T: Copy>(choices: [T]) -> T { choices[Choices.below(choices.size)] }

// These write random procedures over two numbers, x and y, and two pools, p and q.
fn any_atom(depth: Int) -> Text {
  if depth > 0 and Choices.below(3) == 0 { return "({any_number(depth - 1)})" }
  if Choices.below(30) == 0 { return one_of(["2147483647", "(-2147483647 - 1)", "65536"]) }

  one_of(["0", "1", "2", "3", "4", "x", "y", "(d3)", "(d4 - 2)"])
}

fn any_comparison() -> Text { one_of(["==", "!=", "<", "<=", ">", ">="]) }

fn any_number(depth: Int) -> Text {
  if depth == 0 { return any_atom(0) }
  (left, right) = (any_atom(depth), "({any_number(depth - 1)})")
  match Choices.below(10) {
    0 | 1 => "{left} {one_of(["+", "-", "*", "/"])} {right}"
    2 => "{left} {any_comparison()} {right}"
    3 => any_logic(depth)
    4 => "{one_of(["min", "max"])}({left}, {right})"
    5 => "{one_of(["size", "matches"])}({any_pool(depth - 1)})"
    6 => "d{1 + Choices.below(6)} {one_of(["+", "-"])} {any_atom(0)} {any_comparison()} {left}"
    7 => "{left} {one_of(["+", "-"])} ({1 + Choices.below(5)}d{one_of([1, 6, 100_000])} + 2)"
    else => any_pool(depth - 1)
  }
}

fn any_logic(depth: Int) -> Text {
  left = "{one_of(["", "not "])}{any_whole_condition(depth - 1)}"
  "{left} {one_of(["and", "or"])} {any_whole_condition(depth - 1)}"
}

// A side of `and` or `or` can't be a pool or plain numbers, so those are added to the name `zero`.
fn any_whole_condition(depth: Int) -> Text {
  match Choices.below(if depth == 0 { 4 } else { 6 }) {
    0 => one_of(["x", "y"])
    1 => "(zero + ({any_number(depth)}))"
    2 => "({one_of(["x", "zero", "d4", "d6 - 2", "p"])} {any_comparison()} {any_atom(depth)})"
    3 => "(zero + {any_pool(depth)})"
    4 => "{one_of(["size", "matches"])}({any_pool(depth - 1)})"
    else => "({any_logic(depth)})"
  }
}

fn any_faces(depth: Int) -> Text {
  if Choices.below(3) == 0 { "max" } else { "{any_comparison()} {any_atom(depth)}" }
}

fn any_pool(depth: Int) -> Text {
  if depth == 0 {
    return one_of(["p", "q", "d2", "3d4", "2d6", "(d4)d3", "2d(d6)"])
  }

  base = "({any_pool(depth - 1)})"
  verb = one_of(["keep", "drop", "reroll"])
  match Choices.below(7) {
    0 => "{any_atom(depth)} d({any_atom(depth)} + 2)"
    1 => "{base} with {any_pool(depth - 1)}"
    2 | 3 => "{base} {verb} {one_of(["highest", "lowest"])} {any_atom(depth)}"
    4 => "{base} {verb} {any_faces(depth)}"
    5 => "{base} reroll {any_faces(depth)} repeatedly"
    else => "{base} {one_of(["explode", "compound"])} {any_faces(depth)}"
  }
}

fn any_statement(depth: Int) -> Text {
  match Choices.below(if depth == 0 { 2 } else { 10 }) {
    0 => "{one_of(["x", "y"])} = {any_number(2)}"
    1 => "{one_of(["p", "q"])} = {any_pool(2)}"
    2 => "if {any_number(1)} {any_block(depth)}"
    3 => "if d3 == 1 {any_block(depth)} else if {any_number(1)} {any_block(depth)} else {any_block(depth)}"
    4 => "while d2 == 1 and {any_whole_condition(1)} {any_block(depth)}"
    5 => "repeat {any_atom(1)} {any_block(depth)}"
    6 => "if d6 == 1 \{ result {any_number(2)} }"
    7 => "if d{one_of([20, 150])} == 1 {any_block(depth)}"  // Whole groups of lanes wait.
    8 => "if {any_restart_condition()} \{ {any_statement(depth - 1)}; restart }"
    else => "{any_statement(depth - 1)}; {any_statement(depth - 1)}"
  }
}

// Most attempts have to get past it, or the lines that follow would seldom be tried.
fn any_restart_condition() -> Text {
  one_of(["d4 == 1", "d40 == 1", "d2 == 1 and {any_whole_condition(1)}"])
}

fn any_block(depth: Int) -> Text { "\{ {any_statement(depth - 1)} }" }

const set_zero_and_x = "zero = 0; x = d4"
const set_the_others = "y = d3 - 1; pool p = 2d4; pool q = (y)d6"
const last_line = "x + 7 * y + 31 * p + 101 * (q reroll lowest)"

pub fn any_procedure(seed: u64) -> Case {
  rest = any_rest_of_procedure(seed)
  Case { ..rest, source: "{set_zero_and_x}; {rest.source}" }
}

// Writes all of a procedure but its start, which has to set `zero` to 0, and `x` to any number.
pub fn any_rest_of_procedure(seed: u64) -> Case {
  shared = any_statement(0)
  middle = one_of([
    any_statement(2),
    any_statement(2),
    "{shared}; while d3 > 1 \{ {any_statement(1)}; {shared} }",
  ])
  source = "{set_the_others}\n{middle}\n{any_statement(1)}\n{last_line}"
  setup = Setup { seed, loop_limit: one_of([0, 3, 12, 12]), dice_limit: one_of([4, 20, 20]) }
  Case { source, setup }
}

// Writes a pool that's a handful, or nearly one.
fn any_handful() -> Text {
  sides = one_of([2, 3, 6, 6, 10, 100_000])
  (low, high) = (1 + Choices.below(sides), sides - Choices.below(2) * Choices.below(sides))
  parts: List<Text> = [
    "{one_of(["0", "1", "2", "4", "7", "13", "(d6 - 2)", "(d4 + 8)", "(d20)"])}d{sides}",
    one_of(["", "", "reroll 1", "reroll <= {low}", "reroll < {low} repeatedly"]),
    one_of(["", "explode max", "explode >= {high}", "compound {sides}", "compound >= {high}"]),
    one_of([
      "",
      "count {any_comparison()} {high}",
      "keep highest {Choices.below(7)}",
      "drop lowest {Choices.below(4)}",
    ]),
  ]

  parts.join(" ")
}

// The second handful is rolled while other lanes wait, or whole groups do.
pub fn any_handfuls(seed: u64) -> Case {
  condition = one_of(["d3 > 1", "d3 > 1", "d40 == 1"])
  source = "x = {any_handful()}; if {condition} \{ x = ({any_handful()}) + {Choices.below(3)} }; x"
  setup = Setup { seed, loop_limit: one_of([1, 3, 20, 20]), dice_limit: one_of([5, 14, 40, 40]) }
  Case { source, setup }
}

fn any_growth() -> Text {
  dice = "{one_of(["", "", "2", "(d3 - 2)", "(d12)"])}d{one_of([4, 30, 30, 365])}"
  line = one_of([
    "p = p with {dice}",
    "p = p with {dice}",
    "p = p with {dice} with q keep highest",
    "q = q with {dice}",
    "p = {dice} with p",
    "p = q with {dice}",
    "p = p reroll < 9 with {dice}",
    "p = (p with {dice}) drop lowest 3",
    "n = 2 * n + matches({one_of(["p", "q"])})",
    "if matches(p) > 3 and d3 == 1 \{ restart }",
  ])
  if Choices.below(3) == 0 { "if d3 == 1 \{ {line} }" } else { line }
}

// Measures long pools that grow, and that now and then change in some other way.
pub fn any_growing_pools(seed: u64) -> Case {
  start = "n = 0; pool p = {one_of(["0", "15", "(d30)"])}d30; pool q = 17d40"
  lines = List.filled_by(1 + Choices.below(4), _ => any_growth()).join("; ")
  head = one_of(["while d6 > 1", "repeat d8", "repeat 4"])
  source = "{start}; {head} \{ {lines}; n = 2 * n + matches(p) }; n + matches(q)"
  Case { source, setup: Setup { seed, loop_limit: 10, dice_limit: 70 } }
}

// Writes a procedure that restarts, and then the same with its first lines copied into a `while`.
pub fn any_restart_and_loop(seed: u64) -> (Case, Text) {
  attempt = "{set_zero_and_x}; {set_the_others}; {any_statement(0)}; repeat d2 {any_block(1)}"
  condition = one_of(["d3 > 1", any_restart_condition(), any_number(1)])
  rest = "while d3 == 1 {any_block(1)}; {last_line}"
  setup = Setup { seed, loop_limit: one_of([0, 3, 12, 30]), dice_limit: 20 }
  (
    Case { source: "{attempt}; if {condition} \{ restart }; {rest}", setup },
    "{attempt}; while {condition} \{ {attempt} }; {rest}",
  )
}
