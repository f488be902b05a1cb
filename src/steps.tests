import tasks
import ./parser

fn steps(source: Str) -> List<Step> { compile(parser.parse(source), Setup {}).steps }

test "a pool is rolled, changed and added up" {
  expect steps("4d6 explode max keep lowest 3") == [
    :roll(:constant(4), :constant(6)),
    :explode(:top_face),
    :measure(0, :total_kept(:lowest, 3), none),
    :finish,
  ]
}

const if_one = Step.narrow(:different, :constant(1), :constant(0))

test "a branch narrows the mask, and the other branch gets the rest" {
  expect steps(`if 1 { result 2 } else { result 3 }`) == [
    :fork,
    if_one,
    :skip_if_idle(5),
    :set(0, :constant(2)),
    :finish,
    :switch,
    :skip_if_idle(9),
    :set(0, :constant(3)),
    :finish,
    :rejoin,
  ]
}

test "an inner loop goes round until no lane is left in it" {
  expect steps(`if 1 { while 1 { result 2 } }; 0`)[3..11] == [
    :fork,
    if_one,
    :skip_if_idle(10),
    :spend_pass,
    :set(0, :constant(2)),
    :finish,
    :jump(4),
    :rejoin,
  ]
}

test "new trials join the main loop, at the lines that they share with it" {
  expect steps(`x = 5; while 1 { x = 6; x = 5 }`) == [
    :resume,
    :skip_if_idle(4),
    :spend_pass,
    :set(0, :constant(6)),
    :admit,
    :set(0, :constant(5)),
    if_one,
    :loop_or_pause(1),
  ]
}

test "`or` finds the lanes where neither side holds, and runs the others" {
  expect steps(`a = 1; b = 3; if a < 2 or not b > 4 {}; 0`)[3..8] == [
    :fork,
    :narrow(:at_least, :constant(1), :constant(2)),
    :narrow(:above, :constant(3), :constant(4)),
    :switch,
    :forget,
  ]
}

test "a loop isn't the main one if much work follows it" {
  expect steps(`while d2 == 1 {}; 3d6`).has(:resume)
  expect not steps(`while d2 == 1 {}; 200d6 keep lowest 20`).has(:resume)
  expect steps(`while d2 == 1 {}; if d2 == 1 { result 1 } else { result 2 }`).has(:resume)
  expect not steps(`while d2 == 1 {}; repeat 2 {}; 0`).has(:resume)
}

// These limits are several times what a plain sum of the same length needs.
fn compiles_cheaply(source: Str) -> Bool {
  limits = tasks.Limits { cpu: :total(1s), memory: 1000 * source.size }
  tasks.isolated(limits, () => not steps(source).is_empty())
}

test "a block doesn't cost more for each name that's in scope" {
  names = List.filled_by(10_000, at => "v{at} = 1\n").join("")
  expect compiles_cheaply(names + "if 1 \{}\n".repeat(10_000) + "0")
}

test "a count of dice doesn't cost more for each bracket around it" {
  expect compiles_cheaply("(".repeat(90) + "d6" + " + d6".repeat(2000) + ")d6".repeat(90))
}

test "a long expression compiles cheaply, whatever it's nested in" {
  (first, more) =
    each(("d6", " + d6"), ("d6 > 1", " or d6 > 1"), ("d6", " with d6"), ("d6", " reroll 1"))
  long = first + more.repeat(1000)
  (before, after) = each(
    ("(", ") + 1"),
    ("((", ")d6 + 1)"),
    ("d(", ")"),
    ("2d6 keep highest (", ")"),
    ("2d6 explode > (", ")"),
    ("not (", ") and d2 > 1"),
    ("max(1, ", ")"),
    ("((", ")d6 > 3 or d2 > 1)"),
    ("1 + (", ")d6"),
  )

  expect compiles_cheaply(before.repeat(45) + long + after.repeat(45))
}

test "many lines compile cheaply, with many names in scope" {
  line =
    each(`if v1 { w = 1 } else { w = 2 }`, `while v1 { pool p = d6 }`, `repeat v1 {}`, "v1 = v2")
  names = List.filled_by(10_000, at => "v{at} = d2\n").join("")
  expect compiles_cheaply(names + "{line}\n".repeat(10_000) + "0")
}
