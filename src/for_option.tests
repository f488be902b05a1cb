import sim
import ./parser { complaint }

fn values(options: [(Text, Text)]) -> List<List<Int>> {
  combinations(options).map(row => row.map(setting => Int(setting.value)))
}

test "rows are in the order written, with the first name changing slowest" {
  expect values([("b", "5,-1..0"), ("c", "9"), ("a", "2,1")])
    == [[5, 9, 2], [5, 9, 1], [-1, 9, 2], [-1, 9, 1], [0, 9, 2], [0, 9, 1]]
  expect values([("a", "1,1..2")]) == [[1], [1], [2]]
  expect combinations([("b", "5"), ("a", "2")])
    == [[Setting { name: "b", value: 5 }, Setting { name: "a", value: 2 }]]
  expect combinations([]) == [[]]
}

test "there can be 1,000 rows, and no more" {
  (a, b) = (each(1, 2, 3, 7, 10), each(1, 14, 33, 100))
  most = 1000 / (a * b)
  expect combinations([("a", "1..{a}"), ("b", "1..{b}"), ("c", "1..{most}")]).size == a * b * most
  expect combinations([("a", "1..{a}"), ("b", "1..{b}"), ("c", "1..{most},1")]) fails :too_many_rows
}

test "the widest ranges are refused without being spelled out" {
  widest = "-2147483647..2147483647"
  expect combinations([("a", widest), ("b", widest), ("c", widest)]) fails :too_many_rows
}

test "a name has to be one that a procedure could set" {
  for name in ["x", "_", "dx", "Skill_2", "damage"] { expect combinations([(name, "1")]) succeeds }
  for name in ["", "2x", "d", "D", "d6", "max", "if", "a b", " a", "a#", "a;", "é", "\u{feff}a"] {
    expect combinations([(name, "1")]) fails :illegal_name(_)
  }

  expect combinations([("restart", "1")]) fails :illegal_name(_)
}

// Returns the mistake's offset and message.
pub fn complaint_with(source: Str, settings: [Setting]) -> Text {
  _ = parse(source, settings) catch mistake { return "{mistake.offset}: {mistake.message}" }
  "no mistake"
}

// Procedures, and what each is with x's value written at the `@`.
const with_x_written_in: List<(Text, Text)> = [
  // These have a default.
  ("x = 30; x", "x = @; x"),
  ("x = 3d6; x = x + 1; x", "x = @; x = x + 1; x"),
  ("x=3d6 drop lowest;x", "x=@;x"),
  ("x  =\t(1 +\n d6) / 0  # x\nx", "x  =\t@  # x\nx"),
  ("\u{feff}# x\r\nx= 1\r\nx\r\n", "x= @\nx"),
  ("xs = d4; pool p = 2d6; x = p + xs; x", "xs = d4; pool p = 2d6; x = @; x"),
  (`if d2 == 1 { y = 1 }; x = 2; x`, `if d2 == 1 { y = 1 }; x = @; x`),
  ("x = 5 * level > 3 or other; x", "x = @; x"),
  ("result 1; x = 2", "result 1; x = @"),
  // These don't.
  ("x d6", "x = @; x d6"),
  ("x == 1", "x = @; x == 1"),
  ("x", "x = @; x"),
  ("x = x + 1; x", "x = @; x = x + 1; x"),
  ("x = (1 +\n x); x", "x = @; x = (1 +\n x); x"),
  ("y = x; x = 3; x + y", "x = @; y = x; x = 3; x + y"),
  (`if d2 == 1 { x = 1 }; x`, `x = @; if d2 == 1 { x = 1 }; x`),
  (`repeat 2 { if 1 {}; x = 1; }; x = 2; x`, `x = @; repeat 2 { if 1 {}; x = 1; }; x = 2; x`),
]

test "a setting gives just the procedure that has its value written in" {
  (source, written) = each(with_x_written_in)
  value = each(0, 7, -2, 2_147_483_647, -2_147_483_647)
  expect parse(source, [Setting { name: "x", value }])
    == parser.parse(written.replace("@", "{value}"))
}

test "names with no default are set first, in the order given" {
  settings: List<Setting> = [
    Setting { name: "c", value: 1 },
    Setting { name: "b", value: 2 },
    Setting { name: "a", value: 3 },
  ]

  expect parse("b = d6; a + b + c", settings) == parser.parse("c = 1; a = 3; b = 2; a + b + c")
  expect parse("a = 0; b = a; c = b; c", settings) == parser.parse("a = 3; b = 2; c = 1; c")
  expect parse("a = b; b = 5; c", settings) == parser.parse("c = 1; b = 2; a = 3; b = 5; c")
}

test "with a setting, a mistake is still pointed at in the source" {
  x: List<Setting> = [Setting { name: "x", value: -1_000_000 }]
  expect complaint_with("x + * 3", x) == "4: expected a number, dice or a name, but found `*`"
  expect complaint_with("x = 1; x + y", x).starts_with("11: `y` has no value here")
  expect complaint_with("x = 1", x) == "5: a roll could get here without a `result`"
  expect complaint_with("y = 1; pool x = d6; x", x) == "12: `x` is already a number"
}

test "a mistake in a default isn't hidden by replacing it" {
  source = each("x =", "x = 3 +; x", "x = 1 y = 2; x", "x = (1\ny = 2\n3", "x = d20 == 19 or 20; x")
  expect complaint(source) != "no mistake"
  expect complaint_with(source, [Setting { name: "x", value: 1 }]) == complaint(source)
}

// Writes an expression in which each `@` is a name. It may need dice there, or forbid them.
fn any_use_of_names(depth: Int) -> Text {
  if depth == 0 or Sim.below(4) == 0 { return sim.one_of(["@", "@", "@", "2", "d6"]) }

  form: Text = sim.one_of([
    "(A)",
    "(-A)",
    "(A + B)",
    "(A >= B)",
    "(A or B)",
    "(A and not B)",
    "(A with B)",
    "(A keep highest B)",
    "(A explode B)",
    "(A count > B)",
    "(A d(B))",
    "(size(A))",
    "(matches(A))",
  ])
  form.replace("A", any_use_of_names(depth - 1)).replace("B", any_use_of_names(depth - 1))
}

// Every way to put a total or a pool at each `@`.
fn with_values(text: Str) -> List<Text> {
  (start, some(rest)) = text.cut('@') else return [text]
  with_values(rest).flat_map(end => ["{start}total{end}", "{start}dice{end}"])
}

test "in a replaced default, a name with no value can stand wherever any name could" (_seed: u64) {
  right_side = any_use_of_names(2)
  trace(right_side)
  x: List<Setting> = [Setting { name: "x", value: 7 }]
  start = "total = 1; pool dice = 2d6; x ="
  var could_run = false
  for known in with_values(right_side) {
    said = complaint("{start} {known}; x")
    expect complaint_with("{start} {known}; x", x) == said
    if said == "no mistake" { could_run = true }
  }

  source = "{start} {right_side.replace("@", "unset")}; x"
  expect (complaint_with(source, x) == "no mistake") == could_run
  if could_run { expect parse(source, x) == parser.parse("{start} 7; x") }
}

test "a name is read wherever a number can stand" {
  line = each(
    "y = @",
    "result @",
    "y = 1 + -@",
    "y = min(@, 1)",
    "y = d2 > 1 or @ > d2",
    "y = @ > d2 and d2 > 1",
    "y = size(@ d6)",
    "y = matches(3d(@))",
    "pool q = p with @ d6",
    "p = (@ d6) drop lowest",
    "p = p keep highest @",
    "p = p drop < @",
    "p = p reroll @",
    "p = p reroll @ repeatedly",
    "p = p explode max explode @",
    "p = p compound @",
    `if @ {}`,
    `if 1 {} else if @ {}`,
    `if 1 { y = @ }`,
    `if 1 {} else { y = @ }`,
    `while @ {}`,
    `repeat 2 { y = @ }`,
  )

  // The first pool and the first number have the same slot, which mustn't pass for a read.
  (source, x) = ("pool p = 2d6; {line}; p", Setting { name: "x", value: 1 })
  expect parse_and_check(source.replace("@", "x"), [x]) succeeds
  expect parse_and_check(source.replace("@", "2"), [x]) fails Refusal.absent_name(_)
}
