import sim
import ./for_option { Setting, complaint_with }

// Returns the mistake's offset and message.
pub fn complaint(source: Str) -> Text {
  _ = parse(source) catch mistake { return "{mistake.offset}: {mistake.message}" }
  "no mistake"
}

fn number(source: Str) -> Number {
  procedure = parse(source)
  [:finish(parsed, _)] = procedure.body else panic("the source is one expression")
  parsed
}

test "operators bind as they would in parentheses" {
  expect number("1 + 2 * -d3 >= 4 and not d5 or -d6")
    == number("(((1 + (2 * (-d3))) >= 4) and (not d5)) or (-d6)")
  expect number("d8 with 2d6 reroll 1 * 2") == number("(1d8 with ((2d6) reroll == 1)) * 2")
  expect number("4d6 drop lowest + 1") == number("(4d6 drop lowest 1) + 1")
  expect number("5d10 count >= 8 > 2") == number("size(5d10 keep >= 8) > 2")
}

test "a mistake is pointed at" {
  expect complaint("1 +") == "3: expected a number, dice or a name, but found the end"
  expect complaint("(d6") == "3: expected `)`, but found the end"
  expect complaint("2d0") == "2: a die has from 1 to 100,000 sides"
  expect complaint("2147483648") == "0: this number is too large"
  expect complaint("9".repeat(30)) == "0: this number is too large"
  expect complaint("1 +\n2")
    == "3: expected a number, dice or a name, but found the end of the line"
  expect complaint("d6 with 3") == "8: this is a number, but dice are needed"
  expect complaint("max(3d6)") == "7: expected `,` and another number, but found `)`"
  expect complaint("1 < 2 < 3") == "6: expected the end of the line, but found `<`"
  expect complaint("d6 explode")
    == "10: expected which faces, such as `6`, `>= 5` or `max`, but found the end"
  expect complaint("4d6 keep 3")
    == "9: expected `highest`, `lowest` or a comparison such as `>= 5`, but found `3`"
}

test "deep nesting is refused, and a long sum isn't" {
  expect complaint("(".repeat(5000)).ends_with("this is nested too deeply")
  expect complaint("not ".repeat(5000)).ends_with("this is nested too deeply")
  expect complaint("if 1 \{".repeat(5000)).ends_with("this is nested too deeply")
  expect complaint("d6" + " + d6".repeat(5000)) == "no mistake"
}

test "a name is a number or a pool, and lasts until the end of its block" {
  expect complaint("pool p = 4d6; p = p drop lowest; x = p; x = x + 1; x") == "no mistake"
  expect complaint("x = 4d6; x keep highest")
    == "9: this name holds only a total. To keep its dice, declare it with `pool`"
  expect complaint("pool p = d6; p = 3; p") == "17: this is a number, but dice are needed"
  expect complaint("x = 1; pool x = d6; x") == "12: `x` is already a number"
  expect complaint("size = 1; 1").starts_with("0: expected a name")
  expect complaint("x = x + 1; x").starts_with("4: `x` has no value here")
  expect complaint(`if d2 == 1 { x = 1 }; x`).starts_with("22: `x` has no value here")
}

test "every way through a procedure has to reach a result" {
  expect complaint("") == "0: a roll could get here without a `result`"
  expect complaint(`if d2 == 1 { result 1 }`) == "23: a roll could get here without a `result`"
  expect complaint(`repeat d2 { result 1 }`) == "22: a roll could get here without a `result`"
  expect complaint("if d2 == 1 \{ result 1 }\nelse \{ result 2 }\n") == "no mistake"
  expect complaint(`while 1 { if d6 == 6 { result 1 } }`) == "no mistake"
}

test "`restart` can stand wherever a `result` can" {
  source = each(
    "@",
    "x = d6\n@\n",
    "@; x = 2",
    "d6; @",
    `if d2 == 1 { @ }`,
    `if d2 == 1 { @ }; 3`,
    `if d2 == 1 { result 1 } else { @ }`,
    `if d2 == 1 { @ } else if d2 == 1 { @ }`,
    `repeat d2 { @ }`,
    `while d2 == 1 { @ }`,
    `while 1 { @; }`,
  )

  expect complaint(source.replace("@", "restart ")) == complaint(source.replace("@", "result 1"))
}

test "`restart` is a line by itself, and isn't a name" {
  as_name = "expected a name that isn't a word of the notation, but found `restart`"
  expect complaint("restart = d6; result 3") == "0: {as_name}"
  expect complaint("pool restart = d6; 3") == "5: {as_name}"
  expect complaint("result restart") == "7: expected a number, dice or a name, but found `restart`"
  expect complaint("restart d6") == "8: expected the end of the line, but found `d`"
  expect complaint("restarts = 1; Restart = 2; restarts + Restart") == "no mistake"
}

test "no name can be read from an earlier attempt" {
  expect complaint(`if d2 == 1 { result x }; x = 1; restart`).starts_with("20: `x` has no value")
  expect complaint(`if d2 == 1 { x = 1; restart }; x`).starts_with("31: `x` has no value")
}

test "only the last line can be a bare value" {
  expect complaint("d6\n\n") == "no mistake"
  expect complaint("d6\n+ 3").starts_with("0: this value isn't used")
  expect complaint(`if 1 { 2 }; 3`).starts_with("7: this value isn't used")
  expect complaint("result 1 }") == "9: this closes no block"
}

type Sort = pool | plain_numbers | whole_condition
data Side { text: Text, sort: Sort }

// Writes an expression with no `and` or `or`, over the numbers x and fixed, and the pool dice.
fn any_side_with_sort(depth: Int) -> Side {
  if depth == 0 or Sim.below(3) == 0 {
    sort = sim.one_of(Sort.all)
    texts: List<Text> = match sort {
      :pool => ["d6", "dice", "2d6 reroll 1", "d8 with d6", "dice keep highest", "x d(2)", "0d1"]
      :plain_numbers => ["0", "1", "20", "2 + 3", "10 >= 3", "1 / 0"]
      :whole_condition => ["x", "fixed", "15 <= d20", "2d6 count 6", "size(dice)", "matches(3d6)"]
    }

    return Side { text: sim.one_of(texts), sort }
  }

  (a, b) = (any_side_with_sort(depth - 1), any_side_with_sort(depth - 1))
  (text, parts): (Text, List<Sort>) = match Sim.below(4) {
    0 => return Side { text: "({a.text})", sort: a.sort }
    1 => ("{sim.one_of(["-", "not "])}({a.text})", [a.sort])
    2 => ("({a.text}) {sim.one_of(["+", "-", "*", "/", "==", "<"])} ({b.text})", [a.sort, b.sort])
    else => ("{sim.one_of(["min", "max"])}(1, {a.text}, {b.text})", [a.sort, b.sort])
  }

  is_plain = parts.all(part => part is :plain_numbers)
  Side { text, sort: if is_plain { :plain_numbers } else { :whole_condition } }
}

// What can come before and after a number.
const places: List<(Text, Text)> = [
  ("", ""),
  ("x = ", "; x"),
  ("if ", ` {}; 0`),
  (`if 1 {} else if `, ` {}; 0`),
  (`if 0 { result `, ` }; 0`),
  ("result 0; result ", ""),
  ("while ", ` {}; 0`),
  ("repeat ", ` {}; 0`),
  ("not (", ")"),
  ("x == (", ") or x"),
  ("max(1, ", ")"),
  ("(", ")d6"),
  ("d(", ")"),
  ("2d6 reroll (", ")"),
  ("dice = dice keep highest (", "); dice"),
]

test "`and` and `or` are pointed at just when a side is a pool or plain numbers" (
  words: [Bool; 3],
) {
  sides = List.filled_by(each(2..5), _ => any_side_with_sort(2))
  is_or = words[..sides.size - 1]
  (before, after) = each(places)
  var source = "x = d4; fixed = 2; pool dice = 3d6; {before}{sides[0].text}", faulty = List<Int>()
  for at, word_is_or in is_or {
    // `and` binds tighter, so it takes an expression that's between it and an `or`.
    has_left = not word_is_or or is_or.get(at - 1) != false
    has_right = not word_is_or or is_or.get(at + 1) != false
    if (has_left and sides[at].sort is not :whole_condition)
        or (has_right and sides[at + 1].sort is not :whole_condition) {
      faulty.push(source.size + 1)
    }

    source.add(" {if word_is_or { "or" } else { "and" }} {sides[at + 1].text}")
  }

  source.add(after)
  trace(source)
  said = complaint(source)
  if sides.all(side => side.sort is :whole_condition) {
    expect said == "no mistake"
  } else {
    expect said.contains("whole condition")
    expect faulty.any(offset => said.starts_with("{offset}: "))
  }
}

test "any number can still follow `not`, `if` or `while`" (_seed: u8) {
  side = any_side_with_sort(2).text
  line = each("x = not ({side})", "if {side} \{}", "while {side} \{}")
  expect complaint("x = d4; fixed = 2; pool dice = 3d6; {line}; x") == "no mistake"
}

// Expressions with a place for a number, where a rulebook could give a range of faces.
fn range_places() -> List<Text> {
  var found: List<Text> = ["2d6 reroll @", "2d6 explode @", "2d6 compound @", "2d6 count @"]
  for sign in ["==", "!=", "<", "<=", ">", ">="] {
    found.extend(["d20 {sign} @", "d20{sign}@", "(d20 {sign}  # a comment\n @)"])
    for verb in ["keep", "drop", "reroll", "explode", "compound", "count"] {
      found.push("2d6 {verb} {sign} @")
    }
  }

  found
}

const other_places: List<Text> = [
  "@",
  "@ == d20",
  "d20 == (@)",
  "d20 == -@",
  "d20 == 1 + @",
  "d20 == 2d@",
  "d20 == min(@, 3)",
  "2d6 reroll (@)",
  "2d6 reroll lowest @",
  "2d6 keep highest @",
]

// Writes a subtraction or a range with `~` for its `-`, and says whether it joins two numbers.
fn any_difference() -> (Text, Bool) {
  numbers: List<Text> = ["1", "2", "06", "19", "100"]
  (left, right) = (sim.one_of(numbers), sim.one_of(numbers))
  match Sim.below(4) {
    0 => ("{left}~{right}{sim.one_of(["d6", " d6", "D(4)"])}", false)
    1 => (sim.one_of(["({left})~{right}", "{left}~({right})", "{left}~d{right}"]), false)
    else => ("{left}~{right}{sim.one_of(["", "", " + 1", "*2", "-3", " - d6"])}", true)
  }
}

test "a `-` is pointed at just when it makes a range, and otherwise subtracts" (_seed: u64) {
  (before, after) = each(places)
  can_be_range = Sim.below(3) > 0
  place = if can_be_range { sim.one_of(range_places()) } else { sim.one_of(other_places) }
  (difference, joins_numbers) = any_difference()
  minus = sim.one_of(["-", "-", "-", " -", "- ", " - ", "\t-"])
  expression = place.replace("@", difference)
  start = "x = d4; pool dice = 3d6\n{before}"
  source = start + expression.replace("~", minus) + after
  trace(source)
  if can_be_range and joins_numbers and minus == "-" {
    offset = start.size + place.cut('@').0.size
    expect complaint(source).starts_with("{offset}: a range needs a comparison")
  } else {
    expect complaint(source) == "no mistake"
    expect number(expression.replace("~", minus)) == number(expression.replace("~", " - "))
  }
}

// Lines, and whether each is a `result` or sets a name.
const earlier_lines: List<(Text, Bool)> = [
  ("result 2d6", true),
  ("x = 2d6", true),
  ("y = (d6 +\n 1)", true),
  ("pool dice = 2d6", true),
  ("pool dice = 2d6\ndice = dice reroll 1", true),
  ("if d2 == 1 \{}\ny = 1", true),
  ("", false),
  ("restart", false),
  ("y = 1\nif d2 == 1 \{ result 1 }", false),
  ("if d2 == 1 \{} else \{\ny = 1\n}", false),
  ("while d2 == 1 \{ y = 1 }", false),
  ("repeat 2 \{ y = 1 }", false),
]

test "a line's leading `-` is pointed at just when it could belong to the line above" (_seed: u64) {
  (earlier, could_go_on) = each(earlier_lines)
  (before, after) = sim.one_of([
    ("", ""),
    ("", "\n"),
    ("", "\nresult 0"),
    ("z = 1\nif z \{\n", " }\n0"),
    ("if 0 \{} else \{ repeat 2 \{", "\n} }; 0"),
  ])
  gaps: List<Text> = ["\n", "\r\n", "\n\n", ";", " # a - comment;\n"]
  gap = List.filled_by(1 + Sim.below(3), _ => sim.one_of(gaps)).join("")
  start = before + earlier + gap + sim.one_of(["", "  ", "\t"])
  line: Text = sim.one_of(["- 1", "-1", "-d6 + 2", "-(3)"])
  settings: List<Setting> = if Sim.below(2) == 0 { [] } else { [Setting { name: "x", value: 1 }] }
  trace(start + line + after)
  said = complaint_with(start + line + after, settings)
  if could_go_on and gap.ends_with("\n") {
    expect said.starts_with("{start.size}: ") and said.contains("subtract")
  } else if after.is_blank() {
    expect said == "no mistake"
  } else {
    expect said.starts_with("{start.size}: this value isn't used")
  }
}

// An operator at the start of a line mustn't be dropped, or take the place of the line above.
test "an expression that's broken before any operator is refused" {
  start = each("result ", "x = ", "")
  operator = each("+", "-", "*", "/", "==", "!=", "<", ">=", "and", "or", "with", "reroll")
  expect complaint("y = 1\n{start}2d6\n{operator} (y)") != "no mistake"
}
