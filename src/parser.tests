// Returns the mistake's offset and message.
fn complaint(source: Str) -> Text {
  _ = parse(source) catch mistake { return "{mistake.offset}: {mistake.message}" }
  "no mistake"
}

test "operators bind as they would in parentheses" {
  expect parse("1 + 2 * -3 >= 4 and not 5 or 6")
    == parse("(((1 + (2 * (-3))) >= 4) and (not 5)) or 6")
  expect parse("d8 with 2d6 reroll 1 * 2") == parse("(1d8 with ((2d6) reroll == 1)) * 2")
  expect parse("4d6 drop lowest + 1") == parse("(4d6 drop lowest 1) + 1")
  expect parse("5d10 count >= 8 > 2") == parse("size(5d10 keep >= 8) > 2")
}

test "a mistake is pointed at" {
  expect complaint("") == "0: expected a number, dice or a name, but found the end"
  expect complaint("(d6") == "3: expected `)`, but found the end"
  expect complaint("2d0") == "2: a die has from 1 to 100,000 sides"
  expect complaint("2147483648") == "0: this number is too large"
  expect complaint("d6 with 3") == "8: this is a number, but dice are needed"
  expect complaint("max(3d6)") == "7: expected `,` and another number, but found `)`"
  expect complaint("1 < 2 < 3") == "6: expected the end of the line, but found `<`"
  expect complaint("d6 explode")
    == "10: expected which faces, such as `6`, `>= 5` or `max`, but found the end"
  expect complaint("4d6 keep 3")
    == "9: expected `highest`, `lowest` or a comparison such as `>= 5`, but found `3`"
}

test "deep nesting is refused, and a long sum isn't" {
  expect complaint("(".repeat(5000)).ends_with("this is nested too deeply")
  expect complaint("not ".repeat(5000)).ends_with("this is nested too deeply")
  expect complaint("d6" + " + d6".repeat(5000)) == "no mistake"
}
