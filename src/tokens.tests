fn texts(source: Str) -> Text { split(source).map(token => token.text).join("|") }

test "dice, words and symbols are split without spaces" {
  expect texts("4d6+damage>=2D(n)") == "4|d|6|+|damage|>=|2|D|(|n|)|"
  expect split("d6 drop d").map(token => token.kind) == [:die, :number, :word, :die, :end]
}

test "comments are skipped, and a line goes on inside parentheses" {
  expect texts("\u{feff}a # é\r\n(b # note\n + c);") == "a|\n|(|b|+|c|)|;|"
  expect quote(split("x  =(4d6 # note\n + 1)")) == "x =(4d6 + 1)"
}

test "a mistake is shown under its line" {
  source = "x = 1\n\ty = 2 × 3\n"
  _ = split(source) catch mistake {
    expect mistake.show(source)
      == "line 2: this character isn't part of the notation\n   y = 2 × 3\n         ^"
    return
  }

  expect false
}
