import ./parser

fn result_of(source: Str) -> Number {
  some(:finish(number, _)) = fold(parser.parse(source)).last() else panic("it ends in a result")
  number
}

test "a name that's set once, to a constant, is written in" {
  expect result_of("a = -2; b = a + 7; b d(b + 1)") == :total(:rolled(:literal(5), :literal(6)))
}

test "a name that can change, or a sum that overflows, is left alone" {
  expect result_of(`a = 2; repeat d2 { if d2 == 1 {} else { a = 3 } }; a`) == :variable(0)
  expect result_of("a = d2; a") == :variable(0)
  expect result_of("2147483647 + 1 - 1") is :chain(_, _)
}
