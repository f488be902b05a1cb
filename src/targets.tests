import ./spread { spread_of }

fn number(spread: Spread, goal: Goal, rate: Rate) -> i32? { closest(spread, goal, rate)?.number }

test "a d20 has the targets that players know" {
  d20 = spread_of(List.filled_by(20, index => (index + 1, 50)))
  expect closest(d20, :at_least, 55) == Target { number: 10, successes: 550 }
  expect closest(d20, :at_most, 34) == Target { number: 7, successes: 350 }
  expect (number(d20, :at_least, 100), number(d20, :at_least, 0)) == (1, 20)
  expect (number(d20, :at_most, 100), number(d20, :at_most, 0)) == (20, 1)
}

test "a tie goes to the easier target" {
  d4 = spread_of([(1, 5), (2, 5), (3, 5), (4, 5)])
  expect (number(d4, :at_least, 62.5), number(d4, :at_least, 62.4999)) == (2, 3)
  expect (number(d4, :at_most, 62.5), number(d4, :at_most, 62.4999)) == (3, 2)
}

test "a stopped roll is never a success" {
  expect closest(spread_of([(1, 1), (9, 1)], stopped: 2), :at_least, 50)
    == Target { number: 1, successes: 2 }
  expect closest(spread_of([], stopped: 2), :at_least, 50) is none
}

test "the most trials don't overflow" {
  spread = spread_of([(1, 999_999_999_999), (2, 1)])
  expect (number(spread, :at_least, 100), number(spread, :at_least, 0.0001)) == (1, 2)
}
