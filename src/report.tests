import ./spread { spread_of }

// In floating point, the first two were "-0.00" and "1.00".
test "the mean is rounded exactly, and of two middle rolls the median is the lower" {
  expect averages(spread_of([(-1, 1), (0, 999)])) == "mean 0.00 and median 0"
  expect averages(spread_of([(1, 199), (2, 1)])) == "mean 1.01 and median 1"
  expect averages(spread_of([(-1, 199), (-2, 1)], stopped: 7)) == "mean -1.01 and median -1"
  expect averages(spread_of([(-1, 1), (0, 1)])) == "mean -0.50 and median -1"
}

test "the largest results of the most trials have an exact mean" {
  most = trial.max_trials
  expect averages(spread_of([(-2_147_483_648, most)]))
    == "mean -2147483648.00 and median -2147483648"
  expect averages(spread_of([(-2_147_483_648, most / 2 - 1), (2_147_483_647, most / 2 + 1)]))
    == "mean -0.50 and median 2147483647"
}

test "a rare result never looks impossible, nor a common one certain" {
  expect [0, 1, 50, 123_456, 999_999, 1_000_000].map(count => percent(count, 1_000_000))
    == ["0.00%", "<0.01%", "0.01%", "12.35%", ">99.99%", "100.00%"]
}

test "a bar is drawn to an eighth of a character" {
  expect bar(5, 5).char_count() == bar_width
  expect bar(12, bar_width * 8) == "█▌"
}
