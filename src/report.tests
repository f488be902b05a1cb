import ./tally
import ./trial
import ./spread { spread_of }

// In floating point, the first two were "-0.00" and "1.00".
test "the mean is rounded exactly, and of two middle rolls the median is the lower" {
  expect averages(spread_of([(-1, 1), (0, 999)])) == "mean 0.00 and median 0"
  expect averages(spread_of([(1, 199), (2, 1)])) == "mean 1.01 and median 1"
  expect averages(spread_of([(-1, 199), (-2, 1)], stopped: 7)) == "mean -1.01 and median -1"
  expect averages(spread_of([(-1, 1), (0, 1)])) == "mean -0.50 and median -1"
}

test "the largest results of the most trials have an exact mean" {
  most = trial.max_trials
  expect averages(spread_of([(-2_147_483_648, most)]))
    == "mean -2147483648.00 and median -2147483648"
  expect averages(spread_of([(-2_147_483_648, most / 2 - 1), (2_147_483_647, most / 2 + 1)]))
    == "mean -0.50 and median 2147483647"
}

test "a rare result never looks impossible, nor a common one certain" {
  expect [0, 1, 50, 123_456, 999_999, 1_000_000].map(count => percent(count, 1_000_000))
    == ["0.00%", "<0.01%", "0.01%", "12.35%", ">99.99%", "100.00%"]
}

test "a bar is drawn to an eighth of a character" {
  expect bar(5, 5).char_count() == bar_width
  expect bar(12, bar_width * 8) == "█▌"
}

// The rows are for n = 0, -1 and so on.
fn for_table_of(spreads: [Spread], questions: Questions) -> Text {
  rows = List.filled_by(spreads.size, at => {
    for_row([Setting { name: "n", value: -at }], spreads[at], questions)
  })

  for_table(["n"], rows, questions, spreads[0].trials, Setup { seed: 7 })
}

test "a --for table's columns go from easy to hard, and have every cause of stopped rolls together" {
  var mixed = tally.Tally()
  endings: List<trial.Ending> = [
    :finished(-3),
    :stopped(:overflow),
    :finished(8),
    :stopped(:loop_limit),
  ]
  for at, ending in endings {
    mixed.add(tally.Entry { ending, count: 1000, first_trial: at + 1 })
  }

  spreads: List<Spread> = [spread_of([(5, 4000)]), Spread(mixed), spread_of([], stopped: 4000)]
  questions = Questions { goal: :at_most, rates: [12.5, 50], named: Set.of<Whole>([-3, 6]) }
  expect for_table_of(spreads, questions) == """
    4,000 trials a row with seed 7. Success is the target or less.

     n  Mean  Median     Want 50%   Want 12.5%  Target 6  Target -3          Stopped
     0  5.00       5  5 (100.00%)  5 (100.00%)   100.00%      0.00%        0 (0.00%)
    -1  2.50      -3   8 (50.00%)  -3 (25.00%)    25.00%     25.00%   2,000 (50.00%)
    -2     -       -            -            -     0.00%      0.00%  4,000 (100.00%)

    """
}

test "a --for table with no stopped rolls has no column for them" {
  questions = Questions { goal: :at_least, rates: [], named: Set.of<Whole>([2]) }
  expect for_table_of([spread_of([(1, 1)]), spread_of([(2, 1)])], questions) == """
    1 trial a row with seed 7. Success is the target or more.

     n  Mean  Median  Target 2
     0  1.00       1     0.00%
    -1  2.00       2   100.00%

    """
}
