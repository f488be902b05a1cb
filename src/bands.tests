fn outcomes_of(counts: [(Int, Int)]) -> List<Outcome> {
  counts.map(((value, count)) => Outcome { value: i32(value), count, first_trial: 1 })
}

fn ranges(outcomes: [Outcome], row_limit: RowLimit) -> Text {
  group(outcomes, row_limit).map(band => "{band.low}..{band.high}").join(" ")
}

test "outcomes are only grouped when they don't fit" {
  d20 = outcomes_of(List.filled_by(20, index => (index + 1, 100)))
  expect group(d20, 20).size == 20
  expect ranges(d20, 8) == "1..5 6..10 11..15 16..20"
  expect ranges([], 3) == ""
}

test "a rare tail takes one row" {
  outcomes = outcomes_of([(-9, 1), (-8, 1), (1, 5000), (7, 5000), (50, 2), (90, 1), (800, 1)])
  expect ranges(outcomes, 4) == "-9..-8 1..1 7..7 50..800"
}

test "the bands fit, and each counts the rolls in its range" (counts: Map<i32, u16>, extra: u8) {
  outcomes = outcomes_of(counts.map((value, count) => (Int(value), Int(count) + 1)).sorted())
  row_limit = 3 + Int(extra) % 6
  bands = group(outcomes, row_limit)
  expect bands.size <= row_limit
  for band in bands {
    inside = outcomes.filter(outcome => band.low <= outcome.value <= band.high)
    expect band.count == inside.sum(outcome => outcome.count)
  }
}
