test "a rare result never looks impossible, nor a common one certain" {
  expect [0, 1, 50, 123_456, 999_999, 1_000_000].map(count => percent(count, 1_000_000))
    == ["0.00%", "<0.01%", "0.01%", "12.35%", ">99.99%", "100.00%"]
}

test "a bar is drawn to an eighth of a character" {
  expect bar(5, 5).char_count() == bar_width
  expect bar(12, bar_width * 8) == "█▌"
}
