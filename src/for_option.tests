fn values(options: [(Text, Text)]) -> List<List<Int>> {
  combinations(options).map(row => row.map(setting => Int(setting.value)))
}

test "rows are in the order written, with the first name changing slowest" {
  expect values([("b", "5,-1..0"), ("c", "9"), ("a", "2,1")])
    == [[5, 9, 2], [5, 9, 1], [-1, 9, 2], [-1, 9, 1], [0, 9, 2], [0, 9, 1]]
  expect values([("a", "1,1..2")]) == [[1], [1], [2]]
  expect combinations([("b", "5"), ("a", "2")])
    == [[Setting { name: "b", value: 5 }, Setting { name: "a", value: 2 }]]
  expect combinations([]) == [[]]
}

test "there can be 1,000 rows, and no more" {
  (a, b) = (each(1, 2, 3, 7, 10), each(1, 14, 33, 100))
  most = 1000 / (a * b)
  expect combinations([("a", "1..{a}"), ("b", "1..{b}"), ("c", "1..{most}")]).size == a * b * most
  expect combinations([("a", "1..{a}"), ("b", "1..{b}"), ("c", "1..{most},1")]) fails :too_many_rows
}

test "the widest ranges are refused without being spelled out" {
  widest = "-2147483647..2147483647"
  expect combinations([("a", widest), ("b", widest), ("c", widest)]) fails :too_many_rows
}

test "a name has to be one that a procedure could set" {
  for name in ["x", "_", "dx", "Skill_2", "damage"] { expect combinations([(name, "1")]) succeeds }
  for name in ["", "2x", "d", "D", "d6", "max", "if", "a b", " a", "a#", "a;", "é", "\u{feff}a"] {
    expect combinations([(name, "1")]) fails :illegal_name(_)
  }

  expect combinations([("restart", "1")]) fails :illegal_name(_)
}
