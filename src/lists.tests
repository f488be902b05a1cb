fn list(text: Str) -> NumberList { NumberList.read(text) else panic("the list is well formed") }

test "a list has numbers, and ranges that include both ends" {
  expect "{list("5,-2..1")}" == "5..5,-2..1"
  expect list(" +5 , -02 .. 1") == list("5,-2..1")
  expect "{list("-2147483647..2147483647")}" == "-2147483647..2147483647"
}

test "anything else isn't a list" {
  text = each(
    "",
    " ",
    "1,",
    ",1",
    "1,,2",
    "1 2",
    "1.5",
    "1..",
    "..1",
    "1...3",
    "1..2..3",
    "1-3",
    "2..1",
    "-1..-2",
    "d6",
    "2147483648",
    "-2147483648",
    "0..2147483648",
    "99999999999999999999",
  )

  expect NumberList.read(text) is none
}

test "only different numbers count toward the limit" {
  lists: List<NumberList> = [list("3,1..3"), list("2..4")]
  expect different(lists, 4) == Set.of<Whole>([1, 2, 3, 4])
  expect different(lists, 3) is none
  expect different([list("-2147483647..2147483647")], 100) is none
}
