import ./parser

fn steps(source: Str) -> List<Step> { compile(parser.parse(source)).steps }

test "a pool is rolled, changed and added up" {
  expect steps("4d6 explode max keep highest 3") == [
    :push(4),
    :push(6),
    :roll,
    :explode(:top_face),
    :push(3),
    :choose_ranked(:highest),
    :keep_chosen,
    :total,
    :finish,
  ]
}

test "a branch narrows the mask, and the other branch gets the rest" {
  expect steps(`if 1 { result 2 } else { result 3 }`)
    == [:fork, :push(1), :narrow(5), :push(2), :finish, :switch(8), :push(3), :finish, :rejoin]
}

test "a loop goes round until no lane is left in it" {
  expect steps(`while 1 { result 2 }`)
    == [:fork, :push(1), :narrow(7), :spend_pass, :push(2), :finish, :jump(1), :rejoin]
}
