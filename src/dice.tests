test "the generators give their published outputs" {
  // SplitMix64 from 0 begins with e220a8397b1dcdaf and 6e789e6aa1b965f4.
  expect Stream(0, 0) == Stream { a: 0x7b1d_cdaf, b: 0xe220_a839, c: 0xa1b9_65f4, d: 0x6e78_9e6a }

  var stream = Stream { a: 1, b: 2, c: 3, d: 4 }
  for expected in [641, 1_573_767, 3_222_811_527, 3_517_856_514, 836_907_274] {
    expect Int(stream.bits()) == expected
    stream = stream.next()
  }
}

test "the lowest and highest bits give the lowest and highest faces" (sides: Sides) {
  expect face_for(0, u32(sides)) == 1
  expect Int(face_for(u32.max_value(), u32(sides))) == sides
}

// Checks that 7,200 pairs of six-sided dice are spread evenly over the 36 possible pairs. Fair dice
// pass a chi-squared of 75 all but once in 10,000 tries.
fn expect_even(pair_for: fn(u64) -> (Die, Die)) {
  var counts = [0; 36]
  for index in 0..7200 {
    (first, second) = pair_for(u64(index))
    counts[(first.face - 1) * 6 + second.face - 1] += 1
  }

  expect counts.sum(count => (count - 200) * (count - 200)) / 200 < 75
}

fn first_die(seed: u64, trial: u64) -> Die {
  var stream = Stream(seed, trial)
  stream.roll(6)
}

test "dice are independent within a trial, between trials and between seeds" {
  expect_even(trial => {
    var stream = Stream(1, trial)
    first = stream.roll(6)
    (first, stream.roll(6))
  })

  expect_even(trial => (first_die(1, 2 * trial), first_die(1, 2 * trial + 1)))
  expect_even(trial => (first_die(1, trial), first_die(2, trial)))
}
