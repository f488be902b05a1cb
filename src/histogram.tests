import random
import ./rows { lane_count }
import ./trial { Setup }

// Counts batches of results both ways, and returns how many pages were in use at the end.
fn expect_plain_counts(batches: Int, result_for: fn(Int) -> i32) -> Size {
  var lanes = Lanes(Setup {}), histogram = Histogram(), plain = Tally(), results = rows.zeros
  for _ in 0..batches {
    lanes.begin(plain.trials + 1, lane_count - 3)
    lanes.finish()
    for lane in 0..lane_count - 3 {
      result = result_for(plain.trials)
      results[lane / width][lane % width] = result
      plain.add(Entry { ending: :finished(result), count: 1, first_trial: plain.trials + 1 })
    }

    histogram.add(lanes, results)
  }

  in_use = histogram.counts.pages.size
  expect histogram.into_tally().entries == plain.entries
  in_use
}

// Results that begin just below the largest number go on from the smallest.
test "pages count just as the tally does" (seed: u64, spread: u8) {
  set_time_limit(120s)
  lowest = i32(each(-20, 2_147_483_640))
  var rng = random.new(seed)
  expect expect_plain_counts(4, _ => lowest +% i32(rng.below(Int(spread) + 1))) > 0
}

test "results that are far apart need no pages, and may want the same counter" {
  gap = each(1000, counter_count / 2)
  expect expect_plain_counts(4, index => i32(index % 100 * gap)) == 0
}

test "pages go on counting once there are too many endings to choose new ones" {
  expect expect_plain_counts(40, index => i32(if index % 2 == 0 { 7 } else { index * 100 })) == 1
}

test "a page holds a whole period of one result" {
  set_time_limit(120s)
  expect expect_plain_counts(2 * max_period, _ => 7) == 1
}
