import tasks
import ./tally { Entry }

// Makes a spread from each outcome's value and count, and a number of rolls that hit the loop
// limit.
pub fn spread_of(counts: [(Int, Int)], stopped: Int = 0) -> Spread {
  var tally = Tally()
  for (value, count) in counts {
    tally.add(Entry { ending: :finished(i32(value)), count, first_trial: tally.trials + 1 })
  }

  if stopped > 0 {
    tally.add(Entry {
      ending: :stopped(:loop_limit),
      count: stopped,
      first_trial: tally.trials + 1,
    })
  }

  Spread(tally)
}

test "outcomes are put in order, and stopped rolls are left out of the averages" {
  spread = spread_of([(10, 1), (-2, 2), (3, 2)], stopped: 50)
  expect spread.outcomes.map(outcome => (outcome.value, outcome.count))
    == [(-2, 2), (3, 2), (10, 1)]
  expect spread.stopped == [Stopped { stop: :loop_limit, count: 50, first_trial: 6 }]
  expect (spread.trials, spread.finished(), spread.mean_in_hundredths()) == (55, 5, 240)
  expect spread.median().value == 3
}

test "samples run from the lowest outcome to the highest, and don't repeat" {
  spread = spread_of([(1, 1), (2, 1), (3, 90), (4, 1), (5, 1)])
  expect List.filled_by(7, count => spread.samples(count).map(outcome => outcome.value))
    == [[], [3], [1, 5], [1, 3, 5], [1, 3, 5], [1, 2, 3, 4, 5], [1, 2, 3, 4, 5]]
}

test "the samples are rolls at even steps through all of them" (counts: List<u8>, wanted: u8) {
  spread = spread_of(List.filled_by(counts.size, at => (at, 1 + Int(counts[at]) % 20)), stopped: 1)
  sorted = spread.outcomes.flat_map(outcome => List.filled(outcome.count, outcome))
  count = 2 + Int(wanted) % 12
  var expected = copy spread.outcomes
  if count < expected.size {
    expected = List.filled_by(count, step => sorted[(sorted.size - 1) * step / (count - 1)])
    expected.dedup()
  }

  expect spread.samples(count) == expected
}

test "many samples of many outcomes are picked quickly" {
  spread = spread_of(List.filled_by(200_001, value => (value, 1)))
  samples = tasks.isolated(limits: tasks.Limits { cpu: :total(2s) }, () => spread.samples(100_001))
  expect samples.map(outcome => Int(outcome.value)) == List.filled_by(100_001, part => 2 * part)
}

test "however many samples are asked for, the work only grows with the outcomes" {
  heaviest = each(0, 50_000, 99_999)
  spread = spread_of(List.filled_by(100_000, at => (at, if at == heaviest { 90_000 } else { 1 })))
  for count in [2, 30_000, 99_999, 100_000, Int.max_value()] {
    samples = tasks.isolated(limits: tasks.Limits { cpu: :total(1s) }, () => spread.samples(count))
    expect samples.first()?.value == 0 and samples.last()?.value == 99_999
  }
}

test "stopped rolls are listed by their first trials, whichever was counted first" {
  var tally = Tally()
  tally.add(Entry { ending: :stopped(:overflow), count: 1, first_trial: 2 })
  tally.add(Entry { ending: :stopped(:loop_limit), count: 1, first_trial: 3 })
  tally.add(Entry { ending: :stopped(:loop_limit), count: 1, first_trial: 1 })
  expect Spread(tally).stopped.map(stopped => (stopped.stop, stopped.first_trial))
    == [(:loop_limit, 1), (:overflow, 2)]
}
