import /checks/comparison { endings }

test "a lane that has ended waits, and keeps its ending" {
  var lanes = Lanes(Setup { loop_limit: 1 })
  lanes.begin(1, 3)
  everyone = lanes.active
  lanes.spend_pass(everyone)
  lanes.spend_pass(rows.first_lanes(everyone, 1))
  lanes.activate(rows.first_lanes(everyone, 2))
  lanes.finish()
  lanes.activate(everyone)
  lanes.stop(everyone, :overflow)

  results = [vectors.all(7); group_count]
  expect endings(lanes, results, 0) == [:stopped(:loop_limit)]
  expect endings(lanes, results, 1) == [:finished(7)]
  expect endings(lanes, results, 2) == [:stopped(:overflow)]
  expect lanes.active == nobody
}

test "a lane that restarts waits for the next trials, and goes on with its own" {
  var lanes = Lanes(Setup { loop_limit: 1 })
  lanes.begin(1, 2)
  (both, first) = (lanes.active, rows.first_lanes(lanes.active, 1))
  lanes.activate(first)
  lanes.restart()
  lanes.activate(both)
  lanes.finish()

  results = [vectors.all(7); group_count]
  expect endings(lanes, results, 0) == []
  expect endings(lanes, results, 1) == [:finished(7)]

  lanes.begin(3, 1)
  expect lanes.active == both and (lanes.trial(0), lanes.trial(1)) == (1, 3)

  // Only the new trial has a pass left.
  lanes.restart()
  expect endings(lanes, results, 0) == [:stopped(:loop_limit)]
  expect lanes.restarting == rows.without(both, first)
}
