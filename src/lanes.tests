import /checks/comparison { endings }

test "a lane that has ended waits, and keeps its ending" {
  var lanes = Lanes(Setup { loop_limit: 1 })
  lanes.begin(1, 3)
  everyone = lanes.active
  lanes.spend_pass(everyone)
  lanes.spend_pass(rows.first_lanes(everyone, 1))
  lanes.activate(rows.first_lanes(everyone, 2))
  lanes.finish()
  lanes.activate(everyone)
  lanes.stop(everyone, :overflow)

  results = [vectors.all(7); group_count]
  expect endings(lanes, results, 0) == [:stopped(:loop_limit)]
  expect endings(lanes, results, 1) == [:finished(7)]
  expect endings(lanes, results, 2) == [:stopped(:overflow)]
  expect lanes.active == nobody
}
