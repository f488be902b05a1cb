fn first_lanes(count: Int) -> Mask {
  rows.mask_of(group => vectors.pick(lane => group * width + lane < count))
}

test "a lane that has ended waits, and keeps its ending" {
  var lanes = Lanes(Setup { loop_limit: 1 })
  lanes.begin(1, 3)
  everyone = lanes.active
  lanes.spend_pass(everyone)
  lanes.spend_pass(first_lanes(1))
  lanes.activate(first_lanes(2))
  lanes.finish()
  lanes.activate(everyone)
  lanes.stop(everyone, :overflow)

  expect lanes.stop_in(0) == :loop_limit
  expect lanes.stop_in(1) is none
  expect lanes.stop_in(2) == :overflow
  expect lanes.active == nobody
}
