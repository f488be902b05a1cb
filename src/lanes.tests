test "a lane rolls its trial's dice, whenever its neighbors roll" (seed: u64, turns: List<u64>) {
  var lanes = Lanes(Setup { seed })
  lanes.begin(500, lane_count)
  var streams = List.filled_by(lane_count, lane => Stream(seed, u64(500 + lane)))
  sides = rows.row_of(lane => i32(1 + lane * 1587))
  for turn in turns.first_items(8) {
    mask = rows.mask_of(lane => ((turn >> lane) & 1) == 1)
    faces = lanes.roll(mask, sides)
    for lane in 0..lane_count {
      expect faces[lane] == if mask[lane] == 0 { 0 } else { streams[lane].roll(sides[lane]).face }
    }
  }
}

test "a lane that has ended waits, and keeps its ending" {
  var lanes = Lanes(Setup { loop_limit: 1 })
  lanes.begin(1, 3)
  everyone = lanes.active
  lanes.spend_pass(everyone)
  lanes.spend_pass(rows.mask_of(lane => lane == 0))
  lanes.activate(rows.mask_of(lane => lane < 2))
  lanes.finish([7; lane_count])
  lanes.activate(everyone)
  lanes.stop(everyone, :overflow)

  expect lanes.ending(0) == :stopped(:loop_limit)
  expect lanes.ending(1) == :finished(7)
  expect lanes.ending(2) == :stopped(:overflow)
  expect lanes.active == zeros
}
