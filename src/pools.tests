import ./dice { Sides }
import ./trial { Setup }

fn Pools.faces_in(self, lane: Int) -> List<i32> {
  @dice[@start()..].map(row => row.faces[lane]).filter(face => face > 0)
}

fn all_lanes(seed: u64) -> Lanes {
  var lanes = Lanes(Setup { seed })
  lanes.begin(1, lane_count)
  lanes
}

// The lanes have from 0 to 6 dice, and keep from -1 to 7 of them.
test "each lane keeps its own best dice" (seed: u64, sides: Sides, end: End) {
  var lanes = all_lanes(seed), pools = Pools()
  pools.roll(edit lanes, rows.row_of(lane => i32(lane % 7)), [i32(sides); lane_count])
  before = pools
  pools.choose_ranked(end, rows.row_of(lane => i32(lane % 9 - 1)))
  pools.filter(keeps_chosen: true)
  for lane in 0..lane_count {
    sorted = before.faces_in(lane).sorted()
    count = max(lane % 9 - 1, 0)
    expect sorted.size == lane % 7
    expect pools.faces_in(lane).sorted()
      == if end is :highest { sorted.last_items(count) } else { sorted.first_items(count) }
  }
}

test "a chain reaction goes on for as long as each lane needs" (seed: u64) {
  var lanes = all_lanes(seed), pools = Pools()
  pools.roll(edit lanes, [2; lane_count], [3; lane_count])
  pools.explode(edit lanes, :top_face)
  for lane in 0..lane_count { expect pools.faces_in(lane).count(face => face < 3) == 2 }

  pools.reroll_repeatedly(edit lanes, :compared(:above, [1; lane_count]))
  before = pools
  expect pools.pop_matches() == rows.row_of(lane => i32(before.faces_in(lane).sum()))
}

test "storing a pool leaves the waiting lanes' dice alone" {
  var lanes = all_lanes(1), pools = Pools(), variable = List<DiceRow>()
  pools.roll(edit lanes, [3; lane_count], [1; lane_count])
  pools.store(edit variable, lanes.active)
  pools.roll(edit lanes, [1; lane_count], [1; lane_count])
  pools.store(edit variable, rows.mask_of(lane => lane < 5))
  pools.load(variable, lanes.active)
  expect pools.pop_total(edit lanes) == rows.row_of(lane => if lane < 5 { 1 } else { 3 })
}

test "a pool that's mostly gaps is packed when it's stored, with its dice in order" {
  var lanes = all_lanes(1), pools = Pools(), variable = List<DiceRow>()
  pools.roll(edit lanes, [20; lane_count], [100; lane_count])
  pools.choose_ranked(:highest, rows.row_of(lane => i32(lane % 4)))
  pools.filter(keeps_chosen: true)
  before = pools
  pools.store(edit variable, lanes.active)
  expect variable.size == 3

  pools.load(variable, lanes.active)
  for lane in 0..lane_count { expect pools.faces_in(lane) == before.faces_in(lane) }
}
