import ./dice { Sides }
import ./matches
import ./rows { Lane }
import ./trial { Setup }

// Four groups, and part of a fifth.
pub const used = 70

pub fn faces_in(pools: Pools, lane: Lane) -> List<i32> {
  pools.top().filter_map(row => if rows.has(row.present, lane) {
    some(rows.get(row.faces, lane))
  } else {
    none
  })
}

pub fn some_lanes(seed: u64) -> Lanes {
  var lanes = Lanes(Setup { seed })
  lanes.begin(1, used)
  lanes
}

pub fn varied(value_in: fn(Lane) -> Int) -> Numbers {
  var row = rows.zeros
  for lane in 0..used { row[lane / width][lane % width] = i32(value_in(lane)) }
  :varied(Frozen.of(row))
}

// The lanes have from 0 to 6 dice, and keep from -1 to 7 of them.
test "each lane keeps its own best dice" (seed: u64, sides: Sides, end: End) {
  var lanes = some_lanes(seed), pools = Pools()
  pools.roll(edit lanes, varied(lane => lane % 7), :same(i32(sides)))
  before = pools
  pools.choose_ranked(lanes.active, end, varied(lane => lane % 9 - 1))
  pools.filter(keeps_chosen: true)
  for lane in 0..used {
    sorted = faces_in(before, lane).sorted()
    count = max(lane % 9 - 1, 0)
    expect sorted.size == lane % 7
    expect faces_in(pools, lane).sorted()
      == if end is :highest { sorted.last_items(count) } else { sorted.first_items(count) }
  }
}

test "a chain reaction goes on for as long as each lane needs" (seed: u64) {
  var lanes = some_lanes(seed), pools = Pools(), most = rows.zeros
  pools.roll(edit lanes, :same(2), :same(3))
  pools.explode(edit lanes, :top_face)
  for lane in 0..used { expect faces_in(pools, lane).count(face => face < 3) == 2 }

  pools.reroll_repeatedly(edit lanes, :compared(:above, :same(1)))
  matches.afresh(pools.top(), lanes.active, edit most)
  for lane in 0..used { expect rows.get(most, lane) == faces_in(pools, lane).sum() }
}

test "storing a pool leaves the waiting lanes' dice alone" {
  var lanes = some_lanes(1), pools = Pools(), variable = List<DiceRow>()
  pools.roll(edit lanes, :same(3), :same(1))
  pools.store(edit variable, lanes)
  lanes.activate(rows.mask_of(group => if group == 0 { 0b11111 } else { 0 }))
  pools.roll(edit lanes, :same(1), :same(1))
  pools.store(edit variable, lanes)
  pools.load(variable, lanes.running)
  for lane in 0..used {
    expect faces_in(pools, lane).sum() == if lane < 5 { 1 } else { 3 }
  }
}

test "a pool that's mostly gaps is packed when it's stored, with its dice in order" {
  var lanes = some_lanes(1), pools = Pools(), variable = List<DiceRow>()
  pools.roll(edit lanes, :same(20), :same(100))
  pools.choose_ranked(lanes.active, :highest, varied(lane => lane % 4))
  pools.filter(keeps_chosen: true)
  before = pools
  pools.store(edit variable, lanes)
  expect variable.size == 3

  pools.load(variable, lanes.active)
  for lane in 0..used { expect faces_in(pools, lane) == faces_in(before, lane) }
}

// The steps that can add rows to a pool, or leave gaps in it.
type Action = explode(face: u8) | keep(End, count: u8) | join(count: u8) | store

test "whatever is done to a pool, its rows are few" (seed: u64, actions: [Action; 12]) {
  limit = 12
  var lanes = Lanes(Setup { seed, dice_limit: limit }), pools = Pools(), variable = List<DiceRow>()
  lanes.begin(1, used)
  pools.roll(edit lanes, :same(4), :same(4))
  for action in actions {
    match action {
      :explode(face) => pools.explode(edit lanes, :compared(:above, :same(i32(face % 4))))
      :keep(end, count) => {
        pools.choose_ranked(lanes.active, end, varied(lane => (lane + count) % 6))
        pools.filter(keeps_chosen: true)
      }
      :join(count) => {
        pools.roll(edit lanes, varied(lane => if lane == count % 8 { limit } else { 1 }), :same(4))
        pools.join(edit lanes)
      }
      :store => {
        pools.store(edit variable, lanes)
        pools.load(variable, lanes.active)
      }
    }

    // No row is ever freed, so the second of these bounds what was needed partway through a step.
    expect pools.top().size <= 8 * limit
    expect pools.dice.size + pools.spare.size <= 17 * limit
  }
}
