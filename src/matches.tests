import ./parser
import ./pools { Pools, faces_in, some_lanes, used, varied }

fn most_of_a_kind(faces: [i32]) -> Int {
  faces.map(face => faces.count(other => other == face)).max() else 0
}

// Some lanes have no dice, the others have gaps, and every third one is waiting.
test "each lane finds its most of a kind, in a pool of any length" (seed: u64, longest: u8) {
  sides = each(3, 40, 365, 100_000)
  var lanes = some_lanes(seed), pools = Pools(), most = rows.zeros
  pools.roll(edit lanes, varied(lane => Int(longest) * (lane % 5) / 4), :same(i32(sides)))
  pools.choose_showing(:compared(:above, varied(lane => sides * (lane % 4) / 8)))
  pools.filter(keeps_chosen: true)
  active = rows.both(lanes.active, rows.mask_of(_ => 0b0110_1101_1011_0110))
  afresh(pools.top(), active, edit most)
  for lane in 0..used {
    expect rows.get(most, lane)
      == if rows.has(active, lane) { most_of_a_kind(faces_in(pools, lane)) } else { 0 }
  }
}

fn appends_to_p(pool: Str) -> Bool {
  written = parser.parse("pool q = d6; pool p = d6; p = {pool}; p")
  :set_pool(slot, value, _) = written.body[2] else panic("the third line sets p")
  only_appends(slot, value)
}

test "a line only appends if its variable comes first, and nothing changes those dice" {
  expect appends_to_p(each("p with d6", "p with q with d4 explode max", "p with p reroll 1"))
  for pool in ["d6 with p", "q with d6", "p reroll 1 with d6", "(p with d6) drop lowest"] {
    expect not appends_to_p(pool)
  }
}
