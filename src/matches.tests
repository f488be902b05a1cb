import ./pools { Pools, faces_in, some_lanes, used, varied }

fn most_of_a_kind(faces: [i32]) -> Int {
  faces.map(face => faces.count(other => other == face)).max() else 0
}

// Some lanes have no dice, the others have gaps, and every third one is waiting.
test "each lane finds its most of a kind, in a pool of any length" (seed: u64, longest: u8) {
  sides = each(3, 40, 365, 100_000)
  var lanes = some_lanes(seed), pools = Pools(), most = rows.zeros
  pools.roll(edit lanes, varied(lane => Int(longest) * (lane % 5) / 4), :same(i32(sides)))
  pools.choose_showing(:compared(:above, varied(lane => sides * (lane % 4) / 8)))
  pools.filter(keeps_chosen: true)
  active = rows.both(lanes.active, rows.mask_of(_ => 0b0110_1101_1011_0110))
  afresh(pools.top(), active, edit most)
  for lane in 0..used {
    expect rows.get(most, lane)
      == if rows.has(active, lane) { most_of_a_kind(faces_in(pools, lane)) } else { 0 }
  }
}
