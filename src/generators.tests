test "a lane rolls its trial's dice, whenever its neighbors roll" (seed: u64, turns: List<Picks>) {
  var seeder = Seeder(seed, 500)
  sides = vectors.of(lane => i32(1 + lane * 6666))
  for first in [500, 500 + width] {
    var generator = seeder.next()
    var streams = List.filled_by(width, lane => Stream(seed, u64(first + lane)))
    for turn in turns.first_items(8) {
      faces = generator.roll(turn, sides)
      for lane in 0..width {
        if vectors.has(turn, lane) { expect faces[lane] == streams[lane].roll(sides[lane]).face }
        expect generator.stream_in(lane) == streams[lane]
      }
    }
  }
}
