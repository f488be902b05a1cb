import masks { Lane16 }
import ./dice { Stream }

// Returns the plain form of a lane's stream.
pub fn stream_in(generator: Generator, lane: Lane16) -> Stream {
  Stream {
    a: u32.wrap(generator.a[lane]),
    b: u32.wrap(generator.b[lane]),
    c: u32.wrap(generator.b[lane] ^ generator.b_xor_c[lane]),
    d: u32.wrap(generator.unrotated_d[lane]).rotate_left(11),
  }
}

test "a lane rolls its trial's dice, whenever its neighbors roll" (seed: u64, turns: List<Picks>) {
  var seeder = Seeder(seed, 500)
  sides = vectors.of(lane => i32(1 + lane * 6666))
  for first in [500, 500 + width] {
    var generator = seeder.next()
    var streams = List.filled_by(width, lane => Stream(seed, u64(first + lane)))
    for turn in turns.first_items(8) {
      faces = generator.roll(turn, sides)
      for lane in 0..width {
        if vectors.has(turn, lane) { expect faces[lane] == streams[lane].roll(sides[lane]).face }
        expect stream_in(generator, lane) == streams[lane]
      }
    }
  }
}
