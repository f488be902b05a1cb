// Why a Seeder, which steps along SplitMix64's sequence, makes the streams that `Stream.new` does.
part of generators

spec fn position_of(seed: u64, trial: Int) -> u64 {
  opaque

  dice.mix(seed) +% u64.wrap(trial) *% 2 *% golden_gamma +% golden_gamma
}

spec fn stream_at(position: u64) -> Stream {
  opaque

  joined(dice.mix(position), dice.mix(position +% golden_gamma))
}

spec fn joined(low: u64, high: u64) -> Stream {
  Stream { a: u32.wrap(low), b: u32(low >> 32), c: u32.wrap(high), d: u32(high >> 32) }
}

proof fn position_gives_stream(seed: u64, trial: Int) {
  claim stream_at(position_of(seed, trial)) == new_stream(seed, trial)
}

proof fn words_give_halves(low: u64, high: u64) {
  spec b = i32.wrap(low >> 32)
  spec unrotated_d = i32.wrap(u32.wrap(i32.wrap(high >> 32)).rotate_left(32 - 11))
  claim stream_of(i32.wrap(low), b, b ^ i32.wrap(high), unrotated_d) == joined(low, high) by bits
}

proof fn seeder_moves_on(before: Seeder, after: Seeder, made: Generator) {
  require every lane in 0..width {
    made.stream_in(lane) == stream_at(before.positions[lane])
      and after.positions[lane] == before.positions[lane] +% golden_gamma *% (2 * width)
  }

  claim every seed: u64 {
    every first: Int {
      if before.is_at(seed, first) {
        after.is_at(seed, first + width) and made.starts(seed, first)
      }
    }
  } by {
    prove every lane in 0..width { made.stream_in(lane) == new_stream(seed, first + lane) } by {
      position_gives_stream(seed, first + lane)
    }
  }
}
