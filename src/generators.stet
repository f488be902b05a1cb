// The streams of dice.stet, for a vector of trials at once.
part proofs/generators

import masks { Lane16 }
import ./dice { Stream, golden_gamma }
import ./vectors { Picks, Vector, blend, width, xor }
import ./witness { Witness }

// A Stream in each lane. It keeps `b ^ c` in place of c, and d from before its rotation, so that
// each word's last operation is an xor. That can be masked at no cost.
pub type Generator { a: Vector, b: Vector, b_xor_c: Vector, unrotated_d: Vector }

pub const idle = Generator {
  a: vectors.zero,
  b: vectors.zero,
  b_xor_c: vectors.zero,
  unrotated_d: vectors.zero,
}

// Returns the plain form of a lane's stream.
pub fn Generator.stream_in(self, lane: Lane16) -> Stream {
  stream_of(@a[lane], @b[lane], @b_xor_c[lane], @unrotated_d[lane])
}

fn stream_of(a: i32, b: i32, b_xor_c: i32, unrotated_d: i32) -> Stream {
  Stream {
    a: u32.wrap(a),
    b: u32.wrap(b),
    c: u32.wrap(b ^ b_xor_c),
    d: u32.wrap(unrotated_d).rotate_left(11),
  }
}

// Makes the streams of one trial after another.
pub type Seeder { positions: [u64; width] }

// The stream that a replay of a trial starts with.
pub spec fn new_stream(seed: u64, trial: Int) -> Stream {
  opaque

  Stream(seed, u64.wrap(trial))
}

// Whether the next streams that it makes are those of the trials from `first` on.
pub spec fn Seeder.is_at(self, seed: u64, first: Int) -> Bool {
  opaque

  every lane in 0..width { @positions[lane] == position_of(seed, first + lane) }
}

pub inline fn Seeder.new(seed: u64, first_trial: u64) -> Seeder {
  claim result.is_at(seed, first_trial)

  start = dice.mix(seed) +% (first_trial *% 2 +% 1) *% golden_gamma
  var positions = [u64(0); width]
  for lane in 0..width { positions[lane] = start +% u64(lane) *% 2 *% golden_gamma }

  Seeder { positions }
}

pub inline fn Seeder.next(edit self) -> Generator {
  claim every seed: u64 {
    every first: Int {
      if (old self).is_at(seed, first) {
        @is_at(seed, first + width) and result.starts(seed, first)
      }
    }
  }

  generator = generator_at(@positions)
  for lane in 0..width {
    @positions[lane] = @positions[lane] +% golden_gamma *% (2 * width)
  }

  proof seeder_moves_on(old self, self, generator)
  generator
}

// Whether the lanes have the new streams of the trials from `first` on.
pub spec fn Generator.starts(self, seed: u64, first: Int) -> Bool {
  every lane in 0..width { @stream_in(lane) == new_stream(seed, first + lane) }
}

inline fn generator_at(positions: [u64; width]) -> Generator {
  claim every lane in 0..width { result.stream_in(lane) == stream_at(positions[lane]) }

  var low = [u64(0); width], high = [u64(0); width]
  for lane in 0..width { low[lane] = dice.mix(positions[lane]) }
  for lane in 0..width { high[lane] = dice.mix(positions[lane] +% golden_gamma) }
  from_halves(low, high)
}

inline fn from_halves(low: [u64; width], high: [u64; width]) -> Generator {
  claim every lane in 0..width { result.stream_in(lane) == joined(low[lane], high[lane]) } by {
    words_give_halves(low[lane], high[lane])
  }

  b = vectors.of(lane => i32.wrap(low[lane] >> 32))
  Generator {
    a: vectors.of(lane => i32.wrap(low[lane])),
    b,
    b_xor_c: xor(b, vectors.of(lane => i32.wrap(high[lane]))),
    unrotated_d: rotate(vectors.of(lane => i32.wrap(high[lane] >> 32)), 32 - 11),
  }
}

// New streams, word by word, so that they can be dealt from any position. `size` leaves room to
// read a whole vector after the last.
pub type Deck<size> { words: [[i32; size]; 4] }

pub fn Deck.new<size>() -> Deck<size> { Deck { words: [[0; size]; 4] } }

pub spec fn Deck.stream_at(self, at: Int) -> Stream {
  opaque

  require 0 <= at < size

  stream_of(@words[0][at], @words[1][at], @words[2][at], @words[3][at])
}

pub inline fn Deck.put(edit self, at: Size, generator: Generator) {
  require at + width <= size
  claim every place in 0..at + width {
    @stream_at(place)
      == if place < at { (old self).stream_at(place) } else { generator.stream_in(place - at) }
  }

  for lane in 0..width { @words[0][at + lane] = generator.a[lane] }
  for lane in 0..width { @words[1][at + lane] = generator.b[lane] }
  for lane in 0..width { @words[2][at + lane] = generator.b_xor_c[lane] }
  for lane in 0..width { @words[3][at + lane] = generator.unrotated_d[lane] }
}

// Gives each picked lane the stream at `at` plus its rank.
pub inline fn Deck.deal(self, at: Size, ranks: Vector, picks: Picks, edit generator: Generator) {
  require at + width <= size
  proved require every lane in 0..width { 0 <= ranks[lane] < width }
  claim every lane in 0..width {
    generator.stream_in(lane)
      == if vectors.has(picks, lane) {
        @stream_at(at + ranks[lane])
      } else {
        (old generator).stream_in(lane)
      }
  }

  vectors.update(edit generator.a, picks, @word(0, at, ranks))
  vectors.update(edit generator.b, picks, @word(1, at, ranks))
  vectors.update(edit generator.b_xor_c, picks, @word(2, at, ranks))
  vectors.update(edit generator.unrotated_d, picks, @word(3, at, ranks))
}

inline fn Deck.word(self, word: Size, at: Size, ranks: Vector) -> Vector {
  next = vectors.of(lane => @words[word][at + lane])
  vectors.of(lane => next[Int(ranks[lane] & (width - 1))])
}

inline fn rotate(vector: Vector, by: Int) -> Vector {
  claim every lane in 0..width {
    result[lane] == i32.wrap(u32.wrap(vector[lane]).rotate_left(by))
  }

  vectors.of(lane => i32.wrap(u32.wrap(vector[lane]).rotate_left(by)))
}

// The picked lanes' streams have moved on by one die, and the others are where they were.
pub spec fn has_drawn(before: Generator, after: Generator, picks: Picks) -> Bool {
  every lane in 0..width {
    after.stream_in(lane)
      == if vectors.has(picks, lane) {
        before.stream_in(lane).next()
      } else {
        before.stream_in(lane)
      }
  }
}

// Returns 32 random bits in the picked lanes. The other lanes' streams mustn't move, or a trial's
// dice would depend on its neighbors.
pub inline fn Generator.draw(edit self, picks: Picks) -> Vector {
  claim has_drawn(old self, self, picks)
  claim every lane in 0..width { u32.wrap(result[lane]) == (old self).stream_in(lane).bits() }

  (a, b, b_xor_c) = (vectors.load(@a), vectors.load(@b), vectors.load(@b_xor_c))
  d = rotate(@unrotated_d, 11)
  unrotated_d = blend(picks, xor(b, d), @unrotated_d)
  bits = vectors.add(rotate(vectors.add(a, d), 7), a)
  self = Generator {
    b: blend(picks, xor(a, b_xor_c), b),
    b_xor_c: blend(picks, xor(b, vectors.of(lane => b[lane] <<% 9)), b_xor_c),
    a: blend(picks, xor(a, unrotated_d), a),
    unrotated_d,
  }

  bits
}

pub inline fn reaching(picks: Picks, bits: Vector, lowest: u32) -> Picks {
  claim every lane in 0..width {
    vectors.has(result, lane) == (vectors.has(picks, lane) and u32.wrap(bits[lane]) >= lowest)
  }

  vectors.pick_among(picks, lane => u32.wrap(bits[lane]) >= lowest)
}

// Returns one less than each lane's `face_for`. A vector unit multiplies every other lane to 64
// bits, so this does the even lanes and then the odd ones.
pub inline fn faces_from_zero(bits: Vector, sides: Vector) -> Vector {
  claim every lane in 0..width {
    if sides[lane] >= 1 {
      0 <= result[lane] < sides[lane]
        and result[lane] + 1 == dice.face_for(u32.wrap(bits[lane]), u32(sides[lane]))
    }
  }

  var even = [u64(0); width / 2], odd = [u64(0); width / 2]
  for at in 0..width / 2 { even[at] = product(bits[2 * at], sides[2 * at]) }
  for at in 0..width / 2 { odd[at] = product(bits[2 * at + 1], sides[2 * at + 1]) }
  vectors.of(lane => if lane % 2 == 0 {
    i32.wrap(even[lane / 2] >> 32)
  } else {
    i32.wrap(odd[lane / 2] >> 32)
  })
}

inline fn product(a: i32, b: i32) -> u64 { u64(u32.wrap(a)) * u64(u32.wrap(b)) }

// Rolls a die in the picked lanes.
pub inline fn Generator.roll(edit self, picks: Picks, sides: Vector) -> Vector {
  claim has_drawn(old self, self, picks)
  claim every lane in 0..width {
    if sides[lane] >= 1 {
      1 <= result[lane] <= sides[lane]
        and result[lane] == dice.face_for((old self).stream_in(lane).bits(), u32(sides[lane]))
    }
  }

  faces = vectors.add(faces_from_zero(@draw(picks), sides), vectors.all(1))
  Witness.rolled(self, picks, faces, sides)
  faces
}

// The same, but returns one less than each face.
pub inline fn Generator.roll_from_zero(edit self, picks: Picks, sides: Vector) -> Vector {
  claim has_drawn(old self, self, picks)
  claim every lane in 0..width {
    if sides[lane] >= 1 {
      result[lane] + 1 == dice.face_for((old self).stream_in(lane).bits(), u32(sides[lane]))
    }
  }

  faces = faces_from_zero(@draw(picks), sides)
  @show_from_zero(picks, faces, sides)
  faces
}

pub inline fn Generator.show_from_zero(self, picks: Picks, faces: Vector, sides: Vector) {
  Witness.rolled(self, picks, vectors.add(faces, vectors.all(1)), sides)
}
