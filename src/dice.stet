// Where the dice come from. Each trial has a stream of its own, which depends only on the seed and
// the trial's number, so it doesn't matter which lane or core rolls it, or what was rolled before.

pub const max_sides = 100_000

pub type Sides = Int where 1 <= it <= max_sides

// A die that has compounded can show more than its sides.
pub data Die { face: Int, sides: Sides }

// The state of a xoshiro128++ generator. It needs only 32-bit adds, shifts and xors, which every
// vector unit has.
pub data Stream { a: u32, b: u32, c: u32, d: u32 }

pub const golden_gamma: u64 = 0x9e37_79b9_7f4a_7c15

// The output function of SplitMix64.
pub inline fn mix(state: u64) -> u64 {
  first = (state ^ (state >> 30)) *% 0xbf58_476d_1ce4_e5b9
  second = (first ^ (first >> 27)) *% 0x94d0_49bb_1331_11eb
  second ^ (second >> 31)
}

// Each trial takes its own two outputs of one SplitMix64 sequence. They always differ, so the state
// is never all zeros. The seed is mixed first, so that neighboring seeds share no trials.
pub inline fn Stream.new(seed: u64, trial: u64) -> Stream {
  position = mix(seed) +% trial *% 2 *% golden_gamma
  low = mix(position +% golden_gamma)
  high = mix(position +% golden_gamma +% golden_gamma)
  Stream { a: u32.wrap(low), b: u32(low >> 32), c: u32.wrap(high), d: u32(high >> 32) }
}

// Returns the 32 random bits that the stream is at.
pub inline fn Stream.bits(self) -> u32 { (@a +% @d).rotate_left(7) +% @a }

pub inline fn Stream.next(self) -> Stream {
  c = @c ^ @a
  d = @d ^ @b
  Stream { a: @a ^ d, b: @b ^ c, c: c ^ (@b <<% 9), d: d.rotate_left(11) }
}

// Splits the 32-bit numbers into one run for each face. The runs' lengths differ by at most one.
pub inline fn face_for(bits: u32, sides: u32) -> u32 {
  claim if sides >= 1 { 1 <= result <= sides }
  claim (result - 1) * (1 << 32) <= bits * sides < result * (1 << 32)

  u32.wrap((u64(bits) * u64(sides)) >> 32) +% 1
}

pub fn Stream.roll(edit self, sides: Sides) -> Die {
  claim result.sides == sides and 1 <= result.face <= sides
  claim result.face == face_for((old self).bits(), u32(sides)) and self == (old self).next()

  face = face_for(@bits(), u32(sides))
  self = @next()
  Die { face, sides }
}
