// One round of a handful's dice, in one group of lanes.
import ./generators { Generator }
import ./handfuls { Handful, max_kept }
import ./scorers { Gathered, Scorer }
import ./vectors { Picks, Vector }

// What a round looks out for. Each gets its own copy of the code.
pub const nothing = 0
pub const chains = 1
pub const chains_and_rerolls = 2

// A die stands if its bits reach `stands_from`, and starts a chain if they're above `chains_above`.
pub data Round<S: Scorer, watched> { scorer: S, stands_from: u32, chains_above: u32 }

pub inline fn of<S: Scorer, watched>(handful: Handful, scorer: S) -> Round<S, watched> {
  Round {
    scorer,
    stands_from: handful.reroll?.below_bits else 0,
    chains_above: if handful.chain is some(chain) { chain.from_bits - 1 } else { u32.max_value() },
  }
}

// How many of a round's dice won't be rerolled, and how many of those start a chain.
//
// These, the stream and what's gathered are three variables, since a record of them all would be
// kept in memory and not in registers.
pub data Marks { standing: Vector, chained: Vector }

pub inline fn Marks.new() -> Marks { Marks { standing: vectors.all(0), chained: vectors.all(0) } }

pub inline fn Round.roll(
  self,
  edit stream: Generator,
  edit gathered: Gathered,
  edit marks: Marks,
  picks: Picks,
  earlier: Int = max_kept,
) {
  bits = stream.draw(picks)
  @scorer.show(stream, picks, bits)
  var standing = picks
  if watched == chains_and_rerolls {
    standing = generators.reaching(picks, bits, @stands_from)
    vectors.count_up(edit marks.standing, standing)
  }

  if watched != nothing {
    vectors.count_where(edit marks.chained, standing, lane => u32.wrap(bits[lane]) > @chains_above)
  }

  @scorer.add(edit gathered, standing, bits, earlier)
}

// Rolls a group's first dice, which are the same number in each of the picked lanes.
pub inline fn Round.roll_first(
  self,
  edit stream: Generator,
  edit gathered: Gathered,
  edit marks: Marks,
  picks: Picks,
  count: Int,
) {
  var rolled = @scorer.vectors_used() - 1
  for earlier in 0..max_kept {
    if earlier < rolled and earlier < count {
      @roll(edit stream, edit gathered, edit marks, picks, earlier)
    }
  }

  // With no mask, an instruction can do two xors. Beside ranking, that isn't worth the extra code.
  while @scorer.vectors_used() == 1 and rolled + 4 <= count and picks == vectors.everyone {
    for _ in 0..4 {
      @roll(edit stream, edit gathered, edit marks, vectors.everyone)
    }

    rolled += 4
  }

  for _ in rolled..count { @roll(edit stream, edit gathered, edit marks, picks) }
}

// Rolls each picked lane's count of dice, which is at least one.
pub inline fn Round.roll_each(
  self,
  edit stream: Generator,
  edit gathered: Gathered,
  edit marks: Marks,
  picks: Picks,
  counts: Vector,
) {
  @roll(edit stream, edit gathered, edit marks, picks)
  var left = vectors.masked(vectors.subtract(counts, vectors.all(1)), picks)
  while vectors.pick(lane => left[lane] > 0) != 0 {
    @roll(edit stream, edit gathered, edit marks, vectors.pick(lane => left[lane] > 0))
    left = vectors.subtract(left, vectors.all(1))
  }
}
