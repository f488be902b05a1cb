// Rolls a handful in all the active lanes, a round at a time. Within a round, a group's stream and
// score stay in the processor's registers.
import hint
import ./generators { Generator }
import ./handfuls { Handful, max_kept }
import ./lanes { Lanes }
import ./rows { Mask, Row, group_count, nobody }
import ./scorers { Best, Count, Highest, Scorer, Total }
import ./vectors { Picks, Vector, everyone, zero }

pub type Cup {
  due: Box<Row> = Box.of(rows.zeros),      // dice to roll in the first round, or to reroll
  chained: Box<Row> = Box.of(rows.zeros),  // dice to roll in the chain reaction's next round
  sizes: Box<Row> = Box.of(rows.zeros),
  highest: Box<[Highest; group_count]> = Box.of([[zero; max_kept]; group_count]),
  fewest: i32 = 0,       // Every active lane starts with this many dice.
  is_even: Bool = true,  // None starts with more, and `due` isn't filled in.
  rerolling: Mask = nobody,
  chaining: Mask = nobody,
}

pub fn Cup.new() -> Cup { Cup {} }

// Gives every active lane the same number of dice to roll.
pub inline fn Cup.fill(edit self, edit lanes: Lanes, count: i32) {
  if count > lanes.setup.dice_limit { lanes.stop(lanes.active, :dice_limit) }
  (@fewest, @is_even) = (max(count, 0), true)
}

pub simd fn Cup.fill_each(edit self, edit lanes: Lanes, counts: Row) {
  hint.no_inline()
  var fewest = vectors.all(i32.max_value()), most = zero
  edit due = @due
  rows.each_group(lanes.active, (group, picks) => {
    wanted = vectors.masked(vectors.larger(counts[group], zero), picks)
    vectors.update(edit fewest, picks, vectors.smaller(fewest, wanted))
    most = vectors.larger(most, wanted)
    due[group] = wanted
  })

  if vectors.largest(most) > lanes.setup.dice_limit { lanes.check_sizes(counts) }
  (@fewest, @is_even) = (vectors.smallest(fewest), false)
}

// Rolls the dice that the cup was filled with, and gives the active lanes their scores.
pub fn Cup.roll(edit self, edit lanes: Lanes, handful: Handful, edit scores: Row) {
  match handful.score {
    :total => @roll_all(edit lanes, handful, Total { sides: i32(handful.sides) }, edit scores)
    :count(cut) => @roll_all(edit lanes, handful, Count(cut), edit scores)
    :best(1) => @roll_best<1>(edit lanes, handful, edit scores)
    :best(2) => @roll_best<2>(edit lanes, handful, edit scores)
    :best(3) => @roll_best<3>(edit lanes, handful, edit scores)
    :best(4) => @roll_best<4>(edit lanes, handful, edit scores)
    :best(_) => @roll_best<max_kept>(edit lanes, handful, edit scores)
  }
}

simd fn Cup.roll_all(
  edit self,
  edit lanes: Lanes,
  handful: Handful,
  scorer: any Scorer,
  edit scores: Row,
) {
  @roll_and_reroll(edit lanes, handful, scorer, edit scores)
  while rows.has_any(@chaining) { @chain_round(edit lanes, handful, scorer, edit scores) }
}

simd fn Cup.roll_best<kept>(edit self, edit lanes: Lanes, handful: Handful, edit scores: Row) {
  (best, sides) = (Best<kept> {}, i32(handful.sides))
  if handful.chain?.compounds != true {
    @roll_all(edit lanes, handful, best, edit scores)
    return @add_best<kept>(lanes.active, sides, edit scores)
  }

  // The dice that compound are tied, and above all the others. So the best dice add up to the best
  // rolls of each round, and a round with few enough dice needn't be ranked at all.
  @roll_and_reroll(edit lanes, handful, best, edit scores)
  @add_best<kept>(lanes.active, sides, edit scores)
  crowded = rows.compare(:above, @chaining, group => (@chained[group], vectors.all(i32(kept))))
  @chaining = rows.without(@chaining, crowded)
  while rows.has_any(@chaining) {
    @chain_round(edit lanes, handful, Total { sides }, edit scores)
  }

  @chaining = crowded
  while rows.has_any(@chaining) {
    rolling = copy @chaining
    rows.each_group(rolling, (group, _) => {
      (@sizes[group], @highest[group]) = (zero, [zero; max_kept])
    })

    @chain_round(edit lanes, handful, best, edit scores)
    @add_best<kept>(rolling, sides, edit scores)
  }
}

simd fn Cup.add_best<kept>(self, mask: Mask, sides: i32, edit scores: Row) {
  hint.no_inline()
  rows.each_group(mask, (group, picks) => {
    vectors.add_to(
      edit scores[group],
      picks,
      scorers.best_total<kept>(@highest[group], sides, @sizes[group]),
    )
  })
}

// What a round looks out for. Each gets its own copy of the code.
const nothing = 0
const chains = 1
const chains_and_rerolls = 2

inline fn Cup.roll_and_reroll<S: Scorer>(
  edit self,
  edit lanes: Lanes,
  handful: Handful,
  scorer: S,
  edit scores: Row,
) {
  reroll = handful.reroll else {
    if handful.chain is none {
      return @first_round<S, nothing>(edit lanes, handful, scorer, edit scores)
    }

    return @first_round<S, chains>(edit lanes, handful, scorer, edit scores)
  }

  @first_round<S, chains_and_rerolls>(edit lanes, handful, scorer, edit scores)
  while rows.has_any(@rerolling) {
    if reroll.repeats {
      lanes.spend_pass(@rerolling)
      @reroll_round<S, chains_and_rerolls>(edit lanes, handful, scorer, edit scores)
    } else {
      @reroll_round<S, chains>(edit lanes, handful, scorer, edit scores)
    }
  }
}

// One group's dice in one round.
type Hand<S: Scorer, watched> {
  stream: Generator,
  scorer: S,
  limits: Limits,
  standing: Vector = zero,  // dice that won't be rerolled
  chained: Vector = zero,
}

// A die stands if its bits reach `stands_from`, and starts a chain if they're above `chains_above`.
data Limits { stands_from: u32, chains_above: u32 }

inline fn Limits.new(handful: Handful) -> Limits {
  Limits {
    stands_from: handful.reroll?.below_bits else 0,
    chains_above: if handful.chain is some(chain) { chain.from_bits - 1 } else { u32.max_value() },
  }
}

inline fn Hand.roll(edit self, picks: Picks, earlier: Int = max_kept) {
  bits = @stream.draw(picks)
  var standing = picks
  if watched == chains_and_rerolls {
    standing = generators.reaching(picks, bits, @limits.stands_from)
    vectors.count_up(edit @standing, standing)
  }

  if watched != nothing {
    high = vectors.pick_among(standing, lane => u32.wrap(bits[lane]) > @limits.chains_above)
    vectors.count_up(edit @chained, high)
  }

  @scorer.add(standing, bits, earlier)
}

// Rolls the same number of dice in each of the picked lanes.
inline fn Hand.roll_even(edit self, picks: Picks, count: i32) {
  for _ in 0..count { @roll(picks) }
}

// Rolls until each picked lane has its count, when each has `rolled` dice already.
inline fn Hand.roll_rest(edit self, picks: Picks, counts: Vector, rolled: i32) {
  var done = vectors.all(rolled)
  loop {
    wanting = vectors.compare(:above, picks, counts, done)
    if wanting == 0 { break }
    @roll(wanting)
    done = vectors.add(done, vectors.all(1))
  }
}

simd fn Cup.first_round<S: Scorer, watched>(
  edit self,
  edit lanes: Lanes,
  handful: Handful,
  scorer: S,
  edit scores: Row,
) {
  hint.no_inline()
  (limits, fewest, is_even) = (Limits(handful), @fewest, @is_even)
  (@rerolling, @chaining) = (nobody, nobody)
  rows.each_group(lanes.active, (group, picks) => {
    var hand = Hand<S, watched> { stream: lanes.streams[group], scorer, limits }
    var counts = vectors.all(fewest)
    hand.roll_even(picks, fewest)
    if not is_even {
      counts = @due[group]
      hand.roll_rest(picks, counts, fewest)
    }

    lanes.streams[group] = hand.stream
    @sizes[group] = counts
    vectors.update(edit scores[group], picks, vectors.all(handful.bonus))
    @end_round(group, picks, hand, counts, edit scores)
  })
}

simd fn Cup.reroll_round<S: Scorer, watched>(
  edit self,
  edit lanes: Lanes,
  handful: Handful,
  scorer: S,
  edit scores: Row,
) {
  hint.no_inline()
  limits = Limits(handful)
  rows.each_group(rows.both(replace(edit @rerolling, nobody), lanes.active), (group, picks) => {
    var hand = Hand<S, watched> {
      stream: lanes.streams[group],
      scorer,
      limits,
      chained: @chained[group],
    }

    counts = copy @due[group]
    hand.scorer.resume(@highest[group])
    hand.roll(picks)
    hand.roll_rest(picks, counts, 1)
    lanes.streams[group] = hand.stream
    @end_round(group, picks, hand, counts, edit scores)
  })
}

simd fn Cup.chain_round<S: Scorer>(
  edit self,
  edit lanes: Lanes,
  handful: Handful,
  scorer: S,
  edit scores: Row,
) {
  hint.no_inline()
  limits = Limits(handful)
  lanes.spend_pass(@chaining)
  var largest = zero
  rows.each_group(rows.both(replace(edit @chaining, nobody), lanes.active), (group, picks) => {
    var hand = Hand<S, chains> { stream: lanes.streams[group], scorer, limits }
    counts = copy @chained[group]
    hand.scorer.resume(@highest[group])
    hand.roll(picks)
    hand.roll_rest(picks, counts, 1)
    lanes.streams[group] = hand.stream
    vectors.add_to(edit @sizes[group], picks, counts)
    largest = vectors.larger(largest, @sizes[group])
    vectors.update(edit hand.chained, ~picks, counts)
    @end_round(group, picks, hand, counts, edit scores)
    @chaining[group] &= picks
  })

  if handful.chain?.compounds == false and vectors.largest(largest) > lanes.setup.dice_limit {
    lanes.check_sizes(@sizes)
  }
}

inline fn Cup.end_round<S: Scorer, watched>(
  edit self,
  group: rows.Group,
  picks: Picks,
  hand: Hand<S, watched>,
  counts: Vector,
  edit scores: Row,
) {
  var standing = counts
  if watched == chains_and_rerolls {
    standing = hand.standing
    @due[group] = vectors.subtract(counts, standing)
    @rerolling[group] = vectors.compare(:above, picks, counts, standing)
  }

  if watched != nothing {
    @chained[group] = hand.chained
    @chaining[group] = vectors.pick(lane => hand.chained[lane] > 0)
  }

  hand.scorer.end_round(picks, standing, edit scores[group], edit @highest[group])
}
