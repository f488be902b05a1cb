// Rolls a handful in all the active lanes, a round at a time. Within a round, a group's stream and
// score stay in the processor's registers.
import hint
import ./generators { Generator }
import ./handfuls { Handful, max_kept }
import ./lanes { Lanes }
import ./rows { Group, Mask, Row, group_count, nobody }
import ./scorers { Best, Count, Gathered, Scorer, Total, nothing_gathered }
import ./vectors { Picks, Vector, everyone, zero }

pub type Cup {
  due: Box<Row> = Box.of(rows.zeros),      // dice to roll in the first round, or to reroll
  chained: Box<Row> = Box.of(rows.zeros),  // dice to roll in the chain reaction's next round
  sizes: Box<Row> = Box.of(rows.zeros),
  gathered: Box<[Gathered; group_count]> = Box.of([nothing_gathered; group_count]),
  fewest: i32 = 0,       // Every active lane starts with this many dice.
  is_even: Bool = true,  // None starts with more, and `due` isn't filled in.
  rerolling: Mask = nobody,
  chaining: Mask = nobody,
}

pub fn Cup.new() -> Cup { Cup {} }

// Gives every active lane the same number of dice to roll.
pub inline fn Cup.fill(edit self, edit lanes: Lanes, count: i32) {
  if count > lanes.setup.dice_limit { lanes.stop(lanes.active, :dice_limit) }
  (@fewest, @is_even) = (max(count, 0), true)
}

pub simd fn Cup.fill_each(edit self, edit lanes: Lanes, counts: Row) {
  hint.no_inline()
  var fewest = vectors.all(i32.max_value()), most = zero
  edit due = @due
  rows.each_group(lanes.active, (group, picks) => {
    wanted = vectors.masked(vectors.larger(counts[group], zero), picks)
    vectors.update(edit fewest, picks, vectors.smaller(fewest, wanted))
    most = vectors.larger(most, wanted)
    due[group] = wanted
  })

  if vectors.largest(most) > lanes.setup.dice_limit { lanes.check_sizes(counts) }
  (@fewest, @is_even) = (vectors.smallest(fewest), false)
}

// Rolls the dice that the cup was filled with, and gives the active lanes their scores.
pub fn Cup.roll(edit self, edit lanes: Lanes, handful: Handful, edit scores: Row) {
  match handful.score {
    :total => @roll_all(edit lanes, handful, Total { sides: i32(handful.sides) }, edit scores)
    :count(:from(boundary)) =>
      @roll_all(edit lanes, handful, Count { boundary, counts_high: true }, edit scores)
    :count(:below(boundary)) =>
      @roll_all(edit lanes, handful, Count { boundary, counts_high: false }, edit scores)
    :best(1) => @roll_best<1>(edit lanes, handful, edit scores)
    :best(2) => @roll_best<2>(edit lanes, handful, edit scores)
    :best(3) => @roll_best<3>(edit lanes, handful, edit scores)
    :best(4) => @roll_best<4>(edit lanes, handful, edit scores)
    :best(_) => @roll_best<max_kept>(edit lanes, handful, edit scores)
  }
}

simd fn Cup.roll_all<S: Scorer>(
  edit self,
  edit lanes: Lanes,
  handful: Handful,
  scorer: S,
  edit scores: Row,
) {
  if handful.reroll is none and handful.chain is none {
    return @only_round(edit lanes, handful, scorer, edit scores)
  }

  @roll_and_reroll(edit lanes, handful, scorer)
  while rows.has_any(@chaining) { @chain_round(edit lanes, handful, scorer) }
  bonus = vectors.all(handful.bonus)
  rows.update(edit scores, lanes.active, group => vectors.add(@score(scorer, group), bonus))
}

inline fn Cup.score(self, scorer: any Scorer, group: Group) -> Vector {
  scorer.score(@gathered[group], @sizes[group])
}

simd fn Cup.roll_best<kept>(edit self, edit lanes: Lanes, handful: Handful, edit scores: Row) {
  sides = i32(handful.sides)
  best = Best<kept> { sides }
  if handful.chain?.compounds != true { return @roll_all(edit lanes, handful, best, edit scores) }

  // The dice that compound are tied, and above all the others. So the best dice add up to the best
  // rolls of each round, and once few enough are going on, they needn't be ranked at all.
  rows.update(edit scores, lanes.active, _ => vectors.all(handful.bonus))
  @roll_and_reroll(edit lanes, handful, best)
  @empty_into(edit scores, lanes.active, best)

  crowded = rows.compare(:above, @chaining, group => (@chained[group], vectors.all(i32(kept))))
  sparse = rows.without(@chaining, crowded)
  @chaining = crowded
  while rows.has_any(@chaining) {
    @chain_round(edit lanes, handful, best)
    @empty_into(edit scores, crowded, best)
  }

  @chaining = sparse
  while rows.has_any(@chaining) { @chain_round(edit lanes, handful, Total { sides }) }
  @empty_into(edit scores, sparse, Total { sides })
}

// Adds to the scores, and clears what their groups had gathered.
simd fn Cup.empty_into(edit self, edit scores: Row, mask: Mask, scorer: any Scorer) {
  hint.no_inline()
  rows.each_group(mask, (group, picks) => {
    vectors.add_to(edit scores[group], picks, @score(scorer, group))
    scorers.copy_used(scorer, nothing_gathered, edit @gathered[group])
    @sizes[group] = zero
  })
}

// What a round looks out for. Each gets its own copy of the code.
const nothing = 0
const chains = 1
const chains_and_rerolls = 2

inline fn Cup.roll_and_reroll<S: Scorer>(
  edit self,
  edit lanes: Lanes,
  handful: Handful,
  scorer: S,
) {
  reroll = handful.reroll else return @first_round<S, chains>(edit lanes, handful, scorer)
  @first_round<S, chains_and_rerolls>(edit lanes, handful, scorer)
  if not reroll.repeats { return @reroll_round<S, chains>(edit lanes, handful, scorer) }

  while rows.has_any(@rerolling) {
    lanes.spend_pass(@rerolling)
    @reroll_round<S, chains_and_rerolls>(edit lanes, handful, scorer)
  }
}

// How many of a round's dice won't be rerolled, and how many of those start a chain.
data Marks { standing: Vector, chained: Vector }

// A die stands if its bits reach `stands_from`, and starts a chain if they're above `chains_above`.
data Round<S: Scorer, watched> { scorer: S, stands_from: u32, chains_above: u32 }

inline fn round_for<S: Scorer, watched>(handful: Handful, scorer: S) -> Round<S, watched> {
  Round {
    scorer,
    stands_from: handful.reroll?.below_bits else 0,
    chains_above: if handful.chain is some(chain) { chain.from_bits - 1 } else { u32.max_value() },
  }
}

inline fn Round.roll(
  self,
  edit stream: Generator,
  edit gathered: Gathered,
  edit marks: Marks,
  picks: Picks,
  earlier: Int = max_kept,
) {
  bits = stream.draw(picks)
  var standing = picks
  if watched == chains_and_rerolls {
    standing = generators.reaching(picks, bits, @stands_from)
    vectors.count_up(edit marks.standing, standing)
  }

  if watched != nothing {
    high = vectors.pick_among(standing, lane => u32.wrap(bits[lane]) > @chains_above)
    vectors.count_up(edit marks.chained, high)
  }

  @scorer.add(edit gathered, standing, bits, earlier)
}

// Rolls until each picked lane has its count, when each has `rolled` dice already.
inline fn Round.roll_rest(
  self,
  edit stream: Generator,
  edit gathered: Gathered,
  edit marks: Marks,
  picks: Picks,
  counts: Vector,
  rolled: i32,
) {
  var left = vectors.masked(vectors.subtract(counts, vectors.all(rolled)), picks)
  while vectors.pick(lane => left[lane] > 0) != 0 {
    @roll(edit stream, edit gathered, edit marks, vectors.pick(lane => left[lane] > 0))
    left = vectors.subtract(left, vectors.all(1))
  }
}

// Rolls the dice that the cup was filled with, and passes on each group's hand and counts.
inline fn roll_filled<S: Scorer, watched>(
  round: Round<S, watched>,
  edit stream: Generator,
  edit gathered: Gathered,
  edit marks: Marks,
  picks: Picks,
  fewest: i32,
  is_even: Bool,
  due: Vector,
) -> Vector {
  for earlier in 0..max_kept {
    if earlier < round.scorer.vectors_used() - 1 and earlier < fewest {
      round.roll(edit stream, edit gathered, edit marks, picks, earlier)
    }
  }

  for _ in round.scorer.vectors_used() - 1..Int(fewest) {
    round.roll(edit stream, edit gathered, edit marks, picks)
  }

  var counts = vectors.all(fewest)
  if not is_even {
    counts = due
    round.roll_rest(edit stream, edit gathered, edit marks, picks, counts, fewest)
  }

  counts
}

simd fn Cup.only_round<S: Scorer>(
  self,
  edit lanes: Lanes,
  handful: Handful,
  scorer: S,
  edit scores: Row,
) {
  hint.no_inline()
  round = round_for<S, nothing>(handful, scorer)
  (fewest, is_even, bonus) = (@fewest, @is_even, vectors.all(handful.bonus))
  rows.each_group(lanes.active, (group, picks) => {
    var stream = lanes.streams[group], gathered = [[i32(0); vectors.width]; max_kept]
    var marks = Marks { standing: vectors.all(0), chained: vectors.all(0) }
    counts = roll_filled(
      round,
      edit stream,
      edit gathered,
      edit marks,
      picks,
      fewest,
      is_even,
      @due[group],
    )
    lanes.streams[group] = stream
    vectors.update(
      edit scores[group],
      picks,
      vectors.add(round.scorer.score(gathered, counts), bonus),
    )
  })
}

simd fn Cup.first_round<S: Scorer, watched>(
  edit self,
  edit lanes: Lanes,
  handful: Handful,
  scorer: S,
) {
  hint.no_inline()
  round = round_for<S, watched>(handful, scorer)
  (fewest, is_even) = (@fewest, @is_even)
  (@rerolling, @chaining) = (nobody, nobody)
  rows.each_group(lanes.active, (group, picks) => {
    var stream = lanes.streams[group], gathered = [[i32(0); vectors.width]; max_kept]
    var marks = Marks { standing: vectors.all(0), chained: vectors.all(0) }
    counts = roll_filled(
      round,
      edit stream,
      edit gathered,
      edit marks,
      picks,
      fewest,
      is_even,
      @due[group],
    )
    lanes.streams[group] = stream
    @sizes[group] = counts
    @put_down(round, group, picks, gathered, marks, counts)
  })
}

simd fn Cup.reroll_round<S: Scorer, watched>(
  edit self,
  edit lanes: Lanes,
  handful: Handful,
  scorer: S,
) {
  hint.no_inline()
  round = round_for<S, watched>(handful, scorer)
  rows.each_group(rows.both(replace(edit @rerolling, nobody), lanes.active), (group, picks) => {
    var stream = lanes.streams[group], gathered = [[i32(0); vectors.width]; max_kept]
    var marks = Marks { standing: vectors.all(0), chained: vectors.all(0) }
    marks.chained = @chained[group]
    scorers.copy_used(scorer, @gathered[group], edit gathered)
    counts = copy @due[group]
    round.roll(edit stream, edit gathered, edit marks, picks)
    round.roll_rest(edit stream, edit gathered, edit marks, picks, counts, 1)
    lanes.streams[group] = stream
    @put_down(round, group, lanes.active[group], gathered, marks, counts)
  })
}

// A lane that isn't `chaining` keeps its count of chained dice for later.
simd fn Cup.chain_round<S: Scorer>(edit self, edit lanes: Lanes, handful: Handful, scorer: S) {
  hint.no_inline()
  round = round_for<S, chains>(handful, scorer)
  lanes.spend_pass(@chaining)
  var largest = zero
  rows.each_group(rows.both(replace(edit @chaining, nobody), lanes.active), (group, picks) => {
    var stream = lanes.streams[group], gathered = [[i32(0); vectors.width]; max_kept]
    var marks = Marks { standing: vectors.all(0), chained: vectors.all(0) }
    counts = copy @chained[group]
    marks.chained = counts
    vectors.update(edit marks.chained, picks, zero)
    scorers.copy_used(scorer, @gathered[group], edit gathered)
    round.roll(edit stream, edit gathered, edit marks, picks)
    round.roll_rest(edit stream, edit gathered, edit marks, picks, counts, 1)
    lanes.streams[group] = stream
    vectors.add_to(edit @sizes[group], picks, counts)
    largest = vectors.larger(largest, @sizes[group])
    @put_down(round, group, picks, gathered, marks, counts)
  })

  if handful.chain?.compounds == false and vectors.largest(largest) > lanes.setup.dice_limit {
    lanes.check_sizes(@sizes)
  }
}

// Saves what the next round needs.
inline fn Cup.put_down<S: Scorer, watched>(
  edit self,
  round: Round<S, watched>,
  group: Group,
  picks: Picks,
  gathered: Gathered,
  marks: Marks,
  counts: Vector,
) {
  if watched == chains_and_rerolls {
    @due[group] = vectors.subtract(counts, marks.standing)
    @rerolling[group] = vectors.compare(:above, picks, counts, marks.standing)
  }

  @chained[group] = marks.chained
  @chaining[group] = vectors.compare(:above, picks, marks.chained, zero)
  scorers.copy_used(round.scorer, gathered, edit @gathered[group])
}
