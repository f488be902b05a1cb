// Rolls a handful in all the active lanes, a round at a time. Within a round, a group's stream and
// score stay in the processor's registers.
import ./generators { Generator }
import ./handfuls { Handful, max_kept }
import ./lanes { Lanes }
import ./rounds { Marks, Round, chains, chains_and_rerolls, nothing }
import ./rows { Group, Mask, Row, group_count, nobody }
import ./scorers { Best, Count, Gathered, Scorer, Total }
import ./vectors { Picks, Vector, zero }

pub type Cup {
  due: Box<Row> = Box.of(rows.zeros),      // dice to roll in the first round, or to reroll
  chained: Box<Row> = Box.of(rows.zeros),  // dice to roll in the chain reaction's next round
  sizes: Box<Row> = Box.of(rows.zeros),
  gathered: Box<[Gathered; group_count]> = Box.of([scorers.empty(); group_count]),
  fewest: i32 = 0,                   // Every active lane starts with this many dice.
  most: [i32; group_count]? = none,  // in each group, if the lanes start with different numbers
  rerolling: Mask = nobody,
  chaining: Mask = nobody,
}

pub fn Cup.new() -> Cup { Cup {} }

// Gives every active lane the same number of dice to roll.
pub inline fn Cup.fill(edit self, edit lanes: Lanes, count: i32) {
  if count > lanes.setup.dice_limit { lanes.stop(lanes.active, :dice_limit) }
  (@fewest, @most) = (max(count, 0), none)
}

pub simd fn Cup.fill_each(edit self, edit lanes: Lanes, counts: Row) {
  lanes.check_sizes(counts)
  var fewest = vectors.all(i32.max_value()), most = [i32(0); group_count]
  rows.each_group(lanes.active, (group, picks) => {
    wanted = vectors.masked(vectors.larger(counts[group], zero), picks)
    vectors.update(edit fewest, picks, vectors.smaller(fewest, wanted))
    (@due[group], most[group]) = (wanted, vectors.largest(wanted))
  })

  (@fewest, @most) = (vectors.smallest(fewest), most)
}

// Rolls the dice that the cup was filled with, and gives the active lanes their scores.
pub fn Cup.roll(edit self, edit lanes: Lanes, handful: Handful, edit scores: Row) {
  match handful.score {
    :total => @roll_all(edit lanes, handful, Total { sides: i32(handful.sides) }, edit scores)
    :count(:from(boundary)) =>
      @roll_all(edit lanes, handful, Count { boundary, counts_high: true }, edit scores)
    :count(:below(boundary)) =>
      @roll_all(edit lanes, handful, Count { boundary, counts_high: false }, edit scores)
    :best(1) => @roll_best<1>(edit lanes, handful, edit scores)
    :best(2) => @roll_best<2>(edit lanes, handful, edit scores)
    :best(3) => @roll_best<3>(edit lanes, handful, edit scores)
    :best(4) => @roll_best<4>(edit lanes, handful, edit scores)
    :best(_) => @roll_best<max_kept>(edit lanes, handful, edit scores)
  }
}

simd fn Cup.roll_all<S: Scorer>(
  edit self,
  edit lanes: Lanes,
  handful: Handful,
  scorer: S,
  edit scores: Row,
) {
  if handful.reroll is none and handful.chain is none {
    return @only_round(edit lanes, handful, scorer, edit scores)
  }

  @roll_and_reroll(edit lanes, handful, scorer)
  while rows.has_any(@chaining) { @chain_round(edit lanes, handful, scorer) }
  bonus = vectors.all(handful.bonus)
  rows.update(edit scores, lanes.active, group => vectors.add(@score(scorer, group), bonus))
}

inline fn Cup.score(self, scorer: any Scorer, group: Group) -> Vector {
  scorer.score(@gathered[group], @sizes[group])
}

simd fn Cup.roll_best<kept>(edit self, edit lanes: Lanes, handful: Handful, edit scores: Row) {
  sides = i32(handful.sides)
  best = Best<kept> { sides }
  if handful.chain?.compounds != true { return @roll_all(edit lanes, handful, best, edit scores) }

  // The dice that compound are tied, and above all the others. So the best dice add up to the best
  // rolls of each round, and once few enough are going on, they needn't be ranked at all.
  rows.update(edit scores, lanes.active, _ => vectors.all(handful.bonus))
  @roll_and_reroll(edit lanes, handful, best)
  @empty_into(edit scores, lanes.active, best)

  crowded = rows.compare(:above, @chaining, group => (@chained[group], vectors.all(i32(kept))))
  sparse = rows.without(@chaining, crowded)
  @chaining = crowded
  while rows.has_any(@chaining) {
    @chain_round(edit lanes, handful, best)
    @empty_into(edit scores, crowded, best)
  }

  @chaining = sparse
  while rows.has_any(@chaining) { @chain_round(edit lanes, handful, Total { sides }) }
  @empty_into(edit scores, sparse, Total { sides })
}

// Adds to the scores, and clears what their groups had gathered.
simd fn Cup.empty_into(edit self, edit scores: Row, mask: Mask, scorer: any Scorer) {
  rows.each_group(mask, (group, picks) => {
    vectors.add_to(edit scores[group], picks, @score(scorer, group))
    scorers.copy_used(scorer, scorers.empty(), edit @gathered[group])
    @sizes[group] = zero
  })
}

inline fn Cup.roll_and_reroll<S: Scorer>(
  edit self,
  edit lanes: Lanes,
  handful: Handful,
  scorer: S,
) {
  reroll =
    handful.reroll else return @first_round(edit lanes, rounds.of<S, chains>(handful, scorer))
  round = rounds.of<S, chains_and_rerolls>(handful, scorer)
  @first_round(edit lanes, round)
  if not reroll.repeats {
    // Every die stands now. Ranking takes a lot of code, so it does without a copy for that.
    if scorer.vectors_used() > 1 {
      return @reroll_round(edit lanes, Round { ..round, stands_from: 0 })
    }

    return @reroll_round(edit lanes, rounds.of<S, chains>(handful, scorer))
  }

  while rows.has_any(@rerolling) {
    lanes.spend_pass(@rerolling)
    @reroll_round(edit lanes, round)
  }
}

// Rolls the dice that the cup was filled with, and returns how many each lane had.
inline fn Cup.roll_filled<S: Scorer, watched>(
  self,
  round: Round<S, watched>,
  edit stream: Generator,
  edit gathered: Gathered,
  edit marks: Marks,
  group: Group,
  picks: Picks,
) -> Vector {
  round.roll_first(edit stream, edit gathered, edit marks, picks, @fewest)
  var counts = vectors.all(@fewest)
  if @most is some(most) {
    counts = @due[group]
    for had in @fewest..most[group] {
      round.roll(edit stream, edit gathered, edit marks, vectors.pick(lane => counts[lane] > had))
    }
  }

  counts
}

simd fn Cup.only_round<S: Scorer>(
  self,
  edit lanes: Lanes,
  handful: Handful,
  scorer: S,
  edit scores: Row,
) {
  (round, bonus) = (rounds.of<S, nothing>(handful, scorer), vectors.all(handful.bonus))
  rows.each_group(lanes.active, (group, picks) => {
    var stream = lanes.streams[group], gathered = scorers.empty(), marks = Marks()
    counts = @roll_filled(round, edit stream, edit gathered, edit marks, group, picks)
    lanes.streams[group] = stream
    score = scorer.score(gathered, counts)
    vectors.update(edit scores[group], picks, vectors.add(score, bonus))
  })
}

simd fn Cup.first_round<S: Scorer, watched>(
  edit self,
  edit lanes: Lanes,
  round: Round<S, watched>,
) {
  (@rerolling, @chaining) = (nobody, nobody)
  rows.each_group(lanes.active, (group, picks) => {
    var stream = lanes.streams[group], gathered = scorers.empty(), marks = Marks()
    counts = @roll_filled(round, edit stream, edit gathered, edit marks, group, picks)
    lanes.streams[group] = stream
    @sizes[group] = counts
    @put_down(round, group, picks, gathered, marks, counts)
  })
}

simd fn Cup.reroll_round<S: Scorer, watched>(
  edit self,
  edit lanes: Lanes,
  round: Round<S, watched>,
) {
  rows.each_group(rows.both(replace(edit @rerolling, nobody), lanes.active), (group, picks) => {
    var stream = lanes.streams[group], gathered = scorers.empty(), marks = Marks()
    counts = vectors.load(@due[group])
    marks.chained = @chained[group]
    scorers.copy_used(round.scorer, @gathered[group], edit gathered)
    round.roll_each(edit stream, edit gathered, edit marks, picks, counts)
    lanes.streams[group] = stream
    @put_down(round, group, lanes.active[group], gathered, marks, counts)
  })
}

// A lane that isn't `chaining` keeps its count of chained dice for later.
simd fn Cup.chain_round<S: Scorer>(edit self, edit lanes: Lanes, handful: Handful, scorer: S) {
  round = rounds.of<S, chains>(handful, scorer)
  lanes.spend_pass(@chaining)
  var largest = zero
  rows.each_group(rows.both(replace(edit @chaining, nobody), lanes.active), (group, picks) => {
    var stream = lanes.streams[group], gathered = scorers.empty(), marks = Marks()
    counts = vectors.load(@chained[group])
    sizes = vectors.blend(picks, vectors.add(@sizes[group], counts), @sizes[group])
    (@sizes[group], largest) = (sizes, vectors.larger(largest, sizes))
    marks.chained = vectors.blend(picks, zero, counts)
    scorers.copy_used(scorer, @gathered[group], edit gathered)
    round.roll_each(edit stream, edit gathered, edit marks, picks, counts)
    lanes.streams[group] = stream
    @put_down(round, group, picks, gathered, marks, counts)
  })

  limit = i32(lanes.setup.dice_limit)
  if handful.chain?.compounds == false and vectors.pick(lane => largest[lane] > limit) != 0 {
    lanes.check_sizes(@sizes)
  }
}

// Saves what the next round needs.
inline fn Cup.put_down<S: Scorer, watched>(
  edit self,
  round: Round<S, watched>,
  group: Group,
  picks: Picks,
  gathered: Gathered,
  marks: Marks,
  counts: Vector,
) {
  if watched == chains_and_rerolls {
    @due[group] = vectors.subtract(counts, marks.standing)
    @rerolling[group] = vectors.compare(:above, picks, counts, marks.standing)
  }

  @chained[group] = marks.chained
  @chaining[group] = vectors.compare(:above, picks, marks.chained, zero)
  scorers.copy_used(round.scorer, gathered, edit @gathered[group])
}
