// Rolls one trial, a die at a time, and explains it. This is the plain statement of what the
// notation means, so it favors being obvious over being fast.
import ./dice { Die, Sides, Stream }
import ./generators { new_stream }
import ./procedure { Change, Choice, Clause, Comparison, FaceTest, Number, Operator, Pool }
import ./procedure { Procedure, Statement, shows_max }
import ./trial { Ending, Setup, Stop, TrialNumber }

pub data Replay {
  ending: Ending,
  dice: List<Die>,    // every die that was rolled until the story was full, in order
  story: List<Text>,  // the explanation's lines
  untold: Int,        // how many more lines there was no room for
}

// The whole trial is rolled, but only its first `max_lines` are kept.
pub fn replay(
  procedure: Procedure,
  setup: Setup,
  trial: TrialNumber,
  max_lines: Size = Size.max_items(),
) -> Replay {
  // It starts from the stream that the trial's lane did.
  claim before Player.play(player, _) { player.stream == new_stream(setup.seed, trial) }

  var player = Player {
    setup,
    max_lines,
    stream: Stream(setup.seed, u64(trial)),
    numbers: List.filled(procedure.number_slots, i32(0)),
    pools: List.filled(procedure.pool_slots, List<Die>()),
  }

  ending = player.play(procedure.body)
  Replay { ending, dice: player.dice, story: player.story, untold: player.untold }
}

type Player {
  setup: Setup,
  max_lines: Size,
  stream: Stream,
  numbers: List<i32>,
  pools: List<List<Die>>,
  passes: Int = 0,
  dice: List<Die> = [],
  story: List<Text> = [],
  untold: Int = 0,
  depth: Size = 0,  // how far the story's next line is indented
}

// How an attempt leaves the procedure, if it isn't stopped.
type Exit = finish(i32) | restart

fn Player.play(edit self, body: [Statement]) -> Ending {
  loop {
    exit = @run(body) catch stop { return :stopped(stop) }
    match exit else panic("the parser lets no roll end without a result") {
      :finish(result) => return :finished(result)
      :restart => @forget_names()
    }
  }
}

// The lanes keep their old values, so comparing the two would show if one could ever be read.
fn Player.forget_names(edit self) {
  @numbers.fill(0)
  for edit pool in @pools { pool.clear() }
}

// Returns the attempt's exit, if these statements reach it.
fn Player.run(edit self, body: [Statement]) -> Exit? fails Stop {
  for statement in body {
    if @run_statement(statement) is some(exit) { return exit }
  }

  none
}

fn Player.run_statement(edit self, statement: Statement) -> Exit? fails Stop {
  match statement {
    :set_number(slot, number, text) => @numbers[slot] = @told_number(number, text)
    :set_pool(slot, pool, text) => {
      line = @begin_line(text)
      @pools[slot] = @pool(pool)
      @end_line(line, faces(@pools[slot]))
    }
    :choose(branches, otherwise) => {
      for branch in branches {
        if @holds(branch) { return @run_block(branch.body) }
      }

      if not otherwise.is_empty() { @tell("else") }
      return @run_block(otherwise)
    }
    :repeat_while(clause) => while @holds(clause) {
      @spend_pass()
      if @run_block(clause.body) is some(exit) { return exit }
    }
    :repeat_times(clause) => for _ in 0..Int(@told_number(clause.head, clause.text)) {
      @spend_pass()
      if @run_block(clause.body) is some(exit) { return exit }
    }
    :finish(number, text) => return :finish(@told_number(number, text))
    :restart => {
      @tell("restart")
      @spend_pass()
      return :restart
    }
  }

  none
}

fn Player.run_block(edit self, body: [Statement]) -> Exit? fails Stop {
  @depth += 1
  exit = @run(body)
  @depth -= 1
  exit
}

fn Player.holds(edit self, clause: Clause) -> Bool {
  line = @begin_line(clause.text)
  is_true = @number(clause.head) != 0
  @end_line(line, if is_true { "yes" } else { "no" })
  is_true
}

fn Player.told_number(edit self, number: Number, text: Str) -> i32 {
  if number is :literal(value) {
    @tell(text)
    return value
  }

  line = @begin_line(text)
  value = @number(number)
  @end_line(line, "{value}")
  value
}

fn Player.spend_pass(edit self) {
  if @passes == @setup.loop_limit { fail Stop.loop_limit }
  @passes += 1
}

fn Player.number(edit self, number: Number) -> i32 fails Stop {
  match number {
    :literal(value) => value
    :variable(slot) => @numbers[slot]
    :total(pool) => {
      dice = @pool(pool)
      total = dice.sum(die => die.face)
      if dice.size > 1 {
        @tell("{dice.map(die => "{die.face}").join(" + ")} = {total}")
      }

      i32.of(total) else fail Stop.overflow
    }
    :size(pool) => {
      size = @pool(pool).size
      @tell("that's {size.with_noun("die", "dice")}")
      i32(size)
    }
    :matches(pool) => {
      dice = @pool(pool)
      var showing = Map<Int, Int>()
      for die in dice { showing.increment(die.face) }
      most = showing.values().max() else 0
      @tell("{most} of a kind in {faces(dice)}")
      i32(most)
    }
    :chain(first, terms) => {
      var value = @number(first)
      for term in terms { value = apply(term.operator, value, @number(term.operand)) }
      value
    }
    :all_of(conditions) => i32(conditions.all(condition => @number(condition) != 0))
    :any_of(conditions) => i32(conditions.any(condition => @number(condition) != 0))
  }
}

fn apply(operator: Operator, left: Int, right: Int) -> i32 {
  exact = match operator {
    :add => left + right
    :subtract => left - right
    :multiply => left * right
    :divide => if right == 0 { fail Stop.division_by_zero } else { left.floor_div(right) }
    :smaller => min(left, right)
    :larger => max(left, right)
    :compare(comparison) => Int(compare(comparison, left, right))
  }

  i32.of(exact) else fail Stop.overflow
}

fn compare(comparison: Comparison, left: Int, right: Int) -> Bool {
  claim result == comparison.holds(left, right)

  match comparison {
    :equal => left == right
    :different => left != right
    :below => left < right
    :at_most => left <= right
    :above => left > right
    :at_least => left >= right
  }
}

fn Player.pool(edit self, pool: Pool) -> List<Die> fails Stop {
  match pool {
    :rolled(count_number, sides_number) => {
      count = max(Int(@number(count_number)), 0)
      sides = Sides.of(@number(sides_number)) else fail Stop.impossible_die
      @check_size(count)
      dice = List.filled_by(count, _ => @roll(sides))
      @tell("roll {count}d{sides}: {faces(dice)}")
      dice
    }
    :variable(slot) => @pools[slot]
    :joined(parts) => {
      var dice = List<Die>()
      for part in parts {
        dice.append(@pool(part))
        @check_size(dice.size)
      }

      dice
    }
    :changed(base, changes) => {
      var dice = @pool(base)
      for change in changes { @change(edit dice, change) }
      dice
    }
  }
}

fn Player.roll(edit self, sides: Sides) -> Die {
  die = @stream.roll(sides)
  if @has_room() { @dice.push(die) }
  die
}

fn Player.check_size(self, size: Int) {
  if size > @setup.dice_limit { fail Stop.dice_limit }
}

fn Player.change(edit self, edit dice: List<Die>, change: Change) {
  match change {
    :keep(choice) => @filter(edit dice, choice, keeps_chosen: true)
    :drop(choice) => @filter(edit dice, choice, keeps_chosen: false)
    :reroll(choice) => {
      chosen = @choose(dice, choice)
      if chosen.has(true) { @reroll(edit dice, chosen) }
    }
    :reroll_repeatedly(test) => {
      wanted = @wanted_faces(test)
      while dice.any(die => wanted.has(die)) {
        @spend_pass()
        chosen = dice.map(die => wanted.has(die))
        @reroll(edit dice, chosen)
      }
    }
    :explode(test) => @explode(edit dice, @wanted_faces(test))
    :compound(test) => @compound(edit dice, @wanted_faces(test))
  }
}

// A FaceTest whose number has been worked out. That's done once, however many rounds follow.
type WantedFaces = top_face | compared(Comparison, Int)

fn WantedFaces.has(self, die: Die) -> Bool {
  claim if self is :top_face { result == shows_max(die.face, die.sides) }

  match self {
    :top_face => die.face >= die.sides
    :compared(comparison, value) => compare(comparison, die.face, value)
  }
}

fn Player.wanted_faces(edit self, test: FaceTest) -> WantedFaces {
  match test {
    :top_face => :top_face
    :compared(comparison, number) => :compared(comparison, @number(number))
  }
}

// Returns whether each die is chosen.
fn Player.choose(edit self, dice: [Die], choice: Choice) -> List<Bool> {
  match choice {
    :showing(test) => {
      wanted = @wanted_faces(test)
      dice.map(die => wanted.has(die))
    }
    :ranked(end, number) => {
      count = @number(number)
      var order = List.filled_by(dice.size, index => index), chosen = List.filled(dice.size, false)
      order.sort_by(index => if end is :highest { -dice[index].face } else { dice[index].face })
      for rank, index in order { chosen[index] = rank < count }
      chosen
    }
  }
}

fn Player.filter(edit self, edit dice: List<Die>, choice: Choice, keeps_chosen: Bool) {
  chosen = @choose(dice, choice)
  var kept = List<Die>(), dropped = List<Die>()
  for index, die in dice {
    if chosen[index] == keeps_chosen { kept.push(die) } else { dropped.push(die) }
  }

  @tell("keep {faces(kept)}, drop {faces(dropped)}")
  dice = kept
}

fn Player.reroll(edit self, edit dice: List<Die>, chosen: [Bool]) {
  var told = List<Text>()
  for index in 0..dice.size {
    if not chosen[index] { continue }
    die = @roll(dice[index].sides)
    told.push("{dice[index].face} becomes {die.face}")
    dice[index] = die
  }

  @tell("reroll: {told.join(", ")}")
}

// In each round, the dice that the last round added get their turn to explode.
fn Player.explode(edit self, edit dice: List<Die>, wanted: WantedFaces) {
  var exploding = dice.filter(die => wanted.has(die))
  while not exploding.is_empty() {
    @spend_pass()
    added = exploding.map(die => @roll(die.sides))
    told = List.filled_by(added.size, index => "{exploding[index].face} adds {added[index].face}")
    @tell("explode: {told.join(", ")}")
    dice.extend(added)
    @check_size(dice.size)
    exploding = added.filter(die => wanted.has(die))
  }
}

// It's a die's latest roll, and not its running total, that decides whether it goes on.
fn Player.compound(edit self, edit dice: List<Die>, wanted: WantedFaces) {
  var latest = copy dice
  while latest.any(die => wanted.has(die)) {
    @spend_pass()
    var told = List<Text>()
    for index, edit die in dice {
      if not wanted.has(latest[index]) { continue }
      latest[index] = @roll(die.sides)
      told.push("{die.face} + {latest[index].face} makes {die.face + latest[index].face}")
      die.face += latest[index].face
    }

    @tell("compound: {told.join(", ")}")
    if dice.any(die => die.face > i32.max_value()) { fail Stop.overflow }
  }
}

fn faces(dice: [Die]) -> Text {
  if dice.is_empty() { "none" } else { dice.map(die => "{die.face}").join(" ") }
}

fn Player.has_room(self) -> Bool { @story.size < @max_lines }

fn Player.tell(edit self, text: Str) {
  if @has_room() { @story.push("  ".repeat(@depth) + text) } else { @untold += 1 }
}

// A statement is told first and its dice under it. `end_line` goes back to add its value.
fn Player.begin_line(edit self, text: Str) -> Size? {
  line: Size? = if @has_room() { @story.size } else { none }
  @tell(text)
  @depth += 1
  line
}

fn Player.end_line(edit self, line: Size?, value: Str) {
  if line is some(told) { @story[told].add(" → {value}") }
  @depth -= 1
}
