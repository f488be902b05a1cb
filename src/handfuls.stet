// Recognizes the commonest kind of pool, which can be scored as it's rolled, with no dice kept.
//
// A handful is some dice of one size, whose low faces may be rerolled, and whose high faces may
// then explode or compound. Its dice are all alike, so only the number that are due in each round
// matters. And faces rise with their random bits, so a test of a face can be made on the bits.
import ./dice { Sides }
import ./procedure { Change, FaceTest, Number, Comparison, Term, shows_max }
import ./trial { Setup }

pub data Handful { sides: Sides, reroll: Reroll?, chain: Chain?, score: Score, bonus: i32 = 0 }

pub data Reroll { below_bits: u32, repeats: Bool }
pub data Chain { from_bits: u32, compounds: Bool }

pub const max_kept = 5

pub type Kept = Int where 1 <= it <= max_kept
pub type Score = total | count(Cut) | best(Kept)

// The faces on one side of the bits where a face begins.
pub type Cut = below(bits: u32) | from(bits: u32)

pub spec fn Cut.passes(self, bits: u32) -> Bool {
  match self {
    :below(boundary) => bits < boundary
    :from(boundary) => bits >= boundary
  }
}

// Returns the number of dice and their Handful, if that's what a number is.
pub fn recognize(number: Number, setup: Setup) -> (read Number, Handful)? {
  match number {
    :total(:rolled(count, sides)) => (count, try describe(count, sides, [], false, setup))
    :total(:changed(:rolled(count, sides), changes))
      | :size(:changed(:rolled(count, sides), changes)) =>
        (count, try describe(count, sides, changes, number is :size(_), setup))
    :chain(first, terms) => {
      (count, handful) = try recognize(first, setup)
      (count, try handful.plus(terms, setup))
    }
    else => none
  }
}

// Takes in terms such as `+ 3`.
fn Handful.plus(self, terms: [Term], setup: Setup) -> Handful? {
  var handful = self
  for term in terms {
    :literal(value) = term.operand else return none
    handful.bonus = match term.operator {
      :add => try handful.bonus.checked_add(value)
      :subtract => try handful.bonus.checked_sub(value)
      else => return none
    }

    if handful.largest_score(setup) + handful.bonus > i32.max_value() { return none }
  }

  handful
}

// Dice such as `2d6 + 3`, whose total is positive, and which can't stop a trial.
pub data PlainDice { count: i32, sides: i32, bonus: i32 }

pub fn recognize_plain(number: Number, setup: Setup) -> PlainDice? {
  (:literal(count), handful) = try recognize(number, setup) else return none
  if not handful.is_plain() or count < 1 or count > setup.dice_limit { return none }
  if Int(count) + handful.bonus < 1 { return none }
  PlainDice { count, sides: i32(handful.sides), bonus: handful.bonus }
}

// Returns the bits that pass a condition such as `d20 + 5 >= 13`, which is about one plain die.
pub fn recognize_check(left: Number, comparison: Comparison, right: Number, setup: Setup) -> Cut? {
  (:literal(1), die) = try recognize(left, setup) else return none
  if not die.is_plain() { return none }
  cut_at(comparison, (try constant(right)) - die.bonus, die.sides)
}

fn Handful.is_plain(self) -> Bool { @reroll is none and @chain is none and @score is :total }

fn constant(number: Number) -> Int? {
  if number is :literal(value) { Int(value) } else { none }
}

fn describe(
  count: Number,
  sides_number: Number,
  changes: [Change],
  is_counted: Bool,
  setup: Setup,
) -> Handful? {
  sides = try Sides.of(try constant(sides_number))
  var handful = Handful { sides, reroll: none, chain: none, score: :total }, left = changes
  if left.first() is some(:reroll(:showing(test)) | :reroll_repeatedly(test)) {
    :below(below_bits) = try cut(test, sides) else return none
    handful.reroll = Reroll { below_bits, repeats: left[0] is :reroll_repeatedly(_) }
    left = left[1..]
  }

  if left.first() is some(:explode(test) | :compound(test)) {
    :from(from_bits) = try cut(test, sides) else return none
    handful.chain = Chain { from_bits, compounds: left[0] is :compound(_) }
    left = left[1..]
  }

  handful.score = match left {
    [:keep(:showing(test))] if is_counted and handful.chain?.compounds != true =>
      :count(try cut(test, sides))
    _ if is_counted => return none
    [] => :total
    [:keep(:ranked(:highest, kept))] => :best(try Kept.of(try constant(kept)))
    [:drop(:ranked(:lowest, dropped))] if handful.chain?.compounds != false =>
      :best(try Kept.of((try constant(count)) - (try constant(dropped))))
    else => return none
  }

  // Compounding dice can only be ranked round by round if those that go on are tied.
  if handful.score is :best(_) and handful.chain is some(chain) and chain.compounds {
    if chain.from_bits != first_bits(sides, sides) { return none }
  }

  if handful.largest_score(setup) > i32.max_value() { none } else { handful }
}

// No trial's score gets above this before its bonus, even on its way to being stopped. The cup
// doesn't test for overflow, so a pool is only a handful if this fits.
fn Handful.largest_score(self, setup: Setup) -> Int {
  most_rolls = match @chain {
    none => setup.dice_limit

    // Each die can add a roll in every round, and each round after the first is a pass.
    some(chain) if chain.compounds => setup.dice_limit * (setup.loop_limit + 1)

    // However many rounds it explodes for, a pool is within the dice limit when each begins, or
    // `Cup.chain_round` would have stopped it. And one round can at most double it.
    some(_) => 2 * setup.dice_limit
  }

  most_rolls * @sides
}

fn cut(test: FaceTest, sides: Sides) -> Cut? {
  claim if test is :top_face and result is some(found) {
    every bits: u32 {
      found.passes(bits) == shows_max(dice.face_for(bits, u32(sides)), sides)
    }
  }

  match test {
    :top_face => cut_at(:at_least, sides, sides)
    :compared(comparison, number) => cut_at(comparison, try constant(number), sides)
  }
}

// Returns none unless the comparison divides the faces into a low run and a high one.
fn cut_at(comparison: Comparison, face: Int, sides: Sides) -> Cut? {
  // Testing a die's bits gives the same answer as working out its face and comparing that.
  claim if result is some(cut) {
    every bits: u32 {
      cut.passes(bits) == comparison.holds(dice.face_for(bits, u32(sides)), face)
    }
  }

  (is_high, boundary) = match comparison {
    :at_least => (true, face)
    :above => (true, face + 1)
    :below => (false, face)
    :at_most => (false, face + 1)
    :equal | :different if face == sides => (comparison is :equal, face)
    :equal | :different if face == 1 => (comparison is :different, 2)
    :equal | :different => return none
  }

  if boundary < 2 or boundary > sides { return none }
  if is_high { :from(first_bits(boundary, sides)) } else { :below(first_bits(boundary, sides)) }
}

// Returns the lowest bits that give a face.
fn first_bits(face: Int, sides: Sides) -> u32 {
  require 1 <= face <= sides
  claim every bits: u32 {
    (bits >= result) == (dice.face_for(bits, u32(sides)) >= face)
  }

  u32(((face - 1) * (1 << 32)).ceil_div(sides))
}
