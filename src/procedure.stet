// A procedure, as the parser leaves it. Numbers and pools have separate types, so whatever can be
// built here makes sense. Runs of operators are lists, so the tree is only as deep as its brackets.

pub data Procedure { body: List<Statement>, number_slots: Size, pool_slots: Size }

// Where a name's value is kept. Numbers and pools are numbered separately.
pub type Slot = Size

// Each `text` is the source, for explaining a roll.
pub type Statement =
  | set_number(slot: Slot, number: Number, text: Text)
  | set_pool(slot: Slot, pool: Pool, text: Text)
  | choose(branches: List<Clause>, otherwise: List<Statement>)
  | repeat_while(Clause)
  | repeat_times(Clause)
  | finish(number: Number, text: Text)
  | restart

// A block, with the condition or the count at its head.
pub data Clause { head: Number, text: Text, body: List<Statement> }

pub type Number =
  | literal(i32)
  | variable(Slot)
  | total(Pool)
  | size(Pool)
  | matches(Pool)              // the most dice that show the same face
  | chain(Number, List<Term>)  // worked out from left to right
  | all_of(List<Number>)       // stops at the first that's false
  | any_of(List<Number>)       // stops at the first that's true

pub data Term { operator: Operator, operand: Number }

pub type Operator = add | subtract | multiply | divide | smaller | larger | compare(Comparison)

pub table Comparison | symbol: Str {
  equal              | "=="
  different          | "!="
  below              | "<"
  at_most            | "<="
  above              | ">"
  at_least           | ">="
}

pub spec fn Comparison.holds(self, left: Int, right: Int) -> Bool {
  match self {
    :equal => left == right
    :different => left != right
    :below => left < right
    :at_most => left <= right
    :above => left > right
    :at_least => left >= right
  }
}

pub type Pool =
  | rolled(count: Number, sides: Number)
  | variable(Slot)
  | joined(List<Pool>)
  | changed(Pool, List<Change>)

pub type Change =
  | keep(Choice)
  | drop(Choice)
  | reroll(Choice)
  | reroll_repeatedly(FaceTest)
  | explode(FaceTest)   // each new roll is another die
  | compound(FaceTest)  // each new roll is added to the die that caused it

// Which of a pool's dice a change is about. Of equal dice, `ranked` chooses the earlier ones.
pub type Choice = ranked(End, Number) | showing(FaceTest)
pub type End = highest | lowest
pub type FaceTest = top_face | compared(Comparison, Number)

// Whether `max`, the test `top_face`, picks a die. One that has compounded can be above its sides.
pub spec fn shows_max(face: Int, sides: Int) -> Bool { face >= sides }

// Whether an expression mentions the number in a slot.
pub fn Number.reads(self, slot: Slot) -> Bool {
  match self {
    :literal(_) => false
    :variable(other) => other == slot
    :total(pool) | :size(pool) | :matches(pool) => pool.reads(slot)
    :chain(first, terms) => first.reads(slot) or terms.any(term => term.operand.reads(slot))
    :all_of(parts) | :any_of(parts) => parts.any(part => part.reads(slot))
  }
}

pub fn Pool.reads(self, slot: Slot) -> Bool {
  match self {
    :rolled(count, sides) => count.reads(slot) or sides.reads(slot)
    :variable(_) => false  // Its slot is a pool's.
    :joined(parts) => parts.any(part => part.reads(slot))
    :changed(base, changes) => base.reads(slot) or changes.any(change => change.reads(slot))
  }
}

fn Change.reads(self, slot: Slot) -> Bool {
  match self {
    :keep(choice) | :drop(choice) | :reroll(choice) => match choice {
      :ranked(_, count) => count.reads(slot)
      :showing(test) => test.reads(slot)
    }
    :reroll_repeatedly(test) | :explode(test) | :compound(test) => test.reads(slot)
  }
}

fn FaceTest.reads(self, slot: Slot) -> Bool { self is :compared(_, number) and number.reads(slot) }
