// Compiles a procedure into masked steps, for a machine with registers for numbers, and a stack
// each of pools and masks.
//
// All lanes go through the same steps. A condition doesn't choose a path: it narrows the mask, and
// the other lanes wait until the paths rejoin. Steps are only skipped when no lane needs them.
import ./constants
import ./handfuls { Cut, Handful, Kept, PlainDice }
import ./matches
import ./trial { Setup }
import ./procedure { Change, Choice, Clause, Comparison, End, FaceTest, Number, Operator, Pool }
import ./procedure { Procedure, Slot, Statement, Term }

// The first registers are the procedure's variables. Then comes the result, and then scratch space.
pub data Program {
  setup: Setup,
  steps: List<Step>,
  result: Register,
  registers: Size,
  pool_slots: Size,
}

pub type Register = Size
pub type Operand = constant(i32) | register(Register)

// A step only changes a register in the active lanes.
pub type Step =
  // Numbers
  | set(into: Register, value: Operand)
  | apply(into: Register, operator: Operator, left: Operand, right: Operand)
  | roll_handful(into: Register, count: Operand, handful: Handful)
  | add_dice(into: Register, from: Register, dice: PlainDice, subtracts: Bool)
  | finish
  | restart  // the active lanes wait out this run, and begin the next at its first step
  // Pools
  | roll(count: Operand, sides: Operand)
  | load_pool(Slot)
  | store_pool(slot: Slot, appends: Bool)  // as in `p = p with …`, which `matches` makes use of
  | join
  | measure(into: Register, measure: Measure, variable: Slot?)  // of a variable, or pops a pool
  | choose_ranked(End, Operand)
  | choose_showing(Faces)
  | keep_chosen
  | drop_chosen
  | reroll_chosen
  | reroll_repeatedly(Faces)
  | explode(Faces)
  | compound(Faces)
  // Masks
  | fork  // saves the mask
  | narrow(Comparison, Operand, Operand)  // the lanes where this is false wait
  | narrow_by_die(Cut)  // rolls a die, and the lanes where it fails wait
  | switch  // the saved lanes that were waiting run, and the rest wait
  | rejoin  // restores the saved mask
  | forget  // drops the saved mask
  | spend_pass
  | skip_if_idle(to: Size)
  | jump(to: Size)
  // The main loop
  | resume                    // the new trials wait, and those that were paused run
  | admit                     // the new trials join them
  | loop_or_pause(top: Size)  // if few lanes are still active, they pause and the others run

pub type Measure = total | total_kept(End, Kept) | size | count(Faces) | matches
pub type Faces = top_face | compared(Comparison, Operand)

pub fn compile(procedure: Procedure, setup: Setup) -> Program {
  result = procedure.number_slots
  var compiler = Compiler { setup, result, registers: result + 1 }
  compiler.procedure(constants.fold(procedure), result + 1)
  Program {
    setup,
    steps: compiler.steps,
    result,
    registers: compiler.registers,
    pool_slots: procedure.pool_slots,
  }
}

// Its methods may use any register from their `free` on as scratch space.
type Compiler { setup: Setup, steps: List<Step> = [], result: Register, registers: Size }

// The *main loop* is the last outermost one that some trials may need more passes of than others.
// A batch doesn't wait for its slowest trials there. They pause, while the other lanes finish and
// begin new trials, which then join them.
fn Compiler.procedure(edit self, body: [Statement], free: Register) {
  main = body.find_last_where(is_uneven_loop) else return @block(body, free)

  // What follows a main loop runs in as few as a quarter of the lanes, so it had better be quick.
  if @loops_or_stores_dice(body[main + 1..], free) { return @block(body, free) }

  before = body[..main]
  match body[main] {
    :repeat_while(clause) => {
      shared = shared_ending(before, clause.body)
      @block(before[..main - shared], free)
      top = @open_main_loop(clause.body[..clause.body.size - shared], free)
      @block(before[main - shared..], free)
      @narrow(clause.head, true, free)
      @steps.push(:loop_or_pause(top))
    }
    :repeat_times(clause) => {
      @block(before, free)
      @assign(free, clause.head, free + 1)
      top = @open_main_loop(clause.body, free + 1)
      @count_down(free)
      @steps.push(:loop_or_pause(top))
    }
    else => panic("a loop was found here")
  }

  @block(body[main + 1..], free)
}

// Only compiling a pool shows whether it's a handful, so this looks at a draft's steps. A `roll`
// stores its dice, as a handful doesn't. A `jump` closes a loop, since each one from `leave_room`
// has been replaced by then.
fn Compiler.loops_or_stores_dice(self, body: [Statement], free: Register) -> Bool {
  var draft = Compiler { setup: @setup, result: @result, registers: @registers }
  draft.block(body, free)
  draft.steps.any(step => step is :roll(_, _) | :jump(_))
}

fn is_uneven_loop(statement: Statement) -> Bool {
  statement is :repeat_while(_)
    or (statement is :repeat_times(clause) and clause.head is not :literal(_))
}

// In `x = d6; while x == 6 { …; x = d6 }`, old trials and new ones can roll `x` together. This
// returns how many such lines two blocks end with.
fn shared_ending(first: [Statement], second: [Statement]) -> Size {
  most = min(first.size, second.size)
  for shared in 0..most {
    is_same = match (first[first.size - 1 - shared], second[second.size - 1 - shared]) {
      (:set_number(slot, a, _), :set_number(other, b, _)) => slot == other and a == b
      (:set_pool(slot, a, _), :set_pool(other, b, _)) => slot == other and a == b
      else => false
    }

    if not is_same { return shared }
  }

  most
}

// The body comes first, since trials pause just after the condition. Returns where it begins.
fn Compiler.open_main_loop(edit self, body: [Statement], free: Register) -> Size {
  @steps.push(:resume)
  top = @leave_room()
  @steps.push(:spend_pass)
  @block(body, free)
  @steps[top] = :skip_if_idle(@steps.size)
  @steps.push(:admit)
  top
}

fn Compiler.block(edit self, body: [Statement], free: Register) {
  for statement in body {
    match statement {
      :set_number(slot, number, _) => @assign(slot, number, free)
      :set_pool(slot, pool, _) => {
        @pool(pool, free)
        @steps.push(:store_pool(slot, matches.only_appends(slot, pool)))
      }
      :choose(branches, otherwise) => @branches(branches, otherwise, free)
      :repeat_while(clause) => {
        @steps.push(:fork)
        top = @steps.size
        @narrow(clause.head, true, free)
        @close_loop(top, clause.body, free)
      }
      :repeat_times(clause) => @repeat_times(clause, free)
      :finish(number, _) => {
        @assign(@result, number, free)
        @steps.push(:finish)
      }
      :restart => @steps.push(:restart)
    }
  }
}

fn Compiler.assign(edit self, into: Register, number: Number, free: Register) {
  value = @number_into(into, number, free)
  if value != :register(into) { @steps.push(:set(into, value)) }
}

// Adds a step whose target isn't known yet, as a jump that's replaced later. Returns its position.
fn Compiler.leave_room(edit self) -> Size {
  @steps.push(:jump(0))
  @steps.size - 1
}

// Each `else if` is nested in the `else` before it, so they all rejoin at the end.
fn Compiler.branches(edit self, branches: [Clause], otherwise: [Statement], free: Register) {
  var exits = List<Size>()
  for index, branch in branches {
    @steps.push(:fork)
    @narrow(branch.head, true, free)
    var skip = @leave_room()
    @block(branch.body, free)
    if index < branches.size - 1 or not otherwise.is_empty() {
      @steps[skip] = :skip_if_idle(@steps.size)
      @steps.push(:switch)
      skip = @leave_room()
    }

    exits.push(skip)
  }

  @block(otherwise, free)
  for exit in reverse exits {
    @steps[exit] = :skip_if_idle(@steps.size)
    @steps.push(:rejoin)
  }
}

// Follows a loop's condition, which begins at `top`. The mask shrinks until every lane has left.
fn Compiler.close_loop(edit self, top: Size, body: [Statement], free: Register) {
  exit = @leave_room()
  @steps.push(:spend_pass)
  @block(body, free)
  @steps.push(:jump(top))
  @steps[exit] = :skip_if_idle(@steps.size)
  @steps.push(:rejoin)
}

fn Compiler.repeat_times(edit self, clause: Clause, free: Register) {
  @assign(free, clause.head, free + 1)
  @steps.push(:fork)

  top = @steps.size
  @count_down(free)
  @close_loop(top, clause.body, free + 1)
}

fn Compiler.count_down(edit self, counter: Register) {
  left = Operand.register(counter)
  @steps.extend([
    :narrow(:above, left, :constant(0)),
    :apply(counter, :subtract, left, :constant(1)),
  ])
}

// Leaves active only the lanes where the condition is as wanted. A lane waits as soon as its answer
// is settled, so that it doesn't roll the later conditions' dice.
fn Compiler.narrow(edit self, condition: Number, is_wanted: Bool, free: Register) {
  match condition {
    :all_of(parts) if is_wanted => for part in parts { @narrow(part, true, free) }
    :any_of(parts) if not is_wanted => for part in parts { @narrow(part, false, free) }
    :all_of(_) | :any_of(_) => {
      @steps.push(:fork)
      @narrow(condition, not is_wanted, free)
      @steps.extend([:switch, :forget])
    }
    :chain(negated, [Term { operator: :compare(:equal), operand: :literal(0) }]) =>
      @narrow(negated, not is_wanted, free)
    :chain(left, [Term { operator: :compare(comparison), operand: right }]) =>
      @compare(if is_wanted { comparison } else { opposite(comparison) }, left, right, free)
    else => @compare(if is_wanted { :different } else { :equal }, condition, :literal(0), free)
  }
}

table opposite(comparison: Comparison) -> Comparison {
  :equal     => :different
  :different => :equal
  :below     => :at_least
  :at_most   => :above
  :above     => :at_most
  :at_least  => :below
}

fn Compiler.compare(
  edit self,
  comparison: Comparison,
  left: Number,
  right: Number,
  free: Register,
) {
  if handfuls.recognize_check(left, comparison, right, @setup) is some(cut) {
    return @steps.push(:narrow_by_die(cut))
  }

  first = @number(left, free)
  second = @number(right, free + 1)
  @steps.push(:narrow(comparison, first, second))
}

// Returns where the number's value will be. If it has to be worked out, that's in `free`.
fn Compiler.number(edit self, number: Number, free: Register) -> Operand {
  @number_into(free, number, free + 1)
}

// Only the last step changes `into`, so that may be a variable that the number uses.
fn Compiler.number_into(edit self, into: Register, number: Number, free: Register) -> Operand {
  @registers = max(@registers, into + 1)
  if handfuls.recognize(number, @setup) is some((count, handful)) {
    size = @number(count, free)
    @steps.push(:roll_handful(into, size, handful))
    return :register(into)
  }

  match number {
    :literal(value) => return :constant(value)
    :variable(slot) => return :register(slot)
    :chain(first, terms) => return @chain(into, first, terms, free)
    :total(pool) => @measure(into, pool, :total, free)
    :size(pool) => @measure(into, pool, :size, free)
    :matches(pool) => @measure(into, pool, :matches, free)
    :all_of(_) | :any_of(_) => {
      @steps.push(:fork)
      @narrow(number, true, free)
      @steps.extend([:set(into, :constant(1)), :switch, :set(into, :constant(0)), :rejoin])
    }
  }

  :register(into)
}

fn Compiler.chain(
  edit self,
  into: Register,
  first: Number,
  terms: [Term],
  free: Register,
) -> Operand {
  var left = @number(first, free)
  for index, term in terms {
    target = if index == terms.size - 1 { into } else { free }
    if term.operator is :add | :subtract
        and left is :register(from)
        and handfuls.recognize_plain(term.operand, @setup) is some(dice) {
      @steps.push(:add_dice(target, from, dice, term.operator is :subtract))
    } else {
      right = @number(term.operand, if left == :register(free) { free + 1 } else { free })
      @steps.push(:apply(target, term.operator, left, right))
    }

    left = :register(target)
  }

  left
}

// If the last change only keeps some dice, the measure can often do that as it goes.
fn Compiler.measure(edit self, into: Register, pool: Pool, measure: Measure, free: Register) {
  if pool is :changed(base, changes) and changes.last() is some(:keep(choice)) {
    earlier = changes[..changes.size - 1]
    if measure is :size and choice is :showing(test) {
      variable = @pool_to_read(base, earlier, free)
      faces = @faces(test, free)
      return @steps.push(:measure(into, :count(faces), variable))
    }

    if measure is :total
        and choice is :ranked(end, :literal(count))
        and Kept.of(count) is some(kept) {
      variable = @pool_to_read(base, earlier, free)
      return @steps.push(:measure(into, :total_kept(end, kept), variable))
    }
  }

  variable = @pool_to_read(pool, [], free)
  @steps.push(:measure(into, measure, variable))
}

// Returns a variable that can be read where it is. Any other pool is put on the stack.
fn Compiler.pool_to_read(edit self, base: Pool, changes: [Change], free: Register) -> Slot? {
  if base is :variable(slot) and changes.is_empty() { return slot }

  @pool(base, free)
  for change in changes { @change(change, free) }
  none
}

fn Compiler.pool(edit self, pool: Pool, free: Register) {
  match pool {
    :rolled(count_number, sides_number) => {
      count = @number(count_number, free)
      sides = @number(sides_number, free + 1)
      @steps.push(:roll(count, sides))
    }
    :variable(slot) => @steps.push(:load_pool(slot))
    :joined(parts) => for index, part in parts {
      @pool(part, free)
      if index > 0 { @steps.push(:join) }
    }
    :changed(base, changes) => {
      @pool(base, free)
      for change in changes { @change(change, free) }
    }
  }
}

fn Compiler.change(edit self, change: Change, free: Register) {
  steps: List<Step> = match change {
    :keep(choice) => [@choice(choice, free), :keep_chosen]
    :drop(choice) => [@choice(choice, free), :drop_chosen]
    :reroll(choice) => [@choice(choice, free), :reroll_chosen]
    :reroll_repeatedly(test) => [:reroll_repeatedly(@faces(test, free))]
    :explode(test) => [:explode(@faces(test, free))]
    :compound(test) => [:compound(@faces(test, free))]
  }

  @steps.append(steps)
}

// Adds the steps for the choice's number, and returns the step that uses it.
fn Compiler.choice(edit self, choice: Choice, free: Register) -> Step {
  match choice {
    :showing(test) => :choose_showing(@faces(test, free))
    :ranked(end, count) => :choose_ranked(end, @number(count, free))
  }
}

fn Compiler.faces(edit self, test: FaceTest, free: Register) -> Faces {
  :compared(comparison, number) = test else return :top_face
  :compared(comparison, @number(number, free))
}
