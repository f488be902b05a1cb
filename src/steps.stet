// Compiles a procedure into masked steps, for a machine with a stack each of numbers, pools and
// masks.
//
// All lanes go through the same steps. A condition doesn't choose a path: it narrows the mask, and
// the other lanes wait until the paths rejoin. Steps are only skipped when no lane needs them.
import ./procedure { Change, Choice, Clause, Comparison, End, FaceTest, Number, Operator, Pool }
import ./procedure { Procedure, Slot, Statement }

pub data Program { steps: List<Step>, number_slots: Size, pool_slots: Size }

pub type Step =
  // Numbers
  | push(i32)
  | load_number(Slot)
  | store_number(Slot)
  | apply(Operator)
  | finish
  // Pools
  | roll  // pops the sides, and then the count
  | load_pool(Slot)
  | store_pool(Slot)
  | join
  | total
  | size
  | matches
  | choose_ranked(End)  // pops how many
  | choose_showing(Faces)
  | keep_chosen
  | drop_chosen
  | reroll_chosen
  | reroll_repeatedly(Faces)
  | explode(Faces)
  | compound(Faces)
  // Masks
  | fork                   // saves the mask
  | narrow(skip_to: Size)  // pops a condition, and the lanes where it's false wait
  | switch(skip_to: Size)  // runs the saved lanes that have been waiting, and the rest wait
  | rejoin                 // restores the saved mask
  | spend_pass
  | jump(Size)

// A step with `compared` pops the number to compare with.
pub type Faces = top_face | compared(Comparison)

pub fn compile(procedure: Procedure) -> Program {
  var program = Program {
    steps: [],
    number_slots: procedure.number_slots,
    pool_slots: procedure.pool_slots,
  }

  program.block(procedure.body)
  program
}

fn Program.block(edit self, body: [Statement]) {
  for statement in body {
    match statement {
      :set_number(slot, number, _) => {
        @number(number)
        @steps.push(:store_number(slot))
      }
      :set_pool(slot, pool, _) => {
        @pool(pool)
        @steps.push(:store_pool(slot))
      }
      :choose(branches, otherwise) => @branches(branches, otherwise)
      :repeat_while(clause) => {
        @steps.push(:fork)
        top = @steps.size
        @number(clause.head)
        @close_loop(top, clause.body)
      }
      :repeat_times(clause) => @repeat_times(clause)
      :finish(number, _) => {
        @number(number)
        @steps.push(:finish)
      }
    }
  }
}

// Adds a step whose target isn't known yet, as a jump that's replaced later. Returns its position.
fn Program.leave_room(edit self) -> Size {
  @steps.push(:jump(0))
  @steps.size - 1
}

// Adds a variable that the procedure can't name.
fn Program.add_scratch(edit self) -> Slot {
  @number_slots += 1
  @number_slots - 1
}

// Each `else if` is nested in the `else` before it, so they all rejoin at the end.
fn Program.branches(edit self, branches: [Clause], otherwise: [Statement]) {
  var switches = List<Size>()
  for branch in branches {
    @steps.push(:fork)
    @number(branch.head)
    narrow = @leave_room()
    @block(branch.body)
    @steps[narrow] = :narrow(@steps.size)
    switches.push(@leave_room())
  }

  @block(otherwise)
  for switch in reverse switches {
    @steps[switch] = :switch(@steps.size)
    @steps.push(:rejoin)
  }
}

// Follows a loop's condition, which begins at `top`. The mask shrinks until every lane has left.
fn Program.close_loop(edit self, top: Size, body: [Statement]) {
  narrow = @leave_room()
  @steps.push(:spend_pass)
  @block(body)
  @steps.push(:jump(top))
  @steps[narrow] = :narrow(@steps.size)
  @steps.push(:rejoin)
}

// This counts up, since counting down from a very negative number would overflow.
fn Program.repeat_times(edit self, clause: Clause) {
  times = @add_scratch()
  pass = @add_scratch()
  @number(clause.head)
  @steps.extend([:store_number(times), :push(0), :store_number(pass), :fork])

  top = @steps.size
  @steps.extend([:load_number(pass), :push(1), :apply(:add), :store_number(pass)])
  @steps.extend([:load_number(pass), :load_number(times), :apply(:compare(:at_most))])
  @close_loop(top, clause.body)
}

fn Program.number(edit self, number: Number) {
  match number {
    :literal(value) => @steps.push(:push(value))
    :variable(slot) => @steps.push(:load_number(slot))
    :total(pool) => @measure(pool, :total)
    :size(pool) => @measure(pool, :size)
    :matches(pool) => @measure(pool, :matches)
    :chain(first, terms) => {
      @number(first)
      for term in terms {
        @number(term.operand)
        @steps.push(:apply(term.operator))
      }
    }
    :all_of(conditions) => @short_circuit(conditions, goes_on_if: true)
    :any_of(conditions) => @short_circuit(conditions, goes_on_if: false)
  }
}

fn Program.measure(edit self, pool: Pool, step: Step) {
  @pool(pool)
  @steps.push(step)
}

// A lane waits once its answer is settled, so that it doesn't roll the later conditions' dice. Only
// the lanes that get past every condition have their answer changed.
fn Program.short_circuit(edit self, conditions: [Number], goes_on_if: Bool) {
  answer = @add_scratch()
  @steps.extend([:push(i32(not goes_on_if)), :store_number(answer), :fork])

  var narrows = List<Size>()
  for condition in conditions {
    @number(condition)
    if not goes_on_if { @steps.extend([:push(0), :apply(:compare(:equal))]) }
    narrows.push(@leave_room())
  }

  @steps.extend([:push(i32(goes_on_if)), :store_number(answer)])
  for narrow in narrows { @steps[narrow] = :narrow(@steps.size) }
  @steps.extend([:rejoin, :load_number(answer)])
}

fn Program.pool(edit self, pool: Pool) {
  match pool {
    :rolled(count, sides) => {
      @number(count)
      @number(sides)
      @steps.push(:roll)
    }
    :variable(slot) => @steps.push(:load_pool(slot))
    :joined(parts) => for index, part in parts {
      @pool(part)
      if index > 0 { @steps.push(:join) }
    }
    :changed(base, changes) => {
      @pool(base)
      for change in changes { @change(change) }
    }
  }
}

fn Program.change(edit self, change: Change) {
  steps: List<Step> = match change {
    :keep(choice) => [@choice(choice), :keep_chosen]
    :drop(choice) => [@choice(choice), :drop_chosen]
    :reroll(choice) => [@choice(choice), :reroll_chosen]
    :reroll_repeatedly(test) => [:reroll_repeatedly(@faces(test))]
    :explode(test) => [:explode(@faces(test))]
    :compound(test) => [:compound(@faces(test))]
  }

  @steps.append(steps)
}

// Adds the steps for the choice's number, and returns the step that uses it.
fn Program.choice(edit self, choice: Choice) -> Step {
  match choice {
    :showing(test) => :choose_showing(@faces(test))
    :ranked(end, count) => {
      @number(count)
      :choose_ranked(end)
    }
  }
}

fn Program.faces(edit self, test: FaceTest) -> Faces {
  :compared(comparison, number) = test else return :top_face
  @number(number)
  :compared(comparison)
}
