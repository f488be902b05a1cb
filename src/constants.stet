// Writes in the numbers that are the same in every trial, so that `armor = 14` or `-1` costs no
// more than a plain number does.
import ./procedure { Choice, Clause, FaceTest, Number, Pool, Procedure, Statement, Term }

pub fn fold(take procedure: Procedure) -> List<Statement> {
  var folder = Folder {
    times_set: List.filled(procedure.number_slots, 0),
    values: List<i32?>.filled(procedure.number_slots, none),
  }

  var body = take procedure.body
  folder.count_sets(body)
  folder.block(edit body)
  body
}

// A name is a constant if only one line sets it, to a constant. Nothing can read it before that.
type Folder { times_set: List<Int>, values: List<i32?> }

fn Folder.count_sets(edit self, body: [Statement]) {
  for statement in body {
    match statement {
      :set_number(slot, _, _) => @times_set[slot] += 1
      :choose(branches, otherwise) => {
        for branch in branches { @count_sets(branch.body) }
        @count_sets(otherwise)
      }
      :repeat_while(clause) | :repeat_times(clause) => @count_sets(clause.body)
      :set_pool(_, _, _) | :finish(_, _) | :restart => {}
    }
  }
}

fn Folder.block(edit self, edit body: [Statement]) {
  for edit statement in body {
    match edit statement {
      :set_number(slot, number, _) => {
        @number(edit number)
        if @times_set[slot] == 1 and number is :literal(value) { @values[slot] = value }
      }
      :set_pool(_, pool, _) => @pool(edit pool)
      :choose(branches, otherwise) => {
        for edit branch in branches { @clause(edit branch) }
        @block(edit otherwise)
      }
      :repeat_while(clause) | :repeat_times(clause) => @clause(edit clause)
      :finish(number, _) => @number(edit number)
      :restart => {}
    }
  }
}

fn Folder.clause(edit self, edit clause: Clause) {
  @number(edit clause.head)
  @block(edit clause.body)
}

fn Folder.number(self, edit number: Number) {
  match edit number {
    :literal(_) | :variable(_) => {}
    :total(pool) | :size(pool) | :matches(pool) => @pool(edit pool)
    :chain(first, terms) => {
      @number(edit first)
      for edit term in terms { @number(edit term.operand) }
    }
    :all_of(parts) | :any_of(parts) => for edit part in parts { @number(edit part) }
  }

  value: i32? = match number {
    :variable(slot) => @values[slot]
    :chain(:literal(first), terms) => sum(first, terms)
    else => none
  }

  if value is some(known) { number = :literal(known) }
}

// An overflow is left for the trials that reach it.
fn sum(first: i32, terms: [Term]) -> i32? {
  var total = first
  for term in terms {
    total = match (term.operator, term.operand) {
      (:add, :literal(value)) => try total.checked_add(value)
      (:subtract, :literal(value)) => try total.checked_sub(value)
      else => return none
    }
  }

  total
}

fn Folder.pool(self, edit pool: Pool) {
  match edit pool {
    :rolled(count, sides) => {
      @number(edit count)
      @number(edit sides)
    }
    :variable(_) => {}
    :joined(parts) => for edit part in parts { @pool(edit part) }
    :changed(base, changes) => {
      @pool(edit base)
      for edit change in changes {
        match edit change {
          :keep(choice) | :drop(choice) | :reroll(choice) => @choice(edit choice)
          :reroll_repeatedly(test) | :explode(test) | :compound(test) => @test(edit test)
        }
      }
    }
  }
}

fn Folder.choice(self, edit choice: Choice) {
  match edit choice {
    :ranked(_, count) => @number(edit count)
    :showing(test) => @test(edit test)
  }
}

fn Folder.test(self, edit test: FaceTest) {
  if edit test is :compared(_, number) { @number(edit number) }
}
