// The names that a line can use, and the slots that hold their values.
import ./procedure { Number, Slot }

pub type Variable =
  | number(Slot)
  | pool(Slot)
  | stand_in(number: Slot, pool: Slot)  // It serves as either, in text that never runs.

pub fn Variable.number_slot(self) -> Slot? {
  if self is :number(slot) | :stand_in(slot, _) { slot } else { none }
}

pub fn Variable.pool_slot(self) -> Slot? {
  if self is :pool(slot) | :stand_in(_, slot) { slot } else { none }
}

// Where a number is needed, a pool is its total.
pub fn Variable.as_number(self) -> Number {
  match self {
    :number(slot) | :stand_in(slot, _) => :variable(slot)
    :pool(slot) => :total(:variable(slot))
  }
}

pub type Scope {
  variables: Map<Text, Variable> = Map(),  // oldest first
  pub readonly number_slots: Size = 0,
  pub readonly pool_slots: Size = 0,
}

pub fn Scope.new() -> Scope { Scope {} }

pub fn Scope.get(self, name: Str) -> Variable? { @variables.get(name) }

pub fn Scope.add_number(edit self, name: Str) -> Slot {
  @variables[name] = :number(@number_slots)
  @number_slots += 1
  @number_slots - 1
}

pub fn Scope.add_pool(edit self, name: Str) -> Slot {
  @variables[name] = :pool(@pool_slots)
  @pool_slots += 1
  @pool_slots - 1
}

pub fn Scope.size(self) -> Size { @variables.size }

// Forgets all but the oldest names. Their slots aren't used again.
pub fn Scope.truncate(edit self, size: Size) {
  while @variables.size > size {
    @variables.swap_remove(@variables.key_at(@variables.size - 1))
  }
}

// Returns a scope of just these names, with a stand-in for each that has no value.
pub fn Scope.with_stand_ins(self, names: [Text]) -> Scope {
  var other = Scope { number_slots: @number_slots, pool_slots: @pool_slots }
  for name in names {
    if @get(name) is some(variable) {
      other.variables[name] = variable
    } else {
      other.variables[name] = :stand_in(other.number_slots, other.pool_slots)
      other.number_slots += 1
      other.pool_slots += 1
    }
  }

  other
}
