// The names that a line can use, and the slots that hold their values.
import ./procedure { Number, Slot }

pub type Variable =
  | number(Slot)
  | pool(Slot)
  | stand_in(number: Slot, pool: Slot)  // It serves as either, in text that never runs.

pub fn Variable.number_slot(self) -> Slot? {
  if self is :number(slot) | :stand_in(slot, _) { slot } else { none }
}

pub fn Variable.pool_slot(self) -> Slot? {
  if self is :pool(slot) | :stand_in(_, slot) { slot } else { none }
}

// Where a number is needed, a pool is its total.
pub fn Variable.as_number(self) -> Number {
  match self {
    :number(slot) | :stand_in(slot, _) => :variable(slot)
    :pool(slot) => :total(:variable(slot))
  }
}

pub type Scope {
  variables: Map<Text, Variable> = Map(),  // oldest first
  pub readonly number_slots: Size = 0,
  pub readonly pool_slots: Size = 0,
  pub has_stand_ins: Bool = false,  // for the names that have no value
}

pub fn Scope.new() -> Scope { Scope {} }

// A stand-in borrows the next free slots, and doesn't use them up.
pub fn Scope.get(self, name: Str) -> Variable? {
  if @variables.get(name) is some(variable) { return variable }
  if @has_stand_ins { :stand_in(@number_slots, @pool_slots) } else { none }
}

pub fn Scope.add_number(edit self, name: Str) -> Slot {
  @variables[name] = :number(@number_slots)
  @number_slots += 1
  @number_slots - 1
}

pub fn Scope.add_pool(edit self, name: Str) -> Slot {
  @variables[name] = :pool(@pool_slots)
  @pool_slots += 1
  @pool_slots - 1
}

pub fn Scope.size(self) -> Size { @variables.size }

// Forgets all but the oldest names. Their slots aren't used again.
pub fn Scope.truncate(edit self, size: Size) {
  while @variables.size > size {
    @variables.swap_remove(@variables.key_at(@variables.size - 1))
  }
}
