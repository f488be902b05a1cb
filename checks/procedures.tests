import sim

pub data Simulated {}

pub Simulated is Choices {
  fn below(self, count: Int) -> Int { Sim.below(count) }
}
