// Groups outcomes into few enough rows to read.
import ./spread { Outcome, is_rising, rolls, rolls_below }

// The lowest and highest values are ones that came up.
pub data Band { low: i32, high: i32, count: Int }

// How many rolls are no higher than the first few bands go.
pub spec fn rolls_up_to(bands: [Band], end: Int, outcomes: [Outcome]) -> Int {
  require 0 <= end <= bands.size

  if end == 0 { 0 } else { rolls_below(outcomes, bands[end - 1].high + 1) }
}

pub spec fn Band.rolls_in(self, outcomes: [Outcome]) -> Int {
  rolls_below(outcomes, @high + 1) - rolls_below(outcomes, @low)
}

// Whether a band counts just the rolls in its range, and takes up where the one before it left off.
pub spec fn is_in_place(bands: [Band], at: Int, outcomes: [Outcome]) -> Bool {
  require 0 <= at < bands.size

  bands[at].count >= 1
    and bands[at].count == bands[at].rolls_in(outcomes)
    and rolls_below(outcomes, bands[at].low) == rolls_up_to(bands, at, outcomes)
}

// Each tail may need a row, and so does what's between them.
pub type RowLimit = Int where it >= 3

// A tail holds at most one roll in this many.
const rare = 1000

// Each outcome has its own band if there's room. Otherwise the rare ones at each end share a band,
// since a chain reaction has a long tail, and then the rest are grouped evenly if they need to be.
pub fn group(outcomes: [Outcome], row_limit: RowLimit) -> List<Band> {
  proved require is_rising(outcomes)
  claim result.sum(band => band.count) == outcomes.sum(outcome => outcome.count)
  claim every at in 0..result.size { is_in_place(result, at, outcomes) }

  layout = choose_layout(outcomes, row_limit)
  var bands = List<Band>()
  for done, outcome in outcomes {
    invariant bands.sum(band => band.count) == rolls(outcomes[..done])
    invariant rolls_up_to(bands, bands.size, outcomes) == rolls(outcomes[..done])

    proof spread.rolls_before(outcomes, done)
    if bands.last() is some(last) and layout.row_for(last.low) == layout.row_for(outcome.value) {
      bands[bands.size - 1] = Band {
        ..last,
        high: outcome.value,
        count: last.count + outcome.count,
      }
    } else {
      bands.push(Band { low: outcome.value, high: outcome.value, count: outcome.count })
    }
  }

  bands
}

// The values from `low` to `high` are between the tails.
type Layout { low: i32, high: i32, width: Int }

fn Layout.row_for(self, value: Int) -> Int {
  if value < @low { -1 } else if value > @high { Int.max_value() } else { (value - @low) / @width }
}

fn choose_layout(outcomes: [Outcome], row_limit: RowLimit) -> Layout {
  if outcomes.size <= row_limit {
    return Layout { low: i32.min_value(), high: i32.max_value(), width: 1 }
  }

  most = outcomes.sum(outcome => outcome.count) / rare
  middle = outcomes[tail_size(outcomes, most)..outcomes.size - tail_size(outcomes.reversed(), most)]
  (low, high) = (middle[0].value, middle[middle.size - 1].value)
  rows = row_limit - 2
  width = if middle.size <= rows { 1 } else { round_width((Int(high) - low + 1).ceil_div(rows)) }
  Layout { low, high, width }
}

// Returns how many of the first outcomes have no more than `most` rolls between them.
fn tail_size(outcomes: [Outcome], most: Int) -> Size {
  var total = 0
  for index, outcome in outcomes {
    total += outcome.count
    if total > most { return index }
  }

  outcomes.size
}

// Rounds up to 1, 2, 5, 10, 20, 50 and so on.
fn round_width(width: Int) -> Int {
  scale = 10.pow(width.ilog10())
  for step in [1, 2, 5] {
    if width <= step * scale { return step * scale }
  }

  10 * scale
}
