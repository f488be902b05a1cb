// Scores a handful's dice as they're rolled, in one group of lanes.
import ./generators
import ./handfuls { Cut, max_kept }
import ./vectors { Picks, Vector, zero }

// The random bits of each lane's highest dice so far, from the highest down. A place that no die
// has filled is 0.
pub type Highest = [Vector; max_kept]

// A scorer starts each round empty, and adds that round's dice to the lanes' scores at its end.
pub trait Scorer: Plain {
  // Picks up what an earlier round left.
  resume(edit self, highest: Highest)

  // At most `earlier` dice have come before this one, or else that's `max_kept`.
  add(edit self, picks: Picks, bits: Vector, earlier: Int)

  // `added` is how many dice each of the picked lanes has added.
  end_round(self, picks: Picks, added: Vector, edit scores: Vector, edit highest: Highest)
}

pub data Total { sides: i32, sum: Vector = zero }

pub Total is Scorer {
  inline fn resume(edit self, _highest: Highest) {}

  inline fn add(edit self, picks: Picks, bits: Vector, _earlier: Int) {
    vectors.add_to(edit @sum, picks, generators.faces_from_zero(bits, vectors.all(@sides)))
  }

  inline fn end_round(
    self,
    picks: Picks,
    added: Vector,
    edit scores: Vector,
    edit _highest: Highest,
  ) {
    vectors.add_to(edit scores, picks, vectors.add(@sum, added))
  }
}

pub type Count { from_bits: u32, counts_low: Bool, high: Vector = zero }

pub fn Count.new(cut: Cut) -> Count {
  match cut {
    :from(from_bits) => Count { from_bits, counts_low: false }
    :below(from_bits) => Count { from_bits, counts_low: true }
  }
}

pub Count is Scorer {
  inline fn resume(edit self, _highest: Highest) {}

  inline fn add(edit self, picks: Picks, bits: Vector, _earlier: Int) {
    vectors.count_up(edit @high, generators.reaching(picks, bits, @from_bits))
  }

  inline fn end_round(
    self,
    picks: Picks,
    added: Vector,
    edit scores: Vector,
    edit _highest: Highest,
  ) {
    if @counts_low {
      vectors.add_to(edit scores, picks, vectors.subtract(added, @high))
    } else {
      vectors.add_to(edit scores, picks, @high)
    }
  }
}

// This only ranks the dice. `best_total` scores them, once they're all in.
pub data Best<kept> { highest: [Vector; kept] = [zero; kept] }

pub Best<kept> is Scorer {
  inline fn resume(edit self, highest: Highest) {
    for place in 0..kept { @highest[place] = highest[place] }
  }

  inline fn add(edit self, picks: Picks, bits: Vector, earlier: Int) {
    var passed = vectors.masked(bits, picks)
    for place in 0..kept {
      if place <= earlier {
        held = copy @highest[place]
        @highest[place] =
          vectors.of(lane => i32.wrap(max(u32.wrap(held[lane]), u32.wrap(passed[lane]))))
        passed = vectors.of(lane => i32.wrap(min(u32.wrap(held[lane]), u32.wrap(passed[lane]))))
      }
    }
  }

  inline fn end_round(
    self,
    _picks: Picks,
    _added: Vector,
    edit _scores: Vector,
    edit highest: Highest,
  ) {
    for place in 0..kept { highest[place] = @highest[place] }
  }
}

// Returns the total of the `kept` highest dice, when the lanes have `sizes` dice.
pub inline fn best_total<kept>(highest: Highest, sides: i32, sizes: Vector) -> Vector {
  var total = vectors.smaller(sizes, vectors.all(i32(kept)))
  for place in 0..kept {
    total = vectors.add(total, generators.faces_from_zero(highest[place], vectors.all(sides)))
  }

  total
}
