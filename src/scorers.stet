// Scores a handful's dice as they're rolled, in one group of lanes.
import ./generators { Generator }
import ./handfuls { max_kept }
import ./vectors { Picks, Vector }
import ./witness { Witness }

// What a group has gathered from its dice so far. It starts as zeros, and a scorer uses its first
// few vectors.
pub type Gathered = [Vector; max_kept]

pub trait Scorer: Plain {
  // At most `earlier` dice have come before this one, or else that's `max_kept`.
  add(self, edit gathered: Gathered, picks: Picks, bits: Vector, earlier: Int)

  // `sizes` is how many dice each lane has added.
  score(self, gathered: Gathered, sizes: Vector) -> Vector

  // Tells the Witness of dice that have just been drawn, even if they'll be rerolled.
  show(self, stream: Generator, picks: Picks, bits: Vector)

  vectors_used(self) -> Int
}

pub data Total { sides: i32 }

pub Total is Scorer {
  inline fn add(self, edit gathered: Gathered, picks: Picks, bits: Vector, _earlier: Int) {
    vectors.add_to(edit gathered[0], picks, generators.faces_from_zero(bits, vectors.all(@sides)))
  }

  inline fn score(self, gathered: Gathered, sizes: Vector) -> Vector {
    vectors.add(gathered[0], sizes)
  }

  inline fn show(self, stream: Generator, picks: Picks, bits: Vector) {
    show_faces(stream, picks, bits, vectors.all(@sides))
  }

  inline fn vectors_used(self) -> Int { 1 }
}

// Counts the dice whose bits reach a boundary, or else the others.
pub data Count { boundary: u32, counts_high: Bool }

pub Count is Scorer {
  inline fn add(self, edit gathered: Gathered, picks: Picks, bits: Vector, _earlier: Int) {
    vectors.count_where(edit gathered[0], picks, lane => u32.wrap(bits[lane]) >= @boundary)
  }

  inline fn score(self, gathered: Gathered, sizes: Vector) -> Vector {
    vectors.of(lane => if @counts_high {
      gathered[0][lane]
    } else {
      sizes[lane] -% gathered[0][lane]
    })
  }

  inline fn show(self, stream: Generator, picks: Picks, bits: Vector) {
    Witness.compared(stream, picks, bits, @boundary)
  }

  inline fn vectors_used(self) -> Int { 1 }
}

// Gathers the bits of the highest dice, and only works out those faces.
pub data Best<kept> { sides: i32 }

pub Best<kept> is Scorer {
  inline fn add(self, edit gathered: Gathered, picks: Picks, bits: Vector, earlier: Int) {
    rank(edit gathered, min(kept, earlier + 1), vectors.masked(bits, picks))
  }

  inline fn score(self, gathered: Gathered, sizes: Vector) -> Vector {
    var total = vectors.smaller(sizes, vectors.all(i32(kept)))
    for place in 0..kept {
      total = vectors.add(total, generators.faces_from_zero(gathered[place], vectors.all(@sides)))
    }

    total
  }

  inline fn show(self, stream: Generator, picks: Picks, bits: Vector) {
    show_faces(stream, picks, bits, vectors.all(@sides))
  }

  inline fn vectors_used(self) -> Int { kept }
}

inline fn show_faces(stream: Generator, picks: Picks, bits: Vector, sides: Vector) {
  stream.show_from_zero(picks, generators.faces_from_zero(bits, sides), sides)
}

// Puts unsigned numbers among the first `places` vectors, which run from the highest down.
pub inline fn rank(edit highest: Gathered, places: Int, added: Vector) {
  var passed = added
  for place in 0..max_kept {
    if place < places {
      held = copy highest[place]
      highest[place] =
        vectors.of(lane => i32.wrap(max(u32.wrap(held[lane]), u32.wrap(passed[lane]))))
      passed = vectors.of(lane => i32.wrap(min(u32.wrap(held[lane]), u32.wrap(passed[lane]))))
    }
  }
}

pub inline fn copy_used(scorer: any Scorer, from: Gathered, edit to: Gathered) {
  for at in 0..max_kept {
    if at < scorer.vectors_used() { to[at] = from[at] }
  }
}

pub inline fn empty() -> Gathered { [[0; vectors.width]; max_kept] }
