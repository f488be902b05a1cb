// Lets a test see each die that the lanes roll, since most are never stored. In a real run nobody
// is watching, and the calls compile to nothing.
import ./generators { Generator }
import ./vectors { Picks, Vector }

// `after` has the lanes' streams just after the die, which tells whose die it is, and which.
pub port Witness {
  rolled(after: Generator, picks: Picks, faces: Vector, sides: Vector)

  // The die has no face or sides here, since its bits are only compared with a boundary.
  compared(after: Generator, picks: Picks, bits: Vector, boundary: u32)
}

pub data Nobody {}

pub Nobody is Witness {
  inline fn rolled(self, _after: Generator, _picks: Picks, _faces: Vector, _sides: Vector) {}

  inline fn compared(self, _after: Generator, _picks: Picks, _bits: Vector, _boundary: u32) {}
}

default Witness = Nobody {}
