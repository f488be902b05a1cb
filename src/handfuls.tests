import ./parser

fn handful_in(source: Str, setup: Setup = Setup {}) -> Handful? {
  [:finish(number, _)] = parser.parse(source).body[..] else panic("it's one expression")
  (try recognize(number, setup)).1
}

test "a face begins at exactly its first bits" (sides: Sides, pick: u32) {
  face = Int(pick) % sides + 1
  bits = first_bits(face, sides)
  expect dice.face_for(bits, u32(sides)) == face
  expect face == 1 or dice.face_for(bits - 1, u32(sides)) == face - 1
}

test "the usual pools are handfuls" {
  expect handful_in("4d6 explode 6 keep highest 3")?.score == :best(3)
  expect handful_in("4d6 drop lowest")?.score == :best(3)
  expect handful_in("10d10 compound max keep highest 5")?.score == :best(5)
  expect handful_in("(d4)d4 reroll 1 explode 4 count >= 3") == Handful {
    sides: 4,
    reroll: Reroll { below_bits: 0x4000_0000, repeats: false },
    chain: Chain { from_bits: 0xc000_0000, compounds: false },
    score: :count(:from(0x8000_0000)),
  }
}

test "a pool isn't a handful if its dice have to be kept, or it could overflow" {
  source = each(
    "4d6 reroll 3",
    "4d6 explode 6 reroll 1",
    "4d6 explode 6 drop lowest",
    "4d6 compound >= 5 keep highest 2",
    "4d6 compound 6 count >= 5",
    "4d(d6)",
    "d100000 compound max",
  )

  expect handful_in(source) is none
}

test "an exploding handful has room for twice the dice limit" {
  setup = Setup { dice_limit: 20_000 }
  expect handful_in("d53687 explode max", setup) is not none
  expect handful_in("d53688 explode max", setup) is none
}
