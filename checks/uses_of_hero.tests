// Generates procedures that set and read `hero` in blocks, for the tests of an unread `--for` name.
import sim

// `reads_first` is whether they read `hero` with no earlier line setting it, in that block or one
// around it.
pub data Lines { text: Text, reads_first: Bool = false }

fn any_lines(depth: Int) -> Lines {
  var lines = Lines { text: "" }, is_set = false
  for _ in 0..Sim.below(4) {
    line = any_line(depth)
    lines.text.add("{line.text}\n")
    if line.reads_first and not is_set { lines.reads_first = true }
    if line.text.starts_with("hero =") { is_set = true }
  }

  lines
}

fn any_line(depth: Int) -> Lines {
  reads = Sim.below(5) == 0
  number = if reads {
    sim.one_of(["hero", "hero + 1", "d6 count < hero", "hero d2"])
  } else {
    "d3"
  }

  if depth == 0 or Sim.below(2) == 0 {
    start: Text = sim.one_of(["hero =", "hero =", "hero =", "seen =", "result", "restart #"])
    return Lines { text: "{start} {number}", reads_first: reads and start != "restart #" }
  }

  (first, second) = (any_lines(depth - 1), any_lines(depth - 1))
  (a, b) = ("\{ {first.text} }", "\{ {second.text} }")
  text = sim.one_of([
    "if d4 > {number} {a} else {b}",
    "if d2 == 1 {a} else if d4 > {number} {b}",
    "while d4 > {number} {a}; if d2 == 1 {b}",
    "repeat d2 - 1 {a}; repeat min({number}, 2) {b}",
  ])

  Lines { text, reads_first: reads or first.reads_first or second.reads_first }
}

// It begins with lines that count for nothing, so that no drawn line is the default.
pub fn any_use_of_hero() -> Lines {
  start: Text = sim.one_of([
    "hero = 9; other = 1",
    "hero = 9; other = hero",
    "other = hero",
    `other = 1; if d2 == 1 { hero = 9 }`,
  ])
  lines = any_lines(2)
  Lines { ..lines, text: "{start}; seen = other\n{lines.text}result seen" }
}
