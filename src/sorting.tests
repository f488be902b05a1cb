import random

test "each lane is sorted, in a column of any length" (seed: u64) {
  var rng = random.new(seed)
  size = each(0, 1, 2, 3, 31, 32, 33, 1 + rng.below(300))
  before = List.filled_by(size, _ => vectors.of(lane => i32(rng.below(2 << lane))))
  var column = copy before
  sort_each_lane(edit column)
  for lane in 0..vectors.width {
    expect column.map(faces => faces[lane]) == before.map(faces => faces[lane]).sorted()
  }
}
