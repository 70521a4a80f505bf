// The ranges that a hunt passes through on the volts ladder.
fn hunt(start: Range, volts: F64) -> List<Int> {
  var ranger = Ranger { ladder: :volts, range: start, is_auto: true }, path = List<Int>()
  loop {
    next = ranger.next_range(level_of(volts), has_risen: false)
    if next == ranger.range { return path }
    ranger.range = next
    path.push(next)
  }
}

test hunt {
  3, 0.0      => [2, 1, 0, -1]
  -1, 250.0   => [0, 1, 2, 3]
  2, 5000.0   => [3]
  0, 1.2      => []
  0, 1.200001 => [1]
  1, 1.0      => []
  1, 0.999999 => [0]
}

test "a fixed range is the lowest that holds the level" {
  expect Ranger.fixed(:volts, level_of(0.1)).range == -1
  expect Ranger.fixed(:volts, level_of(1.01)).range == 1
  expect Ranger.fixed(:ohms, 0).range == 2
}
