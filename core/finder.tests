// Each node's floor, by node and not by depth. The nodes' data are their colors.
fn floors_of(
  colors: [Int],
  ends: [(Int, Int)],
  is_directed: Bool = false,
  anchored: Int? = none,
) -> List<Int?> {
  var finder = Finder.new(Frozen.of(Shape.new(colors.size, ends, is_directed)), anchored)
  while not finder.is_finished() {
    finder.step((a, b) => colors[a] == colors[b], (_, _) => true)
  }

  plan = finder.matcher.plan
  plan.depths.map(depth => finder.orbits.floor(depth).map(floor => Int(plan.levels[floor].node)))
}

fn ring(size: Size) -> List<(Int, Int)> { List.filled_by(size, node => (node, (node + 1) % size)) }

test "an empty pattern has no orbits to work out" {
  expect Finder.new(Frozen.of(Shape.new(0, [], false))).is_finished()
}

test "each leaf of a star has only the one before it as its floor" {
  expect floors_of([0, 0, 0, 0], [(0, 1), (0, 2), (0, 3)]) == [none, none, 1, 2]
}

test "a ring can be turned, and then flipped about its first node unless it's directed" {
  expect floors_of([0, 0, 0, 0, 0], ring(5)) == [none, 0, 0, 0, 1]
  expect floors_of([0, 0, 0, 0, 0], ring(5), is_directed: true) == [none, 0, 0, 0, 0]
}

test "only nodes with equal data are peers" {
  expect floors_of([0, 1, 0, 1], []) == [none, none, 0, 1]
  expect floors_of([0, 1, 2, 3], ring(4)) == [none, none, none, none]
}

test "nodes that only look alike from close by aren't peers" {
  // A triangle and a square, side by side.
  ends = ring(3) + [(3, 4), (4, 5), (5, 6), (6, 3)]
  expect floors_of(List.filled(7, 0), ends) == [none, 0, 1, none, 3, 3, 4]
}

test "an anchored ring can only be flipped, and an anchored leaf isn't swapped with the others" {
  expect floors_of([0, 0, 0, 0, 0], ring(5), anchored: 2) == [none, none, none, 1, none]
  expect floors_of([0, 0, 0, 0], [(0, 1), (0, 2), (0, 3)], anchored: 2) == [none, none, none, 1]
}
