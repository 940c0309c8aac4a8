fn order_of(node_count: Size, ends: [(Int, Int)], anchored: Int? = none) -> List<Size> {
  matching_order(Shape.new(node_count, ends, false), anchored)
}

test "the busiest node goes first, and ties go to the lowest number" {
  expect order_of(4, [(0, 2), (1, 2), (2, 3)]) == [2, 0, 1, 3]
}

test "a ring is closed before a busier node is visited" {
  // The triangle is 0, 1, 2. Node 3 has more links than node 2, but only one to the nodes before.
  ends = [(0, 1), (0, 2), (1, 2), (0, 3), (3, 4), (3, 5), (1, 6), (0, 7)]
  expect order_of(8, ends)[..4] == [0, 1, 2, 3]
}

test "one component is finished before the next is begun" {
  expect order_of(7, [(1, 2), (2, 3), (4, 5), (5, 6)]) == [2, 1, 3, 5, 4, 6, 0]
}

test "a loop counts as a neighbor, and one that's joined both ways counts twice" {
  expect order_of(2, [(0, 1), (1, 1)]) == [1, 0]

  // Node 0 has two neighbors. Node 3 has only node 4 and itself, but each of them both ways.
  ends = [(0, 1), (0, 2), (3, 4), (4, 3), (3, 3)]
  expect matching_order(Shape.new(5, ends, true)) == [3, 4, 0, 1, 2]
}

test "an anchored node goes first, and the others follow from it by the same rule" {
  expect order_of(4, [(0, 2), (1, 2), (2, 3)], anchored: 3) == [3, 2, 0, 1]
  expect order_of(5, [(0, 1), (1, 2), (2, 3), (3, 4)], anchored: 3) == [3, 2, 1, 0, 4]

  ends = [(1, 2), (2, 3), (4, 5), (5, 6)]
  expect order_of(7, ends, anchored: 6) == [6, 5, 4, 2, 1, 3, 0]
  expect order_of(7, ends, anchored: 0) == [0, 2, 1, 3, 5, 4, 6]
}

test "a shared value's second user waits for another way to reach it, whichever way edges point" {
  // This is x * c + y * c, where c is node 2 and the sum is node 5.
  var ends: List<(Int, Int)> = [(0, 3), (2, 3), (1, 4), (2, 4), (3, 5), (4, 5)]
  if each(false, true) { ends = ends.map(((a, b)) => (b, a)) }
  pattern = Shape.new(6, ends, true)
  expect matching_order(pattern) == [3, 2, 5, 4, 0, 1]
  expect matching_order(pattern, 2) == [2, 3, 5, 4, 0, 1]
  expect order_of(6, ends) == [3, 2, 4, 5, 0, 1]
}

test "a node with a loop still favors its other user" {
  expect matching_order(Shape.new(4, [(0, 1), (1, 1), (1, 2), (2, 3)], true)) == [1, 2, 0, 3]
}

test "a pattern with several results favors no node" {
  ends = [(0, 3), (2, 3), (1, 4), (2, 4), (3, 5), (4, 5), (3, 6), (4, 7)]
  expect matching_order(Shape.new(8, ends, true)) == order_of(8, ends)
}

type Node = Int where 0 <= it < 6

test "a plan has each node once, and checks each edge" (
  edges: List<(Node, Node)>,
  is_directed: Bool,
  anchored: Node?,
) {
  pattern = Shape.new(6, edges.map(((a, b)) => (Int(a), Int(b))), is_directed)
  plan = Plan.new(pattern, anchored.map(node => Int(node)))
  expect plan.levels.size == 6
  for node in 0..6 { expect plan.levels[plan.depths[node]].node == node }

  var checked = Set<Size>()
  for level in plan.levels {
    for back in level.back_links { checked.extend(pattern.edges_of(back.link)) }
  }

  expect checked.size == edges.size
}
