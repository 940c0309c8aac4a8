// Counts embeddings in large graphs whose answers are known, and prints how long each took. Lost
// pruning wouldn't change a count, so each also has a limit, which is the steps that it takes
// today.

import subgraph { Anchor, Mode, Search }

import ./graphs { Bare, directed, grid, report, ring, tangle, undirected, wheel }

fn check(name: Str, pattern: Bare, target: Bare, mode: Mode, expected: Int, max_steps: Int) {
  start = Clock.monotonic()
  var search = Search.new(pattern, target, mode), found = 0
  while search.next((_, _) => true, (_, _) => true) is not none { found += 1 }
  report(name, start, found, search.steps_taken, expected, max_steps)
}

// Anchors the pattern's node 0.
fn check_at(
  name: Str,
  pattern: Bare,
  target: Bare,
  target_node: Int,
  expected: Int,
  max_steps: Int,
) {
  start = Clock.monotonic()
  var search = Search.anchored(pattern, target, :induced, Anchor { pattern_node: 0, target_node })
  var found = 0
  while search.next((_, _) => true, (_, _) => true) is not none { found += 1 }
  report(name, start, found, search.steps_taken, expected, max_steps)
}

fn main() {
  million = 1_000_000
  start = Clock.monotonic()
  squares = grid(1000)
  Console.print("built a grid of a million nodes in {Clock.monotonic() - start}")
  check("squares in a grid", undirected(4, ring(4)), squares, :induced, 8 * 999 * 999, 65_852_097)
  check_at("squares at one node of it", undirected(4, ring(4)), squares, 500_500, 8, 67)

  // A step that went through all of the hub's neighbors would make these quadratic.
  spokes = wheel(million)
  triangle = undirected(3, ring(3))
  check("triangles in a wheel", triangle, spokes, :non_induced, 6 * million, 22_000_003)
  check("induced triangles in a wheel", triangle, spokes, :induced, 6 * million, 22_000_003)
  check_at("triangles at its hub", triangle, spokes, million, 2 * million, 5_000_003)
  check_at("triangles at one node of its rim", triangle, spokes, 7, 4, 18)

  // The search is a million levels deep.
  ends = ring(million) + [(0, 2)]
  long = directed(million, ends)
  check("a long ring in itself", long, long, :induced, 1, 3_000_001)
  check_at("the same with an anchor", long, long, 0, 1, 2_000_002)

  bundle = directed(2, List.filled(million, (0, 1)))
  check("parallel edges", directed(2, List.filled(500, (0, 1))), bundle, :non_induced, 1, 5)
  check("a million parallel edges in themselves", bundle, bundle, :induced, 1, 5)

  knot = tangle(200)
  check("a tangle in itself", knot, knot, :non_induced, 1, 1_887_109)
}
