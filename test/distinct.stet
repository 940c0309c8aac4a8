// Counts occurrences in large graphs, as large.stet counts embeddings. It's a program of its own
// because its limits on memory and time make all of its code slower.

import subgraph { Anchor, DistinctSearch, Symmetries }
import tasks

import ./graphs { Bare, directed, grid, report, ring, tangle, undirected, wheel }

data NotPaused {}

fn check(name: Str, pattern: Bare, target: Bare, expected: Int, max_steps: Int) {
  // That's what a search sets aside for each target node, and nothing for each occurrence.
  memory = 9 * target.nodes().size + 1000 * (pattern.nodes().size + pattern.edges().size) + 100_000
  start = Clock.monotonic()
  tasks.isolated(limits: tasks.Limits { memory }, () => {
    var search = DistinctSearch.new(pattern, target, :non_induced), found = 0
    while search.next((_, _) => true, (_, _) => true) is not none { found += 1 }
    report(name, start, found, search.steps_taken, expected, max_steps)
  })
}

// Anchors the pattern's node 0 on each of some target nodes, with its symmetries worked out once.
fn check_at(name: Str, pattern: Bare, target: Bare, nodes: [Int], expected: Int, max_steps: Int) {
  start = Clock.monotonic()
  var symmetries = Symmetries.anchored(pattern, 0), found = 0, steps = 0
  _ = symmetries.advance(Int.max_value())
  for target_node in nodes {
    anchor = Anchor { pattern_node: 0, target_node }
    var search = DistinctSearch.anchored_with_symmetries(symmetries, target, :non_induced, anchor)
    while search.next((_, _) => true, (_, _) => true) is not none { found += 1 }
    steps += search.steps_taken
  }

  report(name, start, found, steps, expected, max_steps)
}

fn check_pauses_within_a_second(name: Str, graph: Bare) {
  start = Clock.monotonic()
  progress = tasks.isolated(limits: tasks.Limits { cpu: :total(1s) }, () => {
    var search = DistinctSearch.new(graph, graph, :non_induced)
    search.advance(1000, (_, _) => true, (_, _) => true)
  })

  Console.print("{name}: set up and paused in {Clock.monotonic() - start}")
  if progress != :out_of_steps { fail NotPaused {} }
}

fn main() {
  check_pauses_within_a_second("a long ring in itself", undirected(100_000, ring(100_000)))

  million = 1_000_000
  (square, squares) = (undirected(4, ring(4)), grid(1000))
  check("squares in a grid", square, squares, 998_001, 8_995_009)
  row = List.filled_by(100, column => 500_001 + column)
  check_at("squares at 100 of its nodes", square, squares, row, 4 * 100, 3995)

  (triangle, spokes) = (undirected(3, ring(3)), wheel(million))
  check("triangles in a wheel", triangle, spokes, million, 6_000_014)
  check_at("triangles at its hub", triangle, spokes, [million], million, 4_000_001)

  bundle = directed(2, List.filled(million, (0, 1)))
  check("a million parallel edges in themselves", bundle, bundle, 1, 10)

  lone = undirected(1000, [])
  check("a thousand lone nodes in themselves", lone, lone, 1, 2_501_499)

  knot = tangle(200)
  check("a tangle in itself", knot, knot, 1, 3_138_730)
}
