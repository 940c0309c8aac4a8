// Counts embeddings in large graphs whose answers are known, and prints how long each took. Lost
// pruning wouldn't change a count, so each also has a limit, which is the steps that it takes
// today.

import random
import subgraph { Graph, Mode, Search }

type Bare = Graph<(), ()>

data WrongCount { name: Text, expected: Int, found: Int }
data TooManySteps { name: Text, max_steps: Int, steps: Int }

fn undirected(node_count: Size, ends: [(Int, Int)]) -> Bare {
  Graph.undirected(List.filled(node_count, ()), ends.map(((a, b)) => (a, b, ())))
}

fn directed(node_count: Size, ends: [(Int, Int)]) -> Bare {
  Graph.directed(List.filled(node_count, ()), ends.map(((a, b)) => (a, b, ())))
}

fn chain(size: Size) -> List<(Int, Int)> { List.filled_by(size - 1, node => (node, node + 1)) }

fn ring(size: Size) -> List<(Int, Int)> { chain(size) + [(size - 1, 0)] }

fn grid(width: Size) -> Bare {
  var ends = List<(Int, Int)>()
  for node in 0..width * width {
    if node % width > 0 { ends.push((node - 1, node)) }
    if node >= width { ends.push((node - width, node)) }
  }

  undirected(width * width, ends)
}

// A ring, and a hub that's joined to all of it.
fn wheel(size: Size) -> Bare {
  undirected(size + 1, ring(size) + List.filled_by(size, node => (node, size)))
}

// A ring with random chords, so that each node has three edges. Such a graph almost never has a
// symmetry, and its nodes all look alike from close by.
fn tangle(size: Size) -> Bare {
  var rng = random.new(1), nodes = List.filled_by(size, node => Int(node))
  rng.shuffle(edit nodes)
  undirected(size, ring(size) + List.filled_by(size / 2, at => (nodes[2 * at], nodes[2 * at + 1])))
}

fn check(name: Str, pattern: Bare, target: Bare, mode: Mode, expected: Int, max_steps: Int) {
  start = Clock.monotonic()
  var search = Search.new(pattern, target, mode), found = 0
  while search.next((_, _) => true, (_, _) => true) is not none { found += 1 }
  Console.print("{name}: {found} in {search.steps_taken} steps, {Clock.monotonic() - start}")
  if found != expected { fail WrongCount { name, expected, found } }
  steps = search.steps_taken
  if steps > max_steps { fail TooManySteps { name, max_steps, steps } }
}

fn main() {
  million = 1_000_000
  start = Clock.monotonic()
  squares = grid(1000)
  Console.print("built a grid of a million nodes in {Clock.monotonic() - start}")
  check("squares in a grid", undirected(4, ring(4)), squares, :induced, 8 * 999 * 999, 65_852_097)

  // A step that went through all of the hub's neighbors would make these quadratic.
  spokes = wheel(million)
  triangle = undirected(3, ring(3))
  check("triangles in a wheel", triangle, spokes, :non_induced, 6 * million, 22_000_003)
  check("induced triangles in a wheel", triangle, spokes, :induced, 6 * million, 22_000_003)

  // The search is a million levels deep.
  ends = ring(million) + [(0, 2)]
  long = directed(million, ends)
  check("a long ring in itself", long, long, :induced, 1, 3_000_001)

  bundle = directed(2, List.filled(million, (0, 1)))
  check("parallel edges", directed(2, List.filled(500, (0, 1))), bundle, :non_induced, 1, 5)
  check("a million parallel edges in themselves", bundle, bundle, :induced, 1, 5)

  knot = tangle(200)
  check("a tangle in itself", knot, knot, :non_induced, 1, 1_887_109)
}
