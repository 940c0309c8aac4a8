// Large graphs for the scripts, and a check of what a search finds in them.

import random
import subgraph { Graph }

pub type Bare = Graph<(), ()>

data WrongCount { name: Text, expected: Int, found: Int }
data TooManySteps { name: Text, max_steps: Int, steps: Int }

pub fn undirected(node_count: Size, ends: [(Int, Int)]) -> Bare {
  Graph.undirected(List.filled(node_count, ()), ends.map(((a, b)) => (a, b, ())))
}

pub fn directed(node_count: Size, ends: [(Int, Int)]) -> Bare {
  Graph.directed(List.filled(node_count, ()), ends.map(((a, b)) => (a, b, ())))
}

fn chain(size: Size) -> List<(Int, Int)> { List.filled_by(size - 1, node => (node, node + 1)) }

pub fn ring(size: Size) -> List<(Int, Int)> { chain(size) + [(size - 1, 0)] }

pub fn grid(width: Size) -> Bare {
  var ends = List<(Int, Int)>()
  for node in 0..width * width {
    if node % width > 0 { ends.push((node - 1, node)) }
    if node >= width { ends.push((node - width, node)) }
  }

  undirected(width * width, ends)
}

// A ring, and a hub that's joined to all of it.
pub fn wheel(size: Size) -> Bare {
  undirected(size + 1, ring(size) + List.filled_by(size, node => (node, size)))
}

// A ring with random chords, so that each node has three edges. Such a graph almost never has a
// symmetry, and its nodes all look alike from close by.
pub fn tangle(size: Size) -> Bare {
  var rng = random.new(1), nodes = List.filled_by(size, node => Int(node))
  rng.shuffle(edit nodes)
  undirected(size, ring(size) + List.filled_by(size / 2, at => (nodes[2 * at], nodes[2 * at + 1])))
}

// Prints what a search found and the time since `start`, and fails if it was wrong or took too many
// steps.
pub fn report(
  name: Str,
  start: MonotonicTime,
  found: Int,
  steps: Int,
  expected: Int,
  max_steps: Int,
) {
  Console.print("{name}: {found} in {steps} steps, {Clock.monotonic() - start}")
  if found != expected { fail WrongCount { name, expected, found } }
  if steps > max_steps { fail TooManySteps { name, max_steps, steps } }
}
