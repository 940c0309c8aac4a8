// Makes problems, and gives them to the package.

import random
import subgraph { Anchor, DistinctSearch, Graph, Mode, Search }

import ./model { Drawing, Problem, accepts }

pub type ColorSearch = Search<Int, Int, Int, Int>
pub type DistinctColorSearch = DistinctSearch<Int, Int, Int, Int>

pub fn graph_of(drawing: Drawing, is_directed: Bool) -> Graph<Int, Int> {
  if is_directed {
    Graph.directed(drawing.nodes, drawing.edges)
  } else {
    Graph.undirected(drawing.nodes, drawing.edges)
  }
}

pub fn mode_of(problem: Problem) -> Mode {
  if problem.is_induced { :induced } else { :non_induced }
}

pub fn anchor_of(problem: Problem) -> Anchor? {
  (pattern_node, target_node) = try problem.anchor
  Anchor { pattern_node, target_node }
}

pub fn start(problem: Problem) -> ColorSearch {
  pattern = graph_of(problem.pattern, problem.is_directed)
  target = graph_of(problem.target, problem.is_directed)
  anchor = anchor_of(problem) else return Search.new(pattern, target, mode_of(problem))
  Search.anchored(pattern, target, mode_of(problem), anchor)
}

pub fn start_distinct(problem: Problem) -> DistinctColorSearch {
  pattern = graph_of(problem.pattern, problem.is_directed)
  target = graph_of(problem.target, problem.is_directed)
  anchor = anchor_of(problem) else return DistinctSearch.new(pattern, target, mode_of(problem))
  DistinctSearch.anchored(pattern, target, mode_of(problem), anchor)
}

pub fn run_to_end(take search: ColorSearch) -> List<List<Int>> {
  var found = List<List<Int>>()
  while search.next(accepts, accepts) is some(embedding) { found.push(embedding) }
  found
}

pub fn run_distinct(take search: DistinctColorSearch) -> List<List<Int>> {
  var found = List<List<Int>>()
  while search.next(accepts, accepts) is some(embedding) { found.push(embedding) }
  found
}

pub fn steps_to_finish(problem: Problem) -> Int {
  var search = start(problem)
  while search.next(accepts, accepts) is not none {}
  search.steps_taken
}

// A drawing in which everything has the same color.
pub fn plain(node_count: Size, ends: [(Int, Int)]) -> Drawing {
  Drawing { nodes: List.filled(node_count, 1), edges: ends.map(((a, b)) => (a, b, 1)) }
}

pub fn path(node_count: Size) -> Drawing {
  plain(node_count, List.filled_by(node_count - 1, node => (node, node + 1)))
}

pub fn ring(node_count: Size) -> Drawing {
  plain(node_count, List.filled_by(node_count, node => (node, (node + 1) % node_count)))
}

pub fn clique(node_count: Size) -> Drawing {
  var ends = List<(Int, Int)>()
  for b in 0..node_count {
    for a in 0..b { ends.push((a, b)) }
  }

  plain(node_count, ends)
}

// Two rings of six that share the edge 4–9.
pub fn two_rings() -> Drawing {
  var target = ring(10)
  target.edges.push((4, 9, 1))
  target
}

// Node 0, with an edge to each of the others.
pub fn star(leaf_count: Size) -> Drawing {
  plain(leaf_count + 1, List.filled_by(leaf_count, leaf => (0, leaf + 1)))
}

pub fn side_by_side(first: Drawing, second: Drawing) -> Drawing {
  shift = first.nodes.size
  Drawing {
    nodes: first.nodes + second.nodes,
    edges: first.edges + second.edges.map(((a, b, colors)) => (a + shift, b + shift, colors)),
  }
}

pub fn copies(drawing: Drawing, count: Size) -> Drawing {
  var all = plain(0, [])
  for _ in 0..count { all = side_by_side(all, drawing) }
  all
}

// Gives node n the number places[n].
pub fn numbered_by(drawing: Drawing, places: [Int]) -> Drawing {
  var nodes = copy drawing.nodes
  for node, place in places { nodes[place] = drawing.nodes[node] }
  Drawing { nodes, edges: drawing.edges.map(((a, b, colors)) => (places[a], places[b], colors)) }
}

pub fn renumbered(edit rng: random.Rng, drawing: Drawing) -> Drawing {
  numbered_by(drawing, shuffled(edit rng, drawing.nodes.size))
}

pub fn reversed(drawing: Drawing) -> Drawing {
  Drawing { ..drawing, edges: drawing.edges.map(((a, b, colors)) => (b, a, colors)) }
}

// A small problem, with loops and parallel edges. Unrelated graphs seldom match, so the pattern is
// cut out of the target and then changed a little.
pub fn random_problem(edit rng: random.Rng) -> Problem {
  var target = Drawing { nodes: List.filled_by(rng.between(1, 6), _ => color(edit rng)), edges: [] }
  size = target.nodes.size
  for _ in 0..rng.below(3 * size) {
    target.edges.push((rng.below(size), rng.below(size), color(edit rng)))
  }

  kept = rng.sample(List.filled_by(size, node => Int(node)), rng.between(1, min(size, 5)))
  cut_out(edit rng, target, kept, if rng.chance(0.5) { 0.0 } else { 0.4 })
}

// A problem whose pattern has 6 to 12 nodes. The target starts as a tree, and the pattern keeps its
// first nodes and most of their edges, so that the embeddings are few enough to list.
pub fn larger_problem(edit rng: random.Rng) -> Problem {
  kept_count = rng.between(6, 12)
  size = kept_count + rng.below(3)
  var target = Drawing { nodes: List.filled_by(size, _ => color(edit rng)), edges: [] }
  for node in 1..size { target.edges.push((rng.below(node), node, color(edit rng))) }
  for _ in 0..rng.below(size) {
    target.edges.push((rng.below(size), rng.below(size), color(edit rng)))
  }

  kept = List.filled_by(kept_count, node => Int(node))
  var problem = cut_out(edit rng, target, kept, if rng.chance(0.7) { 0.0 } else { 0.05 })

  // A near miss, which only the data of one node or one edge may give away.
  if rng.chance(0.3) { problem.target.nodes[rng.below(size)] ^= 3 }
  if rng.chance(0.3) { problem.target.edges[rng.below(target.edges.size)].2 ^= 3 }
  problem
}

// A problem whose pattern has up to 7 nodes, and usually some symmetries. Each edge is added along
// with all that one renumbering makes of it. The target is the pattern, shuffled, with a bit more.
pub fn symmetric_problem(edit rng: random.Rng) -> Problem {
  size = rng.between(2, 7)
  turn = shuffled(edit rng, size)
  var pattern = Drawing { nodes: List.filled(size, 3), edges: [] }
  for _ in 0..rng.between(size / 4, 3) {
    first = (rng.below(size), rng.below(size), widened(edit rng, 1))
    var edge = first
    loop {
      pattern.edges.push(edge)
      edge = (turn[edge.0], turn[edge.1], edge.2)
      if edge == first { break }
    }
  }

  // A flaw, which only some of the symmetries survive.
  if rng.chance(0.3) { pattern.nodes[rng.below(size)] = 1 }
  if rng.chance(0.2) { pattern.edges.push((rng.below(size), rng.below(size), 3)) }
  rng.shuffle(edit pattern.edges)

  places = shuffled(edit rng, min(size + rng.below(3), 7))
  var target = Drawing {
    nodes: places.map(_ => if rng.chance(0.85) { 1 } else { 2 }),
    edges: pattern.edges.map(((a, b, _)) => (places[a], places[b], 1)),
  }

  for _ in 0..rng.below(3 * size) {
    target.edges.push((rng.below(places.size), rng.below(places.size), color(edit rng)))
  }

  Problem { pattern, target, is_directed: rng.chance(0.5), is_induced: rng.chance(0.2) }
}

// Anchors a problem. Most anchors have no answers, so it usually takes one from an embedding.
pub fn with_anchor(edit rng: random.Rng, problem: Problem) -> Problem {
  node = rng.below(problem.pattern.nodes.size)
  var image = Int(rng.below(problem.target.nodes.size))
  all = run_to_end(start(problem))
  if rng.chance(0.8) and rng.choice(all) is some(images) { image = images[node] }
  Problem { ..problem, anchor: (node, image) }
}

pub fn shuffled(edit rng: random.Rng, size: Size) -> List<Int> {
  var numbers = List.filled_by(size, number => Int(number))
  rng.shuffle(edit numbers)
  numbers
}

fn cut_out(edit rng: random.Rng, target: Drawing, kept: [Int], drop_chance: F64) -> Problem {
  var pattern = Drawing {
    nodes: kept.map(node => widened(edit rng, target.nodes[node])),
    edges: [],
  }

  for (a, b, colors) in target.edges {
    if kept.find(a) is some(x) and kept.find(b) is some(y) and not rng.chance(drop_chance) {
      pattern.edges.push((x, y, widened(edit rng, colors)))
    }
  }

  if rng.chance(0.2) {
    pattern.edges.push((rng.below(kept.size), rng.below(kept.size), 3))
  }

  rng.shuffle(edit pattern.edges)
  Problem { pattern, target, is_directed: rng.chance(0.5), is_induced: rng.chance(0.5) }
}

fn color(edit rng: random.Rng) -> Int { rng.between(1, 2) }

fn widened(edit rng: random.Rng, colors: Int) -> Int {
  if rng.chance(0.7) { 3 } else { colors }
}
