// Makes problems, by hand or at random.

import random

import ../model { Drawing, Problem }
import ./drawings { shuffled }
import ./runs { plain_answers }

pub fn undirected(pattern: Drawing, target: Drawing, is_induced: Bool = false) -> Problem {
  Problem { pattern, target, is_directed: false, is_induced }
}

pub fn directed(pattern: Drawing, target: Drawing, is_induced: Bool = false) -> Problem {
  Problem { pattern, target, is_directed: true, is_induced }
}

// A small problem, with loops and parallel edges. Unrelated graphs seldom match, so the pattern is
// cut out of the target and then changed a little.
pub fn random_problem(edit rng: random.Rng) -> Problem {
  var target = Drawing { nodes: List.filled_by(rng.between(1, 6), _ => color(edit rng)), edges: [] }
  size = target.nodes.size
  for _ in 0..rng.below(3 * size) {
    target.edges.push((rng.below(size), rng.below(size), color(edit rng)))
  }

  kept = rng.sample(List.filled_by(size, node => Int(node)), rng.between(1, min(size, 5)))
  cut_out(edit rng, target, kept, if rng.chance(0.5) { 0.0 } else { 0.4 })
}

// A problem whose pattern has 6 to 12 nodes. The target starts as a tree, and the pattern keeps its
// first nodes and most of their edges, so that the embeddings are few enough to list.
pub fn larger_problem(edit rng: random.Rng) -> Problem {
  kept_count = rng.between(6, 12)
  size = kept_count + rng.below(3)
  var target = Drawing { nodes: List.filled_by(size, _ => color(edit rng)), edges: [] }
  for node in 1..size { target.edges.push((rng.below(node), node, color(edit rng))) }
  for _ in 0..rng.below(size) {
    target.edges.push((rng.below(size), rng.below(size), color(edit rng)))
  }

  kept = List.filled_by(kept_count, node => Int(node))
  var problem = cut_out(edit rng, target, kept, if rng.chance(0.7) { 0.0 } else { 0.05 })

  // A near miss, which only the data of one node or one edge may give away.
  if rng.chance(0.3) { problem.target.nodes[rng.below(size)] ^= 3 }
  if rng.chance(0.3) { problem.target.edges[rng.below(target.edges.size)].2 ^= 3 }
  problem
}

// A problem whose pattern has up to 7 nodes, and usually some symmetries. Each edge is added along
// with all that one renumbering makes of it. The target is the pattern, shuffled, with a bit more.
pub fn symmetric_problem(edit rng: random.Rng) -> Problem {
  size = rng.between(2, 7)
  turn = shuffled(edit rng, size)
  var pattern = Drawing { nodes: List.filled(size, 3), edges: [] }
  for _ in 0..rng.between(size / 4, 3) {
    first = (rng.below(size), rng.below(size), widened(edit rng, 1))
    var edge = first
    loop {
      pattern.edges.push(edge)
      edge = (turn[edge.0], turn[edge.1], edge.2)
      if edge == first { break }
    }
  }

  // A flaw, which only some of the symmetries survive.
  if rng.chance(0.3) { pattern.nodes[rng.below(size)] = 1 }
  if rng.chance(0.2) { pattern.edges.push((rng.below(size), rng.below(size), 3)) }
  rng.shuffle(edit pattern.edges)

  places = shuffled(edit rng, min(size + rng.below(3), 7))
  var target = Drawing {
    nodes: places.map(_ => if rng.chance(0.85) { 1 } else { 2 }),
    edges: pattern.edges.map(((a, b, _)) => (places[a], places[b], 1)),
  }

  for _ in 0..rng.below(3 * size) {
    target.edges.push((rng.below(places.size), rng.below(places.size), color(edit rng)))
  }

  Problem { pattern, target, is_directed: rng.chance(0.5), is_induced: rng.chance(0.2) }
}

// Anchors a problem. Most anchors have no answers, so it usually takes one from an embedding.
pub fn with_anchor(edit rng: random.Rng, problem: Problem) -> Problem {
  node = rng.below(problem.pattern.nodes.size)
  var image = Int(rng.below(problem.target.nodes.size))
  all = plain_answers(problem)
  if rng.chance(0.8) and rng.choice(all) is some(images) { image = images[node] }
  Problem { ..problem, anchor: (node, image) }
}

fn cut_out(edit rng: random.Rng, target: Drawing, kept: [Int], drop_chance: F64) -> Problem {
  var pattern = Drawing {
    nodes: kept.map(node => widened(edit rng, target.nodes[node])),
    edges: [],
  }

  for (a, b, colors) in target.edges {
    if kept.find(a) is some(x) and kept.find(b) is some(y) and not rng.chance(drop_chance) {
      pattern.edges.push((x, y, widened(edit rng, colors)))
    }
  }

  if rng.chance(0.2) {
    pattern.edges.push((rng.below(kept.size), rng.below(kept.size), 3))
  }

  rng.shuffle(edit pattern.edges)
  Problem { pattern, target, is_directed: rng.chance(0.5), is_induced: rng.chance(0.5) }
}

fn color(edit rng: random.Rng) -> Int { rng.between(1, 2) }

fn widened(edit rng: random.Rng, colors: Int) -> Int {
  if rng.chance(0.7) { 3 } else { colors }
}
