// Makes graphs as plain lists, and changes them.

import random

import ../model { Drawing }

// A drawing in which everything has the same color.
pub fn one_color(node_count: Size, ends: [(Int, Int)]) -> Drawing {
  Drawing { nodes: List.filled(node_count, 1), edges: ends.map(((a, b)) => (a, b, 1)) }
}

pub fn path(node_count: Size) -> Drawing {
  one_color(node_count, List.filled_by(node_count - 1, node => (node, node + 1)))
}

pub fn ring(node_count: Size) -> Drawing {
  one_color(node_count, List.filled_by(node_count, node => (node, (node + 1) % node_count)))
}

pub fn clique(node_count: Size) -> Drawing {
  var ends = List<(Int, Int)>()
  for b in 0..node_count {
    for a in 0..b { ends.push((a, b)) }
  }

  one_color(node_count, ends)
}

// Two rings of six that share the edge 4–9.
pub fn two_rings() -> Drawing {
  var target = ring(10)
  target.edges.push((4, 9, 1))
  target
}

// Node 0, with an edge to each of the others.
pub fn star(leaf_count: Size) -> Drawing {
  one_color(leaf_count + 1, List.filled_by(leaf_count, leaf => (0, leaf + 1)))
}

pub fn side_by_side(first: Drawing, second: Drawing) -> Drawing {
  shift = first.nodes.size
  Drawing {
    nodes: first.nodes + second.nodes,
    edges: first.edges + second.edges.map(((a, b, colors)) => (a + shift, b + shift, colors)),
  }
}

pub fn copies(drawing: Drawing, count: Size) -> Drawing {
  var all = one_color(0, [])
  for _ in 0..count { all = side_by_side(all, drawing) }
  all
}

// Gives node n the number places[n].
pub fn numbered_by(drawing: Drawing, places: [Int]) -> Drawing {
  var nodes = copy drawing.nodes
  for node, place in places { nodes[place] = drawing.nodes[node] }
  Drawing { nodes, edges: drawing.edges.map(((a, b, colors)) => (places[a], places[b], colors)) }
}

pub fn renumbered(edit rng: random.Rng, drawing: Drawing) -> Drawing {
  numbered_by(drawing, shuffled(edit rng, drawing.nodes.size))
}

pub fn reversed(drawing: Drawing) -> Drawing {
  Drawing { ..drawing, edges: drawing.edges.map(((a, b, colors)) => (b, a, colors)) }
}

pub fn shuffled(edit rng: random.Rng, size: Size) -> List<Int> {
  var numbers = List.filled_by(size, number => Int(number))
  rng.shuffle(edit numbers)
  numbers
}
