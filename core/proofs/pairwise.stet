// The search never chooses edges. It only asks, for two pattern nodes at a time, whether the edges
// between them could be paired. This shows that that's the same as being an embedding.

import ../fits { Numbers }
import ../lists { is_one_to_one, one_to_one_fits }
import ../outline { Outline, between_has }
import ../rules { Problem }

// Whether the edges between pattern nodes a and b suit those between target nodes x and y.
pub spec fn links_fit(problem: Problem, a: Int, side: Int, b: Int, x: Int, y: Int) -> Bool {
  wanted = problem.pattern.between(a, side, b)
  offered = problem.target.between(x, side, y)
  problem.answers.edges.can_pair(wanted, offered)
    and (not problem.is_induced or wanted.size == offered.size)
}

pub spec fn fits_pairwise(problem: Problem, nodes: [Int]) -> Bool {
  problem.matches_nodes(nodes)
    and every a, x in nodes, b, y in nodes, side in 0..problem.pattern.side_count() {
      links_fit(problem, a, side, b, x, y)
    }
}

// Each of two neighbors sees the same edges, on opposite sides.
pub proof fn seen_from_neighbor(graph: Outline, node: Int, side: Int, neighbor: Int) {
  require 0 <= side < graph.side_count()

  spec opposite = graph.side_count() - 1 - side

  claim graph.between(node, side, neighbor) == graph.between(neighbor, opposite, node)

  between_has(graph, node, side, neighbor)
  between_has(graph, neighbor, opposite, node)
}

pub proof fn links_are_kept(problem: Problem, a: Int, side: Int, b: Int, x: Int, y: Int) {
  require links_fit(problem, a, side, b, x, y)

  claim if problem.pattern.is_linked(a, side, b) { problem.target.is_linked(x, side, y) }
}

// From an embedding to pairs

pub proof fn embedding_fits_pairwise(problem: Problem, nodes: [Int]) {
  require problem.is_valid(), problem.is_embedding(nodes)

  claim fits_pairwise(problem, nodes)

  prove every edges: Numbers, a, x in nodes, b, y in nodes, side in 0..problem.pattern.side_count() {
    if problem.is_occurrence(nodes, edges.items) { links_fit(problem, a, side, b, x, y) }
  } by {
    occurrence_pairs(problem, nodes, edges.items, a, side, b)
  }
}

proof fn occurrence_pairs(problem: Problem, nodes: [Int], edges: [Int], a: Int, side: Int, b: Int) {
  require problem.is_valid(), problem.is_occurrence(nodes, edges)
  require 0 <= a < nodes.size, 0 <= b < nodes.size

  claim links_fit(problem, a, side, b, nodes[a], nodes[b])

  wanted = problem.pattern.between(a, side, b)
  offered = problem.target.between(nodes[a], side, nodes[b])
  between_has(problem.pattern, a, side, b)
  between_has(problem.target, nodes[a], side, nodes[b])
  images = wanted.map(edge => edges.get(edge) else 0)
  picks = Numbers { items: images.map(image => offered.find(image) else 0) }

  // The occurrence's own edges are the pairing, and an induced one has used all that are offered.
  prove problem.answers.edges.is_pairing(wanted, offered, picks.items)
  one_to_one_fits(picks.items, wanted.size, offered.size)
  if problem.is_induced { pigeonhole(offered, image => image, images) }
}

// From pairs to an embedding

pub proof fn pairwise_is_embedding(problem: Problem, nodes: [Int]) {
  require problem.is_valid(), fits_pairwise(problem, nodes)

  claim problem.is_embedding(nodes)

  size = problem.pattern.ends.size
  can_choose_edges(problem, nodes, size)
  prove every edges: Numbers {
    if are_chosen(problem, nodes, edges.items, size) { problem.is_occurrence(nodes, edges.items) }
  } by {
    prove every edge, ends in problem.target.ends {
      if problem.is_induced and nodes.has(ends.0) and nodes.has(ends.1) { edges.items.has(edge) }
    } by {
      if nodes.find(ends.0) is some(a) and nodes.find(ends.1) is some(b) {
        none_is_left_over(problem, nodes, edges.items, a, b, edge)
      }
    }
  }
}

// Whether the first `size` pattern edges have target edges of their own.
spec fn are_chosen(problem: Problem, nodes: [Int], edges: [Int], size: Int) -> Bool {
  is_one_to_one(edges, size, problem.target.ends.size)
    and every edge, image in edges { problem.matches_edge(nodes, edge, image) }
}

proof fn can_choose_edges(problem: Problem, nodes: [Int], size: Int) {
  require problem.is_valid(), fits_pairwise(problem, nodes), 0 <= size <= problem.pattern.ends.size
  decreases size

  claim any edges: Numbers { are_chosen(problem, nodes, edges.items, size) }

  if size == 0 { return }

  can_choose_edges(problem, nodes, size - 1)
  (a, b) = problem.pattern.ends[size - 1]
  wanted = problem.pattern.between(a, 0, b)
  offered = problem.target.between(nodes[a], 0, nodes[b])
  prove every edges: Numbers, picks: Numbers {
    if are_chosen(problem, nodes, edges.items, size - 1)
        and problem.answers.edges.is_pairing(wanted, offered, picks.items) {
      any more: Numbers { are_chosen(problem, nodes, more.items, size) }
    }
  } by {
    choose_one_more(problem, nodes, edges.items, a, b, picks.items)
  }
}

// The next edge, and those that are parallel to it, take their targets from one pairing. The other
// edges keep theirs, which lead between other nodes.
proof fn choose_one_more(
  problem: Problem,
  nodes: [Int],
  edges: [Int],
  a: Int,
  b: Int,
  picks: [Int],
) {
  require problem.is_valid(), problem.matches_nodes(nodes)
  require are_chosen(problem, nodes, edges, edges.size), problem.pattern.leads(edges.size, a, b)
  require 0 <= a < nodes.size, 0 <= b < nodes.size

  spec wanted = problem.pattern.between(a, 0, b)
  spec offered = problem.target.between(nodes[a], 0, nodes[b])

  require problem.answers.edges.is_pairing(wanted, offered, picks)

  claim any more: Numbers { are_chosen(problem, nodes, more.items, edges.size + 1) }

  between_has(problem.pattern, a, 0, b)
  between_has(problem.target, nodes[a], 0, nodes[b])
  more = Numbers {
    items: range_list(0, edges.size + 1).map(edge => {
      if wanted.find(edge) is some(at) { offered[picks[at]] } else { edges.get(edge) else 0 }
    }),
  }

  prove every edge, image in more.items { problem.matches_edge(nodes, edge, image) }
  prove every edge, image in more.items {
    problem.pattern.leads(edge, a, b) == problem.target.leads(image, nodes[a], nodes[b])
  }

  prove every later, image in more.items, earlier in 0..later { more.items[earlier] != image }
}

// An induced match has as many edges between two nodes as the pattern does, so all are chosen.
proof fn none_is_left_over(
  problem: Problem,
  nodes: [Int],
  edges: [Int],
  a: Int,
  b: Int,
  edge: Int,
) {
  require problem.is_valid(), are_chosen(problem, nodes, edges, problem.pattern.ends.size)
  require 0 <= a < nodes.size, 0 <= b < nodes.size, problem.target.leads(edge, nodes[a], nodes[b])
  require problem.is_induced, links_fit(problem, a, 0, b, nodes[a], nodes[b])

  claim edges.has(edge)

  wanted = problem.pattern.between(a, 0, b)
  offered = problem.target.between(nodes[a], 0, nodes[b])
  between_has(problem.pattern, a, 0, b)
  between_has(problem.target, nodes[a], 0, nodes[b])
  pigeonhole(wanted, each => edges.get(each) else 0, offered)
}
