// Why no pruning rule can lose an embedding. In each lemma, `nodes` is one.

import ../frontier { count_inside, count_outside, is_inside, is_outside, touches }
import ../fits { Numbers }
import ../lists { marks_are_no_more, one_to_one_fits, weights_are_no_more }
import ../outline { Outline, neighbors_have }
import ../rules { Problem }
import ./pairwise { embedding_fits_pairwise, fits_pairwise, links_are_kept }

// An embedding takes neighbors to neighbors, and an induced one takes nothing else to them.
pub proof fn neighbors_are_kept(problem: Problem, nodes: [Int], node: Int, side: Int) {
  require fits_pairwise(problem, nodes),
    0 <= node < nodes.size,
    0 <= side < problem.pattern.side_count()

  spec wanted = problem.pattern.neighbors(node, side)
  spec offered = problem.target.neighbors(nodes[node], side)

  claim every other, image in nodes {
    if wanted.has(other) {
      offered.has(image)
    } else {
      not (problem.is_induced and offered.has(image))
    }
  } by {
    links_are_kept(problem, node, side, other, nodes[node], image)
    neighbors_have(problem.pattern, node, side)
    neighbors_have(problem.target, nodes[node], side)
  }
}

// So an image has as many neighbors of any kind that the embedding keeps.
proof fn has_as_many(
  problem: Problem,
  nodes: [Int],
  node: Int,
  side: Int,
  is_wanted: fn(Int) -> Bool,
  is_offered: fn(Int) -> Bool,
) {
  require fits_pairwise(problem, nodes),
    0 <= node < nodes.size,
    0 <= side < problem.pattern.side_count()
  require every other, image in nodes {
    if is_wanted(other) { is_offered(image) }
  }

  spec wanted = problem.pattern.neighbors(node, side)
  spec offered = problem.target.neighbors(nodes[node], side)

  claim wanted.count(is_wanted) <= offered.count(is_offered)

  neighbors_are_kept(problem, nodes, node, side)
  picks = wanted.map(other => offered.find(nodes.get(other) else 0) else 0)

  marks_are_no_more(wanted.map(is_wanted), offered.map(is_offered), picks)
}

pub proof fn has_as_many_neighbors(problem: Problem, nodes: [Int], node: Int, side: Int) {
  require fits_pairwise(problem, nodes),
    0 <= node < nodes.size,
    0 <= side < problem.pattern.side_count()

  claim problem.pattern.neighbors(node, side).size
    <= problem.target.neighbors(nodes[node], side).size

  has_as_many(problem, nodes, node, side, _ => true, _ => true)
}

// The embedding itself pairs a node's neighbors with its image's.
pub proof fn neighbors_can_pair(problem: Problem, nodes: [Int], node: Int, side: Int) {
  require fits_pairwise(problem, nodes),
    0 <= node < nodes.size,
    0 <= side < problem.pattern.side_count()

  spec wanted = problem.pattern.neighbors(node, side)
  spec offered = problem.target.neighbors(nodes[node], side)

  claim problem.answers.nodes.can_pair(wanted, offered)

  neighbors_are_kept(problem, nodes, node, side)
  picks = Numbers { items: wanted.map(other => offered.find(nodes.get(other) else 0) else 0) }
  prove problem.answers.nodes.is_pairing(wanted, offered, picks.items)
}

// Looking ahead

// Whether `images` has the image of each node in `placed`.
pub spec fn are_images(images: [Int], placed: [Int], nodes: [Int]) -> Bool {
  images.size == placed.size
    and every at, node in placed { 0 <= node < nodes.size and nodes[node] == images[at] }
}

// Whether an image has room on one side for a node's unmatched neighbors.
pub spec fn has_room(
  problem: Problem,
  node: Int,
  placed: [Int],
  image: Int,
  images: [Int],
  side: Int,
) -> Bool {
  needed_inside = count_inside(problem.pattern, node, side, placed)
  needed_outside = count_outside(problem.pattern, node, side, placed)
  inside = count_inside(problem.target, image, side, images)
  outside = count_outside(problem.target, image, side, images)
  needed_inside <= inside
    and if problem.is_induced {
      needed_outside <= outside
    } else {
      needed_inside + needed_outside <= inside + outside
    }
}

proof fn frontier_is_kept(
  problem: Problem,
  nodes: [Int],
  placed: [Int],
  images: [Int],
  other: Int,
) {
  require problem.is_valid(),
    fits_pairwise(problem, nodes),
    are_images(images, placed, nodes),
    0 <= other < nodes.size

  spec is_near = touches(problem.target, images, nodes[other])

  claim placed.has(other) == images.has(nodes[other])
  claim if touches(problem.pattern, placed, other) {
    is_near
  } else {
    not (problem.is_induced and is_near)
  }

  prove every at, node in placed {
    has_neighbor = problem.target.all_neighbors(images[at]).has(nodes[other])
    if problem.pattern.all_neighbors(node).has(other) {
      has_neighbor
    } else {
      not (problem.is_induced and has_neighbor)
    }
  } by {
    neighbors_are_kept(problem, nodes, node, 0)
    neighbors_are_kept(problem, nodes, node, problem.pattern.side_count() - 1)
  }
}

proof fn outlook_adds_up(graph: Outline, node: Int, matched: [Int], others: [Int]) {
  claim others.count(other => other != node and not matched.has(other))
    == others.count(other => is_inside(graph, node, matched, other))
      + others.count(other => is_outside(graph, node, matched, other))

  if others.size > 0 {
    outlook_adds_up(graph, node, matched, others[..others.size - 1])
  }
}

pub proof fn embedding_has_room(
  problem: Problem,
  nodes: [Int],
  node: Int,
  placed: [Int],
  images: [Int],
  side: Int,
) {
  require problem.is_valid(), fits_pairwise(problem, nodes), are_images(images, placed, nodes)
  require 0 <= node < nodes.size, 0 <= side < problem.pattern.side_count()

  claim has_room(problem, node, placed, nodes[node], images, side)

  (pattern, target, image) = (problem.pattern, problem.target, nodes[node])
  prove every other, each in nodes {
    (other == node) == (each == image)
      and placed.has(other) == images.has(each)
      and if touches(pattern, placed, other) {
        touches(target, images, each)
      } else {
        not (problem.is_induced and touches(target, images, each))
      }
  } by {
    frontier_is_kept(problem, nodes, placed, images, other)
  }

  has_as_many(
    problem,
    nodes,
    node,
    side,
    other => is_inside(pattern, node, placed, other),
    other => is_inside(target, image, images, other),
  )
  if problem.is_induced {
    has_as_many(
      problem,
      nodes,
      node,
      side,
      other => is_outside(pattern, node, placed, other),
      other => is_outside(target, image, images, other),
    )
  } else {
    // A neighbor from outside the frontier may land inside it, so only the totals compare.
    outlook_adds_up(pattern, node, placed, pattern.neighbors(node, side))
    outlook_adds_up(target, image, images, target.neighbors(image, side))
    has_as_many(
      problem,
      nodes,
      node,
      side,
      other => other != node and not placed.has(other),
      other => other != image and not images.has(other),
    )
  }
}

// Sizes

pub proof fn embedding_fits_in_size(problem: Problem, nodes: [Int]) {
  require problem.is_valid(), problem.is_embedding(nodes)

  claim problem.pattern.fits_in_size(problem.target)

  (pattern, target) = (problem.pattern, problem.target)
  embedding_fits_pairwise(problem, nodes)
  one_to_one_fits(nodes, pattern.node_count, target.node_count)
  prove every node, image in nodes { pattern.degree(node) <= target.degree(image) } by {
    has_as_many_neighbors(problem, nodes, node, 0)
  }

  weights_are_no_more(
    range_list(0, pattern.node_count).map(node => pattern.degree(node)),
    range_list(0, target.node_count).map(node => target.degree(node)),
    nodes,
  )

  prove every edges: Numbers {
    if problem.is_occurrence(nodes, edges.items) {
      pattern.ends.size <= target.ends.size
        and pattern.half_edge_count() <= target.half_edge_count()
    }
  } by {
    one_to_one_fits(edges.items, pattern.ends.size, target.ends.size)

    weights_are_no_more(
      pattern.ends.map(ends => pattern.halves(ends)),
      target.ends.map(ends => target.halves(ends)),
      edges.items,
    )
  }
}
