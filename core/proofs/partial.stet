// Partial matches. `order` lists the pattern's nodes by depth, and `images` has the target nodes
// that the first few of them are matched to.

import ../anchor { meets }
import ../lists { are_different, is_one_to_one }
import ../outline { Outline, neighbors_have }
import ../rules { Problem }
import ./pairwise { links_fit, pairwise_is_embedding, seen_from_neighbor }

// Whether the node at a depth suits its image, and so do its edges to itself and the earlier nodes.
pub spec fn fits_at(problem: Problem, order: [Int], images: [Int], depth: Int) -> Bool {
  0 <= depth < images.size <= order.size
    and problem.answers.nodes.has(order[depth], images[depth])
    and every earlier in 0..=depth, side in 0..problem.pattern.side_count() {
      links_fit(problem, order[depth], side, order[earlier], images[depth], images[earlier])
    }
}

pub spec fn is_partial_match(problem: Problem, order: [Int], images: [Int]) -> Bool {
  opaque

  claim images.size > 0 or result

  every depth in 0..images.size { fits_at(problem, order, images, depth) }
}

// Whether `depths` gives the position of each node in `order`.
pub spec fn are_depths(depths: [Int], order: [Int]) -> Bool {
  depths.size == order.size
    and (every node, depth in depths { 0 <= depth < order.size and order[depth] == node })
    and every depth, node in order { 0 <= node < depths.size and depths[node] == depth }
}

pub proof fn whole_match_is_embedding(
  problem: Problem,
  order: [Int],
  depths: [Int],
  images: [Int],
  nodes: [Int],
) {
  require problem.is_valid(), are_depths(depths, order), order.size == problem.pattern.node_count
  require is_one_to_one(images, order.size, problem.target.node_count)
  require is_partial_match(problem, order, images), meets(nodes, problem.anchor)
  require nodes.size == depths.size, every node, image in nodes { image == images[depths[node]] }

  claim problem.is_embedding(nodes)

  prove every a, x in nodes, b, y in nodes, side in 0..problem.pattern.side_count() {
    links_fit(problem, a, side, b, x, y)
  } by {
    // Each two nodes were checked from the later one, which sees their edges on its other side.
    if depths[b] > depths[a] {
      seen_from_neighbor(problem.pattern, a, side, b)
      seen_from_neighbor(problem.target, x, side, y)
    }
  }

  pairwise_is_embedding(problem, nodes)
}

// Counting links

pub spec fn links_on(graph: Outline, node: Int, side: Int, others: [Int]) -> Int {
  others.count(other => graph.is_linked(node, side, other))
}

// The number of links between a node and some others, on all of its sides.
pub spec fn link_count(graph: Outline, node: Int, others: [Int]) -> Int {
  links_on(graph, node, 0, others)
    + if graph.is_directed { links_on(graph, node, 1, others) } else { 0 }
}

// Links can be counted by going through the node's neighbors instead.
pub proof fn count_by_neighbors(graph: Outline, node: Int, side: Int, others: [Int]) {
  require are_different(others), every other in others { graph.has_node(other) }
  decreases others.size

  spec neighbors = graph.neighbors(node, side)

  claim links_on(graph, node, side, others) == neighbors.count(each => others.has(each))

  if others.last() is some(last) {
    rest = others[..others.size - 1]
    count_by_neighbors(graph, node, side, rest)
    neighbors_have(graph, node, side)
  }
}

// Whether each link between `node` and `nodes` has one between `image` and `images`.
pub spec fn keeps_links(
  from: Outline,
  node: Int,
  nodes: [Int],
  to: Outline,
  image: Int,
  images: [Int],
  side: Int,
) -> Bool {
  nodes.size == images.size and every at, other in nodes {
    if from.is_linked(node, side, other) { to.is_linked(image, side, images[at]) }
  }
}

// If every link is kept, there's an extra one just if there are more.
pub proof fn extra_links_show(
  from: Outline,
  node: Int,
  nodes: [Int],
  to: Outline,
  image: Int,
  images: [Int],
  side: Int,
) {
  require keeps_links(from, node, nodes, to, image, images, side)
  decreases nodes.size

  claim links_on(from, node, side, nodes) <= links_on(to, image, side, images)
  claim (links_on(from, node, side, nodes) == links_on(to, image, side, images))
    == keeps_links(to, image, images, from, node, nodes, side)

  if nodes.size > 0 {
    extra_links_show(from, node, nodes[..nodes.size - 1], to, image, images[..nodes.size - 1], side)
  }
}
