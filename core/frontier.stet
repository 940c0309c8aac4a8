// VF2's look-ahead. The *frontier*, which VF2 calls the terminal set, is the unmatched nodes that
// have a matched neighbor. An embedding takes the pattern's frontier into the target's, so a
// candidate with too few neighbors there can be dropped before any of them is tried.

import ./lists { are_marks }
import ./outline { Outline }
import ./shape { Shape }

pub type Frontier {
  matched_neighbors: List<Size>,

  // A node of a higher degree is a *hub*. Going through a hub's neighbors each time that it's tried
  // can cost far more than looking ahead saves, so the frontier leaves them out.
  pub readonly max_degree: Size,
  matched_hubs: Size = 0,

  // The nodes that are matched, in order. This is only for the claims, and takes no memory.
  pub readonly matched: ProofOnly<List<Size>> = proof_only([]),
}

// How many of a node's unmatched neighbors, on one side, are inside the frontier and outside it.
pub data Outlook { inside: Size, outside: Size }

pub fn Frontier.new(shape: Shape, max_degree: Size) -> Frontier {
  claim result.is_of(shape.outline, []) and result.max_degree == max_degree

  Frontier { matched_neighbors: List<Size>.filled(shape.node_count, 0), max_degree }
}

pub fn Frontier.add_match(edit self, shape: Shape, node: Size) {
  claim if (old self).is_of(shape.outline, old @matched) and node < shape.node_count {
    @is_of(shape.outline, old @matched + [node])
  }

  proof one_more_match(shape.outline, @matched, @max_degree, node)
  @matched = proof_only(@matched + [node])
  if @is_hub(shape, node) {
    @matched_hubs += 1
  } else {
    neighbors = shape.all_neighbors(node)
    for at, neighbor in neighbors {
      invariant every other, count in @matched_neighbors {
        count == (old @matched_neighbors)[other] + neighbors[..at].count_of(other)
      }

      @matched_neighbors[neighbor] += 1
    }
  }
}

pub fn Frontier.remove_match(edit self, shape: Shape, node: Size) {
  spec rest = (old @matched)[..max((old @matched).size - 1, 0)]

  claim if (old self).is_of(shape.outline, rest + [node]) and node < shape.node_count {
    @is_of(shape.outline, rest)
  }

  proof one_more_match(shape.outline, rest, @max_degree, node)
  @matched = proof_only(rest)
  if @is_hub(shape, node) {
    @matched_hubs -= 1
  } else {
    neighbors = shape.all_neighbors(node)
    for at, neighbor in neighbors {
      invariant every other, count in @matched_neighbors {
        count == (old @matched_neighbors)[other] - neighbors[..at].count_of(other)
      }

      @matched_neighbors[neighbor] -= 1
    }
  }
}

fn Frontier.is_hub(self, shape: Shape, node: Size) -> Bool { shape.degree(node) > @max_degree }

// Whether a node's outlook would be both right and quick to count.
pub fn Frontier.can_see_from(self, shape: Shape, node: Size) -> Bool {
  claim if @is_of(shape.outline, @matched) and node < shape.node_count {
    result == has_no_hub(shape.outline, @matched + [node], @max_degree)
  }

  @matched_hubs == 0 and not @is_hub(shape, node)
}

pub fn Frontier.outlook(self, shape: Shape, node: Size, side: Size, is_matched: [Bool]) -> Outlook {
  spec graph = shape.outline
  spec can_tell = @is_of(graph, @matched)
    and has_no_hub(graph, @matched, @max_degree)
    and shape.has_row(node, side)
    and are_marks(is_matched, @matched, shape.node_count)

  claim if can_tell { result.is_seen_from(graph, node, side, @matched) }

  proof if can_tell { counts_show_the_frontier(self, graph) }
  var inside = 0, outside = 0
  for at, neighbor in shape.neighbors_on(node, side) {
    invariant if can_tell {
      inside == graph.neighbors(node, side)[..at]
          .count(other => is_inside(graph, node, @matched, other))
        and outside == graph.neighbors(node, side)[..at]
          .count(other => is_outside(graph, node, @matched, other))
    }

    if neighbor == node or is_matched[neighbor] { continue }
    if @matched_neighbors[neighbor] > 0 { inside += 1 } else { outside += 1 }
  }

  Outlook { inside, outside }
}

// Whether the node has no unmatched neighbor on this side, apart from itself.
pub fn Outlook.is_empty(self) -> Bool { @inside + @outside == 0 }

// Whether a candidate with this outlook has room for the neighbors of a pattern node. Unless the
// match is induced, a node outside the pattern's frontier may land inside the target's.
pub fn Outlook.has_room_for(self, needed: Outlook, is_induced: Bool) -> Bool {
  spare = if is_induced { 0 } else { @inside - needed.inside }
  @inside >= needed.inside and @outside + spare >= needed.outside
}

// Terms for claims

// Whether the counts are what they'd be if they were worked out afresh from the matched nodes.
pub spec fn Frontier.is_of(self, graph: Outline, matched: [Int]) -> Bool {
  @matched == matched
    and @matched_hubs == matched.count(node => graph.degree(node) > @max_degree)
    and @matched_neighbors.size == graph.node_count
    and every node, count in @matched_neighbors {
      count == links_from(graph, matched, @max_degree, node)
    }
}

// The number of links to a node from the matched nodes that aren't hubs.
spec fn links_from(graph: Outline, matched: [Int], max_degree: Int, node: Int) -> Int {
  opaque

  claim matched.size > 0 or result == 0

  matched.sum(each => if graph.degree(each) > max_degree {
    0
  } else {
    graph.all_neighbors(each).count_of(node)
  })
}

pub spec fn has_no_hub(graph: Outline, nodes: [Int], max_degree: Int) -> Bool {
  every node in nodes { graph.degree(node) <= max_degree }
}

pub spec fn touches(graph: Outline, matched: [Int], node: Int) -> Bool {
  any each in matched { graph.all_neighbors(each).has(node) }
}

pub spec fn is_inside(graph: Outline, node: Int, matched: [Int], other: Int) -> Bool {
  other != node and not matched.has(other) and touches(graph, matched, other)
}

pub spec fn is_outside(graph: Outline, node: Int, matched: [Int], other: Int) -> Bool {
  other != node and not matched.has(other) and not touches(graph, matched, other)
}

pub spec fn count_inside(graph: Outline, node: Int, side: Int, matched: [Int]) -> Int {
  graph.neighbors(node, side).count(other => is_inside(graph, node, matched, other))
}

pub spec fn count_outside(graph: Outline, node: Int, side: Int, matched: [Int]) -> Int {
  graph.neighbors(node, side).count(other => is_outside(graph, node, matched, other))
}

pub spec fn Outlook.is_seen_from(
  self,
  graph: Outline,
  node: Int,
  side: Int,
  matched: [Int],
) -> Bool {
  @inside == count_inside(graph, node, side, matched)
    and @outside == count_outside(graph, node, side, matched)
}

proof fn one_more_match(graph: Outline, matched: [Int], max_degree: Int, node: Int) {
  claim every other in 0..graph.node_count {
    added = if graph.degree(node) > max_degree {
      0
    } else {
      graph.all_neighbors(node).count_of(other)
    }

    links_from(graph, matched + [node], max_degree, other)
      == links_from(graph, matched, max_degree, other) + added
  }
}

proof fn counts_show_the_frontier(frontier: Frontier, graph: Outline) {
  require frontier.is_of(graph, frontier.matched),
    has_no_hub(graph, frontier.matched, frontier.max_degree)

  claim every node, count in frontier.matched_neighbors {
    (count > 0) == touches(graph, frontier.matched, node)
  }
}
