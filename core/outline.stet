// A graph without its data, just as the user gave it. Claims are stated in its terms, so that they
// don't depend on how a Shape is laid out. Only proofs use it.

import ./lists { filtered_range, is_rising }

// Each pair in `ends` is an edge, whose number is its position there.
pub spec data Outline { node_count: Int, ends: List<(Int, Int)>, is_directed: Bool }

// Whether an edge leads from one node to another.
pub spec fn Outline.leads(self, edge: Int, source: Int, target: Int) -> Bool {
  0 <= edge < @ends.size
    and ((@ends[edge].0 == source and @ends[edge].1 == target)
      or (not @is_directed and @ends[edge].0 == target and @ends[edge].1 == source))
}

pub spec fn Outline.has_node(self, node: Int) -> Bool { 0 <= node < @node_count }

pub spec fn Outline.is_valid(self) -> Bool {
  @node_count >= 0 and every pair in @ends { @has_node(pair.0) and @has_node(pair.1) }
}

// Side 0 of a node has the edges that lead from it, and side 1 those that lead to it. An undirected
// graph needs only the first.
pub spec fn Outline.side_count(self) -> Int {
  if @is_directed { 2 } else { 1 }
}

pub spec fn Outline.joins(self, edge: Int, node: Int, side: Int, neighbor: Int) -> Bool {
  if side == 0 { @leads(edge, node, neighbor) } else { @leads(edge, neighbor, node) }
}

// The edges to a neighbor, on one side of a node.
pub spec fn Outline.between(self, node: Int, side: Int, neighbor: Int) -> [Int] {
  opaque

  claim is_rising(result) by {
    filtered_range(@ends.size, edge => @joins(edge, node, side, neighbor))
  }

  range_list(0, @ends.size).filter(edge => @joins(edge, node, side, neighbor))
}

pub spec fn Outline.is_linked(self, node: Int, side: Int, neighbor: Int) -> Bool {
  @between(node, side, neighbor).size > 0
}

pub spec fn Outline.neighbors(self, node: Int, side: Int) -> [Int] {
  opaque

  claim is_rising(result) and every neighbor in result { @has_node(neighbor) } by {
    filtered_range(@node_count, neighbor => @is_linked(node, side, neighbor))
  }

  range_list(0, @node_count).filter(neighbor => @is_linked(node, side, neighbor))
}

// A neighbor that's on both sides is listed twice.
pub spec fn Outline.all_neighbors(self, node: Int) -> [Int] {
  if @is_directed { @neighbors(node, 0) + @neighbors(node, 1) } else { @neighbors(node, 0) }
}

pub spec fn Outline.degree(self, node: Int) -> Int { @all_neighbors(node).size }

// An edge is seen from both of its ends, except that an undirected loop is seen once.
pub spec fn Outline.halves(self, ends: (Int, Int)) -> Int {
  if @is_directed or ends.0 != ends.1 { 2 } else { 1 }
}

pub spec fn Outline.half_edge_count(self) -> Int { @ends.sum(ends => @halves(ends)) }

pub spec fn Outline.degree_sum(self) -> Int {
  range_list(0, @node_count).sum(node => @degree(node))
}

pub spec fn Outline.fits_in_size(self, other: Outline) -> Bool {
  @node_count <= other.node_count
    and @ends.size <= other.ends.size
    and @degree_sum() <= other.degree_sum()
    and @half_edge_count() <= other.half_edge_count()
}

pub proof fn between_has(graph: Outline, node: Int, side: Int, neighbor: Int) {
  spec edges = graph.between(node, side, neighbor)

  claim every edge in edges { graph.joins(edge, node, side, neighbor) }
  claim every edge in 0..graph.ends.size {
    if graph.joins(edge, node, side, neighbor) { edges.has(edge) }
  }
}

pub proof fn neighbors_have(graph: Outline, node: Int, side: Int) {
  spec neighbors = graph.neighbors(node, side)

  claim every other in neighbors { graph.is_linked(node, side, other) }
  claim every other in 0..graph.node_count {
    if graph.is_linked(node, side, other) { neighbors.has(other) }
  }
}
