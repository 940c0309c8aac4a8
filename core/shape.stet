// A graph without its data, laid out for the questions that a search asks.
//
// A node's neighbors are kept in rows. In an undirected graph a node has one row. In a directed one
// it has two, which are its *sides*: the nodes that it points to, and the nodes that point to it.
// A row lists each neighbor once, in rising order. Each entry is a *link*, which stands for all the
// parallel edges to that neighbor. A node with a loop is its own neighbor.

part proofs/shape

import ./lists { rising_lists_are_equal }
import ./outline { Outline, between_has, neighbors_have }

pub const outgoing = 0
pub const incoming = 1

pub type Shape {
  pub readonly node_count: Size,
  pub readonly edge_count: Size,
  pub readonly side_count: Size,

  // Row r has the links from row_starts[r] up to row_starts[r + 1].
  row_starts: List<Size>,
  pub readonly neighbors: List<Size>,

  // Link l has the edges from link_starts[l] up to link_starts[l + 1].
  link_starts: List<Size>,
  edges: List<Size>,

  // The graph that's laid out. This is only for the claims, and takes no memory.
  pub readonly outline: ProofOnly<Outline>,
}
  claim @outline.is_valid() and @node_count == @outline.node_count
  claim @edge_count == @outline.ends.size and @side_count == @outline.side_count()
  claim @edges.size == @outline.half_edge_count()
  claim has_rows(@outline, @row_starts, @neighbors)
  claim has_links(@outline, @row_starts, @neighbors, @link_starts, @edges)

// The links from `start` up to, but not including, `end`.
pub data Links { start: Size, end: Size }

// An edge, as it's seen from one of its ends.
data HalfEdge { row: Size, neighbor: Size, edge: Size }

// Each pair in `ends` is an edge, whose number is its position there.
pub fn Shape.new(node_count: Size, ends: [(Int, Int)], is_directed: Bool) -> Shape {
  require ends.all(((source, target)) => 0 <= source < node_count and 0 <= target < node_count)

  claim result.outline == Outline { node_count, ends, is_directed }

  spec outline = Outline { node_count, ends, is_directed }
  side_count = if is_directed { 2 } else { 1 }
  halves = sorted_half_edges(ends, is_directed)
  var row_starts = List<Size>(), neighbors = List<Size>(), link_starts = List<Size>()
  spec var link_of = List<Int>()
  for at, half in halves {
    invariant link_of.size == at and are_grouped(halves, link_of, link_starts, neighbors)
    invariant are_row_starts(halves, link_starts, row_starts)
    invariant at > 0 or (row_starts.is_empty() and neighbors.is_empty())
    invariant if at > 0 {
      row_starts.size == halves[at - 1].row + 1 and neighbors.last() == halves[at - 1].neighbor
    }

    is_parallel =
      at > 0 and halves[at - 1].row == half.row and halves[at - 1].neighbor == half.neighbor
    spec link_of = link_of + [link_starts.size - Int(is_parallel)]
    if is_parallel { continue }
    row_starts.grow_to(half.row + 1, neighbors.size)
    neighbors.push(half.neighbor)
    link_starts.push(at)
  }

  row_starts.grow_to(node_count * side_count + 1, neighbors.size)
  proof layout_is_right(outline, halves, link_of, link_starts, neighbors, row_starts)
  link_starts.push(halves.size)
  Shape {
    node_count,
    edge_count: ends.size,
    side_count,
    row_starts,
    neighbors,
    link_starts,
    edges: halves.map(half => half.edge),
    outline: proof_only(outline),
  }
}

// Lists each edge from both of its ends, in order of row, then neighbor, then edge.
fn sorted_half_edges(ends: [(Int, Int)], is_directed: Bool) -> List<HalfEdge> {
  claim are_in_order(result) and are_halves_of(result, ends, is_directed)
  claim result.size == ends.sum(pair => if is_directed or pair.0 != pair.1 { 2 } else { 1 })

  var halves = List<HalfEdge>()
  for edge, (source, target) in ends {
    invariant are_halves_of(halves, ends[..edge], is_directed)
    invariant every b in 0..halves.size {
      every a in 0..b {
        not is_same_link(halves[a], halves[b]) or halves[a].edge < halves[b].edge
      }
    }

    if is_directed {
      halves.push(HalfEdge { row: 2 * source + outgoing, neighbor: target, edge })
      halves.push(HalfEdge { row: 2 * target + incoming, neighbor: source, edge })
    } else {
      halves.push(HalfEdge { row: source, neighbor: target, edge })

      // Both ends of a loop are in the same row, where it mustn't look like two edges.
      if source != target {
        halves.push(HalfEdge { row: target, neighbor: source, edge })
      }
    }
  }

  halves.sort_by_int(half => half.neighbor)
  halves.sort_by_int(half => half.row)
  halves
}

pub fn Shape.links(self, node: Size, side: Size) -> Links {
  claim if @has_row(node, side) {
    result.start <= result.end <= @neighbors.size
      and @neighbors[result.start..result.end] == @outline.neighbors(node, side)
      and every link in result.start..result.end {
        @bundle(link) == @outline.between(node, side, @neighbors[link])
      }
  }

  proof if @has_row(node, side) { row_is(self, node, side) }
  row = node * @side_count + side
  Links { start: @row_starts[row], end: @row_starts[row + 1] }
}

pub fn Shape.neighbors_on(self, node: Size, side: Size) -> [Size] {
  claim if @has_row(node, side) { result == @outline.neighbors(node, side) }

  links = @links(node, side)
  @neighbors[links.start..links.end]
}

// The link to `neighbor` on one side of a node, if there is one.
pub fn Shape.find_link(self, node: Size, side: Size, neighbor: Size) -> Size? {
  claim if @has_row(node, side) and neighbor < @node_count {
    (result is not none) == @outline.is_linked(node, side, neighbor)
      and if result is some(link) { @bundle(link) == @outline.between(node, side, neighbor) }
  }

  proof neighbors_have(@outline, node, side)
  links = @links(node, side)
  link = links.start + @neighbors[links.start..links.end].partition_point(n => n < neighbor)
  if link < links.end and @neighbors[link] == neighbor { link } else { none }
}

// The numbers of a link's edges, in rising order.
pub fn Shape.edges_of(self, link: Size) -> [Size] {
  claim result == @bundle(link)

  @edges[@link_starts[link]..@link_starts[link + 1]]
}

// A node's neighbors on all of its sides. One that's on both sides is listed twice.
pub fn Shape.all_neighbors(self, node: Size) -> [Size] {
  claim if node < @node_count { result == @outline.all_neighbors(node) }

  @neighbors[@row_starts[node * @side_count]..@row_starts[(node + 1) * @side_count]]
}

pub fn Shape.degree(self, node: Size) -> Size {
  claim if node < @node_count { result == @outline.degree(node) }

  @all_neighbors(node).size
}

pub fn Shape.max_degree(self) -> Size {
  claim every node in 0..@node_count { @outline.degree(node) <= result }

  var highest: Size = 0
  for node in 0..@node_count { highest = max(highest, @degree(node)) }
  highest
}

pub fn Shape.neighbor_of(self, link: Size) -> Size { @neighbors[link] }

// The side on which a node's neighbor has that node.
pub fn Shape.opposite(self, side: Size) -> Size { @side_count - 1 - side }

// Whether `other` has at least as many nodes, edges, links and half edges. An undirected loop is
// only one half edge, so neither count of edges follows from the other.
pub fn Shape.fits_in_size(self, other: Shape) -> Bool {
  claim result == @outline.fits_in_size(other.outline)

  proof rows_add_up(self, @node_count)
  proof rows_add_up(other, other.node_count)
  @node_count <= other.node_count
    and @edge_count <= other.edge_count
    and @neighbors.size <= other.neighbors.size
    and @edges.size <= other.edges.size
}

// Terms for claims

pub spec fn Shape.has_row(self, node: Int, side: Int) -> Bool {
  0 <= node < @node_count and 0 <= side < @side_count
}

// The edges that a link stands for.
pub spec fn Shape.bundle(self, link: Int) -> [Int] {
  start = @link_starts.get(link) else return []
  end = @link_starts.get(link + 1) else return []
  if start <= end <= @edges.size { @edges[start..end] } else { [] }
}
