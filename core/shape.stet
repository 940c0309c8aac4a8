// A graph without its data, laid out for the questions that a search asks.
//
// A node's neighbors are kept in rows. In an undirected graph a node has one row. In a directed one
// it has two, which are its *sides*: the nodes that it points to, and the nodes that point to it.
// A row lists each neighbor once, in rising order. Each entry is a *link*, which stands for all the
// parallel edges to that neighbor. A node with a loop is its own neighbor.

pub const outgoing = 0
pub const incoming = 1

pub type Shape {
  pub readonly node_count: Size,
  pub readonly edge_count: Size,
  pub readonly side_count: Size,

  // Row r has the links from row_starts[r] up to row_starts[r + 1].
  row_starts: List<Size>,
  pub readonly neighbors: List<Size>,

  // Link l has the edges from link_starts[l] up to link_starts[l + 1].
  link_starts: List<Size>,
  edges: List<Size>,
}
  claim every row in 0..@row_starts.size - 1 {
    is_rising(@neighbors, @row_starts[row], @row_starts[row + 1])
  }

// The links from `start` up to, but not including, `end`.
pub data Links { start: Size, end: Size }

// An edge, as it's seen from one of its ends.
data HalfEdge { row: Size, neighbor: Size, edge: Size }

// Each pair in `ends` is an edge, whose number is its position there.
pub fn Shape.new(node_count: Size, ends: [(Int, Int)], is_directed: Bool) -> Shape {
  require ends.all(((source, target)) => 0 <= source < node_count and 0 <= target < node_count)

  side_count = if is_directed { 2 } else { 1 }
  halves = sorted_half_edges(ends, is_directed)
  var row_starts = List<Size>(), neighbors = List<Size>(), link_starts = List<Size>()
  for at, half in halves {
    invariant at > 0 or (row_starts.is_empty() and neighbors.is_empty())
    invariant if at > 0 {
      row_starts.size == halves[at - 1].row + 1
        and neighbors.last() == halves[at - 1].neighbor
        and is_rising(neighbors, row_starts[row_starts.size - 1], neighbors.size)
    }

    is_parallel =
      at > 0 and halves[at - 1].row == half.row and halves[at - 1].neighbor == half.neighbor
    if is_parallel { continue }
    row_starts.grow_to(half.row + 1, neighbors.size)
    neighbors.push(half.neighbor)
    link_starts.push(at)
  }

  row_starts.grow_to(node_count * side_count + 1, neighbors.size)
  link_starts.push(halves.size)
  edges = halves.map(half => half.edge)
  Shape { node_count, edge_count: ends.size, side_count, row_starts, neighbors, link_starts, edges }
}

// Lists each edge from both of its ends, in order of row, then neighbor, then edge.
fn sorted_half_edges(ends: [(Int, Int)], is_directed: Bool) -> List<HalfEdge> {
  claim every at in 1..result.size {
    result[at - 1].row < result[at].row
      or (result[at - 1].row == result[at].row and result[at - 1].neighbor <= result[at].neighbor)
  }

  var halves = List<HalfEdge>()
  for edge, (source, target) in ends {
    if is_directed {
      halves.push(HalfEdge { row: 2 * source + outgoing, neighbor: target, edge })
      halves.push(HalfEdge { row: 2 * target + incoming, neighbor: source, edge })
    } else {
      halves.push(HalfEdge { row: source, neighbor: target, edge })

      // Both ends of a loop are in the same row, where it mustn't look like two edges.
      if source != target {
        halves.push(HalfEdge { row: target, neighbor: source, edge })
      }
    }
  }

  halves.sort_by_int(half => half.neighbor)
  halves.sort_by_int(half => half.row)
  halves
}

pub fn Shape.links(self, node: Size, side: Size) -> Links {
  claim is_rising(@neighbors, result.start, result.end)

  row = node * @side_count + side
  Links { start: @row_starts[row], end: @row_starts[row + 1] }
}

pub fn Shape.neighbors_on(self, node: Size, side: Size) -> [Size] {
  links = @links(node, side)
  @neighbors[links.start..links.end]
}

// The link to `neighbor` on one side of a node, if there is one.
pub fn Shape.find_link(self, node: Size, side: Size, neighbor: Size) -> Size? {
  links = @links(node, side)
  link = links.start + @neighbors[links.start..links.end].partition_point(n => n < neighbor)
  if link < links.end and @neighbors[link] == neighbor { link } else { none }
}

// The numbers of a link's edges, in rising order.
pub fn Shape.edges_of(self, link: Size) -> [Size] {
  @edges[@link_starts[link]..@link_starts[link + 1]]
}

// A node's neighbors on all of its sides. One that's on both sides is listed twice.
pub fn Shape.all_neighbors(self, node: Size) -> [Size] {
  @neighbors[@row_starts[node * @side_count]..@row_starts[(node + 1) * @side_count]]
}

pub fn Shape.degree(self, node: Size) -> Size { @all_neighbors(node).size }

pub fn Shape.max_degree(self) -> Size {
  var highest: Size = 0
  for node in 0..@node_count { highest = max(highest, @degree(node)) }
  highest
}

pub fn Shape.neighbor_of(self, link: Size) -> Size { @neighbors[link] }

// The side on which a node's neighbor has that node.
pub fn Shape.opposite(self, side: Size) -> Size { @side_count - 1 - side }

// Whether `other` has at least as many nodes, edges, links and half edges. An undirected loop is
// only one half edge, so neither count of edges follows from the other.
pub fn Shape.fits_in_size(self, other: Shape) -> Bool {
  @node_count <= other.node_count
    and @edge_count <= other.edge_count
    and @neighbors.size <= other.neighbors.size
    and @edges.size <= other.edges.size
}

pub spec fn is_rising(nodes: [Int], start: Int, end: Int) -> Bool {
  0 <= start <= end <= nodes.size and every at in start + 1..end { nodes[at - 1] < nodes[at] }
}
