// The graphs that a search is given.

part of subgraph

// A graph with an N on each node and an E on each edge. Nodes and edges are numbered from 0, in the
// order that they were given. Loops and parallel edges are allowed.
//
// A graph never changes, and copying one takes constant time.
pub type Graph<N: Owned, E: Owned> {
  pub readonly is_directed: Bool,
  node_list: Frozen<List<N>>,
  edge_list: Frozen<List<(Int, Int, E)>>,
  shape: Frozen<Shape>,
}
  claim @shape.outline == outline_of(@node_list.value.size, @edge_list.value, @is_directed)

// An edge names a node that the graph doesn't have.
pub data UnknownNode { edge: Int, node: Int }

UnknownNode is Shown {
  fn text(self) -> Text { "edge {@edge} names node {@node}, which isn't in the graph" }
}

// Makes a graph in which the edge (a, b, data) leads from node a to node b.
pub fn Graph.directed(take nodes: List<N>, take edges: List<(Int, Int, E)>) -> Graph<N, E>
    fails UnknownNode {
  claim succeeds == are_within(edges, nodes.size)
  claim if fails UnknownNode { edge, node } { is_stray_end(edges, nodes.size, edge, node) }
  claim if succeeds { result.is_made_of(nodes, edges) and result.is_directed }

  build_graph(nodes, edges, true)
}

// Makes a graph in which the edge (a, b, data) joins nodes a and b both ways. Give each edge once,
// since (b, a, data) would be a second, parallel edge.
pub fn Graph.undirected(take nodes: List<N>, take edges: List<(Int, Int, E)>) -> Graph<N, E>
    fails UnknownNode {
  claim succeeds == are_within(edges, nodes.size)
  claim if fails UnknownNode { edge, node } { is_stray_end(edges, nodes.size, edge, node) }
  claim if succeeds { result.is_made_of(nodes, edges) and not result.is_directed }

  build_graph(nodes, edges, false)
}

fn build_graph<N: Owned, E: Owned>(
  take nodes: List<N>,
  take edges: List<(Int, Int, E)>,
  is_directed: Bool,
) -> Graph<N, E> {
  for edge, (source, target, _) in edges {
    if not 0 <= source < nodes.size { fail UnknownNode { edge, node: source } }
    if not 0 <= target < nodes.size { fail UnknownNode { edge, node: target } }
  }

  shape = Shape.new(nodes.size, edges.map(edge => (edge.0, edge.1)), is_directed)
  Graph {
    is_directed,
    node_list: Frozen.of(nodes),
    edge_list: Frozen.of(edges),
    shape: Frozen.of(shape),
  }
}

// The nodes' data, as it was given.
pub fn Graph.nodes(self) -> [N] { @node_list.value }

// The edges, as they were given.
pub fn Graph.edges(self) -> [(Int, Int, E)] { @edge_list.value }

fn Graph.has_node(self, node: Int) -> Bool { 0 <= node < @nodes().size }

// The numbers of the edges that lead from one node to another, in rising order. In an undirected
// graph, the two nodes may be given either way round.
pub fn Graph.edges_between(self, source: Int, target: Int) -> List<Int> {
  require 0 <= source < @nodes().size, 0 <= target < @nodes().size

  claim result == @outline().between(source, outgoing, target)

  link = @shape.find_link(source, outgoing, target) else return []
  @shape.edges_of(link).map(edge => Int(edge))
}
