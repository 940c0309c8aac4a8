// Making a graph, and reading it back.

import subgraph { Graph, UnknownNode }

test "a graph keeps its data as it was given" {
  graph = Graph<Text, Int>.directed(["a", "b"], [(1, 0, 7), (0, 0, 8)])
  expect graph.is_directed
  expect graph.nodes() == ["a", "b"]
  expect graph.edges() == [(1, 0, 7), (0, 0, 8)]
}

test "an edge to a node that isn't there is refused" {
  stray = each(-1, 2, Int.min_value(), Int.max_value())
  expect Graph.directed([0, 0], [(0, 1, 0), (stray, 1, 0)]) fails UnknownNode { edge: 1, node }
    and node == stray
  expect Graph.undirected([0, 0], [(1, stray, 0)]) fails UnknownNode { edge: 0, node }
    and node == stray
}

type Node = Int where 0 <= it < 5

test "the edges between two nodes are those that were given" (
  ends: List<(Node, Node)>,
  is_directed: Bool,
) {
  nodes = List.filled(5, ())
  edges = ends.map(((a, b)) => (Int(a), Int(b), ()))
  graph = if is_directed { Graph.directed(nodes, edges) } else { Graph.undirected(nodes, edges) }
  for a in 0..5 {
    for b in 0..5 {
      var expected = List<Int>()
      for edge, pair in ends {
        if pair == (a, b) or (not is_directed and pair == (b, a)) { expected.push(edge) }
      }

      expect graph.edges_between(a, b) == expected
    }
  }
}

expect "{UnknownNode { edge: 1, node: 9 }}" == "edge 1 names node 9, which isn't in the graph"
