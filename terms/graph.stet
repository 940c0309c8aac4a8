// The terms that claims about a Graph are stated in. Only proofs use them.

part of subgraph

spec fn are_within<E: Exact>(edges: [(Int, Int, E)], node_count: Int) -> Bool {
  every edge in edges { 0 <= edge.0 < node_count and 0 <= edge.1 < node_count }
}

// Whether `node` is an end of that edge, and isn't in the graph.
spec fn is_stray_end<E: Exact>(
  edges: [(Int, Int, E)],
  node_count: Int,
  edge: Int,
  node: Int,
) -> Bool {
  0 <= edge < edges.size
    and (node == edges[edge].0 or node == edges[edge].1)
    and not 0 <= node < node_count
}

spec fn Graph.is_made_of(self, nodes: [N], edges: [(Int, Int, E)]) -> Bool {
  identical(@nodes(), nodes) and identical(@edges(), edges)
}

// The graph without its data.
pub spec fn Graph.outline(self) -> Outline { outline_of(@nodes().size, @edges(), @is_directed) }

// The graph, and which of its nodes and edges have equal data. Each counts as equal to itself.
pub spec fn Graph.as_pattern<N: Owned + Equal, E: Owned + Equal>(self) -> Pattern {
  @as_pattern_at(none)
}

// The same, with just the symmetries that leave an anchor's pattern node in place.
pub spec fn Graph.as_pattern_at<N: Owned + Equal, E: Owned + Equal>(
  self,
  anchor: Anchor?,
) -> Pattern {
  (nodes, edges) = (range_list(0, @nodes().size), range_list(0, @edges().size))
  Pattern {
    outline: @outline(),
    equal: Answers {
      nodes: Fits {
        rows: nodes.map(a => nodes.map(b => a == b or is_found_equal(@nodes()[a], @nodes()[b]))),
      },
      edges: Fits {
        rows: edges.map(
          a => edges.map(b => a == b or is_found_equal(@edges()[a].2, @edges()[b].2))
        ),
      },
    },
    anchor: in_place(anchor?.pattern_node),
  }
}

// A type's own `equals` may panic, and a term has to have a value even then, which here is true.
spec fn is_found_equal<T: Equal>(a: T, b: T) -> Bool {
  if are_equal(a, b) returns answer { answer }
}

// Its nodes, in the order that a search for it matches them.
pub spec fn Graph.matching_order(self) -> [Int] { @matching_order_at(none) }

pub spec fn Graph.matching_order_at(self, anchor: Anchor?) -> [Int] {
  Plan.new(@shape.value, anchor?.pattern_node).order
}

spec fn outline_of<E: Exact>(
  node_count: Int,
  edges: [(Int, Int, E)],
  is_directed: Bool,
) -> Outline {
  Outline { node_count, ends: edges.map(edge => (edge.0, edge.1)), is_directed }
}
