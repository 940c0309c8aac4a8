// Why a Shape has just the edges that it was given.

part of shape

spec fn row_of(is_directed: Bool, node: Int, side: Int) -> Int {
  if is_directed { 2 * node + side } else { node }
}

spec fn row_count(graph: Outline) -> Int { row_of(graph.is_directed, graph.node_count, 0) }

// Whether the items from starts[at] up to starts[at + 1] are `expected`.
spec fn is_span(starts: [Int], items: [Int], at: Int, expected: [Int]) -> Bool {
  0 <= at < starts.size - 1
    and 0 <= starts[at] <= starts[at + 1] <= items.size
    and items[starts[at]..starts[at + 1]] == expected
}

spec fn has_rows(graph: Outline, row_starts: [Int], neighbors: [Int]) -> Bool {
  opaque

  row_starts.size == row_count(graph) + 1
    and row_starts.size > 0
    and row_starts[0] == 0
    and row_starts[row_starts.size - 1] == neighbors.size
    and every node in 0..graph.node_count, side in 0..graph.side_count() {
      row = row_of(graph.is_directed, node, side)
      is_span(row_starts, neighbors, row, graph.neighbors(node, side))
    }
}

spec fn has_links(
  graph: Outline,
  row_starts: [Int],
  neighbors: [Int],
  link_starts: [Int],
  edges: [Int],
) -> Bool {
  opaque

  every node in 0..graph.node_count, side in 0..graph.side_count(), link in 0..neighbors.size {
    if is_in_row(row_starts, row_of(graph.is_directed, node, side), link) {
      is_span(link_starts, edges, link, graph.between(node, side, neighbors[link]))
    }
  }
}

spec fn is_in_row(row_starts: [Int], row: Int, link: Int) -> Bool {
  0 <= row < row_starts.size - 1 and row_starts[row] <= link < row_starts[row + 1]
}

// Half edges

spec fn is_same_link(a: HalfEdge, b: HalfEdge) -> Bool {
  a.row == b.row and a.neighbor == b.neighbor
}

spec fn is_earlier_link(a: HalfEdge, b: HalfEdge) -> Bool {
  a.row < b.row or (a.row == b.row and a.neighbor < b.neighbor)
}

spec fn are_in_order(halves: [HalfEdge]) -> Bool {
  every b in 0..halves.size, a in 0..b {
    is_earlier_link(halves[a], halves[b])
      or (is_same_link(halves[a], halves[b]) and halves[a].edge < halves[b].edge)
  }
}

// Whether `half` is an edge with these ends, as it's seen from its source (0) or its target (1).
spec fn is_half(half: HalfEdge, ends: (Int, Int), from: Int, is_directed: Bool) -> Bool {
  if from == 0 {
    half.row == row_of(is_directed, ends.0, 0) and half.neighbor == ends.1
  } else {
    half.row == row_of(is_directed, ends.1, 1) and half.neighbor == ends.0
  }
}

spec fn has_half(
  halves: [HalfEdge],
  edge: Int,
  ends: (Int, Int),
  from: Int,
  is_directed: Bool,
) -> Bool {
  any half in halves { half.edge == edge and is_half(half, ends, from, is_directed) }
}

spec fn are_halves_of(halves: [HalfEdge], ends: [(Int, Int)], is_directed: Bool) -> Bool {
  (every half in halves {
    half.edge < ends.size
      and (is_half(half, ends[half.edge], 0, is_directed)
        or is_half(half, ends[half.edge], 1, is_directed))
  })
    and every edge, pair in ends {
      has_half(halves, edge, pair, 0, is_directed) and has_half(halves, edge, pair, 1, is_directed)
    }
}

// Whether the first half edges have been grouped into links. `link_of` has the link of each.
spec fn are_grouped(
  halves: [HalfEdge],
  link_of: [Int],
  link_starts: [Int],
  neighbors: [Int],
) -> Bool {
  link_of.size <= halves.size
    and neighbors.size == link_starts.size
    and (every link, start in link_starts {
      0 <= start < link_of.size
        and link_of[start] == link
        and neighbors[link] == halves[start].neighbor
    })
    and (every at, link in link_of {
      0 <= link < link_starts.size
        and link_starts[link] <= at
        and is_same_link(halves[at], halves[link_starts[link]])
    })
    and every b in 0..link_starts.size, a in 0..b {
      is_earlier_link(halves[link_starts[a]], halves[link_starts[b]])
    }
}

// Whether each row starts just after the links of the rows before it.
spec fn are_row_starts(halves: [HalfEdge], link_starts: [Int], row_starts: [Int]) -> Bool {
  every row, first in row_starts {
    0 <= first <= link_starts.size and every link, start in link_starts {
      0 <= start < halves.size and (link < first) == (halves[start].row < row)
    }
  }
}

spec fn is_layout(
  graph: Outline,
  halves: [HalfEdge],
  link_of: [Int],
  link_starts: [Int],
  neighbors: [Int],
  row_starts: [Int],
) -> Bool {
  graph.is_valid()
    and are_in_order(halves)
    and are_halves_of(halves, graph.ends, graph.is_directed)
    and link_of.size == halves.size
    and are_grouped(halves, link_of, link_starts, neighbors)
    and row_starts.size == row_count(graph) + 1
    and are_row_starts(halves, link_starts, row_starts)
}

proof fn layout_is_right(
  graph: Outline,
  halves: [HalfEdge],
  link_of: [Int],
  link_starts: [Int],
  neighbors: [Int],
  row_starts: [Int],
) {
  require is_layout(graph, halves, link_of, link_starts, neighbors, row_starts)

  spec edges = halves.map(half => half.edge)

  claim has_rows(graph, row_starts, neighbors)
  claim has_links(graph, row_starts, neighbors, link_starts + [halves.size], edges)

  prove every node in 0..graph.node_count, side in 0..graph.side_count() {
    is_span(
      row_starts,
      neighbors,
      row_of(graph.is_directed, node, side),
      graph.neighbors(node, side),
    )
  } by {
    row_is_right(graph, halves, link_of, link_starts, neighbors, row_starts, node, side)
  }

  prove every node in 0..graph.node_count, side in 0..graph.side_count(), link in 0..neighbors.size {
    if is_in_row(row_starts, row_of(graph.is_directed, node, side), link) {
      is_span(link_starts + [halves.size], edges, link, graph.between(node, side, neighbors[link]))
    }
  } by {
    link_is_right(graph, halves, link_of, link_starts, neighbors, node, side, link)
  }
}

// An edge joins a node to a neighbor just if it has a half edge that says so.
proof fn halves_join(graph: Outline, halves: [HalfEdge], node: Int, side: Int, neighbor: Int) {
  require are_halves_of(halves, graph.ends, graph.is_directed), 0 <= side < graph.side_count()

  spec row = row_of(graph.is_directed, node, side)

  claim every half in halves {
    if half.row == row and half.neighbor == neighbor {
      graph.between(node, side, neighbor).has(half.edge)
    }
  }

  claim every edge in graph.between(node, side, neighbor) {
    any half in halves {
      half.row == row and half.neighbor == neighbor and half.edge == edge
    }
  }

  between_has(graph, node, side, neighbor)
}

proof fn link_is_right(
  graph: Outline,
  halves: [HalfEdge],
  link_of: [Int],
  link_starts: [Int],
  neighbors: [Int],
  node: Int,
  side: Int,
  link: Int,
) {
  require are_in_order(halves), are_halves_of(halves, graph.ends, graph.is_directed)
  require link_of.size == halves.size, are_grouped(halves, link_of, link_starts, neighbors)
  require 0 <= side < graph.side_count(), 0 <= link < link_starts.size
  require halves[link_starts[link]].row == row_of(graph.is_directed, node, side)

  spec edges = halves.map(half => half.edge)
  spec expected = graph.between(node, side, neighbors[link])

  claim is_span(link_starts + [halves.size], edges, link, expected)

  start = link_starts[link]
  end = (link_starts + [halves.size])[link + 1]
  prove every at in 0..halves.size {
    (start <= at < end) == is_same_link(halves[at], halves[start])
  }

  halves_join(graph, halves, node, side, neighbors[link])

  rising_lists_are_equal(edges[start..end], expected)
}

proof fn row_is_right(
  graph: Outline,
  halves: [HalfEdge],
  link_of: [Int],
  link_starts: [Int],
  neighbors: [Int],
  row_starts: [Int],
  node: Int,
  side: Int,
) {
  require is_layout(graph, halves, link_of, link_starts, neighbors, row_starts)
  require graph.has_node(node), 0 <= side < graph.side_count()

  spec row = row_of(graph.is_directed, node, side)

  claim is_span(row_starts, neighbors, row, graph.neighbors(node, side))

  start = row_starts[row]
  end = row_starts[row + 1]
  prove start <= end

  neighbors_have(graph, node, side)
  prove every link in start..end { graph.neighbors(node, side).has(neighbors[link]) } by {
    halves_join(graph, halves, node, side, neighbors[link])
  }

  prove every neighbor in graph.neighbors(node, side) { neighbors[start..end].has(neighbor) } by {
    halves_join(graph, halves, node, side, neighbor)
  }

  rising_lists_are_equal(neighbors[start..end], graph.neighbors(node, side))
}

// Reading a row

proof fn row_is(shape: Shape, node: Int, side: Int) {
  require shape.has_row(node, side)

  spec graph = shape.outline
  spec row = row_of(graph.is_directed, node, side)

  claim is_span(shape.row_starts, shape.neighbors, row, graph.neighbors(node, side))
  claim every link in shape.row_starts[row]..shape.row_starts[row + 1] {
    shape.bundle(link) == graph.between(node, side, shape.neighbors[link])
  }
}

// The rows of the first nodes have as many links as those nodes have neighbors.
proof fn rows_add_up(shape: Shape, node_count: Int) {
  require 0 <= node_count <= shape.node_count
  decreases node_count

  spec graph = shape.outline
  spec total = range_list(0, node_count).sum(node => graph.degree(node))

  claim shape.row_starts.get(row_of(graph.is_directed, node_count, 0)) == total
  claim if node_count == shape.node_count { shape.neighbors.size == total }

  unfold has_rows(graph, shape.row_starts, shape.neighbors)
  if node_count > 0 { rows_add_up(shape, node_count - 1) }
}
