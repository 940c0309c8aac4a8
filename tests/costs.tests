// A budget only counts steps, so these test what one step costs when a link has many edges.

import subgraph { Graph, Search }
import tasks

test "thousands of parallel edges are paired in little memory" {
  bundle = Graph.directed([0, 0], List.filled(5000, (0, 1, 0)))
  progress = tasks.isolated(limits: tasks.Limits { memory: 2 << 20 }, () => {
    var search = Search.new(bundle, bundle, :induced)
    search.advance(2, (a, b) => a == b, (a, b) => a == b)
  })

  expect progress == :found([0, 1])
}
