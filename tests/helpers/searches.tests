// Sets up the package's searches for a problem.

import subgraph { Anchor, DistinctSearch, Graph, Mode, Progress, Search, Symmetries }

import ../model { Drawing, Problem }

pub fn graph_of(drawing: Drawing, is_directed: Bool) -> Graph<Int, Int> {
  if is_directed {
    Graph.directed(drawing.nodes, drawing.edges)
  } else {
    Graph.undirected(drawing.nodes, drawing.edges)
  }
}

pub fn mode_of(problem: Problem) -> Mode {
  if problem.is_induced { :induced } else { :non_induced }
}

pub fn anchor_of(problem: Problem) -> Anchor? {
  (pattern_node, target_node) = try problem.anchor
  Anchor { pattern_node, target_node }
}

pub fn start(problem: Problem) -> AnySearch {
  pattern = graph_of(problem.pattern, problem.is_directed)
  target = graph_of(problem.target, problem.is_directed)
  mode = mode_of(problem)
  anchor = anchor_of(problem) else return :plain(Search.new(pattern, target, mode))
  :plain(Search.anchored(pattern, target, mode, anchor))
}

pub fn start_distinct(problem: Problem) -> AnySearch {
  pattern = graph_of(problem.pattern, problem.is_directed)
  target = graph_of(problem.target, problem.is_directed)
  mode = mode_of(problem)
  anchor = anchor_of(problem) else return :distinct(DistinctSearch.new(pattern, target, mode))
  :distinct(DistinctSearch.anchored(pattern, target, mode, anchor))
}

// Has the test run twice, with a plain search and with a distinct one.
pub fn start_either(problem: Problem) -> AnySearch {
  if each(false, true) { start_distinct(problem) } else { start(problem) }
}

// Finished symmetries for searches with no anchor, worked out with this budget for each call.
pub fn worked_out(
  pattern: Drawing,
  is_directed: Bool = false,
  budget: Int = Int.max_value(),
) -> Symmetries<Int, Int> {
  var symmetries = Symmetries.new(graph_of(pattern, is_directed))
  while symmetries.advance(budget) == :out_of_steps {}
  symmetries
}

// Symmetries for an anchored node, worked out as far as one call with this budget gets.
pub fn worked_out_at(
  problem: Problem,
  pattern_node: Int,
  budget: Int = Int.max_value(),
) -> Symmetries<Int, Int> {
  var symmetries = Symmetries.anchored(graph_of(problem.pattern, problem.is_directed), pattern_node)
  _ = symmetries.advance(budget)
  symmetries
}

pub fn start_with(symmetries: Symmetries<Int, Int>, problem: Problem) -> AnySearch {
  target = graph_of(problem.target, problem.is_directed)
  mode = mode_of(problem)
  if anchor_of(problem) is some(anchor) {
    :distinct(DistinctSearch.anchored_with_symmetries(symmetries, target, mode, anchor))
  } else {
    :distinct(DistinctSearch.with_symmetries(symmetries, target, mode))
  }
}

// A search of either kind, so that one test or helper serves both. Its methods only forward.
pub type AnySearch =
  | plain(Search<Int, Int, Int, Int>)
  | distinct(DistinctSearch<Int, Int, Int, Int>)

pub fn AnySearch.advance<E>(
  edit self,
  budget: Int,
  nodes_match: fn(Int, Int) -> Bool fails E,
  edges_match: fn(Int, Int) -> Bool fails E,
) -> Progress fails E {
  match edit self {
    :plain(search) => search.advance(budget, nodes_match, edges_match)
    :distinct(search) => search.advance(budget, nodes_match, edges_match)
  }
}

pub fn AnySearch.next<E>(
  edit self,
  nodes_match: fn(Int, Int) -> Bool fails E,
  edges_match: fn(Int, Int) -> Bool fails E,
) -> List<Int>? fails E {
  match edit self {
    :plain(search) => search.next(nodes_match, edges_match)
    :distinct(search) => search.next(nodes_match, edges_match)
  }
}

pub fn AnySearch.restart_at(edit self, anchor: Anchor) {
  match edit self {
    :plain(search) => search.restart_at(anchor)
    :distinct(search) => search.restart_at(anchor)
  }
}

pub fn AnySearch.steps_taken(self) -> Int {
  match self {
    :plain(search) => search.steps_taken
    :distinct(search) => search.steps_taken
  }
}

pub fn AnySearch.is_finished(self) -> Bool {
  match self {
    :plain(search) => search.is_finished()
    :distinct(search) => search.is_finished()
  }
}
