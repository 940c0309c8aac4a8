// Gives problems to the package, and runs its searches.

import subgraph { Anchor, DistinctSearch, Graph, Mode, Search }

import ../model { Drawing, Problem, accepts }

pub type ColorSearch = Search<Int, Int, Int, Int>
pub type DistinctColorSearch = DistinctSearch<Int, Int, Int, Int>

pub fn graph_of(drawing: Drawing, is_directed: Bool) -> Graph<Int, Int> {
  if is_directed {
    Graph.directed(drawing.nodes, drawing.edges)
  } else {
    Graph.undirected(drawing.nodes, drawing.edges)
  }
}

pub fn mode_of(problem: Problem) -> Mode {
  if problem.is_induced { :induced } else { :non_induced }
}

pub fn anchor_of(problem: Problem) -> Anchor? {
  (pattern_node, target_node) = try problem.anchor
  Anchor { pattern_node, target_node }
}

pub fn start(problem: Problem) -> ColorSearch {
  pattern = graph_of(problem.pattern, problem.is_directed)
  target = graph_of(problem.target, problem.is_directed)
  anchor = anchor_of(problem) else return Search.new(pattern, target, mode_of(problem))
  Search.anchored(pattern, target, mode_of(problem), anchor)
}

pub fn start_distinct(problem: Problem) -> DistinctColorSearch {
  pattern = graph_of(problem.pattern, problem.is_directed)
  target = graph_of(problem.target, problem.is_directed)
  anchor = anchor_of(problem) else return DistinctSearch.new(pattern, target, mode_of(problem))
  DistinctSearch.anchored(pattern, target, mode_of(problem), anchor)
}

pub fn run_to_end(take search: ColorSearch) -> List<List<Int>> {
  var found = List<List<Int>>()
  while search.next(accepts, accepts) is some(embedding) { found.push(embedding) }
  found
}

pub fn run_distinct(take search: DistinctColorSearch) -> List<List<Int>> {
  var found = List<List<Int>>()
  while search.next(accepts, accepts) is some(embedding) { found.push(embedding) }
  found
}

pub fn steps_to_finish(problem: Problem) -> Int {
  var search = start(problem)
  while search.next(accepts, accepts) is not none {}
  search.steps_taken
}
