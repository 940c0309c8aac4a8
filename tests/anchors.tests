// Searches at one node.

import random
import subgraph { Anchor, DistinctSearch, MixedDirections, Search, UnknownAnchor }

import ./helpers/drawings { one_color, path, ring, two_rings }
import ./helpers/molecules { carbon, nitrogen, oxygen }
import ./helpers/problems { directed, larger_problem, random_problem, undirected, with_anchor }
import ./helpers/runs { anything, both_within, plain_answers }
import ./helpers/searches { graph_of, start, start_distinct, start_with, worked_out, worked_out_at }
import ./model { Drawing, Problem, in_order }

fn answers(problem: Problem) -> List<List<Int>> { both_within(1000, problem) }

test "an optimizer asks whether (x * c) / c is at one node" {
  (input, constant, multiply, divide) = (1, 2, 3, 4)
  (left, right) = (1, 2)
  pattern = Drawing {
    nodes: [anything, constant, multiply, divide],
    edges: [(0, 2, left), (2, 3, left), (1, 2, right), (1, 3, right)],
  }

  var target = Drawing {
    nodes: [input, constant, multiply, divide, multiply, divide],
    edges: [(0, 2, left), (2, 3, left), (3, 4, left), (4, 5, left)],
  }

  for node in 2..=5 { target.edges.push((1, node, right)) }
  problem = directed(pattern, target)
  expect answers(problem.at(3, 3)) == [[0, 1, 2, 3]]
  expect answers(problem.at(3, 5)) == [[3, 1, 4, 5]]
  expect answers(problem.at(3, 4)) == []
  expect answers(problem.at(1, 1)) == [[0, 1, 2, 3], [3, 1, 4, 5]]
}

test "an anchored search keeps to its mode and its node predicate" {
  nodes: List<Int> = [oxygen, carbon, nitrogen]
  problem = undirected(Drawing { ..path(3), nodes }, Drawing { ..ring(3), nodes })
  expect answers(problem.at(0, 0)) == [[0, 1, 2]]
  expect answers(Problem { ..problem.at(0, 0), is_induced: true }) == []
  expect answers(problem.at(0, 1)) == []
}

fn lone_atoms() -> Problem {
  undirected(
    Drawing { nodes: [oxygen, carbon], edges: [] },
    Drawing { nodes: [carbon, oxygen, carbon, oxygen], edges: [] },
  )
}

test "a part of the pattern that isn't joined to the anchor can be anywhere" {
  expect answers(lone_atoms().at(0, 3)) == [[3, 0], [3, 2]]
  expect answers(lone_atoms().at(1, 2)) == [[1, 2], [3, 2]]
}

fn set_up(problem: Problem, is_distinct: Bool) {
  if is_distinct { _ = start_distinct(problem) } else { _ = start(problem) }
}

test "an anchor's missing node is refused, and the pattern's is named first" {
  (problem, is_distinct) = (lone_atoms(), each(false, true))
  expect set_up(problem.at(2, 0), is_distinct) fails UnknownAnchor.pattern_node(2)
  expect set_up(problem.at(0, 4), is_distinct) fails UnknownAnchor.target_node(4)
  expect set_up(problem.at(0, -1), is_distinct) fails UnknownAnchor.target_node(-1)
  expect set_up(problem.at(2, 4), is_distinct) fails UnknownAnchor.pattern_node(2)
  empty = undirected(one_color(0, []), problem.target)
  expect set_up(empty.at(0, 0), is_distinct) fails UnknownAnchor.pattern_node(0)

  far = each(-1, Int.min_value(), Int.max_value())
  expect set_up(problem.at(far, 0), is_distinct) fails UnknownAnchor.pattern_node(_)
  expect set_up(problem.at(0, far), is_distinct) fails UnknownAnchor.target_node(_)
}

test "a refused anchor's message says which node and which graph" {
  expect "{UnknownAnchor.pattern_node(2)}" == "the anchor names node 2, which isn't in the pattern"
  expect "{UnknownAnchor.target_node(-1)}" == "the anchor names node -1, which isn't in the target"
}

test "a pattern that's too large needs no step, but its anchor is still checked" {
  swapped = undirected(lone_atoms().target, lone_atoms().pattern)
  expect start(swapped.at(0, 0)).is_finished() and start_distinct(swapped.at(0, 0)).is_finished()
  expect set_up(swapped.at(0, 2), each(false, true)) fails UnknownAnchor.target_node(2)
}

test "mixed directions are reported before a missing node" {
  is_directed = each(false, true)
  (pattern, target) = (graph_of(path(2), is_directed), graph_of(path(2), not is_directed))
  anchor = Anchor { pattern_node: each(0, 2), target_node: each(0, 2) }
  expect Search.anchored(pattern, target, :induced, anchor) fails MixedDirections {}
  expect DistinctSearch.anchored(pattern, target, :induced, anchor) fails MixedDirections {}
}

test "a bad anchor is refused in the same way with symmetries" {
  problem = undirected(ring(6), two_rings())
  expect worked_out_at(problem, 6) fails UnknownAnchor.pattern_node(6)
  expect worked_out_at(problem, -1) fails UnknownAnchor.pattern_node(-1)

  symmetries = each(worked_out(ring(6)), worked_out_at(problem, 0))
  expect start_with(symmetries, problem.at(6, 10)) fails UnknownAnchor.pattern_node(6)
  expect start_with(symmetries, problem.at(0, 10)) fails UnknownAnchor.target_node(10)
  expect start_with(symmetries, Problem {
    ..problem.at(each(0, 6), 10),
    is_directed: true,
  }) fails MixedDirections {}
}

test "an anchored search finds what trying every assignment does, in order" (seed: u64) {
  var rng = random.new(seed)
  for _ in 0..5 {
    problem = with_anchor(edit rng, random_problem(edit rng))
    expect plain_answers(problem) == in_order(problem, model.embeddings(problem))
  }
}

test "an anchored search for six to twelve nodes finds what the model does, in order" (seed: u64) {
  var rng = random.new(seed)
  problem = with_anchor(edit rng, larger_problem(edit rng))
  expect plain_answers(problem) == in_order(problem, model.embeddings_node_by_node(problem))
}

test "one pattern node at each target node in turn gives what no anchor does" (seed: u64) {
  var rng = random.new(seed)
  problem = random_problem(edit rng)
  node = rng.below(problem.pattern.nodes.size)
  var found = List<List<Int>>()
  for image in 0..problem.target.nodes.size { found += plain_answers(problem.at(node, image)) }
  expect in_order(problem, found) == plain_answers(problem)
}
