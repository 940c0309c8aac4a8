// A search for a pattern that's larger than its target takes no step.

import random
import subgraph { Anchor }

import ../helpers/drawings { clique, one_color, path, ring }
import ../helpers/problems { random_problem, undirected }
import ../helpers/runs { plain_answers }
import ../helpers/searches { start, start_distinct }
import ../model { accepts }

test "a pattern that's too large is given up at once" {
  expect plain_answers(undirected(one_color(31, []), one_color(30, []))) == []
}

test "a loop counts as a whole edge, though it has both ends at one node" {
  pattern = one_color(1, [(0, 0), (0, 0)])
  var search = start(undirected(pattern, path(2)))
  expect search.advance(0, accepts, accepts) == :finished
}

test "a pattern with one node or one edge too many is finished before its first step" (seed: u64) {
  var rng = random.new(seed)
  var problem = random_problem(edit rng)
  if each(false, true) {
    problem.pattern.nodes.grow_to(problem.target.nodes.size + 1, 3)
  } else {
    // Parallel loops take the least room that an edge can.
    problem.pattern.edges = List.filled(problem.target.edges.size + 1, (0, 0, 3))
  }

  expect start(problem).is_finished()
}

test "a pattern with more pairs of neighbors, or more edges that aren't loops, needs no step" {
  (pattern, target) = each(
    (path(3), one_color(3, [(0, 1), (0, 1)])),
    (one_color(2, [(0, 1), (0, 1)]), one_color(2, [(0, 1), (0, 0)])),
  )
  expect start(undirected(pattern, target)).is_finished()
}

test "a distinct search for a pattern that's too large is finished before its first step" {
  (pattern, target) = each((ring(6), ring(5)), (clique(5), ring(6)))
  var search = start_distinct(undirected(pattern, target))
  expect search.is_finished()
  expect search.advance(each(0, 9), accepts, accepts) == :finished and search.steps_taken() == 0
}

test "a restarted search for a pattern that's too large needs no step" {
  problem = undirected(path(3), path(2))
  var plain = start(problem), distinct = start_distinct(problem)
  plain.restart_at(Anchor { pattern_node: 0, target_node: 0 })
  distinct.restart_at(Anchor { pattern_node: 0, target_node: 0 })
  expect plain.is_finished() and distinct.is_finished()
}
