// An anchored search takes steps only near its anchor, and just two if the anchored pair is
// rejected.

import random
import subgraph { Anchor, Symmetries }

import ../helpers/drawings { path, ring, side_by_side }
import ../helpers/molecules { carbon, chain_of, oxygen, sulfur }
import ../helpers/problems { random_problem, symmetric_problem, undirected, with_anchor }
import ../helpers/runs {
  Run, both_within, distinct_within, is_same, plain_steps, run, run_in_place,
}
import ../helpers/searches {
  graph_of, start_distinct, start_either, start_with, worked_out, worked_out_at,
}
import ../model { Drawing, Problem }

test "a group in a chain of 200,000 atoms takes under 1,000 steps" {
  var pattern = path(6), target = path(200_000)
  pattern.nodes[0] = sulfur
  target.nodes[199_999] = sulfur
  expect both_within(1000, undirected(pattern, target).at(5, 199_994))
    == [[199_999, 199_998, 199_997, 199_996, 199_995, 199_994]]
  expect both_within(1000, undirected(pattern, target).at(5, 100_000)) == []
}

test "distant parts of the target cost no steps, wherever the anchor is in a connected pattern" (
  seed: u64,
) {
  var rng = random.new(seed)
  var problem = with_anchor(edit rng, random_problem(edit rng))
  for node in 1..problem.pattern.nodes.size {
    other = rng.below(node)
    problem.pattern.edges.push(if rng.chance(0.5) { (node, other, 3) } else { (other, node, 3) })
  }

  // Both targets are large enough for the pattern, so that neither search is finished at once.
  smaller = Problem { ..problem, target: side_by_side(problem.target, ring(30)) }
  larger = Problem { ..problem, target: side_by_side(problem.target, ring(300)) }
  expect plain_steps(larger) == plain_steps(smaller)
}

test "an anchor that doesn't fit is given up before the symmetries of a sum of 64 inputs" {
  sum = Drawing {
    nodes: List.filled_by(127, node => if node < 63 { 1 } else { Int(node) }),
    edges: List.filled_by(126, edge => (edge + 1, edge / 2, 1)),
  }

  problem = Problem { pattern: sum, target: sum, is_directed: true, anchor: (0, 64) }
  expect distinct_within(10, problem) == []

  begun = each(0, 100)
  var for_none = Symmetries.new(graph_of(sum, true))
  _ = for_none.advance(begun)
  for symmetries in [worked_out_at(problem, 0, begun), worked_out_at(problem, 5, begun), for_none] {
    var whole = start_with(symmetries, problem), paused = start_with(symmetries, problem)
    expect whole.advance(9, is_same, is_same) == :finished
    for _ in 0..9 { expect paused.advance(1, is_same, is_same) is not :found(_) }
    expect paused.is_finished()
  }
}

test "any search whose anchored pair is rejected ends in two steps, whatever its symmetries" (
  seed: u64,
) {
  var rng = random.new(seed)
  var problem = symmetric_problem(edit rng)
  (node, image) = (rng.below(problem.pattern.nodes.size), rng.below(problem.target.nodes.size))
  problem.anchor = (node, image)
  problem.target.nodes[image] = 4  // No pattern node has this color.
  nothing = Run { steps: 2 }
  expect plain_steps(problem) == nothing.steps
  expect run(start_distinct(problem)) == nothing
  expect run(start_with(worked_out(problem.pattern, problem.is_directed), problem)) == nothing
  for other in 0..problem.pattern.nodes.size {
    expect run(start_with(worked_out_at(problem, other, rng.below(40)), problem), budget: 1)
      == nothing
  }
}

test "a search for one node takes two steps at each restart, whether or not the node fits" {
  var search = start_either(undirected(chain_of([oxygen]), chain_of([oxygen, carbon, oxygen])))
  expected: List<List<List<Int>>> = [[[0]], [], [[2]]]
  for target_node, answers in expected {
    search.restart_at(Anchor { pattern_node: 0, target_node })
    expect run_in_place(edit search, :labels) == Run { answers, steps: 2 }
  }
}
