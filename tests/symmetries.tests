// Symmetries that are worked out once, for many targets.

import random
import subgraph { DistinctSearch, MixedDirections, Symmetries, UnknownAnchor }
import tasks

import ./helpers/drawings { one_color, ring, two_rings }
import ./helpers/problems { random_problem, symmetric_problem, undirected, with_anchor }
import ./helpers/runs { Run, distinct_answers, distinct_within, is_same, plain_steps, run }
import ./helpers/searches { anchor_of, graph_of, start_distinct, start_with }
import ./model { Drawing, Problem, accepts }

fn worked_out(
  pattern: Drawing,
  is_directed: Bool = false,
  budget: Int = Int.max_value(),
) -> Symmetries<Int, Int> {
  var symmetries = Symmetries.new(graph_of(pattern, is_directed))
  while symmetries.advance(budget) == :out_of_steps {}
  symmetries
}

fn ring_in(target: Drawing, is_induced: Bool = false) -> Problem {
  undirected(ring(6), target, is_induced)
}

test "a ring's symmetries serve one target after another" {
  budget = each(1, Int.max_value())
  symmetries = worked_out(ring(6), budget: budget)
  is_induced = each(false, true)
  fused = run(start_with(symmetries, ring_in(two_rings(), is_induced)), budget: budget)
  expect fused.answers == [[0, 1, 2, 3, 4, 9], [4, 5, 6, 7, 8, 9]]
  expect plain_steps(ring_in(two_rings())) == 395 and fused.steps <= 395
  expect run(start_with(symmetries, ring_in(ring(6), is_induced)), budget: budget).answers
    == [[0, 1, 2, 3, 4, 5]]
  expect run(start_with(symmetries, ring_in(ring(7), is_induced)), budget: budget).answers == []
  expect start_with(symmetries, ring_in(ring(5), is_induced)).is_finished()
}

test "the work on symmetries keeps to its budget, and running out isn't finishing" {
  steps = worked_out(ring(6)).steps_taken
  for budget in 0..steps {
    var symmetries = Symmetries.new(graph_of(ring(6), false))
    expect symmetries.advance(budget) == :out_of_steps
    expect symmetries.steps_taken == budget and not symmetries.is_finished()
    expect symmetries.advance(steps - budget) == :finished
    expect symmetries.advance(0) == :finished and symmetries.advance(1) == :finished
    expect symmetries.steps_taken == steps
  }
}

test "the empty pattern's symmetries need no step" {
  expect Symmetries.new(graph_of(one_color(0, []), false)).advance(0) == :finished
}

test "symmetries can't be used on a target whose direction differs" {
  expect DistinctSearch.with_symmetries(
    worked_out(ring(3)),
    graph_of(ring(3), true),
    :induced,
  ) fails MixedDirections {}
}

test "with its symmetries known, a search gives the same answers in no more steps than a plain one" (
  seed: u64,
) {
  var rng = random.new(seed)
  for problem in [random_problem(edit rng), symmetric_problem(edit rng)] {
    prepared = run(start_with(worked_out(problem.pattern, problem.is_directed), problem))
    expect prepared.answers == distinct_answers(problem)
    expect prepared.steps <= plain_steps(problem)
  }
}

test "a search finishes symmetries that are partly worked out, and repeats none of their steps" (
  seed: u64,
) {
  var rng = random.new(seed)
  problem = symmetric_problem(edit rng)
  var symmetries = Symmetries.new(graph_of(problem.pattern, problem.is_directed))
  _ = symmetries.advance(rng.below(40))
  whole = run(start_distinct(problem))
  expect run(start_with(symmetries, problem))
    == Run { ..whole, steps: whole.steps - symmetries.steps_taken }
}

test "searches that share their symmetries don't disturb each other" {
  var symmetries = Symmetries.new(graph_of(ring(6), false))
  _ = symmetries.advance(each(10, Int.max_value()))
  problems = [ring_in(two_rings()), ring_in(ring(6)), ring_in(two_rings(), is_induced: true)]
  alone = problems.map(problem => distinct_answers(problem))
  simulate(only: [], () => {
    together = tasks.map(problems, problem => {
      var search = start_with(symmetries, problem), seen = List<List<Int>>()
      while not search.is_finished() {
        if search.advance(9, accepts, accepts) is :found(embedding) { seen.push(embedding) }
        _ = tasks.yield_now()
      }

      seen
    })

    expect together == alone
  })
}

// Anchors

fn worked_out_at(
  problem: Problem,
  pattern_node: Int,
  budget: Int = Int.max_value(),
) -> Symmetries<Int, Int> {
  var symmetries = Symmetries.anchored(graph_of(problem.pattern, problem.is_directed), pattern_node)
  _ = symmetries.advance(budget)
  symmetries
}

test "symmetries for a pattern node serve each target node, in no more steps than a plain search" (
  seed: u64,
) {
  var rng = random.new(seed)
  problem = symmetric_problem(edit rng)
  node = rng.below(problem.pattern.nodes.size)
  symmetries = worked_out_at(problem, node)
  for image in 0..problem.target.nodes.size {
    prepared = run(start_with(symmetries, problem.at(node, image)), budget: 1)
    expect prepared.answers == distinct_answers(problem.at(node, image))
    expect prepared.steps <= plain_steps(problem.at(node, image))
  }
}

test "any of a pattern's symmetries give the same answers, and save steps if they're for that node" (
  seed: u64,
) {
  var rng = random.new(seed)
  bare = symmetric_problem(edit rng)
  problem = if each(false, true) { with_anchor(edit rng, bare) } else { bare }
  whole = run(start_distinct(problem))
  gets_past_anchor = plain_steps(problem) > 2
  for node in 0..problem.pattern.nodes.size {
    symmetries =
      worked_out_at(problem, node, if rng.chance(0.5) { rng.below(40) } else { Int.max_value() })
    saved = if gets_past_anchor and anchor_of(problem)?.pattern_node == node {
      symmetries.steps_taken
    } else {
      0
    }

    expect run(start_with(symmetries, problem)) == Run { ..whole, steps: whole.steps - saved }
  }

  expect run(start_with(worked_out(problem.pattern, problem.is_directed), problem)).answers
    == whole.answers
}

test "symmetries that were worked out with no anchor lose no anchored occurrence" {
  expect run(
    start_with(worked_out(ring(6)), ring_in(two_rings()).at(2, 9)),
    budget: each(1, Int.max_value()),
  ).answers == [[1, 0, 9, 4, 3, 2], [5, 4, 9, 8, 7, 6]]
}

test "a bad anchor is refused in the same way with symmetries" {
  problem = ring_in(two_rings())
  expect worked_out_at(problem, 6) fails UnknownAnchor.pattern_node(6)
  expect worked_out_at(problem, -1) fails UnknownAnchor.pattern_node(-1)

  symmetries = each(worked_out(ring(6)), worked_out_at(problem, 0))
  expect start_with(symmetries, problem.at(6, 10)) fails UnknownAnchor.pattern_node(6)
  expect start_with(symmetries, problem.at(0, 10)) fails UnknownAnchor.target_node(10)
  expect start_with(symmetries, Problem {
    ..problem.at(each(0, 6), 10),
    is_directed: true,
  }) fails MixedDirections {}
}

test "an anchor that doesn't fit is given up before the symmetries of a sum of 64 inputs" {
  sum = Drawing {
    nodes: List.filled_by(127, node => if node < 63 { 1 } else { Int(node) }),
    edges: List.filled_by(126, edge => (edge + 1, edge / 2, 1)),
  }

  problem = Problem { pattern: sum, target: sum, is_directed: true, anchor: (0, 64) }
  expect distinct_within(10, problem) == []

  begun = each(0, 100)
  var for_none = Symmetries.new(graph_of(sum, true))
  _ = for_none.advance(begun)
  for symmetries in [worked_out_at(problem, 0, begun), worked_out_at(problem, 5, begun), for_none] {
    var whole = start_with(symmetries, problem), paused = start_with(symmetries, problem)
    expect whole.advance(9, is_same, is_same) == :finished
    for _ in 0..9 { expect paused.advance(1, is_same, is_same) is not :found(_) }
    expect paused.is_finished()
  }
}

test "any search whose anchored pair is rejected ends in two steps, whatever its symmetries" (
  seed: u64,
) {
  var rng = random.new(seed)
  var problem = symmetric_problem(edit rng)
  (node, image) = (rng.below(problem.pattern.nodes.size), rng.below(problem.target.nodes.size))
  problem.anchor = (node, image)
  problem.target.nodes[image] = 4  // No pattern node has this color.
  nothing = Run { steps: 2 }
  expect plain_steps(problem) == nothing.steps
  expect run(start_distinct(problem)) == nothing
  expect run(start_with(worked_out(problem.pattern, problem.is_directed), problem)) == nothing
  for other in 0..problem.pattern.nodes.size {
    expect run(start_with(worked_out_at(problem, other, rng.below(40)), problem), budget: 1)
      == nothing
  }
}
