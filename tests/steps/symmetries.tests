// Work on a pattern's symmetries saves a distinct search steps, and is never done twice.

import random
import subgraph { Anchor, Symmetries }

import ../helpers/drawings { ring, two_rings }
import ../helpers/problems { random_problem, symmetric_problem, undirected, with_anchor }
import ../helpers/runs { Run, distinct_answers, plain_steps, run }
import ../helpers/searches {
  anchor_of, graph_of, start_distinct, start_with, worked_out, worked_out_at,
}
import ../model { accepts }

test "with its symmetries known, a ring is found in two rings in at most a plain search's 395 steps" {
  expect plain_steps(undirected(ring(6), two_rings())) == 395

  budget = each(1, Int.max_value())
  problem = undirected(ring(6), two_rings(), is_induced: each(false, true))
  expect run(start_with(worked_out(ring(6), budget: budget), problem), budget: budget).steps <= 395
}

test "with its symmetries known, a search gives the same answers in no more steps than a plain one" (
  seed: u64,
) {
  var rng = random.new(seed)
  for problem in [random_problem(edit rng), symmetric_problem(edit rng)] {
    prepared = run(start_with(worked_out(problem.pattern, problem.is_directed), problem))
    expect prepared.answers == distinct_answers(problem)
    expect prepared.steps <= plain_steps(problem)
  }
}

test "a search finishes symmetries that are partly worked out, and repeats none of their steps" (
  seed: u64,
) {
  var rng = random.new(seed)
  problem = symmetric_problem(edit rng)
  var symmetries = Symmetries.new(graph_of(problem.pattern, problem.is_directed))
  _ = symmetries.advance(rng.below(40))
  whole = run(start_distinct(problem))
  expect run(start_with(symmetries, problem))
    == Run { ..whole, steps: whole.steps - symmetries.steps_taken }
}

test "symmetries for a pattern node serve each target node, in no more steps than a plain search" (
  seed: u64,
) {
  var rng = random.new(seed)
  problem = symmetric_problem(edit rng)
  node = rng.below(problem.pattern.nodes.size)
  symmetries = worked_out_at(problem, node)
  for image in 0..problem.target.nodes.size {
    prepared = run(start_with(symmetries, problem.at(node, image)), budget: 1)
    expect prepared.answers == distinct_answers(problem.at(node, image))
    expect prepared.steps <= plain_steps(problem.at(node, image))
  }
}

test "any of a pattern's symmetries give the same answers, and save steps if they're for that node" (
  seed: u64,
) {
  var rng = random.new(seed)
  bare = symmetric_problem(edit rng)
  problem = if each(false, true) { with_anchor(edit rng, bare) } else { bare }
  whole = run(start_distinct(problem))
  gets_past_anchor = plain_steps(problem) > 2
  for node in 0..problem.pattern.nodes.size {
    symmetries =
      worked_out_at(problem, node, if rng.chance(0.5) { rng.below(40) } else { Int.max_value() })
    saved = if gets_past_anchor and anchor_of(problem)?.pattern_node == node {
      symmetries.steps_taken
    } else {
      0
    }

    expect run(start_with(symmetries, problem)) == Run { ..whole, steps: whole.steps - saved }
  }

  expect run(start_with(worked_out(problem.pattern, problem.is_directed), problem)).answers
    == whole.answers
}

test "a distinct search works out its symmetries once for all the target's nodes" {
  problem = undirected(ring(6), two_rings())
  var search = start_distinct(problem)
  for target_node in 0..10 {
    search.restart_at(Anchor { pattern_node: 2, target_node })
    var fresh = start_distinct(problem.at(2, target_node))
    while search.next(accepts, accepts) is not none {}
    while fresh.next(accepts, accepts) is not none {}
    if target_node == 0 {
      expect search.steps_taken() == fresh.steps_taken()
    } else {
      expect search.steps_taken() < fresh.steps_taken()
      expect search.steps_taken() <= plain_steps(problem.at(2, target_node))
    }
  }
}
