// Searches that are restarted at another anchor.

import random
import subgraph { Anchor, UnknownAnchor }

import ./helpers/drawings { path }
import ./helpers/problems { random_problem, symmetric_problem, undirected, with_anchor }
import ./helpers/runs { distinct_answers, is_same, run, run_in_place }
import ./helpers/searches { anchor_of, start, start_distinct, start_either, start_with, worked_out }
import ./model { accepts }

test "a restarted search is as good as a new one, wherever it had got to" (seed: u64) {
  var rng = random.new(seed)
  bare = if rng.chance(0.5) { random_problem(edit rng) } else { symmetric_problem(edit rng) }
  first = if rng.chance(0.5) { bare } else { with_anchor(edit rng, bare) }
  var plain = start(first), distinct = start_distinct(first)
  for _ in 0..6 {
    for _ in 0..rng.below(1 << rng.below(9)) {
      _ = plain.advance(1, accepts, accepts)
      _ = distinct.advance(1, accepts, accepts)
    }

    problem = with_anchor(edit rng, bare)
    anchor = anchor_of(problem) else panic("it was given an anchor")
    plain.restart_at(anchor)
    distinct.restart_at(anchor)
    expect plain.steps_taken() == 0 and distinct.steps_taken() == 0
    expect run(plain) == run(start(problem))
    expect run(distinct).answers == distinct_answers(problem)
  }
}

test "restarting a copy of a search doesn't disturb the original" {
  var original = start_either(undirected(path(2), path(3)))
  expect original.next(is_same, is_same) == [0, 1]

  var restarted = copy original
  restarted.restart_at(Anchor { pattern_node: 0, target_node: 1 })
  expect run(restarted, :labels).answers == [[1, 0], [1, 2]]

  rest: List<List<Int>> = if original is :plain(_) { [[1, 0], [1, 2], [2, 1]] } else { [[1, 2]] }
  expect run(original, :labels).answers == rest
}

test "symmetries that were for no anchor, or for another node, lose a restarted search nothing" {
  var search = start_with(worked_out(path(3)), undirected(path(3), path(3)))
  expect run_in_place(edit search, :labels).answers == [[0, 1, 2]]
  search.restart_at(Anchor { pattern_node: 0, target_node: 2 })
  expect run_in_place(edit search, :labels).answers == [[2, 1, 0]]
  search.restart_at(Anchor { pattern_node: 1, target_node: 1 })
  expect run_in_place(edit search, :labels).answers == [[0, 1, 2]]
  search.restart_at(Anchor { pattern_node: 0, target_node: 0 })
  expect run_in_place(edit search, :labels).answers == [[0, 1, 2]]
}

test "a restart at a missing node is refused, and the search carries on as it was" {
  problem = undirected(path(2), path(3))
  var plain = start(problem), distinct = start_distinct(problem)
  expect plain.next(accepts, accepts) == [0, 1] and distinct.next(accepts, accepts) == [0, 1]

  neither = Anchor { pattern_node: 2, target_node: 3 }
  expect plain.restart_at(neither) fails UnknownAnchor.pattern_node(2)
  expect distinct.restart_at(neither) fails UnknownAnchor.pattern_node(2)

  no_target = Anchor { pattern_node: 1, target_node: -1 }
  expect plain.restart_at(no_target) fails UnknownAnchor.target_node(-1)
  expect distinct.restart_at(no_target) fails UnknownAnchor.target_node(-1)

  expect run(plain).answers == [[1, 0], [1, 2], [2, 1]] and run(distinct).answers == [[1, 2]]
}

test "restarts find a group at just one of 400,000 atoms, with a budget of 1 for each call" {
  var problem = undirected(path(6), path(400_000))
  problem.pattern.nodes[0] = 2
  problem.target.nodes[399_999] = 2
  var search = start_either(problem)
  var found = List<(Int, List<Int>)>()
  for target_node in 0..400_000 {
    search.restart_at(Anchor { pattern_node: 5, target_node })
    loop {
      progress = search.advance(1, accepts, accepts)
      if progress is :found(embedding) { found.push((target_node, embedding)) }
      if progress is :finished { break }
    }
  }

  expect found == [(399_994, [399_999, 399_998, 399_997, 399_996, 399_995, 399_994])]
}
