// Symmetries that are worked out once, for many targets.

import subgraph { DistinctSearch, MixedDirections, Symmetries }
import tasks

import ./helpers/drawings { one_color, ring, two_rings }
import ./helpers/problems { undirected }
import ./helpers/runs { distinct_answers, run }
import ./helpers/searches { graph_of, start_with, worked_out }
import ./model { Drawing, Problem, accepts }

fn ring_in(target: Drawing, is_induced: Bool = false) -> Problem {
  undirected(ring(6), target, is_induced)
}

test "a ring's symmetries serve one target after another" {
  budget = each(1, Int.max_value())
  symmetries = worked_out(ring(6), budget: budget)
  is_induced = each(false, true)
  fused = run(start_with(symmetries, ring_in(two_rings(), is_induced)), budget: budget)
  expect fused.answers == [[0, 1, 2, 3, 4, 9], [4, 5, 6, 7, 8, 9]]
  expect run(start_with(symmetries, ring_in(ring(6), is_induced)), budget: budget).answers
    == [[0, 1, 2, 3, 4, 5]]
  expect run(start_with(symmetries, ring_in(ring(7), is_induced)), budget: budget).answers == []
  expect start_with(symmetries, ring_in(ring(5), is_induced)).is_finished()
}

test "the work on symmetries keeps to its budget, and running out isn't finishing" {
  steps = worked_out(ring(6)).steps_taken
  for budget in 0..steps {
    var symmetries = Symmetries.new(graph_of(ring(6), false))
    expect symmetries.advance(budget) == :out_of_steps
    expect symmetries.steps_taken == budget and not symmetries.is_finished()
    expect symmetries.advance(steps - budget) == :finished
    expect symmetries.advance(0) == :finished and symmetries.advance(1) == :finished
    expect symmetries.steps_taken == steps
  }
}

test "the empty pattern's symmetries need no step" {
  expect Symmetries.new(graph_of(one_color(0, []), false)).advance(0) == :finished
}

test "symmetries can't be used on a target whose direction differs" {
  expect DistinctSearch.with_symmetries(
    worked_out(ring(3)),
    graph_of(ring(3), true),
    :induced,
  ) fails MixedDirections {}
}

test "searches that share their symmetries don't disturb each other" {
  var symmetries = Symmetries.new(graph_of(ring(6), false))
  _ = symmetries.advance(each(10, Int.max_value()))
  problems = [ring_in(two_rings()), ring_in(ring(6)), ring_in(two_rings(), is_induced: true)]
  alone = problems.map(problem => distinct_answers(problem))
  simulate(only: [], () => {
    together = tasks.map(problems, problem => {
      var search = start_with(symmetries, problem), seen = List<List<Int>>()
      while not search.is_finished() {
        if search.advance(9, accepts, accepts) is :found(embedding) { seen.push(embedding) }
        _ = tasks.yield_now()
      }

      seen
    })

    expect together == alone
  })
}

test "symmetries that were worked out with no anchor lose no anchored occurrence" {
  expect run(
    start_with(worked_out(ring(6)), ring_in(two_rings()).at(2, 9)),
    budget: each(1, Int.max_value()),
  ).answers == [[1, 0, 9, 4, 3, 2], [5, 4, 9, 8, 7, 6]]
}
