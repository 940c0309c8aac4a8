// Symmetries that are worked out once, for many targets.

import random
import subgraph { DistinctSearch, MixedDirections, Symmetries }
import tasks

import ./model { Drawing, Problem, accepts }
import ./problems {
  DistinctColorSearch, graph_of, plain, random_problem, ring, run_distinct, start_distinct,
  steps_to_finish, symmetric_problem, two_rings,
}

fn worked_out(
  pattern: Drawing,
  is_directed: Bool = false,
  budget: Int = Int.max_value(),
) -> Symmetries<Int, Int> {
  var symmetries = Symmetries.new(graph_of(pattern, is_directed))
  while symmetries.advance(budget) == :out_of_steps {}
  symmetries
}

fn start_with(symmetries: Symmetries<Int, Int>, problem: Problem) -> DistinctColorSearch {
  target = graph_of(problem.target, problem.is_directed)
  DistinctSearch.with_symmetries(
    symmetries,
    target,
    if problem.is_induced { :induced } else { :non_induced },
  )
}

data Run { embeddings: List<List<Int>> = [], steps: Int = 0 }

fn run(take search: DistinctColorSearch, budget: Int = Int.max_value()) -> Run {
  var embeddings = List<List<Int>>()
  while not search.is_finished() {
    if search.advance(budget, accepts, accepts) is :found(embedding) { embeddings.push(embedding) }
  }

  Run { embeddings, steps: search.steps_taken }
}

fn ring_in(target: Drawing, is_induced: Bool = false) -> Problem {
  Problem { pattern: ring(6), target, is_directed: false, is_induced }
}

test "a ring's symmetries serve one target after another" {
  budget = each(1, Int.max_value())
  symmetries = worked_out(ring(6), budget: budget)
  is_induced = each(false, true)
  fused = run(start_with(symmetries, ring_in(two_rings(), is_induced)), budget)
  expect fused.embeddings == [[0, 1, 2, 3, 4, 9], [4, 5, 6, 7, 8, 9]]
  expect steps_to_finish(ring_in(two_rings())) == 395 and fused.steps <= 395
  expect run(start_with(symmetries, ring_in(ring(6), is_induced)), budget).embeddings
    == [[0, 1, 2, 3, 4, 5]]
  expect run(start_with(symmetries, ring_in(ring(7), is_induced)), budget).embeddings == []
  expect start_with(symmetries, ring_in(ring(5), is_induced)).is_finished()
}

test "the work on symmetries keeps to its budget, and running out isn't finishing" {
  steps = worked_out(ring(6)).steps_taken
  for budget in 0..steps {
    var symmetries = Symmetries.new(graph_of(ring(6), false))
    expect symmetries.advance(budget) == :out_of_steps
    expect symmetries.steps_taken == budget and not symmetries.is_finished()
    expect symmetries.advance(steps - budget) == :finished
    expect symmetries.advance(0) == :finished and symmetries.advance(1) == :finished
    expect symmetries.steps_taken == steps
  }
}

test "the empty pattern's symmetries need no step" {
  expect Symmetries.new(graph_of(plain(0, []), false)).advance(0) == :finished
}

test "symmetries can't be used on a target whose direction differs" {
  expect DistinctSearch.with_symmetries(
    worked_out(ring(3)),
    graph_of(ring(3), true),
    :induced,
  ) fails MixedDirections {}
}

test "with its symmetries known, a search gives the same answers in no more steps than a plain one" (
  seed: u64,
) {
  var rng = random.new(seed)
  for problem in [random_problem(edit rng), symmetric_problem(edit rng)] {
    prepared = run(start_with(worked_out(problem.pattern, problem.is_directed), problem))
    expect prepared.embeddings == run_distinct(start_distinct(problem))
    expect prepared.steps <= steps_to_finish(problem)
  }
}

test "a search finishes symmetries that are partly worked out, and repeats none of their steps" (
  seed: u64,
) {
  var rng = random.new(seed)
  problem = symmetric_problem(edit rng)
  var symmetries = Symmetries.new(graph_of(problem.pattern, problem.is_directed))
  _ = symmetries.advance(rng.below(40))
  whole = run(start_distinct(problem))
  expect run(start_with(symmetries, problem))
    == Run { ..whole, steps: whole.steps - symmetries.steps_taken }
}

test "searches that share their symmetries don't disturb each other" {
  var symmetries = Symmetries.new(graph_of(ring(6), false))
  _ = symmetries.advance(each(10, Int.max_value()))
  problems = [ring_in(two_rings()), ring_in(ring(6)), ring_in(two_rings(), is_induced: true)]
  alone = problems.map(problem => run_distinct(start_distinct(problem)))
  simulate(only: [], () => {
    together = tasks.map(problems, problem => {
      var search = start_with(symmetries, problem), seen = List<List<Int>>()
      while not search.is_finished() {
        if search.advance(9, accepts, accepts) is :found(embedding) { seen.push(embedding) }
        _ = tasks.yield_now()
      }

      seen
    })

    expect together == alone
  })
}
