// Budgets, pauses and copies, none of which may change what a search gives.

import random
import subgraph { Mode, Search }
import tasks

import ./helpers/drawings { clique, one_color, path, ring }
import ./helpers/outages { accepts_if_up }
import ./helpers/problems { random_problem, symmetric_problem, undirected, with_anchor }
import ./helpers/runs { run }
import ./helpers/searches { AnySearch, graph_of, start, start_distinct }
import ./model { accepts }

test "a budget of nothing changes nothing" {
  var search = start(undirected(path(2), path(2)))
  expect search.advance(0, accepts, accepts) == :out_of_steps
  expect search.steps_taken() == 0
  expect run(search).answers == [[0, 1], [1, 0]]
}

test "a finished search says so, whatever the budget" {
  var search = start(undirected(path(2), path(2)))
  while search.next(accepts, accepts) is not none {}
  steps = search.steps_taken()
  expect search.advance(each(0, 1, Int.max_value()), accepts, accepts) == :finished
  expect search.next(accepts, accepts) is none
  expect search.is_finished() and search.steps_taken() == steps
}

test "a search that ends on its budget's last step has finished" {
  var whole = start(undirected(ring(3), ring(4)))
  expect whole.next(accepts, accepts) is none

  var exact = start(undirected(ring(3), ring(4))), short = start(undirected(ring(3), ring(4)))
  expect exact.advance(whole.steps_taken(), accepts, accepts) == :finished
  expect short.advance(whole.steps_taken() - 1, accepts, accepts) == :out_of_steps
}

test "a hopeless search comes back when its budget is spent" {
  // The last pattern node fits nothing, which shows only after each of the 30! / 10! ways to start.
  var pattern = one_color(21, [])
  pattern.nodes[20] = 2
  var search = start(undirected(pattern, clique(30)))
  expect search.advance(5000, accepts, accepts) == :out_of_steps
  expect search.steps_taken() == 5000 and not search.is_finished()
}

test "pausing never changes the sequence, or overspends a budget" (seed: u64) {
  var rng = random.new(seed)
  var problem = random_problem(edit rng)
  if each(false, true) { problem = with_anchor(edit rng, problem) }
  var whole = start(problem), expected = List<(List<Int>, Int)>()
  while whole.next(accepts, accepts) is some(found) { expected.push((found, whole.steps_taken())) }

  var search = start(problem), seen = List<(List<Int>, Int)>()
  loop {
    budget = rng.below(5)
    limit = search.steps_taken() + budget
    progress = search.advance(budget, accepts, accepts)
    expect search.steps_taken() <= limit
    match progress {
      :found(found) => seen.push((found, search.steps_taken()))
      :out_of_steps => expect search.steps_taken() == limit
      :finished => break
    }
  }

  expect seen == expected and search.steps_taken() == whole.steps_taken()
}

test "a copy of a paused search carries on by itself" {
  all = run(start(undirected(path(3), ring(4)))).answers
  var search = start(undirected(path(3), ring(4)))
  expect search.next(accepts, accepts) == all[0]
  saved = copy search
  expect search.next(accepts, accepts) == all[1]
  expect run(saved).answers == all[1..]
  expect run(search).answers == all[2..]
}

test "searches that share their graphs don't disturb each other" {
  pattern = graph_of(path(3), false)
  target = graph_of(one_color(4, [(0, 1), (1, 2), (2, 0), (2, 3)]), false)
  modes: List<Mode> = [:induced, :non_induced, :induced]
  alone = modes.map(mode => run(:plain(Search.new(pattern, target, mode))).answers)
  simulate(only: [], () => {
    together = tasks.map(modes, mode => {
      var search = Search.new(pattern, target, mode), seen = List<List<Int>>()
      while not search.is_finished() {
        if search.advance(2, accepts, accepts) is :found(embedding) { seen.push(embedding) }
        _ = tasks.yield_now()
      }

      seen
    })

    expect together == alone
  })
}

// Each embedding with the steps that were taken by then, and last of all the steps to finish.
fn timeline(take search: AnySearch) -> List<(List<Int>?, Int)> {
  var events = List<(List<Int>?, Int)>()
  while search.next(accepts, accepts) is some(found) { events.push((found, search.steps_taken())) }
  events + [(none, search.steps_taken())]
}

test "no pause or failure changes a distinct search's sequence or steps, or overspends" (
  seed: u64,
) {
  var rng = random.new(seed)
  var problem = symmetric_problem(edit rng)
  if each(false, true) { problem = with_anchor(edit rng, problem) }
  var search = start_distinct(problem), seen = List<(List<Int>?, Int)>()
  loop {
    (budget, nodes_up, edges_up) = (rng.below(5), rng.chance(0.7), rng.chance(0.7))
    limit = search.steps_taken() + budget
    progress = search.advance(
      budget,
      (a, b) => accepts_if_up(nodes_up, a, b),
      (a, b) => accepts_if_up(edges_up, a, b),
    ) catch _ {
      expect search.steps_taken() < limit
      continue
    }

    expect search.steps_taken() <= limit
    match progress {
      :found(found) => seen.push((found, search.steps_taken()))
      :out_of_steps => expect search.steps_taken() == limit and not search.is_finished()
      :finished => break
    }
  }

  expect search.advance(1, accepts, accepts) == :finished
  expect seen + [(none, search.steps_taken())] == timeline(start_distinct(problem))
}

test "a distinct search can be copied after any step, even while it works on its symmetries" {
  var search = start_distinct(undirected(ring(4), clique(5)))
  var rest = timeline(search)
  expect rest.size == 15 + 1
  while not search.is_finished() {
    if search.advance(1, accepts, accepts) is :found(_) { _ = rest.remove(0) }
    expect timeline(search) == rest
  }
}
