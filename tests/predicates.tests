// Predicates that fail, change their minds or tell equal data apart.

import random
import subgraph { Anchor, DistinctSearch, Graph }

import ./helpers/drawings { path }
import ./helpers/molecules { carbon, chain_of, oxygen }
import ./helpers/outages { Unavailable, accepts_if_up }
import ./helpers/problems { random_problem, symmetric_problem, undirected, with_anchor }
import ./helpers/runs { Run, is_same, plain_answers, plain_steps, run }
import ./helpers/searches { start, start_distinct, start_either }
import ./model { accepts }

test "a predicate's failure reaches the caller" {
  var search = start(undirected(path(2), path(2)))
  expect search.next((a, b) => accepts_if_up(false, a, b), accepts) fails Unavailable {}
  expect search.next(accepts, (a, b) => accepts_if_up(false, a, b)) fails Unavailable {}
}

test "a step whose predicate fails isn't counted, but those before it are" {
  var search = start(undirected(path(2), path(2)))
  expect search.advance(9, (a, b) => accepts_if_up(false, a, b), accepts) fails Unavailable {}
  expect search.steps_taken() == 0

  // One step matches the first node, and one tries its neighbor, which is where the edge comes in.
  expect search.advance(9, accepts, (a, b) => accepts_if_up(false, a, b)) fails Unavailable {}
  expect search.steps_taken() == 1
  expect search.next(accepts, (a, b) => accepts_if_up(false, a, b)) fails Unavailable {}
  expect search.steps_taken() == 1
  expect search.advance(1, accepts, accepts) == :found([0, 1])
}

test "a predicate that fails costs no embedding, and no step" (seed: u64) {
  var rng = random.new(seed)
  var problem = random_problem(edit rng)
  if each(false, true) { problem = with_anchor(edit rng, problem) }
  var search = start(problem), seen = List<List<Int>>()
  while not search.is_finished() {
    (nodes_up, edges_up) = (rng.chance(0.7), rng.chance(0.7))
    progress = search.advance(
      3,
      (a, b) => accepts_if_up(nodes_up, a, b),
      (a, b) => accepts_if_up(edges_up, a, b),
    ) catch _ {
      continue
    }

    if progress is :found(embedding) { seen.push(embedding) }
  }

  expect seen == plain_answers(problem)
  expect search.steps_taken() == plain_steps(problem)
}

test "predicates that change their minds can lose embeddings, but not repeat one" (seed: u64) {
  var rng = random.new(seed)
  problem = random_problem(edit rng)
  var search = start(problem), left = Set.of(model.embeddings(problem))
  while not search.is_finished() {
    is_willing = rng.chance(0.8)
    progress = search.advance(2, (a, b) => is_willing and accepts(a, b), accepts)
    if progress is :found(embedding) { expect left.swap_remove(embedding) }
  }
}

test "with erratic predicates, a distinct search ends and repeats no occurrence" (seed: u64) {
  var rng = random.new(seed)
  problem = symmetric_problem(edit rng)
  var search = start_distinct(problem), left = Set.of(run(search).answers)
  while not search.is_finished() {
    (nodes_willing, edges_willing) = (rng.chance(0.9), rng.chance(0.9))
    progress = search.advance(
      1,
      (a, b) => nodes_willing and accepts(a, b),
      (a, b) => edges_willing and accepts(a, b),
    )
    if progress is :found(embedding) { expect left.swap_remove(embedding) }
  }
}

test "a predicate that tells equal data apart can only lose occurrences" {
  // The two zeros are equal, so the nodes are peers, but only -0 fits the first target node.
  pattern = Graph<F64, ()>.undirected([0.0, -0.0], [])
  target = Graph<F64, ()>.undirected([-0.0, 0.0, -0.0], [])
  var search = DistinctSearch.new(pattern, target, :induced), found = List<List<Int>>()
  while search.next((a, b) => a.bits() == b.bits(), (_, _) => true) is some(embedding) {
    found.push(embedding)
  }

  expect found == [[1, 2]]
}

test "a node predicate that says no just once can't reorder answers, or undo finishing" {
  refused_call = each(1..=20)
  var search = start(undirected(path(2), path(3))), found = List<List<Int>>(), calls = 0
  loop {
    progress = search.advance(1000, (_, _) => {
      calls += 1
      calls != refused_call
    }, is_same)

    if progress is :found(embedding) { found.push(embedding) }
    if progress is :finished { break }
  }

  all: List<List<Int>> = [[0, 1], [1, 0], [1, 2], [2, 1]]
  expect found == all.filter(embedding => found.has(embedding))
  expect search.is_finished()
  expect search.advance(1000, (_, _) => {
    calls += 1
    calls != refused_call
  }, is_same) == :finished
}

fn is_same_unless_oxygen(wanted: Int, offered: Int) -> Bool {
  if wanted == oxygen { fail Unavailable {} }
  wanted == offered
}

test "a search that fails before its first answer can be resumed at no cost, or restarted" {
  problem = undirected(chain_of([carbon, oxygen]), chain_of([oxygen, carbon, oxygen]))
  var search = start_either(problem)
  unfailed = run(search, :labels)
  expect search.next(is_same_unless_oxygen, is_same) fails Unavailable {}
  expect run(search, :labels) == Run { answers: [[1, 0], [1, 2]], steps: unfailed.steps }

  search.restart_at(Anchor { pattern_node: 1, target_node: 2 })
  expect run(search, :labels).answers == [[1, 2]]
}
