// Runs searches that have to finish within so many steps. Data match if they're equal, or if the
// pattern's is `anything`.

import ../model { Problem }
import ./searches { start, start_distinct }

pub const anything = 0

pub fn is_same(wanted: Int, offered: Int) -> Bool { wanted == anything or wanted == offered }

// A plain search's answers. They have to be the same with no pause and with a budget of 1.
pub fn embeddings_within(max_steps: Int, problem: Problem) -> List<List<Int>> {
  whole = plain_run(problem, max_steps, max_steps)
  expect plain_run(problem, max_steps, 1) == whole
  whole
}

// The same for a distinct search.
pub fn occurrences_within(max_steps: Int, problem: Problem) -> List<List<Int>> {
  whole = distinct_run(problem, max_steps, max_steps)
  expect distinct_run(problem, max_steps, 1) == whole
  whole
}

// The same for both, where there are no repeats.
pub fn answers_within(max_steps: Int, problem: Problem) -> List<List<Int>> {
  all = embeddings_within(max_steps, problem)
  expect occurrences_within(max_steps, problem) == all
  all
}

fn plain_run(problem: Problem, max_steps: Int, budget: Int) -> List<List<Int>> {
  var search = start(problem), found = List<List<Int>>()
  while not search.is_finished() {
    if search.advance(budget, is_same, is_same) is :found(embedding) { found.push(embedding) }
    expect search.steps_taken < max_steps
  }

  found
}

fn distinct_run(problem: Problem, max_steps: Int, budget: Int) -> List<List<Int>> {
  var search = start_distinct(problem), found = List<List<Int>>()
  while not search.is_finished() {
    if search.advance(budget, is_same, is_same) is :found(embedding) { found.push(embedding) }
    expect search.steps_taken < max_steps
  }

  found
}
