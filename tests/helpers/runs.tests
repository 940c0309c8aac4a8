// Runs searches of either kind. `run_in_place` has the only loop, and the rest are short ways to
// call it.

import subgraph { Progress }

import ../model { Problem, accepts }
import ./searches { AnySearch, start, start_distinct }

// A pattern's label that fits any other.
pub const anything = 0

pub fn is_same(wanted: Int, offered: Int) -> Bool { wanted == anything or wanted == offered }

// What a run's predicates compare. :colors is the model's `accepts`, and :labels is `is_same`.
// :node_labels is `is_same` too, except that any edge fits any other.
pub type Comparing = colors | labels | node_labels

fn Comparing.nodes_match(self, wanted: Int, offered: Int) -> Bool {
  if self == :colors { accepts(wanted, offered) } else { is_same(wanted, offered) }
}

fn Comparing.edges_match(self, wanted: Int, offered: Int) -> Bool {
  self == :node_labels or @nodes_match(wanted, offered)
}

// The answers in the order that they came, and the search's steps by the end of the run.
pub data Run { answers: List<List<Int>> = [], steps: Int = 0 }

// Runs a search until it finishes or has given `max_answers`. Each call has the `budget`,
// and the test fails if the search reaches `max_steps`. With neither, the calls are to `next`.
pub fn run_in_place(
  edit search: AnySearch,
  comparing: Comparing = :colors,
  budget: Int? = none,
  max_steps: Int? = none,
  max_answers: Int? = none,
) -> Run {
  var answers = List<List<Int>>()
  while answers.size != max_answers {
    progress = call(edit search, comparing, budget else max_steps)
    if max_steps is some(limit) { expect search.steps_taken() < limit }
    if progress is not :found(_) { expect search.is_finished() == (progress is :finished) }
    match progress {
      :found(embedding) => answers.push(embedding)
      :out_of_steps => {}
      :finished => break
    }
  }

  Run { answers, steps: search.steps_taken() }
}

// The same for a copy of a search, which leaves the caller's where it was.
pub fn run(
  take search: AnySearch,
  comparing: Comparing = :colors,
  budget: Int? = none,
  max_steps: Int? = none,
  max_answers: Int? = none,
) -> Run {
  run_in_place(edit search, comparing, budget, max_steps, max_answers)
}

fn call(edit search: AnySearch, comparing: Comparing, budget: Int?) -> Progress {
  if budget is some(steps) {
    return search.advance(
      steps,
      (a, b) => comparing.nodes_match(a, b),
      (a, b) => comparing.edges_match(a, b),
    )
  }

  found = search.next((a, b) => comparing.nodes_match(a, b), (a, b) => comparing.edges_match(a, b))
  if found is some(embedding) { :found(embedding) } else { :finished }
}

// A plain search's answers, by colors and with no limit.
pub fn plain_answers(problem: Problem) -> List<List<Int>> { run(start(problem)).answers }

// A distinct search's answers, by colors and with no limit.
pub fn distinct_answers(problem: Problem) -> List<List<Int>> {
  run(start_distinct(problem)).answers
}

// A plain search's steps, by colors.
pub fn plain_steps(problem: Problem) -> Int { run(start(problem)).steps }

// A search's answers, which have to be the same with no pause and with a budget of 1.
pub fn answers_paused_or_not(
  search: AnySearch,
  comparing: Comparing,
  max_steps: Int? = none,
) -> List<List<Int>> {
  whole = run(search, comparing, max_steps: max_steps)
  expect run(search, comparing, budget: 1, max_steps: max_steps) == whole
  whole.answers
}

// A plain search's answers, by labels and in under `max_steps`, paused or not.
pub fn plain_within(max_steps: Int, problem: Problem) -> List<List<Int>> {
  answers_paused_or_not(start(problem), :labels, max_steps)
}

// The same for a distinct search, counting its steps on the symmetries.
pub fn distinct_within(max_steps: Int, problem: Problem) -> List<List<Int>> {
  answers_paused_or_not(start_distinct(problem), :labels, max_steps)
}

// The same for both, where there are no repeats.
pub fn both_within(max_steps: Int, problem: Problem) -> List<List<Int>> {
  all = plain_within(max_steps, problem)
  expect distinct_within(max_steps, problem) == all
  all
}
