// A search with no anchor has to give the same answers, in the same steps, as it did before there
// were anchors. The numbers here were recorded then.

import random

import ./model { accepts }
import ./problems { larger_problem, random_problem, start, start_distinct, symmetric_problem }

// A digest of each answer, and of the step on which it came or the search finished.
data Trace { answers: Int = 0, digest: Int = 0 }

fn Trace.add(edit self, embedding: [Int], steps: Int) {
  @answers += 1
  for node in embedding { @add_number(node) }
  @add_number(steps)
}

fn Trace.add_number(edit self, number: Int) { @digest = (31 * @digest + number) % 1_000_000_007 }

test "searches with no anchor give the same answers in the same steps as ever" {
  var rng = random.new(1), plain = Trace {}, distinct = Trace {}
  for _ in 0..300 {
    for problem in [
      random_problem(edit rng),
      symmetric_problem(edit rng),
      larger_problem(edit rng),
    ] {
      var all = start(problem), firsts = start_distinct(problem)
      while all.next(accepts, accepts) is some(found) { plain.add(found, all.steps_taken) }
      while firsts.next(accepts, accepts) is some(found) { distinct.add(found, firsts.steps_taken) }
      plain.add_number(all.steps_taken)
      distinct.add_number(firsts.steps_taken)
    }
  }

  expect plain == Trace { answers: 14_013, digest: 633_777_207 }
  expect distinct == Trace { answers: 4283, digest: 91_891_525 }
}
