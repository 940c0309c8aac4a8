// An undirected search has to keep its answers and their order, whatever shortcuts it learns. The
// numbers here are a record of them.

import random

import ./helpers/problems { larger_problem, random_problem, symmetric_problem, with_anchor }
import ./helpers/runs { distinct_answers, plain_answers }
import ./model { Problem }

// A digest of the answers, in the order that they came.
data Trace { answers: Int = 0, digest: Int = 0 }

fn Trace.add(edit self, embeddings: [List<Int>]) {
  @answers += embeddings.size
  for embedding in embeddings {
    for node in embedding { @add_number(node) }
  }

  @add_number(embeddings.size)
}

fn Trace.add_number(edit self, number: Int) { @digest = (31 * @digest + number) % 1_000_000_007 }

test "undirected searches give the same answers in the same order as ever" {
  var rng = random.new(1), plain = Trace {}, distinct = Trace {}
  for _ in 0..300 {
    for drawn in [random_problem(edit rng), symmetric_problem(edit rng), larger_problem(edit rng)] {
      bare = Problem { ..drawn, is_directed: false }
      for problem in [bare, with_anchor(edit rng, bare)] {
        plain.add(plain_answers(problem))
        distinct.add(distinct_answers(problem))
      }
    }
  }

  expect plain == Trace { answers: 18_240, digest: 249_034_602 }
  expect distinct == Trace { answers: 4779, digest: 597_999_077 }
}
