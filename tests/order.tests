// The order in which answers come.

import random

import ./helpers/drawings { one_color, path }
import ./helpers/molecules { carbon, nitrogen, oxygen, sulfur }
import ./helpers/problems {
  directed, larger_problem, random_problem, symmetric_problem, undirected, with_anchor,
}
import ./helpers/runs { both_within, distinct_answers, plain_answers }
import ./model { Drawing, Problem }

test "answers are sorted by an order of nodes that begins at the anchor" {
  pattern = Drawing { ..path(4), nodes: [oxygen, carbon, nitrogen, sulfur] }
  var target = one_color(6, [(0, 1), (0, 2), (1, 4), (2, 3), (3, 5), (4, 5)])
  target.nodes = [sulfur, nitrogen, nitrogen, carbon, carbon, oxygen]
  problem = undirected(pattern, target)
  expect both_within(1000, problem) == [[5, 3, 2, 0], [5, 4, 1, 0]]
  expect both_within(1000, problem.at(0, 5)) == [[5, 3, 2, 0], [5, 4, 1, 0]]
  expect both_within(1000, problem.at(3, 0)) == [[5, 4, 1, 0], [5, 3, 2, 0]]
}

test "answers are sorted by an order in which a node with a loop still favors its other user" {
  pattern = one_color(4, [(0, 1), (1, 1), (1, 2), (2, 3)])
  target = one_color(6, [(0, 2), (1, 2), (2, 2), (2, 3), (2, 4), (3, 5), (4, 5)])
  expect both_within(1000, directed(pattern, target))
    == [[0, 2, 3, 5], [1, 2, 3, 5], [0, 2, 4, 5], [1, 2, 4, 5]]
}

// A digest of the answers, in the order that they came.
data Trace { answers: Int = 0, digest: Int = 0 }

fn Trace.add(edit self, embeddings: [List<Int>]) {
  @answers += embeddings.size
  for embedding in embeddings {
    for node in embedding { @add_number(node) }
  }

  @add_number(embeddings.size)
}

fn Trace.add_number(edit self, number: Int) { @digest = (31 * @digest + number) % 1_000_000_007 }

// An undirected search has to keep its answers and their order, whatever shortcuts it learns. The
// numbers here are a record of them.
test "undirected searches give the same answers in the same order as ever" {
  var rng = random.new(1), plain = Trace {}, distinct = Trace {}
  for _ in 0..300 {
    for drawn in [random_problem(edit rng), symmetric_problem(edit rng), larger_problem(edit rng)] {
      bare = Problem { ..drawn, is_directed: false }
      for problem in [bare, with_anchor(edit rng, bare)] {
        plain.add(plain_answers(problem))
        distinct.add(distinct_answers(problem))
      }
    }
  }

  expect plain == Trace { answers: 18_240, digest: 249_034_602 }
  expect distinct == Trace { answers: 4779, digest: 597_999_077 }
}
