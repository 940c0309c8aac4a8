// What a distinct search gives.

import random
import subgraph { DistinctSearch, Graph, MixedDirections, Search }

import ./helpers/drawings { clique, one_color, path, ring, two_rings }
import ./helpers/molecules { carbon }
import ./helpers/problems {
  directed, larger_problem, random_problem, symmetric_problem, undirected, with_anchor,
}
import ./helpers/runs {
  Comparing, answers_paused_or_not, anything, distinct_answers, plain_answers,
}
import ./helpers/searches { graph_of, start_distinct }
import ./model { Drawing, Problem, without_repeats }

fn occurrences(problem: Problem, comparing: Comparing = :labels) -> List<List<Int>> {
  answers_paused_or_not(start_distinct(problem), comparing)
}

test "a distinct search gives a ring once, and not 12 times" {
  problem = undirected(ring(6), two_rings(), each(false, true))
  expect occurrences(problem) == [[0, 1, 2, 3, 4, 9], [4, 5, 6, 7, 8, 9]]
  expect plain_answers(problem).size == 24
}

test "the pattern's edge data decide what's a repeat, even if the predicate ignores them" {
  var pattern = ring(6)
  for edge in [1, 3, 5] { pattern.edges[edge].2 = 2 }
  expect occurrences(undirected(pattern, two_rings(), each(false, true)), :node_labels)
    == [[0, 1, 2, 3, 4, 9], [0, 9, 4, 3, 2, 1], [4, 5, 6, 7, 8, 9], [4, 9, 8, 7, 6, 5]]
}

test "embeddings that cover the same nodes by other edges aren't repeats" {
  expect occurrences(undirected(path(3), ring(3))) == [[1, 0, 2], [0, 1, 2], [0, 2, 1]]
  expect occurrences(undirected(path(3), ring(3), is_induced: true)) == []
}

test "a pattern's equal parts can be swapped" {
  expect occurrences(undirected(one_color(4, [(0, 1), (2, 3)]), path(5)))
    == [[0, 1, 2, 3], [0, 1, 3, 4], [1, 2, 3, 4]]
}

test "the empty pattern occurs once" {
  expect occurrences(undirected(one_color(0, []), each(one_color(0, []), ring(3)))) == [[]]
}

test "nodes that play other roles aren't repeats" {
  expect occurrences(undirected(path(2), path(2))) == [[0, 1]]
  any_and_carbon = Drawing { ..path(2), nodes: [anything, carbon] }
  expect occurrences(undirected(any_and_carbon, path(2))) == [[0, 1], [1, 0]]
}

test "a symmetry keeps the edges' directions" {
  both_ways = one_color(3, [(0, 1), (1, 0), (1, 2), (2, 1), (2, 0), (0, 2)])
  expect occurrences(directed(ring(3), both_ways)) == [[0, 1, 2], [0, 2, 1]]
}

test "two operands can be swapped, unless their edges tell them apart" {
  sum = one_color(3, [(0, 2), (1, 2)])
  expect occurrences(directed(sum, sum)) == [[0, 1, 2]]
  difference = Drawing { ..sum, edges: [(0, 2, 1), (1, 2, 2)] }
  expect occurrences(directed(difference, difference), :node_labels) == [[0, 1, 2], [1, 0, 2]]
}

// Three edges 0–1, and then three edges 1–2.
fn two_bundles(labels: [Int]) -> Drawing {
  Drawing { nodes: [1, 1, 1], edges: List.filled_by(6, at => (at / 3, at / 3 + 1, labels[at])) }
}

test "parallel edges are compared in any order, and by how many have each label" {
  target = two_bundles([0, 0, 0, 0, 0, 0])
  expect occurrences(undirected(two_bundles([1, 1, 2, 2, 1, 1]), target), :node_labels)
    == [[0, 1, 2]]
  expect occurrences(undirected(two_bundles([1, 1, 2, 2, 2, 1]), target), :node_labels)
    == [[0, 1, 2], [2, 1, 0]]
}

test "a symmetry keeps the pattern's loops" {
  both = one_color(2, [(0, 0), (1, 1)])
  expect occurrences(undirected(both, both)) == [[0, 1]]
  expect occurrences(undirected(one_color(2, [(0, 0)]), both)) == [[0, 1], [1, 0]]
}

test "a NaN is never swapped, and the rest of its pattern still is" {
  nan = 0.0 / 0.0
  pattern = Graph<F64, F64>.undirected([nan, nan, 1.0, 1.0], [(0, 1, nan)])
  var search = DistinctSearch.new(pattern, pattern, :induced), found = List<List<Int>>()
  while search.next((_, _) => true, (_, _) => true) is some(embedding) { found.push(embedding) }
  expect found == [[0, 1, 2, 3], [1, 0, 2, 3]]
}

// This can be neither compared nor copied.
unique type Token { id: Int }

test "only a distinct search's pattern needs data that can be compared" {
  tokens =
    Graph<Token, Token>.undirected([Token { id: 0 }, Token { id: 1 }], [(0, 1, Token { id: 2 })])
  var plain_search = Search.new(tokens, tokens, :induced)
  expect plain_search.next((a, b) => a.id != b.id, (_, _) => true) == [1, 0]
  var search = DistinctSearch.new(graph_of(path(2), false), tokens, :induced)
  expect search.next((_, _) => true, (_, _) => true) == [0, 1]
  expect search.next((_, _) => true, (_, _) => true) is none
}

test "a distinct search refuses graphs whose directions differ" {
  is_directed = each(false, true)
  (pattern, target) = (graph_of(path(2), is_directed), graph_of(path(2), not is_directed))
  expect DistinctSearch.new(pattern, target, :induced) fails MixedDirections {}
}

fn expect_the_plain_firsts(problem: Problem) {
  expect distinct_answers(problem) == without_repeats(problem, plain_answers(problem))
}

test "a distinct search gives what the plain one does, less the repeats" (seed: u64) {
  var rng = random.new(seed)
  expect_the_plain_firsts(random_problem(edit rng))
  expect_the_plain_firsts(symmetric_problem(edit rng))
}

test "a distinct search for six to twelve nodes leaves out just the repeats" (seed: u64) {
  var rng = random.new(seed)
  expect_the_plain_firsts(larger_problem(edit rng))
}

test "a distinct search for each simple graph of five nodes leaves out just the repeats" {
  // This target has all of each pattern's embeddings.
  all = clique(5)
  for kept in 0..1 << all.edges.size {
    edges = List.filled_by(all.edges.size, at => at).filter(at => (kept >> at) % 2 == 1)
    expect_the_plain_firsts(
      undirected(Drawing { ..all, edges: edges.map(at => all.edges[at]) }, all)
    )
  }
}

// Anchors

test "an anchored ring is given at each of its atoms, and not just at its lowest" {
  problem = undirected(ring(6), two_rings(), each(false, true))
  expect occurrences(problem.at(0, 3)) == [[3, 2, 1, 0, 9, 4]]
  expect occurrences(problem.at(2, 9)) == [[1, 0, 9, 4, 3, 2], [5, 4, 9, 8, 7, 6]]
}

test "either end of a chain can be anchored at either end of the target" {
  problem = undirected(path(3), path(3))
  expect occurrences(problem.at(0, 0)) == [[0, 1, 2]]
    and occurrences(problem.at(2, 2)) == [[0, 1, 2]]
  expect occurrences(problem.at(0, 2)) == [[2, 1, 0]]
    and occurrences(problem.at(2, 0)) == [[2, 1, 0]]
  expect occurrences(problem.at(1, 1)) == [[0, 1, 2]] and occurrences(problem.at(1, 0)) == []
}

test "an anchored distinct search gives what the plain one does, less the repeats" (seed: u64) {
  var rng = random.new(seed)
  for problem in [random_problem(edit rng), symmetric_problem(edit rng), larger_problem(edit rng)] {
    expect_the_plain_firsts(with_anchor(edit rng, problem))
  }
}

test "a distinct search at each node of each simple graph of four leaves out just the repeats" {
  all = clique(4)
  for kept in 0..1 << all.edges.size {
    edges = List.filled_by(all.edges.size, at => at).filter(at => (kept >> at) % 2 == 1)
    problem = undirected(Drawing { ..all, edges: edges.map(at => all.edges[at]) }, clique(5))
    for node in 0..4 {
      for image in [0, 2, 4] { expect_the_plain_firsts(problem.at(node, image)) }
    }
  }
}
