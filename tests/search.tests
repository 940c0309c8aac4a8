// What a plain search gives.

import random
import subgraph { Graph, MixedDirections, Search }

import ./helpers/drawings { clique, one_color, path, ring }
import ./helpers/problems { directed, larger_problem, random_problem, undirected }
import ./helpers/runs { plain_answers }
import ./model { Drawing, Problem }

fn sorted_answers(problem: Problem) -> List<List<Int>> { plain_answers(problem).sorted() }

test "a symmetric pattern matches the same nodes in several ways" {
  expect sorted_answers(undirected(path(3), path(3))) == [[0, 1, 2], [2, 1, 0]]
  expect sorted_answers(undirected(ring(6), ring(6))).size == 12
  expect sorted_answers(undirected(ring(3), clique(5))).size == 60
}

test "a directed edge only matches one that points the same way" {
  expect sorted_answers(directed(path(3), path(3))) == [[0, 1, 2]]
  expect sorted_answers(directed(ring(3), clique(3))) == []
}

test "an empty pattern has one embedding, even in an empty target" {
  expect sorted_answers(undirected(one_color(0, []), one_color(each(0, 2), []))) == [[]]
  expect sorted_answers(undirected(one_color(1, []), one_color(0, []))) == []
}

test "a loop needs a loop" {
  expect sorted_answers(undirected(one_color(1, [(0, 0)]), one_color(3, [(0, 1), (2, 2)]))) == [[2]]
  expect sorted_answers(undirected(path(2), one_color(2, [(0, 0), (1, 1)]))) == []
}

test "parallel edges each need their own edge, and don't repeat an embedding" {
  twice = one_color(2, [(0, 1), (0, 1)])
  target = one_color(3, [(0, 1), (1, 2), (1, 2), (1, 2)])
  expect sorted_answers(directed(twice, target)) == [[1, 2]]
  expect sorted_answers(directed(path(2), target)) == [[0, 1], [1, 2]]
}

test "an induced path isn't found in a triangle" {
  expect sorted_answers(undirected(path(3), ring(3))).size == 6
  expect sorted_answers(undirected(path(3), ring(3), is_induced: true)) == []
  expect sorted_answers(undirected(path(3), ring(4), is_induced: true)).size == 8
}

test "an edge back, a loop or a parallel edge rules out an induced match" {
  extra = each((1, 0), (0, 0), (1, 1), (0, 1))
  target = one_color(3, [(0, 1), extra, (1, 2)])
  expect sorted_answers(directed(path(2), target)).has([0, 1])
  induced = Problem { pattern: path(2), target, is_directed: each(false, true), is_induced: true }
  expect not sorted_answers(induced).has([0, 1])
}

test "an extra edge rules out an induced match, even if no pattern edge would accept it" {
  target = Drawing { nodes: [1, 1], edges: [(0, 1, 1), (0, 1, 2)] }
  expect sorted_answers(undirected(path(2), target, is_induced: true)) == []
}

test "a directed graph isn't matched against an undirected one" {
  arrow = Graph.directed([0, 0], [(0, 1, 0)])
  line = Graph.undirected([0, 0], [(0, 1, 0)])
  expect Search.new(arrow, line, :induced) fails MixedDirections {}
  expect Search.new(line, arrow, :non_induced) fails MixedDirections {}
}

test "the pattern's data and the target's can have different types" {
  pattern = Graph.directed([2, 5], [(0, 1, true)])
  target = Graph<Text, Text>.directed(["three", "to", "seven"], [(1, 0, ""), (1, 2, "yes")])
  var search = Search.new(pattern, target, :non_induced)
  expect search.next((size, word) => word.size == size, (on, label) => on == (label != ""))
    == [1, 2]
}

test "a search finds what trying every assignment does, each once" (seed: u64) {
  var rng = random.new(seed)
  for _ in 0..10 {
    problem = random_problem(edit rng)
    expected = model.embeddings(problem)
    expect sorted_answers(problem) == expected
    expect model.embeddings_node_by_node(problem) == expected
  }
}

test "a search for six to twelve nodes finds what the model does, each once" (seed: u64) {
  var rng = random.new(seed)
  problem = larger_problem(edit rng)
  expect sorted_answers(problem) == model.embeddings_node_by_node(problem)
}

type Flaw = node_data | edge_data | missing_edge | extra_loop | extra_parallel | extra_chord

// A ring is matched in each of its rotations, so the flaw is met at every depth.
test "one flaw anywhere in a ring rules it out, unless it's an extra edge that's allowed" {
  size = each(6, 7, 33)
  flaw = each(Flaw.all)
  is_directed = each(false, true)
  is_induced = each(false, true)
  is_extra = flaw is :extra_loop | :extra_parallel | :extra_chord
  symmetries = if is_directed { size } else { 2 * size }
  for at in [0, size - 1] {
    // The spare edge keeps the target from being too small.
    var target = one_color(size + 2, [(size, size + 1)])
    target.edges = ring(size).edges + target.edges
    match flaw {
      :node_data => target.nodes[at] = 2
      :edge_data => target.edges[at].2 = 2
      :missing_edge => target.edges[at].1 = size
      :extra_loop => target.edges.push((at, at, 1))
      :extra_parallel => target.edges.push(target.edges[at])
      :extra_chord => target.edges.push((at, (at + 3) % size, 1))
    }

    found = plain_answers(Problem { pattern: ring(size), target, is_directed, is_induced })
    expect found.size == if is_extra and not is_induced { symmetries } else { 0 }
  }
}

// The graph that has the edges whose bits are set, out of all that its nodes could have.
fn numbered_graph(node_count: Size, bits: Int, is_directed: Bool) -> Drawing {
  var possible = List<(Int, Int)>()
  for a in 0..node_count {
    for b in 0..node_count {
      if a < b or (is_directed and a != b) { possible.push((a, b)) }
    }
  }

  var ends = List<(Int, Int)>()
  for at, pair in possible {
    if ((bits >> at) & 1) == 1 { ends.push(pair) }
  }

  one_color(node_count, ends)
}

test "a search agrees with the model on all simple graphs of four nodes, or three if directed" {
  is_directed = each(false, true)
  is_induced = each(false, true)
  size = if is_directed { 3 } else { 4 }
  pattern = numbered_graph(size, each(0..64), is_directed)
  for bits in 0..64 {
    target = numbered_graph(size, bits, is_directed)
    problem = Problem { pattern, target, is_directed, is_induced }
    expect sorted_answers(problem) == model.embeddings(problem)
  }
}

test "a triangle is found at a hub, wherever the hub comes in the match" {
  is_induced = each(false, true)
  hub = each(0, 6, 12)
  var target = one_color(13, [(1, 2), (2, 3), (7, 11)])
  for node in 0..13 {
    if node != hub { target.edges.push((node, hub, 1)) }
  }

  problem = undirected(ring(3), target, is_induced)
  expect sorted_answers(problem) == model.embeddings(problem)
}
