import random
import subgraph { Graph, MixedDirections, Search }

import ./model { Drawing, Problem, accepts }
import ./problems { clique, larger_problem, path, plain, random_problem, ring, run_to_end, start }

fn undirected(pattern: Drawing, target: Drawing) -> List<List<Int>> {
  run_to_end(start(Problem { pattern, target, is_directed: false })).sorted()
}

fn directed(pattern: Drawing, target: Drawing) -> List<List<Int>> {
  run_to_end(start(Problem { pattern, target, is_directed: true })).sorted()
}

test "a symmetric pattern matches the same nodes in several ways" {
  expect undirected(path(3), path(3)) == [[0, 1, 2], [2, 1, 0]]
  expect undirected(ring(6), ring(6)).size == 12
  expect undirected(ring(3), clique(5)).size == 60
}

test "a directed edge only matches one that points the same way" {
  expect directed(path(3), path(3)) == [[0, 1, 2]]
  expect directed(ring(3), clique(3)) == []
}

test "an empty pattern has one embedding, even in an empty target" {
  expect undirected(plain(0, []), plain(each(0, 2), [])) == [[]]
  expect undirected(plain(1, []), plain(0, [])) == []
}

test "a loop needs a loop" {
  expect undirected(plain(1, [(0, 0)]), plain(3, [(0, 1), (2, 2)])) == [[2]]
  expect undirected(path(2), plain(2, [(0, 0), (1, 1)])) == []
}

test "parallel edges each need their own edge, and don't repeat an embedding" {
  twice = plain(2, [(0, 1), (0, 1)])
  target = plain(3, [(0, 1), (1, 2), (1, 2), (1, 2)])
  expect directed(twice, target) == [[1, 2]]
  expect directed(path(2), target) == [[0, 1], [1, 2]]
}

fn induced(pattern: Drawing, target: Drawing, is_directed: Bool) -> List<List<Int>> {
  run_to_end(start(Problem { pattern, target, is_directed, is_induced: true })).sorted()
}

test "an induced path isn't found in a triangle" {
  expect undirected(path(3), ring(3)).size == 6
  expect induced(path(3), ring(3), false) == []
  expect induced(path(3), ring(4), false).size == 8
}

test "an edge back, a loop and a parallel edge are all extra" {
  extra = each((1, 0), (0, 0), (1, 1), (0, 1))
  target = plain(3, [(0, 1), extra, (1, 2)])
  expect directed(path(2), target).has([0, 1])
  expect not induced(path(2), target, each(false, true)).has([0, 1])
}

test "an extra edge counts even if no pattern edge would accept it" {
  target = Drawing { nodes: [1, 1], edges: [(0, 1, 1), (0, 1, 2)] }
  expect induced(path(2), target, false) == []
}

test "a pattern that's too large is given up at once" {
  expect undirected(plain(31, []), plain(30, [])) == []
}

test "a loop counts as a whole edge, though it has both ends at one node" {
  pattern = plain(1, [(0, 0), (0, 0)])
  var search = start(Problem { pattern, target: path(2), is_directed: false })
  expect search.advance(0, accepts, accepts) == :finished
}

test "a pattern with one node or one edge too many is finished before its first step" (seed: u64) {
  var rng = random.new(seed)
  var problem = random_problem(edit rng)
  if each(false, true) {
    problem.pattern.nodes.grow_to(problem.target.nodes.size + 1, 3)
  } else {
    // Parallel loops take the least room that an edge can.
    problem.pattern.edges = List.filled(problem.target.edges.size + 1, (0, 0, 3))
  }

  expect start(problem).is_finished()
}

test "so is one that has more pairs of neighbors, or more edges that aren't loops" {
  (pattern, target) = each(
    (path(3), plain(3, [(0, 1), (0, 1)])),
    (plain(2, [(0, 1), (0, 1)]), plain(2, [(0, 1), (0, 0)])),
  )
  expect start(Problem { pattern, target, is_directed: false }).is_finished()
}

test "a directed graph isn't matched against an undirected one" {
  arrow = Graph.directed([0, 0], [(0, 1, 0)])
  line = Graph.undirected([0, 0], [(0, 1, 0)])
  expect Search.new(arrow, line, :induced) fails MixedDirections {}
  expect Search.new(line, arrow, :non_induced) fails MixedDirections {}
}

test "the pattern's data and the target's can have different types" {
  pattern = Graph.directed([2, 5], [(0, 1, true)])
  target = Graph<Text, Text>.directed(["three", "to", "seven"], [(1, 0, ""), (1, 2, "yes")])
  var search = Search.new(pattern, target, :non_induced)
  expect search.next((size, word) => word.size == size, (on, label) => on == (label != ""))
    == [1, 2]
}

test "a search finds what trying every assignment does, each once" (seed: u64) {
  var rng = random.new(seed)
  for _ in 0..10 {
    problem = random_problem(edit rng)
    expected = model.embeddings(problem)
    expect run_to_end(start(problem)).sorted() == expected
    expect model.embeddings_node_by_node(problem) == expected
  }
}

test "so does a search for a pattern of six to twelve nodes" (seed: u64) {
  var rng = random.new(seed)
  problem = larger_problem(edit rng)
  expect run_to_end(start(problem)).sorted() == model.embeddings_node_by_node(problem)
}

type Flaw = node_data | edge_data | missing_edge | extra_loop | extra_parallel | extra_chord

// A ring is matched in each of its rotations, so the flaw is met at every depth.
test "one flaw anywhere in a ring rules it out, unless it's an extra edge that's allowed" {
  size = each(6, 7, 33)
  flaw = each(Flaw.all)
  is_directed = each(false, true)
  is_induced = each(false, true)
  is_extra = flaw is :extra_loop | :extra_parallel | :extra_chord
  symmetries = if is_directed { size } else { 2 * size }
  for at in [0, size - 1] {
    // The spare edge keeps the target from being too small.
    var target = plain(size + 2, [(size, size + 1)])
    target.edges = ring(size).edges + target.edges
    match flaw {
      :node_data => target.nodes[at] = 2
      :edge_data => target.edges[at].2 = 2
      :missing_edge => target.edges[at].1 = size
      :extra_loop => target.edges.push((at, at, 1))
      :extra_parallel => target.edges.push(target.edges[at])
      :extra_chord => target.edges.push((at, (at + 3) % size, 1))
    }

    found = run_to_end(start(Problem { pattern: ring(size), target, is_directed, is_induced }))
    expect found.size == if is_extra and not is_induced { symmetries } else { 0 }
  }
}

// The graph that has the edges whose bits are set, out of all that its nodes could have.
fn numbered_graph(node_count: Size, bits: Int, is_directed: Bool) -> Drawing {
  var possible = List<(Int, Int)>()
  for a in 0..node_count {
    for b in 0..node_count {
      if a < b or (is_directed and a != b) { possible.push((a, b)) }
    }
  }

  var ends = List<(Int, Int)>()
  for at, pair in possible {
    if ((bits >> at) & 1) == 1 { ends.push(pair) }
  }

  plain(node_count, ends)
}

test "it agrees on every two simple graphs of four nodes, and directed ones of three" {
  is_directed = each(false, true)
  is_induced = each(false, true)
  size = if is_directed { 3 } else { 4 }
  pattern = numbered_graph(size, each(0..64), is_directed)
  for bits in 0..64 {
    target = numbered_graph(size, bits, is_directed)
    problem = Problem { pattern, target, is_directed, is_induced }
    expect run_to_end(start(problem)).sorted() == model.embeddings(problem)
  }
}

test "a triangle is found at a hub, wherever the hub comes in the match" {
  is_induced = each(false, true)
  hub = each(0, 6, 12)
  var target = plain(13, [(1, 2), (2, 3), (7, 11)])
  for node in 0..13 {
    if node != hub { target.edges.push((node, hub, 1)) }
  }

  problem = Problem { pattern: ring(3), target, is_directed: false, is_induced }
  expect run_to_end(start(problem)).sorted() == model.embeddings(problem)
}
