// A budget only counts steps, so these test what else a search costs.

import random
import subgraph { DistinctSearch, Graph, Search }
import tasks

import ./helpers/drawings { clique, ring, star }
import ./helpers/runs { anything }
import ./helpers/searches { graph_of }

test "thousands of parallel edges are paired in little memory" {
  bundle = Graph.directed([0, 0], List.filled(5000, (0, 1, 0)))
  progress = tasks.isolated(limits: tasks.Limits { memory: 2 << 20 }, () => {
    var search = Search.new(bundle, bundle, :induced)
    search.advance(2, (a, b) => a == b, (a, b) => a == b)
  })

  expect progress == :found([0, 1])
}

// Ways for a pattern edge's label to fit a target edge's. In each, a label fits itself.
type Rule = anything | same_class | at_most | nearby | scattered

fn Rule.allows(self, a: Int, b: Int) -> Bool {
  match self {
    :anything => true
    :same_class => a % 3 == b % 3
    :at_most => a <= b
    :nearby => (a - b).abs() <= 2
    :scattered => a == b or (a * a + 7 * b) % 97 == 0
  }
}

// The labels from 0 up to `size`, in rising, falling or random order.
fn labels(edit rng: random.Rng, size: Size) -> List<Int> {
  var all = List.filled_by(size, label => Int(label))
  if rng.chance(0.5) { all.reverse() }
  if rng.chance(0.5) { rng.shuffle(edit all) }
  all
}

// The nodes' data differ, so there's only one way to match them.
fn bundle_of(edge_labels: [Int], end: Int, is_directed: Bool) -> Graph<Int, Int> {
  edges = edge_labels.map(label => (0, end, label))
  if is_directed { Graph.directed([0, 1], edges) } else { Graph.undirected([0, 1], edges) }
}

test "whichever parallel edges fit, a search's memory is in proportion to its graphs" (seed: u64) {
  var rng = random.new(seed)
  rule = Rule.all[rng.below(Rule.all.size)]
  size = rng.between(200, 400)
  (end, is_directed) = (rng.below(2), rng.chance(0.5))
  spares = List.filled(if rng.chance(0.5) { 0 } else { rng.below(size) }, 0)
  pattern = bundle_of(labels(edit rng, size), end, is_directed)
  target = bundle_of(spares + labels(edit rng, size), end, is_directed)

  // Each edge can have its twin, unless those from `cut` up have to share the ones above it.
  can_pair = rng.chance(0.5)
  cut = if can_pair { size } else { rng.below(size) }
  memory = 100 * (pattern.edges().size + target.edges().size)
  found = tasks.isolated(limits: tasks.Limits { memory }, () => {
    var search =
      Search.new(pattern, target, if spares.is_empty() { :induced } else { :non_induced })
    search.next((a, b) => a == b, (a, b) => rule.allows(a, b) and (a < cut or b > cut))
  })

  expect (found is not none) == can_pair
}

test "a step asks about few pairs of nodes, however many neighbors they have" {
  // No two leaves are alike, and the target has them the other way round.
  size = each(16, 17, 300)
  nodes = List.filled_by(size, leaf => leaf + 1)
  pattern = Graph<Int, Int>.undirected([0] + nodes, star(size).edges)
  target = Graph<Int, Int>.undirected([0] + nodes.reversed(), star(size).edges)
  var search = Search.new(pattern, target, :non_induced)
  while not search.is_finished() {
    var asked = 0
    _ = search.advance(
      1,
      (a, b) => {
        asked += 1
        a == b
      },
      (a, b) => a == b,
    )
    expect asked <= 16 * 16
  }
}

test "a distinct search's memory doesn't grow with the pairs of nodes that can be swapped" {
  // There are 500! symmetries, and 124,750 such pairs.
  pattern = graph_of(star(500), false)
  expect count_within(1000 * 500, pattern, pattern) == 1
}

test "a distinct search's memory doesn't grow with the occurrences that it has given" {
  expect count_within(20_000, graph_of(ring(4), false), graph_of(clique(30), false)) == 3 * 27_405
}

fn count_within(memory: Int, pattern: Graph<Int, Int>, target: Graph<Int, Int>) -> Int {
  tasks.isolated(limits: tasks.Limits { memory }, () => {
    var search = DistinctSearch.new(pattern, target, :non_induced), count = 0
    while search.next((a, b) => a == b, (a, b) => a == b) is not none { count += 1 }
    count
  })
}
