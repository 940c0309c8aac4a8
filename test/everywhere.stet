// Asks at each node of a large graph in turn, as an optimizer does. Steps don't count the work of
// setting up, so the limit here is on time.

import random
import subgraph { Anchor, DistinctSearch, Embedding, Graph, Search }
import tasks

type Labeled = Graph<Int, ()>

data WrongAnswers { name: Text }

fn plain_answers(pattern: Labeled, target: Labeled, pattern_node: Int) -> List<Embedding> {
  var search = Search.new(pattern, target, :non_induced), found = List<Embedding>()
  for target_node in 0..target.nodes().size {
    search.restart_at(Anchor { pattern_node, target_node })
    while search.next((a, b) => a == b, (_, _) => true) is some(nodes) { found.push(nodes) }
  }

  found
}

fn distinct_answers(pattern: Labeled, target: Labeled, pattern_node: Int) -> List<Embedding> {
  var search = DistinctSearch.new(pattern, target, :non_induced), found = List<Embedding>()
  for target_node in 0..target.nodes().size {
    search.restart_at(Anchor { pattern_node, target_node })
    while search.next((a, b) => a == b, (_, _) => true) is some(nodes) { found.push(nodes) }
  }

  found
}

// These patterns have no symmetries, so both kinds of search give the same answers.
fn check(name: Str, pattern: Labeled, target: Labeled, pattern_node: Int, expected: [Embedding]) {
  for is_distinct in [false, true] {
    start = Clock.monotonic()
    found = tasks.isolated(limits: tasks.Limits { cpu: :total(10s) }, () => if is_distinct {
      distinct_answers(pattern, target, pattern_node)
    } else {
      plain_answers(pattern, target, pattern_node)
    })

    Console.print("{name}: {found.size} in {Clock.monotonic() - start}")
    if found.sorted() != expected.sorted() { fail WrongAnswers { name } }
  }
}

// A path of carbons, except for one sulfur.
fn chain(size: Size, sulfur: Int) -> Labeled {
  Graph.undirected(
    List.filled_by(size, atom => Int(atom == sulfur)),
    List.filled_by(size - 1, atom => (atom, atom + 1, ())),
  )
}

// Each node uses one or two of the few before it, and many use node 0 too.
fn random_program(edit rng: random.Rng, size: Size) -> Labeled {
  var edges = List<(Int, Int, ())>()
  for node in 1..size {
    for _ in 0..rng.between(1, 2) {
      edges.push((rng.between(max(node - 4, 0), node - 1), node, ()))
    }

    if rng.chance(0.3) { edges.push((0, node, ())) }
  }

  Graph.directed(List.filled_by(size, node => if node == 0 { -1 } else { rng.below(4) }), edges)
}

// Whatever the pattern and its anchored node are, asking everywhere finds what one search does.
fn check_random_patterns() {
  var rng = random.new(1)
  target = random_program(edit rng, 400_000)
  for size in 1..=4 {
    pattern = Labeled.directed(
      List.filled_by(size, node => node),
      List.filled_by(size - 1, node => (rng.below(node + 1), node + 1, ())),
    )
    var whole = Search.new(pattern, target, :non_induced), all = List<Embedding>()
    while whole.next((a, b) => a == b, (_, _) => true) is some(nodes) { all.push(nodes) }
    node = rng.below(size)
    check("a pattern of size {size}", pattern, target, node, all)
  }
}

// Another pattern node gives a distinct search new symmetries, which mustn't cost the target's
// size.
fn check_switching_nodes() {
  (pattern, target) = (chain(2, -1), chain(400_000, -1))
  start = Clock.monotonic()
  found = tasks.isolated(limits: tasks.Limits { cpu: :total(10s) }, () => {
    var search = DistinctSearch.new(pattern, target, :non_induced), count = 0
    for target_node in 0..400_000 {
      search.restart_at(Anchor { pattern_node: target_node % 2, target_node })
      while search.next((a, b) => a == b, (_, _) => true) is not none { count += 1 }
    }

    count
  })

  name = "each end of a bond in turn"
  Console.print("{name}: {found} in {Clock.monotonic() - start}")
  if found != 2 * 399_999 { fail WrongAnswers { name } }
}

fn main() {
  check_random_patterns()
  check_switching_nodes()

  end: Embedding = [399_999, 399_998, 399_997, 399_996, 399_995, 399_994]
  check("the end of a chain", chain(6, 0), chain(400_000, 399_999), 5, [end])
}
