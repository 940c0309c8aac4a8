// Asks at each node of a large graph in turn, as an optimizer does. Steps don't count the work of
// setting up, so the limit here is on time.

import subgraph { Anchor, DistinctSearch, Embedding, Graph, Search }
import tasks

type Labeled = Graph<Int, ()>

data WrongAnswers { name: Text }

fn plain_answers(pattern: Labeled, target: Labeled, pattern_node: Int) -> List<Embedding> {
  var found = List<Embedding>()
  for target_node in 0..target.nodes().size {
    var search =
      Search.anchored(pattern, target, :non_induced, Anchor { pattern_node, target_node })
    while search.next((a, b) => a == b, (_, _) => true) is some(nodes) { found.push(nodes) }
  }

  found
}

fn distinct_answers(pattern: Labeled, target: Labeled, pattern_node: Int) -> List<Embedding> {
  var found = List<Embedding>()
  for target_node in 0..target.nodes().size {
    var search =
      DistinctSearch.anchored(pattern, target, :non_induced, Anchor { pattern_node, target_node })
    while search.next((a, b) => a == b, (_, _) => true) is some(nodes) { found.push(nodes) }
  }

  found
}

// These patterns have no symmetries, so both kinds of search give the same answers.
fn check(name: Str, pattern: Labeled, target: Labeled, pattern_node: Int, expected: [Embedding]) {
  for is_distinct in [false, true] {
    start = Clock.monotonic()
    found = tasks.isolated(limits: tasks.Limits { cpu: :total(10s) }, () => if is_distinct {
      distinct_answers(pattern, target, pattern_node)
    } else {
      plain_answers(pattern, target, pattern_node)
    })

    Console.print("{name}: {found.size} in {Clock.monotonic() - start}")
    if found != expected { fail WrongAnswers { name } }
  }
}

// A path of carbons, except for one sulfur.
fn chain(size: Size, sulfur: Int) -> Labeled {
  Graph.undirected(
    List.filled_by(size, atom => Int(atom == sulfur)),
    List.filled_by(size - 1, atom => (atom, atom + 1, ())),
  )
}

fn main() {
  end: Embedding = [399_999, 399_998, 399_997, 399_996, 399_995, 399_994]
  check("the end of a chain", chain(6, 0), chain(400_000, 399_999), 5, [end])
}
