// Distinct searches whose pattern's `==` breaks the usual laws, under predicates that answer at
// random. They may miss occurrences, but have to end and give nothing twice.
//
// This is a program, and not a test, so that `stet prove` tries the package's claims on its types,
// as an importer's release would.

import random
import subgraph { DistinctSearch, Graph }

// Its equality isn't transitive, and could overflow.
type Reading { value: Int }

Reading is Equal {
  fn equals(self, other: Reading) -> Bool { (@value - other.value).abs() <= 1 }
}

data GivenTwice { embedding: List<Int> }

const weights = [0.0, -0.0, 1.0, 0.0 / 0.0]

fn graph(
  edit rng: random.Rng,
  size: Size,
  edge_count: Size,
  is_directed: Bool,
) -> Graph<Reading, F64> {
  nodes = List.filled_by(size, _ => Reading { value: rng.below(4) })
  edges = List.filled_by(
    edge_count,
    _ => (Int(rng.below(size)), Int(rng.below(size)), weights[rng.below(4)]),
  )
  if is_directed { Graph.directed(nodes, edges) } else { Graph.undirected(nodes, edges) }
}

fn main() {
  var rng = random.new(1), for_nodes = random.new(2), for_edges = random.new(3), total = 0
  for _ in 0..20_000 {
    is_directed = rng.chance(0.5)
    pattern = graph(edit rng, rng.between(1, 6), rng.below(7), is_directed)
    target = graph(edit rng, rng.between(1, 7), rng.below(40), is_directed)
    var search =
      DistinctSearch.new(pattern, target, if rng.chance(0.2) { :induced } else { :non_induced })
    var given = Set<List<Int>>()
    while search.next((_, _) => for_nodes.chance(0.9), (_, _) => for_edges.chance(0.9))
        is some(embedding) {
      if given.has(embedding) { fail GivenTwice { embedding } }
      given.add(embedding)
    }

    total += given.size
  }

  Console.print("{total} embeddings, and none of them twice")
}
