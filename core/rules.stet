// What an embedding is. This is the definition that the search is proved against, so it's written
// from SPEC.md and NOTES.md, and uses none of the search's code. Only proofs use it.

import ./anchor { Anchor, meets }
import ./fits { Fits, Numbers }
import ./lists { is_one_to_one }
import ./outline { Outline }

// What the user's two predicates say.
pub spec data Answers { nodes: Fits, edges: Fits }

pub spec fn Answers.are_given_by<E>(
  self,
  node_fits: fn(Size, Size) -> Bool fails E,
  edge_fits: fn(Size, Size) -> Bool fails E,
) -> Bool {
  @nodes.agrees_with(node_fits) and @edges.agrees_with(edge_fits)
}

pub spec data Problem {
  pattern: Outline,
  target: Outline,
  is_induced: Bool,
  answers: Answers,
  anchor: Anchor? = none,
}

// Whether giving pattern node n the target node nodes[n] is an embedding.
pub spec fn Problem.is_embedding(self, nodes: [Int]) -> Bool {
  opaque

  any edges: Numbers { @is_occurrence(nodes, edges.items) }
}

// Whether each pattern node has its own compatible node, each pattern edge has its own compatible
// edge between those nodes, an induced match leaves no other edge among them, and any anchor is
// met.
pub spec fn Problem.is_occurrence(self, nodes: [Int], edges: [Int]) -> Bool {
  @matches_nodes(nodes)
    and is_one_to_one(edges, @pattern.ends.size, @target.ends.size)
    and (every edge, image in edges { @matches_edge(nodes, edge, image) })
    and if @is_induced {
      every edge, ends in @target.ends {
        if nodes.has(ends.0) and nodes.has(ends.1) { edges.has(edge) }
      }
    }
}

pub spec fn Problem.matches_nodes(self, nodes: [Int]) -> Bool {
  is_one_to_one(nodes, @pattern.node_count, @target.node_count)
    and (every node, image in nodes { @answers.nodes.has(node, image) })
    and meets(nodes, @anchor)
}

pub spec fn Problem.matches_edge(self, nodes: [Int], edge: Int, image: Int) -> Bool {
  (source, target) = @pattern.ends.get(edge) else return false
  0 <= source < nodes.size
    and 0 <= target < nodes.size
    and @target.leads(image, nodes[source], nodes[target])
    and @answers.edges.has(edge, image)
}

pub spec fn Problem.is_valid(self) -> Bool {
  @pattern.is_valid() and @target.is_valid() and @pattern.is_directed == @target.is_directed
}
