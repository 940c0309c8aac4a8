// What a symmetry is, and which embeddings are repeats. This is the definition that a distinct
// search is proved against, so it's written from README.md, and uses none of the search's code.
// Only proofs use it.

import ./anchor { Anchor, in_place }
import ./fits { Numbers }
import ./order { comes_before }
import ./outline { Outline }
import ./rules { Answers, Problem }

// A pattern, and which of its nodes and edges have equal data. If it has an anchor, then only the
// symmetries that leave that node in place count.
pub spec data Pattern { outline: Outline, equal: Answers, anchor: Anchor? = none }

// Whether its equality behaves as one should.
pub spec fn Pattern.is_valid(self) -> Bool {
  opaque

  claim if result { @outline.is_valid() }

  @outline.is_valid()
    and @equal.nodes.is_equivalence(@outline.node_count)
    and @equal.edges.is_equivalence(@outline.ends.size)
    and if @anchor is some(anchor) {
      @outline.has_node(anchor.pattern_node) and anchor.target_node == anchor.pattern_node
    }
}

pub spec fn Pattern.in_itself(self) -> Problem {
  Problem {
    pattern: @outline,
    target: @outline,
    is_induced: true,
    answers: @equal,
    anchor: @anchor,
  }
}

// Whether giving node n the number numbers[n] leaves the same graph. Each node keeps equal data,
// and each edge has its own edge with equal data between the renumbered nodes, with none left over.
pub spec fn Pattern.is_symmetry(self, numbers: [Int]) -> Bool { @in_itself().is_embedding(numbers) }

// What a renumbering turns an embedding into.
pub spec fn renumbered(nodes: [Int], numbers: [Int]) -> [Int] {
  opaque

  claim result.size == numbers.size
  claim every at, number in numbers { result[at] == (nodes.get(number) else -1) }

  numbers.map(number => nodes.get(number) else -1)
}

// Whether a symmetry turns one embedding into the other.
pub spec fn Pattern.is_repeat(self, nodes: [Int], other: [Int]) -> Bool {
  opaque

  any numbers: Numbers {
    @is_symmetry(numbers.items) and other == renumbered(nodes, numbers.items)
  }
}

// Whether none of an embedding's repeats comes before it.
pub spec fn Pattern.is_first(self, order: [Int], nodes: [Int]) -> Bool {
  opaque

  every other: Numbers {
    not (@is_repeat(nodes, other.items) and comes_before(order, other.items, nodes))
  }
}

// Whether this is the problem's pattern, and the predicates answer alike for its equal data.
pub spec fn Pattern.suits(self, problem: Problem) -> Bool {
  opaque

  claim if result {
    @is_valid() and problem.is_valid() and problem.pattern == @outline
  }

  @is_valid()
    and problem.is_valid()
    and problem.pattern == @outline
    and in_place(problem.anchor?.pattern_node) == @anchor
    and problem.answers.nodes.is_alike_for(
      @equal.nodes, @outline.node_count, problem.target.node_count,
    )
    and problem.answers.edges.is_alike_for(
      @equal.edges, @outline.ends.size, problem.target.ends.size,
    )
}
