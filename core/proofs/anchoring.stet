// What an anchor changes about embeddings and repeats.

import ../anchor { Anchor, in_place, meets }
import ../fits { Numbers }
import ../lists { are_different }
import ../repeats { Pattern, renumbered }
import ../rules { Problem }

pub proof fn anchored_is_embedding(problem: Problem, anchor: Anchor?, nodes: [Int]) {
  require problem.anchor is none

  spec anchored = Problem { ..problem, anchor }

  claim anchored.is_embedding(nodes) == (problem.is_embedding(nodes) and meets(nodes, anchor))

  prove every edges: Numbers {
    anchored.is_occurrence(nodes, edges.items)
      == (problem.is_occurrence(nodes, edges.items) and meets(nodes, anchor))
  }
}

// Only the anchored node has the anchor's target node, so a symmetry between two embeddings that
// meet the anchor leaves that node in place.
pub proof fn anchored_is_repeat(pattern: Pattern, anchor: Anchor?, nodes: [Int], other: [Int]) {
  require pattern.anchor is none, nodes.size == pattern.outline.node_count, are_different(nodes)
  require meets(nodes, anchor), meets(other, anchor)

  spec anchored = Pattern { ..pattern, anchor: in_place(anchor) }

  claim anchored.is_repeat(nodes, other) == pattern.is_repeat(nodes, other)

  prove every numbers: Numbers {
    if other == renumbered(nodes, numbers.items) {
      anchored.is_symmetry(numbers.items) == pattern.is_symmetry(numbers.items)
    }
  } by {
    anchored_is_embedding(pattern.in_itself(), in_place(anchor), numbers.items)
  }
}
