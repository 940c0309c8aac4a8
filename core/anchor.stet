// Where a search has to find its pattern.

// A pattern node, and the target node that it has to be matched to.
pub data Anchor { pattern_node: Int, target_node: Int }

// Terms for claims

// Whether an assignment has the anchor's pattern node on its target node, if there's an anchor.
pub spec fn meets(nodes: [Int], anchor: Anchor?) -> Bool {
  if anchor is some(pair) {
    0 <= pair.pattern_node < nodes.size and nodes[pair.pattern_node] == pair.target_node
  }
}

// The anchor that defines a pattern's symmetries, which puts its anchored node on itself. Two
// embeddings that meet an anchor can only be repeats by a symmetry that leaves that node in place.
pub spec fn in_place(anchored: Int?) -> Anchor? {
  if anchored is some(node) { Anchor { pattern_node: node, target_node: node } } else { none }
}
