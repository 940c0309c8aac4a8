// Where a search has to find its pattern.

// A pattern node, and the target node that it has to be matched to.
pub data Anchor { pattern_node: Int, target_node: Int }

// Terms for claims

pub spec fn Anchor.is_met_by(self, nodes: [Int]) -> Bool {
  0 <= @pattern_node < nodes.size and nodes[@pattern_node] == @target_node
}
