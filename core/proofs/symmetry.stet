// A symmetry turns an embedding into an embedding, and symmetries can be combined and undone.

import ../anchor { Anchor, in_place, meets }
import ../fits { Numbers }
import ../lists { are_different, is_one_to_one }
import ../repeats { Pattern, renumbered }
import ../rules { Problem }

pub proof fn is_onto(numbers: [Int]) {
  require is_one_to_one(numbers, numbers.size, numbers.size)

  claim every number in 0..numbers.size { numbers.has(number) }

  pigeonhole_in_range(numbers, number => number, 0, numbers.size)
}

pub spec fn inverse(numbers: [Int]) -> [Int] {
  opaque

  claim result.size == numbers.size

  range_list(0, numbers.size).map(number => numbers.find(number) else 0)
}

pub proof fn inverse_undoes(numbers: [Int]) {
  require is_one_to_one(numbers, numbers.size, numbers.size)

  claim is_one_to_one(inverse(numbers), numbers.size, numbers.size)
  claim every number, at in inverse(numbers) { numbers[at] == number }
  claim every at, number in numbers { inverse(numbers)[number] == at }

  is_onto(numbers)
}

pub proof fn staying_is_symmetry(pattern: Pattern) {
  require pattern.is_valid()

  spec nodes = range_list(0, pattern.outline.node_count)

  claim pattern.is_symmetry(nodes)

  edges = Numbers { items: range_list(0, pattern.outline.ends.size) }
  prove pattern.in_itself().is_occurrence(nodes, edges.items)
}

pub proof fn repeat_is_embedding(pattern: Pattern, problem: Problem, nodes: [Int], numbers: [Int]) {
  require pattern.suits(problem), problem.is_embedding(nodes), pattern.is_symmetry(numbers)

  claim problem.is_embedding(renumbered(nodes, numbers))

  prove every edges: Numbers, swaps: Numbers {
    if problem.is_occurrence(nodes, edges.items)
        and pattern.in_itself().is_occurrence(numbers, swaps.items) {
      problem.is_embedding(renumbered(nodes, numbers))
    }
  } by {
    repeat_is_occurrence(pattern, problem, nodes, edges.items, numbers, swaps.items)
  }
}

// `swaps` renumbers the pattern's edges, as `numbers` does its nodes.
proof fn repeat_is_occurrence(
  pattern: Pattern,
  problem: Problem,
  nodes: [Int],
  edges: [Int],
  numbers: [Int],
  swaps: [Int],
) {
  require pattern.suits(problem), problem.is_occurrence(nodes, edges)
  require pattern.in_itself().is_occurrence(numbers, swaps)

  claim problem.is_embedding(renumbered(nodes, numbers))

  unfold pattern.suits(problem)
  is_onto(swaps)
  moved = renumbered(nodes, numbers)
  moved_edges = Numbers { items: renumbered(edges, swaps) }
  prove is_one_to_one(moved_edges.items, problem.pattern.ends.size, problem.target.ends.size)
  prove every edge, image in moved_edges.items { problem.matches_edge(moved, edge, image) }

  prove every edge in edges { moved_edges.items.has(edge) }
}

pub proof fn symmetries_combine(pattern: Pattern, first: [Int], second: [Int]) {
  require pattern.is_valid(), pattern.is_symmetry(first), pattern.is_symmetry(second)

  claim pattern.is_symmetry(renumbered(first, second))

  repeat_is_embedding(pattern, pattern.in_itself(), first, second)
}

pub proof fn inverse_is_symmetry(pattern: Pattern, numbers: [Int]) {
  require pattern.is_valid(), pattern.is_symmetry(numbers)

  claim pattern.is_symmetry(inverse(numbers))

  problem = pattern.in_itself()
  prove every swaps: Numbers {
    if problem.is_occurrence(numbers, swaps.items) { pattern.is_symmetry(inverse(numbers)) }
  } by {
    inverse_undoes(numbers)
    inverse_undoes(swaps.items)
    back = Numbers { items: inverse(swaps.items) }
    prove every edge, image in back.items { problem.matches_edge(inverse(numbers), edge, image) }
  }
}

// Repeats

pub proof fn repeats_go_both_ways(pattern: Pattern, nodes: [Int], other: [Int]) {
  require pattern.is_valid(),
    nodes.size == pattern.outline.node_count,
    pattern.is_repeat(nodes, other)

  claim pattern.is_repeat(other, nodes)

  prove every numbers: Numbers {
    if pattern.is_symmetry(numbers.items) and other == renumbered(nodes, numbers.items) {
      pattern.is_repeat(other, nodes)
    }
  } by {
    inverse_is_symmetry(pattern, numbers.items)
    inverse_undoes(numbers.items)
  }
}

// Only the anchored node has the anchor's target node, so a symmetry between two embeddings that
// meet the anchor leaves that node in place.
pub proof fn anchored_is_repeat(pattern: Pattern, anchor: Anchor?, nodes: [Int], other: [Int]) {
  require pattern.anchor is none, nodes.size == pattern.outline.node_count, are_different(nodes)
  require meets(nodes, anchor), meets(other, anchor)

  spec anchored = Pattern { ..pattern, anchor: in_place(anchor?.pattern_node) }

  claim anchored.is_repeat(nodes, other) == pattern.is_repeat(nodes, other)
}
