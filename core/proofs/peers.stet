// An embedding is the first of its occurrence just if each node has a lower image than its peers.
// core/orbits.stet says what a peer is. Nodes go by their depths, and `order` lists them.

import ../fits { Numbers }
import ../lists { are_different, is_one_to_one, marks_are_no_more }
import ../order { are_in_order, at_depth, comes_before, is_lower_at, only_one_comes_first }
import ../repeats { Pattern, renumbered }
import ../rules { Problem }
import ./symmetry {
  inverse, inverse_is_symmetry, inverse_undoes, is_onto, repeat_is_embedding, repeats_go_both_ways,
  staying_is_symmetry, symmetries_combine,
}

pub spec fn is_order_of(order: [Int], pattern: Pattern) -> Bool {
  pattern.is_valid()
    and is_one_to_one(order, pattern.outline.node_count, pattern.outline.node_count)
}

// Whether this is a symmetry that leaves the nodes before a depth in place.
pub spec fn pins(pattern: Pattern, order: [Int], numbers: [Int], depth: Int) -> Bool {
  pattern.is_symmetry(numbers) and every earlier, node in order {
    earlier >= depth or at_depth(order, numbers, earlier) == node
  }
}

// The same, if it also moves the node at that depth to the one at `peer`.
pub spec fn moves(pattern: Pattern, order: [Int], numbers: [Int], depth: Int, peer: Int) -> Bool {
  0 <= depth < peer < order.size
    and pins(pattern, order, numbers, depth)
    and at_depth(order, numbers, depth) == order[peer]
}

pub spec fn is_peer(pattern: Pattern, order: [Int], depth: Int, peer: Int) -> Bool {
  opaque

  claim if result { 0 <= depth < peer < order.size }

  any numbers: Numbers { moves(pattern, order, numbers.items, depth, peer) }
}

pub spec fn count_peers(pattern: Pattern, order: [Int], depth: Int) -> Int {
  range_list(0, order.size).count(peer => is_peer(pattern, order, depth, peer))
}

// Whether each node from a depth on has a lower image than its peers.
pub spec fn is_lowest(pattern: Pattern, order: [Int], nodes: [Int], from: Int) -> Bool {
  opaque

  every depth in from..order.size, peer in 0..order.size {
    if is_peer(pattern, order, depth, peer) {
      at_depth(order, nodes, depth) < at_depth(order, nodes, peer)
    }
  }
}

pub proof fn shows_a_peer(pattern: Pattern, order: [Int], numbers: [Int], depth: Int, peer: Int) {
  require moves(pattern, order, numbers, depth, peer)

  claim is_peer(pattern, order, depth, peer)
}

// The peer of a peer is a peer.
pub proof fn peers_chain(pattern: Pattern, order: [Int], a: Int, b: Int, c: Int) {
  require is_order_of(order, pattern), is_peer(pattern, order, a, b), is_peer(pattern, order, b, c)

  claim is_peer(pattern, order, a, c)

  prove every first: Numbers, second: Numbers {
    if moves(pattern, order, first.items, a, b) and moves(pattern, order, second.items, b, c) {
      is_peer(pattern, order, a, c)
    }
  } by {
    symmetries_combine(pattern, second.items, first.items)
    shows_a_peer(pattern, order, renumbered(second.items, first.items), a, c)
  }
}

// If two nodes share a peer, then the later is a peer of the earlier.
pub proof fn peers_meet(pattern: Pattern, order: [Int], a: Int, b: Int, c: Int) {
  require is_order_of(order, pattern),
    is_peer(pattern, order, a, c),
    is_peer(pattern, order, b, c),
    a < b

  claim is_peer(pattern, order, a, b)

  prove every first: Numbers, second: Numbers {
    if moves(pattern, order, first.items, a, c) and moves(pattern, order, second.items, b, c) {
      is_peer(pattern, order, a, b)
    }
  } by {
    inverse_is_symmetry(pattern, second.items)
    inverse_undoes(second.items)
    symmetries_combine(pattern, inverse(second.items), first.items)

    // One symmetry moves a to c, and undoing the other moves c to b.
    shows_a_peer(pattern, order, renumbered(inverse(second.items), first.items), a, b)
  }
}

// Where a symmetry takes the first node that it may move.
proof fn moves_later(pattern: Pattern, order: [Int], numbers: [Int], depth: Int, other: Int) {
  require is_order_of(order, pattern),
    pins(pattern, order, numbers, depth),
    0 <= depth <= other < order.size

  claim any later in depth..order.size { at_depth(order, numbers, other) == order[later] }

  is_onto(order)
  prove order.has(numbers[order[other]])
}

pub proof fn lowest_is_first(pattern: Pattern, order: [Int], nodes: [Int]) {
  require is_order_of(order, pattern), nodes.size == order.size, are_different(nodes)
  require is_lowest(pattern, order, nodes, 0)

  claim pattern.is_first(order, nodes)

  prove every depth in 0..order.size, numbers: Numbers {
    if pattern.is_symmetry(numbers.items)
        and is_lower_at(order, renumbered(nodes, numbers.items), nodes, depth) {
      false
    }
  } by {
    moves_later(pattern, order, numbers.items, depth, depth)
  }
}

pub proof fn first_is_lowest(pattern: Pattern, order: [Int], nodes: [Int]) {
  require is_order_of(order, pattern), nodes.size == order.size, are_different(nodes)
  require pattern.is_first(order, nodes)

  claim is_lowest(pattern, order, nodes, 0)

  prove every depth in 0..order.size, peer in 0..order.size, numbers: Numbers {
    if moves(pattern, order, numbers.items, depth, peer) {
      at_depth(order, nodes, depth) < at_depth(order, nodes, peer)
    }
  } by {
    other = Numbers { items: renumbered(nodes, numbers.items) }
    prove not comes_before(order, other.items, nodes)
  }
}

// Whether a symmetry that pins the nodes before a depth makes an embedding the lowest from there.
pub spec fn lowers(
  pattern: Pattern,
  order: [Int],
  nodes: [Int],
  numbers: [Int],
  from: Int,
) -> Bool {
  pins(pattern, order, numbers, from)
    and is_lowest(pattern, order, renumbered(nodes, numbers), from)
}

pub spec fn can_lower(pattern: Pattern, order: [Int], nodes: [Int], from: Int) -> Bool {
  opaque

  any numbers: Numbers { lowers(pattern, order, nodes, numbers.items, from) }
}

// One always does. Each node in turn is moved to a peer with a lower image, for as long as it has
// one.
pub proof fn has_lowest(pattern: Pattern, order: [Int], nodes: [Int], limit: Int, from: Int) {
  require is_order_of(order, pattern),
    is_one_to_one(nodes, order.size, limit),
    0 <= from <= order.size
  decreases (order.size - from, at_depth(order, nodes, from) + 1)

  claim can_lower(pattern, order, nodes, from)

  if from == order.size {
    staying_is_symmetry(pattern)
    return
  }

  is_beaten = any peer in 0..order.size {
    is_peer(pattern, order, from, peer)
      and at_depth(order, nodes, peer) < at_depth(order, nodes, from)
  }

  if is_beaten {
    prove every peer in 0..order.size, shift: Numbers {
      if moves(pattern, order, shift.items, from, peer)
          and at_depth(order, nodes, peer) < at_depth(order, nodes, from) {
        can_lower(pattern, order, nodes, from)
      }
    } by {
      has_lowest(pattern, order, renumbered(nodes, shift.items), limit, from)
      lowering_after(pattern, order, nodes, shift.items, from)
    }
  } else {
    has_lowest(pattern, order, nodes, limit, from + 1)
    prove every numbers: Numbers {
      if lowers(pattern, order, nodes, numbers.items, from + 1) {
        lowers(pattern, order, nodes, numbers.items, from)
      }
    } by {
      lower = renumbered(nodes, numbers.items)
      prove every peer in 0..order.size {
        if is_peer(pattern, order, from, peer) {
          at_depth(order, lower, from) < at_depth(order, lower, peer)
        }
      } by {
        moves_later(pattern, order, numbers.items, from + 1, peer)
        if order.find(numbers.items[order[peer]]) is some(other) {
          peers_stay_peers(pattern, order, numbers.items, from, peer, other)
        }
      }
    }
  }
}

proof fn lowering_after(pattern: Pattern, order: [Int], nodes: [Int], shift: [Int], from: Int) {
  require is_order_of(order, pattern), pins(pattern, order, shift, from)
  require can_lower(pattern, order, renumbered(nodes, shift), from)

  claim can_lower(pattern, order, nodes, from)

  prove every rest: Numbers {
    if lowers(pattern, order, renumbered(nodes, shift), rest.items, from) {
      can_lower(pattern, order, nodes, from)
    }
  } by {
    symmetries_combine(pattern, shift, rest.items)
    both = Numbers { items: renumbered(shift, rest.items) }
    prove renumbered(nodes, both.items) == renumbered(renumbered(nodes, shift), rest.items)
  }
}

proof fn peers_stay_peers(
  pattern: Pattern,
  order: [Int],
  numbers: [Int],
  depth: Int,
  peer: Int,
  other: Int,
) {
  require is_order_of(order, pattern),
    pins(pattern, order, numbers, depth + 1),
    is_peer(pattern, order, depth, peer)
  require depth < other < order.size, at_depth(order, numbers, peer) == order[other]

  claim is_peer(pattern, order, depth, other)

  prove every shift: Numbers {
    if moves(pattern, order, shift.items, depth, peer) { is_peer(pattern, order, depth, other) }
  } by {
    symmetries_combine(pattern, numbers, shift.items)
  }
}

// Occurrences

// Each embedding has a repeat that's the first of its occurrence.
pub proof fn has_a_first(pattern: Pattern, problem: Problem, order: [Int], nodes: [Int]) {
  require pattern.suits(problem), is_order_of(order, pattern), problem.is_embedding(nodes)

  claim any first: Numbers {
    problem.is_embedding(first.items)
      and pattern.is_first(order, first.items)
      and pattern.is_repeat(first.items, nodes)
  }

  has_lowest(pattern, order, nodes, problem.target.node_count, 0)
  prove every numbers: Numbers {
    if lowers(pattern, order, nodes, numbers.items, 0) {
      any first: Numbers {
        problem.is_embedding(first.items)
          and pattern.is_first(order, first.items)
          and pattern.is_repeat(first.items, nodes)
      }
    }
  } by {
    lowest = Numbers { items: renumbered(nodes, numbers.items) }
    repeat_is_embedding(pattern, problem, nodes, numbers.items)
    lowest_is_first(pattern, order, lowest.items)
    repeats_go_both_ways(pattern, nodes, lowest.items)
  }
}

pub proof fn first_follows_no_repeat(pattern: Pattern, order: [Int], earlier: [Int], later: [Int]) {
  require pattern.is_valid(), earlier.size == pattern.outline.node_count
  require pattern.is_first(order, later), comes_before(order, earlier, later)

  claim not pattern.is_repeat(earlier, later)

  if pattern.is_repeat(earlier, later) { repeats_go_both_ways(pattern, earlier, later) }
}

// Embeddings, with no limit on their size.
pub spec data Found { items: List<List<Int>> }

// In a sorted list of all the embeddings, the first of an occurrence is the one that repeats no
// earlier one.
pub proof fn firsts_are_earliest(pattern: Pattern, problem: Problem, order: [Int], found: Found) {
  spec all = found.items

  require pattern.suits(problem), are_in_order(order, all)
  require max(problem.pattern.node_count, problem.target.node_count) <= Size.max_items()
  require every nodes in all { problem.is_embedding(nodes) }
  require every nodes: List<Int> {
    if problem.is_embedding(nodes) { all.has(nodes) }
  }

  claim every at, nodes in all {
    pattern.is_first(order, nodes)
      == every earlier in 0..at { not pattern.is_repeat(all[earlier], nodes) }
  } by {
    if not pattern.is_first(order, nodes) {
      prove every numbers: Numbers {
        if pattern.is_symmetry(numbers.items)
            and comes_before(order, renumbered(nodes, numbers.items), nodes) {
          any earlier in 0..at { pattern.is_repeat(all[earlier], nodes) }
        }
      } by {
        other = renumbered(nodes, numbers.items)
        repeat_is_embedding(pattern, problem, nodes, numbers.items)
        repeats_go_both_ways(pattern, nodes, other)
        only_one_comes_first(order, other, nodes)
      }
    }
  }
}

// Rivals

// Whether some embedding starts as this one does, and then has a higher image at a depth.
pub spec fn is_rival(problem: Problem, order: [Int], nodes: [Int], depth: Int, image: Int) -> Bool {
  opaque

  claim if result { image > at_depth(order, nodes, depth) }

  image > at_depth(order, nodes, depth) and any other: Numbers {
    problem.is_embedding(other.items)
      and is_lower_at(order, nodes, other.items, depth)
      and at_depth(order, other.items, depth) == image
  }
}

pub spec fn count_rivals(problem: Problem, order: [Int], nodes: [Int], depth: Int) -> Int {
  range_list(0, problem.target.node_count)
    .count(image => is_rival(problem, order, nodes, depth, image))
}

// The image of each peer is a rival, by the symmetry that shows it to be a peer.
pub proof fn peers_have_rivals(
  pattern: Pattern,
  problem: Problem,
  order: [Int],
  nodes: [Int],
  depth: Int,
) {
  require pattern.suits(problem), is_order_of(order, pattern), problem.is_embedding(nodes)
  require is_lowest(pattern, order, nodes, depth), 0 <= depth

  claim count_peers(pattern, order, depth) <= count_rivals(problem, order, nodes, depth)

  prove every peer in 0..order.size, shift: Numbers {
    if moves(pattern, order, shift.items, depth, peer) {
      is_rival(problem, order, nodes, depth, at_depth(order, nodes, peer))
    }
  } by {
    repeat_is_embedding(pattern, problem, nodes, shift.items)

    // That repeat starts the same way, and then takes the peer's image.
    prove is_lower_at(order, nodes, renumbered(nodes, shift.items), depth)
  }

  marks_are_no_more(
    range_list(0, order.size).map(peer => is_peer(pattern, order, depth, peer)),
    range_list(0, problem.target.node_count)
      .map(image => is_rival(problem, order, nodes, depth, image)),
    renumbered(nodes, order),
  )
}
