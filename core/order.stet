// The order in which embeddings come. `order` lists the pattern's nodes as they're matched. Only
// proofs use it.

// The target node that an assignment gives to the pattern node at a depth.
pub spec fn at_depth(order: [Int], assignment: [Int], depth: Int) -> Int {
  node = order.get(depth) else return -1
  assignment.get(node) else -1
}

// Whether `a` has the lower target node at the first depth where the two differ.
pub spec fn comes_before(order: [Int], a: [Int], b: [Int]) -> Bool {
  opaque

  any depth in 0..order.size { is_lower_at(order, a, b, depth) }
}

pub spec fn is_lower_at(order: [Int], a: [Int], b: [Int], depth: Int) -> Bool {
  at_depth(order, a, depth) < at_depth(order, b, depth)
    and every earlier in 0..depth { at_depth(order, a, earlier) == at_depth(order, b, earlier) }
}

pub proof fn only_one_comes_first(order: [Int], a: [Int], b: [Int]) {
  claim not (comes_before(order, a, b) and comes_before(order, b, a))
}

pub spec fn are_in_order(order: [Int], embeddings: [List<Int>]) -> Bool {
  every b in 0..embeddings.size, a in 0..b { comes_before(order, embeddings[a], embeddings[b]) }
}

// Whether whatever `list` lacks of `others` comes after all that it has.
spec fn has_the_first(order: [Int], list: [List<Int>], others: [List<Int>]) -> Bool {
  every other in others {
    list.has(other) or every each in list { comes_before(order, each, other) }
  }
}

// Two sorted lists start the same way if neither has skipped anything that the other has.
pub proof fn only_one_start(order: [Int], a: [List<Int>], b: [List<Int>], size: Int) {
  require are_in_order(order, a), are_in_order(order, b), 0 <= size <= min(a.size, b.size)
  require has_the_first(order, a, b), has_the_first(order, b, a)
  decreases size

  claim a[..size] == b[..size]

  if size == 0 { return }
  only_one_start(order, a, b, size - 1)

  // If the next two differed, each would have to come before the other.
  (x, y) = (a[size - 1], b[size - 1])
  only_one_comes_first(order, x, y)
}
