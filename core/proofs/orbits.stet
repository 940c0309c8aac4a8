// Why floors and counts say all that a search needs to know of the peers.

part of orbits

proof fn adding_a_peer(before: Orbits, after: Orbits, pattern: Pattern, order: [Int], peer: Int) {
  spec depth = before.known_from - 1

  require before.are_right(pattern, order),
    is_order_of(order, pattern),
    is_peer(pattern, order, depth, peer)
  require not before.has_floor(peer), after.known_from == before.known_from
  require after.floors.size == before.floors.size, after.floors[peer] == depth
  require every other, floor in after.floors { other == peer or floor == before.floors[other] }
  require after.roots == before.roots.map(root => if root == peer { depth } else { root })
  require every other, count in after.peer_counts {
    count
      == before.peer_counts[other] + if other == depth { 1 + before.peer_counts[peer] } else { 0 }
  }

  claim after.are_right(pattern, order)

  prove every other, root in after.roots {
    root == other or is_peer(pattern, order, root, other)
  } by {
    if before.roots[other] == peer and other != peer {
      peers_chain(pattern, order, depth, peer, other)
    }
  }

  prove every root in 0..order.size {
    root == peer
      or after.roots.count_of(root)
        == before.roots.count_of(root) + if root == depth { before.roots.count_of(peer) } else { 0 }
  }

  all_but_one_are_peers(pattern, order, after.roots, depth)
}

proof fn all_but_one_are_peers(pattern: Pattern, order: [Int], roots: [Int], depth: Int) {
  require every other, root in roots { root == other or is_peer(pattern, order, root, other) }

  claim roots.count_of(depth)
    <= range_list(0, roots.size).count(peer => is_peer(pattern, order, depth, peer))
      + Int(depth < roots.size)

  if roots.size > 0 {
    all_but_one_are_peers(pattern, order, roots[..roots.size - 1], depth)
  }
}

// An embedding that's lowest from the known depths on isn't skipped.
pub proof fn lowest_is_kept(
  orbits: Orbits,
  pattern: Pattern,
  problem: Problem,
  order: [Int],
  nodes: [Int],
) {
  require pattern.suits(problem), is_order_of(order, pattern), orbits.are_right(pattern, order)
  require problem.is_embedding(nodes), is_lowest(pattern, order, nodes, orbits.known_from)

  claim orbits.keep(problem, order, nodes)

  prove every depth in orbits.known_from..order.size {
    count_peers(pattern, order, depth) <= count_rivals(problem, order, nodes, depth)
  } by {
    peers_have_rivals(pattern, problem, order, nodes, depth)
  }
}

// Being above its floor puts an image above those of all the nodes whose peer it is.
pub proof fn allowed_is_first(orbits: Orbits, pattern: Pattern, order: [Int], nodes: [Int]) {
  require is_order_of(order, pattern), orbits.are_right(pattern, order), orbits.known_from == 0
  require nodes.size == order.size, are_different(nodes), orbits.allow(order, nodes)

  claim pattern.is_first(order, nodes)

  prove every depth in 0..order.size, peer in 0..order.size {
    if is_peer(pattern, order, depth, peer) {
      at_depth(order, nodes, depth) < at_depth(order, nodes, peer)
    }
  } by {
    floors_lead_down(orbits, pattern, order, nodes, depth, peer)
  }

  lowest_is_first(pattern, order, nodes)
}

proof fn floors_lead_down(
  orbits: Orbits,
  pattern: Pattern,
  order: [Int],
  nodes: [Int],
  depth: Int,
  peer: Int,
) {
  require is_order_of(order, pattern), orbits.are_right(pattern, order), orbits.known_from == 0
  require orbits.allow(order, nodes), is_peer(pattern, order, depth, peer)
  decreases peer

  claim at_depth(order, nodes, depth) < at_depth(order, nodes, peer)

  if orbits.floor_of(peer) is some(floor) and floor > depth {
    peers_meet(pattern, order, depth, floor, peer)
    floors_lead_down(orbits, pattern, order, nodes, depth, floor)
  }
}

pub proof fn ignored_keep_all(orbits: Orbits, problem: Problem, order: [Int], nodes: [Int]) {
  require orbits.size() == 0, problem.is_embedding(nodes)

  claim orbits.keep(problem, order, nodes)
}

// An anchored node stays in place, so it has no peers.
pub proof fn anchor_is_no_floor(orbits: Orbits, pattern: Pattern, order: [Int]) {
  require is_order_of(order, pattern), orbits.are_right(pattern, order)
  require pattern.anchor is some(anchor) and order.first() == anchor.pattern_node

  claim orbits.floor_of(1) is none
}
