// The order in which a search matches the pattern's nodes, and what it has to check for each.
//
// The order depends only on the pattern's shape, and on which node is anchored, so it's worked out
// once. A node's position in it is its *depth*.

import ./frontier { Frontier, Outlook }
import ./lists { are_different, are_marks }
import ./outline { neighbors_have }
import ./proofs/partial { are_depths, count_by_neighbors, link_count, links_on }
import ./queue { Queue }
import ./shape { Shape, incoming, outgoing }

pub type Plan {
  // There's a level for each depth.
  pub readonly levels: List<Level>,

  // The depth of each pattern node.
  pub readonly depths: List<Size>,

  // The node at each depth. This is only for the claims, and takes no memory.
  pub readonly order: ProofOnly<List<Size>>,
}
  // Each node has a level, and each level a node.
  claim @levels.size == @depths.size and are_depths(@depths, @order)
  claim every depth, level in @levels { level.node == @order[depth] }

pub data Level {
  node: Size,
  back_links: List<BackLink>,

  // The node's outlook on each side, once the nodes before it are matched.
  outlooks: List<Outlook>,
}

// A link from a level's node to the node at `depth`, which is an earlier one or, for a loop,
// itself.
pub data BackLink { side: Size, link: Size, depth: Size }

pub fn Plan.new(pattern: Shape, anchored: Int? = none) -> Plan {
  claim result.is_for(pattern)
  claim if anchored is some(node) { result.order.first() == node }

  order = matching_order(pattern, anchored)
  var depths = List<Size>.filled(order.size, 0)
  for depth, node in order {
    invariant every earlier in 0..depth { depths[order[earlier]] == earlier }

    depths[node] = depth
  }

  var levels = List<Level>(), is_matched = List.filled(order.size, false)
  var frontier = Frontier.new(pattern, pattern.max_degree())
  for depth, node in order {
    invariant levels.size == depth
      and every earlier, level in levels { level.node == order[earlier] }

    invariant frontier.is_of(pattern.outline, order[..depth])
      and are_marks(is_matched, order[..depth], order.size)

    outlooks =
      List.filled_by(pattern.side_count, side => frontier.outlook(pattern, node, side, is_matched))
    links = back_links(pattern, node, depths, proof_only(order))
    levels.push(Level { node, back_links: links, outlooks })
    is_matched[node] = true
    frontier.add_match(pattern, node)
  }

  Plan { levels, depths, order: proof_only(order) }
}

fn back_links(
  pattern: Shape,
  node: Size,
  depths: [Size],
  order: ProofOnly<List<Size>>,
) -> List<BackLink> {
  proved require node < depths.size
    and depths.size == pattern.node_count
    and are_depths(depths, order)

  claim are_back_links(result, pattern, order, depths[node])

  spec graph = pattern.outline
  spec placed = order[..=depths[node]]
  var found = List<BackLink>()
  for side in 0..pattern.side_count {
    invariant found.size
      == if side == 0 {
        0
      } else if side == 1 {
        links_on(graph, node, 0, placed)
      } else {
        link_count(graph, node, placed)
      }

    proof neighbors_have(graph, node, side)
    proof count_by_neighbors(graph, node, side, placed)
    spec before = found
    links = pattern.links(node, side)
    for link in links.start..links.end {
      invariant every back in found { is_back_link(back, pattern, order, depths[node]) }
      invariant before.is_prefix_of(found)
      invariant every other in pattern.neighbors[links.start..link] {
        if depths[other] <= depths[node] { has_back_link(found, side, depths[other]) }
      }

      invariant found.size
        == before.size + pattern.neighbors[links.start..link].count(other => placed.has(other))

      depth = depths[pattern.neighbor_of(link)]
      if depth <= depths[node] { found.push(BackLink { side, link, depth }) }
    }
  }

  found
}

// Puts the most constrained node first, so that a wrong choice shows early. That's the one with the
// most links to the nodes before it, then one that they favor, then the one with the most links,
// and then the lowest number. An anchored node goes before them all.
fn matching_order(pattern: Shape, anchored: Int? = none) -> List<Size> {
  claim if anchored is some(node) { result.first() == node }
  claim result.size == pattern.node_count and are_different(result)
  claim every node in result { node < pattern.node_count }
  claim every node in 0..pattern.node_count { result.has(node) }

  var order = List<Size>(), queue = Queue.new(pattern)
  operands = operand_side(pattern)
  if anchored is some(node) {
    queue.place(node)
    order.push(node)
    raise_neighbors(edit queue, pattern, node, operands)
  }

  // Testing the size saves taking out all the older entries that are left in the queue.
  while order.size < pattern.node_count and queue.place_next() is some(node) {
    invariant are_different(order) and are_marks(queue.is_placed, order, pattern.node_count)
    invariant order.size == queue.is_placed.count(placed => placed)
    invariant every placed in order { placed < pattern.node_count }
    decreases pattern.node_count - order.size

    order.push(node)
    raise_neighbors(edit queue, pattern, node, operands)
  }

  order
}

// Raises the ranks of the neighbors of a node that has just been placed.
//
// In an expression, a node *favors* its operands and its first user. A value has few operands but
// may have thousands of users, so its other users are best reached from their own users.
fn raise_neighbors(edit queue: Queue, pattern: Shape, node: Size, operands: Size?) {
  claim queue.is_placed == old queue.is_placed

  user = if operands is some(side) {
    first_user(pattern, node, pattern.opposite(side), queue.is_placed)
  } else {
    none
  }

  for side in 0..pattern.side_count {
    for neighbor in pattern.neighbors_on(node, side) {
      queue.add_link(neighbor, is_favored: side == operands or neighbor == user)
    }
  }
}

// The side on which nodes have their operands, if the pattern is an expression. That's a directed
// one with a single result, which its edges lead to or, failing that, from.
fn operand_side(pattern: Shape) -> Size? {
  if pattern.side_count == 1 { return none }
  for user_side in [outgoing, incoming] {
    var results = 0
    for node in 0..pattern.node_count {
      if pattern.neighbors_on(node, user_side).is_empty() { results += 1 }
    }

    if results == 1 { return pattern.opposite(user_side) }
  }

  none
}

// A node's best-connected user, unless one of its users has a place already.
fn first_user(pattern: Shape, node: Size, user_side: Size, is_placed: [Bool]) -> Size? {
  users = pattern.neighbors_on(node, user_side).filter(user => user != node)
  if users.any(user => is_placed[user]) { return none }
  users.max_by(user => (pattern.degree(user), -user))
}

// Terms for claims

pub spec fn Plan.is_for(self, pattern: Shape) -> Bool {
  @depths.size == pattern.node_count and every depth, level in @levels {
    are_back_links(level.back_links, pattern, @order, depth)
      and are_outlooks(level.outlooks, pattern, @order, depth)
  }
}

pub spec fn are_outlooks(outlooks: [Outlook], pattern: Shape, order: [Int], depth: Int) -> Bool {
  opaque

  0 <= depth < order.size
    and outlooks.size == pattern.side_count
    and every side, outlook in outlooks {
      outlook.is_seen_from(pattern.outline, order[depth], side, order[..depth])
    }
}

// Whether these are the links from the node at a depth to itself and the nodes before it.
pub spec fn are_back_links(links: [BackLink], pattern: Shape, order: [Int], depth: Int) -> Bool {
  opaque

  0 <= depth < order.size
    and (every back in links { is_back_link(back, pattern, order, depth) })
    and (every side in 0..pattern.side_count, earlier in 0..=depth {
      if pattern.outline.is_linked(order[depth], side, order[earlier]) {
        has_back_link(links, side, earlier)
      }
    })
    and links.size == link_count(pattern.outline, order[depth], order[..=depth])
}

pub spec fn is_back_link(back: BackLink, pattern: Shape, order: [Int], depth: Int) -> Bool {
  back.side < pattern.side_count
    and back.depth <= depth < order.size
    and pattern.outline.is_linked(order[depth], back.side, order[back.depth])
    and pattern.bundle(back.link)
      == pattern.outline.between(order[depth], back.side, order[back.depth])
}

spec fn has_back_link(links: [BackLink], side: Int, depth: Int) -> Bool {
  any back in links { back.side == side and back.depth == depth }
}
