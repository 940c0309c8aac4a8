// What a search needs to know of a pattern's symmetries, in order to skip the repeats.
//
// Nodes go by their depths here. A later node is a *peer* of an earlier one if some symmetry moves
// the earlier one to it, and leaves all the nodes before that in place. A node and its peers are an
// *orbit*. An embedding is the first of its occurrence just if each node has a lower image than all
// of its peers, since otherwise that symmetry would turn it into one that comes before it.
//
// A list of each node's peers could be the square of the pattern's size. But if a node is a peer of
// two others, then the later of those is a peer of the earlier. So it's enough to keep the latest,
// which is the node's *floor*.

part proofs/orbits

import ./fits { Numbers }
import ./lists { are_different }
import ./order { at_depth }
import ./proofs/peers {
  count_peers, count_rivals, is_lowest, is_order_of, is_peer, lowest_is_first, peers_chain,
  peers_have_rivals, peers_meet,
}
import ./repeats { Pattern }
import ./rules { Problem }

pub type Orbits {
  floors: List<Size?>,
  peer_counts: List<Size>,

  // Orbits are worked out from the last depth to the first. Those from this depth on are complete,
  // and only those limit a search.
  pub readonly known_from: Size,

  // Where each node's chain of floors ends. This is only for the claims, and takes no memory.
  roots: ProofOnly<List<Int>>,
}
  claim @known_from <= @floors.size and @floors.size == @peer_counts.size == @roots.size
  claim every depth, floor in @floors {
    if floor is some(earlier) { @known_from - 1 <= earlier < depth } else { @roots[depth] == depth }
  }

// For a pattern of this size, before any of the work.
pub fn Orbits.unknown(node_count: Size) -> Orbits {
  claim result.known_from == node_count and result.size() == node_count
  claim every pattern: Pattern, order: Numbers {
    if order.items.size == node_count { result.are_right(pattern, order.items) }
  }

  Orbits {
    roots: proof_only(range_list(0, node_count)),
    floors: List<Size?>.filled(node_count, none),
    peer_counts: List<Size>.filled(node_count, 0),
    known_from: node_count,
  }
}

// Orbits that limit nothing, whatever the pattern is. A plain search has these.
pub fn Orbits.ignored() -> Orbits { Orbits.unknown(0) }

// The depth whose image the one at this depth has to be above, if there is one.
pub fn Orbits.floor(self, depth: Size) -> Size? {
  claim result == @floor_of(depth)

  floor = try (try @floors.get(depth))
  if floor >= @known_from { floor } else { none }
}

// How many other images have to be above the one at this depth.
pub fn Orbits.peer_count(self, depth: Size) -> Size {
  claim result == @peers_of(depth)

  if @known_from <= depth < @peer_counts.size { @peer_counts[depth] } else { 0 }
}

pub fn Orbits.are_known(self) -> Bool { @known_from == 0 }

// The depth whose orbit is being worked out.
pub fn Orbits.open_depth(self) -> Size { @known_from - 1 }

// Whether it's still to be found out if this node is a peer of the one at the open depth. If it has
// a floor, then it's a peer just if that is.
pub fn Orbits.is_undecided(self, depth: Size) -> Bool {
  depth >= @known_from and @floors[depth] is none
}

pub fn Orbits.add_peer(edit self, peer: Size) {
  require @is_undecided(peer)

  spec before = old self
  spec open = before.known_from - 1

  claim @known_from == before.known_from and @size() == before.size()
  claim every other in 0..@size() {
    @has_floor(other) == (other == peer or before.has_floor(other))
  }

  claim every pattern: Pattern, order: Numbers {
    if before.are_right(pattern, order.items)
        and is_order_of(order.items, pattern)
        and is_peer(pattern, order.items, open, peer) {
      @are_right(pattern, order.items)
    }
  } by {
    adding_a_peer(before, self, pattern, order.items, peer)
  }

  depth = @open_depth()
  @roots = proof_only(@roots.map(root => if root == peer { depth } else { root }))
  @floors[peer] = depth

  // Its own peers come with it.
  @peer_counts[depth] += 1 + @peer_counts[peer]
}

// Says that the node at the open depth has no more peers.
pub fn Orbits.close_depth(edit self) {
  spec before = old self

  claim @known_from == before.known_from - 1 and @size() == before.size()
  claim every pattern: Pattern, order: Numbers {
    if before.are_right(pattern, order.items) and every peer in 0..@size() {
      not is_peer(pattern, order.items, @known_from, peer) or before.has_floor(peer)
    } {
      @are_right(pattern, order.items)
    }
  }

  @known_from -= 1
}

// Terms for claims

pub spec fn Orbits.size(self) -> Int { @floors.size }

pub spec fn Orbits.has_floor(self, depth: Int) -> Bool {
  0 <= depth < @floors.size and @floors[depth] is not none
}

pub spec fn Orbits.floor_of(self, depth: Int) -> Size? {
  claim if result is some(floor) { floor < depth }

  if 0 <= depth < @floors.size and @floors[depth] is some(floor) and floor >= @known_from {
    floor
  } else {
    none
  }
}

pub spec fn Orbits.peers_of(self, depth: Int) -> Int {
  if @known_from <= depth < @peer_counts.size { @peer_counts[depth] } else { 0 }
}

// Whether each image is above its floor's.
pub spec fn Orbits.allow(self, order: [Int], nodes: [Int]) -> Bool {
  opaque

  every depth in 0..order.size {
    if @floor_of(depth) is some(floor) {
      at_depth(order, nodes, floor) < at_depth(order, nodes, depth)
    }
  }
}

// Whether this is an embedding that a search with these orbits mustn't skip.
pub spec fn Orbits.keep(self, problem: Problem, order: [Int], nodes: [Int]) -> Bool {
  opaque

  claim if result { problem.is_embedding(nodes) and @allow(order, nodes) }

  problem.is_embedding(nodes) and @allow(order, nodes) and every depth in 0..order.size {
    @peers_of(depth) <= count_rivals(problem, order, nodes, depth)
  }
}

// Whether they name only real peers, and leave out none at the depths that are known.
pub spec fn Orbits.are_right(self, pattern: Pattern, order: [Int]) -> Bool {
  opaque

  claim if result { @size() == order.size }

  @size() == order.size
    and (every depth, floor in @floors {
      if floor is some(earlier) { is_peer(pattern, order, earlier, depth) }
    })
    and (every depth in @known_from..order.size, peer, floor in @floors {
      if is_peer(pattern, order, depth, peer) { floor is some(latest) and latest >= depth }
    })
    and (every depth, root in @roots { root == depth or is_peer(pattern, order, root, depth) })
    and (every depth, count in @peer_counts {
      count <= count_peers(pattern, order, depth)
        and (@has_floor(depth) or count < @roots.count_of(depth))
    })
}
