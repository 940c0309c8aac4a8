// What a search needs to know of a pattern's symmetries, in order to skip the repeats.
//
// Nodes go by their depths here. A later node is a *peer* of an earlier one if some symmetry moves
// the earlier one to it, and leaves all the nodes before that in place. A node and its peers are an
// *orbit*. An embedding is the first of its occurrence just if each node has a lower image than all
// of its peers, since otherwise that symmetry would turn it into one that comes before it.
//
// A list of each node's peers could be the square of the pattern's size. But if a node is a peer of
// two others, then the later of those is a peer of the earlier. So it's enough to keep the latest,
// which is the node's *floor*.

pub type Orbits {
  floors: List<Size?>,
  peer_counts: List<Size>,

  // Orbits are worked out from the last depth to the first. Those from this depth on are complete,
  // and only those limit a search.
  pub readonly known_from: Size,
}

// For a pattern of this size, before any of the work.
pub fn Orbits.unknown(node_count: Size) -> Orbits {
  Orbits {
    floors: List<Size?>.filled(node_count, none),
    peer_counts: List<Size>.filled(node_count, 0),
    known_from: node_count,
  }
}

// Orbits that limit nothing, whatever the pattern is. A plain search has these.
pub fn Orbits.ignored() -> Orbits { Orbits.unknown(0) }

// The depth whose image the one at this depth has to be above, if there is one.
pub fn Orbits.floor(self, depth: Size) -> Size? {
  floor = try (try @floors.get(depth))
  if floor >= @known_from { floor } else { none }
}

// How many other images have to be above the one at this depth.
pub fn Orbits.peer_count(self, depth: Size) -> Size {
  if @known_from <= depth < @peer_counts.size { @peer_counts[depth] } else { 0 }
}

pub fn Orbits.are_known(self) -> Bool { @known_from == 0 }

// The depth whose orbit is being worked out.
pub fn Orbits.open_depth(self) -> Size { @known_from - 1 }

// Whether it's still to be found out if this node is a peer of the one at the open depth. If it has
// a floor, then it's a peer just if that is.
pub fn Orbits.is_undecided(self, depth: Size) -> Bool {
  depth >= @known_from and @floors[depth] is none
}

pub fn Orbits.add_peer(edit self, peer: Size) {
  require @is_undecided(peer)

  @floors[peer] = @open_depth()

  // Its own peers come with it.
  @peer_counts[@open_depth()] += 1 + @peer_counts[peer]
}

// Says that the node at the open depth has no more peers.
pub fn Orbits.close_depth(edit self) { @known_from -= 1 }
