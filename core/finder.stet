// Works out a pattern's orbits, a step at a time, by matching the pattern with itself.
//
// It goes from the last depth to the first. The nodes before the open depth are pinned to
// themselves, and the node there is tried on each other one, until a single symmetry shows that
// that's a peer. The deeper orbits are known by then, so that search skips its own repeats.

import ./matcher { Matcher }
import ./orbits { Orbits }
import ./shape { Shape }

pub type Finder { matcher: Matcher, pub readonly orbits: Orbits }

pub fn Finder.new(pattern: Frozen<Shape>) -> Finder {
  var matcher = Matcher.new(pattern, pattern, true)
  for depth in 1..pattern.node_count { matcher.pin(matcher.plan.levels[depth - 1].node) }
  Finder { matcher, orbits: Orbits.unknown(pattern.node_count) }
}

pub fn Finder.is_finished(self) -> Bool { @orbits.are_known() }

// The predicates say whether two of the pattern's nodes, or two of its edges, have equal data.
pub fn Finder.step(
  edit self,
  same_node: fn(Size, Size) -> Bool,
  same_edge: fn(Size, Size) -> Bool,
) {
  require not @is_finished()

  depth = @orbits.open_depth()
  if @matcher.depth() == depth {
    candidate = @matcher.next_candidate() else {
      @orbits.close_depth()
      if depth > 0 { @matcher.unpin() }
      return
    }

    if not @orbits.is_undecided(@matcher.plan.depths[candidate]) {
      @matcher.pass_candidate(is_chosen: false)
      return
    }
  }

  if @matcher.step(@orbits, same_node, same_edge) is some(symmetry) {
    peer = symmetry[@matcher.plan.levels[depth].node]
    @orbits.add_peer(@matcher.plan.depths[peer])
    @matcher.back_up_to(depth)
  }
}
