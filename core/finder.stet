// Works out a pattern's orbits, a step at a time, by matching the pattern with itself.
//
// It goes from the last depth to the first. The nodes before the open depth are pinned to
// themselves, and the node there is tried on each other one, until a single symmetry shows that
// that's a peer. The deeper orbits are known by then, so that search skips its own repeats.

part proofs/finder

import ./anchor { Anchor, in_place }
import ./fits { Numbers }
import ./matcher { Matcher, follows }
import ./orbits { Orbits, lowest_is_kept }
import ./order { at_depth }
import ./outline { Outline }
import ./plan { Plan }
import ./proofs/peers { has_lowest, is_lowest, is_order_of, is_peer, lowers, moves, pins }
import ./proofs/symmetry { staying_is_symmetry, symmetries_combine }
import ./repeats { Pattern, renumbered }
import ./shape { Shape }

pub type Finder { matcher: Matcher, pub readonly orbits: Orbits }
  claim @matcher.is_valid() and @orbits.size() == @matcher.order().size
  claim if @orbits.known_from > 0 {
    not @matcher.is_finished()
      and @matcher.order()[..@orbits.known_from - 1].is_prefix_of(@matcher.chosen())
  }

// An anchored node is matched only to itself, so it has no peers.
pub fn Finder.new(pattern: Frozen<Shape>, anchored: Int? = none) -> Finder {
  claim result.is_for(pattern.outline, in_place(anchored))
    and result.order() == Plan.new(pattern.value, anchored).order
  claim result.is_finished() == (pattern.node_count == 0)
  claim every known: Pattern {
    if known.is_valid() and result.is_for(known.outline, known.anchor) { result.is_on_track(known) }
  }

  anchor = anchored.map(node => Anchor { pattern_node: node, target_node: node })
  var matcher = Matcher.new(pattern, pattern, true, anchor)
  spec first = matcher
  for depth in 1..pattern.node_count {
    invariant matcher.is_valid() and matcher.is_same_search(first) and not matcher.is_finished()
    invariant matcher.chosen() == matcher.order()[..depth - 1]
    invariant every known: Pattern {
      if known.is_valid() and known.outline == pattern.outline and known.anchor == anchor {
        matcher.is_sound(known.equal)
      }
    }

    proof pinning_is_possible(matcher, pattern.outline, anchor, depth)
    matcher.pin(matcher.plan.levels[depth - 1].node)
  }

  finder = Finder { matcher, orbits: Orbits.unknown(pattern.node_count) }
  prove every known: Pattern {
    if known.is_valid() and finder.is_for(known.outline, known.anchor) { finder.is_on_track(known) }
  }

  finder
}

pub fn Finder.is_finished(self) -> Bool { @orbits.are_known() }

// The predicates say whether two of the pattern's nodes, or two of its edges, have equal data.
pub fn Finder.step(
  edit self,
  same_node: fn(Size, Size) -> Bool,
  same_edge: fn(Size, Size) -> Bool,
) {
  require not @is_finished()

  spec before = old self

  claim @matcher.is_same_search(before.matcher)
  claim @max_steps_left() < before.max_steps_left()
  claim Matcher.step.calls.size <= 1
  claim every pattern: Pattern {
    if pattern.equal.are_given_by(same_node, same_edge) and before.is_on_track(pattern) {
      @is_on_track(pattern)
    }
  }

  depth = @orbits.open_depth()
  if @matcher.depth() == depth {
    candidate = @matcher.next_candidate() else {
      proof no_peer_is_left(self)
      @orbits.close_depth()
      if depth > 0 { @matcher.unpin() }
      return
    }

    if not @orbits.is_undecided(@matcher.plan.depths[candidate]) {
      @matcher.drop_candidate(is_chosen: false)
      return
    }
  }

  proof lowest_are_kept(self)
  if @matcher.step(@orbits, same_node, same_edge) is some(symmetry) {
    peer = symmetry[@matcher.plan.levels[depth].node]
    proof finding_a_peer(before, symmetry)
    @orbits.add_peer(@matcher.plan.depths[peer])
    @matcher.back_up_to(depth)

    // Backing up leaves behind only the symmetries that show this peer, so those for the others are
    // still to come.
    prove every pattern: Pattern {
      if pattern.equal.are_given_by(same_node, same_edge) and before.is_on_track(pattern) {
        @is_on_track(pattern)
      }
    } by {
      prove before.matcher.problem(pattern.equal) == pattern.in_itself()
      prove pattern.is_symmetry(symmetry)
      prove every other in 0..@order().size, numbers: List<Int> {
        if @is_looked_for(pattern, numbers, other) and not @orbits.has_floor(other) {
          @matcher.is_ahead(numbers)
        }
      } by {
        prove before.matcher.is_ahead(numbers)
        prove at_depth(@order(), numbers, depth) != peer
        prove numbers != symmetry
      }
    }
  }
}

// Terms for claims

pub spec fn Finder.is_for(self, pattern: Outline, anchor: Anchor?) -> Bool {
  @matcher.is_for(pattern, pattern, true, anchor)
}

pub spec fn Finder.order(self) -> [Int] { @matcher.order() }

// A bound on the steps that it can still take. Each depth before the open one starts again once.
pub spec fn Finder.max_steps_left(self) -> Int {
  claim result >= 0

  @matcher.max_steps_left()
    + range_list(0, @orbits.known_from).sum(depth => @matcher.max_steps_at(depth - 1) + 1)
}

// Whether the orbits are right so far, and each peer that the open depth lacks is still to be
// found.
pub spec fn Finder.is_on_track(self, pattern: Pattern) -> Bool {
  opaque

  claim if result {
    @orbits.are_right(pattern, @order()) and is_order_of(@order(), pattern)
  }

  is_order_of(@order(), pattern)
    and @is_for(pattern.outline, pattern.anchor)
    and @matcher.is_sound(pattern.equal)
    and @orbits.are_right(pattern, @order())
    and every peer in 0..@order().size, numbers: List<Int> {
      if @is_looked_for(pattern, numbers, peer) {
        @orbits.has_floor(peer) or @matcher.is_ahead(numbers)
      }
    }
}

// Whether a symmetry shows a peer of the node at the open depth, and isn't a repeat further down.
spec fn Finder.is_looked_for(self, pattern: Pattern, numbers: [Int], peer: Int) -> Bool {
  shows_lowest(pattern, @order(), numbers, @orbits.known_from - 1, peer)
}
