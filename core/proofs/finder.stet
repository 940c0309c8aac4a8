// Why the finder's moves keep it on track.

part of finder

spec fn shows_lowest(
  pattern: Pattern,
  order: [Int],
  numbers: [Int],
  depth: Int,
  peer: Int,
) -> Bool {
  opaque

  claim if result {
    0 <= depth < peer < order.size
      and pattern.is_symmetry(numbers)
      and at_depth(order, numbers, depth) == order[peer]
      and follows(order, numbers, order[..depth])
  }

  moves(pattern, order, numbers, depth, peer) and is_lowest(pattern, order, numbers, depth + 1)
}

// The symmetry that moves nothing has these pins.
proof fn pinning_is_possible(matcher: Matcher, outline: Outline, anchor: Anchor?, depth: Int) {
  require matcher.is_valid(),
    matcher.is_for(outline, outline, true, anchor),
    0 <= depth <= matcher.order().size

  claim every pattern: Pattern {
    if pattern.is_valid() and pattern.outline == outline and pattern.anchor == anchor {
      any staying: List<Int> {
        matcher.problem(pattern.equal).is_embedding(staying)
          and follows(matcher.order(), staying, matcher.order()[..depth])
      }
    }
  } by {
    staying_is_symmetry(pattern)
  }
}

// Each peer is shown by a symmetry that the search doesn't skip.
proof fn peer_is_shown(pattern: Pattern, order: [Int], depth: Int, peer: Int) {
  require is_order_of(order, pattern),
    is_peer(pattern, order, depth, peer),
    order.size <= Size.max_items()

  claim any numbers: List<Int> { shows_lowest(pattern, order, numbers, depth, peer) }

  prove every shift: Numbers {
    if moves(pattern, order, shift.items, depth, peer) {
      any numbers: List<Int> { shows_lowest(pattern, order, numbers, depth, peer) }
    }
  } by {
    has_lowest(pattern, order, shift.items, order.size, depth + 1)
    prove every rest: Numbers {
      if lowers(pattern, order, shift.items, rest.items, depth + 1) {
        any numbers: List<Int> { shows_lowest(pattern, order, numbers, depth, peer) }
      }
    } by {
      both = renumbered(shift.items, rest.items)
      symmetries_combine(pattern, shift.items, rest.items)
      prove shows_lowest(pattern, order, both, depth, peer)
    }
  }
}

proof fn no_peer_is_left(finder: Finder) {
  spec depth = finder.orbits.known_from - 1
  spec order = finder.order()

  require depth >= 0,
    every other: List<Int> {
      if follows(order, other, order[..depth]) { not finder.matcher.is_ahead(other) }
    }

  claim every pattern: Pattern {
    if finder.is_on_track(pattern) {
      every peer in 0..order.size {
        not is_peer(pattern, order, depth, peer) or finder.orbits.has_floor(peer)
      }
    }
  } by {
    prove every peer in 0..order.size {
      if is_peer(pattern, order, depth, peer) { finder.orbits.has_floor(peer) }
    } by {
      peer_is_shown(pattern, order, depth, peer)
    }
  }
}

proof fn lowest_are_kept(finder: Finder) {
  claim every peer in 0..finder.order().size, pattern: Pattern, numbers: List<Int> {
    if finder.is_on_track(pattern) and finder.is_looked_for(pattern, numbers, peer) {
      finder.orbits.keep(finder.matcher.problem(pattern.equal), finder.order(), numbers)
    }
  } by {
    lowest_is_kept(finder.orbits, pattern, pattern.in_itself(), finder.order(), numbers)
  }
}

proof fn finding_a_peer(finder: Finder, numbers: [Int]) {
  spec depth = finder.orbits.known_from - 1
  spec order = finder.order()

  require depth >= 0, follows(order, numbers, order[..depth])

  claim every peer in depth + 1..order.size, pattern: Pattern {
    if pattern.is_symmetry(numbers) and at_depth(order, numbers, depth) == order[peer] {
      is_peer(pattern, order, depth, peer)
    }
  }
}
