// Which assignments each move of the search leaves behind.

part of matcher

// Candidates

spec fn Candidates.node_at(self, target: Shape, at: Int) -> Int {
  if @are_links { target.neighbors.get(at) else -1 } else { at }
}

spec fn Candidates.has(self, target: Shape, node: Int) -> Bool {
  if not @are_links { return @next <= node < @end }
  any at in @next..@end { @node_at(target, at) == node }
}

spec fn Candidates.are_valid(self, target: Shape) -> Bool {
  opaque

  @next <= @end and every at in @next..@end {
    0 <= @node_at(target, at) < target.node_count
      and every earlier in @next..at { @node_at(target, earlier) < @node_at(target, at) }
  }
}

spec fn Candidates.are_above(self, target: Shape, node: Int) -> Bool {
  every at in @next..@end { node < @node_at(target, at) }
}

spec fn Candidates.are_only(self, node: Int) -> Bool {
  not @are_links and node <= @next and @end <= node + 1
}

// Whether these would do as the next node's candidates, if it's the anchored one.
spec fn Matcher.suit_anchor(self, candidates: Candidates) -> Bool {
  if @images.size == 0 and @anchor is some(anchor) { candidates.are_only(anchor.target_node) }
}

pub spec fn Matcher.has_candidate(self) -> Bool {
  @images.size < @plan.levels.size
    and @images.size < @untried.size
    and @untried[@images.size].next < @untried[@images.size].end
}

// The node that will be tried next.
pub spec fn Matcher.candidate(self) -> Int {
  candidates = @untried.get(@images.size) else return -1
  candidates.node_at(@target.value, candidates.next)
}

spec fn Matcher.has_dropped_up_to(self, node: Int) -> Bool {
  @images.size < @untried.size and @untried[@images.size].are_above(@target.value, node)
}

// Whether the candidates include the next node of each embedding that starts with the images.
spec fn Matcher.are_enough(self, candidates: Candidates) -> Bool {
  includes_next(
    @pattern.outline, @target.value, @is_induced, @anchor, @plan.order, @images, candidates,
  )
}

spec fn includes_next(
  pattern: Outline,
  target: Shape,
  is_induced: Bool,
  anchor: Anchor?,
  order: [Int],
  images: [Int],
  candidates: Candidates,
) -> Bool {
  if not candidates.are_links and candidates.next == 0 and candidates.end == target.node_count {
    return true
  }

  every answers: Answers, other: List<Int> {
    problem = Problem { pattern, target: target.outline, is_induced, answers, anchor }
    if problem.is_embedding(other) and follows(order, other, images) {
      candidates.has(target, at_depth(order, other, images.size))
    }
  }
}

proof fn row_is_enough(matcher: Matcher, side: Int, depth: Int, row: Candidates) {
  require matcher.plan.order.size == matcher.pattern.node_count,
    matcher.pattern.side_count == matcher.target.side_count
  require 0 <= depth < matcher.images.size < matcher.plan.order.size,
    0 <= side < matcher.pattern.side_count

  spec order = matcher.plan.order
  spec node = order[matcher.images.size]
  spec image = matcher.images[depth]
  spec opposite = matcher.pattern.side_count - 1 - side
  spec target = matcher.target.value

  require matcher.pattern.outline.is_linked(node, side, order[depth])
  require row.are_links, row.next <= row.end <= target.neighbors.size
  require target.neighbors[row.next..row.end] == target.outline.neighbors(image, opposite)

  claim row.are_valid(target) and matcher.are_enough(row)

  prove every answers: Answers, other: List<Int> {
    if matcher.problem(answers).is_embedding(other) and follows(order, other, matcher.images) {
      row.has(target, at_depth(order, other, matcher.images.size))
    }
  } by {
    embedding_fits_pairwise(matcher.problem(answers), other)
    links_are_kept(matcher.problem(answers), node, side, order[depth], other[node], image)
    seen_from_neighbor(target.outline, other[node], side, image)
    neighbors_have(target.outline, image, opposite)
  }
}

// Assignments

// Whether an assignment starts with these images.
pub spec fn follows(order: [Int], assignment: [Int], images: [Int]) -> Bool {
  opaque

  every depth, image in images { at_depth(order, assignment, depth) == image }
}

spec fn Matcher.branches_at(self, assignment: [Int], depth: Int) -> Bool {
  0 <= depth <= @images.size
    and depth < @untried.size
    and @untried[depth].has(@target.value, at_depth(@plan.order, assignment, depth))
    and every earlier in 0..depth {
      at_depth(@plan.order, assignment, earlier) == @images[earlier]
    }
}

pub spec fn Matcher.is_same_search(self, other: Matcher) -> Bool {
  identical(@pattern, other.pattern)
    and identical(@target, other.target)
    and identical(@plan, other.plan)
    and @is_induced == other.is_induced
    and @anchor == other.anchor
}

proof fn all_is_ahead_at_first(matcher: Matcher) {
  require matcher.is_valid(), matcher.images.size == 0
  require if matcher.pattern.outline.fits_in_size(matcher.target.outline) {
    matcher.untried.size == 1 and matcher.are_enough(matcher.untried[0])
  }

  claim every answers: Answers, other: List<Int> {
    if matcher.problem(answers).is_embedding(other) { matcher.is_ahead(other) }
  } by {
    embedding_fits_in_size(matcher.problem(answers), other)
  }
}

proof fn embeddings_pass(matcher: Matcher, candidate: Int) {
  require matcher.can_try(candidate)

  spec chosen = matcher.images + [candidate]

  claim every answers: Answers, other: List<Int> {
    if matcher.problem(answers).is_embedding(other) and follows(matcher.plan.order, other, chosen) {
      matcher.is_worth_taking(answers, candidate)
    }
  } by {
    embedding_is_worth_taking(matcher, answers, candidate, other)
  }
}

proof fn dropping(before: Matcher, after: Matcher, other: [Int]) {
  require before.is_valid(),
    before.has_candidate(),
    after.is_same_search(before),
    after.images == before.images

  spec top = before.images.size
  spec chosen = before.images + [before.candidate()]

  require after.untried.size == before.untried.size, after.untried[..top] == before.untried[..top]
  require after.untried[top].next == before.untried[top].next + 1
  require after.untried[top].end == before.untried[top].end,
    after.untried[top].are_links == before.untried[top].are_links

  claim after.is_ahead(other)
    == (before.is_ahead(other) and not follows(before.plan.order, other, chosen))
  claim if follows(before.plan.order, other, chosen) { before.is_ahead(other) }

  is_dropped = follows(before.plan.order, other, chosen)

  prove every depth in 0..top { not (is_dropped and before.branches_at(other, depth)) }

  // The candidates rise, so the one that was dropped isn't among those that are left.
  prove if is_dropped {
    before.branches_at(other, top) and not after.branches_at(other, top)
  }
}

proof fn the_rest_come_later(matcher: Matcher, last_image: Int) {
  require matcher.is_valid(),
    matcher.has_dropped_up_to(last_image),
    matcher.images.size < matcher.plan.levels.size

  spec order = matcher.plan.order
  spec chosen = matcher.images + [last_image]

  claim every found: List<Int>, other: List<Int> {
    if follows(order, found, chosen) and matcher.is_ahead(other) {
      comes_before(order, found, other)
    }
  } by {
    prove every depth in 0..chosen.size {
      if matcher.branches_at(other, depth) { is_lower_at(order, found, other, depth) }
    } by {
      prove at_depth(order, found, depth) == chosen[depth]
    }
  }
}
