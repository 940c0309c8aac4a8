// The terms that the matcher's claims are stated in. Only proofs use them.

part of matcher

pub spec fn Matcher.is_valid(self) -> Bool {
  @plan.is_for(@pattern.value)
    and @pattern.side_count == @target.side_count
    and @has_marked_images()
    and (@untried.size == 0 or @untried.size == @images.size + 1)
    and (@images.size == 0 or @images.size < @plan.levels.size)
    and (every candidates in @untried { candidates.are_valid(@target.value) })
    and @keeps_to_anchor()
    and every depth, image in @images {
      depth < @untried.size and @untried[depth].are_above(@target.value, image)
    }
}

// Whether the images are different target nodes, and the marks and the frontier show just those.
spec fn Matcher.has_marked_images(self) -> Bool {
  are_marks(@is_taken, @images, @target.node_count)
    and @frontier.is_of(@target.outline, @images)
    and are_different(@images)
    and every image in @images { image < @target.node_count }
}

// Whether nothing is chosen, and every embedding is still to come.
pub spec fn Matcher.is_at_start(self) -> Bool {
  @chosen() == []
    and @is_finished() != @pattern.outline.fits_in_size(@target.outline)
    and (every answers: Answers { @is_sound(answers) })
    and every answers: Answers, other: List<Int> {
      if @problem(answers).is_embedding(other) { @is_ahead(other) }
    }
}

// Whether an anchored node comes first, and has no image or candidate but its target node.
spec fn Matcher.keeps_to_anchor(self) -> Bool {
  if @anchor is some(anchor) {
    @plan.order.first() == anchor.pattern_node
      and 0 <= anchor.target_node < @target.node_count
      and (@images.size == 0 or @images[0] == anchor.target_node)
      and (@untried.size == 0 or @untried[0].are_only(anchor.target_node))
  }
}

// Whether the search can still reach an assignment. It follows the images down to some depth, and
// then takes a node that hasn't been tried there.
pub spec fn Matcher.is_ahead(self, assignment: [Int]) -> Bool {
  opaque

  claim if result { not @is_finished() }

  if @plan.levels.size == 0 { return @untried.size > 0 }
  any depth in 0..@untried.size { @branches_at(assignment, depth) }
}

// A bound on the steps that the search can still take, whatever the predicates answer.
pub spec fn Matcher.max_steps_left(self) -> Int {
  claim result >= 0

  work(@untried, @plan.levels.size, @target.node_count)
}

// The pattern's nodes, in the order that they're matched.
pub spec fn Matcher.order(self) -> [Int] { @plan.order }

pub spec fn Matcher.is_for(
  self,
  pattern: Outline,
  target: Outline,
  is_induced: Bool,
  anchor: Anchor?,
) -> Bool {
  @pattern.outline == pattern
    and @target.outline == target
    and @is_induced == is_induced
    and @anchor == anchor
}

pub spec fn Matcher.problem(self, answers: Answers) -> Problem {
  Problem {
    pattern: @pattern.outline,
    target: @target.outline,
    is_induced: @is_induced,
    answers,
    anchor: @anchor,
  }
}

// The images that have been chosen so far.
pub spec fn Matcher.chosen(self) -> [Int] { @images }

// Whether those break no rule, and the candidates that were left to peers have been counted right.
pub spec fn Matcher.is_sound(self, answers: Answers) -> Bool {
  opaque

  is_partial_match(@problem(answers), @plan.order, @images)
    and every depth, candidates in @untried {
      depth <= @images.size
        and candidates.are_short_by_reserved(
          @problem(answers),
          @target.value,
          @plan.order,
          @images[..depth],
        )
    }
}

// Whether each image and each candidate is above its floor's image.
pub spec fn Matcher.obeys(self, orbits: Orbits) -> Bool { @obeys_up_to(orbits, @untried.size) }
