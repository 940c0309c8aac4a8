// Moves for a caller that only wants some of the embeddings, as the finder of symmetries does.

part of matcher

// The number of images that have been chosen.
pub fn Matcher.depth(self) -> Size { @images.size }

// Whether the next node to be matched is an anchored one.
pub fn Matcher.is_at_anchor(self) -> Bool { @images.is_empty() and @anchor is not none }

// The candidate that's next at this depth, if any is left.
pub fn Matcher.next_candidate(self) -> Size? {
  proved require @is_valid() and not @is_finished() and @order().size > 0

  claim if result is some(node) {
    @has_candidate() and node == @candidate()
  } else {
    not @has_candidate()
  }

  claim every other: List<Int> {
    if result is none and follows(@order(), other, @chosen()) { not @is_ahead(other) }
  }

  candidates = @untried[@images.size]
  if candidates.next >= candidates.end { return none }
  candidates.node(@target.value, candidates.next)
}

// Chooses the next image without testing it, and leaves no other candidate at its depth.
pub fn Matcher.pin(edit self, image: Size) {
  proved require @can_try(image) and not @is_finished() and not @chosen().has(image)
  proved require @chosen().size + 1 < @order().size

  spec before = old self

  claim @is_valid()
    and @is_same_search(before)
    and not @is_finished()
    and @chosen() == before.chosen() + [image]
  claim every answers: Answers, other: List<Int> {
    if @problem(answers).is_embedding(other) and follows(@order(), other, @chosen()) {
      @is_ahead(other) and (@is_sound(answers) or not before.is_sound(answers))
    }
  }

  @drop_before(@untried[@images.size].end)
  proof embeddings_pass(self, image)
  @descend(image)
}

// Undoes the last choice, which has no candidate left after it, and starts its depth again.
pub fn Matcher.unpin(edit self) {
  proved require @is_valid() and not @is_finished() and not @has_candidate() and @chosen().size > 0

  spec before = old self

  claim @is_valid()
    and @is_same_search(before)
    and not @is_finished()
    and @chosen() == before.chosen()[..before.chosen().size - 1]
  claim @max_steps_left() < before.max_steps_left() + @max_steps_at(@chosen().size)
  claim every answers: Answers {
    if before.is_sound(answers) { @is_sound(answers) }
  }

  claim every answers: Answers, other: List<Int> {
    if @problem(answers).is_embedding(other) and follows(@order(), other, @chosen()) {
      @is_ahead(other)
    }
  }

  @backtrack()
  spec middle = self
  @untried[@images.size] = @next_candidates()
  proof fresh_candidates_lose_no_rival(middle, self)
  proof starting_again(middle, self)
}

// Undoes the choices from a depth on, and leaves behind all the assignments that start with them.
pub fn Matcher.back_up_to(edit self, depth: Size) {
  proved require @is_valid() and not @is_finished() and depth <= @chosen().size

  spec before = old self

  claim @is_valid()
    and @is_same_search(before)
    and not @is_finished()
    and @chosen() == before.chosen()[..depth]
  claim @max_steps_left() <= before.max_steps_left()
  claim every answers: Answers {
    if before.is_sound(answers) { @is_sound(answers) }
  }

  claim every other: List<Int> {
    if before.is_ahead(other) and not @is_ahead(other) {
      before.chosen().get(depth) == at_depth(@order(), other, depth)
    }
  }

  while @images.size > depth {
    invariant depth <= @images.size and @images.is_prefix_of(before.images)

    @drop_before(@untried[@images.size].end)
    @backtrack()
  }
}
