// Why skipping candidates by the orbits loses no embedding that they keep, and lets no other by.

part of matcher

// Whether the two differ only in that this one has fewer candidates at its depth.
pub spec fn Matcher.is_narrowed_from(self, before: Matcher) -> Bool {
  top = @images.size
  @is_valid()
    and @is_same_search(before)
    and @images == before.images
    and @untried.size == before.untried.size == top + 1
    and @untried[..top] == before.untried[..top]
    and @untried[top].is_part_of(before.untried[top])
}

spec fn Candidates.is_part_of(self, other: Candidates) -> Bool {
  other.next <= @next <= @end <= other.end and @are_links == other.are_links
}

// Whether an assignment is ahead just as it was, unless it takes a candidate that was dropped.
spec fn Matcher.has_only_dropped(self, before: Matcher, other: [Int]) -> Bool {
  image = at_depth(@plan.order, other, @images.size)
  if @is_ahead(other) { return before.is_ahead(other) }
  not before.is_ahead(other)
    or (@images.size < min(@untried.size, before.untried.size)
      and follows(@plan.order, other, @images)
      and before.untried[@images.size].has(@target.value, image)
      and not @untried[@images.size].has(@target.value, image))
}

spec fn Matcher.has_same_start(self, before: Matcher) -> Bool {
  top = @images.size
  @is_same_search(before)
    and @images == before.images
    and identical(@is_taken, before.is_taken)
    and identical(@frontier, before.frontier)
    and @untried.size == before.untried.size == top + 1
    and @untried[..top] == before.untried[..top]
}

proof fn narrowing(before: Matcher, after: Matcher) {
  spec top = before.images.size

  require before.is_valid(), after.has_same_start(before), before.plan.levels.size > 0
  require after.untried[top].is_part_of(before.untried[top])

  claim after.is_narrowed_from(before)
  claim after.max_steps_left() <= before.max_steps_left()
  claim after.untried[top].end == before.untried[top].end
    or after.max_steps_left() < before.max_steps_left()
  claim every other: List<Int> { after.has_only_dropped(before, other) }
  claim every orbits: Orbits {
    if before.obeys(orbits) { after.obeys(orbits) }
  }

  replacing_changes_work(before, after)
  unfold before.untried[top].are_valid(before.target.value)
  prove every other: List<Int> {
    every depth in 0..top {
      after.branches_at(other, depth) == before.branches_at(other, depth)
    }
  }
}

proof fn starting_again(before: Matcher, after: Matcher) {
  spec top = before.images.size

  require before.is_valid(), after.has_same_start(before), before.plan.levels.size > 0
  require after.untried[top].are_valid(after.target.value), after.are_enough(after.untried[top])
  require after.untried[top].end - after.untried[top].next <= after.target.node_count
  require after.keeps_to_anchor()

  claim after.is_valid()
  claim after.max_steps_left() <= before.max_steps_left() + after.max_steps_at(top)
  claim every answers: Answers, other: List<Int> {
    if after.problem(answers).is_embedding(other)
        and follows(after.plan.order, other, after.images) {
      after.is_ahead(other)
    }
  }
}

// Floors

// Whether the images are above their floors' images, and so are the candidates before a depth.
spec fn Matcher.obeys_up_to(self, orbits: Orbits, end: Int) -> Bool {
  every depth, candidates in @untried {
    if depth <= @images.size and orbits.floor_of(depth) is some(floor) {
      (depth >= end or candidates.are_above(@target.value, @images[floor]))
        and (depth == @images.size or @images[floor] < @images[depth])
    }
  }
}

proof fn choice_is_allowed(matcher: Matcher, orbits: Orbits) {
  require matcher.is_valid(), matcher.has_candidate(), matcher.obeys(orbits)

  spec chosen = matcher.images + [matcher.candidate()]

  claim if orbits.floor_of(matcher.images.size) is some(floor) {
    matcher.images[floor] < matcher.candidate()
  }

  claim every nodes: List<Int> {
    if chosen.size == matcher.plan.order.size and follows(matcher.plan.order, nodes, chosen) {
      orbits.allow(matcher.plan.order, nodes)
    }
  }
}

// Rivals

// The rivals of an embedding, at a depth, that aren't among these candidates.
spec fn Candidates.lost_rivals(
  self,
  problem: Problem,
  target: Shape,
  order: [Int],
  nodes: [Int],
  depth: Int,
) -> Int {
  range_list(0, target.node_count)
    .count(image => is_rival(problem, order, nodes, depth, image) and not @has(target, image))
}

// Whether an assignment that takes one of them next has all its rivals among them too, apart from
// as many as are reserved.
spec fn Candidates.are_short_by_reserved(
  self,
  problem: Problem,
  target: Shape,
  order: [Int],
  images: [Int],
) -> Bool {
  opaque

  every nodes: List<Int> {
    if follows(order, nodes, images) and @has(target, at_depth(order, nodes, images.size)) {
      @lost_rivals(problem, target, order, nodes, images.size) <= @reserved
    }
  }
}

spec fn Matcher.counts_rivals(self, answers: Answers, candidates: Candidates) -> Bool {
  candidates.are_short_by_reserved(@problem(answers), @target.value, @plan.order, @images)
}

spec fn Matcher.last_candidate(self) -> Int {
  candidates = @untried.get(@images.size) else return -1
  candidates.node_at(@target.value, candidates.end - 1)
}

// A rival is the next node of an embedding that starts with the same images.
proof fn rival_is_next(matcher: Matcher, answers: Answers, nodes: [Int], image: Int) {
  spec order = matcher.plan.order
  spec problem = matcher.problem(answers)

  require matcher.is_valid(),
    follows(order, nodes, matcher.images),
    is_rival(problem, order, nodes, matcher.images.size, image)

  claim any other: List<Int> {
    problem.is_embedding(other)
      and follows(order, other, matcher.images)
      and at_depth(order, other, matcher.images.size) == image
  }
}

proof fn enough_lose_no_rival(matcher: Matcher, answers: Answers, candidates: Candidates) {
  require matcher.is_valid(), matcher.are_enough(candidates)

  claim matcher.counts_rivals(answers, candidates)

  (problem, order, depth) = (matcher.problem(answers), matcher.plan.order, matcher.images.size)
  prove every nodes: List<Int> {
    if follows(order, nodes, matcher.images) {
      candidates.lost_rivals(problem, matcher.target.value, order, nodes, depth) == 0
    }
  } by {
    prove every image in 0..matcher.target.node_count {
      if is_rival(problem, order, nodes, depth, image) {
        candidates.has(matcher.target.value, image)
      }
    } by {
      rival_is_next(matcher, answers, nodes, image)
    }
  }
}

// `after` has new candidates at its depth, which is the same as before or the next.
proof fn fresh_candidates_lose_no_rival(before: Matcher, after: Matcher) {
  spec top = after.images.size

  require before.is_valid(),
    after.is_valid(),
    after.is_same_search(before),
    before.images.is_prefix_of(after.images)
  require after.untried.size == top + 1,
    top <= before.untried.size,
    after.untried[..top] == before.untried[..top]
  require after.are_enough(after.untried[top])

  claim every answers: Answers {
    if before.is_sound(answers)
        and (top == before.images.size
          or is_partial_match(after.problem(answers), after.plan.order, after.images)) {
      after.is_sound(answers)
    }
  } by {
    enough_lose_no_rival(after, answers, after.untried[top])
  }
}

proof fn stays_sound(before: Matcher, after: Matcher, answers: Answers) {
  spec top = after.images.size

  require before.is_sound(answers),
    after.is_same_search(before),
    before.images.is_prefix_of(after.images)
  require after.untried.size == top + 1,
    top <= before.untried.size,
    after.untried[..top] == before.untried[..top]
  require after.counts_rivals(answers, after.untried[top])
  require top == before.images.size
    or is_partial_match(after.problem(answers), after.plan.order, after.images)

  claim after.is_sound(answers)
}

proof fn sound_counts_rivals(matcher: Matcher, answers: Answers) {
  require matcher.is_sound(answers), matcher.images.size < matcher.untried.size

  claim matcher.counts_rivals(answers, matcher.untried[matcher.images.size])
}

// The candidates that are dropped are below those that are left, so they aren't their rivals.
proof fn dropping_loses_no_rival(before: Matcher, after: Matcher) {
  spec top = before.images.size

  require before.is_valid(), after.is_narrowed_from(before)
  require after.untried[top].end == before.untried[top].end,
    after.untried[top].reserved == before.untried[top].reserved

  claim every answers: Answers {
    if before.is_sound(answers) { after.is_sound(answers) }
  } by {
    (problem, target, order) = (before.problem(answers), before.target.value, before.plan.order)
    (had, left) = (before.untried[top], after.untried[top])
    sound_counts_rivals(before, answers)
    prove every nodes: List<Int> {
      if left.has(target, at_depth(order, nodes, top)) {
        had.has(target, at_depth(order, nodes, top))
          and left.lost_rivals(problem, target, order, nodes, top)
            == had.lost_rivals(problem, target, order, nodes, top)
      }
    } by {
      count_same(
        range_list(0, target.node_count),
        image => is_rival(problem, order, nodes, top, image) and not left.has(target, image),
        image => is_rival(problem, order, nodes, top, image) and not had.has(target, image),
      )
    }
  }
}

proof fn reserving(before: Matcher, after: Matcher, is_feasible: Bool) {
  spec top = before.images.size
  spec target = before.target.value
  spec order = before.plan.order
  spec last = before.last_candidate()

  require before.is_valid(), before.has_candidate(), after.is_narrowed_from(before)

  spec had = before.untried[top]
  spec left = after.untried[top]

  require left.next == had.next,
    left.end == had.end - 1,
    left.reserved == had.reserved + Int(is_feasible)

  claim every answers: Answers {
    if before.is_sound(answers) and (is_feasible or not before.is_worth_taking(answers, last)) {
      after.is_sound(answers)
    }
  } by {
    problem = before.problem(answers)
    sound_counts_rivals(before, answers)
    prove every nodes: List<Int> {
      if follows(order, nodes, before.images) {
        left.lost_rivals(problem, target, order, nodes, top)
          <= had.lost_rivals(problem, target, order, nodes, top) + Int(is_feasible)
      }
    } by {
      if is_rival(problem, order, nodes, top, last) {
        rival_is_next(before, answers, nodes, last)
        embeddings_pass(before, last)
        prove every other: List<Int> {
          if follows(order, other, before.images) and at_depth(order, other, top) == last {
            follows(order, other, before.images + [last])
          }
        }

        prove is_feasible
      }

      count_differs_at(
        range_list(0, target.node_count),
        last,
        image => is_rival(problem, order, nodes, top, image) and not left.has(target, image),
        image => is_rival(problem, order, nodes, top, image) and not had.has(target, image),
      )
    }

    stays_sound(before, after, answers)
  }

  claim every answers: Answers, nodes: List<Int> {
    if before.is_sound(answers)
        and follows(order, nodes, before.images)
        and at_depth(order, nodes, top) == last {
      count_rivals(before.problem(answers), order, nodes, top) <= had.reserved
    }
  } by {
    problem = before.problem(answers)
    sound_counts_rivals(before, answers)
    prove had.has(target, last)
    count_same(
      range_list(0, target.node_count),
      image => is_rival(problem, order, nodes, top, image),
      image => is_rival(problem, order, nodes, top, image) and not had.has(target, image),
    )
  }

  unfold had.are_valid(target)
}

proof fn kept_have_rivals(matcher: Matcher, orbits: Orbits) {
  require matcher.images.size < matcher.plan.order.size

  claim every answers: Answers, other: List<Int> {
    if orbits.keep(matcher.problem(answers), matcher.plan.order, other) {
      orbits.peers_of(matcher.images.size)
        <= count_rivals(matcher.problem(answers), matcher.plan.order, other, matcher.images.size)
    }
  }
}
