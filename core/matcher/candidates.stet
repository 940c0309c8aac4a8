// Which target nodes are tried for the next pattern node, and how those that are left get fewer.

part of matcher

// A range of target nodes, or else of target links, which stand for the nodes that they lead to.
data Candidates {
  next: Size,
  end: Size,
  are_links: Bool,

  // Whether one of them has been chosen yet, and how many feasible ones are left to the peers.
  was_chosen: Bool = false,
  reserved: Size = 0,
}

fn Candidates.node(self, target: Shape, at: Size) -> Size {
  if @are_links { target.neighbor_of(at) } else { at }
}

// The position of the first candidate that's above a node, or else their end.
fn Candidates.first_above(self, target: Shape, node: Size) -> Size {
  proved require @are_valid(target)

  claim @next <= result <= @end
  claim every at in @next..@end { (at >= result) == (@node_at(target, at) > node) }

  if not @are_links { return (node + 1).clamp(@next, @end) }
  @next + target.neighbors[@next..@end].partition_point(neighbor => neighbor <= node)
}

// The next node may have any image, unless it's the anchored one.
fn Matcher.allowed_nodes(self) -> Candidates {
  if @images.is_empty() and @anchor is some(anchor) {
    return Candidates { next: anchor.target_node, end: anchor.target_node + 1, are_links: false }
  }

  Candidates { next: 0, end: @target.node_count, are_links: false }
}

// The next node's image has to be a neighbor of each matched neighbor's image. Any of those rows
// would do, so this takes the shortest.
fn Matcher.next_candidates(self) -> Candidates {
  proved require @plan.is_for(@pattern.value) and @pattern.side_count == @target.side_count
  proved require @images.size < @plan.levels.size
    and every image in @images { image < @target.node_count }
  proved require @keeps_to_anchor()

  claim result.are_valid(@target.value) and @are_enough(result)
  claim @suit_anchor(result)
  claim result.end - result.next <= @target.node_count

  var best = @allowed_nodes()
  for back in @plan.levels[@images.size].back_links {
    // Whichever row is chosen, no embedding's next node is left out.
    invariant best.are_valid(@target.value) and @are_enough(best) and @suit_anchor(best)

    if back.depth == @images.size { continue }
    links = @target.links(@images[back.depth], @target.opposite(back.side))
    if links.end - links.start < best.end - best.next {
      best = Candidates { next: links.start, end: links.end, are_links: true }
      proof row_is_enough(self, back.side, back.depth, best)
    }
  }

  best
}

// Drops the next candidate, which has been tried or isn't wanted.
pub fn Matcher.drop_candidate(edit self, is_chosen: Bool) {
  proved require @is_valid() and @has_candidate()

  spec before = old self
  spec chosen = before.images + [before.candidate()]

  claim @is_narrowed_from(before) and @has_dropped_up_to(before.candidate())
  claim every answers: Answers {
    if before.is_sound(answers) { @is_sound(answers) }
  }

  claim every orbits: Orbits {
    if before.obeys(orbits) { @obeys(orbits) }
  }

  claim @max_steps_left() == before.max_steps_left() - before.candidate_cost()

  // All that's left behind is the assignments that start this way.
  claim every other: List<Int> {
    @is_ahead(other) == (before.is_ahead(other) and not follows(@plan.order, other, chosen))
      and if follows(@plan.order, other, chosen) { before.is_ahead(other) }
  }

  @untried[@images.size].next += 1
  if is_chosen { @untried[@images.size].was_chosen = true }
  proof narrowing(before, self)
  proof dropping_loses_no_rival(before, self)
  prove every other: List<Int> {
    @is_ahead(other) == (before.is_ahead(other) and not follows(@plan.order, other, chosen))
      and if follows(@plan.order, other, chosen) { before.is_ahead(other) }
  } by {
    dropping(before, self, other)
  }
}

// Leaves the last candidate to the node's peers.
fn Matcher.reserve_last(edit self, is_feasible: Bool) {
  proved require @is_valid() and @has_candidate()

  spec before = old self
  spec top = before.untried[before.images.size]

  claim @is_narrowed_from(before) and @max_steps_left() < before.max_steps_left()
  claim every orbits: Orbits {
    if before.obeys(orbits) { @obeys(orbits) }
  }

  claim every other: List<Int> {
    if @is_ahead(other) { before.is_ahead(other) }
  }

  claim every answers: Answers {
    if before.is_sound(answers)
        and (is_feasible or not before.is_worth_taking(answers, before.last_candidate())) {
      @is_sound(answers)
    }
  }

  // An embedding that takes the last candidate has no more rivals than were reserved before it.
  claim every answers: Answers, other: List<Int> {
    if before.is_sound(answers)
        and before.is_ahead(other)
        and top.reserved < count_rivals(@problem(answers), @plan.order, other, @images.size) {
      @is_ahead(other)
    }
  }

  @untried[@images.size].end -= 1
  if is_feasible { @untried[@images.size].reserved += 1 }
  proof narrowing(before, self)
  proof reserving(before, self, is_feasible)
}

// Drops the candidates that aren't above the image of the next node's floor.
fn Matcher.drop_up_to_floor(edit self, orbits: Orbits) {
  proved require @is_valid() and not @is_finished() and @plan.levels.size > 0

  spec before = old self

  claim @is_narrowed_from(before) and @max_steps_left() <= before.max_steps_left()
  claim every answers: Answers {
    if before.is_sound(answers) { @is_sound(answers) }
  }

  claim if before.obeys_up_to(orbits, @images.size) { @obeys(orbits) }
  claim every other: List<Int> {
    if before.is_ahead(other) {
      @is_ahead(other) or not orbits.allow(@plan.order, other)
    } else {
      not @is_ahead(other)
    }
  }

  floor = orbits.floor(@images.size) else return
  @drop_before(@untried[@images.size].first_above(@target.value, @images[floor]))
}

// Drops the candidates before a position, which may be their end.
fn Matcher.drop_before(edit self, at: Size) {
  proved require @is_valid() and not @is_finished() and @plan.levels.size > 0
  proved require @untried[@images.size].next <= at <= @untried[@images.size].end

  spec before = old self

  claim @is_narrowed_from(before) and @max_steps_left() <= before.max_steps_left()
  claim @untried[@images.size] == Candidates { ..before.untried[@images.size], next: at }
  claim every answers: Answers {
    if before.is_sound(answers) { @is_sound(answers) }
  }

  claim every other: List<Int> { @has_only_dropped(before, other) }

  @untried[@images.size].next = at
  proof dropping_loses_no_rival(before, self)
}
