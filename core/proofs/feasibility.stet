// Why a candidate's tests let through just what breaks no rule, and never stop an embedding.

part of matcher

pub spec fn Matcher.can_try(self, candidate: Int) -> Bool {
  @is_valid()
    and @images.size < @plan.levels.size
    and 0 <= candidate < @target.node_count
    and if @images.size == 0 and @anchor is some(anchor) { candidate == anchor.target_node }
}

// Whether matching the next node to `candidate` would break no rule.
spec fn Matcher.can_extend(self, answers: Answers, candidate: Int) -> Bool {
  fits_at(@problem(answers), @plan.order, @images + [candidate], @images.size)
}

spec fn Matcher.is_worth_taking(self, answers: Answers, candidate: Int) -> Bool {
  not @images.has(candidate)
    and @can_extend(answers, candidate)
    and @has_degrees(candidate)
    and @has_outlook(answers, candidate)
    and @neighbors_fit(answers, candidate)
}

spec fn Matcher.has_degrees(self, candidate: Int) -> Bool {
  node = @plan.order.get(@images.size) else return false
  every side in 0..@pattern.side_count {
    @pattern.outline.neighbors(node, side).size <= @target.outline.neighbors(candidate, side).size
  }
}

spec fn Matcher.has_outlook(self, answers: Answers, candidate: Int) -> Bool {
  node = @plan.order.get(@images.size) else return false
  if has_no_hub(@target.outline, @images + [candidate], @frontier.max_degree) {
    every side in 0..@pattern.side_count {
      has_room(@problem(answers), node, @plan.order[..@images.size], candidate, @images, side)
    }
  } else {
    true
  }
}

// Whether the next node's neighbors can be paired with the candidate's, wherever that's tried.
spec fn Matcher.neighbors_fit(self, answers: Answers, candidate: Int) -> Bool {
  every side in 0..@pattern.side_count { @neighbors_fit_on(answers, candidate, side) }
}

spec fn Matcher.neighbors_fit_on(self, answers: Answers, candidate: Int, side: Int) -> Bool {
  opaque

  level = @plan.levels.get(@images.size) else return true
  needed = level.outlooks.get(side) else return true
  offered = @target.outline.neighbors(candidate, side)
  if needed.inside + needed.outside > 0 and offered.size <= max_paired_neighbors {
    answers.nodes.can_pair(@pattern.outline.neighbors(level.node, side), offered)
  }
}

// Whether the edges between the next node and the one at `depth` would be matched.
spec fn Matcher.link_fits(self, answers: Answers, candidate: Int, side: Int, depth: Int) -> Bool {
  opaque

  0 <= depth <= @images.size < @plan.order.size
    and links_fit(
      @problem(answers),
      @plan.order[@images.size],
      side,
      @plan.order[depth],
      candidate,
      (@images + [candidate])[depth],
    )
}

// The same, for every link that the pattern has back from the next node.
spec fn Matcher.edges_fit(self, answers: Answers, candidate: Int) -> Bool {
  @images.size < @plan.order.size
    and every side in 0..@pattern.side_count, depth in 0..=@images.size {
      if @pattern.outline.is_linked(@plan.order[@images.size], side, @plan.order[depth]) {
        @link_fits(answers, candidate, side, depth)
      }
    }
}

spec fn Matcher.has_more_links(self, candidate: Int) -> Bool {
  @images.size < @plan.order.size
    and link_count(@target.outline, candidate, @images + [candidate])
      > link_count(@pattern.outline, @plan.order[@images.size], @plan.order[..=@images.size])
}

proof fn back_links_cover(matcher: Matcher, candidate: Int) {
  require matcher.can_try(candidate)

  spec order = matcher.plan.order
  spec depth = matcher.images.size
  spec links = matcher.plan.levels[depth].back_links

  claim every back in links { is_back_link(back, matcher.pattern.value, order, depth) }
  claim every answers: Answers {
    matcher.edges_fit(answers, candidate)
      == every back in links { matcher.link_fits(answers, candidate, back.side, back.depth) }
  }

  unfold are_back_links(links, matcher.pattern.value, order, depth)
}

proof fn taken_neighbors_are_links(matcher: Matcher, candidate: Int) {
  require matcher.can_try(candidate), not matcher.images.has(candidate)

  spec graph = matcher.target.outline
  spec chosen = matcher.images + [candidate]

  claim link_count(graph, candidate, chosen) == graph.all_neighbors(candidate)
    .count(node => matcher.is_taken.get(node) == true or node == candidate)

  count_by_neighbors(graph, candidate, 0, chosen)
  count_by_neighbors(graph, candidate, 1, chosen)
  count_same(
    graph.all_neighbors(candidate),
    node => matcher.is_taken.get(node) == true or node == candidate,
    node => chosen.has(node),
  )
}

// The tests on a candidate's data, edges and number of links together say whether it breaks a rule.
proof fn tests_add_up(matcher: Matcher, candidate: Int) {
  require matcher.can_try(candidate)

  claim every answers: Answers {
    matcher.can_extend(answers, candidate) == matcher.passes_tests(answers, candidate)
  } by {
    tests_add_up_for(matcher, answers, candidate)
  }
}

spec fn Matcher.passes_tests(self, answers: Answers, candidate: Int) -> Bool {
  @images.size < @plan.order.size
    and answers.nodes.has(@plan.order[@images.size], candidate)
    and @edges_fit(answers, candidate)
    and not (@is_induced and @has_more_links(candidate))
}

proof fn tests_add_up_for(matcher: Matcher, answers: Answers, candidate: Int) {
  require matcher.can_try(candidate)

  claim matcher.can_extend(answers, candidate) == matcher.passes_tests(answers, candidate)

  if not matcher.edges_fit(answers, candidate) { return }
  pattern = matcher.pattern.outline
  target = matcher.target.outline
  node = matcher.plan.order[matcher.images.size]
  placed = matcher.plan.order[..=matcher.images.size]
  chosen = matcher.images + [candidate]
  prove every side in 0..pattern.side_count(), depth, other in placed {
    if not pattern.is_linked(node, side, other) {
      matcher.link_fits(answers, candidate, side, depth)
        == not (matcher.is_induced and target.is_linked(candidate, side, chosen[depth]))
    }
  } by {
    offered = target.between(candidate, side, chosen[depth])
    prove answers.edges.is_pairing(
      pattern.between(node, side, other),
      offered,
      Numbers { items: [] }.items,
    )
  }

  prove every side in 0..pattern.side_count(), depth, other in placed {
    if pattern.is_linked(node, side, other) { target.is_linked(candidate, side, chosen[depth]) }
  } by {
    prove matcher.link_fits(answers, candidate, side, depth)
    links_are_kept(matcher.problem(answers), node, side, other, candidate, chosen[depth])
  }

  extra_links_show(pattern, node, placed, target, candidate, chosen, 0)
  if pattern.is_directed {
    extra_links_show(pattern, node, placed, target, candidate, chosen, 1)
  }
}

// The next node of an embedding passes every test.
proof fn embedding_is_worth_taking(
  matcher: Matcher,
  answers: Answers,
  candidate: Int,
  nodes: [Int],
) {
  require matcher.can_try(candidate), matcher.problem(answers).is_embedding(nodes)
  require are_images(
    matcher.images + [candidate],
    matcher.plan.order[..=matcher.images.size],
    nodes,
  )

  claim matcher.is_worth_taking(answers, candidate)

  problem = matcher.problem(answers)
  order = matcher.plan.order
  depth = matcher.images.size
  embedding_fits_pairwise(problem, nodes)

  prove every side in 0..matcher.pattern.side_count {
    problem.pattern.neighbors(order[depth], side).size
        <= problem.target.neighbors(candidate, side).size
      and has_room(problem, order[depth], order[..depth], candidate, matcher.images, side)
  } by {
    has_as_many_neighbors(problem, nodes, order[depth], side)
    embedding_has_room(problem, nodes, order[depth], order[..depth], matcher.images, side)
  }

  prove every side in 0..matcher.pattern.side_count {
    matcher.neighbors_fit_on(answers, candidate, side)
  } by {
    neighbors_can_pair(problem, nodes, order[depth], side)
  }
}

proof fn choice_is_sound(matcher: Matcher, candidate: Int) {
  require matcher.can_try(candidate), not matcher.images.has(candidate)

  spec plan = matcher.plan
  spec chosen = matcher.images + [candidate]

  claim every answers: Answers {
    if matcher.is_sound(answers) and matcher.can_extend(answers, candidate) {
      is_partial_match(matcher.problem(answers), plan.order, chosen)
    }
  }

  claim every answers: Answers, nodes: List<Int> {
    if is_partial_match(matcher.problem(answers), plan.order, chosen)
        and is_by_node(nodes, plan.depths, chosen) {
      matcher.problem(answers).is_embedding(nodes)
    }
  } by {
    whole_match_is_embedding(matcher.problem(answers), plan.order, plan.depths, chosen, nodes)
  }
}

// Whether `nodes` has the same images as `chosen`, but by pattern node and not by depth.
spec fn is_by_node(nodes: [Int], depths: [Size], chosen: [Int]) -> Bool {
  nodes.size == depths.size == chosen.size
    and every node, image in nodes { chosen.get(depths[node]) == image }
}
