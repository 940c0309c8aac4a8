// The tests that a candidate has to pass before it's chosen.

part of matcher

// Pairing a node's neighbors with a candidate's can ask about every two of them. To keep a step
// short, that's only done for a candidate with at most this many on a side.
const max_paired_neighbors = 16

// Whether the next pattern node can be matched to `candidate`. The cheapest tests come first.
fn Matcher.is_feasible<E>(
  self,
  candidate: Size,
  node_fits: fn(Size, Size) -> Bool fails E,
  edge_fits: fn(Size, Size) -> Bool fails E,
) -> Bool fails E {
  proved require @can_try(candidate)

  claim if succeeds and result { not @images.has(candidate) }
  claim every answers: Answers {
    if succeeds and answers.are_given_by(node_fits, edge_fits) {
      result == @is_worth_taking(answers, candidate)
    }
  }

  proof tests_add_up(self, candidate)
  level = @plan.levels[@images.size]
  not @is_taken[candidate]
    and @has_enough_neighbors(level, candidate)
    and node_fits(level.node, candidate)
    and @has_edges(level, candidate, edge_fits)
    and not (@is_induced and @has_extra_links(level, candidate))
    and @has_room_ahead(level, candidate)
    and @can_pair_neighbors(level, candidate, node_fits)
}

fn Matcher.has_enough_neighbors(self, level: Level, candidate: Size) -> Bool {
  proved require @can_try(candidate) and level == @plan.levels[@images.size]

  claim result == @has_degrees(candidate)

  for side in 0..@target.side_count {
    needed = @pattern.neighbors_on(level.node, side).size
    if @target.neighbors_on(candidate, side).size < needed { return false }
  }

  true
}

// Whether each pattern edge between this level's node and the matched ones has a target edge.
fn Matcher.has_edges<E>(
  self,
  level: Level,
  candidate: Size,
  edge_fits: fn(Size, Size) -> Bool fails E,
) -> Bool fails E {
  proved require @can_try(candidate) and level == @plan.levels[@images.size]

  claim every answers: Answers {
    if succeeds and answers.edges.agrees_with(edge_fits) {
      result == @edges_fit(answers, candidate)
    }
  }

  proof back_links_cover(self, candidate)
  for at, back in level.back_links {
    invariant every answers: Answers {
      if answers.edges.agrees_with(edge_fits) {
        every done in level.back_links[..at] {
          @link_fits(answers, candidate, done.side, done.depth)
        }
      }
    }

    if not @has_link(back, candidate, edge_fits) { return false }
  }

  true
}

// The same for one link. An induced match can't leave a parallel edge over.
fn Matcher.has_link<E>(
  self,
  back: BackLink,
  candidate: Size,
  edge_fits: fn(Size, Size) -> Bool fails E,
) -> Bool fails E {
  proved require @can_try(candidate)
    and is_back_link(back, @pattern.value, @plan.order, @images.size)

  claim every answers: Answers {
    if succeeds and answers.edges.agrees_with(edge_fits) {
      result == @link_fits(answers, candidate, back.side, back.depth)
    }
  }

  prove @image_at(back.depth, candidate) == (@images + [candidate])[back.depth]

  // With no link to the image, there's no edge to pair.
  prove every answers: Answers {
    if @link_fits(answers, candidate, back.side, back.depth) {
      @target.outline.is_linked(candidate, back.side, @image_at(back.depth, candidate))
    }
  } by {
    unfold @link_fits(answers, candidate, back.side, back.depth)
  }

  link = @target.find_link(candidate, back.side, @image_at(back.depth, candidate)) else return false
  wanted = @pattern.edges_of(back.link)
  offered = @target.edges_of(link)
  if @is_induced and offered.size != wanted.size { return false }
  can_pair_all(wanted, offered, edge_fits)
}

// Whether the candidate has links to itself or the images, beyond those that the pattern asks for.
// Those have been found already, so it's enough to count.
fn Matcher.has_extra_links(self, level: Level, candidate: Size) -> Bool {
  proved require @can_try(candidate) and level == @plan.levels[@images.size]

  claim if not @images.has(candidate) { result == @has_more_links(candidate) }

  proof unfold are_back_links(level.back_links, @pattern.value, @plan.order, @images.size)
  @count_back_links(candidate) > level.back_links.size
}

// Goes through the candidate's neighbors or through the images, whichever is less work, so that
// neither a busy node nor a large pattern makes it slow.
fn Matcher.count_back_links(self, candidate: Size) -> Int {
  proved require @can_try(candidate)

  spec chosen = @images + [candidate]

  claim if not @images.has(candidate) { result == link_count(@target.outline, candidate, chosen) }

  neighbors = @target.all_neighbors(candidate)
  if neighbors.size <= 2 * (@images.size + 1) {
    proof if not @images.has(candidate) { taken_neighbors_are_links(self, candidate) }
    return neighbors.count(node => @is_taken[node] or node == candidate)
  }

  var count = 0
  for side in 0..@target.side_count {
    invariant count
      == if side == 0 {
        0
      } else if side == 1 {
        links_on(@target.outline, candidate, 0, chosen)
      } else {
        link_count(@target.outline, candidate, chosen)
      }

    spec before = count
    for depth in 0..@images.size + 1 {
      invariant count == before + links_on(@target.outline, candidate, side, chosen[..depth])

      if @target.find_link(candidate, side, @image_at(depth, candidate)) is not none { count += 1 }
    }
  }

  count
}

// This only saves work, so it lets a candidate pass when the frontier can't tell.
fn Matcher.has_room_ahead(self, level: Level, candidate: Size) -> Bool {
  proved require @can_try(candidate) and level == @plan.levels[@images.size]

  claim every answers: Answers { result == @has_outlook(answers, candidate) }

  proof unfold are_outlooks(level.outlooks, @pattern.value, @plan.order, @images.size)
  if not @frontier.can_see_from(@target.value, candidate) { return true }
  for side, needed in level.outlooks {
    // With no neighbor left to match the node needs no room, so the candidate's needn't be counted.
    if needed.is_empty() { continue }
    outlook = @frontier.outlook(@target.value, candidate, side, @is_taken)
    if not outlook.has_room_for(needed, @is_induced) { return false }
  }

  true
}

// Whether each of the node's neighbors fits a different one of the candidate's. A neighbor may be
// matched much later, and if it fits none then all the choices in between are made in vain.
fn Matcher.can_pair_neighbors<E>(
  self,
  level: Level,
  candidate: Size,
  node_fits: fn(Size, Size) -> Bool fails E,
) -> Bool fails E {
  proved require @can_try(candidate) and level == @plan.levels[@images.size]

  claim every answers: Answers {
    if succeeds and answers.nodes.agrees_with(node_fits) {
      result == @neighbors_fit(answers, candidate)
    }
  }

  proof unfold are_outlooks(level.outlooks, @pattern.value, @plan.order, @images.size)
  for side, needed in level.outlooks {
    invariant every answers: Answers {
      if answers.nodes.agrees_with(node_fits) {
        every done in 0..side { @neighbors_fit_on(answers, candidate, done) }
      }
    }

    // With no neighbor left to match, each is already paired with its image. That fitted it when it
    // was chosen, and `has_edges` has found that it's next to the candidate.
    if needed.is_empty() { continue }
    offered = @target.neighbors_on(candidate, side)
    if offered.size > max_paired_neighbors { continue }
    if not can_pair_all(@pattern.neighbors_on(level.node, side), offered, node_fits) {
      return false
    }
  }

  true
}
