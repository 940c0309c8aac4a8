// VF2's depth-first search, on node and edge numbers, with its stack kept as data so that it can
// stop after any step.
//
// The target node that a pattern node is matched to is its *image*. At each depth the candidates
// are tried in rising order, so no embedding comes twice. A step is given the pattern's orbits, and
// leaves out the candidates that they show could only lead to repeats.

part proofs/matcher, proofs/skipping, proofs/walk, proofs/work

import ./anchor { Anchor, meets }
import ./fits { Numbers }
import ./frontier { Frontier, has_no_hub }
import ./lists { are_different, are_marks, is_one_to_one }
import ./orbits { Orbits }
import ./order { at_depth, comes_before, is_lower_at }
import ./outline { Outline, neighbors_have }
import ./pairing { can_pair_all }
import ./plan { BackLink, Level, Plan, are_back_links, are_outlooks, is_back_link }
import ./proofs/pairwise { embedding_fits_pairwise, links_are_kept, links_fit, seen_from_neighbor }
import ./proofs/partial {
  count_by_neighbors, extra_links_show, fits_at, is_partial_match, link_count, links_on,
  whole_match_is_embedding,
}
import ./proofs/peers { count_rivals, is_rival }
import ./proofs/pruning {
  are_images, embedding_fits_in_size, embedding_has_room, has_as_many_neighbors, has_room,
  neighbors_can_pair,
}
import ./rules { Answers, Problem }
import ./shape { Shape }

// A target node is a hub if its degree is over this many times the highest in the pattern. Looking
// ahead seldom rules out a node with that many neighbors to spare.
const hub_factor = 4

// Pairing a node's neighbors with a candidate's can ask about every two of them. To keep a step
// short, that's only done for a candidate with at most this many on a side.
const max_paired_neighbors = 16

pub type Matcher {
  pub readonly pattern: Frozen<Shape>,
  target: Frozen<Shape>,
  pub readonly plan: Plan,
  is_induced: Bool,
  pub readonly anchor: Anchor?,

  // The images that have been chosen so far, by depth, and which target nodes they are.
  images: List<Size>,
  is_taken: List<Bool>,
  frontier: Frontier,

  // The candidates that are left at each of those depths, and at the next one. It's empty once the
  // search has finished.
  untried: List<Candidates>,
}

// A range of target nodes, or else of target links, which stand for the nodes that they lead to.
data Candidates {
  next: Size,
  end: Size,
  are_links: Bool,

  // Whether one of them has been chosen yet, and how many feasible ones are left to the peers.
  was_chosen: Bool = false,
  reserved: Size = 0,
}

pub fn Matcher.new(
  take pattern: Frozen<Shape>,
  take target: Frozen<Shape>,
  is_induced: Bool,
  anchor: Anchor? = none,
) -> Matcher {
  require pattern.side_count == target.side_count
  require if anchor is some(pair) { 0 <= pair.target_node < target.node_count }

  claim result.is_valid()
    and result.is_for(old pattern.outline, old target.outline, is_induced, anchor)
  claim result.order() == Plan.new(old pattern.value, anchor?.pattern_node).order
  claim result.is_at_start() and identical(result.pattern, old pattern)

  var matcher = Matcher {
    plan: Plan.new(pattern.value, anchor?.pattern_node),
    is_induced,
    anchor,
    images: [],
    is_taken: List.filled(target.node_count, false),
    frontier: Frontier.new(target.value, hub_factor * pattern.max_degree()),
    untried: [],
    pattern,
    target,
  }

  matcher.open_first_depth()
  matcher
}

// Starts again with another anchor. It undoes its choices one by one, since clearing all of the
// target's marks would take time in proportion to the target.
pub fn Matcher.restart_at(edit self, anchor: Anchor) {
  require 0 <= anchor.target_node < @target.node_count
  proved require @is_valid()

  spec before = old self

  claim @is_valid()
    and @is_for(before.pattern.outline, before.target.outline, before.is_induced, anchor)
  claim @is_at_start() and identical(@pattern, before.pattern)
  claim @order()
    == if before.anchor?.pattern_node == anchor.pattern_node {
      before.order()
    } else {
      Plan.new(before.pattern.value, anchor.pattern_node).order
    }

  while not @images.is_empty() {
    decreases @images.size

    @drop_last_image()
  }

  if @anchor?.pattern_node != anchor.pattern_node {
    @plan = Plan.new(@pattern.value, anchor.pattern_node)
  }

  @anchor = anchor
  @open_first_depth()
}

fn Matcher.open_first_depth(edit self) {
  proved require @plan.is_for(@pattern.value) and @pattern.side_count == @target.side_count
  proved require @images.is_empty() and @has_marked_images()
  proved require if @anchor is some(anchor) {
    @plan.order.first() == anchor.pattern_node and 0 <= anchor.target_node < @target.node_count
  }

  claim @is_valid() and @is_same_search(old self) and @is_at_start()

  @untried.clear()

  // Searching could take exponential time to find out that the pattern is simply too large.
  if @pattern.fits_in_size(@target.value) { @untried.push(@allowed_nodes()) }
  proof all_is_ahead_at_first(self)
}

pub fn Matcher.is_finished(self) -> Bool { @untried.is_empty() }

// Tries one candidate, or goes back one depth if none is left. If that completes an embedding, it
// returns the image of each pattern node.
pub fn Matcher.step<E>(
  edit self,
  orbits: Orbits,
  node_fits: fn(Size, Size) -> Bool fails E,
  edge_fits: fn(Size, Size) -> Bool fails E,
) -> List<Int>? fails E {
  require not @is_finished()
  proved require @is_valid()

  claim @is_valid()
  claim if fails {
    identical(self, old self)
  } else {
    @max_steps_left() < (old self).max_steps_left()
  }

  claim if succeeds and result is some(found) {
    is_one_to_one(found, @pattern.node_count, @target.node_count)
      and meets(found, @anchor)
      and found.size <= (old @chosen()).size + 1
  }

  // What's found is a real embedding.
  claim every answers: Answers {
    if answers.are_given_by(node_fits, edge_fits) and (old self).is_sound(answers) {
      @is_sound(answers)
        and if succeeds and result is some(found) { @problem(answers).is_embedding(found) }
    }
  }

  claim if (old self).obeys(orbits) {
    @obeys(orbits) and if succeeds and result is some(found) { orbits.allow(@order(), found) }
  }

  // No embedding that the orbits keep is passed without being found.
  claim every answers: Answers, other: List<Int> {
    if succeeds
        and answers.are_given_by(node_fits, edge_fits)
        and (old self).is_sound(answers)
        and orbits.keep(@problem(answers), @order(), other)
        and (old self).is_ahead(other) {
      @is_ahead(other) or result == other
    }
  }

  // An embedding is found by passing it, and what has been passed is never ahead again.
  claim if succeeds and result is some(found) {
    (old self).is_ahead(found) and not @is_ahead(found)
  }

  claim every other: List<Int> {
    if @is_ahead(other) { (old self).is_ahead(other) }
  }

  // Embeddings come in order.
  claim every other: List<Int> {
    if succeeds and result is some(found) and @is_ahead(other) {
      comes_before(@order(), found, other)
    }
  }

  // It only ever chooses the next candidate, and only goes back if there's none.
  claim if (old self).has_candidate() {
    further = old @chosen() + [(old self).candidate()]
    not @is_finished()
      and (@chosen() == old @chosen() or @chosen() == further)
      and if succeeds and result is some(found) { follows(@order(), found, further) }
  } else if @order().size > 0 {
    succeeds
      and result is none
      and @chosen() == (old @chosen())[..max((old @chosen()).size - 1, 0)]
      and @is_finished() == ((old @chosen()).size == 0)
  }

  // There's exactly one way to assign no nodes.
  if @plan.levels.is_empty() {
    @untried.clear()
    return List<Int>()
  }

  depth = @images.size
  candidates = @untried[depth]
  if candidates.next >= candidates.end {
    @backtrack()
    return none
  }

  // A node's peers need higher images, which would all be feasible for the node itself. Unless
  // enough are left to them, n peers would meet 2^n dead ends. That waits until one choice has been
  // tried, so that it doesn't hold up the first embedding.
  is_reserving = candidates.was_chosen and candidates.reserved < orbits.peer_count(depth)
  at = if is_reserving { candidates.end - 1 } else { candidates.next }

  // Nothing changes until the predicates have answered, so a step that fails can be taken again.
  candidate = candidates.node(@target.value, at)
  is_feasible = @is_feasible(candidate, node_fits, edge_fits)
  if is_reserving {
    proof kept_have_rivals(self, orbits)
    @reserve_last(is_feasible)
    return none
  }

  proof embeddings_pass(self, candidate)
  proof if is_feasible { choice_is_sound(self, candidate) }
  proof if @obeys(orbits) { choice_is_allowed(self, orbits) }
  @pass_candidate(is_feasible)
  if not is_feasible { return none }
  if depth + 1 == @plan.levels.size { return @embedding_with(candidate) }
  @descend(candidate)
  @pass_up_to_floor(orbits)
  none
}

// Moves on from the candidate that has just been tried.
pub fn Matcher.pass_candidate(edit self, is_chosen: Bool) {
  proved require @is_valid() and @has_candidate()

  spec before = old self
  spec chosen = before.images + [before.candidate()]

  claim @is_narrowed_from(before) and @has_passed(before.candidate())
  claim every answers: Answers {
    if before.is_sound(answers) { @is_sound(answers) }
  }

  claim every orbits: Orbits {
    if before.obeys(orbits) { @obeys(orbits) }
  }

  claim @max_steps_left() == before.max_steps_left() - before.candidate_cost()

  // All that's passed is the assignments that start this way.
  claim every other: List<Int> {
    @is_ahead(other) == (before.is_ahead(other) and not follows(@plan.order, other, chosen))
      and if follows(@plan.order, other, chosen) { before.is_ahead(other) }
  }

  @untried[@images.size].next += 1
  if is_chosen { @untried[@images.size].was_chosen = true }
  proof narrowing(before, self)
  proof passing_loses_no_rival(before, self)
  prove every other: List<Int> {
    @is_ahead(other) == (before.is_ahead(other) and not follows(@plan.order, other, chosen))
      and if follows(@plan.order, other, chosen) { before.is_ahead(other) }
  } by {
    passing(before, self, other)
  }
}

// Leaves the last candidate to the node's peers.
fn Matcher.reserve_last(edit self, is_feasible: Bool) {
  proved require @is_valid() and @has_candidate()

  spec before = old self
  spec top = before.untried[before.images.size]

  claim @is_narrowed_from(before) and @max_steps_left() < before.max_steps_left()
  claim every orbits: Orbits {
    if before.obeys(orbits) { @obeys(orbits) }
  }

  claim every other: List<Int> {
    if @is_ahead(other) { before.is_ahead(other) }
  }

  claim every answers: Answers {
    if before.is_sound(answers)
        and (is_feasible or not before.is_worth_taking(answers, before.last_candidate())) {
      @is_sound(answers)
    }
  }

  // An embedding that takes the last candidate has no more rivals than were reserved before it.
  claim every answers: Answers, other: List<Int> {
    if before.is_sound(answers)
        and before.is_ahead(other)
        and top.reserved < count_rivals(@problem(answers), @plan.order, other, @images.size) {
      @is_ahead(other)
    }
  }

  @untried[@images.size].end -= 1
  if is_feasible { @untried[@images.size].reserved += 1 }
  proof narrowing(before, self)
  proof reserving(before, self, is_feasible)
}

// Moves on to the first candidate that's above the image of the next node's floor.
fn Matcher.pass_up_to_floor(edit self, orbits: Orbits) {
  proved require @is_valid() and not @is_finished() and @plan.levels.size > 0

  spec before = old self

  claim @is_narrowed_from(before) and @max_steps_left() <= before.max_steps_left()
  claim every answers: Answers {
    if before.is_sound(answers) { @is_sound(answers) }
  }

  claim if before.obeys_up_to(orbits, @images.size) { @obeys(orbits) }
  claim every other: List<Int> {
    if before.is_ahead(other) {
      @is_ahead(other) or not orbits.allow(@plan.order, other)
    } else {
      not @is_ahead(other)
    }
  }

  floor = orbits.floor(@images.size) else return
  @pass_to(@untried[@images.size].first_above(@target.value, @images[floor]))
}

// Moves on to the candidate at a position, or to their end.
fn Matcher.pass_to(edit self, at: Size) {
  proved require @is_valid() and not @is_finished() and @plan.levels.size > 0
  proved require @untried[@images.size].next <= at <= @untried[@images.size].end

  spec before = old self

  claim @is_narrowed_from(before) and @max_steps_left() <= before.max_steps_left()
  claim @untried[@images.size] == Candidates { ..before.untried[@images.size], next: at }
  claim every answers: Answers {
    if before.is_sound(answers) { @is_sound(answers) }
  }

  claim every other: List<Int> { @has_only_dropped(before, other) }

  @untried[@images.size].next = at
  proof passing_loses_no_rival(before, self)
}

fn Matcher.descend(edit self, image: Size) {
  proved require @can_try(image) and @has_passed(image) and not @images.has(image)
  proved require @images.size + 1 < @plan.levels.size

  spec before = old self

  claim @is_valid() and @images == before.images + [image]
  claim @untried.size == before.untried.size + 1 and before.untried.is_prefix_of(@untried)
  claim @max_steps_left() < before.max_steps_left() + before.candidate_cost()
  claim every answers: Answers {
    if before.is_sound(answers) and before.can_extend(answers, image) { @is_sound(answers) }
  }

  // Some of the assignments that start this way are ahead again, and all of the embeddings are.
  claim every other: List<Int> {
    if before.is_ahead(other) {
      @is_ahead(other)
    } else {
      not @is_ahead(other) or follows(@plan.order, other, @images)
    }
  }

  claim every answers: Answers, other: List<Int> {
    if @problem(answers).is_embedding(other) and follows(@plan.order, other, @images) {
      @is_ahead(other)
    }
  }

  @images.push(image)
  @is_taken[image] = true
  @frontier.add_match(@target.value, image)
  @untried.push(@next_candidates())
  proof fresh_candidates_lose_no_rival(before, self)
}

fn Matcher.backtrack(edit self) {
  proved require @is_valid()
    and not @is_finished()
    and not @has_candidate()
    and @plan.levels.size > 0

  spec before = old self

  claim @is_valid() and @images == before.images[..max(before.images.size - 1, 0)]
  claim every other: List<Int> { @is_ahead(other) == before.is_ahead(other) }
  claim @untried == before.untried[..before.images.size]
  claim @max_steps_left() < before.max_steps_left()
  claim every answers: Answers {
    if before.is_sound(answers) { @is_sound(answers) }
  }

  claim every orbits: Orbits {
    if before.obeys(orbits) { @obeys(orbits) }
  }

  _ = @untried.pop()
  @drop_last_image()
}

fn Matcher.drop_last_image(edit self) {
  image = @images.pop() else return
  @is_taken[image] = false
  @frontier.remove_match(@target.value, image)
}

fn Matcher.embedding_with(self, last_image: Size) -> List<Int> {
  proved require @can_try(last_image)
    and not @images.has(last_image)
    and @images.size + 1 == @plan.levels.size
    and @has_passed(last_image)

  spec chosen = @images + [last_image]

  claim is_by_node(result, @plan.depths, chosen) and follows(@plan.order, result, chosen)
  claim is_one_to_one(result, @pattern.node_count, @target.node_count) and meets(result, @anchor)
  claim every other: List<Int> {
    if @is_ahead(other) { comes_before(@plan.order, result, other) }
  }

  claim every answers: Answers, other: List<Int> {
    if @problem(answers).is_embedding(other) and follows(@plan.order, other, chosen) {
      other == result
    }
  }

  proof the_rest_come_later(self, last_image)
  @plan.depths.map(depth => Int(@image_at(depth, last_image)))
}

// The image at a depth, supposing that `candidate` is chosen next.
fn Matcher.image_at(self, depth: Size, candidate: Size) -> Size {
  if depth == @images.size { candidate } else { @images[depth] }
}

// Steering, for a caller that only wants some of the embeddings

// The number of images that have been chosen.
pub fn Matcher.depth(self) -> Size { @images.size }

// Whether the next node to be matched is an anchored one.
pub fn Matcher.is_at_anchor(self) -> Bool { @images.is_empty() and @anchor is not none }

// The candidate that's next at this depth, if any is left.
pub fn Matcher.next_candidate(self) -> Size? {
  proved require @is_valid() and not @is_finished() and @order().size > 0

  claim if result is some(node) {
    @has_candidate() and node == @candidate()
  } else {
    not @has_candidate()
  }

  claim every other: List<Int> {
    if result is none and follows(@order(), other, @chosen()) { not @is_ahead(other) }
  }

  candidates = @untried[@images.size]
  if candidates.next >= candidates.end { return none }
  candidates.node(@target.value, candidates.next)
}

// Chooses the next image without testing it, and leaves no other candidate at its depth.
pub fn Matcher.pin(edit self, image: Size) {
  proved require @can_try(image) and not @is_finished() and not @chosen().has(image)
  proved require @chosen().size + 1 < @order().size

  spec before = old self

  claim @is_valid()
    and @is_same_search(before)
    and not @is_finished()
    and @chosen() == before.chosen() + [image]
  claim every answers: Answers, other: List<Int> {
    if @problem(answers).is_embedding(other) and follows(@order(), other, @chosen()) {
      @is_ahead(other) and (@is_sound(answers) or not before.is_sound(answers))
    }
  }

  @pass_to(@untried[@images.size].end)
  proof embeddings_pass(self, image)
  @descend(image)
}

// Undoes the last choice, which has no candidate left after it, and starts its depth again.
pub fn Matcher.unpin(edit self) {
  proved require @is_valid() and not @is_finished() and not @has_candidate() and @chosen().size > 0

  spec before = old self

  claim @is_valid()
    and @is_same_search(before)
    and not @is_finished()
    and @chosen() == before.chosen()[..before.chosen().size - 1]
  claim @max_steps_left() < before.max_steps_left() + @max_steps_at(@chosen().size)
  claim every answers: Answers {
    if before.is_sound(answers) { @is_sound(answers) }
  }

  claim every answers: Answers, other: List<Int> {
    if @problem(answers).is_embedding(other) and follows(@order(), other, @chosen()) {
      @is_ahead(other)
    }
  }

  @backtrack()
  spec middle = self
  @untried[@images.size] = @next_candidates()
  proof fresh_candidates_lose_no_rival(middle, self)
  proof starting_again(middle, self)
}

// Undoes the choices from a depth on, and passes all the assignments that start with them.
pub fn Matcher.back_up_to(edit self, depth: Size) {
  proved require @is_valid() and not @is_finished() and depth <= @chosen().size

  spec before = old self

  claim @is_valid()
    and @is_same_search(before)
    and not @is_finished()
    and @chosen() == before.chosen()[..depth]
  claim @max_steps_left() <= before.max_steps_left()
  claim every answers: Answers {
    if before.is_sound(answers) { @is_sound(answers) }
  }

  claim every other: List<Int> {
    if before.is_ahead(other) and not @is_ahead(other) {
      before.chosen().get(depth) == at_depth(@order(), other, depth)
    }
  }

  while @images.size > depth {
    invariant depth <= @images.size and @images.is_prefix_of(before.images)

    @pass_to(@untried[@images.size].end)
    @backtrack()
  }
}

// Candidates

fn Candidates.node(self, target: Shape, at: Size) -> Size {
  if @are_links { target.neighbor_of(at) } else { at }
}

// The position of the first candidate that's above a node, or else their end.
fn Candidates.first_above(self, target: Shape, node: Size) -> Size {
  proved require @are_valid(target)

  claim @next <= result <= @end
  claim every at in @next..@end { (at >= result) == (@node_at(target, at) > node) }

  if not @are_links { return (node + 1).clamp(@next, @end) }
  @next + target.neighbors[@next..@end].partition_point(neighbor => neighbor <= node)
}

// The next node may have any image, unless it's the anchored one.
fn Matcher.allowed_nodes(self) -> Candidates {
  if @images.is_empty() and @anchor is some(anchor) {
    return Candidates { next: anchor.target_node, end: anchor.target_node + 1, are_links: false }
  }

  Candidates { next: 0, end: @target.node_count, are_links: false }
}

// The next node's image has to be a neighbor of each matched neighbor's image. Any of those rows
// would do, so this takes the shortest.
fn Matcher.next_candidates(self) -> Candidates {
  proved require @plan.is_for(@pattern.value) and @pattern.side_count == @target.side_count
  proved require @images.size < @plan.levels.size
    and every image in @images { image < @target.node_count }
  proved require @keeps_to_anchor()

  claim result.are_valid(@target.value) and @are_enough(result)
  claim @suit_anchor(result)
  claim result.end - result.next <= @target.node_count

  var best = @allowed_nodes()
  for back in @plan.levels[@images.size].back_links {
    // Whichever row is chosen, no embedding's next node is left out.
    invariant best.are_valid(@target.value) and @are_enough(best) and @suit_anchor(best)

    if back.depth == @images.size { continue }
    links = @target.links(@images[back.depth], @target.opposite(back.side))
    if links.end - links.start < best.end - best.next {
      best = Candidates { next: links.start, end: links.end, are_links: true }
      proof row_is_enough(self, back.side, back.depth, best)
    }
  }

  best
}

// Feasibility

// Whether the next pattern node can be matched to `candidate`. The cheapest tests come first.
fn Matcher.is_feasible<E>(
  self,
  candidate: Size,
  node_fits: fn(Size, Size) -> Bool fails E,
  edge_fits: fn(Size, Size) -> Bool fails E,
) -> Bool fails E {
  proved require @can_try(candidate)

  claim if succeeds and result { not @images.has(candidate) }
  claim every answers: Answers {
    if succeeds and answers.are_given_by(node_fits, edge_fits) {
      result == @is_worth_taking(answers, candidate)
    }
  }

  proof tests_add_up(self, candidate)
  level = @plan.levels[@images.size]
  not @is_taken[candidate]
    and @has_enough_neighbors(level, candidate)
    and node_fits(level.node, candidate)
    and @has_edges(level, candidate, edge_fits)
    and not (@is_induced and @has_extra_links(level, candidate))
    and @has_room_ahead(level, candidate)
    and @can_pair_neighbors(level, candidate, node_fits)
}

fn Matcher.has_enough_neighbors(self, level: Level, candidate: Size) -> Bool {
  proved require @can_try(candidate) and level == @plan.levels[@images.size]

  claim result == @has_degrees(candidate)

  for side in 0..@target.side_count {
    needed = @pattern.neighbors_on(level.node, side).size
    if @target.neighbors_on(candidate, side).size < needed { return false }
  }

  true
}

// Whether each pattern edge between this level's node and the matched ones has a target edge.
fn Matcher.has_edges<E>(
  self,
  level: Level,
  candidate: Size,
  edge_fits: fn(Size, Size) -> Bool fails E,
) -> Bool fails E {
  proved require @can_try(candidate) and level == @plan.levels[@images.size]

  claim every answers: Answers {
    if succeeds and answers.edges.agrees_with(edge_fits) {
      result == @edges_fit(answers, candidate)
    }
  }

  proof back_links_cover(self, candidate)
  for at, back in level.back_links {
    invariant every answers: Answers {
      if answers.edges.agrees_with(edge_fits) {
        every done in level.back_links[..at] {
          @link_fits(answers, candidate, done.side, done.depth)
        }
      }
    }

    if not @has_link(back, candidate, edge_fits) { return false }
  }

  true
}

// The same for one link. An induced match can't leave a parallel edge over.
fn Matcher.has_link<E>(
  self,
  back: BackLink,
  candidate: Size,
  edge_fits: fn(Size, Size) -> Bool fails E,
) -> Bool fails E {
  proved require @can_try(candidate)
    and is_back_link(back, @pattern.value, @plan.order, @images.size)

  claim every answers: Answers {
    if succeeds and answers.edges.agrees_with(edge_fits) {
      result == @link_fits(answers, candidate, back.side, back.depth)
    }
  }

  prove @image_at(back.depth, candidate) == (@images + [candidate])[back.depth]

  // With no link to the image, there's no edge to pair.
  prove every answers: Answers {
    if @link_fits(answers, candidate, back.side, back.depth) {
      @target.outline.is_linked(candidate, back.side, @image_at(back.depth, candidate))
    }
  } by {
    unfold @link_fits(answers, candidate, back.side, back.depth)
  }

  link = @target.find_link(candidate, back.side, @image_at(back.depth, candidate)) else return false
  wanted = @pattern.edges_of(back.link)
  offered = @target.edges_of(link)
  if @is_induced and offered.size != wanted.size { return false }
  can_pair_all(wanted, offered, edge_fits)
}

// Whether the candidate has links to itself or the images, beyond those that the pattern asks for.
// Those have been found already, so it's enough to count.
fn Matcher.has_extra_links(self, level: Level, candidate: Size) -> Bool {
  proved require @can_try(candidate) and level == @plan.levels[@images.size]

  claim if not @images.has(candidate) { result == @has_more_links(candidate) }

  proof unfold are_back_links(level.back_links, @pattern.value, @plan.order, @images.size)
  @count_back_links(candidate) > level.back_links.size
}

// Goes through the candidate's neighbors or through the images, whichever is less work, so that
// neither a busy node nor a large pattern makes it slow.
fn Matcher.count_back_links(self, candidate: Size) -> Int {
  proved require @can_try(candidate)

  spec chosen = @images + [candidate]

  claim if not @images.has(candidate) { result == link_count(@target.outline, candidate, chosen) }

  neighbors = @target.all_neighbors(candidate)
  if neighbors.size <= 2 * (@images.size + 1) {
    proof if not @images.has(candidate) { taken_neighbors_are_links(self, candidate) }
    return neighbors.count(node => @is_taken[node] or node == candidate)
  }

  var count = 0
  for side in 0..@target.side_count {
    invariant count
      == if side == 0 {
        0
      } else if side == 1 {
        links_on(@target.outline, candidate, 0, chosen)
      } else {
        link_count(@target.outline, candidate, chosen)
      }

    spec before = count
    for depth in 0..@images.size + 1 {
      invariant count == before + links_on(@target.outline, candidate, side, chosen[..depth])

      if @target.find_link(candidate, side, @image_at(depth, candidate)) is not none { count += 1 }
    }
  }

  count
}

// This only saves work, so it lets a candidate pass when the frontier can't tell.
fn Matcher.has_room_ahead(self, level: Level, candidate: Size) -> Bool {
  proved require @can_try(candidate) and level == @plan.levels[@images.size]

  claim every answers: Answers { result == @has_outlook(answers, candidate) }

  proof unfold are_outlooks(level.outlooks, @pattern.value, @plan.order, @images.size)
  if not @frontier.can_see_from(@target.value, candidate) { return true }
  for side, needed in level.outlooks {
    if needed.inside + needed.outside == 0 { continue }
    outlook = @frontier.outlook(@target.value, candidate, side, @is_taken)
    if not outlook.has_room_for(needed, @is_induced) { return false }
  }

  true
}

// Whether each of the node's neighbors fits a different one of the candidate's. A neighbor may be
// matched much later, and if it fits none then all the choices in between are made in vain.
fn Matcher.can_pair_neighbors<E>(
  self,
  level: Level,
  candidate: Size,
  node_fits: fn(Size, Size) -> Bool fails E,
) -> Bool fails E {
  proved require @can_try(candidate) and level == @plan.levels[@images.size]

  claim every answers: Answers {
    if succeeds and answers.nodes.agrees_with(node_fits) {
      result == @neighbors_fit(answers, candidate)
    }
  }

  proof unfold are_outlooks(level.outlooks, @pattern.value, @plan.order, @images.size)
  for side, needed in level.outlooks {
    invariant every answers: Answers {
      if answers.nodes.agrees_with(node_fits) {
        every done in 0..side { @neighbors_fit_on(answers, candidate, done) }
      }
    }

    if needed.inside + needed.outside == 0 { continue }
    offered = @target.neighbors_on(candidate, side)
    if offered.size > max_paired_neighbors { continue }
    if not can_pair_all(@pattern.neighbors_on(level.node, side), offered, node_fits) {
      return false
    }
  }

  true
}

// Terms for claims

pub spec fn Matcher.is_valid(self) -> Bool {
  @plan.is_for(@pattern.value)
    and @pattern.side_count == @target.side_count
    and @has_marked_images()
    and (@untried.size == 0 or @untried.size == @images.size + 1)
    and (@images.size == 0 or @images.size < @plan.levels.size)
    and (every candidates in @untried { candidates.are_valid(@target.value) })
    and @keeps_to_anchor()
    and every depth, image in @images {
      depth < @untried.size and @untried[depth].are_above(@target.value, image)
    }
}

// Whether the images are different target nodes, and the marks and the frontier show just those.
spec fn Matcher.has_marked_images(self) -> Bool {
  are_marks(@is_taken, @images, @target.node_count)
    and @frontier.is_of(@target.outline, @images)
    and are_different(@images)
    and every image in @images { image < @target.node_count }
}

// Whether nothing is chosen, and every embedding is still to come.
pub spec fn Matcher.is_at_start(self) -> Bool {
  @chosen() == []
    and @is_finished() != @pattern.outline.fits_in_size(@target.outline)
    and (every answers: Answers { @is_sound(answers) })
    and every answers: Answers, other: List<Int> {
      if @problem(answers).is_embedding(other) { @is_ahead(other) }
    }
}

// Whether an anchored node comes first, and has no image or candidate but its target node.
spec fn Matcher.keeps_to_anchor(self) -> Bool {
  if @anchor is some(anchor) {
    @plan.order.first() == anchor.pattern_node
      and 0 <= anchor.target_node < @target.node_count
      and (@images.size == 0 or @images[0] == anchor.target_node)
      and (@untried.size == 0 or @untried[0].are_only(anchor.target_node))
  }
}

// Whether the search has yet to pass an assignment. It follows the images down to some depth, and
// then takes a node that hasn't been tried there.
pub spec fn Matcher.is_ahead(self, assignment: [Int]) -> Bool {
  opaque

  claim if result { not @is_finished() }

  if @plan.levels.size == 0 { return @untried.size > 0 }
  any depth in 0..@untried.size { @branches_at(assignment, depth) }
}

// A bound on the steps that the search can still take, whatever the predicates answer.
pub spec fn Matcher.max_steps_left(self) -> Int {
  claim result >= 0

  work(@untried, @plan.levels.size, @target.node_count)
}

// The pattern's nodes, in the order that they're matched.
pub spec fn Matcher.order(self) -> [Int] { @plan.order }

pub spec fn Matcher.is_for(
  self,
  pattern: Outline,
  target: Outline,
  is_induced: Bool,
  anchor: Anchor?,
) -> Bool {
  @pattern.outline == pattern
    and @target.outline == target
    and @is_induced == is_induced
    and @anchor == anchor
}

pub spec fn Matcher.problem(self, answers: Answers) -> Problem {
  Problem {
    pattern: @pattern.outline,
    target: @target.outline,
    is_induced: @is_induced,
    answers,
    anchor: @anchor,
  }
}

// The images that have been chosen so far.
pub spec fn Matcher.chosen(self) -> [Int] { @images }

// Whether those break no rule, and the candidates that were left to peers have been counted right.
pub spec fn Matcher.is_sound(self, answers: Answers) -> Bool {
  opaque

  is_partial_match(@problem(answers), @plan.order, @images)
    and every depth, candidates in @untried {
      depth <= @images.size
        and candidates.are_short_by_reserved(
          @problem(answers),
          @target.value,
          @plan.order,
          @images[..depth],
        )
    }
}

// Whether each image and each candidate is above its floor's image.
pub spec fn Matcher.obeys(self, orbits: Orbits) -> Bool { @obeys_up_to(orbits, @untried.size) }
