// VF2's depth-first search, on node and edge numbers, with its stack kept as data so that it can
// stop after any step.
//
// The target node that a pattern node is matched to is its *image*. At each depth the candidates
// are tried in rising order, so no embedding comes twice. A step is given the pattern's orbits, and
// leaves out the candidates that they show could only lead to repeats.
//
// A candidate *passes* or fails its tests. Either way it's then *dropped* from those that are left
// to try. An assignment is *ahead* while the search can still reach it, and then it's *left
// behind*.
//
// This file has the walk itself, and the parts in matcher/ have what it and its callers rely on.

part matcher/candidates, matcher/feasibility, matcher/steering, matcher/terms
part proofs/feasibility, proofs/skipping, proofs/walk, proofs/work

import ./anchor { Anchor, meets }
import ./fits { Numbers }
import ./frontier { Frontier, has_no_hub }
import ./lists { are_different, are_marks, is_one_to_one }
import ./orbits { Orbits }
import ./order { at_depth, comes_before, is_lower_at }
import ./outline { Outline, neighbors_have }
import ./pairing { can_pair_all }
import ./plan { BackLink, Level, Plan, are_back_links, are_outlooks, is_back_link }
import ./proofs/pairwise { embedding_fits_pairwise, links_are_kept, links_fit, seen_from_neighbor }
import ./proofs/partial {
  count_by_neighbors, extra_links_show, fits_at, is_partial_match, link_count, links_on,
  whole_match_is_embedding,
}
import ./proofs/peers { count_rivals, is_rival }
import ./proofs/pruning {
  are_images, embedding_fits_in_size, embedding_has_room, has_as_many_neighbors, has_room,
  neighbors_can_pair,
}
import ./rules { Answers, Problem }
import ./shape { Shape }

// A target node is a hub if its degree is over this many times the highest in the pattern. Looking
// ahead seldom rules out a node with that many neighbors to spare.
const hub_factor = 4

pub type Matcher {
  pub readonly pattern: Frozen<Shape>,
  target: Frozen<Shape>,
  pub readonly plan: Plan,
  is_induced: Bool,
  pub readonly anchor: Anchor?,

  // The images that have been chosen so far, by depth, and which target nodes they are.
  images: List<Size>,
  is_taken: List<Bool>,
  frontier: Frontier,

  // The candidates that are left at each of those depths, and at the next one. It's empty once the
  // search has finished.
  untried: List<Candidates>,
}

pub fn Matcher.new(
  take pattern: Frozen<Shape>,
  take target: Frozen<Shape>,
  is_induced: Bool,
  anchor: Anchor? = none,
) -> Matcher {
  require pattern.side_count == target.side_count
  require if anchor is some(pair) { 0 <= pair.target_node < target.node_count }

  claim result.is_valid()
    and result.is_for(old pattern.outline, old target.outline, is_induced, anchor)
  claim result.order() == Plan.new(old pattern.value, anchor?.pattern_node).order
  claim result.is_at_start() and identical(result.pattern, old pattern)

  var matcher = Matcher {
    plan: Plan.new(pattern.value, anchor?.pattern_node),
    is_induced,
    anchor,
    images: [],
    is_taken: List.filled(target.node_count, false),
    frontier: Frontier.new(target.value, hub_factor * pattern.max_degree()),
    untried: [],
    pattern,
    target,
  }

  matcher.open_first_depth()
  matcher
}

// Starts again with another anchor. It undoes its choices one by one, since clearing all of the
// target's marks would take time in proportion to the target.
pub fn Matcher.restart_at(edit self, anchor: Anchor) {
  require 0 <= anchor.target_node < @target.node_count
  proved require @is_valid()

  spec before = old self

  claim @is_valid()
    and @is_for(before.pattern.outline, before.target.outline, before.is_induced, anchor)
  claim @is_at_start() and identical(@pattern, before.pattern)
  claim @order()
    == if before.anchor?.pattern_node == anchor.pattern_node {
      before.order()
    } else {
      Plan.new(before.pattern.value, anchor.pattern_node).order
    }

  while not @images.is_empty() {
    decreases @images.size

    @undo_last_choice()
  }

  if @anchor?.pattern_node != anchor.pattern_node {
    @plan = Plan.new(@pattern.value, anchor.pattern_node)
  }

  @anchor = anchor
  @open_first_depth()
}

fn Matcher.open_first_depth(edit self) {
  proved require @plan.is_for(@pattern.value) and @pattern.side_count == @target.side_count
  proved require @images.is_empty() and @has_marked_images()
  proved require if @anchor is some(anchor) {
    @plan.order.first() == anchor.pattern_node and 0 <= anchor.target_node < @target.node_count
  }

  claim @is_valid() and @is_same_search(old self) and @is_at_start()

  @untried.clear()

  // Searching could take exponential time to find out that the pattern is simply too large.
  if @pattern.fits_in_size(@target.value) { @untried.push(@allowed_nodes()) }
  proof all_is_ahead_at_first(self)
}

pub fn Matcher.is_finished(self) -> Bool { @untried.is_empty() }

// Tries one candidate, or goes back one depth if none is left. If that completes an embedding, it
// returns the image of each pattern node.
pub fn Matcher.step<E>(
  edit self,
  orbits: Orbits,
  node_fits: fn(Size, Size) -> Bool fails E,
  edge_fits: fn(Size, Size) -> Bool fails E,
) -> List<Int>? fails E {
  require not @is_finished()
  proved require @is_valid()

  claim @is_valid()
  claim if fails {
    identical(self, old self)
  } else {
    @max_steps_left() < (old self).max_steps_left()
  }

  claim if succeeds and result is some(found) {
    is_one_to_one(found, @pattern.node_count, @target.node_count)
      and meets(found, @anchor)
      and found.size <= (old @chosen()).size + 1
  }

  // What's found is a real embedding.
  claim every answers: Answers {
    if answers.are_given_by(node_fits, edge_fits) and (old self).is_sound(answers) {
      @is_sound(answers)
        and if succeeds and result is some(found) { @problem(answers).is_embedding(found) }
    }
  }

  claim if (old self).obeys(orbits) {
    @obeys(orbits) and if succeeds and result is some(found) { orbits.allow(@order(), found) }
  }

  // No embedding that the orbits keep is left behind without being found.
  claim every answers: Answers, other: List<Int> {
    if succeeds
        and answers.are_given_by(node_fits, edge_fits)
        and (old self).is_sound(answers)
        and orbits.keep(@problem(answers), @order(), other)
        and (old self).is_ahead(other) {
      @is_ahead(other) or result == other
    }
  }

  // An embedding is left behind as it's found, and what's left behind is never ahead again.
  claim if succeeds and result is some(found) {
    (old self).is_ahead(found) and not @is_ahead(found)
  }

  claim every other: List<Int> {
    if @is_ahead(other) { (old self).is_ahead(other) }
  }

  // Embeddings come in order.
  claim every other: List<Int> {
    if succeeds and result is some(found) and @is_ahead(other) {
      comes_before(@order(), found, other)
    }
  }

  // It only ever chooses the next candidate, and only goes back if there's none.
  claim if (old self).has_candidate() {
    further = old @chosen() + [(old self).candidate()]
    not @is_finished()
      and (@chosen() == old @chosen() or @chosen() == further)
      and if succeeds and result is some(found) { follows(@order(), found, further) }
  } else if @order().size > 0 {
    succeeds
      and result is none
      and @chosen() == (old @chosen())[..max((old @chosen()).size - 1, 0)]
      and @is_finished() == ((old @chosen()).size == 0)
  }

  // There's exactly one way to assign no nodes.
  if @plan.levels.is_empty() {
    @untried.clear()
    return List<Int>()
  }

  depth = @images.size
  candidates = @untried[depth]
  if candidates.next >= candidates.end {
    @backtrack()
    return none
  }

  // A node's peers need higher images, which would all be feasible for the node itself. Unless
  // enough are left to them, n peers would meet 2^n dead ends. That waits until one choice has been
  // tried, so that it doesn't hold up the first embedding.
  is_reserving = candidates.was_chosen and candidates.reserved < orbits.peer_count(depth)
  at = if is_reserving { candidates.end - 1 } else { candidates.next }

  // Nothing changes until the predicates have answered, so a step that fails can be taken again.
  candidate = candidates.node(@target.value, at)
  is_feasible = @is_feasible(candidate, node_fits, edge_fits)
  if is_reserving {
    proof kept_have_rivals(self, orbits)
    @reserve_last(is_feasible)
    return none
  }

  proof embeddings_pass(self, candidate)
  proof if is_feasible { choice_is_sound(self, candidate) }
  proof if @obeys(orbits) { choice_is_allowed(self, orbits) }
  @drop_candidate(is_feasible)
  if not is_feasible { return none }
  if depth + 1 == @plan.levels.size { return @embedding_with(candidate) }
  @descend(candidate)
  @drop_up_to_floor(orbits)
  none
}

fn Matcher.descend(edit self, image: Size) {
  proved require @can_try(image) and @has_dropped_up_to(image) and not @images.has(image)
  proved require @images.size + 1 < @plan.levels.size

  spec before = old self

  claim @is_valid() and @images == before.images + [image]
  claim @untried.size == before.untried.size + 1 and before.untried.is_prefix_of(@untried)
  claim @max_steps_left() < before.max_steps_left() + before.candidate_cost()
  claim every answers: Answers {
    if before.is_sound(answers) and before.can_extend(answers, image) { @is_sound(answers) }
  }

  // Some of the assignments that start this way are ahead again, and all of the embeddings are.
  claim every other: List<Int> {
    if before.is_ahead(other) {
      @is_ahead(other)
    } else {
      not @is_ahead(other) or follows(@plan.order, other, @images)
    }
  }

  claim every answers: Answers, other: List<Int> {
    if @problem(answers).is_embedding(other) and follows(@plan.order, other, @images) {
      @is_ahead(other)
    }
  }

  @images.push(image)
  @is_taken[image] = true
  @frontier.add_match(@target.value, image)
  @untried.push(@next_candidates())
  proof fresh_candidates_lose_no_rival(before, self)
}

fn Matcher.backtrack(edit self) {
  proved require @is_valid()
    and not @is_finished()
    and not @has_candidate()
    and @plan.levels.size > 0

  spec before = old self

  claim @is_valid() and @images == before.images[..max(before.images.size - 1, 0)]
  claim every other: List<Int> { @is_ahead(other) == before.is_ahead(other) }
  claim @untried == before.untried[..before.images.size]
  claim @max_steps_left() < before.max_steps_left()
  claim every answers: Answers {
    if before.is_sound(answers) { @is_sound(answers) }
  }

  claim every orbits: Orbits {
    if before.obeys(orbits) { @obeys(orbits) }
  }

  _ = @untried.pop()
  @undo_last_choice()
}

fn Matcher.undo_last_choice(edit self) {
  image = @images.pop() else return
  @is_taken[image] = false
  @frontier.remove_match(@target.value, image)
}

fn Matcher.embedding_with(self, last_image: Size) -> List<Int> {
  proved require @can_try(last_image)
    and not @images.has(last_image)
    and @images.size + 1 == @plan.levels.size
    and @has_dropped_up_to(last_image)

  spec chosen = @images + [last_image]

  claim is_by_node(result, @plan.depths, chosen) and follows(@plan.order, result, chosen)
  claim is_one_to_one(result, @pattern.node_count, @target.node_count) and meets(result, @anchor)
  claim every other: List<Int> {
    if @is_ahead(other) { comes_before(@plan.order, result, other) }
  }

  claim every answers: Answers, other: List<Int> {
    if @problem(answers).is_embedding(other) and follows(@plan.order, other, chosen) {
      other == result
    }
  }

  proof the_rest_come_later(self, last_image)
  @plan.depths.map(depth => Int(@image_at(depth, last_image)))
}

// The image at a depth, supposing that `candidate` is chosen next.
fn Matcher.image_at(self, depth: Size, candidate: Size) -> Size {
  if depth == @images.size { candidate } else { @images[depth] }
}
