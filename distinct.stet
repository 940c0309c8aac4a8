// Searches that give each occurrence once.

part of subgraph

// A search that gives each occurrence once, and is otherwise used just as a Search is. Two
// embeddings are the same occurrence if one of the pattern's symmetries turns one into the other.
// It gives the one that a Search gives first, and in the same order.
//
// The predicates should answer alike for equal data of the pattern, or occurrences may be missed.
pub type DistinctSearch<PatternNode: Owned + Equal, PatternEdge: Owned + Equal, Node: Owned, Edge: Owned> {
  // The first steps after any anchor's finish these, and then the search keeps just their orbits.
  pending: Symmetries<PatternNode, PatternEdge>?,
  orbits: Orbits,
  search: Search<PatternNode, PatternEdge, Node, Edge>,

  // The steps that all calls have taken, counting those on the symmetries.
  pub readonly steps_taken: Int = 0,
}
  // The search gets no further than its anchor until the orbits are known.
  claim if @pending is some(symmetries) {
    @search.matcher.chosen().size <= Int(@search.anchor is not none)
      and @orbits.size() == 0
      and not symmetries.is_finished()
      and symmetries.is_at(@search.pattern, @search.anchor)
      and symmetries.finder.order() == @search.matcher.order()
  } else {
    are_orbits_of(@orbits, @search.as_pattern(), @search.matcher.order())
      and if @search.as_pattern().is_valid() { @search.matcher.obeys(@orbits) }
  }

  // Whatever the predicates answer, it only gives the first of an occurrence.
  claim every embedding in @search.given {
    if @search.as_pattern().is_valid() {
      @search.as_pattern().is_first(@search.matcher.order(), embedding)
    }
  }

// Sets up a distinct search, without taking any of its steps.
pub fn DistinctSearch.new(
  take pattern: Graph<PatternNode, PatternEdge>,
  take target: Graph<Node, Edge>,
  mode: Mode,
) -> DistinctSearch<PatternNode, PatternEdge, Node, Edge> fails MixedDirections {
  claim succeeds == (pattern.is_directed == target.is_directed)
  claim if succeeds { result.is_for(pattern, target, mode) and result.is_new() }

  DistinctSearch.with_own_symmetries(Search.new(pattern, target, mode))
}

// The same, for the pattern that the symmetries belong to. If they're finished, it takes no more
// steps to finish than a Search. If not, its first steps finish a copy of them. Anchored symmetries
// don't serve it, so with those its first steps work out its own.
pub fn DistinctSearch.with_symmetries(
  symmetries: Symmetries<PatternNode, PatternEdge>,
  take target: Graph<Node, Edge>,
  mode: Mode,
) -> DistinctSearch<PatternNode, PatternEdge, Node, Edge> fails MixedDirections {
  claim succeeds == (symmetries.pattern.is_directed == target.is_directed)
  claim if succeeds {
    result.is_for(symmetries.pattern, target, mode) and result.is_new()
  }

  DistinctSearch.reusing(Search.new(symmetries.pattern, target, mode), symmetries)
}

// Sets up a distinct search that gives what `Search.anchored` does, less the repeats. So it gives
// each occurrence that has any embedding with the anchor's pattern node on its target node.
pub fn DistinctSearch.anchored(
  take pattern: Graph<PatternNode, PatternEdge>,
  take target: Graph<Node, Edge>,
  mode: Mode,
  anchor: Anchor,
) -> DistinctSearch<PatternNode, PatternEdge, Node, Edge> fails MixedDirections | UnknownAnchor {
  claim if pattern.is_directed != target.is_directed {
    fails MixedDirections {}
  } else if missing_node(pattern, target, anchor) is some(missing) {
    fails UnknownAnchor(refusal) and refusal == missing
  } else {
    succeeds and result.is_at(pattern, target, mode, anchor) and result.is_new()
  }

  DistinctSearch.with_own_symmetries(Search.anchored(pattern, target, mode, anchor))
}

// The same, for the pattern that the symmetries belong to. If they're from `Symmetries.anchored`
// for the anchor's pattern node, they save it steps as in `with_symmetries`. With any others, its
// first steps work out its own.
pub fn DistinctSearch.anchored_with_symmetries(
  symmetries: Symmetries<PatternNode, PatternEdge>,
  take target: Graph<Node, Edge>,
  mode: Mode,
  anchor: Anchor,
) -> DistinctSearch<PatternNode, PatternEdge, Node, Edge> fails MixedDirections | UnknownAnchor {
  spec pattern = symmetries.pattern

  claim if pattern.is_directed != target.is_directed {
    fails MixedDirections {}
  } else if missing_node(pattern, target, anchor) is some(missing) {
    fails UnknownAnchor(refusal) and refusal == missing
  } else {
    succeeds and result.is_at(pattern, target, mode, anchor) and result.is_new()
  }

  DistinctSearch.reusing(Search.anchored(symmetries.pattern, target, mode, anchor), symmetries)
}

// As `Search.restart_at`. It keeps its work on the symmetries, unless the anchored pattern node
// changes.
pub fn DistinctSearch.restart_at(edit self, anchor: Anchor) fails UnknownAnchor {
  spec before = old @search

  claim if missing_node(before.pattern, before.target, anchor) is some(missing) {
    fails UnknownAnchor(refusal) and refusal == missing
  } else {
    succeeds and @is_at(before.pattern, before.target, before.mode(), anchor) and @is_new()
  }

  claim if fails { identical(self, old self) }

  was_anchored = @search.anchored_node()
  @search.restart_at(anchor)
  @steps_taken = 0
  if not @search.can_use_symmetries_for(was_anchored) {
    // The search is moved here. A copy would take time in proportion to the target.
    self = DistinctSearch.with_own_symmetries(@search)
  }
}

// As `Search.advance`. The budget also covers the work on the symmetries, which calls neither
// predicate.
pub fn DistinctSearch.advance<PatternNode: Owned + Equal, PatternEdge: Owned + Equal, Node: Owned, Edge: Owned, E>(
  edit self,
  budget: Int,
  nodes_match: fn(PatternNode, Node) -> Bool fails E,
  edges_match: fn(PatternEdge, Edge) -> Bool fails E,
) -> Progress fails E {
  require budget >= 0

  claim 0 <= @steps_taken - old @steps_taken <= budget
  claim Matcher.step.calls.size <= budget and Finder.step.calls.size <= budget
  claim DistinctSearch.step.calls.size
    == @steps_taken - old @steps_taken + if fails { 1 } else { 0 }
  claim @steps_taken + @max_steps_left() <= old @steps_taken + (old self).max_steps_left()
  claim @is_run_of(old self)
  claim if succeeds and result is :found(embedding) {
    @search.has_just_given(embedding, old @given())
  } else {
    @given() == old @given()
  }

  claim every answers: Answers {
    if @agrees(answers, nodes_match, edges_match) and (old self).is_on_track(answers) {
      @is_on_track(answers)
    }
  }

  claim if succeeds and result is :out_of_steps {
    @steps_taken == old @steps_taken + budget and not @is_finished()
  }

  claim if succeeds and result is :found(_) { @steps_taken > old @steps_taken }
  claim if succeeds and result is :finished { @is_finished() }
  claim if (old self).is_finished() {
    succeeds and result is :finished and identical(self, old self)
  }

  for _ in 0..budget {
    invariant @is_run_of(old self)
    invariant every answers: Answers {
      if @agrees(answers, nodes_match, edges_match) and (old self).is_on_track(answers) {
        @is_on_track(answers)
      }
    }

    if @is_finished() { break }
    if @step(nodes_match, edges_match) is some(embedding) { return :found(embedding) }
  }

  if @is_finished() { :finished } else { :out_of_steps }
}

// Takes one step, on the symmetries or else of the search, and counts it unless a predicate fails.
fn DistinctSearch.step<PatternNode: Owned + Equal, PatternEdge: Owned + Equal, Node: Owned, Edge: Owned, E>(
  edit self,
  nodes_match: fn(PatternNode, Node) -> Bool fails E,
  edges_match: fn(PatternEdge, Edge) -> Bool fails E,
) -> Embedding? fails E {
  require not @is_finished()

  claim Finder.step.calls.size + Search.step.calls.size == 1 and Matcher.step.calls.size <= 1
  claim @steps_taken + @max_steps_left() <= old @steps_taken + (old self).max_steps_left()
  claim if fails { identical(self, old self) } else { @steps_taken == old @steps_taken + 1 }
  claim @is_run_of(old self)
  claim if succeeds and result is some(embedding) {
    @search.has_just_given(embedding, old @given())
  } else {
    @given() == old @given()
  }

  claim every answers: Answers {
    if @agrees(answers, nodes_match, edges_match) and (old self).is_on_track(answers) {
      @is_on_track(answers)
    }
  }

  spec pattern = @search.as_pattern()
  spec order = @search.matcher.order()

  // The symmetries can't rule out an anchor, and they aren't needed if it doesn't fit.
  if not @search.matcher.is_at_anchor() and edit @pending is some(symmetries) {
    symmetries.step()
    @steps_taken += 1
    if symmetries.is_finished() {
      @orbits = symmetries.finder.orbits
      @pending = none
      proof if pattern.is_valid() and pattern.anchor is not none {
        anchor_is_no_floor(@orbits, pattern, order)
      }
    }

    return none
  }

  found = @search.step(@orbits, nodes_match, edges_match)
  proof if found is some(embedding) and pattern.is_valid() {
    if @pending is none {
      allowed_is_first(@orbits, pattern, order, embedding)
    } else {
      // The anchored node is the only one.
      prove order.size == 1
      lowest_is_first(pattern, order, embedding)
    }
  }

  @steps_taken += 1
  found
}

// Like `advance` with no budget, so it can take exponential time. It returns none if there are no
// more occurrences.
pub fn DistinctSearch.next<PatternNode: Owned + Equal, PatternEdge: Owned + Equal, Node: Owned, Edge: Owned, E>(
  edit self,
  nodes_match: fn(PatternNode, Node) -> Bool fails E,
  edges_match: fn(PatternEdge, Edge) -> Bool fails E,
) -> Embedding? fails E {
  claim if succeeds and result is some(embedding) {
    @search.has_just_given(embedding, old @given())
  } else {
    @given() == old @given()
  }

  claim every answers: Answers {
    if @agrees(answers, nodes_match, edges_match) and (old self).is_on_track(answers) {
      @is_on_track(answers)
    }
  }

  claim @steps_taken + @max_steps_left() <= old @steps_taken + (old self).max_steps_left()
  claim DistinctSearch.step.calls.size
    == @steps_taken - old @steps_taken + if fails { 1 } else { 0 }
  claim if succeeds and result is not none { @steps_taken > old @steps_taken }
  claim @is_run_of(old self)
  claim if succeeds and result is none { @is_finished() }
  claim if (old self).is_finished() { succeeds and result is none }

  loop {
    decreases @max_steps_left()

    match take @advance(Int.max_value(), nodes_match, edges_match) {
      :found(embedding) => return embedding
      :finished => return none
      :out_of_steps => continue
    }
  }
}

// Whether the search has nothing left to try. If the pattern is too large, that's so from the
// start.
pub fn DistinctSearch.is_finished(self) -> Bool { @search.is_finished() }

// Giving a search its symmetries

fn Search.anchored_node(self) -> Int? { @matcher.anchor?.pattern_node }

// Symmetries are worked out for one order of nodes, and that depends on which node is anchored. So
// they serve just the searches that anchor the same one, or that also anchor none.
fn Search.can_use_symmetries_for(self, anchored: Int?) -> Bool { @anchored_node() == anchored }

fn DistinctSearch.reusing(
  take search: Search<PatternNode, PatternEdge, Node, Edge>,
  symmetries: Symmetries<PatternNode, PatternEdge>,
) -> DistinctSearch<PatternNode, PatternEdge, Node, Edge> {
  proved require search.is_new() and symmetries.is_for(search.pattern)

  claim identical(result.search, search) and result.is_new()

  if not search.can_use_symmetries_for(symmetries.anchored) {
    DistinctSearch.with_own_symmetries(search)
  } else if symmetries.is_finished() {
    // This copies just their orbits, where `set_up` would need a copy of all that they hold.
    DistinctSearch { pending: none, orbits: symmetries.finder.orbits, search }
  } else {
    DistinctSearch.set_up(search, symmetries)
  }
}

fn DistinctSearch.with_own_symmetries(
  take search: Search<PatternNode, PatternEdge, Node, Edge>,
) -> DistinctSearch<PatternNode, PatternEdge, Node, Edge> {
  proved require search.is_new()

  claim identical(result.search, search) and result.is_new()

  symmetries = Symmetries.set_up(search.pattern, search.anchored_node())
  DistinctSearch.set_up(search, symmetries)
}

// Symmetries that are finished, as an empty pattern's are from the start, are never pending.
fn DistinctSearch.set_up(
  take search: Search<PatternNode, PatternEdge, Node, Edge>,
  take symmetries: Symmetries<PatternNode, PatternEdge>,
) -> DistinctSearch<PatternNode, PatternEdge, Node, Edge> {
  proved require search.is_new() and symmetries.is_at(search.pattern, search.anchor)

  claim identical(result.search, search) and result.is_new()

  if symmetries.is_finished() {
    DistinctSearch { pending: none, orbits: symmetries.finder.orbits, search }
  } else {
    DistinctSearch { pending: symmetries, orbits: Orbits.ignored(), search }
  }
}
