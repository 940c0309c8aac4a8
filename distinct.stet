// Searches that give each occurrence once.

part of subgraph

// The ways to renumber a pattern's nodes that leave it the same graph, with equal data. They're
// worked out a step at a time, and take memory in proportion to the pattern, however many they are.
// The value holds its pattern, and serves for any target in either mode.
pub type Symmetries<N: Owned + Equal, E: Owned + Equal> {
  pattern: Graph<N, E>,

  // A node that they have to leave in place, if they're for anchored searches.
  anchor: Anchor?,
  finder: Finder,

  // The steps that all calls have taken, so that several calls can share one budget.
  pub readonly steps_taken: Int = 0,
}
  claim @finder.order() == @pattern.matching_order_at(@anchor)
  claim if @pattern.as_pattern_at(@anchor).is_valid() {
    @finder.is_on_track(@pattern.as_pattern_at(@anchor))
  }

// Sets up the work on a pattern's symmetries, without taking any of its steps.
pub fn Symmetries.new(take pattern: Graph<N, E>) -> Symmetries<N, E> {
  claim result.is_at(pattern, none) and result.steps_taken == 0

  Symmetries.set_up(pattern, none)
}

// The same, for searches that anchor this pattern node, on any target node. An anchor changes the
// order of nodes, and the symmetries are worked out for one order.
pub fn Symmetries.anchored(take pattern: Graph<N, E>, pattern_node: Int) -> Symmetries<N, E>
    fails UnknownAnchor {
  claim if 0 <= pattern_node < pattern.nodes().size {
    succeeds
      and result.steps_taken == 0
      and result.is_at(pattern, Anchor { pattern_node, target_node: pattern_node })
  } else {
    fails UnknownAnchor.pattern_node(node) and node == pattern_node
  }

  if not pattern.has_node(pattern_node) { fail UnknownAnchor.pattern_node(pattern_node) }
  Symmetries.set_up(pattern, Anchor { pattern_node, target_node: pattern_node })
}

fn Symmetries.set_up(take pattern: Graph<N, E>, anchor: Anchor?) -> Symmetries<N, E> {
  claim result.is_at(pattern, anchor) and result.steps_taken == 0
  claim result.is_finished() == pattern.nodes().is_empty()

  Symmetries {
    finder: Finder.new(pattern.shape, in_place(anchor)),
    pattern,
    anchor: in_place(anchor),
  }
}

// How a call of `Symmetries.advance` ended.
pub type SymmetryProgress = out_of_steps | finished

// Works until the symmetries are known, or it has taken `budget` steps. A distinct search takes
// these steps as soon as any anchor is matched, and there can be exponentially many.
pub fn Symmetries.advance(edit self, budget: Int) -> SymmetryProgress {
  require budget >= 0

  claim @is_for(old @pattern) and @anchor == old @anchor
  claim Finder.step.calls.size == @steps_taken - old @steps_taken <= budget
  claim @steps_taken + @max_steps_left() <= old @steps_taken + (old self).max_steps_left()
  claim (result is :finished) == @is_finished()
  claim if result is :out_of_steps { @steps_taken == old @steps_taken + budget }
  claim if (old self).is_finished() { identical(self, old self) }

  for _ in 0..budget {
    if @is_finished() { break }
    @step()
  }

  if @is_finished() { :finished } else { :out_of_steps }
}

fn Symmetries.step(edit self) {
  require not @is_finished()

  claim Finder.step.calls.size == 1 and Matcher.step.calls.size <= 1
  claim @steps_taken == old @steps_taken + 1 and @max_steps_left() < (old self).max_steps_left()
  claim @is_for(old @pattern) and @finder.order() == (old @finder).order()

  // What stays in its place keeps its data, even if that's a NaN.
  @finder.step(
    (a, b) => are_equal(@pattern.nodes()[a], @pattern.nodes()[b]) or a == b,
    (a, b) => are_equal(@pattern.edges()[a].2, @pattern.edges()[b].2) or a == b,
  )

  @steps_taken += 1
}

// Whether the symmetries have been worked out.
pub fn Symmetries.is_finished(self) -> Bool { @finder.is_finished() }

// A search that gives each occurrence once, and is otherwise used just as a Search is. Two
// embeddings are the same occurrence if one of the pattern's symmetries turns one into the other.
// It gives the one that a Search gives first, and in the same order.
//
// The predicates should answer alike for equal data of the pattern, or occurrences may be missed.
pub type DistinctSearch<PatternNode: Owned + Equal, PatternEdge: Owned + Equal, Node: Owned, Edge: Owned> {
  // The first steps after any anchor's finish these, and then the search keeps just their orbits.
  pending: Symmetries<PatternNode, PatternEdge>?,
  orbits: Orbits,
  search: Search<PatternNode, PatternEdge, Node, Edge>,

  // The steps that all calls have taken, counting those on the symmetries.
  pub readonly steps_taken: Int = 0,
}
  // The search gets no further than its anchor until the orbits are known.
  claim if @pending is some(symmetries) {
    @search.matcher.chosen().size <= Int(@search.anchor is not none)
      and @orbits.size() == 0
      and not symmetries.is_finished()
      and symmetries.is_at(@search.pattern, @search.anchor)
      and symmetries.finder.order() == @search.matcher.order()
  } else {
    are_orbits_of(@orbits, @search.as_pattern(), @search.matcher.order())
      and if @search.as_pattern().is_valid() { @search.matcher.obeys(@orbits) }
  }

  // Whatever the predicates answer, it only gives the first of an occurrence.
  claim every embedding in @search.given {
    if @search.as_pattern().is_valid() {
      @search.as_pattern().is_first(@search.matcher.order(), embedding)
    }
  }

// Sets up a distinct search, without taking any of its steps.
pub fn DistinctSearch.new(
  take pattern: Graph<PatternNode, PatternEdge>,
  take target: Graph<Node, Edge>,
  mode: Mode,
) -> DistinctSearch<PatternNode, PatternEdge, Node, Edge> fails MixedDirections {
  claim succeeds == (pattern.is_directed == target.is_directed)
  claim if succeeds { result.is_for(pattern, target, mode) and result.is_new() }

  DistinctSearch.with_symmetries(Symmetries.new(pattern), target, mode)
}

// The same, for the pattern that the symmetries belong to. If they're finished, it takes no more
// steps to finish than a Search. If not, its first steps finish a copy of them. Anchored symmetries
// don't serve it, so with those its first steps work out its own.
pub fn DistinctSearch.with_symmetries(
  symmetries: Symmetries<PatternNode, PatternEdge>,
  take target: Graph<Node, Edge>,
  mode: Mode,
) -> DistinctSearch<PatternNode, PatternEdge, Node, Edge> fails MixedDirections {
  claim succeeds == (symmetries.pattern.is_directed == target.is_directed)
  claim if succeeds {
    result.is_for(symmetries.pattern, target, mode) and result.is_new()
  }

  search = Search.new(symmetries.pattern, target, mode)
  if symmetries.anchor is none { return DistinctSearch.set_up(search, symmetries) }
  DistinctSearch.set_up(search, Symmetries.new(symmetries.pattern))
}

// Sets up a distinct search that gives what `Search.anchored` does, less the repeats. So it gives
// each occurrence that has any embedding with the anchor's pattern node on its target node.
pub fn DistinctSearch.anchored(
  take pattern: Graph<PatternNode, PatternEdge>,
  take target: Graph<Node, Edge>,
  mode: Mode,
  anchor: Anchor,
) -> DistinctSearch<PatternNode, PatternEdge, Node, Edge> fails MixedDirections | UnknownAnchor {
  claim if pattern.is_directed != target.is_directed {
    fails MixedDirections {}
  } else if not 0 <= anchor.pattern_node < pattern.nodes().size {
    fails UnknownAnchor.pattern_node(node) and node == anchor.pattern_node
  } else if not 0 <= anchor.target_node < target.nodes().size {
    fails UnknownAnchor.target_node(node) and node == anchor.target_node
  } else {
    succeeds and result.is_at(pattern, target, mode, anchor) and result.is_new()
  }

  search = Search.anchored(pattern, target, mode, anchor)
  DistinctSearch.set_up(search, Symmetries.set_up(pattern, anchor))
}

// The same, for the pattern that the symmetries belong to. If they're from `Symmetries.anchored`
// for the anchor's pattern node, they save it steps as in `with_symmetries`. With any others, its
// first steps work out its own.
pub fn DistinctSearch.anchored_with_symmetries(
  symmetries: Symmetries<PatternNode, PatternEdge>,
  take target: Graph<Node, Edge>,
  mode: Mode,
  anchor: Anchor,
) -> DistinctSearch<PatternNode, PatternEdge, Node, Edge> fails MixedDirections | UnknownAnchor {
  spec pattern = symmetries.pattern

  claim if pattern.is_directed != target.is_directed {
    fails MixedDirections {}
  } else if not 0 <= anchor.pattern_node < pattern.nodes().size {
    fails UnknownAnchor.pattern_node(node) and node == anchor.pattern_node
  } else if not 0 <= anchor.target_node < target.nodes().size {
    fails UnknownAnchor.target_node(node) and node == anchor.target_node
  } else {
    succeeds and result.is_at(pattern, target, mode, anchor) and result.is_new()
  }

  if symmetries.anchor != in_place(anchor) {
    return DistinctSearch.anchored(symmetries.pattern, target, mode, anchor)
  }

  DistinctSearch.set_up(Search.anchored(symmetries.pattern, target, mode, anchor), symmetries)
}

// As `Search.restart_at`. It keeps its work on the symmetries, unless the anchored pattern node
// changes.
pub fn DistinctSearch.restart_at(edit self, anchor: Anchor) fails UnknownAnchor {
  spec before = old @search

  claim if not 0 <= anchor.pattern_node < before.pattern.nodes().size {
    fails UnknownAnchor.pattern_node(node) and node == anchor.pattern_node
  } else if not 0 <= anchor.target_node < before.target.nodes().size {
    fails UnknownAnchor.target_node(node) and node == anchor.target_node
  } else {
    succeeds and @is_at(before.pattern, before.target, before.mode(), anchor) and @is_new()
  }

  claim if fails { identical(self, old self) }

  has_same_symmetries = in_place(@search.matcher.anchor) == in_place(anchor)
  @search.restart_at(anchor)
  @steps_taken = 0
  if not has_same_symmetries {
    @pending = Symmetries.set_up(@search.pattern, anchor)
    @orbits = Orbits.ignored()
  }
}

fn DistinctSearch.set_up(
  take search: Search<PatternNode, PatternEdge, Node, Edge>,
  symmetries: Symmetries<PatternNode, PatternEdge>,
) -> DistinctSearch<PatternNode, PatternEdge, Node, Edge> {
  proved require search.is_new() and symmetries.is_at(search.pattern, search.anchor)

  claim identical(result.search, search) and result.is_new()

  if symmetries.is_finished() {
    DistinctSearch { pending: none, orbits: symmetries.finder.orbits, search }
  } else {
    DistinctSearch { pending: symmetries, orbits: Orbits.ignored(), search }
  }
}

// As `Search.advance`. The budget also covers the work on the symmetries, which calls neither
// predicate.
pub fn DistinctSearch.advance<PatternNode: Owned + Equal, PatternEdge: Owned + Equal, Node: Owned, Edge: Owned, E>(
  edit self,
  budget: Int,
  nodes_match: fn(PatternNode, Node) -> Bool fails E,
  edges_match: fn(PatternEdge, Edge) -> Bool fails E,
) -> Progress fails E {
  require budget >= 0

  claim 0 <= @steps_taken - old @steps_taken <= budget
  claim Matcher.step.calls.size <= budget and Finder.step.calls.size <= budget
  claim DistinctSearch.step.calls.size
    == @steps_taken - old @steps_taken + if fails { 1 } else { 0 }
  claim @steps_taken + @max_steps_left() <= old @steps_taken + (old self).max_steps_left()
  claim @is_run_of(old self)
  claim if succeeds and result is :found(embedding) {
    @search.has_just_given(embedding, old @given())
  } else {
    @given() == old @given()
  }

  claim every answers: Answers {
    if @agrees(answers, nodes_match, edges_match) and (old self).is_on_track(answers) {
      @is_on_track(answers)
    }
  }

  claim if succeeds and result is :out_of_steps {
    @steps_taken == old @steps_taken + budget and not @is_finished()
  }

  claim if succeeds and result is :found(_) { @steps_taken > old @steps_taken }
  claim if succeeds and result is :finished { @is_finished() }
  claim if (old self).is_finished() {
    succeeds and result is :finished and identical(self, old self)
  }

  for _ in 0..budget {
    invariant @is_run_of(old self)
    invariant every answers: Answers {
      if @agrees(answers, nodes_match, edges_match) and (old self).is_on_track(answers) {
        @is_on_track(answers)
      }
    }

    if @is_finished() { break }
    if @step(nodes_match, edges_match) is some(embedding) { return :found(embedding) }
  }

  if @is_finished() { :finished } else { :out_of_steps }
}

// Takes one step, on the symmetries or else of the search, and counts it unless a predicate fails.
fn DistinctSearch.step<PatternNode: Owned + Equal, PatternEdge: Owned + Equal, Node: Owned, Edge: Owned, E>(
  edit self,
  nodes_match: fn(PatternNode, Node) -> Bool fails E,
  edges_match: fn(PatternEdge, Edge) -> Bool fails E,
) -> Embedding? fails E {
  require not @is_finished()

  claim Finder.step.calls.size + Search.step.calls.size == 1 and Matcher.step.calls.size <= 1
  claim @steps_taken + @max_steps_left() <= old @steps_taken + (old self).max_steps_left()
  claim if fails { identical(self, old self) } else { @steps_taken == old @steps_taken + 1 }
  claim @is_run_of(old self)
  claim if succeeds and result is some(embedding) {
    @search.has_just_given(embedding, old @given())
  } else {
    @given() == old @given()
  }

  claim every answers: Answers {
    if @agrees(answers, nodes_match, edges_match) and (old self).is_on_track(answers) {
      @is_on_track(answers)
    }
  }

  spec pattern = @search.as_pattern()
  spec order = @search.matcher.order()

  // The symmetries can't rule out an anchor, and they aren't needed if it doesn't fit.
  if not @search.matcher.is_at_anchor() and edit @pending is some(symmetries) {
    symmetries.step()
    @steps_taken += 1
    if symmetries.is_finished() {
      @orbits = symmetries.finder.orbits
      @pending = none
      proof if pattern.is_valid() and pattern.anchor is not none {
        anchor_is_no_floor(@orbits, pattern, order)
      }
    }

    return none
  }

  found = @search.step(@orbits, nodes_match, edges_match)
  proof if found is some(embedding) and pattern.is_valid() {
    if @pending is none {
      allowed_is_first(@orbits, pattern, order, embedding)
    } else {
      // The anchored node is the only one.
      prove order.size == 1
      lowest_is_first(pattern, order, embedding)
    }
  }

  @steps_taken += 1
  found
}

// Like `advance` with no budget, so it can take exponential time. It returns none if there are no
// more occurrences.
pub fn DistinctSearch.next<PatternNode: Owned + Equal, PatternEdge: Owned + Equal, Node: Owned, Edge: Owned, E>(
  edit self,
  nodes_match: fn(PatternNode, Node) -> Bool fails E,
  edges_match: fn(PatternEdge, Edge) -> Bool fails E,
) -> Embedding? fails E {
  claim if succeeds and result is some(embedding) {
    @search.has_just_given(embedding, old @given())
  } else {
    @given() == old @given()
  }

  claim every answers: Answers {
    if @agrees(answers, nodes_match, edges_match) and (old self).is_on_track(answers) {
      @is_on_track(answers)
    }
  }

  claim @steps_taken + @max_steps_left() <= old @steps_taken + (old self).max_steps_left()
  claim DistinctSearch.step.calls.size
    == @steps_taken - old @steps_taken + if fails { 1 } else { 0 }
  claim if succeeds and result is not none { @steps_taken > old @steps_taken }
  claim @is_run_of(old self)
  claim if succeeds and result is none { @is_finished() }
  claim if (old self).is_finished() { succeeds and result is none }

  loop {
    decreases @max_steps_left()

    match take @advance(Int.max_value(), nodes_match, edges_match) {
      :found(embedding) => return embedding
      :finished => return none
      :out_of_steps => continue
    }
  }
}

// Whether the search has nothing left to try. If the pattern is too large, that's so from the
// start.
pub fn DistinctSearch.is_finished(self) -> Bool { @search.is_finished() }

// Terms for claims, most of which are as a Search's. core/repeats.stet says what a repeat is.

pub spec fn Symmetries.is_for(self, pattern: Graph<N, E>) -> Bool { identical(@pattern, pattern) }

// Whether they also serve searches with this anchor, or with none.
pub spec fn Symmetries.is_at(self, pattern: Graph<N, E>, anchor: Anchor?) -> Bool {
  @is_for(pattern) and @anchor == in_place(anchor)
}

pub spec fn Symmetries.max_steps_left(self) -> Int { @finder.max_steps_left() }

spec fn Search.as_pattern<PatternNode: Owned + Equal, PatternEdge: Owned + Equal, Node: Owned, Edge: Owned>(
  self,
) -> Pattern {
  @pattern.as_pattern_at(@anchor)
}

spec fn are_orbits_of(orbits: Orbits, pattern: Pattern, order: [Int]) -> Bool {
  orbits.known_from == 0
    and if pattern.is_valid() {
      is_order_of(order, pattern) and orbits.are_right(pattern, order)
    }
}

pub spec fn DistinctSearch.given(self) -> [Embedding] { @search.given }

pub spec fn DistinctSearch.agrees<PatternNode: Owned + Equal, PatternEdge: Owned + Equal, Node: Owned, Edge: Owned, E>(
  self,
  answers: Answers,
  nodes_match: fn(PatternNode, Node) -> Bool fails E,
  edges_match: fn(PatternEdge, Edge) -> Bool fails E,
) -> Bool {
  @search.agrees(answers, nodes_match, edges_match)
}

pub spec fn DistinctSearch.is_for(
  self,
  pattern: Graph<PatternNode, PatternEdge>,
  target: Graph<Node, Edge>,
  mode: Mode,
) -> Bool {
  @is_at(pattern, target, mode, none)
}

pub spec fn DistinctSearch.is_at(
  self,
  pattern: Graph<PatternNode, PatternEdge>,
  target: Graph<Node, Edge>,
  mode: Mode,
  anchor: Anchor?,
) -> Bool {
  @search.is_at(pattern, target, mode, anchor)
    and @search.matcher.order() == pattern.matching_order_at(anchor)
}

pub spec fn DistinctSearch.is_run_of(
  self,
  other: DistinctSearch<PatternNode, PatternEdge, Node, Edge>,
) -> Bool {
  @search.is_run_of(other.search)
}

pub spec fn DistinctSearch.is_on_track(self, answers: Answers) -> Bool {
  if @pending is none {
    @search.is_on_track_for(@orbits, answers)
  } else {
    @search.is_on_track(answers)
  }
}

pub spec fn DistinctSearch.max_steps_left(self) -> Int {
  @search.max_steps_left()
    + if @pending is some(symmetries) { symmetries.max_steps_left() } else { 0 }
}

// Whether it's on track and has taken no step. If its pattern is too large, it needs none.
spec fn DistinctSearch.is_new(self) -> Bool {
  (pattern, target) = (@search.pattern, @search.target)
  @steps_taken == 0
    and @given() == []
    and (every answers: Answers { @is_on_track(answers) })
    and if pattern.nodes().size > target.nodes().size
        or pattern.edges().size > target.edges().size {
          @is_finished()
        }
}

// Whether the predicates answer alike for the pattern's equal data.
pub spec fn DistinctSearch.suits(self, answers: Answers) -> Bool {
  @search.as_pattern().suits(@search.problem(answers))
}

// A search that's on track has given only embeddings. It has given the first of each occurrence, or
// will.
proof fn no_first_is_lost<PatternNode: Owned + Equal, PatternEdge: Owned + Equal, Node: Owned, Edge: Owned>(
  distinct: DistinctSearch<PatternNode, PatternEdge, Node, Edge>,
  answers: Answers,
) {
  require distinct.is_on_track(answers)

  spec search = distinct.search
  spec problem = search.problem(answers)
  spec pattern = search.as_pattern()
  spec order = search.matcher.order()

  claim every embedding in search.given { problem.is_embedding(embedding) }
  claim every nodes: Embedding {
    if distinct.suits(answers) and problem.is_embedding(nodes) and pattern.is_first(order, nodes) {
      search.given.has(nodes) or search.matcher.is_ahead(nodes)
    }
  } by {
    if distinct.pending is none {
      first_is_lowest(pattern, order, nodes)
      lowest_is_kept(distinct.orbits, pattern, problem, order, nodes)
    }
  }
}

// A finished search has given exactly one embedding of each occurrence.
pub proof fn each_occurrence_is_given_once<PatternNode: Owned + Equal, PatternEdge: Owned + Equal, Node: Owned, Edge: Owned>(
  distinct: DistinctSearch<PatternNode, PatternEdge, Node, Edge>,
  answers: Answers,
) {
  require distinct.is_finished(), distinct.is_on_track(answers), distinct.suits(answers)

  spec given = distinct.given()
  spec problem = distinct.search.problem(answers)
  spec pattern = distinct.search.as_pattern()
  spec order = distinct.search.matcher.order()

  claim every embedding in given { problem.is_embedding(embedding) }
  claim every nodes: Embedding {
    if problem.is_embedding(nodes) {
      any first in given { pattern.is_repeat(first, nodes) }
    }
  } by {
    has_a_first(pattern, problem, order, nodes)
    prove every first: Numbers {
      if problem.is_embedding(first.items) and pattern.is_first(order, first.items) {
        any same in given { same == first.items }
      }
    }
  }

  claim every later in 0..given.size, earlier in 0..later {
    not pattern.is_repeat(given[earlier], given[later])
  } by {
    first_follows_no_repeat(pattern, order, given[earlier], given[later])
  }

  no_first_is_lost(distinct, answers)
}

// It has given just those of a plain search's embeddings that repeat no earlier one, and in the
// same order.
pub proof fn only_repeats_are_left_out<PatternNode: Owned + Equal, PatternEdge: Owned + Equal, Node: Owned, Edge: Owned>(
  distinct: DistinctSearch<PatternNode, PatternEdge, Node, Edge>,
  plain: Search<PatternNode, PatternEdge, Node, Edge>,
  answers: Answers,
) {
  require distinct.is_finished(), distinct.is_on_track(answers), distinct.suits(answers)
  require plain.is_finished(), plain.is_on_track(answers), plain.is_run_of(distinct.search)

  spec problem = plain.problem(answers)
  spec pattern = plain.as_pattern()
  spec order = plain.matcher.order()
  spec all = plain.given
  spec given = distinct.given()

  claim every embedding in given { all.has(embedding) }
  claim every at, nodes in all {
    given.has(nodes) == every earlier in 0..at { not pattern.is_repeat(all[earlier], nodes) }
  }

  claim every later in 0..given.size, earlier in 0..later, a, x in all, b, y in all {
    if x == given[earlier] and y == given[later] { a < b }
  } by {
    only_one_comes_first(order, x, y)
  }

  no_first_is_lost(distinct, answers)

  firsts_are_earliest(pattern, problem, order, Found { items: all })
}

// As `runs_agree`, for two runs of one distinct search.
pub proof fn distinct_runs_agree<PatternNode: Owned + Equal, PatternEdge: Owned + Equal, Node: Owned, Edge: Owned>(
  a: DistinctSearch<PatternNode, PatternEdge, Node, Edge>,
  b: DistinctSearch<PatternNode, PatternEdge, Node, Edge>,
  answers: Answers,
) {
  require a.is_run_of(b), a.suits(answers), a.is_on_track(answers), b.is_on_track(answers)

  claim a.given().is_prefix_of(b.given()) or b.given().is_prefix_of(a.given())
  claim if a.is_finished() { b.given().is_prefix_of(a.given()) }

  no_first_is_lost(a, answers)
  no_first_is_lost(b, answers)
  (first, second) = (a.given(), b.given())
  only_one_start(a.search.matcher.order(), first, second, min(first.size, second.size))
  if a.is_finished() and first.size < second.size { prove first.has(second[first.size]) }
}

// Among the embeddings that meet an anchor, the symmetries that leave its node in place make just
// the same repeats as all of them do.
pub proof fn anchor_keeps_repeats<N: Owned + Equal, E: Owned + Equal>(
  pattern: Graph<N, E>,
  problem: Problem,
) {
  require problem.pattern == pattern.outline()

  claim every nodes: Embedding, other: Embedding {
    if problem.is_embedding(nodes) and problem.is_embedding(other) {
      pattern.as_pattern_at(problem.anchor).is_repeat(nodes, other)
        == pattern.as_pattern().is_repeat(nodes, other)
    }
  } by {
    anchored_is_repeat(pattern.as_pattern(), problem.anchor, nodes, other)
  }
}
