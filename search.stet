// Searches that give every embedding.

part of subgraph

// A match of a pattern. Item n is the target node that pattern node n is matched to.
pub type Embedding = List<Int>

// In both modes, each pattern edge needs a target edge of its own. An induced embedding also leaves
// no other edge among the matched nodes, not even a loop or a parallel edge.
pub type Mode = induced | non_induced

// A `pattern_node`, and the `target_node` that it has to be matched to.
pub type Anchor = anchors.Anchor

// A search for a pattern's embeddings in a target. The two graphs may carry different types of
// data. A search holds its own graphs, so it can be stored, and a copy carries on from the same
// place.
pub type Search<PatternNode: Owned, PatternEdge: Owned, Node: Owned, Edge: Owned> {
  pattern: Graph<PatternNode, PatternEdge>,
  target: Graph<Node, Edge>,
  is_induced: ProofOnly<Bool>,
  anchor: ProofOnly<Anchor?>,
  matcher: Matcher,

  // The steps that all calls have taken, so that several calls can share one budget.
  pub readonly steps_taken: Int = 0,

  // The embeddings that have been returned. This is only for the claims, and takes no memory.
  pub readonly given: ProofOnly<List<Embedding>> = proof_only([]),
}
  claim every embedding in @given {
    embedding.size == @pattern.nodes().size and not @matcher.is_ahead(embedding)
  }

  // Embeddings are given in order, whatever the budgets are and whatever the predicates answer.
  claim are_in_order(@matcher.order(), @given)
  claim every embedding in @given, other: Embedding {
    if @matcher.is_ahead(other) { comes_before(@matcher.order(), embedding, other) }
  }
  claim @matcher.is_valid()
    and @matcher.is_for(@pattern.outline(), @target.outline(), @is_induced, @anchor)
  claim identical(@matcher.pattern, @pattern.shape)
    and @matcher.order() == @pattern.matching_order_at(@anchor)

// One graph is directed and the other isn't. Either way of reading that would be a guess.
pub data MixedDirections {}

MixedDirections is Shown {
  fn text(self) -> Text {
    "the pattern and the target have to be both directed or both undirected"
  }
}

// Sets up a search, without taking any of its steps.
pub fn Search.new(
  take pattern: Graph<PatternNode, PatternEdge>,
  take target: Graph<Node, Edge>,
  mode: Mode,
) -> Search<PatternNode, PatternEdge, Node, Edge> fails MixedDirections {
  claim succeeds == (pattern.is_directed == target.is_directed)
  claim if succeeds { result.is_for(pattern, target, mode) and result.is_new() }

  if pattern.is_directed != target.is_directed { fail MixedDirections {} }
  Search.set_up(pattern, target, mode, none)
}

// An anchor names a node that its graph doesn't have.
pub type UnknownAnchor = pattern_node(Int) | target_node(Int)

UnknownAnchor is Shown {
  fn text(self) -> Text {
    match self {
      :pattern_node(node) => "the anchor names node {node}, which isn't in the pattern"
      :target_node(node) => "the anchor names node {node}, which isn't in the target"
    }
  }
}

// Sets up a search for just the embeddings that have the anchor's pattern node on its target node.
// That node is matched first, so a connected pattern is only looked for near the anchor.
pub fn Search.anchored(
  take pattern: Graph<PatternNode, PatternEdge>,
  take target: Graph<Node, Edge>,
  mode: Mode,
  anchor: Anchor,
) -> Search<PatternNode, PatternEdge, Node, Edge> fails MixedDirections | UnknownAnchor {
  claim if pattern.is_directed != target.is_directed {
    fails MixedDirections {}
  } else if missing_node(pattern, target, anchor) is some(missing) {
    fails UnknownAnchor(refusal) and refusal == missing
  } else {
    succeeds and result.is_at(pattern, target, mode, anchor) and result.is_new()
  }

  if pattern.is_directed != target.is_directed { fail MixedDirections {} }
  check_anchor(pattern, target, anchor)
  Search.set_up(pattern, target, mode, anchor)
}

// Makes this a new search at an anchor, with the same graphs and mode, however far it had got.
// Unlike setting one up, that takes no time in proportion to the target, so it's the way to ask at
// many nodes. If it fails, the search is as it was.
pub fn Search.restart_at(edit self, anchor: Anchor) fails UnknownAnchor {
  spec before = old self

  claim if missing_node(before.pattern, before.target, anchor) is some(missing) {
    fails UnknownAnchor(refusal) and refusal == missing
  } else {
    succeeds and @is_at(before.pattern, before.target, before.mode(), anchor) and @is_new()
  }

  claim if fails { identical(self, old self) }

  check_anchor(@pattern, @target, anchor)
  @matcher.restart_at(anchor)
  @anchor = proof_only(anchor)
  @steps_taken = 0
  @given = proof_only([])
}

fn check_anchor<PatternNode: Owned, PatternEdge: Owned, Node: Owned, Edge: Owned>(
  pattern: Graph<PatternNode, PatternEdge>,
  target: Graph<Node, Edge>,
  anchor: Anchor,
) {
  if not pattern.has_node(anchor.pattern_node) {
    fail UnknownAnchor.pattern_node(anchor.pattern_node)
  }

  if not target.has_node(anchor.target_node) { fail UnknownAnchor.target_node(anchor.target_node) }
}

fn Search.set_up(
  take pattern: Graph<PatternNode, PatternEdge>,
  take target: Graph<Node, Edge>,
  mode: Mode,
  anchor: Anchor?,
) -> Search<PatternNode, PatternEdge, Node, Edge> {
  claim result.is_at(pattern, target, mode, anchor) and result.is_new()

  matcher = Matcher.new(pattern.shape, target.shape, mode == :induced, anchor)
  Search {
    pattern,
    target,
    is_induced: proof_only(mode == :induced),
    anchor: proof_only(anchor),
    matcher,
  }
}

// How a call of `advance` ended. After :out_of_steps there may or may not be more embeddings.
pub type Progress = found(Embedding) | out_of_steps | finished

// Searches until it finds an embedding, finishes, or has taken `budget` steps. A step tries one
// target node for one pattern node, or undoes one such choice. The budgets only decide where the
// search pauses, and never what it finds or in what order.
//
// Each predicate is given the pattern's data first, and then the target's. It should give the same
// answers in every call on one search. If it fails, so does this call, and the next call takes that
// step again.
pub fn Search.advance<PatternNode: Owned, PatternEdge: Owned, Node: Owned, Edge: Owned, E>(
  edit self,
  budget: Int,
  nodes_match: fn(PatternNode, Node) -> Bool fails E,
  edges_match: fn(PatternEdge, Edge) -> Bool fails E,
) -> Progress fails E {
  require budget >= 0

  claim 0 <= @steps_taken - old @steps_taken <= budget
  claim Matcher.step.calls.size <= budget

  // Each step is counted, except for one whose predicate fails.
  claim Matcher.step.calls.size == @steps_taken - old @steps_taken + if fails { 1 } else { 0 }

  claim if succeeds and result is :found(embedding) {
    @has_just_given(embedding, old @given)
  } else {
    @given == old @given
  }

  claim @is_run_of(old self)

  // Nothing false is given and nothing is missed, as long as the predicates keep to their answers.
  claim every answers: Answers {
    if @agrees(answers, nodes_match, edges_match) and (old self).is_on_track(answers) {
      @is_on_track(answers)
    }
  }

  // Each step brings the end nearer, whatever the predicates answer.
  claim @steps_taken + @max_steps_left() <= old @steps_taken + (old self).max_steps_left()

  // Running out is never mistaken for finishing, and any budget above 0 makes progress.
  claim if succeeds and result is :out_of_steps {
    @steps_taken == old @steps_taken + budget and not @is_finished()
  }

  claim if succeeds and result is :found(_) { @steps_taken > old @steps_taken }
  claim if succeeds and result is :finished { @is_finished() }
  claim if (old self).is_finished() {
    succeeds and result is :finished and identical(self, old self)
  }

  orbits = Orbits.ignored()
  for _ in 0..budget {
    // A call can stop after any step, so each one has to leave the search on track.
    invariant every answers: Answers {
      if @agrees(answers, nodes_match, edges_match) and (old self).is_on_track(answers) {
        @is_on_track(answers)
      }
    }

    if @is_finished() { break }
    if @step(orbits, nodes_match, edges_match) is some(embedding) { return :found(embedding) }
  }

  if @is_finished() { :finished } else { :out_of_steps }
}

// Takes one step, and counts it unless a predicate fails. A DistinctSearch passes its own orbits.
fn Search.step<PatternNode: Owned, PatternEdge: Owned, Node: Owned, Edge: Owned, E>(
  edit self,
  orbits: Orbits,
  nodes_match: fn(PatternNode, Node) -> Bool fails E,
  edges_match: fn(PatternEdge, Edge) -> Bool fails E,
) -> Embedding? fails E {
  require not @is_finished()

  claim Matcher.step.calls.size == 1
  claim @steps_taken + @max_steps_left() <= old @steps_taken + (old self).max_steps_left()
  claim if fails { identical(self, old self) } else { @steps_taken == old @steps_taken + 1 }
  claim if succeeds and result is some(embedding) {
    @has_just_given(embedding, old @given)
  } else {
    @given == old @given
  }

  claim every answers: Answers {
    if @agrees(answers, nodes_match, edges_match) {
      (if orbits.size() == 0 and (old self).is_on_track(answers) { @is_on_track(answers) })
        and if (old self).is_on_track_for(orbits, answers) { @is_on_track_for(orbits, answers) }
    }
  }

  // It matches at most one more node.
  claim @matcher.chosen().size <= (old @matcher).chosen().size + 1
  claim if succeeds and result is not none {
    @matcher.order().size <= (old @matcher).chosen().size + 1
  }

  claim if (old @matcher).obeys(orbits) {
    @matcher.obeys(orbits)
      and if succeeds and result is some(embedding) { orbits.allow(@matcher.order(), embedding) }
  }

  prove every answers: Answers, nodes: List<Int> {
    if orbits.size() == 0 and @problem(answers).is_embedding(nodes) {
      orbits.keep(@problem(answers), @matcher.order(), nodes)
    }
  } by {
    ignored_keep_all(orbits, @problem(answers), @matcher.order(), nodes)
  }

  found = @matcher.step(
    orbits,
    (wanted, offered) => nodes_match(@pattern.nodes()[wanted], @target.nodes()[offered]),
    (wanted, offered) => edges_match(@pattern.edges()[wanted].2, @target.edges()[offered].2),
  )

  @steps_taken += 1
  @given = proof_only(if found is some(embedding) { @given + [embedding] } else { @given })
  found
}

// Like `advance` with no budget, so it can take exponential time. It returns none if there are no
// more embeddings.
pub fn Search.next<PatternNode: Owned, PatternEdge: Owned, Node: Owned, Edge: Owned, E>(
  edit self,
  nodes_match: fn(PatternNode, Node) -> Bool fails E,
  edges_match: fn(PatternEdge, Edge) -> Bool fails E,
) -> Embedding? fails E {
  claim if succeeds and result is some(embedding) {
    @has_just_given(embedding, old @given)
  } else {
    @given == old @given
  }

  claim every answers: Answers {
    if @agrees(answers, nodes_match, edges_match) and (old self).is_on_track(answers) {
      @is_on_track(answers)
    }
  }

  claim @steps_taken + @max_steps_left() <= old @steps_taken + (old self).max_steps_left()
  claim Matcher.step.calls.size == @steps_taken - old @steps_taken + if fails { 1 } else { 0 }
  claim if succeeds and result is not none { @steps_taken > old @steps_taken }
  claim @is_run_of(old self)
  claim if succeeds and result is none { @is_finished() }
  claim if (old self).is_finished() { succeeds and result is none }

  loop {
    decreases @max_steps_left()

    match take @advance(Int.max_value(), nodes_match, edges_match) {
      :found(embedding) => return embedding
      :finished => return none
      :out_of_steps => continue
    }
  }
}

// Whether the search has nothing left to try. After the last embedding, it may take more steps to
// find that out.
pub fn Search.is_finished(self) -> Bool { @matcher.is_finished() }
