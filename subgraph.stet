// Finds where a small graph occurs inside a large one.

pub module

part distinct

import ./core/anchor as anchors { in_place, meets }
import ./core/finder { Finder }
import ./core/fits { Numbers }
import ./core/lists { is_one_to_one }
import ./core/matcher { Matcher }
import ./core/orbits {
  Orbits, allowed_is_first, anchor_is_no_floor, ignored_keep_all, lowest_is_kept,
}
import ./core/order { are_in_order, comes_before, only_one_comes_first, only_one_start }
import ./core/outline
import ./core/plan { Plan }
import ./core/proofs/peers {
  Found, first_follows_no_repeat, first_is_lowest, firsts_are_earliest, has_a_first, is_order_of,
  lowest_is_first,
}
import ./core/proofs/symmetry { anchored_is_repeat }
import ./core/repeats
import ./core/rules
import ./core/shape { Shape, outgoing }

// A graph with an N on each node and an E on each edge. Nodes and edges are numbered from 0, in the
// order that they were given. Loops and parallel edges are allowed.
//
// A graph never changes, and copying one takes constant time.
pub type Graph<N: Owned, E: Owned> {
  pub readonly is_directed: Bool,
  node_list: Frozen<List<N>>,
  edge_list: Frozen<List<(Int, Int, E)>>,
  shape: Frozen<Shape>,
}
  claim @shape.outline == outline_of(@node_list.value.size, @edge_list.value, @is_directed)

// An edge names a node that the graph doesn't have.
pub data UnknownNode { edge: Int, node: Int }

UnknownNode is Shown {
  fn text(self) -> Text { "edge {@edge} names node {@node}, which isn't in the graph" }
}

// Makes a graph in which the edge (a, b, data) leads from node a to node b.
pub fn Graph.directed(take nodes: List<N>, take edges: List<(Int, Int, E)>) -> Graph<N, E>
    fails UnknownNode {
  claim succeeds == are_within(edges, nodes.size)
  claim if fails UnknownNode { edge, node } { is_stray_end(edges, nodes.size, edge, node) }
  claim if succeeds { result.is_made_of(nodes, edges) and result.is_directed }

  build_graph(nodes, edges, true)
}

// Makes a graph in which the edge (a, b, data) joins nodes a and b both ways. Give each edge once,
// since (b, a, data) would be a second, parallel edge.
pub fn Graph.undirected(take nodes: List<N>, take edges: List<(Int, Int, E)>) -> Graph<N, E>
    fails UnknownNode {
  claim succeeds == are_within(edges, nodes.size)
  claim if fails UnknownNode { edge, node } { is_stray_end(edges, nodes.size, edge, node) }
  claim if succeeds { result.is_made_of(nodes, edges) and not result.is_directed }

  build_graph(nodes, edges, false)
}

fn build_graph<N: Owned, E: Owned>(
  take nodes: List<N>,
  take edges: List<(Int, Int, E)>,
  is_directed: Bool,
) -> Graph<N, E> {
  for edge, (source, target, _) in edges {
    if not 0 <= source < nodes.size { fail UnknownNode { edge, node: source } }
    if not 0 <= target < nodes.size { fail UnknownNode { edge, node: target } }
  }

  shape = Shape.new(nodes.size, edges.map(edge => (edge.0, edge.1)), is_directed)
  Graph {
    is_directed,
    node_list: Frozen.of(nodes),
    edge_list: Frozen.of(edges),
    shape: Frozen.of(shape),
  }
}

// The nodes' data, as it was given.
pub fn Graph.nodes(self) -> [N] { @node_list.value }

// The edges, as they were given.
pub fn Graph.edges(self) -> [(Int, Int, E)] { @edge_list.value }

fn Graph.has_node(self, node: Int) -> Bool { 0 <= node < @nodes().size }

// The numbers of the edges that lead from one node to another, in rising order. In an undirected
// graph, the two nodes may be given either way round.
pub fn Graph.edges_between(self, source: Int, target: Int) -> List<Int> {
  require 0 <= source < @nodes().size, 0 <= target < @nodes().size

  claim result == @outline().between(source, outgoing, target)

  link = @shape.find_link(source, outgoing, target) else return []
  @shape.edges_of(link).map(edge => Int(edge))
}

spec fn are_within<E: Exact>(edges: [(Int, Int, E)], node_count: Int) -> Bool {
  every edge in edges { 0 <= edge.0 < node_count and 0 <= edge.1 < node_count }
}

// Whether `node` is an end of that edge, and isn't in the graph.
spec fn is_stray_end<E: Exact>(
  edges: [(Int, Int, E)],
  node_count: Int,
  edge: Int,
  node: Int,
) -> Bool {
  0 <= edge < edges.size
    and (node == edges[edge].0 or node == edges[edge].1)
    and not 0 <= node < node_count
}

spec fn Graph.is_made_of(self, nodes: [N], edges: [(Int, Int, E)]) -> Bool {
  identical(@nodes(), nodes) and identical(@edges(), edges)
}

// The graph without its data.
pub spec fn Graph.outline(self) -> Outline { outline_of(@nodes().size, @edges(), @is_directed) }

// The graph, and which of its nodes and edges have equal data. Each counts as equal to itself.
pub spec fn Graph.as_pattern<N: Owned + Equal, E: Owned + Equal>(self) -> Pattern {
  @as_pattern_at(none)
}

// The same, with just the symmetries that leave an anchor's pattern node in place.
pub spec fn Graph.as_pattern_at<N: Owned + Equal, E: Owned + Equal>(
  self,
  anchor: Anchor?,
) -> Pattern {
  (nodes, edges) = (range_list(0, @nodes().size), range_list(0, @edges().size))
  Pattern {
    outline: @outline(),
    equal: Answers {
      nodes: Fits {
        rows: nodes.map(a => nodes.map(b => a == b or is_found_equal(@nodes()[a], @nodes()[b]))),
      },
      edges: Fits {
        rows: edges.map(
          a => edges.map(b => a == b or is_found_equal(@edges()[a].2, @edges()[b].2))
        ),
      },
    },
    anchor: in_place(anchor),
  }
}

// A type's own `equals` may panic, and a term has to have a value even then, which here is true.
spec fn is_found_equal<T: Equal>(a: T, b: T) -> Bool {
  if are_equal(a, b) returns answer { answer }
}

fn are_equal<T: Equal>(a: T, b: T) -> Bool { a == b }

// Its nodes, in the order that a search for it matches them.
pub spec fn Graph.matching_order(self) -> [Int] { @matching_order_at(none) }

pub spec fn Graph.matching_order_at(self, anchor: Anchor?) -> [Int] {
  Plan.new(@shape.value, anchor?.pattern_node).order
}

spec fn outline_of<E: Exact>(
  node_count: Int,
  edges: [(Int, Int, E)],
  is_directed: Bool,
) -> Outline {
  Outline { node_count, ends: edges.map(edge => (edge.0, edge.1)), is_directed }
}

// A match of a pattern. Item n is the target node that pattern node n is matched to.
pub type Embedding = List<Int>

// In both modes, each pattern edge needs a target edge of its own. An induced embedding also leaves
// no other edge among the matched nodes, not even a loop or a parallel edge.
pub type Mode = induced | non_induced

// A `pattern_node`, and the `target_node` that it has to be matched to.
pub type Anchor = anchors.Anchor

// A search for a pattern's embeddings in a target. The two graphs may carry different types of
// data. A search holds its own graphs, so it can be stored, and a copy carries on from the same
// place.
pub type Search<PatternNode: Owned, PatternEdge: Owned, Node: Owned, Edge: Owned> {
  pattern: Graph<PatternNode, PatternEdge>,
  target: Graph<Node, Edge>,
  is_induced: ProofOnly<Bool>,
  anchor: ProofOnly<Anchor?>,
  matcher: Matcher,

  // The steps that all calls have taken, so that several calls can share one budget.
  pub readonly steps_taken: Int = 0,

  // The embeddings that have been returned. This is only for the claims, and takes no memory.
  pub readonly given: ProofOnly<List<Embedding>> = proof_only([]),
}
  claim every embedding in @given {
    embedding.size == @pattern.nodes().size and not @matcher.is_ahead(embedding)
  }

  // Embeddings are given in order, whatever the budgets are and whatever the predicates answer.
  claim are_in_order(@matcher.order(), @given)
  claim every embedding in @given, other: Embedding {
    if @matcher.is_ahead(other) { comes_before(@matcher.order(), embedding, other) }
  }
  claim @matcher.is_valid()
    and @matcher.is_for(@pattern.outline(), @target.outline(), @is_induced, @anchor)
  claim identical(@matcher.pattern, @pattern.shape)
    and @matcher.order() == @pattern.matching_order_at(@anchor)

// One graph is directed and the other isn't. Either way of reading that would be a guess.
pub data MixedDirections {}

MixedDirections is Shown {
  fn text(self) -> Text {
    "the pattern and the target have to be both directed or both undirected"
  }
}

// Sets up a search, without taking any of its steps.
pub fn Search.new(
  take pattern: Graph<PatternNode, PatternEdge>,
  take target: Graph<Node, Edge>,
  mode: Mode,
) -> Search<PatternNode, PatternEdge, Node, Edge> fails MixedDirections {
  claim succeeds == (pattern.is_directed == target.is_directed)
  claim if succeeds { result.is_for(pattern, target, mode) and result.is_new() }

  if pattern.is_directed != target.is_directed { fail MixedDirections {} }
  Search.set_up(pattern, target, mode, none)
}

// An anchor names a node that its graph doesn't have.
pub type UnknownAnchor = pattern_node(Int) | target_node(Int)

UnknownAnchor is Shown {
  fn text(self) -> Text {
    match self {
      :pattern_node(node) => "the anchor names node {node}, which isn't in the pattern"
      :target_node(node) => "the anchor names node {node}, which isn't in the target"
    }
  }
}

// Sets up a search for just the embeddings that have the anchor's pattern node on its target node.
// That node is matched first, so a connected pattern is only looked for near the anchor.
pub fn Search.anchored(
  take pattern: Graph<PatternNode, PatternEdge>,
  take target: Graph<Node, Edge>,
  mode: Mode,
  anchor: Anchor,
) -> Search<PatternNode, PatternEdge, Node, Edge> fails MixedDirections | UnknownAnchor {
  claim if pattern.is_directed != target.is_directed {
    fails MixedDirections {}
  } else if not 0 <= anchor.pattern_node < pattern.nodes().size {
    fails UnknownAnchor.pattern_node(node) and node == anchor.pattern_node
  } else if not 0 <= anchor.target_node < target.nodes().size {
    fails UnknownAnchor.target_node(node) and node == anchor.target_node
  } else {
    succeeds and result.is_at(pattern, target, mode, anchor) and result.is_new()
  }

  if pattern.is_directed != target.is_directed { fail MixedDirections {} }
  check_anchor(pattern, target, anchor)
  Search.set_up(pattern, target, mode, anchor)
}

// Makes this a new search at an anchor, with the same graphs and mode, however far it had got.
// Unlike setting one up, that takes no time in proportion to the target, so it's the way to ask at
// many nodes. If it fails, the search is as it was.
pub fn Search.restart_at(edit self, anchor: Anchor) fails UnknownAnchor {
  spec before = old self

  claim if not 0 <= anchor.pattern_node < before.pattern.nodes().size {
    fails UnknownAnchor.pattern_node(node) and node == anchor.pattern_node
  } else if not 0 <= anchor.target_node < before.target.nodes().size {
    fails UnknownAnchor.target_node(node) and node == anchor.target_node
  } else {
    succeeds and @is_at(before.pattern, before.target, before.mode(), anchor) and @is_new()
  }

  claim if fails { identical(self, old self) }

  check_anchor(@pattern, @target, anchor)
  @matcher.restart_at(anchor)
  @anchor = proof_only(anchor)
  @steps_taken = 0
  @given = proof_only([])
}

fn check_anchor<PatternNode: Owned, PatternEdge: Owned, Node: Owned, Edge: Owned>(
  pattern: Graph<PatternNode, PatternEdge>,
  target: Graph<Node, Edge>,
  anchor: Anchor,
) {
  if not pattern.has_node(anchor.pattern_node) {
    fail UnknownAnchor.pattern_node(anchor.pattern_node)
  }

  if not target.has_node(anchor.target_node) { fail UnknownAnchor.target_node(anchor.target_node) }
}

fn Search.set_up(
  take pattern: Graph<PatternNode, PatternEdge>,
  take target: Graph<Node, Edge>,
  mode: Mode,
  anchor: Anchor?,
) -> Search<PatternNode, PatternEdge, Node, Edge> {
  claim result.is_at(pattern, target, mode, anchor) and result.is_new()

  matcher = Matcher.new(pattern.shape, target.shape, mode == :induced, anchor)
  Search {
    pattern,
    target,
    is_induced: proof_only(mode == :induced),
    anchor: proof_only(anchor),
    matcher,
  }
}

// How a call of `advance` ended. After :out_of_steps there may or may not be more embeddings.
pub type Progress = found(Embedding) | out_of_steps | finished

// Searches until it finds an embedding, finishes, or has taken `budget` steps. A step tries one
// target node for one pattern node, or undoes one such choice. The budgets only decide where the
// search pauses, and never what it finds or in what order.
//
// Each predicate is given the pattern's data first, and then the target's. It should give the same
// answers in every call on one search. If it fails, so does this call, and the next call takes that
// step again.
pub fn Search.advance<PatternNode: Owned, PatternEdge: Owned, Node: Owned, Edge: Owned, E>(
  edit self,
  budget: Int,
  nodes_match: fn(PatternNode, Node) -> Bool fails E,
  edges_match: fn(PatternEdge, Edge) -> Bool fails E,
) -> Progress fails E {
  require budget >= 0

  claim 0 <= @steps_taken - old @steps_taken <= budget
  claim Matcher.step.calls.size <= budget

  // Each step is counted, except for one whose predicate fails.
  claim Matcher.step.calls.size == @steps_taken - old @steps_taken + if fails { 1 } else { 0 }

  claim if succeeds and result is :found(embedding) {
    @has_just_given(embedding, old @given)
  } else {
    @given == old @given
  }

  claim @is_run_of(old self)

  // Nothing false is given and nothing is missed, as long as the predicates keep to their answers.
  claim every answers: Answers {
    if @agrees(answers, nodes_match, edges_match) and (old self).is_on_track(answers) {
      @is_on_track(answers)
    }
  }

  // Each step brings the end nearer, whatever the predicates answer.
  claim @steps_taken + @max_steps_left() <= old @steps_taken + (old self).max_steps_left()

  // Running out is never mistaken for finishing, and any budget above 0 makes progress.
  claim if succeeds and result is :out_of_steps {
    @steps_taken == old @steps_taken + budget and not @is_finished()
  }

  claim if succeeds and result is :found(_) { @steps_taken > old @steps_taken }
  claim if succeeds and result is :finished { @is_finished() }
  claim if (old self).is_finished() {
    succeeds and result is :finished and identical(self, old self)
  }

  orbits = Orbits.ignored()
  for _ in 0..budget {
    // A call can stop after any step, so each one has to leave the search on track.
    invariant every answers: Answers {
      if @agrees(answers, nodes_match, edges_match) and (old self).is_on_track(answers) {
        @is_on_track(answers)
      }
    }

    if @is_finished() { break }
    if @step(orbits, nodes_match, edges_match) is some(embedding) { return :found(embedding) }
  }

  if @is_finished() { :finished } else { :out_of_steps }
}

// Takes one step, and counts it unless a predicate fails. A DistinctSearch passes its own orbits.
fn Search.step<PatternNode: Owned, PatternEdge: Owned, Node: Owned, Edge: Owned, E>(
  edit self,
  orbits: Orbits,
  nodes_match: fn(PatternNode, Node) -> Bool fails E,
  edges_match: fn(PatternEdge, Edge) -> Bool fails E,
) -> Embedding? fails E {
  require not @is_finished()

  claim Matcher.step.calls.size == 1
  claim @steps_taken + @max_steps_left() <= old @steps_taken + (old self).max_steps_left()
  claim if fails { identical(self, old self) } else { @steps_taken == old @steps_taken + 1 }
  claim if succeeds and result is some(embedding) {
    @has_just_given(embedding, old @given)
  } else {
    @given == old @given
  }

  claim every answers: Answers {
    if @agrees(answers, nodes_match, edges_match) {
      (if orbits.size() == 0 and (old self).is_on_track(answers) { @is_on_track(answers) })
        and if (old self).is_on_track_for(orbits, answers) { @is_on_track_for(orbits, answers) }
    }
  }

  // It matches at most one more node.
  claim @matcher.chosen().size <= (old @matcher).chosen().size + 1
  claim if succeeds and result is not none {
    @matcher.order().size <= (old @matcher).chosen().size + 1
  }

  claim if (old @matcher).obeys(orbits) {
    @matcher.obeys(orbits)
      and if succeeds and result is some(embedding) { orbits.allow(@matcher.order(), embedding) }
  }

  prove every answers: Answers, nodes: List<Int> {
    if orbits.size() == 0 and @problem(answers).is_embedding(nodes) {
      orbits.keep(@problem(answers), @matcher.order(), nodes)
    }
  } by {
    ignored_keep_all(orbits, @problem(answers), @matcher.order(), nodes)
  }

  found = @matcher.step(
    orbits,
    (wanted, offered) => nodes_match(@pattern.nodes()[wanted], @target.nodes()[offered]),
    (wanted, offered) => edges_match(@pattern.edges()[wanted].2, @target.edges()[offered].2),
  )

  @steps_taken += 1
  @given = proof_only(if found is some(embedding) { @given + [embedding] } else { @given })
  found
}

// Like `advance` with no budget, so it can take exponential time. It returns none if there are no
// more embeddings.
pub fn Search.next<PatternNode: Owned, PatternEdge: Owned, Node: Owned, Edge: Owned, E>(
  edit self,
  nodes_match: fn(PatternNode, Node) -> Bool fails E,
  edges_match: fn(PatternEdge, Edge) -> Bool fails E,
) -> Embedding? fails E {
  claim if succeeds and result is some(embedding) {
    @has_just_given(embedding, old @given)
  } else {
    @given == old @given
  }

  claim every answers: Answers {
    if @agrees(answers, nodes_match, edges_match) and (old self).is_on_track(answers) {
      @is_on_track(answers)
    }
  }

  claim @steps_taken + @max_steps_left() <= old @steps_taken + (old self).max_steps_left()
  claim Matcher.step.calls.size == @steps_taken - old @steps_taken + if fails { 1 } else { 0 }
  claim if succeeds and result is not none { @steps_taken > old @steps_taken }
  claim @is_run_of(old self)
  claim if succeeds and result is none { @is_finished() }
  claim if (old self).is_finished() { succeeds and result is none }

  loop {
    decreases @max_steps_left()

    match take @advance(Int.max_value(), nodes_match, edges_match) {
      :found(embedding) => return embedding
      :finished => return none
      :out_of_steps => continue
    }
  }
}

// Whether the search has nothing left to try. After the last embedding, it may take more steps to
// find that out.
pub fn Search.is_finished(self) -> Bool { @matcher.is_finished() }

// Terms for claims. core/rules.stet says what an embedding is, and proved.stet shows how to use
// these.

pub type Answers = rules.Answers
pub type Fits = fits.Fits
pub type Outline = outline.Outline
pub type Pattern = repeats.Pattern
pub type Problem = rules.Problem

// Whether it's on track and has taken no step. If its pattern is too large, it needs none.
spec fn Search.is_new(self) -> Bool {
  @steps_taken == 0
    and @given == []
    and @matcher.order() == @pattern.matching_order_at(@anchor)
    and @matcher.chosen() == []
    and (every answers: Answers { @is_on_track(answers) })
    and if @pattern.nodes().size > @target.nodes().size
        or @pattern.edges().size > @target.edges().size {
          @is_finished()
        }
}

// Whether `embedding` is one-to-one, meets any anchor, wasn't among those given `earlier`, and now
// follows them.
spec fn Search.has_just_given(self, embedding: [Int], earlier: [Embedding]) -> Bool {
  is_one_to_one(embedding, @pattern.nodes().size, @target.nodes().size)
    and meets(embedding, @anchor)
    and not earlier.has(embedding)
    and @given == earlier + [embedding]
}

// Whether each answer that the predicates give about these graphs is the one in `answers`.
pub spec fn Search.agrees<PatternNode: Owned, PatternEdge: Owned, Node: Owned, Edge: Owned, E>(
  self,
  answers: Answers,
  nodes_match: fn(PatternNode, Node) -> Bool fails E,
  edges_match: fn(PatternEdge, Edge) -> Bool fails E,
) -> Bool {
  (every a, wanted in @pattern.nodes(), b, offered in @target.nodes() {
    if nodes_match(wanted, offered) returns answer { answer == answers.nodes.has(a, b) }
  })
    and every a, wanted in @pattern.edges(), b, offered in @target.edges() {
      if edges_match(wanted.2, offered.2) returns answer { answer == answers.edges.has(a, b) }
    }
}

pub spec fn Search.is_for(
  self,
  pattern: Graph<PatternNode, PatternEdge>,
  target: Graph<Node, Edge>,
  mode: Mode,
) -> Bool {
  @is_at(pattern, target, mode, none)
}

// The same, for a search that may have an anchor.
pub spec fn Search.is_at(
  self,
  pattern: Graph<PatternNode, PatternEdge>,
  target: Graph<Node, Edge>,
  mode: Mode,
  anchor: Anchor?,
) -> Bool {
  identical(@pattern, pattern)
    and identical(@target, target)
    and @is_induced == (mode == :induced)
    and @anchor == anchor
}

spec fn Search.mode(self) -> Mode {
  if @is_induced { :induced } else { :non_induced }
}

pub spec fn Search.problem(self, answers: Answers) -> Problem {
  Problem {
    pattern: @pattern.outline(),
    target: @target.outline(),
    is_induced: @is_induced,
    answers,
    anchor: @anchor,
  }
}

// Whether all that the search has given are embeddings, and every other one is still to come.
pub spec fn Search.is_on_track(self, answers: Answers) -> Bool {
  opaque

  @matcher.is_sound(answers)
    and (every embedding in @given { @problem(answers).is_embedding(embedding) })
    and every other: Embedding {
      if @problem(answers).is_embedding(other) { @given.has(other) or @matcher.is_ahead(other) }
    }
}

// The same, except that only those that the orbits keep have to come.
spec fn Search.is_on_track_for(self, orbits: Orbits, answers: Answers) -> Bool {
  opaque

  @matcher.is_sound(answers)
    and (every embedding in @given { @problem(answers).is_embedding(embedding) })
    and every other: Embedding {
      if orbits.keep(@problem(answers), @matcher.order(), other) {
        @given.has(other) or @matcher.is_ahead(other)
      }
    }
}

// A bound on the steps that the search can still take. It's exponential in the pattern's size.
pub spec fn Search.max_steps_left(self) -> Int { @matcher.max_steps_left() }

// Whether both have the same graphs, mode, anchor and order, however far each has got.
pub spec fn Search.is_run_of(self, other: Search<PatternNode, PatternEdge, Node, Edge>) -> Bool {
  identical(@pattern, other.pattern)
    and identical(@target, other.target)
    and @is_induced == other.is_induced
    and @anchor == other.anchor
    and @matcher.order() == other.matcher.order()
}

// Two runs of one search, however they were paused, have given the same embeddings in the same
// order, as far as both have got.
pub proof fn runs_agree<PatternNode: Owned, PatternEdge: Owned, Node: Owned, Edge: Owned>(
  a: Search<PatternNode, PatternEdge, Node, Edge>,
  b: Search<PatternNode, PatternEdge, Node, Edge>,
  answers: Answers,
) {
  require a.is_run_of(b), a.is_on_track(answers), b.is_on_track(answers)

  claim a.given.is_prefix_of(b.given) or b.given.is_prefix_of(a.given)
  claim if a.is_finished() { b.given.is_prefix_of(a.given) }

  only_one_start(a.matcher.order(), a.given, b.given, min(a.given.size, b.given.size))
  if a.is_finished() and a.given.size < b.given.size { prove a.given.has(b.given[a.given.size]) }
}

// An anchor rules out just the embeddings that don't meet it.
pub proof fn anchor_only_narrows(problem: Problem, anchor: Anchor?) {
  require problem.anchor is none

  claim every nodes: Embedding {
    Problem { ..problem, anchor }.is_embedding(nodes)
      == (problem.is_embedding(nodes) and meets(nodes, anchor))
  }
}
