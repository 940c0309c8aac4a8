// Searches that give each occurrence once.

part of subgraph

// The ways to renumber a pattern's nodes that leave it the same graph, with equal data. They're
// worked out a step at a time, and take memory in proportion to the pattern, however many they are.
// The value holds its pattern, and serves for any target in either mode.
pub type Symmetries<N: Owned + Equal, E: Owned + Equal> {
  pattern: Graph<N, E>,
  finder: Finder,

  // The steps that all calls have taken, so that several calls can share one budget.
  pub readonly steps_taken: Int = 0,
}

// Sets up the work on a pattern's symmetries, without taking any of its steps.
pub fn Symmetries.new(take pattern: Graph<N, E>) -> Symmetries<N, E> {
  Symmetries { finder: Finder.new(pattern.shape), pattern }
}

// How a call of `Symmetries.advance` ended.
pub type SymmetryProgress = out_of_steps | finished

// Works until the symmetries are known, or it has taken `budget` steps. These are the steps that a
// distinct search begins with, and there can be exponentially many.
pub fn Symmetries.advance(edit self, budget: Int) -> SymmetryProgress {
  require budget >= 0

  for _ in 0..budget {
    if @is_finished() { break }
    @step()
  }

  if @is_finished() { :finished } else { :out_of_steps }
}

fn Symmetries.step(edit self) {
  require not @is_finished()

  // What stays in its place keeps its data, even if that's a NaN.
  @finder.step(
    (a, b) => a == b or @pattern.nodes()[a] == @pattern.nodes()[b],
    (a, b) => a == b or @pattern.edges()[a].2 == @pattern.edges()[b].2,
  )

  @steps_taken += 1
}

// Whether the symmetries have been worked out.
pub fn Symmetries.is_finished(self) -> Bool { @finder.is_finished() }

// A search that gives each occurrence once, and is otherwise used just as a Search is. Two
// embeddings are the same occurrence if one of the pattern's symmetries turns one into the other.
// It gives the one that a Search gives first, and in the same order.
//
// The predicates should answer alike for equal data of the pattern, or occurrences may be missed.
pub type DistinctSearch<PatternNode: Owned + Equal, PatternEdge: Owned + Equal, Node: Owned, Edge: Owned> {
  // The first steps finish these, and then the search keeps just their orbits.
  pending: Symmetries<PatternNode, PatternEdge>?,
  search: Search<PatternNode, PatternEdge, Node, Edge>,

  // The steps that all calls have taken, counting those on the symmetries.
  pub readonly steps_taken: Int = 0,
}

// Sets up a distinct search, without taking any of its steps.
pub fn DistinctSearch.new(
  take pattern: Graph<PatternNode, PatternEdge>,
  take target: Graph<Node, Edge>,
  mode: Mode,
) -> DistinctSearch<PatternNode, PatternEdge, Node, Edge> fails MixedDirections {
  DistinctSearch.with_symmetries(Symmetries.new(pattern), target, mode)
}

// The same, for the pattern that the symmetries belong to. If they're finished, it takes no more
// steps to finish than a Search. If not, its first steps finish a copy of them.
pub fn DistinctSearch.with_symmetries(
  symmetries: Symmetries<PatternNode, PatternEdge>,
  take target: Graph<Node, Edge>,
  mode: Mode,
) -> DistinctSearch<PatternNode, PatternEdge, Node, Edge> fails MixedDirections {
  var search = Search.new(symmetries.pattern, target, mode)
  search.orbits = symmetries.finder.orbits
  DistinctSearch { pending: if symmetries.is_finished() { none } else { symmetries }, search }
}

// As `Search.advance`. The budget also covers the work on the symmetries, which calls neither
// predicate.
pub fn DistinctSearch.advance<PatternNode: Owned + Equal, PatternEdge: Owned + Equal, Node: Owned, Edge: Owned, E>(
  edit self,
  budget: Int,
  nodes_match: fn(PatternNode, Node) -> Bool fails E,
  edges_match: fn(PatternEdge, Edge) -> Bool fails E,
) -> Progress fails E {
  require budget >= 0

  for _ in 0..budget {
    if @is_finished() { break }
    if @step(nodes_match, edges_match) is some(embedding) { return :found(embedding) }
  }

  if @is_finished() { :finished } else { :out_of_steps }
}

// Takes one step, on the symmetries or else of the search, and counts it unless a predicate fails.
fn DistinctSearch.step<PatternNode: Owned + Equal, PatternEdge: Owned + Equal, Node: Owned, Edge: Owned, E>(
  edit self,
  nodes_match: fn(PatternNode, Node) -> Bool fails E,
  edges_match: fn(PatternEdge, Edge) -> Bool fails E,
) -> Embedding? fails E {
  require not @is_finished()

  if edit @pending is some(symmetries) {
    symmetries.step()
    @steps_taken += 1
    if symmetries.is_finished() {
      @search.orbits = symmetries.finder.orbits
      @pending = none
    }

    return none
  }

  found = @search.step(nodes_match, edges_match)
  @steps_taken += 1
  found
}

// Like `advance` with no budget, so it can take exponential time. It returns none if there are no
// more occurrences.
pub fn DistinctSearch.next<PatternNode: Owned + Equal, PatternEdge: Owned + Equal, Node: Owned, Edge: Owned, E>(
  edit self,
  nodes_match: fn(PatternNode, Node) -> Bool fails E,
  edges_match: fn(PatternEdge, Edge) -> Bool fails E,
) -> Embedding? fails E {
  loop {
    match take @advance(Int.max_value(), nodes_match, edges_match) {
      :found(embedding) => return embedding
      :finished => return none
      :out_of_steps => continue
    }
  }
}

// Whether the search has nothing left to try. If the pattern is too large, that's so from the
// start.
pub fn DistinctSearch.is_finished(self) -> Bool { @search.is_finished() }
