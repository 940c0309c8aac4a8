// The work on a pattern's symmetries, which can be done once for many distinct searches.

part of subgraph

// The ways to renumber a pattern's nodes that leave it the same graph, with equal data. They're
// worked out a step at a time, and take memory in proportion to the pattern, however many they are.
// The value holds its pattern, and serves for any target in either mode.
pub type Symmetries<N: Owned + Equal, E: Owned + Equal> {
  pattern: Graph<N, E>,

  // A node that they have to leave in place, if they're for anchored searches.
  anchored: Int?,
  finder: Finder,

  // The steps that all calls have taken, so that several calls can share one budget.
  pub readonly steps_taken: Int = 0,
}
  claim @finder.order() == @pattern.matching_order_at(in_place(@anchored))
  claim if @pattern.as_pattern_at(in_place(@anchored)).is_valid() {
    @finder.is_on_track(@pattern.as_pattern_at(in_place(@anchored)))
  }

// Sets up the work on a pattern's symmetries, without taking any of its steps.
pub fn Symmetries.new(take pattern: Graph<N, E>) -> Symmetries<N, E> {
  claim result.is_at(pattern, none) and result.steps_taken == 0

  Symmetries.set_up(pattern, none)
}

// The same, for searches that anchor this pattern node, on any target node. An anchor changes the
// order of nodes, and the symmetries are worked out for one order.
pub fn Symmetries.anchored(take pattern: Graph<N, E>, pattern_node: Int) -> Symmetries<N, E>
    fails UnknownAnchor {
  claim if 0 <= pattern_node < pattern.nodes().size {
    succeeds and result.steps_taken == 0 and result.is_at(pattern, in_place(pattern_node))
  } else {
    fails UnknownAnchor.pattern_node(node) and node == pattern_node
  }

  if not pattern.has_node(pattern_node) { fail UnknownAnchor.pattern_node(pattern_node) }
  Symmetries.set_up(pattern, pattern_node)
}

fn Symmetries.set_up(take pattern: Graph<N, E>, anchored: Int?) -> Symmetries<N, E> {
  claim result.is_for(pattern) and result.anchored == anchored and result.steps_taken == 0
  claim result.is_finished() == pattern.nodes().is_empty()

  Symmetries { finder: Finder.new(pattern.shape, anchored), pattern, anchored }
}

// How a call of `Symmetries.advance` ended.
pub type SymmetryProgress = out_of_steps | finished

// Works until the symmetries are known, or it has taken `budget` steps. A distinct search takes
// these steps as soon as any anchor is matched, and there can be exponentially many.
pub fn Symmetries.advance(edit self, budget: Int) -> SymmetryProgress {
  require budget >= 0

  claim @is_for(old @pattern) and @anchored == old @anchored
  claim Finder.step.calls.size == @steps_taken - old @steps_taken <= budget
  claim @steps_taken + @max_steps_left() <= old @steps_taken + (old self).max_steps_left()
  claim (result is :finished) == @is_finished()
  claim if result is :out_of_steps { @steps_taken == old @steps_taken + budget }
  claim if (old self).is_finished() { identical(self, old self) }

  for _ in 0..budget {
    if @is_finished() { break }
    @step()
  }

  if @is_finished() { :finished } else { :out_of_steps }
}

fn Symmetries.step(edit self) {
  require not @is_finished()

  claim Finder.step.calls.size == 1 and Matcher.step.calls.size <= 1
  claim @steps_taken == old @steps_taken + 1 and @max_steps_left() < (old self).max_steps_left()
  claim @is_for(old @pattern) and @finder.order() == (old @finder).order()

  // The claims' table of equal data has the answers that the finder is given below.
  spec equal = @pattern.as_pattern_at(in_place(@anchored)).equal
  prove every a, x in @pattern.nodes(), b, y in @pattern.nodes() {
    equal.nodes.has(a, b) == (a == b or is_found_equal(x, y))
  }

  prove every a, x in @pattern.edges(), b, y in @pattern.edges() {
    equal.edges.has(a, b) == (a == b or is_found_equal(x.2, y.2))
  }

  // What stays in its place keeps its data, even if that's a NaN.
  @finder.step(
    (a, b) => are_equal(@pattern.nodes()[a], @pattern.nodes()[b]) or a == b,
    (a, b) => are_equal(@pattern.edges()[a].2, @pattern.edges()[b].2) or a == b,
  )

  @steps_taken += 1
}

// Whether the symmetries have been worked out.
pub fn Symmetries.is_finished(self) -> Bool { @finder.is_finished() }

fn are_equal<T: Equal>(a: T, b: T) -> Bool { a == b }
