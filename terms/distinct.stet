// The terms that claims about Symmetries and a DistinctSearch are stated in. Only proofs use them,
// and most are as a Search's. core/repeats.stet says what a repeat is.

part of subgraph

pub spec fn Symmetries.is_for(self, pattern: Graph<N, E>) -> Bool { identical(@pattern, pattern) }

// Whether they also serve searches with this anchor, or with none.
pub spec fn Symmetries.is_at(self, pattern: Graph<N, E>, anchor: Anchor?) -> Bool {
  @is_for(pattern) and @anchored == anchor?.pattern_node
}

pub spec fn Symmetries.max_steps_left(self) -> Int { @finder.max_steps_left() }

spec fn Search.as_pattern<PatternNode: Owned + Equal, PatternEdge: Owned + Equal, Node: Owned, Edge: Owned>(
  self,
) -> Pattern {
  @pattern.as_pattern_at(@anchor)
}

spec fn are_orbits_of(orbits: Orbits, pattern: Pattern, order: [Int]) -> Bool {
  orbits.known_from == 0
    and if pattern.is_valid() {
      is_order_of(order, pattern) and orbits.are_right(pattern, order)
    }
}

pub spec fn DistinctSearch.given(self) -> [Embedding] { @search.given }

pub spec fn DistinctSearch.agrees<PatternNode: Owned + Equal, PatternEdge: Owned + Equal, Node: Owned, Edge: Owned, E>(
  self,
  answers: Answers,
  nodes_match: fn(PatternNode, Node) -> Bool fails E,
  edges_match: fn(PatternEdge, Edge) -> Bool fails E,
) -> Bool {
  @search.agrees(answers, nodes_match, edges_match)
}

pub spec fn DistinctSearch.is_for(
  self,
  pattern: Graph<PatternNode, PatternEdge>,
  target: Graph<Node, Edge>,
  mode: Mode,
) -> Bool {
  @is_at(pattern, target, mode, none)
}

pub spec fn DistinctSearch.is_at(
  self,
  pattern: Graph<PatternNode, PatternEdge>,
  target: Graph<Node, Edge>,
  mode: Mode,
  anchor: Anchor?,
) -> Bool {
  @search.is_at(pattern, target, mode, anchor)
    and @search.matcher.order() == pattern.matching_order_at(anchor)
}

pub spec fn DistinctSearch.is_run_of(
  self,
  other: DistinctSearch<PatternNode, PatternEdge, Node, Edge>,
) -> Bool {
  @search.is_run_of(other.search)
}

pub spec fn DistinctSearch.is_on_track(self, answers: Answers) -> Bool {
  if @pending is none {
    @search.is_on_track_for(@orbits, answers)
  } else {
    @search.is_on_track(answers)
  }
}

pub spec fn DistinctSearch.max_steps_left(self) -> Int {
  @search.max_steps_left()
    + if @pending is some(symmetries) { symmetries.max_steps_left() } else { 0 }
}

// Whether it's on track and has taken no step. If its pattern is too large, it needs none.
spec fn DistinctSearch.is_new(self) -> Bool {
  (pattern, target) = (@search.pattern, @search.target)
  @steps_taken == 0
    and @given() == []
    and (every answers: Answers { @is_on_track(answers) })
    and if pattern.nodes().size > target.nodes().size
        or pattern.edges().size > target.edges().size {
          @is_finished()
        }
}

// Whether the predicates answer alike for the pattern's equal data.
pub spec fn DistinctSearch.suits(self, answers: Answers) -> Bool {
  @search.as_pattern().suits(@search.problem(answers))
}
