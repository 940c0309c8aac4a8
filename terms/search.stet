// The terms that claims about a Search are stated in. Only proofs use them. core/rules.stet says
// what an embedding is, and proved.stet shows how to use these.

part of subgraph

pub type Answers = rules.Answers
pub type Fits = fits.Fits
pub type Outline = outline.Outline
pub type Pattern = repeats.Pattern
pub type Problem = rules.Problem

// What an anchor is refused for, if anything. The pattern's node is named before the target's.
spec fn missing_node<PatternNode: Owned, PatternEdge: Owned, Node: Owned, Edge: Owned>(
  pattern: Graph<PatternNode, PatternEdge>,
  target: Graph<Node, Edge>,
  anchor: Anchor,
) -> UnknownAnchor? {
  if not 0 <= anchor.pattern_node < pattern.nodes().size {
    UnknownAnchor.pattern_node(anchor.pattern_node)
  } else if not 0 <= anchor.target_node < target.nodes().size {
    UnknownAnchor.target_node(anchor.target_node)
  } else {
    none
  }
}

// Whether it's on track and has taken no step. If its pattern is too large, it needs none.
spec fn Search.is_new(self) -> Bool {
  @steps_taken == 0
    and @given == []
    and @matcher.order() == @pattern.matching_order_at(@anchor)
    and @matcher.chosen() == []
    and (every answers: Answers { @is_on_track(answers) })
    and if @pattern.nodes().size > @target.nodes().size
        or @pattern.edges().size > @target.edges().size {
          @is_finished()
        }
}

// Whether `embedding` is one-to-one, meets any anchor, wasn't among those given `earlier`, and now
// follows them.
spec fn Search.has_just_given(self, embedding: [Int], earlier: [Embedding]) -> Bool {
  is_one_to_one(embedding, @pattern.nodes().size, @target.nodes().size)
    and meets(embedding, @anchor)
    and not earlier.has(embedding)
    and @given == earlier + [embedding]
}

// Whether each answer that the predicates give about these graphs is the one in `answers`.
pub spec fn Search.agrees<PatternNode: Owned, PatternEdge: Owned, Node: Owned, Edge: Owned, E>(
  self,
  answers: Answers,
  nodes_match: fn(PatternNode, Node) -> Bool fails E,
  edges_match: fn(PatternEdge, Edge) -> Bool fails E,
) -> Bool {
  (every a, wanted in @pattern.nodes(), b, offered in @target.nodes() {
    if nodes_match(wanted, offered) returns answer { answer == answers.nodes.has(a, b) }
  })
    and every a, wanted in @pattern.edges(), b, offered in @target.edges() {
      if edges_match(wanted.2, offered.2) returns answer { answer == answers.edges.has(a, b) }
    }
}

pub spec fn Search.is_for(
  self,
  pattern: Graph<PatternNode, PatternEdge>,
  target: Graph<Node, Edge>,
  mode: Mode,
) -> Bool {
  @is_at(pattern, target, mode, none)
}

// The same, for a search that may have an anchor.
pub spec fn Search.is_at(
  self,
  pattern: Graph<PatternNode, PatternEdge>,
  target: Graph<Node, Edge>,
  mode: Mode,
  anchor: Anchor?,
) -> Bool {
  identical(@pattern, pattern)
    and identical(@target, target)
    and @is_induced == (mode == :induced)
    and @anchor == anchor
}

spec fn Search.mode(self) -> Mode {
  if @is_induced { :induced } else { :non_induced }
}

pub spec fn Search.problem(self, answers: Answers) -> Problem {
  Problem {
    pattern: @pattern.outline(),
    target: @target.outline(),
    is_induced: @is_induced,
    answers,
    anchor: @anchor,
  }
}

// Whether all that the search has given are embeddings, and every other one is still to come.
pub spec fn Search.is_on_track(self, answers: Answers) -> Bool {
  opaque

  @matcher.is_sound(answers)
    and (every embedding in @given { @problem(answers).is_embedding(embedding) })
    and every other: Embedding {
      if @problem(answers).is_embedding(other) { @given.has(other) or @matcher.is_ahead(other) }
    }
}

// The same, except that only those that the orbits keep have to come.
spec fn Search.is_on_track_for(self, orbits: Orbits, answers: Answers) -> Bool {
  opaque

  @matcher.is_sound(answers)
    and (every embedding in @given { @problem(answers).is_embedding(embedding) })
    and every other: Embedding {
      if orbits.keep(@problem(answers), @matcher.order(), other) {
        @given.has(other) or @matcher.is_ahead(other)
      }
    }
}

// A bound on the steps that the search can still take. It's exponential in the pattern's size.
pub spec fn Search.max_steps_left(self) -> Int { @matcher.max_steps_left() }

// Whether both have the same graphs, mode, anchor and order, however far each has got.
pub spec fn Search.is_run_of(self, other: Search<PatternNode, PatternEdge, Node, Edge>) -> Bool {
  identical(@pattern, other.pattern)
    and identical(@target, other.target)
    and @is_induced == other.is_induced
    and @anchor == other.anchor
    and @matcher.order() == other.matcher.order()
}
