// Lemmas about whole searches, which proved.stet and a caller's own proofs can use.

part of subgraph

// Two runs of one search, however they were paused, have given the same embeddings in the same
// order, as far as both have got.
pub proof fn runs_agree<PatternNode: Owned, PatternEdge: Owned, Node: Owned, Edge: Owned>(
  a: Search<PatternNode, PatternEdge, Node, Edge>,
  b: Search<PatternNode, PatternEdge, Node, Edge>,
  answers: Answers,
) {
  require a.is_run_of(b), a.is_on_track(answers), b.is_on_track(answers)

  claim a.given.is_prefix_of(b.given) or b.given.is_prefix_of(a.given)
  claim if a.is_finished() { b.given.is_prefix_of(a.given) }

  only_one_start(a.matcher.order(), a.given, b.given, min(a.given.size, b.given.size))
  if a.is_finished() and a.given.size < b.given.size { prove a.given.has(b.given[a.given.size]) }
}

// An anchor rules out just the embeddings that don't meet it.
pub proof fn anchor_only_narrows(problem: Problem, anchor: Anchor?) {
  require problem.anchor is none

  claim every nodes: Embedding {
    Problem { ..problem, anchor }.is_embedding(nodes)
      == (problem.is_embedding(nodes) and meets(nodes, anchor))
  }
}

// A search that's on track has given only embeddings. It has given the first of each occurrence, or
// will.
proof fn no_first_is_lost<PatternNode: Owned + Equal, PatternEdge: Owned + Equal, Node: Owned, Edge: Owned>(
  distinct: DistinctSearch<PatternNode, PatternEdge, Node, Edge>,
  answers: Answers,
) {
  require distinct.is_on_track(answers)

  spec search = distinct.search
  spec problem = search.problem(answers)
  spec pattern = search.as_pattern()
  spec order = search.matcher.order()

  claim every embedding in search.given { problem.is_embedding(embedding) }
  claim every nodes: Embedding {
    if distinct.suits(answers) and problem.is_embedding(nodes) and pattern.is_first(order, nodes) {
      search.given.has(nodes) or search.matcher.is_ahead(nodes)
    }
  } by {
    if distinct.pending is none {
      first_is_lowest(pattern, order, nodes)
      lowest_is_kept(distinct.orbits, pattern, problem, order, nodes)
    }
  }
}

// A finished search has given exactly one embedding of each occurrence.
pub proof fn each_occurrence_is_given_once<PatternNode: Owned + Equal, PatternEdge: Owned + Equal, Node: Owned, Edge: Owned>(
  distinct: DistinctSearch<PatternNode, PatternEdge, Node, Edge>,
  answers: Answers,
) {
  require distinct.is_finished(), distinct.is_on_track(answers), distinct.suits(answers)

  spec given = distinct.given()
  spec problem = distinct.search.problem(answers)
  spec pattern = distinct.search.as_pattern()
  spec order = distinct.search.matcher.order()

  claim every embedding in given { problem.is_embedding(embedding) }
  claim every nodes: Embedding {
    if problem.is_embedding(nodes) {
      any first in given { pattern.is_repeat(first, nodes) }
    }
  } by {
    has_a_first(pattern, problem, order, nodes)
    prove every first: Numbers {
      if problem.is_embedding(first.items) and pattern.is_first(order, first.items) {
        any same in given { same == first.items }
      }
    }
  }

  claim every later in 0..given.size, earlier in 0..later {
    not pattern.is_repeat(given[earlier], given[later])
  } by {
    first_follows_no_repeat(pattern, order, given[earlier], given[later])
  }

  no_first_is_lost(distinct, answers)
}

// It has given just those of a plain search's embeddings that repeat no earlier one, and in the
// same order.
pub proof fn only_repeats_are_left_out<PatternNode: Owned + Equal, PatternEdge: Owned + Equal, Node: Owned, Edge: Owned>(
  distinct: DistinctSearch<PatternNode, PatternEdge, Node, Edge>,
  plain: Search<PatternNode, PatternEdge, Node, Edge>,
  answers: Answers,
) {
  require distinct.is_finished(), distinct.is_on_track(answers), distinct.suits(answers)
  require plain.is_finished(), plain.is_on_track(answers), plain.is_run_of(distinct.search)

  spec problem = plain.problem(answers)
  spec pattern = plain.as_pattern()
  spec order = plain.matcher.order()
  spec all = plain.given
  spec given = distinct.given()

  claim every embedding in given { all.has(embedding) }
  claim every at, nodes in all {
    given.has(nodes) == every earlier in 0..at { not pattern.is_repeat(all[earlier], nodes) }
  }

  claim every later in 0..given.size, earlier in 0..later, a, x in all, b, y in all {
    if x == given[earlier] and y == given[later] { a < b }
  } by {
    only_one_comes_first(order, x, y)
  }

  no_first_is_lost(distinct, answers)

  firsts_are_earliest(pattern, problem, order, Found { items: all })
}

// As `runs_agree`, for two runs of one distinct search.
pub proof fn distinct_runs_agree<PatternNode: Owned + Equal, PatternEdge: Owned + Equal, Node: Owned, Edge: Owned>(
  a: DistinctSearch<PatternNode, PatternEdge, Node, Edge>,
  b: DistinctSearch<PatternNode, PatternEdge, Node, Edge>,
  answers: Answers,
) {
  require a.is_run_of(b), a.suits(answers), a.is_on_track(answers), b.is_on_track(answers)

  claim a.given().is_prefix_of(b.given()) or b.given().is_prefix_of(a.given())
  claim if a.is_finished() { b.given().is_prefix_of(a.given()) }

  no_first_is_lost(a, answers)
  no_first_is_lost(b, answers)
  (first, second) = (a.given(), b.given())
  only_one_start(a.search.matcher.order(), first, second, min(first.size, second.size))
  if a.is_finished() and first.size < second.size { prove first.has(second[first.size]) }
}

// Among the embeddings that meet an anchor, the symmetries that leave its node in place make just
// the same repeats as all of them do.
pub proof fn anchor_keeps_repeats<N: Owned + Equal, E: Owned + Equal>(
  pattern: Graph<N, E>,
  problem: Problem,
) {
  require problem.pattern == pattern.outline()

  claim every nodes: Embedding, other: Embedding {
    if problem.is_embedding(nodes) and problem.is_embedding(other) {
      pattern.as_pattern_at(problem.anchor).is_repeat(nodes, other)
        == pattern.as_pattern().is_repeat(nodes, other)
    }
  } by {
    anchored_is_repeat(pattern.as_pattern(), problem.anchor, nodes, other)
  }
}
