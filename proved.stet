// The promises of SPEC.md and NOTES.md, as claims about whole searches that use only what a caller
// can. Nothing calls these. They're proved for any predicates that always give the same answers.

import ./subgraph {
  Answers, DistinctSearch, Embedding, Fits, Graph, Mode, Problem, Search, Symmetries,
  distinct_runs_agree, each_occurrence_is_given_once, only_repeats_are_left_out, runs_agree,
}

type IntGraph = Graph<Int, Int>

// A search comes to an end, and by then it has given exactly the embeddings, and each of them once.
pub fn gives_every_embedding_once(
  pattern: IntGraph,
  target: IntGraph,
  mode: Mode,
  nodes_match: pure fn(Int, Int) -> Bool,
  edges_match: pure fn(Int, Int) -> Bool,
) -> List<Embedding> {
  spec answers = answers_of(pattern, target, nodes_match, edges_match)
  spec problem = Problem {
    pattern: pattern.outline(),
    target: target.outline(),
    is_induced: mode == :induced,
    answers,
  }

  claim terminates
  claim succeeds == (pattern.is_directed == target.is_directed)
  claim every nodes: List<Int> {
    if succeeds { result.has(nodes) == problem.is_embedding(nodes) }
  }

  claim if succeeds { result.all_distinct(nodes => nodes) }

  var search = Search.new(pattern, target, mode), found = List<Embedding>()
  prove search.agrees(answers, nodes_match, edges_match)
  while search.next(nodes_match, edges_match) is some(embedding) {
    invariant search.is_for(pattern, target, mode) and search.is_on_track(answers)
    invariant found == search.given and found.all_distinct(nodes => nodes)
    decreases search.max_steps_left()

    found.push(embedding)
  }

  found
}

// With any budgets, a search gives the start of what it would have given without a pause, and once
// it says that it has finished, all of it.
pub fn pausing_never_changes_the_sequence(
  pattern: IntGraph,
  target: IntGraph,
  mode: Mode,
  budgets: [Size],
  nodes_match: pure fn(Int, Int) -> Bool,
  edges_match: pure fn(Int, Int) -> Bool,
) -> ProofOnly<Bool> {
  spec answers = answers_of(pattern, target, nodes_match, edges_match)

  claim succeeds == (pattern.is_directed == target.is_directed)
  claim if succeeds { result }

  var whole = Search.new(pattern, target, mode), expected = List<Embedding>()
  var paused = copy whole, seen = List<Embedding>(), has_finished = false
  prove whole.agrees(answers, nodes_match, edges_match)
  while whole.next(nodes_match, edges_match) is some(embedding) {
    invariant whole.is_on_track(answers) and expected == whole.given

    expected.push(embedding)
  }

  for budget in budgets {
    invariant paused.is_on_track(answers) and seen == paused.given
    invariant if has_finished { paused.is_finished() }

    match take paused.advance(budget, nodes_match, edges_match) {
      :found(embedding) => seen.push(embedding)
      :out_of_steps => {}
      :finished => has_finished = true
    }
  }

  proof runs_agree(whole, paused, answers)
  proof runs_agree(paused, whole, answers)
  proof_only(seen.is_prefix_of(expected) and if has_finished { seen == expected })
}

// A distinct search comes to an end, and by then it has given exactly one embedding of each
// occurrence. It has lost none, and repeated none.
pub fn gives_every_occurrence_once(
  pattern: IntGraph,
  target: IntGraph,
  mode: Mode,
  nodes_match: pure fn(Int, Int) -> Bool,
  edges_match: pure fn(Int, Int) -> Bool,
) -> List<Embedding> {
  spec answers = answers_of(pattern, target, nodes_match, edges_match)
  spec problem = Problem {
    pattern: pattern.outline(),
    target: target.outline(),
    is_induced: mode == :induced,
    answers,
  }

  claim terminates
  claim succeeds == (pattern.is_directed == target.is_directed)
  claim if succeeds {
    every nodes in result { problem.is_embedding(nodes) }
  }

  claim every nodes: List<Int> {
    if succeeds and problem.is_embedding(nodes) {
      any given in result { pattern.as_pattern().is_repeat(given, nodes) }
    }
  }

  claim if succeeds {
    every later in 0..result.size, earlier in 0..later {
      not pattern.as_pattern().is_repeat(result[earlier], result[later])
    }
  }

  var search = DistinctSearch.new(pattern, target, mode), found = List<Embedding>()
  prove search.agrees(answers, nodes_match, edges_match)
  proof numbers_suit(pattern, target, mode, nodes_match, edges_match)
  while search.next(nodes_match, edges_match) is some(embedding) {
    invariant search.is_for(pattern, target, mode)
      and search.is_on_track(answers)
      and found == search.given()
    decreases search.max_steps_left()

    found.push(embedding)
  }

  proof each_occurrence_is_given_once(search, answers)
  found
}

// It gives what the plain search does, in the same order, less each embedding that repeats an
// earlier one.
pub fn leaves_out_just_the_repeats(
  pattern: IntGraph,
  target: IntGraph,
  mode: Mode,
  nodes_match: pure fn(Int, Int) -> Bool,
  edges_match: pure fn(Int, Int) -> Bool,
) -> (List<Embedding>, List<Embedding>) {
  spec answers = answers_of(pattern, target, nodes_match, edges_match)

  claim succeeds == (pattern.is_directed == target.is_directed)
  claim if succeeds {
    (all, kept) = result
    (every nodes in kept { all.has(nodes) })
      and (every at, nodes in all {
        kept.has(nodes)
          == every earlier in 0..at { not pattern.as_pattern().is_repeat(all[earlier], nodes) }
      })
      and every later in 0..kept.size, earlier in 0..later, a, x in all, b, y in all {
        if x == kept[earlier] and y == kept[later] { a < b }
      }
  }

  var plain = Search.new(pattern, target, mode), embeddings = List<Embedding>()
  var distinct = DistinctSearch.new(pattern, target, mode), firsts = List<Embedding>()
  prove plain.agrees(answers, nodes_match, edges_match)
    and distinct.agrees(answers, nodes_match, edges_match)
  proof numbers_suit(pattern, target, mode, nodes_match, edges_match)
  spec first_plain = plain
  while plain.next(nodes_match, edges_match) is some(embedding) {
    invariant plain.is_run_of(first_plain)
      and plain.is_on_track(answers)
      and embeddings == plain.given

    embeddings.push(embedding)
  }

  while distinct.next(nodes_match, edges_match) is some(embedding) {
    invariant distinct.is_for(pattern, target, mode)
      and distinct.is_on_track(answers)
      and firsts == distinct.given()

    firsts.push(embedding)
  }

  proof only_repeats_are_left_out(distinct, plain, answers)
  (embeddings, firsts)
}

// Nor do its answers depend on its pauses, or on how far its symmetries were worked out before.
pub fn pausing_never_changes_a_distinct_sequence(
  pattern: IntGraph,
  target: IntGraph,
  mode: Mode,
  symmetry_budgets: [Size],
  budgets: [Size],
  nodes_match: pure fn(Int, Int) -> Bool,
  edges_match: pure fn(Int, Int) -> Bool,
) -> ProofOnly<Bool> {
  spec answers = answers_of(pattern, target, nodes_match, edges_match)

  claim succeeds == (pattern.is_directed == target.is_directed)
  claim if succeeds { result }

  var whole = DistinctSearch.new(pattern, target, mode), expected = List<Embedding>()
  prove whole.agrees(answers, nodes_match, edges_match)
  proof numbers_suit(pattern, target, mode, nodes_match, edges_match)
  while whole.next(nodes_match, edges_match) is some(embedding) {
    invariant whole.is_for(pattern, target, mode)
      and whole.is_on_track(answers)
      and expected == whole.given()

    expected.push(embedding)
  }

  var symmetries = Symmetries.new(pattern)
  for budget in symmetry_budgets { _ = symmetries.advance(budget) }
  var paused = DistinctSearch.with_symmetries(symmetries, target, mode)
  var seen = List<Embedding>(), has_finished = false
  for budget in budgets {
    invariant paused.is_for(pattern, target, mode)
      and paused.is_on_track(answers)
      and seen == paused.given()
    invariant if has_finished { paused.is_finished() }

    match take paused.advance(budget, nodes_match, edges_match) {
      :found(embedding) => seen.push(embedding)
      :out_of_steps => {}
      :finished => has_finished = true
    }
  }

  proof distinct_runs_agree(whole, paused, answers)
  proof distinct_runs_agree(paused, whole, answers)
  proof_only(seen.is_prefix_of(expected) and if has_finished { seen == expected })
}

// Equal numbers are the same number, so any predicates answer alike for them.
proof fn numbers_suit(
  pattern: IntGraph,
  target: IntGraph,
  mode: Mode,
  nodes_match: pure fn(Int, Int) -> Bool,
  edges_match: pure fn(Int, Int) -> Bool,
) {
  require pattern.is_directed == target.is_directed

  spec answers = answers_of(pattern, target, nodes_match, edges_match)
  spec problem = Problem {
    pattern: pattern.outline(),
    target: target.outline(),
    is_induced: mode == :induced,
    answers,
  }

  claim pattern.as_pattern().suits(problem)

  prove pattern.as_pattern().is_valid()
}

spec fn answers_of(
  pattern: IntGraph,
  target: IntGraph,
  nodes_match: pure fn(Int, Int) -> Bool,
  edges_match: pure fn(Int, Int) -> Bool,
) -> Answers {
  Answers {
    nodes: Fits { rows: pattern.nodes().map(a => target.nodes().map(b => nodes_match(a, b))) },
    edges: Fits { rows: pattern.edges().map(a => target.edges().map(b => edges_match(a.2, b.2))) },
  }
}
