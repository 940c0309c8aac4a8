// The promises of SPEC.md and NOTES.md, as claims about whole searches that use only what a caller
// can. Nothing calls these. They're proved for any predicates that always give the same answers,
// and for any anchor or none. Embeddings and repeats are those of the graphs, without the anchor.

import ./subgraph {
  Anchor, Answers, DistinctSearch, Embedding, Fits, Graph, Mode, Problem, Search, Symmetries,
  anchor_keeps_repeats, anchor_only_narrows, distinct_runs_agree, each_occurrence_is_given_once,
  only_repeats_are_left_out, runs_agree,
}

type IntGraph = Graph<Int, Int>

// A search comes to an end, and by then it has given exactly the embeddings that are at its anchor,
// and each of them once.
pub fn gives_every_embedding_once(
  pattern: IntGraph,
  target: IntGraph,
  mode: Mode,
  anchor: Anchor?,
  nodes_match: pure fn(Int, Int) -> Bool,
  edges_match: pure fn(Int, Int) -> Bool,
) -> List<Embedding> {
  spec answers = answers_of(pattern, target, nodes_match, edges_match)
  spec problem = Problem {
    pattern: pattern.outline(),
    target: target.outline(),
    is_induced: mode == :induced,
    answers,
  }

  claim terminates
  claim succeeds == can_start(pattern, target, anchor)
  claim every nodes: List<Int> {
    if succeeds {
      result.has(nodes) == (problem.is_embedding(nodes) and is_at(nodes, anchor))
    }
  }

  claim if succeeds { result.all_distinct(nodes => nodes) }

  var search = start(pattern, target, mode, anchor), found = List<Embedding>()
  prove search.agrees(answers, nodes_match, edges_match)
  while search.next(nodes_match, edges_match) is some(embedding) {
    invariant search.is_at(pattern, target, mode, anchor) and search.is_on_track(answers)
    invariant found == search.given and found.all_distinct(nodes => nodes)
    decreases search.max_steps_left()

    found.push(embedding)
  }

  proof anchor_only_narrows(problem, anchor)
  found
}

// With any budgets, a search gives the start of what it would have given without a pause, and once
// it says that it has finished, all of it.
pub fn pausing_never_changes_the_sequence(
  pattern: IntGraph,
  target: IntGraph,
  mode: Mode,
  anchor: Anchor?,
  budgets: [Size],
  nodes_match: pure fn(Int, Int) -> Bool,
  edges_match: pure fn(Int, Int) -> Bool,
) -> ProofOnly<Bool> {
  spec answers = answers_of(pattern, target, nodes_match, edges_match)

  claim succeeds == can_start(pattern, target, anchor)
  claim if succeeds { result }

  var whole = start(pattern, target, mode, anchor), expected = List<Embedding>()
  var paused = copy whole, seen = List<Embedding>(), has_finished = false
  prove whole.agrees(answers, nodes_match, edges_match)
  while whole.next(nodes_match, edges_match) is some(embedding) {
    invariant whole.is_on_track(answers) and expected == whole.given

    expected.push(embedding)
  }

  for budget in budgets {
    invariant paused.is_on_track(answers) and seen == paused.given
    invariant if has_finished { paused.is_finished() }

    match take paused.advance(budget, nodes_match, edges_match) {
      :found(embedding) => seen.push(embedding)
      :out_of_steps => {}
      :finished => has_finished = true
    }
  }

  proof runs_agree(whole, paused, answers)
  proof runs_agree(paused, whole, answers)
  proof_only(seen.is_prefix_of(expected) and if has_finished { seen == expected })
}

// A distinct search comes to an end, and by then it has given exactly one embedding of each
// occurrence that has any at its anchor. It has lost none, and repeated none.
pub fn gives_every_occurrence_once(
  pattern: IntGraph,
  target: IntGraph,
  mode: Mode,
  anchor: Anchor?,
  nodes_match: pure fn(Int, Int) -> Bool,
  edges_match: pure fn(Int, Int) -> Bool,
) -> List<Embedding> {
  spec answers = answers_of(pattern, target, nodes_match, edges_match)
  spec problem = Problem {
    pattern: pattern.outline(),
    target: target.outline(),
    is_induced: mode == :induced,
    answers,
  }

  claim terminates
  claim succeeds == can_start(pattern, target, anchor)
  claim if succeeds {
    every nodes in result { problem.is_embedding(nodes) and is_at(nodes, anchor) }
  }

  claim every nodes: List<Int> {
    if succeeds and problem.is_embedding(nodes) and is_at(nodes, anchor) {
      any given in result { pattern.as_pattern().is_repeat(given, nodes) }
    }
  }

  claim if succeeds {
    every later in 0..result.size, earlier in 0..later {
      not pattern.as_pattern().is_repeat(result[earlier], result[later])
    }
  }

  var search = start_distinct(pattern, target, mode, anchor), found = List<Embedding>()
  prove search.agrees(answers, nodes_match, edges_match)
  proof numbers_suit(pattern, target, mode, anchor, nodes_match, edges_match)
  while search.next(nodes_match, edges_match) is some(embedding) {
    invariant search.is_at(pattern, target, mode, anchor)
      and search.is_on_track(answers)
      and found == search.given()
    decreases search.max_steps_left()

    found.push(embedding)
  }

  proof each_occurrence_is_given_once(search, answers)
  proof anchor_only_narrows(problem, anchor)
  proof anchor_keeps_repeats(pattern, Problem { ..problem, anchor })
  found
}

// It gives what the plain search does, in the same order, less each embedding that repeats an
// earlier one.
pub fn leaves_out_just_the_repeats(
  pattern: IntGraph,
  target: IntGraph,
  mode: Mode,
  anchor: Anchor?,
  nodes_match: pure fn(Int, Int) -> Bool,
  edges_match: pure fn(Int, Int) -> Bool,
) -> (List<Embedding>, List<Embedding>) {
  spec answers = answers_of(pattern, target, nodes_match, edges_match)

  claim succeeds == can_start(pattern, target, anchor)
  claim if succeeds {
    (all, kept) = result
    (every nodes in kept { all.has(nodes) })
      and (every at, nodes in all {
        kept.has(nodes)
          == every earlier in 0..at { not pattern.as_pattern().is_repeat(all[earlier], nodes) }
      })
      and every later in 0..kept.size, earlier in 0..later, a, x in all, b, y in all {
        if x == kept[earlier] and y == kept[later] { a < b }
      }
  }

  var plain = start(pattern, target, mode, anchor), embeddings = List<Embedding>()
  var distinct = start_distinct(pattern, target, mode, anchor), firsts = List<Embedding>()
  prove plain.agrees(answers, nodes_match, edges_match)
    and distinct.agrees(answers, nodes_match, edges_match)
  proof numbers_suit(pattern, target, mode, anchor, nodes_match, edges_match)
  spec first_plain = plain
  while plain.next(nodes_match, edges_match) is some(embedding) {
    invariant plain.is_run_of(first_plain)
      and plain.is_on_track(answers)
      and embeddings == plain.given

    embeddings.push(embedding)
  }

  while distinct.next(nodes_match, edges_match) is some(embedding) {
    invariant distinct.is_at(pattern, target, mode, anchor)
      and distinct.is_on_track(answers)
      and firsts == distinct.given()

    firsts.push(embedding)
  }

  proof only_repeats_are_left_out(distinct, plain, answers)
  proof anchor_keeps_repeats(pattern, plain.problem(answers))
  (embeddings, firsts)
}

// Nor do its answers depend on its pauses, or on how far its symmetries were worked out before, or
// for which node.
pub fn pausing_never_changes_a_distinct_sequence(
  pattern: IntGraph,
  target: IntGraph,
  mode: Mode,
  anchor: Anchor?,
  symmetry_node: Int?,
  symmetry_budgets: [Size],
  budgets: [Size],
  nodes_match: pure fn(Int, Int) -> Bool,
  edges_match: pure fn(Int, Int) -> Bool,
) -> ProofOnly<Bool> {
  spec answers = answers_of(pattern, target, nodes_match, edges_match)

  claim succeeds
    == (can_start(pattern, target, anchor)
      and if symmetry_node is some(node) { 0 <= node < pattern.nodes().size })
  claim if succeeds { result }

  var whole = start_distinct(pattern, target, mode, anchor), expected = List<Embedding>()
  prove whole.agrees(answers, nodes_match, edges_match)
  proof numbers_suit(pattern, target, mode, anchor, nodes_match, edges_match)
  while whole.next(nodes_match, edges_match) is some(embedding) {
    invariant whole.is_at(pattern, target, mode, anchor)
      and whole.is_on_track(answers)
      and expected == whole.given()

    expected.push(embedding)
  }

  var symmetries = if symmetry_node is some(node) {
    Symmetries.anchored(pattern, node)
  } else {
    Symmetries.new(pattern)
  }

  for budget in symmetry_budgets { _ = symmetries.advance(budget) }
  var paused = if anchor is some(pair) {
    DistinctSearch.anchored_with_symmetries(symmetries, target, mode, pair)
  } else {
    DistinctSearch.with_symmetries(symmetries, target, mode)
  }

  var seen = List<Embedding>(), has_finished = false
  for budget in budgets {
    invariant paused.is_at(pattern, target, mode, anchor)
      and paused.is_on_track(answers)
      and seen == paused.given()
    invariant if has_finished { paused.is_finished() }

    match take paused.advance(budget, nodes_match, edges_match) {
      :found(embedding) => seen.push(embedding)
      :out_of_steps => {}
      :finished => has_finished = true
    }
  }

  proof distinct_runs_agree(whole, paused, answers)
  proof distinct_runs_agree(paused, whole, answers)
  proof_only(seen.is_prefix_of(expected) and if has_finished { seen == expected })
}

fn start(
  pattern: IntGraph,
  target: IntGraph,
  mode: Mode,
  anchor: Anchor?,
) -> Search<Int, Int, Int, Int> {
  pair = anchor else return Search.new(pattern, target, mode)
  Search.anchored(pattern, target, mode, pair)
}

fn start_distinct(
  pattern: IntGraph,
  target: IntGraph,
  mode: Mode,
  anchor: Anchor?,
) -> DistinctSearch<Int, Int, Int, Int> {
  pair = anchor else return DistinctSearch.new(pattern, target, mode)
  DistinctSearch.anchored(pattern, target, mode, pair)
}

spec fn can_start(pattern: IntGraph, target: IntGraph, anchor: Anchor?) -> Bool {
  pattern.is_directed == target.is_directed
    and if anchor is some(pair) {
      0 <= pair.pattern_node < pattern.nodes().size and 0 <= pair.target_node < target.nodes().size
    }
}

spec fn is_at(nodes: [Int], anchor: Anchor?) -> Bool {
  if anchor is some(pair) { nodes.get(pair.pattern_node) == pair.target_node }
}

// Equal numbers are the same number, so any predicates answer alike for them.
proof fn numbers_suit(
  pattern: IntGraph,
  target: IntGraph,
  mode: Mode,
  anchor: Anchor?,
  nodes_match: pure fn(Int, Int) -> Bool,
  edges_match: pure fn(Int, Int) -> Bool,
) {
  require can_start(pattern, target, anchor)

  spec answers = answers_of(pattern, target, nodes_match, edges_match)
  spec problem = Problem {
    pattern: pattern.outline(),
    target: target.outline(),
    is_induced: mode == :induced,
    answers,
    anchor,
  }

  claim pattern.as_pattern_at(anchor).suits(problem)

  prove pattern.as_pattern_at(anchor).is_valid()
}

spec fn answers_of(
  pattern: IntGraph,
  target: IntGraph,
  nodes_match: pure fn(Int, Int) -> Bool,
  edges_match: pure fn(Int, Int) -> Bool,
) -> Answers {
  Answers {
    nodes: Fits { rows: pattern.nodes().map(a => target.nodes().map(b => nodes_match(a, b))) },
    edges: Fits { rows: pattern.edges().map(a => target.edges().map(b => edges_match(a.2, b.2))) },
  }
}
