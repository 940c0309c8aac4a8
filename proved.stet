// SPEC.md's promises, as claims about whole searches that use only what a caller can. Nothing calls
// these. They're proved for any predicates that always give the same answers.

import ./subgraph { Answers, Embedding, Fits, Graph, Mode, Problem, Search, runs_agree }

type IntGraph = Graph<Int, Int>

// A search comes to an end, and by then it has given exactly the embeddings, and each of them once.
pub fn gives_every_embedding_once(
  pattern: IntGraph,
  target: IntGraph,
  mode: Mode,
  nodes_match: pure fn(Int, Int) -> Bool,
  edges_match: pure fn(Int, Int) -> Bool,
) -> List<Embedding> {
  spec answers = answers_of(pattern, target, nodes_match, edges_match)
  spec problem = Problem {
    pattern: pattern.outline(),
    target: target.outline(),
    is_induced: mode == :induced,
    answers,
  }

  claim terminates
  claim succeeds == (pattern.is_directed == target.is_directed)
  claim every nodes: List<Int> {
    if succeeds { result.has(nodes) == problem.is_embedding(nodes) }
  }

  claim if succeeds { result.all_distinct(nodes => nodes) }

  var search = Search.new(pattern, target, mode), found = List<Embedding>()
  prove search.agrees(answers, nodes_match, edges_match)
  while search.next(nodes_match, edges_match) is some(embedding) {
    invariant search.is_for(pattern, target, mode) and search.is_on_track(answers)
    invariant found == search.given and found.all_distinct(nodes => nodes)
    decreases search.max_steps_left()

    found.push(embedding)
  }

  found
}

// With any budgets, a search gives the start of what it would have given without a pause, and once
// it says that it has finished, all of it.
pub fn pausing_never_changes_the_sequence(
  pattern: IntGraph,
  target: IntGraph,
  mode: Mode,
  budgets: [Size],
  nodes_match: pure fn(Int, Int) -> Bool,
  edges_match: pure fn(Int, Int) -> Bool,
) -> ProofOnly<Bool> {
  spec answers = answers_of(pattern, target, nodes_match, edges_match)

  claim succeeds == (pattern.is_directed == target.is_directed)
  claim if succeeds { result }

  var whole = Search.new(pattern, target, mode), expected = List<Embedding>()
  var paused = copy whole, seen = List<Embedding>(), has_finished = false
  prove whole.agrees(answers, nodes_match, edges_match)
  while whole.next(nodes_match, edges_match) is some(embedding) {
    invariant whole.is_on_track(answers) and expected == whole.given

    expected.push(embedding)
  }

  for budget in budgets {
    invariant paused.is_on_track(answers) and seen == paused.given
    invariant if has_finished { paused.is_finished() }

    match take paused.advance(budget, nodes_match, edges_match) {
      :found(embedding) => seen.push(embedding)
      :out_of_steps => {}
      :finished => has_finished = true
    }
  }

  proof runs_agree(whole, paused, answers)
  proof runs_agree(paused, whole, answers)
  proof_only(seen.is_prefix_of(expected) and if has_finished { seen == expected })
}

spec fn answers_of(
  pattern: IntGraph,
  target: IntGraph,
  nodes_match: pure fn(Int, Int) -> Bool,
  edges_match: pure fn(Int, Int) -> Bool,
) -> Answers {
  Answers {
    nodes: Fits { rows: pattern.nodes().map(a => target.nodes().map(b => nodes_match(a, b))) },
    edges: Fits { rows: pattern.edges().map(a => target.edges().map(b => edges_match(a.2, b.2))) },
  }
}
