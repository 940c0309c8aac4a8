# subgraph

Where does this small graph occur inside that large one? This Stet package answers with the VF2 algorithm, one embedding at a time, for directed or undirected graphs that carry your own node and edge data.

Add it to a program with `stet add PATH/TO/THIS/FOLDER local/subgraph`.

```stet
import local/subgraph { Graph, Search }

fn main() {
  // A node is its data. An edge is two node numbers and its data, which here is a bond's order.
  carbonyl = Graph<Text, Int>.undirected(["C", "O"], [(0, 1, 2)])
  acetic_acid = Graph<Text, Int>.undirected(["C", "C", "O", "O"], [(0, 1, 1), (1, 2, 2), (1, 3, 1)])

  var search = Search.new(carbonyl, acetic_acid, :non_induced)
  loop {
    // The arguments are a budget of steps, a test for nodes and a test for edges.
    match search.advance(100_000, (a, b) => a == b, (a, b) => a == b) {
      :found(atoms) => Console.print("C is atom {atoms[0]}, and O is atom {atoms[1]}")
      :finished => break
      :out_of_steps => {
        Console.print("gave up, so there may be more")  // Another call would resume the search.
        break
      }
    }
  }
}
```

That prints `C is atom 1, and O is atom 2`. demo/main.stet goes on to count the groups in aspirin, each once, to find `x * x` in a dataflow graph, and to ask about one of its nodes. Run it with `stet run demo/main.stet`.

## Calls

| Call | What it does |
|-|-|
| `Graph.directed(nodes, edges)`, `Graph.undirected(nodes, edges)` | Makes a graph, which never changes. Nodes and edges are numbered by their positions. Use `()` for no data. It fails with `UnknownNode` if an edge names a node that isn't there. |
| `graph.nodes()`, `graph.edges()`, `graph.is_directed` | Gives back what the graph was made from. |
| `graph.edges_between(a, b)` | Lists the numbers of the edges from node a to node b, as between two nodes of an embedding. |
| `Search.new(pattern, target, mode)` | Sets up an `:induced` or `:non_induced` search. It fails with `MixedDirections` if only one graph is directed. |
| `search.advance(budget, nodes_match, edges_match)` | Takes at most `budget` steps, and returns `:found(embedding)`, `:out_of_steps` or `:finished`. |
| `search.next(nodes_match, edges_match)` | Returns the next embedding or none, with no budget. |
| `search.steps_taken`, `search.is_finished()` | Says how far it has got. For one budget over many calls, pass `total - search.steps_taken`. |
| `DistinctSearch.new(pattern, target, mode)` | Sets up a search that gives each occurrence once. It has all of a Search's calls, and needs pattern data that `==` can compare. |
| `Symmetries.new(pattern)` | Sets up the work on a pattern's symmetries, to be done once for many targets. |
| `symmetries.advance(budget)` | Takes at most `budget` steps of it, and returns `:out_of_steps` or `:finished`. It has `steps_taken` and `is_finished()` too. |
| `DistinctSearch.with_symmetries(symmetries, target, mode)` | Sets up a distinct search for their pattern. If they aren't finished, its first steps finish a copy of them. |
| `Search.anchored(pattern, target, mode, anchor)`, `DistinctSearch.anchored(pattern, target, mode, anchor)` | Sets up a search at one node. It also fails with `UnknownAnchor` if the anchor names a node that isn't there. |
| `search.restart_at(anchor)` | Makes any search a new one at that anchor, with the same graphs and mode, without the cost of setting up. It fails with `UnknownAnchor`, and then changes nothing. |
| `Symmetries.anchored(pattern, pattern_node)` | Sets up the work on symmetries for searches that anchor that pattern node. It fails with `UnknownAnchor` if there's no such node. |
| `DistinctSearch.anchored_with_symmetries(symmetries, target, mode, anchor)` | Sets up a distinct search for their pattern, at one node. |

An embedding is a `List<Int>`, whose item n is the target node for pattern node n. A search is an ordinary value, which you can store, or copy to come back to.

## What counts as a match
- Each pattern node gets its own target node, and each pattern edge gets its own target edge between those nodes. So two parallel edges in the pattern need two in the target, and a loop needs a loop.
- An induced match leaves no other edge among the matched nodes, whatever its data or direction.
- An embedding is a choice of nodes. A symmetric pattern matches the same nodes in several ways, unless the search is distinct. But several ways to pair parallel edges are one embedding.
- A predicate gets the pattern's data first and the target's second, and the two may have different types. It should give the same answers throughout a search. If it fails, the call fails, and the search can still be resumed.

## What counts as a repeat
A *symmetry* is a renumbering of the pattern's nodes that leaves it the same graph. Each node keeps equal data, and between any two nodes there are as many edges as before, in the same directions and with equal data. Loops count, and the order in which edges were listed doesn't. Two embeddings are the same *occurrence* if a symmetry turns one into the other.

A plain `Search` gives them all, so it finds a benzene ring 12 times: turned six ways, and each of those flipped. A `DistinctSearch` gives only the one that the plain search gives first, and keeps the plain search's order.

```stet
import local/subgraph { DistinctSearch, Graph, Symmetries }

fn main() {
  // Swapping this chain's ends is a symmetry, so [0, 1, 2] and [2, 1, 0] are one occurrence.
  chain = Graph<Text, Int>.undirected(["C", "C", "C"], [(0, 1, 1), (1, 2, 1)])
  ring = Graph<Text, Int>.undirected(["C", "C", "C"], [(0, 1, 1), (1, 2, 1), (2, 0, 1)])

  // For just one target, DistinctSearch.new(chain, ring, :non_induced) would do.
  var symmetries = Symmetries.new(chain)
  if symmetries.advance(100_000) is :out_of_steps { return }

  for molecule in [chain, ring] {
    var search = DistinctSearch.with_symmetries(symmetries, molecule, :non_induced)
    var found = List<List<Int>>()
    while search.next((a, b) => a == b, (a, b) => a == b) is some(atoms) { found.push(atoms) }
    Console.print("{found}")
  }
}
```

That prints `[[0, 1, 2]]`, and then `[[1, 0, 2], [0, 1, 2], [0, 2, 1]]`.

- Covering the same nodes isn't enough to be a repeat. Those last three each leave out a different bond of the ring.
- Only the pattern decides, and never the target or the predicates. So carbon–carbon occurs once in two joined carbons, but any–carbon occurs twice, even though "any" matches a carbon.
- Your predicates should answer alike for equal data. If they don't, occurrences may be missed, but the search still ends and gives nothing twice.

## Searching at one node
An *anchor* is a pattern node and a target node. An anchored search finds the pattern wherever it occurs with that pattern node on that target node, and nowhere else.

```stet
import local/subgraph { Anchor, Graph, Search }

fn main() {
  carbonyl = Graph<Text, Int>.undirected(["C", "O"], [(0, 1, 2)])
  glyoxal = Graph<Text, Int>.undirected(["O", "C", "C", "O"], [(0, 1, 2), (1, 2, 1), (2, 3, 2)])

  // Is the atom that was clicked the carbon of a carbonyl?
  for clicked in [2, 3, 4] {
    anchor = Anchor { pattern_node: 0, target_node: clicked }
    var search = Search.anchored(carbonyl, glyoxal, :non_induced, anchor) catch e {
      Console.print("{e}")
      continue
    }

    while search.next((a, b) => a == b, (a, b) => a == b) is some(atoms) {
      Console.print("{atoms}")
    }
  }
}
```

That prints `[2, 3]` for atom 2, nothing for atom 3, and then `the anchor names node 4, which isn't in the target`.

- The anchored pair still has to pass `nodes_match`. If it doesn't, the search finishes with no answers in two steps. So does a distinct one, which tries its anchor before it works on any symmetries.
- The anchored node is matched first, so answers may come in another order than with no anchor. Item n is still the target node for pattern node n.
- With a connected pattern, the search looks only near the anchor, and distant parts of the target cost no steps. Setting it up still takes time in proportion to the target's nodes, which is about a millisecond for a million, so restart one search to ask at many nodes.
- `UnknownAnchor` is `:pattern_node(n)` or `:target_node(n)`. If both nodes are missing it's the pattern's, and `MixedDirections` comes before either.
- A distinct search gives what the anchored plain one does, less the repeats. So it finds a benzene ring once at each of its six atoms.
- To ask in many targets, work the symmetries out once with `Symmetries.anchored`. They save steps only for searches that anchor the same pattern node, and those from `Symmetries.new` only for searches with no anchor. A search that's given any others has the same answers, but its first steps work out its own.

### Asking at every node
Set up one search, and restart it at each node. All of that takes time in proportion to the target's size and the steps taken. A `DistinctSearch` is used in just the same way.

```stet
import local/subgraph { Anchor, Graph, Search }

fn main() {
  carbonyl = Graph<Text, Int>.undirected(["C", "O"], [(0, 1, 2)])
  glyoxal = Graph<Text, Int>.undirected(["O", "C", "C", "O"], [(0, 1, 2), (1, 2, 1), (2, 3, 2)])

  var search = Search.new(carbonyl, glyoxal, :non_induced)
  for atom in 0..glyoxal.nodes().size {
    search.restart_at(Anchor { pattern_node: 0, target_node: atom })
    if search.next((a, b) => a == b, (a, b) => a == b) is some(atoms) { Console.print("{atoms}") }
  }
}
```

That prints `[1, 0]` and `[2, 3]`.

- A search needn't have finished to be restarted, and its `steps_taken` goes back to 0.
- While the anchored pattern node stays the same, a search keeps its order of nodes, and a distinct one keeps its work on the symmetries. Another pattern node starts both again, so keep a search for each if you switch between them.

## Time
A search can take exponential time, so use `advance` on graphs that you don't control. A step tries one target node for one pattern node, or undoes one such choice. It may ask `nodes_match` about each pair of their neighbors, if they have at most 16 in that direction. Apart from your predicates and parallel edges, its cost grows with the pattern's size and the logarithm of a target node's degree. The budget doesn't cover `Search.new`, which takes time in proportion to the target's nodes, and a little more than that for the pattern's nodes and edges.

One step pairs all the parallel edges between two nodes, in memory that's in proportion to their number. For n in the pattern and m in the target, it usually asks `edges_match` up to n × m times, and at worst a few times √n × n × m. That can take seconds if n is in the thousands. To cut such a step short, have the predicate fail.

A distinct search skips the repeats without finding them. Once any anchor is matched, its first steps work out the symmetries, by matching the pattern with itself, and `steps_taken` and the budget count those. For most molecules, rings and stars they grow as the square of the pattern's size: a chain of 30 carbons with its hydrogens has 19 billion symmetries, and is found once in itself in under 12,000 steps. But they can be exponentially many, as when the pattern has dozens of parts that start alike. A balanced sum of 64 different inputs, whose edges carry equal data, takes 6,064 steps, and one of 128 takes over a million. Once the symmetries are known, for its anchored node if it has one, a distinct search takes no more steps to finish than a plain one. Setting up `Symmetries` takes about as long as setting up a search for the pattern in itself, and memory stays in proportion to the graphs.

On one core, building a grid of a million nodes takes about 0.3 s, and listing the 8 million embeddings of a square in it takes 1.6 s. Listing each of its million squares once is about five times as fast.

### The order of nodes
The anchored node is matched first, or with no anchor the pattern's best-connected node, and then the one with the most neighbors that are matched already. Ties go to a favored node, then to the one with more neighbors, and then to the lower number. A node with a loop is its own neighbor, and in a directed graph a neighbor that's joined both ways counts twice.

Only an *expression* has favored nodes. That's a directed pattern with a single result: just one node has no edge out, and edges lead from an operand to its user. Failing that, just one node has no edge in, and edges lead from a user to its operands. When a node is matched it favors its operands. If none of its users is matched yet, it also favors the best-connected of those, or the lowest in a tie. So in x × c + y × c the second product is looked for among the sum's two operands, and not among the constant's thousands of users, however the pattern is numbered.

That rule has limits. Each match may still cost a step for each user of a shared value if the pattern has several results, or if one operation has two shared operands. So it may if the pattern has a single input, and that's taken for its result.

Numbers only break the last ties, so they seldom matter. Where they do, give a low number to a node that seldom matches, but a high one to a node whose match may have very many neighbors, such as a shared constant, however rare that is.

### A node's neighbors
Before a node is matched, each of its neighbors has to fit a different neighbor of the target node, by `nodes_match`. That one rule saves two kinds of wasted work:
- **An atom that fits nothing** is found out at its neighbor, and not after every way to match the other atoms. A chain of 30 carbons with its hydrogens and a chlorine is known not to be in one with a bromine after 238 steps.
- **Small equal parts in a mixture** aren't mistaken for ones that only start alike. So a distinct search knows when it has none to spare, and needn't try each way to leave some out. It finishes with 30 waters, among 30 waters and 30 methanols, in under 17,000 steps.

The rule looks only one edge away, and not at the edges' data. To keep a step short, it passes a target node that has over 16 neighbors, counting each direction apart. So a search can still take exponential time if what doesn't fit is an edge, a lone node or a neighbor of such a busy node. So can finishing a distinct search for dozens of larger equal parts, such as 24 separate hexanes in themselves, or for parts that differ from others only by an edge or further out.

## What's proved
These rules are proved for graphs of any size, and for both plain and distinct searches unless a rule names one. With an anchor, only the embeddings that have the anchored pattern node on the anchored target node count. proved.stet states the main rules, core/rules.stet defines an embedding, and core/repeats.stet defines a repeat.

If your predicates give the same answers throughout a search:
- Every answer is a real occurrence. Each pattern node has its own compatible node, each pattern edge has its own compatible edge, and an induced match has no extra edge.
- A plain search that has finished has missed none. So no pruning rule loses an embedding.
- A distinct search that has finished has given exactly one embedding of each occurrence. It has given what the plain search does, in the same order, less each embedding that repeats an earlier one. It doesn't matter how far its symmetries were worked out beforehand, or for which node.
- Pausing never changes the sequence, and nor does copying a search or resuming after a predicate has failed.

Even if you pass different predicates from one call to the next:
- Each embedding gives every pattern node a target node of its own.
- Every answer of an anchored search has the anchored pattern node on the anchored target node.
- No embedding is given twice. They come sorted by the target node of the first pattern node to be matched, then by that of the second, and so on.
- A search ends, as long as each call of a predicate does, and so does the work on a pattern's symmetries. The bound on their steps is exponential.
- A call never takes more steps than its budget, counting those on the symmetries. `steps_taken` counts each step, except one whose predicate fails, which changes nothing.
- `:out_of_steps` comes only when the whole budget was spent and the search has more to try, though it may find nothing more. `:finished` comes only when it has nothing left to try, and then every later call says so too.

When you set up a graph or a search:
- A graph is refused only if an edge names a node that isn't there, and the failure says which edge and node. A graph keeps its data as it was given, and `edges_between` lists just the edges that it should.
- A search is refused for three reasons and no others: only one graph is directed, the anchor's pattern node is missing, or the anchor's target node is missing. The failure gives the first reason that applies, and names the node if one is missing.
- A search for a pattern with more nodes or edges than the target is finished before its first step.
- A search that's restarted keeps all of these rules, as a new one at that anchor would, wherever it had got to. A restart is refused just if the anchor's pattern node or target node is missing, and then nothing changes.

### Where the proofs stop
- They're about calls that don't panic. Indexes and counters are checked at run time.
- They're for predicates that only answer or fail. One that also logs, counts its calls or answers at random runs the same code, but the rules above aren't all proved for it.
- They're for Int data, and for the demo's types with the demo's predicates. Other types run the same code, and a claim on your own function can prove the rules for them.
- The rules about repeats assume that `==` on the pattern's data is symmetric and transitive. A distinct search is only proved to miss nothing, and to be unchanged by pausing, if your predicates also answer alike for equal data. Int data is proved to meet both conditions.

## What's only tested
- That a search doesn't panic.
- That the proofs' definitions of an embedding and a repeat are the right ones. The tests compare searches with a separate model, which tries every assignment on small random graphs with loops and parallel edges, on every two simple graphs of four nodes, and on every two directed ones of three. For patterns of six to twelve nodes, the model goes node by node. Distinct searches are compared with plain ones whose repeats the model removes.
- That a distinct search whose predicates answer at random still ends, and gives nothing twice.
- The order in which the pattern's nodes are matched, except that an anchored node is proved to come first.
- That distant parts of the target cost an anchored search no steps, in tests/anchors.tests.
- That undirected searches keep their answers, in the same order, from one version to the next. tests/recorded.tests has a record of 900 random problems, with an anchor and without.
- That the search's shortcuts save steps, which tests/pruning.tests counts.
- That an expression's steps don't grow with its constants' users, in tests/dataflow.tests.
- That one wrong atom is soon found out, and that searches in mixtures finish, in tests/neighbors.tests.
- That a search whose anchored pair is rejected ends in two steps, in tests/symmetries.tests.
- That a distinct search saves steps, in tests/skipping.tests, and that with its symmetries known it takes no more than a plain one.
- That a distinct search doesn't panic if `==` breaks its usual laws, in test/odd_data.stet.
- That it copes with large graphs. test/large.stet runs graphs of a million nodes, with a limit on each search's steps. It prints the times, but nothing checks those. test/distinct.stet does the same for distinct searches, with a limit on their memory too, and a second for setting up a large one.
- That asking at each of 400,000 nodes takes under 10 s, in test/everywhere.stet.
- The memory that parallel edges and symmetries take, and how often the predicates are asked about parallel edges and a node's neighbors.
