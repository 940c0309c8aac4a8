# subgraph

This Stet package finds where a small graph, the *pattern*, occurs inside a large one, the *target*. You might look for a functional group in a molecule, or for a shape to rewrite in a dataflow graph. It uses the VF2 algorithm, and gives one match at a time. The graphs may be directed or undirected, and they carry your own node and edge data.

## A first search
Add the package to your program with `stet add PATH/TO/THIS/FOLDER local/subgraph`. Then put this in its main file, and use `stet run`.

```stet
import local/subgraph { Graph, Search }

fn main() {
  // A node is its data. An edge is two node numbers and its data, which here is a bond's order.
  carbonyl = Graph<Text, Int>.undirected(["C", "O"], [(0, 1, 2)])
  acetic_acid = Graph<Text, Int>.undirected(["C", "C", "O", "O"], [(0, 1, 1), (1, 2, 2), (1, 3, 1)])

  var search = Search.new(carbonyl, acetic_acid, :non_induced)
  loop {
    // The arguments are a budget of steps, a test for nodes and a test for edges.
    match search.advance(100_000, (a, b) => a == b, (a, b) => a == b) {
      :found(atoms) => Console.print("C is atom {atoms[0]}, and O is atom {atoms[1]}")
      :finished => break
      :out_of_steps => {
        Console.print("gave up, so there may be more")  // Another call would resume the search.
        break
      }
    }
  }
}
```

That prints `C is atom 1, and O is atom 2`. A match is called an *embedding*, and is a `List<Int>` whose item n is the target node for pattern node n.

A search can take exponential time, so give it a budget with `advance` if you don't control the graphs. A search is an ordinary value, which you can store, or copy to come back to. For a longer example, run `stet run demo/main.stet` in this folder.

## What counts as a match
- Each pattern node gets its own target node, and each pattern edge gets its own target edge between those nodes. So two parallel edges in the pattern need two in the target, and a loop needs a loop.
- An `:induced` match leaves no other edge among the matched nodes, whatever its data or direction. A `:non_induced` one may.
- An embedding is a choice of nodes, so several ways to pair parallel edges are one embedding.
- Your two predicates say which nodes and edges are compatible. Each gets the pattern's data first and the target's second, and the two may have different types. It should give the same answers throughout a search. If it fails, the call fails, and the search can still be resumed.

## Giving each occurrence once
A *symmetry* is a renumbering of the pattern's nodes that leaves it the same graph. Each node keeps equal data, and between any two nodes there are as many edges as before, in the same directions and with equal data. Loops count, and the order in which edges were listed doesn't. Two embeddings are the same *occurrence* if a symmetry turns one into the other, and the later one is then a *repeat*.

A plain `Search` gives them all, so it finds a benzene ring 12 times. A `DistinctSearch` gives what the plain search does, in the same order, less the repeats.

```stet
import local/subgraph { DistinctSearch, Graph, Symmetries }

fn main() {
  // Swapping this chain's ends is a symmetry, so [0, 1, 2] and [2, 1, 0] are one occurrence.
  chain = Graph<Text, Int>.undirected(["C", "C", "C"], [(0, 1, 1), (1, 2, 1)])
  ring = Graph<Text, Int>.undirected(["C", "C", "C"], [(0, 1, 1), (1, 2, 1), (2, 0, 1)])

  // For just one target, DistinctSearch.new(chain, ring, :non_induced) would do.
  var symmetries = Symmetries.new(chain)
  if symmetries.advance(100_000) is :out_of_steps { return }

  for molecule in [chain, ring] {
    var search = DistinctSearch.with_symmetries(symmetries, molecule, :non_induced)
    var found = List<List<Int>>()
    while search.next((a, b) => a == b, (a, b) => a == b) is some(atoms) { found.push(atoms) }
    Console.print("{found}")
  }
}
```

That prints `[[0, 1, 2]]`, and then `[[1, 0, 2], [0, 1, 2], [0, 2, 1]]`.

- Covering the same nodes isn't enough to be a repeat. Those last three each leave out a different bond of the ring.
- Only the pattern decides, and never the target or the predicates. So carbon–carbon occurs once in two joined carbons, but any–carbon occurs twice, even though "any" matches a carbon.
- The pattern needs data that `==` can compare, and your predicates should answer alike for equal data. If they don't, occurrences may be missed, but the search still ends and gives nothing twice.

## Searching at one node
An *anchor* is a pattern node and a target node. An anchored search gives just the embeddings that have the one on the other. To ask at many nodes, set up one search and restart it at each, which takes time in proportion to the target's size and the steps taken.

```stet
import local/subgraph { Anchor, Graph, Search }

fn main() {
  carbonyl = Graph<Text, Int>.undirected(["C", "O"], [(0, 1, 2)])
  glyoxal = Graph<Text, Int>.undirected(["O", "C", "C", "O"], [(0, 1, 2), (1, 2, 1), (2, 3, 2)])

  // Is atom 2 the carbon of a carbonyl?
  clicked = Anchor { pattern_node: 0, target_node: 2 }
  var search = Search.anchored(carbonyl, glyoxal, :non_induced, clicked)
  if search.next((a, b) => a == b, (a, b) => a == b) is some(atoms) { Console.print("{atoms}") }

  // Which atoms are?
  for atom in 0..glyoxal.nodes().size {
    search.restart_at(Anchor { pattern_node: 0, target_node: atom })
    if search.next((a, b) => a == b, (a, b) => a == b) is not none { Console.print("atom {atom}") }
  }
}
```

That prints `[2, 3]`, and then `atom 1` and `atom 2`.

- The anchored pair still has to satisfy `nodes_match`. If it doesn't, either kind of search finishes with no answers in two steps.
- The anchored node is matched first, so answers may come in another order than with no anchor.
- With a connected pattern, distant parts of the target cost no steps.
- A distinct search gives an occurrence if any of its embeddings meets the anchor. So it finds a benzene ring once at each of its six atoms.
- Restarts keep the order of nodes, and any work on symmetries, while the anchored pattern node stays the same. So if you switch between pattern nodes, keep a search for each.

## Calls

| Call | What it does |
|-|-|
| `Graph.directed(nodes, edges)`, `Graph.undirected(nodes, edges)` | Makes a graph, which never changes. Nodes and edges are numbered by their positions. Use `()` for no data. |
| `graph.nodes()`, `graph.edges()`, `graph.is_directed` | Gives back what the graph was made from. |
| `graph.edges_between(a, b)` | Lists the numbers of the edges from node a to node b. |
| `Search.new(pattern, target, mode)`, `Search.anchored(pattern, target, mode, anchor)` | Sets up a search. |
| `search.advance(budget, nodes_match, edges_match)` | Takes at most `budget` steps, and returns `:found(embedding)`, `:out_of_steps` or `:finished`. |
| `search.next(nodes_match, edges_match)` | Returns the next embedding or none, with no budget. |
| `search.steps_taken`, `search.is_finished()` | Says how far it has got. For one budget over many calls, use `total - search.steps_taken`. |
| `search.restart_at(anchor)` | Makes any search, finished or not, a new one at that anchor with the same graphs and mode. Its `steps_taken` goes back to 0. |
| `Symmetries.new(pattern)`, `Symmetries.anchored(pattern, pattern_node)` | Sets up the work on a pattern's symmetries, to be done once for many targets. |
| `symmetries.advance(budget)` | Takes at most `budget` steps of it, and returns `:out_of_steps` or `:finished`. It has `steps_taken` and `is_finished()` too. |
| `DistinctSearch.with_symmetries(symmetries, target, mode)`, `DistinctSearch.anchored_with_symmetries(symmetries, target, mode, anchor)` | Sets up a distinct search for their pattern. If they aren't finished, its first steps finish a copy of them. |

A `DistinctSearch` also has all of a `Search`'s calls. Symmetries save it steps only if they're for its anchored pattern node, or if neither has one. With any others it gives the same answers, but works out its own.

A call is refused with the first of these failures that applies:
1. `UnknownNode` says which edge of a new graph names a node that isn't there, and which node.
2. `MixedDirections` means that only one of a search's two graphs is directed.
3. `UnknownAnchor` is `:pattern_node(n)` if the anchored pattern node isn't there, or else `:target_node(n)` if the target node isn't. A restart that's refused changes nothing.

## What's proved
These rules are proved for graphs of any size, for plain and distinct searches, and with or without an anchor. A restarted search keeps them as a new one would. proved.stet states the main ones, core/rules.stet defines an embedding, and core/repeats.stet defines a repeat.

These hold if your predicates give the same answers throughout a search:
- Every answer is a real match, as that's described above.
- A plain search that has finished has missed none.
- A distinct search that has finished has given exactly one embedding of each occurrence, which is the plain search's first, and in the plain search's order. It doesn't matter how far its symmetries were worked out beforehand, or for which node.
- Pausing never changes the sequence, and nor does copying a search or resuming after a predicate has failed.

These hold even if you use different predicates from one call to the next:
- Each answer gives every pattern node a target node of its own, and meets any anchor.
- No embedding is given twice. They come sorted by the target node of the first pattern node to be matched, then by that of the second, and so on.
- A search ends, as long as each call of a predicate does, and so does the work on a pattern's symmetries. The bound on their steps is exponential.
- A call never takes more steps than its budget, counting those on the symmetries. `steps_taken` counts each step, except one whose predicate fails, which changes nothing.
- `:out_of_steps` comes only when the whole budget was spent and the search has more to try, though it may find nothing more. `:finished` comes only when it has nothing left to try, and then every later call says so too.

These hold when you set up a graph or a search:
- Calls are refused just as the list of failures above says.
- A graph keeps its data as it was given, and `edges_between` lists just the edges that it should.
- A search for a pattern with more nodes or edges than the target is finished before its first step.

### Where the proofs stop
- They're about calls that don't panic. Indexes and counters are checked at run time.
- They're for predicates that only answer or fail. One that also logs, counts its calls or answers at random runs the same code, but the rules above aren't all proved for it.
- They're for Int data, and for the demo's types with the demo's predicates. Other types run the same code, and a claim on your own function can prove the rules for them.
- The rules about repeats assume that `==` on the pattern's data is symmetric and transitive. A distinct search is only proved to miss nothing, and to be unchanged by pausing, if your predicates also answer alike for equal data. Int data is proved to meet both conditions.

## What's only tested
- No search panics in the tests. A distinct one still ends and gives nothing twice if its predicates answer at random, or if `==` breaks its usual laws.
- The proofs' definitions of an embedding and a repeat are only tested to be the right ones. Searches are compared with a separate model, on random patterns of up to twelve nodes, on every two simple graphs of four nodes, and on every two directed ones of three.
- The order in which nodes are matched is only tested, except that an anchored node is proved to come first. A record of 900 random problems checks that undirected searches keep their answers and their order from one version to the next.
- The steps that shortcuts, anchors and symmetries save are counted in tests/steps/. Tests also limit the memory for parallel edges and symmetries, and how often the predicates are asked about parallel edges and a node's neighbors.
- The scripts in test/ search graphs of a million nodes, with limits on their steps and on a distinct search's memory. Only two kinds of time are checked. Setting up a distinct search for a ring of 100,000 nodes has to take under one second, and asking at each of 400,000 nodes under ten.

## Time and its limits
On one core, building a grid of a million nodes takes about 0.3 s, and listing the 8 million embeddings of a square in it takes 1.6 s. Listing each of its million squares once is about five times as fast.

A *step* tries one target node for one pattern node, or undoes one such choice. Apart from your predicates and parallel edges, its cost grows with the pattern's size and the logarithm of a target node's degree. The budget doesn't cover setting up. That takes time in proportion to the target's nodes, about a millisecond for a million, and a little more than in proportion to the pattern's nodes and edges.

One step pairs all the parallel edges between two nodes, in memory that's in proportion to their number. For n in the pattern and m in the target, it usually asks `edges_match` up to n × m times, and at worst a few times √n × n × m. That can take seconds if n is in the thousands. To cut such a step short, have the predicate fail.

### Symmetries
Once any anchor is matched, a distinct search works out the symmetries by matching the pattern with itself. Setting that up takes about as long as setting up such a search, and memory stays in proportion to the graphs. When the symmetries are known, a distinct search skips the repeats without finding them, and takes no more steps to finish than a plain one.

For most molecules, rings and stars, the steps on symmetries grow as the square of the pattern's size. A chain of 30 carbons with its hydrogens has 19 billion symmetries, and is found once in itself in under 12,000 steps. But the steps can be exponentially many, as when the pattern has dozens of parts that start alike. A balanced sum of 64 different inputs, whose edges carry equal data, takes 6,064 steps, and one of 128 takes over a million.

### A node's neighbors
Before a node is matched, each of its neighbors has to fit a different neighbor of the target node, so a step may ask `nodes_match` about each pair of them. An atom that fits nothing is then found out early, and small equal parts aren't mistaken for ones that only start alike. It takes 238 steps to find that a chain of 30 carbons with a chlorine isn't in one with a bromine. A distinct search for 30 waters, among 30 waters and 30 methanols, finishes in under 17,000.

The rule looks only one edge away, and not at the edges' data. To keep a step short, it isn't applied to a target node that has over 16 neighbors, counting each direction apart. So a search can still take exponential time if what doesn't fit is an edge, a lone node or a neighbor of such a busy node.

Finishing a distinct search can also take exponential time if the pattern has dozens of larger equal parts, or parts that differ from others only by an edge or further out. The numbering then matters. A search for 24 separate hexanes in themselves finishes in 223,126 steps when each molecule's atoms are numbered together, carbons first. With the atoms shuffled, one such search hadn't finished after 50 million.

### The order of nodes
The anchored node is matched first, or with no anchor the pattern's best-connected node, and then the one with the most neighbors that are matched already. Ties go to a favored node, then to the one with more neighbors, and then to the lower number. A node with a loop is its own neighbor, and in a directed graph a neighbor that's joined both ways counts twice.

Only an *expression* has favored nodes. That's a directed pattern with a single result: just one node has no edge out, and edges lead from an operand to its user. Failing that, just one node has no edge in, and edges lead from a user to its operands. When a node is matched it favors its operands. If none of its users is matched yet, it also favors the best-connected of those, or the lowest in a tie. So in x × c + y × c the second product is looked for among the sum's two operands, and not among the constant's thousands of users, however the pattern is numbered.

Each match may still cost a step for each user of a shared value if the pattern has several results, or if one operation has two shared operands. The same can happen if the pattern has a single input, such as a shared constant. The direction of operands is read from the pattern's shape alone, so that input may be taken for the result.

Where numbers break a tie, give a low one to a node that seldom matches. But give a high one to a node whose match may have very many neighbors, such as a shared constant, however rare that is.
