# subgraph

Where does this small graph occur inside that large one? This Stet package answers with the VF2 algorithm, one embedding at a time, for directed or undirected graphs that carry your own node and edge data.

Add it to a program with `stet add PATH/TO/THIS/FOLDER local/subgraph`.

```stet
import local/subgraph { Graph, Search }

fn main() {
  // A node is its data. An edge is two node numbers and its data, which here is a bond's order.
  carbonyl = Graph<Text, Int>.undirected(["C", "O"], [(0, 1, 2)])
  acetic_acid = Graph<Text, Int>.undirected(["C", "C", "O", "O"], [(0, 1, 1), (1, 2, 2), (1, 3, 1)])

  var search = Search.new(carbonyl, acetic_acid, :non_induced)
  loop {
    // The arguments are a budget of steps, a test for nodes and a test for edges.
    match search.advance(100_000, (a, b) => a == b, (a, b) => a == b) {
      :found(atoms) => Console.print("C is atom {atoms[0]}, and O is atom {atoms[1]}")
      :finished => break
      :out_of_steps => {
        Console.print("gave up, so there may be more")  // Another call would resume the search.
        break
      }
    }
  }
}
```

That prints `C is atom 1, and O is atom 2`. demo/main.stet goes on to find the groups in aspirin, and `x * x` in a dataflow graph. Run it with `stet run demo/main.stet`.

## Calls

| Call | What it does |
|-|-|
| `Graph.directed(nodes, edges)`, `Graph.undirected(nodes, edges)` | Makes a graph, which never changes. Nodes and edges are numbered by their positions. Use `()` for no data. It fails with `UnknownNode` if an edge names a node that isn't there. |
| `graph.nodes()`, `graph.edges()`, `graph.is_directed` | Gives back what the graph was made from. |
| `graph.edges_between(a, b)` | Lists the numbers of the edges from node a to node b, as between two nodes of an embedding. |
| `Search.new(pattern, target, mode)` | Sets up an `:induced` or `:non_induced` search. It fails with `MixedDirections` if only one graph is directed. |
| `search.advance(budget, nodes_match, edges_match)` | Takes at most `budget` steps, and returns `:found(embedding)`, `:out_of_steps` or `:finished`. |
| `search.next(nodes_match, edges_match)` | Returns the next embedding or none, with no budget. |
| `search.steps_taken`, `search.is_finished()` | Says how far it has got. For one budget over many calls, pass `total - search.steps_taken`. |

An embedding is a `List<Int>`, whose item n is the target node for pattern node n. A search is an ordinary value, which you can store, or copy to come back to.

## What counts as a match
- Each pattern node gets its own target node, and each pattern edge gets its own target edge between those nodes. So two parallel edges in the pattern need two in the target, and a loop needs a loop.
- An induced match leaves no other edge among the matched nodes, whatever its data or direction.
- An embedding is a choice of nodes. A symmetric pattern matches the same nodes in several ways, but several ways to pair parallel edges are one embedding.
- A predicate gets the pattern's data first and the target's second, and the two may have different types. It should give the same answers throughout a search. If it fails, the call fails, and the search can still be resumed.

## Time
A search can take exponential time, so use `advance` on graphs that you don't control. A step tries one target node for one pattern node, or undoes one such choice. Apart from your predicates, its cost grows with the pattern's size, the logarithm of a target node's degree, and the number of parallel edges that it meets. The budget doesn't cover `Search.new`, which takes time in proportion to the target's nodes, and a little more than that for the pattern's nodes and edges.

The pattern's best-connected node is matched first, and then the one with the most neighbors that are matched already. Ties go to the one with more neighbors and then to the lower number, so give a node that seldom matches a low number.

On one core, building a grid of a million nodes takes about 0.3 s, and listing the 8 million embeddings of a square in it takes 1.6 s.

## What's proved
- Each embedding gives every pattern node a target node of its own.
- A search never gives the same embedding twice, whatever the budgets are and whatever the predicates answer.
- A call never takes more steps than its budget.
- `:out_of_steps` comes only when the whole budget was spent and the search has more to try. `:finished` comes only when it has nothing left to try, and then every later call says so too.

These are proved for any predicates on Int data, and for the demo's types and predicates. They're about calls that don't panic: indexes and counters are checked at run time.

## What's only tested
- That an embedding's nodes and edges are compatible, that an induced one has no extra edge, and that a finished search has missed none. The tests compare the search with trying every assignment, on random graphs with loops and parallel edges, on every two simple graphs of four nodes, and on every two directed ones of three.
- That pausing, copying a search or resuming after a predicate has failed never changes the sequence.
- That a search ends, and how long it takes. test/large.stet runs graphs of a million nodes.
