# Notes

## Open questions
SPEC.md leaves these open. Each has the answer that the package gives today.

- **Is an embedding a choice of nodes, or of edges too?** Of nodes, since the spec compares the search with trying every assignment of nodes. Parallel edges that could be paired in several ways still make one embedding.
- **Does an induced match forbid an extra edge that the edge predicate would reject?** Yes. Any extra edge among the matched nodes rules it out, even a loop or a parallel edge.
- **May a directed graph be matched against an undirected one?** No. Either reading would be a guess, so the search refuses to start.
- **Should the budget also cover the pairing of parallel edges?** It doesn't. All the edges between two nodes are paired in one step, which can take seconds if the pattern has thousands there. Pausing inside it would make a step mean something else, and change `steps_taken`.

## Rules that always hold
1. Every answer is a real occurrence: each pattern node has its own compatible node, each pattern edge has its own compatible edge, and an induced match has no extra edge.
2. No occurrence is missed: a finished search has given all that trying every one-to-one assignment would.
3. No embedding is given twice.
4. Pausing and resuming never changes the sequence.
5. A call never takes more steps than its budget.
6. Running out of steps is never mistaken for finishing, and a finished search stays finished.
7. Every search ends, if its predicates do.
8. A search's memory is in proportion to the size of its graphs.

## Other rules
- An empty pattern has exactly one embedding, the empty list, even in an empty target.
- A pattern with more nodes or edges than the target is finished before its first step.
- The sequence depends only on the graphs, the mode and the predicates' answers. It's sorted by the target node of the first pattern node to be matched, then by that of the second, and so on.
- A budget of 0 takes no step. A negative budget, or a node that isn't there in `edges_between`, is the caller's bug and panics.
- A search that ends on its budget's last step reports `:finished`, unless that step found an embedding, which is reported first.
- A step whose predicate fails isn't counted.
- A predicate may be asked about the same pair many times, or never.
