# Notes

## Open questions
SPEC.md leaves these open. Each has the answer that the package gives today.

- **Is an embedding a choice of nodes, or of edges too?** Of nodes, since the spec compares the search with trying every assignment of nodes. Parallel edges that could be paired in several ways still make one embedding.
- **Does an induced match forbid an extra edge that the edge predicate would reject?** Yes. Any extra edge among the matched nodes rules it out, even a loop or a parallel edge.
- **May a directed graph be matched against an undirected one?** No. Either reading would be a guess, so the search refuses to start.

## Rules that always hold
1. Every answer is a real occurrence: each pattern node has its own compatible node, each pattern edge has its own compatible edge, and an induced match has no extra edge.
2. No occurrence is missed: a finished search has given all that trying every one-to-one assignment would.
3. No embedding is given twice.
4. Pausing and resuming never changes the sequence.
5. A call never takes more steps than its budget.
6. Running out of steps is never mistaken for finishing, and a finished search stays finished.
