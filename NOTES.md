# Notes

## Rules that always hold
These hold for plain and distinct searches, with or without an anchor, except where they name one. A search that's restarted is a new search. README.md defines a *symmetry* and an *occurrence*.

1. Every answer is a real embedding: each pattern node has its own compatible node, each pattern edge has its own compatible edge, an induced match has no extra edge, and an anchored pattern node is on the anchored target node.
2. No occurrence is missed. A finished plain search has given all the embeddings that trying every one-to-one assignment would. A finished distinct search has given exactly one of those for each occurrence, if the predicates answer alike for equal data.
3. No embedding is given twice.
4. The sequence depends only on the graphs, the mode, the anchor and the predicates' answers. It's sorted by the target node of the first pattern node to be matched, then by that of the second, and so on. Pausing and resuming never changes it, and no shortcut changes an undirected search's.
5. A call never takes more steps than its budget, and work on a pattern's symmetries counts as steps.
6. Running out of steps is never mistaken for finishing, and a finished search stays finished.
7. Every search ends, if its predicates do.
8. A search's memory is in proportion to the size of its graphs, however many symmetries the pattern has and however many embeddings it has given.

## Other rules
- An empty pattern has exactly one embedding, the empty list, even in an empty target.
- A negative budget, or a node that isn't there in `edges_between`, is the caller's bug and panics.
- A search that ends on its budget's last step reports `:finished`, unless that step found an embedding, which is reported first.
- A predicate may be asked about the same pair many times, or never.
- Working out a pattern's symmetries calls neither predicate.
- A node or an edge that stays in its place always counts as keeping its data, even if that isn't equal to itself. So one with a NaN is never swapped with another, and the rest of the pattern keeps its symmetries.
- An anchor that names a missing node is refused even if the pattern is too large for the target.
