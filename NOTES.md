# Notes

## Open questions
This has the answer that the package gives today.

- **Should a caller be able to say which way their edges point?** The order of nodes depends only on the pattern, so that symmetries serve any target. So the direction of operands is read from the pattern's shape, as README.md says. A pattern whose only input is a shared constant can be read the wrong way round, and then each match may cost a step for each of that constant's users.

## Rules that always hold
These hold for plain and distinct searches, with or without an anchor, except where they name one. A search that's restarted is a new search. An anchored search counts only the embeddings that have the anchor's pattern node on its target node. A *symmetry* is a renumbering of the pattern's nodes that leaves it the same graph, with equal data. Two embeddings are the same *occurrence* if a symmetry turns one into the other.

1. Every answer is a real occurrence: each pattern node has its own compatible node, each pattern edge has its own compatible edge, and an induced match has no extra edge.
2. No occurrence is missed. A finished plain search has given all that trying every one-to-one assignment would. A finished distinct search has given exactly one embedding of each occurrence, if the predicates answer alike for equal data.
3. No embedding is given twice.
4. Pausing and resuming never changes the sequence.
5. A call never takes more steps than its budget, and work on a pattern's symmetries counts as steps.
6. Running out of steps is never mistaken for finishing, and a finished search stays finished.
7. Every search ends, if its predicates do.
8. A search's memory is in proportion to the size of its graphs, however many symmetries the pattern has and however many embeddings it has given.
9. Every answer of an anchored search has the anchored pattern node on the anchored target node.
10. Anchors change nothing for a search that has none: not its interface or its answers.
11. No shortcut changes an undirected search's answers, or their order.

## Other rules
- An empty pattern has exactly one embedding, the empty list, even in an empty target.
- A pattern with more nodes or edges than the target is finished before its first step, and its symmetries aren't worked out.
- The sequence depends only on the graphs, the mode and the predicates' answers. It's sorted by the target node of the first pattern node to be matched, then by that of the second, and so on.
- A budget of 0 takes no step. A negative budget, or a node that isn't there in `edges_between`, is the caller's bug and panics.
- A search that ends on its budget's last step reports `:finished`, unless that step found an embedding, which is reported first.
- A step whose predicate fails isn't counted.
- A predicate may be asked about the same pair many times, or never.
- Working out a pattern's symmetries calls neither predicate.
- A node or an edge that stays in its place always counts as keeping its data, even if that isn't equal to itself. So one with a NaN is never swapped with another, and the rest of the pattern keeps its symmetries.
- An anchored distinct search gives what the anchored plain search does, less the repeats. So an occurrence is given if any of its embeddings meets the anchor, even if that isn't the one that's given with no anchor.
- An anchor that names a missing node is refused even if the pattern is too large for the target.
