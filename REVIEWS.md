# Reviews

## 2027-01-06, at 9483efd (anchors)
**No bug found.**

### What I tried
All but the comparison with the old code was done from programs that import the package.

- 150,000 random problems against a brute-force model of my own, which checked each answer and their order. The patterns had up to six nodes, with loops, parallel edges and built-in symmetries, and were planted in their targets. They covered both modes and directions, plain and distinct searches, anchors and none, wildcards, budgets of 0 to 3, predicates that fail at random, and symmetries that were partly worked out or were for another node.
- 30,000 problems with no anchor, on this code and on that from before anchors. Each answer came on the same step.
- Anchors at −1, just past the end and at both limits of Int. Each was refused for the right node.
- Alkanes, a fat and a peptide of 762 atoms, with their hydrogens, renumbered at random and anchored at every third atom.
- README.md's three examples, and a release of an importer that proves a claim of its own on Text data.

### For the owner to decide
README.md names each of these gaps, but they could hurt a user. A budget stops the first two.

1. **Should a plain search notice sooner that a node fits nothing?** The pattern is a chain of n carbons with its hydrogens and a chlorine at one end, numbered last. The target has bromine there instead, and the carbon at the other end is anchored on itself. There's no match. Finding that out takes 63 million steps for n = 20. For n = 30 it hadn't finished after 2 billion steps and 44 s. With the chlorine numbered before the hydrogens it takes 152 steps, and a distinct search takes under 3,000 either way. Real matches are held up too: in two of three tries, a plain search hadn't found the peptide in a renumbered copy after 20 million steps, where a distinct one finished in under 150,000.
2. **Should a distinct search test its anchor before it works out the symmetries?** The pattern and the target are a balanced tree of additions over 64 different inputs, whose edges all carry equal data. The root is anchored on an input, which the node predicate rejects. A plain search finishes in 2 steps. A distinct one hadn't finished after 2 billion steps and 89 s, and with 32 inputs it takes 435,004. The parts needn't be unequal, as they are in README.md's example: the symmetries of 20 units of 2-fluorostyrene, with hydrogens, took over 20 million steps.
3. **Should asking at every node be cheaper?** It's the ticket's optimizer, though the ticket allows the cost of setting up. Anchoring case 6's pattern at each of its 200,000 atoms in turn took 17 s, against 0.3 s for one search with no anchor. At a million nodes each costs 0.7 ms, which would come to 11 minutes.

### What's called proved
README.md said that its second list of rules was proved whatever the predicates answer, even for those with effects. In a scratch copy I had `Search.advance` ask `nodes_match` twice, and return `:finished` if the answers differed. `stet prove` still passed, so that isn't proved for a plain search. The committed code has no such slip. Predicates that fail are covered: dropping a candidate on a failure was refused.
