# Reviews

## 2027-01-06, at 9483efd (anchors)
**No bug found.**

### What I tried
All but the comparison with the old code was done from programs that import the package.

- 150,000 random problems against a brute-force model of my own, which checked each answer and their order. The patterns had up to six nodes, with loops, parallel edges and built-in symmetries, and were planted in their targets. They covered both modes and directions, plain and distinct searches, anchors and none, wildcards, budgets of 0 to 3, predicates that fail at random, and symmetries that were partly worked out or were for another node.
- 30,000 problems with no anchor, on this code and on that from before anchors. Each answer came on the same step.
- Anchors at −1, just past the end and at both limits of Int. Each was refused for the right node.
- Alkanes, a fat and a peptide of 762 atoms, with their hydrogens, renumbered at random and anchored at every third atom.
- README.md's three examples, and a release of an importer that proves a claim of its own on Text data.

### For the owner to decide
README.md names each of these gaps, but they could hurt a user. A budget stops the first two.

1. **Should a plain search notice sooner that a node fits nothing?** The pattern is a chain of n carbons with its hydrogens and a chlorine at one end, numbered last. The target has bromine there instead, and the carbon at the other end is anchored on itself. There's no match. Finding that out takes 63 million steps for n = 20. For n = 30 it hadn't finished after 2 billion steps and 44 s. With the chlorine numbered before the hydrogens it takes 152 steps, and a distinct search takes under 3,000 either way. Real matches are held up too: in two of three tries, a plain search hadn't found the peptide in a renumbered copy after 20 million steps, where a distinct one finished in under 150,000.
2. **Should a distinct search test its anchor before it works out the symmetries?** The pattern and the target are a balanced tree of additions over 64 different inputs, whose edges all carry equal data. The root is anchored on an input, which the node predicate rejects. A plain search finishes in 2 steps. A distinct one hadn't finished after 2 billion steps and 89 s, and with 32 inputs it takes 435,004. The parts needn't be unequal, as they are in README.md's example: the symmetries of 20 units of 2-fluorostyrene, with hydrogens, took over 20 million steps.
3. **Should asking at every node be cheaper?** It's the ticket's optimizer, though the ticket allows the cost of setting up. Anchoring case 6's pattern at each of its 200,000 atoms in turn took 17 s, against 0.3 s for one search with no anchor. At a million nodes each costs 0.7 ms, which would come to 11 minutes.

### What's called proved
README.md said that its second list of rules was proved whatever the predicates answer, even for those with effects. In a scratch copy I had `Search.advance` ask `nodes_match` twice, and return `:finished` if the answers differed. `stet prove` still passed, so that isn't proved for a plain search. The committed code has no such slip. Predicates that fail are covered: dropping a candidate on a failure was refused.

## 2027-01-06, at 6493999 (a second look)
**No bug found,** but the first question below is close to one.

### What I tried
The first review compared answers with a model, so this one looked at how callers use the package, and at what it costs them. All but the last item was done from programs that import it.

- Data that's a float, `()`, a record with a Set, a recursive variant, or a type that can't be copied. Predicates that print, sleep, fail with different types, or run a search of their own. That importer's release passed, and so did its `stet prove deps`.
- 400,000 anchored searches on several threads, which shared their graphs and their half-finished symmetries.
- A search of a million nodes that was kept in a Map and advanced one step at a time, with every seventh call of a predicate failing. It found all 999,996 occurrences in a second. 10,000 failures while pairing parallel edges leaked no memory.
- 300,000 anchored distinct searches with an `==` that's neither symmetric nor transitive, and predicates that answer at random. None panicked, left its anchor or gave an answer twice.
- 21 drugs, lipids, polymers and mixtures of up to 516 atoms, with and without hydrogens, and renumbered. Each was found once in itself, in under 110,000 steps.
- Setting up a path, a star and lone nodes as patterns of a million nodes, and a clique of 1,500. Each took under 0.6 s. Pairing 2,016 parallel edges under six rules, in two orders, stayed well within README.md's bound.
- The package's own tests as JavaScript and as Wasm. All that can run there passed.

### For the owner to decide
The answers were right in both cases, and a budget stops both.

1. **Should a small pattern take minutes when the target shares one constant?** The search is directed and non-induced, and the pattern is x × c + y × c. Its nodes are any, any, const, mul, mul and add, with "left" edges 0→3, 1→4 and 3→5, and "right" edges 2→3, 2→4 and 4→5. The target is 20,000 copies of that, with inputs for x and y, which all share one const: 100,001 nodes. Listing the 20,000 matches took **4.8 billion steps and 236 s**. With the add numbered 2 and the const 5, it took **420,002 steps and 0.02 s**. The steps grow as the square of the number of copies, and at 1,000 and 4,000 copies a distinct search took just as many. Anchored on one mul it takes 120,010 steps, against 17 on its add.
   The slow numbering is the natural one, with operands first as in the ticket's case 1. It also follows README.md's advice to "give a node that seldom matches a low number", since the const matches one node and the add 20,000. README.md says nothing of a target node with many neighbors costing steps. I haven't called this a bug only because the ticket keeps today's order of nodes, and today's steps for a search with no anchor.
2. **Should a distinct search finish sooner when a pattern has many equal parts?** README.md says that it "skips the repeats without finding them", and warns of many parts only for the work on symmetries. Here that work is quick, and the search after it isn't. The pattern is 30 separate waters. The target is those waters and then a chain of six glucose units, all with hydrogens, which is 219 atoms. The one occurrence comes after 90 steps of searching, but the search hadn't finished after 2 billion steps and 60 s. With the sugar numbered before the waters it finishes in 4,485. Likewise, finishing a search for 24 separate hexanes in themselves takes 1.4 billion steps, where 12 take 693,766.
