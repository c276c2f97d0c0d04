# Notes

## Open questions about the spec
None.

## Rules that must always hold
1. My new tree never finishes later than my old one.
2. Every one of my operands is used exactly once.
3. My operations are regrouped only under an operator that I declared associative, and operands change order only under one that I declared commutative.
4. A group that I marked as fixed comes back exactly as I wrote it.
5. The ready times are those of the new tree, and the critical path really is what holds up its result.
6. No other grouping that I allowed would finish sooner.

Of a block, where a value is *kept* if it's a result or is an operand more than once:

7. Each kept value is computed exactly once, and the new block has just as many inputs and operations as mine.
8. Each result, and each node that an old id leads to, computes what it did before, by the laws that I declared, with my fixed groups intact.
9. No result is later than it was, and no grouping that stops at the kept values would make any result sooner.

If I ask for unneeded nodes to be left out, where a node is *needed* if it's a result or an operand of a needed node, those rules hold of the needed nodes, and only uses by them make a value kept. Also:

10. Nothing that a result needs is lost, and each result computes what it did before.
11. A block that's accepted when I don't ask gets just the same answer when I do.

Of every call:

12. What I protected and still need stays protected, however often I regroup the answer, and nothing that I left free becomes fixed.
13. A listing never writes an input just as it would write an operation's id.

## Other rules
- A fixed group is fixed at every depth, even a part of it that's a result or is also used outside it. The group may move as one operand of the chain around it.
- If the top of a fixed group is left out, each outermost part that's needed is one operand of the chain around it.
- A chain is rebuilt only if that makes its own result strictly earlier, whether or not it's on the critical path. Otherwise it keeps its shape and its order.
- A commutative chain that's rebuilt has its operands in order of ready time, and those that tie keep their order.
- Operations are in one chain only if their operators agree in name, delay and both laws.
- An operator that's commutative but not associative is left alone, since swapping two operands saves no time.
- Where operands tie, the critical path takes the leftmost.
- A chain stops at a kept value, which is one operand of it for each use. Nothing is copied, even where that would be sooner, and nodes that look alike aren't merged.
- Where a block's results tie, its finish and critical path are those of the first listed.
- The inner operations of a rebuilt chain have no new id, even if the same grouping happens to come back. Nor do the nodes that are left out, and all others have one.
- A block is refused for having no results, then for the first listed result that isn't a node, and then, unless unneeded nodes are to be left out, for the lowest node that's neither a result nor an operand.
- A listing has no newline after its last line, and is empty if the block has no operations.
