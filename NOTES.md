# Notes

## Open questions about the spec
None.

## Rules that must always hold
These hold of all three calls. README.md says what *kept* and *needed* mean. Where unneeded nodes are left out, the rules are about the needed ones.

1. No result is later than it was, and no grouping that I allowed would make any result sooner. In a block, a grouping has to stop at the kept values.
2. Every one of my operands is used exactly once, each kept value is computed exactly once, and the answer has just as many inputs and operations as I gave.
3. Nothing that a result needs is lost. Each result, and each node that an old id leads to, computes what it did before: operations are regrouped only under an operator that I declared associative, and operands change order only under one that I declared commutative.
4. What I marked as fixed and still need comes back exactly as I wrote it, and stays protected however often I regroup the answer. Nothing that I left free becomes fixed.
5. The ready times are those of the new nodes, and the critical path really is what holds up the latest result.
6. A block with no unneeded nodes gets just the same answer from both calls on blocks.
7. A listing never writes an input just as it would write an operation's id.

## Other rules
- A fixed group may move as one operand of the chain around it. If its top is left out, so may each outermost part that's needed.
- A kept value is one operand of a chain for each time that the chain uses it.
- A listing has no newline after its last line, and is empty if the block has no operations.
