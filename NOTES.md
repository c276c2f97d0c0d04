# Notes

## Open questions about the spec
- **How much of a fixed group is fixed?** "Stay intact" is read as all of it: nothing inside the group changes, at any depth, though the group may move as one operand of the chain around it. The other reading, where the mark only stops operands from crossing the brackets, would sometimes finish sooner, but could change a value that the user meant to protect.
- **Are times whole numbers?** They're taken to be, in a unit of the user's choice, so that "never later" is exact.
- **Should `formula` refuse shared nodes?** It writes one out at each use, so 24 doublings of one input make 117 MB of text, and 40 would use up memory. It could fail, as `for_earliest_finish` does, but then a user couldn't print the nodes that were just refused.
- **Must a program with `must not panic` be able to use the package?** It can't now, since Stet then wants some 25 guards proved without the package's claims. Replacing them with fallbacks would allow it, but would turn a later bug into a wrong answer.

## Rules that must always hold
1. My new tree never finishes later than my old one.
2. Every one of my operands is used exactly once.
3. My operations are regrouped only under an operator that I declared associative, and operands change order only under one that I declared commutative.
4. A group that I marked as fixed comes back exactly as I wrote it.
5. The ready times are those of the new tree, and the critical path really is what holds up its result.
6. No other grouping that I allowed would finish sooner.

## Other rules
- A chain is rebuilt only if that makes its own result strictly earlier, whether or not it's on the critical path. Otherwise it keeps its shape and its order.
- A commutative chain that's rebuilt has its operands in order of ready time, and those that tie keep their order.
- Operations are in one chain only if their operators agree in name, delay and both laws.
- An operator that's commutative but not associative is left alone, since swapping two operands saves no time.
- Where operands tie, the critical path takes the leftmost.
