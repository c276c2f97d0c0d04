# Reviews
Of the gaps below, 1, 3, 8 and 9 have since been mended. The owner chose to keep the others, as limits that README.md gives.

## 2027-01-09, of ba81b41
**No bug was found in the package.** One figure in README.md was too low: it gave "under 1 GB" for two million nodes, even when nodes are left out. On a sum of a million inputs, `needed_for_earliest_finish` peaks at 1.05 GB with names like `x123`, and 1.18 GB with names of 35 bytes. The other two calls take 0.82 and 0.92 GB.

### What was tried
- 200,000 random trees and blocks, from a separate project, against a model in Python. They had many ties, delays of 0, times at both ends of Int's range, inputs and operators that share a name, fixed groups, shared and unneeded nodes, and repeated or unknown results. Every ready time, operand order, old id, path, listing and refusal agreed.
- Thirteen shapes of one to 2.5 million nodes, through each call that accepts them. Among them were rising, falling and zigzag arrivals, one operation with two million operands, a million results, and half a million fixed groups that are left out. No regrouping took as long as a second.
- A user's project with `must terminate`, `must only panic explicitly` and `claim never panics`. It ran, tested and released, and `stet prove deps` passed there.

### For the owner to decide
These are gaps that README.md or NOTES.md names, or that follow from the tickets' rules. Each was tried, and could hurt a user. `+` takes 1, and is associative and commutative.

1. **What remains of a fixed group loses its protection.** Put `t = a + b + c + d` under a fixed `t * e`, and ask `needed_for_earliest_finish` for t alone. It comes back as `(((a + b) + c) + d)`, but with no fixed mark. Regrouping that answer gives `((a + b) + (c + d))` without warning, which changes a floating-point sum that the user had protected. Should those parts get a mark?
2. **A fixed node that's left out still slows the result.** Take the ticket's case 2, `t = a + b`, `u = t + c` and `v = t + d` with a at 5 and result u, and make v fixed. Then u stays `((a + b) + c)`, ready at 7, where deleting v and d by hand gives 6. This is the open question in NOTES.md. If the mark went with its node, item 1 would no longer arise, but t would be regrouped at once.
3. **A listing is ambiguous if inputs have names like `%2`,** as they do in LLVM's code. Let nodes 0 and 1 be inputs named `%2` and `%3`, node 2 be 0 + 1, node 3 be 2 * 0, and the result be 3 + 2. The listing is `%2 = (%2 + %3)` and `%4 = ((%2 * %2) + %2)`, where the second `%2` of the product is the input and the other two are the sum. The nodes themselves are right. Should such names be quoted?
4. **`formula` can fill memory on a small block.** After 24 steps of `x = x + x`, it returns 100 MB, and each further step doubles that. The listing is 400 bytes. The ticket on blocks chose to keep this.
5. **Some bad ids panic, and aren't refused.** A result of 9 in a block of four nodes is refused, but a result of -1 stops the caller as it becomes a `NodeId`. So does passing `formula` an id that's out of range.
6. **A program with `must not panic` can't be released,** even if it only builds a tree. The ticket on blocks chose to keep this too.

## 2027-01-09, of fdcac81
**No bug was found.** This review looked where the one above didn't, and its six gaps still stand.

### What was tried
- **Known answers.** SHA-256 of 201 messages, in blocks of up to 720,000 nodes, with random delays, arrivals, fixed marks and wanted words. Running each regrouped block gave the right words of the digest. And 5,024 chains of up to 500,000 operands, built backward from a known best finish with delays of up to a billion, all reached it exactly.
- **One change at a time,** on 20,000 blocks of up to 3,000 operations. Shifting or scaling the times kept the shape, and reversing the results kept the nodes. Fewer results, more commutative operators or no fixed marks never made a result later. A later input never made one sooner, or later by more than its own lateness. Regrouping an answer again changed it only where a fixed node had been left out, as in gap 1.
- **Growth.** Eleven shapes at 250,000 and a million steps, such as all different arrivals under a large delay, alternating operators, nested fixed groups and long names. Four times the size took four to six times as long. Building inside a record, reusing a tree's own operands and small calls on a large tree were quick, and nothing stalled under `stet run` or in a user's test.
- **Other callers.** A package that wraps this one, built for Python and JavaScript. The two agreed on 3,201 blocks, with times near ±2^52 and names with emoji, NUL or no text. A program that adds both the wrapper and this package can pass a tree between them. Six ways to forge or alter a tree's nodes from outside were all refused by the compiler.

### For the owner to decide
7. **An old id is silently accepted in the new tree.** Regroup `t = a + b` and `u = t + c`, with a at 5 and result u. Then `needed_for_earliest_finish(plan.tree, [t])` returns the input c alone, ready at 0, though `plan.new_ids[t]` is none. README.md warns of this, but it's an easy slip between two passes, and that call has no `:unused` refusal to catch it. Should old and new ids be told apart?
8. **None of the README's three examples releases under `must only panic explicitly`,** though it says that the line works. The guards that aren't proved are the examples' own: `formula(plan.tree, id)` for an id on the critical path, `plan.new_ids[t]` and `plan.new_ids[v]`. Each releases once it has an explicit check, such as `plan.new_ids.get(t) else panic("…")`. Should README.md say so?
9. **A wrapper for Python can't pass the refusals on as they are.** An `export fn` that fails with `regroup.BuildError | regroup.NotABlock` is rejected as `not-exportable`, for a type "in a private module". `NotATree` can be passed on, and JavaScript takes the other two. A wrapper that catches them and fails with its own type works.
10. **One operation with another delay splits a chain, without warning.** `a + b + c + d` with a at 5 is ready at 6. If just the middle `+` takes 2, as a wider adder might, it stays as written and is ready at 9. README.md and NOTES.md give this rule.
