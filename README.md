# regroup
This Stet package reshapes chains of associative operations so that a result is ready soonest. Adding eight values from left to right takes seven rounds, while a balanced grouping takes three, and a late input changes the best shape again. You give it an expression, the time at which each input arrives and how long each operator takes. It returns the regrouped expression, every node's ready time and the path that holds up the result.

## Which call to choose
| If you have | Call |
|-|-|
| One tree, whose last node is the root and whose other nodes are each an operand exactly once | `for_earliest_finish(tree)` |
| A [block](#regrouping-a-block), which may have shared values, as `x * x` does, and several results | `block_for_earliest_finish(tree, results)` |
| A block that may have nodes that no result needs, and you want those [left out](#leaving-out-unneeded-nodes) rather than refused | `needed_for_earliest_finish(tree, results)` |

## Regrouping a tree
Add the package to a Stet project with `stet add PATH/TO/THIS/FOLDER local/regroup`. Then put this in src/main.stet, and run it with `stet run src/main.stet`.

```stet
import local/regroup { Operator, Tree }

const plus = Operator { name: "+", delay: 1, is_associative: true, is_commutative: true }

fn main() {
  // ((a + b) + c) + d, where a is late. As written, it's ready at 8.
  var tree = Tree()
  var sum = tree.input("a", arrival: 5)
  for name in ["b", "c", "d"] { sum = tree.apply(plus, [sum, tree.input(name)]) }

  plan = regroup.for_earliest_finish(tree)
  Console.print(regroup.formula(plan.tree, plan.root))  // (((b + c) + d) + a)
  Console.print("ready at {plan.finish}")               // ready at 6
  for id in plan.critical_path {
    node = plan.tree.nodes.get(id) else panic("the path is in the new tree")

    // a at 5, and then (((b + c) + d) + a) at 6
    Console.print("{regroup.formula(plan.tree, id)} at {node.ready}")
  }
}
```

All three calls take nodes that you build in the same way:
- `tree.input(name, arrival)` adds an input and returns its id. The arrival is 0 if you leave it out.
- `tree.apply(operator, operands)` adds an operation on earlier nodes. An associative operator takes two operands, and any other takes one or more. It fails with a `BuildError` if they don't fit, or if the ready time would overflow.
- `tree.apply_fixed(operator, operands)` also puts a **mark** on the operation, which makes it and everything under it a **fixed group**. All of that stays as written, even a part that's a result or is also used outside the group.

To read an answer, `tree.nodes` lists each node's `kind`, `operands` and `ready` time, with operands before their users. `tree.critical_path(id)` returns the nodes that hold up any node, and `regroup.formula(tree, id)` writes its expression, with square brackets for a mark.

demo/main.stet also shows an operator that can't be reordered, and a fixed group. Run it with `stet run demo/main.stet`.

## Regrouping a block
A block is nodes and a list of result ids. A result may be an input, may feed other operations, and may be listed twice. A value is **kept** if it's a result, or is an operand more than once. It stays one node, so the chains that use it stop there, though its own chain is regrouped too.

```stet
import local/regroup { Operator, Tree }

const plus = Operator { name: "+", delay: 1, is_associative: true, is_commutative: true }
const times = Operator { ..plus, name: "*", delay: 3 }

fn main() {
  // t = a + b + c + d, p = t + e + f + g and q = t * t. As written, p and q are ready at 6.
  var tree = Tree()
  var t = tree.input("a")
  for name in ["b", "c", "d"] { t = tree.apply(plus, [t, tree.input(name)]) }
  var p = t
  for name in ["e", "f", "g"] { p = tree.apply(plus, [p, tree.input(name)]) }
  q = tree.apply(times, [t, t])

  plan = regroup.block_for_earliest_finish(tree, [p, q])

  // %6 = ((a + b) + (c + d))
  // %12 = (((e + f) + g) + %6)
  // %13 = (%6 * %6)
  Console.print(regroup.listing(plan.tree, plan.results))
  for id in plan.results {
    Console.print("%{id} at {plan.tree.nodes[id].ready}")  // %12 at 3, and then %13 at 5
  }

  new_t = plan.new_ids.get(t) else panic("t is one of the old nodes")
  if new_t is some(id) { Console.print("t is now %{id}") }  // t is now %6
}
```

The plan's `results` are the new ids of yours, and its `finish` and `critical_path` are those of the latest result. `new_ids` leads from each old id to the new node that computes the same value. The inner operations of a rebuilt chain have none, even if the same grouping happens to come back.

`regroup.listing(tree, results)` writes any block, old or new, with a line for each kept operation, by rising id. An input whose name has a `%` or a `"` in it is written between double quotes, with a backslash before each `"` and each backslash. So `%3 = (%2 * "%2")` is node 2 times the input named `%2`. Nothing else is quoted, and `formula` never quotes.

Both calls fail with `NotABlock`, for the first of these that applies: `:no_results`, `:unknown_result(id)` for the first listed result that isn't a node, and `:unused(id)` for the lowest node that's neither a result nor an operand.

## Leaving out unneeded nodes
A node is **needed** if it's a result, or is an operand of a needed node. `needed_for_earliest_finish` leaves out all the others, so it never fails with `:unused`. What remains is regrouped as any block is, and only uses by needed nodes make a value kept. You still give and read your own old ids.

```stet
import local/regroup { Operator, Tree }

const plus = Operator { name: "+", delay: 1, is_associative: true, is_commutative: true }

fn main() {
  // t = a + b, u = t + c and v = t + d, where a is late. As written, u is ready at 7.
  var tree = Tree()
  t = tree.apply(plus, [tree.input("a", arrival: 5), tree.input("b")])
  u = tree.apply(plus, [t, tree.input("c")])
  v = tree.apply(plus, [t, tree.input("d")])

  // Only u is wanted, so v and d are left out, and t is no longer shared.
  plan = regroup.needed_for_earliest_finish(tree, [u])
  Console.print(regroup.listing(plan.tree, plan.results))  // %4 = ((b + c) + a)
  Console.print("ready at {plan.finish}")                  // ready at 6

  new_v = plan.new_ids.get(v) else panic("v is one of the old nodes")
  if new_v is none { Console.print("v is left out") }  // v is left out
}
```

If the top of a fixed group is left out, the outermost operations that remain of it get marks of their own. With `t = a + b + c + d` under a fixed `t * e`, asking for t alone gives `[((a + b) + c) + d]`.

## What's proved
A change is **allowed** if it regroups a chain of one associative operator, or reorders the operands of a commutative one, outside your fixed groups. In a block, a chain has to stop at a kept value.

These are proved of all three calls, for every input. Where nodes are left out, they're about the needed nodes and their new marks.
- **No allowed changes would make any result sooner,** however many it takes, and no result is later than it was.
- **Each result computes what it did before.** Only allowed changes are made, and operands are reordered only if their operator is associative too.
- **What was in a fixed group stays as written and is still in one,** so it's protected however often you regroup the answer. Nothing that was free becomes fixed. The one exception is an input, which is free again if all its fixed users are left out.
- Each input is used exactly as often as it was, and the answer has no unused node.
- The finish is the latest result's ready time. The critical path leads from an input to a result that's ready then, and each operation on it starts the moment that the node before it is ready.

`for_earliest_finish` adds these:
- The answer is one tree. Every chain outside the fixed groups is as early as it can be, whether or not the root waits for it.
- It fails with `NotATree` exactly when your nodes aren't one tree, and gives a true reason.

Both calls on blocks add these:
- Each kept value is as early as it can be, and is computed exactly once. Each kept value and each input has a new node of its own, which is an operand as often as before. No other node becomes shared.
- Each node that an old id leads to is no later, and computes what it did before from the very same inputs and kept values, even where others look alike.
- The results keep their order, and there are just as many inputs as before, and as many operations of each operator.
- They refuse a block exactly as described above, with the right reason and node. So does `listing`.

`needed_for_earliest_finish` adds these too:
- Nothing that a result needs is lost, and the old id of every other node leads to none.
- An operation gets a new mark exactly when it has none, was in a fixed group, and isn't an operand of a needed one that was. Your own marks on needed nodes stay, and an input never gets one.
- A block that `block_for_earliest_finish` accepts gets just the same answer.

These are proved of the rest:
- In any tree, an input is ready when it arrives, and an operation one delay after its last operand.
- `input`, `apply` and `apply_fixed` add just the node that you asked for, or else fail and change nothing. An operation is refused exactly when it has the wrong number of operands, one of them isn't in the tree, or its ready time would overflow. The reason given is true of it.
- Every call with valid arguments ends without a panic, even with times at the ends of Int's range.

The claims are in regroup.stet and trees.stet, and AGENTS.md says where their terms are defined.

## What's only tested
- A chain that can't be made strictly faster keeps its shape and its order. One that's rebuilt under a commutative operator has its operands in order of ready time, with ties as they were.
- The critical path takes the leftmost of the operands that tie, and the first listed of the results that tie.
- The order in which you add a tree's nodes makes no difference to the new expression.
- In a block, a chain that no kept value waits for is as early as it can be.
- Of the needed nodes, just the inner operations of rebuilt chains have no new id. It's only proved that those without one are associative operations that aren't kept or in a fixed group.
- One tree, given as a block with its root as the only result, gets the same nodes and path as from `for_earliest_finish`. Leaving nodes out gives the same nodes, ids and path as trimming, renumbering and marking the block by hand.
- The text from `formula` and `listing` is right, as is the wording of failures. Listings with awkward names are read back, to check that no input is taken for an id or for another name.
- A package that wraps this one for Python can pass on `BuildError`, `NotATree` and `NotABlock` as they are.
- Trees of a million inputs and blocks of a million operations can be regrouped, and the blocks can be listed and trimmed.

Tests also check the proved rules without the claims' definitions, by comparing random trees and blocks with slow models.

## Limits
- The package assumes that independent operations can run at once, and takes your word for an operator's laws. Floating-point addition, for one, rounds differently once it's regrouped.
- Times are whole numbers in any unit. An arrival may be negative, but a delay may not.
- Two operators are the same only if their names, delays and laws all agree, so a `+` that takes 1 is never regrouped with a `+` that takes 2.
- A kept value is never copied, even where that would be sooner, and nodes that look alike aren't merged.
- A fixed group whose top is left out still counts as fixed, so deleting it yourself might give a sooner result.
- An id is a position in one tree. An old id that's in range in the new tree is accepted there, though it may name some other node. Know your inputs by their names, or use a block's `new_ids`.
- `formula` writes a shared node out at each use, so a block's text can be exponentially long. `listing` writes each operation once, but two inputs of one name look alike there, and a name such as `a + b` reads as a formula.
- Passing `formula` or `critical_path` an id that's out of range panics, as a negative id or delay does.
- A program with `must not panic` can't use the package, because that line doesn't use the package's proofs. `must terminate` and `must only panic explicitly` work, and so does `claim never panics` on your own function.
- Under `must only panic explicitly`, wherever Stet can't prove that an id is in range, your code has to check it before it indexes `nodes` or `new_ids`, or calls `formula` or `critical_path`. The examples do that with `get(id) else panic("…")`.
- `stet add` and your first `stet prove` repeat the proof that nothing panics, which can take about a minute.
- The proofs assume that memory doesn't run out, and that Stet's own library does what it claims. They don't say how long a call takes.
- Regrouping takes O(n log n) time and doesn't recurse, so nodes can be any depth, with any number of results and any amount shared or left out. Measured by hand, a sum of a million inputs takes about a second, and about 1 GB with both trees. A block of a million operations is regrouped and listed in about a second, and leaving nodes out can take a third more memory.
