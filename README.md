# regroup
Reshapes chains of associative operations so that an expression's result is ready soonest. You give it a tree, the time at which each input arrives and how long each operator takes. It returns a new tree, every node's ready time and the path that holds up the result. It assumes that independent operations can run at once. It can also take a whole [block](#blocks), with shared values and several results, and can [leave out](#leaving-out-unneeded-nodes) the nodes that no result needs.

Add it to a Stet project with `stet add PATH/TO/THIS/FOLDER local/regroup`, and then:

```stet
import local/regroup { Operator, Tree }

const plus = Operator { name: "+", delay: 1, is_associative: true, is_commutative: true }

fn main() {
  // ((a + b) + c) + d, where a is late. As written, it's ready at 8.
  var tree = Tree()
  var sum = tree.input("a", arrival: 5)
  for name in ["b", "c", "d"] { sum = tree.apply(plus, [sum, tree.input(name)]) }

  plan = regroup.for_earliest_finish(tree)
  Console.print(regroup.formula(plan.tree, plan.root))  // (((b + c) + d) + a)
  Console.print("ready at {plan.finish}")               // ready at 6
  for id in plan.critical_path {
    node = plan.tree.nodes.get(id) else panic("the path is in the new tree")

    // a at 5, and then (((b + c) + d) + a) at 6
    Console.print("{regroup.formula(plan.tree, id)} at {node.ready}")
  }
}
```

demo/main.stet also shows an operator that can't be reordered, and a fixed group. Build it with `stet build demo/main.stet -o tmp/demo`, and run `tmp/demo`.

## Blocks
A block is nodes, built in the same way, and a list of result ids. A node may be an operand any number of times. A result may be an input, may feed other operations, and may be listed twice.

```stet
import local/regroup { Operator, Tree }

const plus = Operator { name: "+", delay: 1, is_associative: true, is_commutative: true }
const times = Operator { ..plus, name: "*", delay: 3 }

fn main() {
  // t = a + b + c + d, p = t + e + f + g and q = t * t. As written, p and q are ready at 6.
  var tree = Tree()
  var t = tree.input("a")
  for name in ["b", "c", "d"] { t = tree.apply(plus, [t, tree.input(name)]) }
  var p = t
  for name in ["e", "f", "g"] { p = tree.apply(plus, [p, tree.input(name)]) }
  q = tree.apply(times, [t, t])

  plan = regroup.block_for_earliest_finish(tree, [p, q])

  // %6 = ((a + b) + (c + d))
  // %12 = (((e + f) + g) + %6)
  // %13 = (%6 * %6)
  Console.print(regroup.listing(plan.tree, plan.results))
  for id in plan.results {
    Console.print("%{id} at {plan.tree.nodes[id].ready}")  // %12 at 3, and then %13 at 5
  }

  new_t = plan.new_ids.get(t) else panic("t is one of the old nodes")
  if new_t is some(id) { Console.print("t is now %{id}") }  // t is now %6
}
```

A value is **kept** if it's a result, or is an operand more than once (`t * t` counts twice). It's one node in the new block, and all its users read that node. So a chain stops at a kept value, whose own chain is regrouped too. Nothing is copied, even where that would be sooner, and nodes that look alike aren't merged. Everything under a fixed mark stays as written, even a part that's a result or is also used outside the group.

| A `BlockPlan` has | Which is |
|-|-|
| `tree` | The new nodes, with their ready times. |
| `results` | Each result's new id, in the order that you listed them. |
| `finish`, `critical_path` | The latest result's ready time, and its path. Of results that tie, it's the first listed. |
| `new_ids` | For each old id, the new node that computes the same value. Only the inner operations of a rebuilt chain have none, even if the same grouping happens to come back, and any nodes that were left out. |

`block_for_earliest_finish` and `listing` fail with `NotABlock`, for the first of these that applies: `:no_results`, `:unknown_result(id)` for the first listed result that isn't a node, and `:unused(id)` for the lowest node that's neither a result nor an operand.

In a `listing`, an input whose name has a `%` or a `"` anywhere in it is written between double quotes, with a backslash before each `"` and each backslash in the name. So `%3 = (%2 * "%2")` is node 2 times the input named `%2`. Other names, operators' names and the text from `formula` are never quoted. Two inputs of one name still look alike, and a name such as `a + b` still reads as a formula.

### Leaving out unneeded nodes
To have unneeded nodes left out rather than refused, call `needed_for_earliest_finish`. A node is **needed** if it's a result, or is an operand of a needed node.

```stet
import local/regroup { Operator, Tree }

const plus = Operator { name: "+", delay: 1, is_associative: true, is_commutative: true }

fn main() {
  // t = a + b, u = t + c and v = t + d, where a is late. As written, u is ready at 7.
  var tree = Tree()
  t = tree.apply(plus, [tree.input("a", arrival: 5), tree.input("b")])
  u = tree.apply(plus, [t, tree.input("c")])
  v = tree.apply(plus, [t, tree.input("d")])

  // Only u is wanted, so v and d are left out, and t is no longer shared.
  plan = regroup.needed_for_earliest_finish(tree, [u])
  Console.print(regroup.listing(plan.tree, plan.results))  // %4 = ((b + c) + a)
  Console.print("ready at {plan.finish}")                  // ready at 6

  new_v = plan.new_ids.get(v) else panic("v is one of the old nodes")
  if new_v is none { Console.print("v is left out") }  // v is left out
}
```

- The other nodes, inputs and operations alike, aren't in the new block, and their old ids lead to none. You still give and read your own old ids.
- A use by a node that's left out doesn't count toward making a value kept. What remains is regrouped as any block is.
- A fixed mark still counts when its own node is left out, even where that makes a result later. What's needed of the group stays as written, and its outermost operations get a mark, so they stay protected if you regroup the answer. With `t = a + b + c + d` under a fixed `t * e`, asking for t alone gives `[((a + b) + c) + d]`.
- An operation gets no new mark if it's under another needed one that was in a fixed group, so a group whose top remains comes back exactly as you wrote it. Your own marks on needed nodes stay, and an input never gets one.
- It fails with `:no_results` or `:unknown_result(id)` as above, and never with `:unused`.

## Calls
| Call | What it does |
|-|-|
| `tree.input(name, arrival)` | Adds an input and returns its id. The arrival is 0 if you leave it out. |
| `tree.apply(operator, operands)` | Adds an operation on earlier nodes. An associative operator takes two operands, and any other takes one or more. It fails with a `BuildError` if they don't fit, or if the ready time would overflow. |
| `tree.apply_fixed(operator, operands)` | The same, and marks the operation and everything under it as a fixed group. |
| `tree.nodes` | Lists each node's `kind`, `operands` and `ready` time. Operands come first, so one loop can turn a tree back into your own form. |
| `tree.critical_path(id)` | Returns the nodes that hold up a node, starting from an input. |
| `regroup.for_earliest_finish(tree)` | Returns a `Plan`, with the new `tree`, its `root`, its `finish` and its `critical_path`. |
| `regroup.formula(tree, id)` | Writes an expression as text, with a fixed group in square brackets. It writes a shared node out at each use, so use `listing` for those. |
| `regroup.block_for_earliest_finish(tree, results)` | Returns a `BlockPlan`. |
| `regroup.needed_for_earliest_finish(tree, results)` | The same, but leaves out the nodes that no result needs. |
| `regroup.listing(tree, results)` | Writes any block, old or new, as text with a line `%ID = FORMULA` for each kept operation, by rising id. A kept operation inside a formula is written `%ID`, and an input by its name, [quoted](#blocks) if it has a `%` or a `"`. |

- In a tree, the last node that you add is the root, and every other node has to be an operand exactly once, or `for_earliest_finish` fails with `NotATree`. For `x * x`, add the input twice, or use a block.
- Times are whole numbers in any unit. An arrival may be negative, but a delay may not.
- An id is a position in one tree, so the old tree's ids mean nothing in the new one. An old id that's in range there is accepted, though it may name some other node. Know your inputs by their names, or use a block's `new_ids`.
- A package that wraps this one for another language, such as Python, can pass `BuildError`, `NotATree` and `NotABlock` on as they are.
- The package takes your word for an operator's laws. Floating-point addition, for one, rounds differently once it's regrouped.
- It takes O(n log n) time and doesn't recurse, so a tree can be any depth. Two million nodes, which is a sum of a million inputs, take about a second, and about 1 GB with both trees.
- The same goes for a block, however many results it has and however much is shared or left out. A million operations are regrouped and listed in about a second. Leaving nodes out can take a third more memory.

## What's proved
A change is **allowed** if it regroups a chain of one associative operator, or reorders the operands of a commutative one, outside your fixed groups. Two operators are the same only if their names, delays and laws all agree, so a `+` that takes 1 is never regrouped with a `+` that takes 2.

Of `for_earliest_finish`, for every tree:
- **No allowed tree finishes sooner,** however many changes it takes to reach.
- Every chain outside the fixed groups is as early as it can be too, whether or not the root waits for it.
- The new tree never finishes later than the old one.
- The result is one tree, with no shared or unused nodes. Every input is used exactly as often as it was, and every fixed group comes back unaltered.
- Only allowed changes are made, and operands are reordered only if their operator is associative too.
- The critical path leads from an input to the root, and each operation on it starts the moment that the node before it is ready.
- It refuses your nodes exactly when they aren't one tree, and gives a true reason.

Of `block_for_earliest_finish`, for every block:
- **No allowed block has any result sooner,** nor any other kept value. Here a chain has to stop at a kept value, so a block that copied one might still be sooner.
- No result, and no node that an old id leads to, is later than it was.
- Each result, and each node that an old id leads to, computes what it did before, from the very same inputs and kept values, even where others look alike. Only allowed changes are made, so there are none in a fixed group.
- **What was in a fixed group still is, and nothing else is.** So it stays protected, however often you regroup the answer.
- Each kept value is computed exactly once. Each kept value and each input has a new node of its own, which is an operand just as often as before. No other node becomes shared, and none is unused.
- There are just as many inputs as before, and just as many operations of each operator.
- The results keep their order. The finish is the latest one's ready time, and the critical path leads to a result that's ready then, with no wait along it.
- It refuses a block exactly as described above, with the first reason that applies and the right node. So does `listing`.

Of `needed_for_earliest_finish`, for any nodes and results:
- **Nothing that a result needs is lost, and each result computes what it did before.** So does each node that an old id leads to.
- **A block that `block_for_earliest_finish` accepts gets just the same answer.**
- The old id of each node that isn't needed leads to none. There are just as many inputs as were needed, and just as many operations of each operator.
- **Each needed operation that was in a fixed group stays as written and is still in one,** even if the group's top is left out. Nothing that was free is in one.
- An operation gets a new mark exactly when it has none, was in a fixed group, and isn't an operand of a needed one that was. Your own marks on needed nodes stay, and an input never gets one.
- All else that's proved of a block's answer holds too, counting only the needed nodes, their uses and their new marks. So no allowed block has any result sooner. A fixed group that's left out still counts as fixed, though, so deleting it yourself might give a sooner result.
- It refuses exactly when there are no results or one isn't a node, and names the first that isn't.

Of the rest:
- In any tree, an input is ready when it arrives, and an operation one delay after its last operand.
- `input`, `apply` and `apply_fixed` add just the node that you asked for, or else fail and change nothing. An operation is refused exactly when it has the wrong number of operands, one of them isn't in the tree, or its ready time would overflow. The reason given is true of it.
- Every call with valid arguments ends without a panic, even with times at the ends of Int's range. A program with `must terminate` can use the package.

The claims are in regroup.stet and trees.stet. What they mean by "allowed" is in laws.stet and terms.stet, and by "sooner" in finishes.stet. What they say of blocks is spelled out in blocks.stet, and of needed nodes in remainders.stet. The arguments are in proofs/.

### Where the proofs stop
- "Computes what it did before" is only as true as the laws that you declared.
- The proofs assume that memory doesn't run out, and that Stet's own library does what it claims. They don't say how long a call takes. `formula` writes a shared node out at each use, so for nodes that aren't one tree its text can be exponentially long. `listing` writes each operation once.
- Your own arguments are checked at run time. Passing `formula` or `critical_path` an id that's out of range panics, as a negative id or delay does.
- A program with `must not panic` can't use the package, because that line doesn't use the package's proofs. `must only panic explicitly` works, and so does `claim never panics` on your own function.
- Under `must only panic explicitly`, your own code has to check that an id is in range before it indexes `nodes` or `new_ids` with it, or passes it to `formula` or `critical_path`, wherever Stet can't prove that, as the examples do with `get(id) else panic("…")`.
- `stet add` and your first `stet prove` repeat the proof that nothing panics, which can take about a minute.

## What's only tested
- A chain that can't be made faster keeps its shape and its order. One that's rebuilt under a commutative operator has its operands in order of ready time, with ties as they were.
- The critical path takes the leftmost of the operands that tie.
- The order in which you add the nodes makes no difference to the new expression.
- In a block, the same rules on ties and on leaving a chain alone hold, a chain that no kept value waits for is as early as it can be, and the first listed of the results that tie has the path.
- Those rules also hold when nodes are left out. What remains gets the nodes, ids and path that it would if you trimmed and renumbered it by hand, and marked the outermost operations that remain of your fixed groups.
- Just which of the needed nodes' old ids lead nowhere. It's only proved that they're associative operations that aren't kept or in a fixed group.
- One tree, given as a block with its root as the only result, gets the same nodes and path as from `for_earliest_finish`.
- The text from `formula` and `listing`, and the wording of failures. Listings with awkward names are read back, to check that no input is taken for an id or for another name.
- That a wrapper for Python releases, and passes on each refusal with its wording.
- Depth and size: scripts regroup trees of a million inputs, regroup and list blocks of a million operations, and leave nodes out of such blocks. The time and memory given above were measured by hand.

Tests also check the proved rules without the claims' definitions. Small random trees are compared with every tree that their laws allow, and larger ones with the textbook algorithms. Random blocks are cut into trees at their kept values, and compared in the same ways.
