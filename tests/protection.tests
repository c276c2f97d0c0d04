// What's needed of a fixed group has to stay protected in the answer, even if its top is left out.

import regroup {
  BlockPlan, NodeId, Operator, Tree, block_for_earliest_finish, formula, needed_for_earliest_finish,
}
import ./blocks { chain, plus, ready_at, times }

// s = a + b, t = s + c + d, and a fixed t * e.
type Group { tree: Tree, s: NodeId, t: NodeId, e: NodeId }

fn group() -> Group {
  var tree = Tree()
  s = chain(edit tree, plus, tree.input("a"), "b")
  t = chain(edit tree, plus, s, "c d")
  e = tree.input("e")
  _ = tree.apply_fixed(times, [t, e])
  Group { tree, s, t, e }
}

fn formulas_of(plan: BlockPlan) -> List<Text> { plan.results.map(id => formula(plan.tree, id)) }

fn expect_no_further_change(plan: BlockPlan) {
  expect regroup.for_earliest_finish(plan.tree).tree.nodes == plan.tree.nodes
  expect block_for_earliest_finish(plan.tree, plan.results).tree.nodes == plan.tree.nodes
  expect needed_for_earliest_finish(plan.tree, plan.results).tree.nodes == plan.tree.nodes
}

test "a protected sum isn't regrouped on a second pass" {
  Group { tree, t, .. } = group()
  plan = needed_for_earliest_finish(tree, [t])
  expect_no_further_change(plan)
  expect formulas_of(plan) == ["[((a + b) + c) + d]"] and plan.finish == 3
  expect plan.tree.nodes.size == 7 and plan.tree.nodes.count(node => node.kind is :input(_)) == 4
  expect plan.tree.nodes.count(node => node.kind is :fixed(_)) == 1
}

test "only the outermost part gets a mark, even if a part under it is a result" {
  Group { tree, s, t, .. } = group()
  plan = needed_for_earliest_finish(tree, [t, s])
  expect formulas_of(plan) == ["[((a + b) + c) + d]", "(a + b)"]
  expect ready_at(plan.tree, plan.results) == [3, 1]
}

test "an inner part gets a mark if it's all that's needed, of my nodes or of an answer" {
  Group { tree, s, t, .. } = group()
  expect formulas_of(needed_for_earliest_finish(tree, [s])) == ["[a + b]"]

  first = needed_for_earliest_finish(tree, [t])
  new_s = first.new_ids[s] else panic("s is needed, and is fixed")
  expect formulas_of(needed_for_earliest_finish(first.tree, [new_s])) == ["[a + b]"]
}

test "an input never gets a mark" {
  Group { tree, e, .. } = group()
  expect needed_for_earliest_finish(tree, [e]).tree.nodes == [tree.nodes[e]]
}

test "a part gets no mark if it's still under a group's top" {
  Group { tree: given, t, .. } = group()
  var tree = given
  g = tree.apply_fixed(times, [t, tree.input("h")])
  plan = needed_for_earliest_finish(tree, [g, t])
  expect formulas_of(plan) == ["[(((a + b) + c) + d) * h]", "(((a + b) + c) + d)"]
  expect ready_at(plan.tree, plan.results) == [6, 3]
}

test "a part gets a mark under a free chain, which is regrouped around it" {
  Group { tree: given, t, .. } = group()
  var tree = given
  u = chain(edit tree, plus, t, "x y z")
  plan = needed_for_earliest_finish(tree, [u])
  expect formulas_of(plan) == ["(((x + y) + z) + [((a + b) + c) + d])"] and plan.finish == 4
  expect_no_further_change(plan)
}

test "a mark that's left out still counts, even where that makes a result later" {
  var tree = Tree()
  t = chain(edit tree, plus, tree.input("a", 5), "b")
  u = chain(edit tree, plus, t, "c")
  _ = tree.apply_fixed(plus, [t, tree.input("d")])

  plan = needed_for_earliest_finish(tree, [u])
  expect formulas_of(plan) == ["([a + b] + c)"] and plan.finish == 7
  expect_no_further_change(plan)
}

test "my own mark stays under a new one" {
  var tree = Tree()
  own = tree.apply_fixed(plus, [tree.input("a"), tree.input("b")])
  t = chain(edit tree, plus, own, "c d")
  _ = tree.apply_fixed(times, [t, t])
  expect formulas_of(needed_for_earliest_finish(tree, [t])) == ["[([a + b] + c) + d]"]
}

test "each outermost part gets a mark, whatever its operator" {
  var tree = Tree()
  s = chain(edit tree, plus, tree.input("a"), "b")
  sum = chain(edit tree, plus, tree.input("c"), "d e f")
  n = tree.apply(Operator { name: "neg", delay: 1 }, [sum])
  _ = tree.apply_fixed(times, [s, n])
  u = chain(edit tree, plus, tree.apply(plus, [n, s]), "x y")

  plan = needed_for_earliest_finish(tree, [u])
  expect formulas_of(plan) == ["(((x + y) + [a + b]) + neg[(((c + d) + e) + f)])"]
  expect plan.finish == 5 and plan.tree.nodes.count(node => node.kind is :fixed(_)) == 2
  expect formula(plan.tree, plan.critical_path[0]) == "c"
}
