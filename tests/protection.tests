// What's needed of a fixed group has to stay protected in the answer, even if its top is left out.

import random
import regroup {
  BlockPlan, Node, NodeId, Tree, block_for_earliest_finish, formula, listing,
  needed_for_earliest_finish,
}
import ./generators { with_some_results }
import ./helpers { Block, chain, formulas_of, negate, plus, ready_at, times }
import ./models/cutting { fixed_ids }
import ./models/trimming { needed_ids }

// s = a + b, t = s + c + d, and a fixed t * e.
type Group { tree: Tree, s: NodeId, t: NodeId, e: NodeId }

fn group() -> Group {
  var tree = Tree()
  s = chain(edit tree, plus, tree.input("a"), "b")
  t = chain(edit tree, plus, s, "c d")
  e = tree.input("e")
  _ = tree.apply_fixed(times, [t, e])
  Group { tree, s, t, e }
}

fn expect_no_further_change(plan: BlockPlan) {
  expect regroup.for_earliest_finish(plan.tree).tree.nodes == plan.tree.nodes
  expect block_for_earliest_finish(plan.tree, plan.results).tree.nodes == plan.tree.nodes
  expect needed_for_earliest_finish(plan.tree, plan.results).tree.nodes == plan.tree.nodes
}

test "a protected sum isn't regrouped on a second pass" {
  Group { tree, t, .. } = group()
  plan = needed_for_earliest_finish(tree, [t])
  expect_no_further_change(plan)
  expect formulas_of(plan) == ["[((a + b) + c) + d]"] and plan.finish == 3
  expect plan.tree.nodes.size == 7 and plan.tree.nodes.count(node => node.kind is :input(_)) == 4
  expect plan.tree.nodes.count(node => node.kind is :fixed(_)) == 1
}

test "only the outermost part gets a mark, even if a part under it is a result" {
  Group { tree, s, t, .. } = group()
  plan = needed_for_earliest_finish(tree, [t, s])
  expect formulas_of(plan) == ["[((a + b) + c) + d]", "(a + b)"]
  expect ready_at(plan.tree, plan.results) == [3, 1]
}

test "an inner part gets a mark if it's all that's needed, of my nodes or of an answer" {
  Group { tree, s, t, .. } = group()
  expect formulas_of(needed_for_earliest_finish(tree, [s])) == ["[a + b]"]

  first = needed_for_earliest_finish(tree, [t])
  new_s = first.new_ids[s] else panic("s is needed, and is fixed")
  expect formulas_of(needed_for_earliest_finish(first.tree, [new_s])) == ["[a + b]"]
}

test "an input never gets a mark" {
  Group { tree, e, .. } = group()
  expect needed_for_earliest_finish(tree, [e]).tree.nodes == [tree.nodes[e]]
}

test "a part gets no mark if it's still under a group's top" {
  Group { tree: given, t, .. } = group()
  var tree = given
  g = tree.apply_fixed(times, [t, tree.input("h")])
  plan = needed_for_earliest_finish(tree, [g, t])
  expect formulas_of(plan) == ["[(((a + b) + c) + d) * h]", "(((a + b) + c) + d)"]
  expect ready_at(plan.tree, plan.results) == [6, 3]
}

test "a part gets a mark under a free chain, which is regrouped around it" {
  Group { tree: given, t, .. } = group()
  var tree = given
  u = chain(edit tree, plus, t, "x y z")
  plan = needed_for_earliest_finish(tree, [u])
  expect formulas_of(plan) == ["(((x + y) + z) + [((a + b) + c) + d])"] and plan.finish == 4
  expect_no_further_change(plan)
}

test "a mark that's left out still counts, even where that makes a result later" {
  var tree = Tree()
  t = chain(edit tree, plus, tree.input("a", 5), "b")
  u = chain(edit tree, plus, t, "c")
  _ = tree.apply_fixed(plus, [t, tree.input("d")])

  plan = needed_for_earliest_finish(tree, [u])
  expect formulas_of(plan) == ["([a + b] + c)"] and plan.finish == 7
  expect_no_further_change(plan)
}

test "my own mark stays under a new one" {
  var tree = Tree()
  own = tree.apply_fixed(plus, [tree.input("a"), tree.input("b")])
  t = chain(edit tree, plus, own, "c d")
  _ = tree.apply_fixed(times, [t, t])
  expect formulas_of(needed_for_earliest_finish(tree, [t])) == ["[([a + b] + c) + d]"]
}

test "each outermost part gets a mark, whatever its operator" {
  var tree = Tree()
  s = chain(edit tree, plus, tree.input("a"), "b")
  sum = chain(edit tree, plus, tree.input("c"), "d e f")
  n = tree.apply(negate, [sum])
  _ = tree.apply_fixed(times, [s, n])
  u = chain(edit tree, plus, tree.apply(plus, [n, s]), "x y")

  plan = needed_for_earliest_finish(tree, [u])
  expect formulas_of(plan) == ["(((x + y) + [a + b]) + neg[(((c + d) + e) + f)])"]
  expect plan.finish == 5 and plan.tree.nodes.count(node => node.kind is :fixed(_)) == 2
  expect formula(plan.tree, plan.critical_path[0]) == "c"
}

test "a result stays as written if it's in a fixed group whose top is left out" {
  var tree = Tree()
  t = chain(edit tree, plus, tree.input("a"), "b c d")
  top = tree.apply_fixed(times, [chain(edit tree, plus, t, each("", "e f")), tree.input("g")])

  plan = needed_for_earliest_finish(tree, [t])
  expect plan.tree.nodes == tree.nodes[..t] + [Node { ..tree.nodes[t], kind: :fixed(plus) }]
  expect plan.finish == 3 and plan.new_ids[top] is none
}

test "what's needed of a fixed group is one operand of the chain around it" {
  var tree = Tree()
  t = chain(edit tree, plus, tree.input("a", 5), "b c")
  _ = tree.apply_fixed(times, [t, tree.input("e")])
  u = chain(edit tree, plus, t, "x y z")

  plan = needed_for_earliest_finish(tree, [u])
  expect listing(plan.tree, plan.results) == "%10 = (((x + y) + z) + [(a + b) + c])"
  expect plan.new_ids[t] == 4 and plan.finish == 8
}

test "a fixed group that's left out fixes nothing above its own nodes" {
  var tree = Tree()
  a = tree.input("a")
  _ = tree.apply_fixed(times, [a, a])
  sum = chain(edit tree, plus, a, "b c d")

  plan = needed_for_earliest_finish(tree, [sum])
  expect listing(plan.tree, plan.results) == "%6 = ((a + b) + (c + d))"
}

test "a fixed group that's needed keeps its mark" {
  var tree = Tree()
  _ = tree.input("unused")
  group = tree.apply_fixed(plus, [chain(edit tree, plus, tree.input("a"), "b c"), tree.input("d")])

  plan = needed_for_earliest_finish(tree, [group])
  expect listing(plan.tree, plan.results) == "%6 = [((a + b) + c) + d]"
}

test "just what I protected stays protected, however often the answer is regrouped" (seed: Int) {
  var rng = random.new(seed), block = with_some_results(seed, most_operations: 24)
  for pass in 0..4 {
    plan = if pass % 2 == 0 { block.needed_regrouped() } else { block.regrouped() }
    answer = Block { tree: plan.tree, results: plan.results }
    (was_fixed, is_fixed) = (fixed_ids(block), fixed_ids(answer))
    for id in needed_ids(block) {
      if not was_fixed.has(id) or block.tree.nodes[id].kind is :input(_) { continue }
      expect plan.new_ids[id] is some(new_id)
        and is_fixed.has(new_id)
        and block.tree.nodes[id].operands.map(operand => plan.new_ids[operand])
          == plan.tree.nodes[new_id].operands.map(operand => some(operand))
    }

    for new_id in is_fixed {
      expect plan.new_ids.find(new_id) is some(id) and was_fixed.has(id)
    }

    // A pass that leaves nodes out asks for other results, so that more tops are lost.
    block = answer
    if pass % 2 == 1 {
      block.results = List.filled_by(2, _ => NodeId(rng.below(plan.tree.nodes.size)))
    }
  }
}
