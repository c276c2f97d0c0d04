// Blocks with nodes that no result needs: first small ones whose answers were worked out by hand,
// and then random ones against the slow models.

import regroup {
  NodeId, Tree, block_for_earliest_finish, formula, listing, needed_for_earliest_finish,
}
import ./generators { random_block, with_some_results }
import ./helpers { chain, path_of, plus, ready_at, times }
import ./models/cutting { fixed_ids }
import ./models/expressions { expr_at, finish }
import ./models/textbook { normal_form }
import ./models/trimming { needed_ids, trimmed_by_hand }

// Nodes 0 to 2 are a, b and c, and node 3 is a + b.
fn sum_with_unused_input() -> Tree {
  var tree = Tree()
  for name in ["a", "b", "c"] { _ = tree.input(name) }
  _ = tree.apply(plus, [0, 1])
  tree
}

// t = a + b, u = t + c and v = t + d, where a arrives at 5.
type Fork { tree: Tree, a: NodeId, t: NodeId, u: NodeId, v: NodeId }

fn fork() -> Fork {
  var tree = Tree()
  a = tree.input("a", 5)
  t = chain(edit tree, plus, a, "b")
  u = chain(edit tree, plus, t, "c")
  v = chain(edit tree, plus, t, "d")
  Fork { tree, a, t, u, v }
}

test "an unused input is left out, but only if that's asked for" {
  tree = sum_with_unused_input()
  plan = needed_for_earliest_finish(tree, [3])
  expect plan.tree.nodes.size == 3 and plan.finish == 1
  expect plan.new_ids == [0, 1, none, 2] and plan.results == [2]
  expect List.filled_by(3, id => formula(plan.tree, id)) == ["a", "b", "(a + b)"]

  expect block_for_earliest_finish(tree, [3]) fails :unused(2)
  expect listing(tree, [3]) fails :unused(2)
}

test "a use by a node that's left out doesn't make a value kept" {
  Fork { tree, u, .. } = fork()
  plan = needed_for_earliest_finish(tree, [u])
  expect formula(plan.tree, plan.results[0]) == "((b + c) + a)" and plan.finish == 6
  expect plan.critical_path == [0, 4] and path_of(plan) == ["a", "((b + c) + a)"]
  expect plan.tree.nodes.size == 5 and plan.tree.nodes.count(node => node.kind is :input(_)) == 3

  // The old nodes are a, b, t, c, u, d and v.
  expect plan.new_ids == [0, 1, none, 2, 4, none, none]
}

test "a result is still kept when one of its users is left out" {
  Fork { tree, t, u, .. } = fork()
  plan = needed_for_earliest_finish(tree, [u, t])
  expect plan.new_ids == [0, 1, 2, 3, 4, none, none] and plan.tree.nodes == tree.nodes[..5]
  expect ready_at(plan.tree, plan.results) == [7, 6]
}

test "asking changes nothing if every node is needed" {
  Fork { tree, u, v, .. } = fork()
  asked = needed_for_earliest_finish(tree, [v, u])
  expect ready_at(asked.tree, asked.results) == [7, 7]

  plain = block_for_earliest_finish(tree, [v, u])
  expect asked.tree.nodes == plain.tree.nodes and asked.new_ids == plain.new_ids
  expect asked.results == plain.results and asked.critical_path == plain.critical_path
}

test "one input can be all that's needed" {
  Fork { tree, a, .. } = fork()
  plan = needed_for_earliest_finish(tree, [a, a])
  expect plan.tree.nodes == [tree.nodes[a]] and plan.results == [0, 0]
  expect plan.finish == 5 and plan.critical_path == [0]
  expect plan.new_ids == [0, none, none, none, none, none, none]
}

test "an operand is left out if all its users are, and doesn't set the finish" {
  var tree = Tree()
  s = chain(edit tree, plus, tree.input("a"), "b c d")
  z = tree.input("z", 50)
  p = tree.apply(times, [s, z])
  q = tree.apply(times, [p, p])

  plan = needed_for_earliest_finish(tree, [s])
  expect [z, p, q].all(id => plan.new_ids[id] is none) and plan.finish == 2
  expect listing(plan.tree, plan.results) == "%6 = ((a + b) + (c + d))"
}

test "a block is still refused for no results, or for the first that isn't a node" {
  tree = sum_with_unused_input()
  expect needed_for_earliest_finish(tree, []) fails :no_results
  expect needed_for_earliest_finish(tree, [3, 9, 7]) fails :unknown_result(9)
  expect needed_for_earliest_finish(tree, [4]) fails :unknown_result(4)
  expect needed_for_earliest_finish(Tree(), []) fails :no_results
  expect needed_for_earliest_finish(Tree(), [0]) fails :unknown_result(0)
}

test "leaving out the unneeded nodes gives what trimming the block by hand does" (seed: Int) {
  block = with_some_results(seed, most_operations: 60)
  trimmed = trimmed_by_hand(block)
  (plan, by_hand) = (block.needed_regrouped(), trimmed.regrouped())
  expect plan.tree.nodes == by_hand.tree.nodes
  expect plan.results == by_hand.results and plan.finish == by_hand.finish
  expect plan.critical_path == by_hand.critical_path

  needed = needed_ids(block)
  expect plan.new_ids == block.ids().map(id => by_hand.new_ids[try needed.find(id)])
  expect plan.tree.nodes.map(node => "{node.kind}").sorted()
    == trimmed.tree.nodes.map(node => "{node.kind}").sorted()
}

test "leaving nodes out changes no value, and no part of a fixed group" (seed: Int) {
  block = with_some_results(seed, most_operations: 24)
  (plan, fixed) = (block.needed_regrouped(), fixed_ids(block))
  for at, id in block.results { expect plan.new_ids[id] == plan.results[at] }
  trimmed = trimmed_by_hand(block)
  for trimmed_id, id in needed_ids(block) {
    some(new_id) = plan.new_ids[id] else {
      expect not fixed.has(id)
      continue
    }

    (before, after) = (expr_at(trimmed.tree, trimmed_id), expr_at(plan.tree, new_id))
    expect normal_form(after) == normal_form(before) and finish(after) <= finish(before)
    if fixed.has(id) { expect after == before }
  }
}

test "a block with no unneeded nodes gets the same answer from both calls" (seed: Int) {
  block = random_block(seed, most_operations: 40)
  (asked, plain) = (block.needed_regrouped(), block.regrouped())
  expect asked.tree.nodes == plain.tree.nodes and asked.new_ids == plain.new_ids
  expect asked.results == plain.results and asked.finish == plain.finish
  expect asked.critical_path == plain.critical_path
}
