// Small blocks whose answers were worked out by hand.

import regroup { NodeId, NotABlock, Operator, Tree, block_for_earliest_finish, formula, listing }
import ./helpers { chain, compose, doublings, join, path_of, plus, ready_at, squared_sum, times }

fn expect_refusal(tree: Tree, results: [NodeId], reason: NotABlock) {
  expect listing(tree, results) fails reason
  expect block_for_earliest_finish(tree, results) fails reason
}

test "a shared value is regrouped, and its users wait for its new time" {
  var tree = Tree()
  t = chain(edit tree, plus, tree.input("a"), "b c d")
  p = chain(edit tree, plus, t, "e f g")
  q = tree.apply(times, [t, t])
  expect ready_at(tree, [p, q]) == [6, 6]

  plan = block_for_earliest_finish(tree, [p, q])
  new_t = plan.new_ids[t] else panic("t is kept")
  expect formula(plan.tree, new_t) == "((a + b) + (c + d))"
  expect plan.tree.nodes[new_t].ready == 2 and ready_at(plan.tree, plan.results) == [3, 5]
  expect plan.tree.nodes.size == 14 and plan.tree.nodes.count(node => node.kind is :input(_)) == 7
  expect plan.finish == 5
  expect path_of(plan)[..2] == ["a", "(a + b)"]
    and plan.critical_path[2..] == [new_t, plan.results[1]]
}

test "a shared value isn't copied, and of results that tie the first listed has the path" {
  var tree = Tree()
  a = tree.input("a", 5)
  t = chain(edit tree, plus, a, "b")
  u = chain(edit tree, plus, t, "c")
  v = chain(edit tree, plus, t, "d")

  (first, second) = each((v, u), (u, v))
  plan = block_for_earliest_finish(tree, [first, second])
  expect plan.tree.nodes == tree.nodes and plan.results == [first, second]
  expect ready_at(plan.tree, plan.results) == [7, 7] and plan.finish == 7
  expect plan.critical_path == [a, t, first]
}

test "a chain stops at a result, and goes through the same node if it isn't one" {
  var tree = Tree()
  t = chain(edit tree, join, tree.input("a"), "b c d e")
  s = chain(edit tree, join, t, "f g h")
  expect ready_at(tree, [s, t]) == [7, 4]

  both = block_for_earliest_finish(tree, [s, t])
  expect ready_at(both.tree, both.results) == [4, 3]
  expect listing(both.tree, both.results)
    == "%8 = (((a ++ b) ++ (c ++ d)) ++ e)\n%14 = (%8 ++ ((f ++ g) ++ h))"

  alone = block_for_earliest_finish(tree, [s])
  as_tree = regroup.for_earliest_finish(tree)
  expect alone.finish == 3 and alone.results == [as_tree.root]
  expect alone.tree.nodes == as_tree.tree.nodes and alone.critical_path == as_tree.critical_path
}

test "a part of a fixed group stays as written, even if it's used outside or is a result" {
  var tree = Tree()
  t = chain(edit tree, plus, tree.input("a"), "b c d")
  f = tree.apply_fixed(times, [t, tree.input("e")])
  u = chain(edit tree, plus, t, "x y z")
  expect tree.nodes[u].ready == 6

  results: List<NodeId> = if each(false, true) { [f, u, t] } else { [f, u] }
  plan = block_for_earliest_finish(tree, results)
  expect listing(plan.tree, plan.results)
    == "%6 = (((a + b) + c) + d)\n%8 = [%6 * e]\n%14 = (((x + y) + z) + %6)"
  expect plan.new_ids[t] == 6 and ready_at(plan.tree, [6] + plan.results[..2]) == [3, 6, 4]
}

// ((x + x) + c) + d, where the inputs are nodes 0 to 3, and one of them arrives at 5.
fn sum_with_late_input(late: NodeId) -> Tree {
  var tree = Tree()
  for id, name in ["x", "x", "c", "d"] {
    _ = tree.input(name, if id == late { 5 } else { 0 })
  }

  _ = tree.apply(plus, [tree.apply(plus, [tree.apply(plus, [0, 1]), 2]), 3])
  tree
}

test "each old id leads to its own value, but for the inner operations of a rebuilt chain" {
  tree = sum_with_late_input(0)
  plan = block_for_earliest_finish(tree, [6, 0, 6])
  expect plan.results == [6, 0, 6] and ready_at(plan.tree, plan.results) == [6, 5, 6]
  expect plan.new_ids == [0, 1, 2, 3, none, none, 6]
  expect plan.tree.nodes[..4] == tree.nodes[..4]
  expect plan.tree.nodes[4..].map(node => node.operands) == [[1, 2], [4, 3], [5, 0]]
}

test "every old id leads to a node if nothing is rebuilt" {
  tree = sum_with_late_input(3)
  plan = block_for_earliest_finish(tree, [6, 0, 6])
  expect plan.tree.nodes == tree.nodes and plan.new_ids == [0, 1, 2, 3, 4, 5, 6]
}

test "an inner operation of a rebuilt chain leads nowhere, even if its grouping comes back" {
  var tree = Tree()
  ab = chain(edit tree, plus, tree.input("a"), "b")
  sum = chain(edit tree, plus, ab, "c d")
  plan = block_for_earliest_finish(tree, [sum])
  expect formula(plan.tree, plan.results[0]) == "((a + b) + (c + d))" and plan.new_ids[ab] is none
}

test "a value is one operand of a chain for each use, and nodes that look alike aren't merged" {
  var tree = Tree()
  (a, b) = (tree.input("a"), tree.input("b"))
  (t, twin) = (tree.apply(plus, [a, b]), tree.apply(plus, [a, b]))
  var sum = t
  for operand in [twin, t, twin] { sum = tree.apply(plus, [sum, operand]) }

  plan = block_for_earliest_finish(tree, [sum])
  expect listing(plan.tree, plan.results)
    == "%2 = (a + b)\n%3 = (a + b)\n%6 = ((%2 + %3) + (%2 + %3))"
}

test "the halves of a rebuilt chain aren't merged, even if they look alike" {
  var tree = Tree(), sum = tree.input("x")
  for _ in 0..3 { sum = tree.apply(plus, [sum, 0]) }

  plan = block_for_earliest_finish(tree, [3])
  expect plan.finish == 2 and listing(plan.tree, plan.results) == "%3 = ((x + x) + (x + x))"
  expect plan.tree.nodes.size == 4 and plan.tree.nodes.count(node => node.kind is :input(_)) == 1
  expect plan.new_ids == [0, none, none, 3]
  expect regroup.for_earliest_finish(tree) fails :shared(0)
}

test "a chain that takes no time comes back as written" {
  var tree = Tree()
  last = chain(edit tree, Operator { ..plus, name: "&", delay: 0 }, tree.input("a", 5), "b c d")

  plan = block_for_earliest_finish(tree, [last])
  expect plan.tree.nodes == tree.nodes and plan.finish == 5
  expect plan.new_ids == [0, 1, 2, 3, 4, 5, 6] and plan.critical_path == [0, 2, 4, 6]
}

test "a shared value keeps its places in a chain that can't be reordered" {
  var tree = Tree()
  t = chain(edit tree, compose, tree.input("a", 3), "b")
  r = tree.apply(compose, [chain(edit tree, compose, t, "c d"), t])
  expect tree.nodes[r].ready == 15

  plan = block_for_earliest_finish(tree, [r])
  expect plan.finish == 12
  expect listing(plan.tree, plan.results) == "%2 = (a . b)\n%7 = ((%2 . (c . d)) . %2)"
}

test "an input can be the result that's ready last" {
  var tree = squared_sum()
  late = tree.input("late", 9)
  plan = block_for_earliest_finish(tree, [3, late])
  expect plan.finish == 9 and plan.critical_path == [late]
}

test "a block may share a node that a tree may not" {
  expect block_for_earliest_finish(squared_sum(), [3]).finish == 4
  expect regroup.for_earliest_finish(squared_sum()) fails :shared(2)
}

test "sharing doesn't multiply the work" {
  tree = doublings()
  plan = block_for_earliest_finish(tree, [60])
  expect plan.tree.nodes == tree.nodes and plan.results == [60] and plan.finish == 60
}

test "a block is refused for no results, then an unknown result, then an unused node" {
  expect_refusal(squared_sum(), [], :no_results)
  expect_refusal(squared_sum(), [2, 9, 7], :unknown_result(9))
  expect_refusal(squared_sum(), [3, 4], :unknown_result(4))
  expect_refusal(squared_sum(), [2], :unused(3))
  expect_refusal(Tree(), [], :no_results)
  expect_refusal(Tree(), [0], :unknown_result(0))
}

test "the lowest of the unused nodes is named, even if it's an input" {
  var tree = squared_sum()
  c = tree.input("c")
  d = tree.input("d")
  expect_refusal(tree, [d], :unused(3))
  expect_refusal(tree, [3], :unused(c))
}

test "a refusal says which node is at fault" {
  expect "{NotABlock.no_results}" == "the block has no results"
  expect "{NotABlock.unknown_result(9)}" == "the block has no node 9, which is listed as a result"
  expect "{NotABlock.unused(3)}" == "node 3 is neither a result nor an operand"
}
