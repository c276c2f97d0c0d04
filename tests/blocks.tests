// Small blocks whose answers were worked out by hand.

import regroup {
  BlockPlan, NodeId, NotABlock, Operator, Tree, block_for_earliest_finish, formula, listing,
}

pub const plus = Operator { name: "+", delay: 1, is_associative: true, is_commutative: true }
pub const times = Operator { ..plus, name: "*", delay: 3 }
const join = Operator { name: "++", delay: 1, is_associative: true }

// Combines a node with a new input for each name, from left to right.
pub fn chain(edit tree: Tree, operator: Operator, first: NodeId, names: Str) -> NodeId {
  var head = first
  for name in names.words() { head = tree.apply(operator, [head, tree.input(name)]) }
  head
}

pub fn ready_at(tree: Tree, ids: [NodeId]) -> List<Int> { ids.map(id => tree.nodes[id].ready) }

pub fn path_of(plan: BlockPlan) -> List<Text> {
  plan.critical_path.map(id => formula(plan.tree, id))
}

// Node 2 is a + b, and node 3 is its square.
fn squared_sum() -> Tree {
  var tree = Tree()
  sum = tree.apply(plus, [tree.input("a"), tree.input("b")])
  _ = tree.apply(times, [sum, sum])
  tree
}

// An input that's doubled 60 times, which makes node 60.
fn doublings() -> Tree {
  var tree = Tree(), x = tree.input("x")
  for _ in 0..60 { x = tree.apply(plus, [x, x]) }
  tree
}

fn expect_refusal(tree: Tree, results: [NodeId], reason: NotABlock) {
  expect listing(tree, results) fails reason
  expect block_for_earliest_finish(tree, results) fails reason
}

test "a shared value is regrouped, and its users wait for its new time" {
  var tree = Tree()
  t = chain(edit tree, plus, tree.input("a"), "b c d")
  p = chain(edit tree, plus, t, "e f g")
  q = tree.apply(times, [t, t])
  expect ready_at(tree, [p, q]) == [6, 6]

  plan = block_for_earliest_finish(tree, [p, q])
  new_t = plan.new_ids[t] else panic("t is kept")
  expect formula(plan.tree, new_t) == "((a + b) + (c + d))"
  expect plan.tree.nodes[new_t].ready == 2 and ready_at(plan.tree, plan.results) == [3, 5]
  expect plan.tree.nodes.size == 14 and plan.tree.nodes.count(node => node.kind is :input(_)) == 7
  expect plan.finish == 5
  expect path_of(plan)[..2] == ["a", "(a + b)"]
    and plan.critical_path[2..] == [new_t, plan.results[1]]
}

test "a shared value isn't copied, and of results that tie the first listed has the path" {
  var tree = Tree()
  a = tree.input("a", 5)
  t = chain(edit tree, plus, a, "b")
  u = chain(edit tree, plus, t, "c")
  v = chain(edit tree, plus, t, "d")

  (first, second) = each((v, u), (u, v))
  plan = block_for_earliest_finish(tree, [first, second])
  expect plan.tree.nodes == tree.nodes and plan.results == [first, second]
  expect ready_at(plan.tree, plan.results) == [7, 7] and plan.finish == 7
  expect plan.critical_path == [a, t, first]
}

test "a chain stops at a result, and goes through the same node if it isn't one" {
  var tree = Tree()
  t = chain(edit tree, join, tree.input("a"), "b c d e")
  s = chain(edit tree, join, t, "f g h")
  expect ready_at(tree, [s, t]) == [7, 4]

  both = block_for_earliest_finish(tree, [s, t])
  expect ready_at(both.tree, both.results) == [4, 3]
  expect listing(both.tree, both.results)
    == "%8 = (((a ++ b) ++ (c ++ d)) ++ e)\n%14 = (%8 ++ ((f ++ g) ++ h))"

  alone = block_for_earliest_finish(tree, [s])
  as_tree = regroup.for_earliest_finish(tree)
  expect alone.finish == 3 and alone.results == [as_tree.root]
  expect alone.tree.nodes == as_tree.tree.nodes and alone.critical_path == as_tree.critical_path
}

test "a part of a fixed group stays as written, even if it's used outside or is a result" {
  var tree = Tree()
  t = chain(edit tree, plus, tree.input("a"), "b c d")
  f = tree.apply_fixed(times, [t, tree.input("e")])
  u = chain(edit tree, plus, t, "x y z")
  expect tree.nodes[u].ready == 6

  results: List<NodeId> = if each(false, true) { [f, u, t] } else { [f, u] }
  plan = block_for_earliest_finish(tree, results)
  expect listing(plan.tree, plan.results)
    == "%6 = (((a + b) + c) + d)\n%8 = [%6 * e]\n%14 = (((x + y) + z) + %6)"
  expect plan.new_ids[t] == 6 and ready_at(plan.tree, [6] + plan.results[..2]) == [3, 6, 4]
}

// ((x + x) + c) + d, where the inputs are nodes 0 to 3, and one of them arrives at 5.
fn sum_with_late_input(late: NodeId) -> Tree {
  var tree = Tree()
  for id, name in ["x", "x", "c", "d"] {
    _ = tree.input(name, if id == late { 5 } else { 0 })
  }

  _ = tree.apply(plus, [tree.apply(plus, [tree.apply(plus, [0, 1]), 2]), 3])
  tree
}

test "each old id leads to its own value, but for the inner operations of a rebuilt chain" {
  tree = sum_with_late_input(0)
  plan = block_for_earliest_finish(tree, [6, 0, 6])
  expect plan.results == [6, 0, 6] and ready_at(plan.tree, plan.results) == [6, 5, 6]
  expect plan.new_ids == [0, 1, 2, 3, none, none, 6]
  expect plan.tree.nodes[..4] == tree.nodes[..4]
  expect plan.tree.nodes[4..].map(node => node.operands) == [[1, 2], [4, 3], [5, 0]]
}

test "every old id leads to a node if nothing is rebuilt" {
  tree = sum_with_late_input(3)
  plan = block_for_earliest_finish(tree, [6, 0, 6])
  expect plan.tree.nodes == tree.nodes and plan.new_ids == [0, 1, 2, 3, 4, 5, 6]
}

test "an inner operation of a rebuilt chain leads nowhere, even if its grouping comes back" {
  var tree = Tree()
  ab = chain(edit tree, plus, tree.input("a"), "b")
  sum = chain(edit tree, plus, ab, "c d")
  plan = block_for_earliest_finish(tree, [sum])
  expect formula(plan.tree, plan.results[0]) == "((a + b) + (c + d))" and plan.new_ids[ab] is none
}

test "a value is one operand of a chain for each use, and nodes that look alike aren't merged" {
  var tree = Tree()
  (a, b) = (tree.input("a"), tree.input("b"))
  (t, twin) = (tree.apply(plus, [a, b]), tree.apply(plus, [a, b]))
  var sum = t
  for operand in [twin, t, twin] { sum = tree.apply(plus, [sum, operand]) }

  plan = block_for_earliest_finish(tree, [sum])
  expect listing(plan.tree, plan.results)
    == "%2 = (a + b)\n%3 = (a + b)\n%6 = ((%2 + %3) + (%2 + %3))"
}

test "the halves of a rebuilt chain aren't merged, even if they look alike" {
  var tree = Tree(), sum = tree.input("x")
  for _ in 0..3 { sum = tree.apply(plus, [sum, 0]) }

  plan = block_for_earliest_finish(tree, [3])
  expect plan.finish == 2 and listing(plan.tree, plan.results) == "%3 = ((x + x) + (x + x))"
  expect plan.tree.nodes.size == 4 and plan.tree.nodes.count(node => node.kind is :input(_)) == 1
  expect plan.new_ids == [0, none, none, 3]
  expect regroup.for_earliest_finish(tree) fails :shared(0)
}

test "a chain that takes no time comes back as written" {
  var tree = Tree()
  last = chain(edit tree, Operator { ..plus, name: "&", delay: 0 }, tree.input("a", 5), "b c d")

  plan = block_for_earliest_finish(tree, [last])
  expect plan.tree.nodes == tree.nodes and plan.finish == 5
  expect plan.new_ids == [0, 1, 2, 3, 4, 5, 6] and plan.critical_path == [0, 2, 4, 6]
}

test "a shared value keeps its places in a chain that can't be reordered" {
  compose = Operator { name: ".", delay: 3, is_associative: true }
  var tree = Tree()
  t = chain(edit tree, compose, tree.input("a", 3), "b")
  r = tree.apply(compose, [chain(edit tree, compose, t, "c d"), t])
  expect tree.nodes[r].ready == 15

  plan = block_for_earliest_finish(tree, [r])
  expect plan.finish == 12
  expect listing(plan.tree, plan.results) == "%2 = (a . b)\n%7 = ((%2 . (c . d)) . %2)"
}

test "an input can be the result that's ready last" {
  var tree = squared_sum()
  late = tree.input("late", 9)
  plan = block_for_earliest_finish(tree, [3, late])
  expect plan.finish == 9 and plan.critical_path == [late]
}

test "a block may share a node that a tree may not" {
  expect block_for_earliest_finish(squared_sum(), [3]).finish == 4
  expect regroup.for_earliest_finish(squared_sum()) fails :shared(2)
}

test "sharing doesn't multiply the work" {
  tree = doublings()
  plan = block_for_earliest_finish(tree, [60])
  expect plan.tree.nodes == tree.nodes and plan.results == [60] and plan.finish == 60
}

test "a block is refused for no results, then an unknown result, then an unused node" {
  expect_refusal(squared_sum(), [], :no_results)
  expect_refusal(squared_sum(), [2, 9, 7], :unknown_result(9))
  expect_refusal(squared_sum(), [3, 4], :unknown_result(4))
  expect_refusal(squared_sum(), [2], :unused(3))
  expect_refusal(Tree(), [], :no_results)
  expect_refusal(Tree(), [0], :unknown_result(0))
}

test "the lowest of the unused nodes is named, even if it's an input" {
  var tree = squared_sum()
  c = tree.input("c")
  d = tree.input("d")
  expect_refusal(tree, [d], :unused(3))
  expect_refusal(tree, [3], :unused(c))
}

test "a refusal says which node is at fault" {
  expect "{NotABlock.no_results}" == "the block has no results"
  expect "{NotABlock.unknown_result(9)}" == "the block has no node 9, which is listed as a result"
  expect "{NotABlock.unused(3)}" == "node 3 is neither a result nor an operand"
}

test "a listing has a line for each kept operation, by rising id" {
  var tree = squared_sum()
  _ = tree.apply(plus, [3, 0])
  expect listing(tree, [4]) == "%2 = (a + b)\n%4 = ((%2 * %2) + a)"
  expect listing(tree, [4, 1, 3, 4]) == "%2 = (a + b)\n%3 = (%2 * %2)\n%4 = (%3 + a)"
  expect formula(tree, 4) == "(((a + b) * (a + b)) + a)"
}

test "a listing writes a shared value once" {
  lines = listing(doublings(), [60]).lines()
  expect lines.size == 60 and lines[0] == "%1 = (x + x)" and lines[59] == "%60 = (%59 + %59)"
}

test "a listing writes fixed groups and calls as a formula does" {
  var tree = squared_sum()
  negated = tree.apply_fixed(Operator { name: "neg", delay: 1 }, [3])
  root = tree.apply(Operator { name: "select", delay: 1 }, [negated, 2, negated])
  expect listing(tree, [root]) == "%2 = (a + b)\n%4 = neg[(%2 * %2)]\n%5 = select(%4, %2, %4)"
}

test "a block of inputs alone has an empty listing" {
  var tree = Tree()
  a = tree.input("a")
  expect listing(tree, [a]) == ""
}

test "a listing quotes an input whose name could be taken for an id" {
  var tree = Tree()
  _ = tree.apply(plus, [tree.input("%2"), tree.input("%3")])
  _ = tree.apply(plus, [tree.apply(times, [2, 0]), 2])
  expect listing(tree, [4]).lines() == [`%2 = ("%2" + "%3")`, `%4 = ((%2 * "%2") + %2)`]
  expect formula(tree, 2) == "(%2 + %3)"
  expect tree.nodes[0].kind is :input(input) and input.name == "%2"
}

test "a listing escapes quotes and backslashes, but only in a name that it quotes" {
  var tree = Tree()
  for name in [`"%2"`, `a\b`, `5%\`] { _ = tree.input(name) }
  _ = tree.apply(Operator { name: "%", delay: 1 }, [tree.apply(plus, [0, 1]), 2])
  expect listing(tree, [4]) == `%4 = (("\"%2\"" + a\b) % "5%\\")`
}
