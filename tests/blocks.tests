// Small blocks whose answers were worked out by hand.

import regroup { NodeId, NotABlock, Operator, Tree, listing }

const plus = Operator { name: "+", delay: 1, is_associative: true, is_commutative: true }
const times = Operator { ..plus, name: "*", delay: 3 }

// Node 2 is a + b, and node 3 is its square.
fn squared_sum() -> Tree {
  var tree = Tree()
  sum = tree.apply(plus, [tree.input("a"), tree.input("b")])
  _ = tree.apply(times, [sum, sum])
  tree
}

// An input that's doubled 60 times, which makes node 60.
fn doublings() -> Tree {
  var tree = Tree(), x = tree.input("x")
  for _ in 0..60 { x = tree.apply(plus, [x, x]) }
  tree
}

fn expect_refusal(tree: Tree, results: [NodeId], reason: NotABlock) {
  expect listing(tree, results) fails reason
}

test "a block is refused for no results, then an unknown result, then an unused node" {
  expect_refusal(squared_sum(), [], :no_results)
  expect_refusal(squared_sum(), [2, 9, 7], :unknown_result(9))
  expect_refusal(squared_sum(), [3, 4], :unknown_result(4))
  expect_refusal(squared_sum(), [2], :unused(3))
  expect_refusal(Tree(), [], :no_results)
  expect_refusal(Tree(), [0], :unknown_result(0))
}

test "the lowest of the unused nodes is named, even if it's an input" {
  var tree = squared_sum()
  c = tree.input("c")
  d = tree.input("d")
  expect_refusal(tree, [d], :unused(3))
  expect_refusal(tree, [3], :unused(c))
}

test "a refusal says which node is at fault" {
  expect "{NotABlock.no_results}" == "the block has no results"
  expect "{NotABlock.unknown_result(9)}" == "the block has no node 9, which is listed as a result"
  expect "{NotABlock.unused(3)}" == "node 3 is neither a result nor an operand"
}

test "a listing has a line for each kept operation, by rising id" {
  var tree = squared_sum()
  _ = tree.apply(plus, [3, 0])
  expect listing(tree, [4]) == "%2 = (a + b)\n%4 = ((%2 * %2) + a)"
  expect listing(tree, [4, 1, 3, 4]) == "%2 = (a + b)\n%3 = (%2 * %2)\n%4 = (%3 + a)"
  expect regroup.formula(tree, 4) == "(((a + b) * (a + b)) + a)"
}

test "a listing writes a shared value once" {
  lines = listing(doublings(), [60]).lines()
  expect lines.size == 60 and lines[0] == "%1 = (x + x)" and lines[59] == "%60 = (%59 + %59)"
}

test "a listing writes fixed groups and calls as a formula does" {
  var tree = squared_sum()
  negated = tree.apply_fixed(Operator { name: "neg", delay: 1 }, [3])
  root = tree.apply(Operator { name: "select", delay: 1 }, [negated, 2, negated])
  expect listing(tree, [root]) == "%2 = (a + b)\n%4 = neg[(%2 * %2)]\n%5 = select(%4, %2, %4)"
}

test "a block of inputs alone has an empty listing" {
  var tree = Tree()
  a = tree.input("a")
  expect listing(tree, [a]) == ""
}
