const plus = Operator { name: "+", delay: 2, is_associative: true, is_commutative: true }
const negate = Operator { name: "neg", delay: 1 }
const select = Operator { name: "select", delay: 5 }

test "an operation is ready one delay after its last operand" {
  var tree = Tree()
  sum = tree.apply(plus, [tree.input("a", 3), tree.input("b", -4)])
  negated = tree.apply(negate, [tree.input("c")])
  _ = tree.apply(select, [negated, sum, tree.input("d", 4)])
  expect tree.nodes.map(node => node.ready) == [3, -4, 5, 0, 1, 4, 10]
}

test "the critical path follows the operand that's ready last" {
  var tree = Tree()
  early = tree.input("early", 1)
  sum = tree.apply(plus, [tree.input("a"), early])
  root = tree.apply(select, [tree.input("late", 2), sum, tree.input("b")])
  expect tree.critical_path(root) == [early, sum, root]
  expect tree.critical_path(early) == [early]
}

test "the critical path takes the leftmost of the operands that tie" {
  var tree = Tree()
  right = tree.input("right", 7)
  left = tree.input("left", 7)
  root = tree.apply(plus, [left, right])
  expect tree.critical_path(root) == [left, root]
}

test "a bad operation is refused, and changes nothing" {
  var tree = Tree()
  a = tree.input("a")
  b = tree.input("b")
  c = tree.input("c")
  expect tree.apply(negate, []) fails :no_operands
  expect tree.apply(plus, [a, 3]) fails :unknown_operand(3)
  expect tree.apply(plus, [a]) fails :not_binary
  expect tree.apply(plus, [a, b, c]) fails :not_binary
  expect tree.apply_fixed(negate, []) fails :no_operands
  expect tree.apply_fixed(plus, [a, 3]) fails :unknown_operand(3)
  expect tree.apply_fixed(plus, [a, b, c]) fails :not_binary
  expect tree.nodes.size == 3
}

test "an operation with several faults is refused for the first, whether it's fixed or not" {
  var tree = Tree()
  for arrival in [0, Int.max_value()] { _ = tree.input("x", arrival) }
  quick = Operator { ..plus, delay: 1 }
  refusals: List<(List<NodeId>, BuildError)> = [
    ([], :no_operands),
    ([0, 9, 7], :unknown_operand(9)),
    ([0, 1, 0], :not_binary),
    ([0, 1], :time_overflow),
  ]

  for (operands, reason) in refusals {
    expect tree.apply(quick, operands) fails reason
    expect tree.apply_fixed(quick, operands) fails reason
  }

  expect tree.nodes.size == 2
}

test "a ready time can reach the largest Int, but not pass it" {
  var tree = Tree()
  last = tree.apply(negate, [tree.input("a", Int.max_value() - 1)])
  expect tree.nodes[last].ready == Int.max_value()
  expect tree.apply(negate, [last]) fails :time_overflow
  expect tree.apply_fixed(select, [0, last, 0]) fails :time_overflow
}
