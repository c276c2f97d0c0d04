import ./trees { Operator }

const plus = Operator { name: "+", delay: 1 }

test "two operands are written around their operator, and any other number as a call" {
  var tree = Tree()
  a = tree.input("a")
  sum = tree.apply(plus, [a, tree.input("b")])
  negated = tree.apply(Operator { name: "neg", delay: 1 }, [tree.input("c")])
  root = tree.apply(Operator { name: "select", delay: 1 }, [negated, sum, tree.input("d")])
  expect write_formula(tree, a) == "a"
  expect write_formula(tree, root) == "select(neg(c), (a + b), d)"
}

test "a fixed group has square brackets" {
  var tree = Tree()
  sum = tree.apply_fixed(plus, [tree.input("a"), tree.input("b")])
  root = tree.apply_fixed(Operator { name: "neg", delay: 1 }, [sum])
  expect write_formula(tree, root) == "neg[[a + b]]"
}

test "a deep tree doesn't overflow the stack" {
  var tree = Tree(), sum = tree.input("x")
  for _ in 0..100_000 { sum = tree.apply(plus, [sum, tree.input("x")]) }
  expect write_formula(tree, sum) == "(".repeat(100_000) + "x" + " + x)".repeat(100_000)
}
