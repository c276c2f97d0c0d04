// Regroups three expressions, and prints each one before and after.

import regroup { NodeId, Operator, Tree }

const plus = Operator { name: "+", delay: 1, is_associative: true, is_commutative: true }

// Matrices can be regrouped, but not reordered.
const product = Operator { name: "*", delay: 4, is_associative: true }

// Adds inputs with the given names and arrival times, combined from left to right.
fn left_to_right(edit tree: Tree, operator: Operator, inputs: [(Str, Int)]) -> NodeId {
  var result = tree.input(inputs[0].0, inputs[0].1)
  for (name, arrival) in inputs[1..] {
    result = tree.apply(operator, [result, tree.input(name, arrival)])
  }

  result
}

fn show(title: Str, tree: Tree, root: NodeId) {
  plan = regroup.for_earliest_finish(tree)
  Console.print(title)
  Console.print("  before: {regroup.formula(tree, root)}, ready at {tree.nodes[root].ready}")
  Console.print("  after:  {regroup.formula(plan.tree, plan.root)}, ready at {plan.finish}")
  Console.print("  held up by:")
  for id in plan.critical_path {
    Console.print("    at {plan.tree.nodes[id].ready}: {regroup.formula(plan.tree, id)}")
  }
}

fn show_eight_values() {
  var tree = Tree()
  names = ["a", "b", "c", "d", "e", "f", "g", "h"]
  root = left_to_right(edit tree, plus, names.map(name => (name, 0)))
  show("Eight values that arrive together", tree, root)
}

fn show_late_matrix() {
  var tree = Tree()
  root = left_to_right(edit tree, product, [("A", 9), ("B", 0), ("C", 1), ("D", 0)])
  show("Matrices, of which A is late", tree, root)
}

fn show_fixed_group() {
  var tree = Tree()
  var sum = tree.apply_fixed(plus, [tree.input("big", 3), tree.input("offset")])
  for name in ["x", "y", "z"] { sum = tree.apply(plus, [sum, tree.input(name)]) }
  show("A sum with a fixed group", tree, sum)
}

fn main() {
  show_eight_values()
  show_late_matrix()
  show_fixed_group()
}
