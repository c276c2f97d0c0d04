// Regroups trees of a million inputs, which are far too deep for anything that recurses.

import random
import regroup { Operator, Tree }

const inputs = 1 << 20

// Builds a tree from left to right, taking the operators in turn, and returns its new finish.
fn regrouped_finish(title: Str, operators: [Operator], arrivals: [Int]) -> Int {
  var tree = Tree(), root = tree.input("x0", arrivals[0])
  for at in 1..arrivals.size {
    root = tree.apply(operators[at % operators.size], [root, tree.input("x{at}", arrivals[at])])
  }

  started = Clock.monotonic()
  plan = regroup.for_earliest_finish(tree)
  took = Clock.monotonic() - started
  Console.print("{title}: from {tree.nodes[root].ready} to {plan.finish}, in {took}")
  if plan.tree.nodes.size != tree.nodes.size { panic("{title}: the number of nodes changed") }
  plan.finish
}

fn main() {
  plus = Operator { name: "+", delay: 1, is_associative: true, is_commutative: true }
  times = Operator { ..plus, name: "*", delay: 3 }
  together = List.filled(inputs, 0)
  if regrouped_finish("one sum", [plus], together) != 20 { panic("the sum isn't balanced") }
  if regrouped_finish("Horner's rule", [plus, times], together) != 2 * inputs - 1 {
    panic("a tree without chains changed")
  }

  // Each of these chains has three operands and is rebuilt, so no work on one may grow with the
  // tree.
  if regrouped_finish("short chains", [plus, plus, times, times], together) != inputs + 2 {
    panic("a short chain wasn't rebuilt")
  }

  // Every offset differs, so the search for a shape is as long as it can be. The tree has to be
  // balanced, since the arrivals are less than one delay apart.
  delay = 1_000_000_000_000
  var rng = random.new(1)
  scattered = List.filled_by(inputs, _ => rng.below(delay))
  best = (scattered.max() else panic("there are inputs")) + 20 * delay
  for is_commutative in [false, true] {
    slow = Operator { ..plus, delay, is_commutative }
    if regrouped_finish("scattered arrivals", [slow], scattered) != best { panic("not the best") }
  }
}
