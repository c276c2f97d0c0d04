// Makes random trees and blocks.

import random
import regroup { NodeId, Operator, Tree }
import ./helpers { Block, negate, select }
import ./models/expressions { Expr }

// Every input has a name of its own, so that one can't stand in for another.
fn random_expr(edit rng: random.Rng, operators: [Operator], first: Int, inputs: Int) -> Expr {
  if inputs == 1 and rng.below(8) > 0 { return :input("x{first}", rng.below(16) - 4) }

  // Favoring one operator makes for long chains.
  operator = operators[if rng.below(3) > 0 { 0 } else { rng.below(operators.size) }]
  if inputs == 1 or rng.below(20) == 0 {
    return :operation(negate, [random_expr(edit rng, operators, first, inputs)])
  }

  if inputs >= 3 and rng.below(20) == 0 {
    ends = [0, 1 + rng.below(inputs - 2), inputs - 1, inputs]
    parts = List.filled_by(
      3,
      at => random_expr(edit rng, operators, first + ends[at], ends[at + 1] - ends[at]),
    )
    return if rng.below(4) == 0 { :fixed(select, parts) } else { :operation(select, parts) }
  }

  on_left = if rng.below(2) == 0 { inputs - 1 } else { 1 + rng.below(inputs - 1) }
  left = random_expr(edit rng, operators, first, on_left)
  right = random_expr(edit rng, operators, first + on_left, inputs - on_left)
  if rng.below(15) == 0 {
    :fixed(operator, [left, right])
  } else {
    :operation(operator, [left, right])
  }
}

fn random_operators(edit rng: random.Rng) -> List<Operator> {
  List.filled_by(3, at => Operator {
    name: "op{at}",
    delay: rng.below(6),
    is_associative: rng.below(5) > 0,
    is_commutative: rng.below(2) > 0,
  })
}

pub fn random_case(seed: Int, most_inputs: Int) -> Expr {
  var rng = random.new(seed)
  operators = random_operators(edit rng)
  inputs = most_inputs - rng.below(most_inputs / 2)
  random_expr(edit rng, operators, 0, inputs)
}

// Copies a tree, adding its nodes in a random order in which operands still come first.
pub fn scrambled(tree: Tree, edit rng: random.Rng) -> Tree {
  var ranks = List<Int>()
  for node in tree.nodes {
    ranks.push((node.operands.map(operand => ranks[operand]).max() else 0) + 1 + rng.below(20))
  }

  var copied = Tree(), new_ids = List<NodeId>.filled(ranks.size, 0)
  for id in List.filled_by(ranks.size, at => at).sorted_by(at => ranks[at]) {
    operands = tree.nodes[id].operands.map(operand => new_ids[operand])
    new_ids[id] = match tree.nodes[id].kind {
      :input(input) => copied.input(input.name, input.arrival)
      :operation(operator) => copied.apply(operator, operands)
      :fixed(operator) => copied.apply_fixed(operator, operands)
    }
  }

  copied
}

// Every input has a name of its own, so that one can't stand in for another.
pub fn random_block(seed: Int, most_operations: Int) -> Block {
  var rng = random.new(seed), tree = Tree(), unused = List<NodeId>()
  operators = random_operators(edit rng)
  sharing = rng.below(5)
  for _ in 0..most_operations - rng.below(most_operations / 2) {
    // Favoring one operator makes for long chains.
    (operator, arity) = match rng.below(20) {
      0 => (negate, 1)
      1 => (select, 3)
      2..=7 => (operators[rng.below(operators.size)], 2)
      else => (operators[0], 2)
    }

    var operands = List<NodeId>()
    for _ in 0..arity {
      operands.push(
        if tree.nodes.size > 0 and rng.below(10) < sharing {
          rng.below(tree.nodes.size)
        } else if unused.size > 0 and rng.below(3) > 0 {
          unused[rng.below(unused.size)]
        } else {
          tree.input("x{tree.nodes.size}", rng.below(16) - 4)
        }
      )
      unused.retain(id => not operands.has(id))
    }

    is_fixed = rng.below(25) == 0
    unused.push(
      if is_fixed { tree.apply_fixed(operator, operands) } else { tree.apply(operator, operands) }
    )
  }

  var results = unused + List.filled_by(rng.below(3), _ => NodeId(rng.below(tree.nodes.size)))
  rng.shuffle(edit results)
  Block { tree, results }
}

// The same nodes, with a few results drawn from anywhere, so that others are likely to be unneeded.
pub fn with_some_results(seed: Int, most_operations: Int) -> Block {
  tree = random_block(seed, most_operations).tree
  var rng = random.new(~seed)
  Block { tree, results: List.filled_by(1 + rng.below(4), _ => NodeId(rng.below(tree.nodes.size))) }
}
