// Compares the package with the two slow models of a tree, on random trees.

import random
import regroup { Operator, Plan, Tree }
import ./generators { random_case, scrambled }
import ./helpers { plan_for }
import ./models/expressions { Expr, add_expr, expr_at, finish }
import ./models/search { all_allowed }
import ./models/textbook { best_finish, flattened, normal_form }

test "a small tree becomes the earliest of all the trees that its laws allow" (seed: Int) {
  expr = random_case(seed, most_inputs: 5)
  plan = plan_for(expr)
  allowed = all_allowed(expr)
  expect allowed.has(expr_at(plan.tree, plan.root))
  expect allowed.map(finish).min() == plan.finish
}

test "a larger tree keeps its meaning, and finishes as soon as it can" (seed: Int) {
  expr = random_case(seed, most_inputs: 60)
  plan = plan_for(expr)
  expect normal_form(expr_at(plan.tree, plan.root)) == normal_form(expr)
  expect plan.finish == best_finish(expr) and plan.finish <= finish(expr)
}

// Checks every chain in `after`, whether or not the root waits for it, against its old self.
fn expect_earliest_chains(before: Expr, after: Expr) {
  expect finish(after) == best_finish(before)
  :operation(operator, old_operands) = before else {
    expect after == before
    return
  }

  :operation(_, new_operands) = after else panic("an operation became {after}")
  parts = flattened(operator, new_operands)
  for part in flattened(operator, old_operands) {
    expect_earliest_chains(part, version_of(part, parts))
  }

  as_written = with_parts(operator, old_operands, parts)
  if finish(:operation(operator, as_written)) == finish(after) {
    expect new_operands == as_written
  } else {
    in_order = flattened(operator, as_written)
    expect parts == if operator.is_commutative { in_order.sorted_by(finish) } else { in_order }
  }
}

// Returns what became of one operand of a chain.
fn version_of(expr: Expr, parts: [Expr]) -> Expr {
  wanted = normal_form(expr)
  parts.first_where(part => normal_form(part) == wanted) else panic("{expr} was lost")
}

// Keeps the shape of a chain, but gives it the new versions of its operands.
fn with_parts(operator: Operator, operands: [Expr], parts: [Expr]) -> List<Expr> {
  operands.map(operand => match operand {
    :operation(inner, below) if inner == operator and operator.is_associative =>
      :operation(operator, with_parts(operator, below, parts))
    else => version_of(operand, parts)
  })
}

test "every chain is as early as it can be, and is rebuilt only if that helps" (seed: Int) {
  expr = random_case(seed, most_inputs: 24)
  plan = plan_for(expr)
  expect_earliest_chains(expr, expr_at(plan.tree, plan.root))
}

test "the ready times and the critical path are those of the new tree" (seed: Int) {
  Plan { tree, root, finish: finish_time, critical_path } =
    plan_for(random_case(seed, most_inputs: 30))
  for id, node in tree.nodes { expect node.ready == finish(expr_at(tree, id)) }

  // The first input's arrival and the delays along the path account for all of the time.
  var time = 0
  for at, id in critical_path {
    match tree.nodes[id].kind {
      :input(input) => {
        expect at == 0
        time = input.arrival
      }
      :operation(operator) | :fixed(operator) => {
        leftmost = tree.nodes[id].operands.first_where(operand => tree.nodes[operand].ready == time)
        expect at > 0 and leftmost == critical_path[at - 1]
        time += operator.delay
      }
    }
  }

  expect critical_path.last() == root and time == finish_time
}

test "the result is one tree, and regrouping it again changes nothing" (seed: Int) {
  tree = plan_for(random_case(seed, most_inputs: 60)).tree
  expect regroup.for_earliest_finish(tree).tree.nodes == tree.nodes
}

// The other tests add operands from left to right, so they can't tell a tie that's broken by
// position from one that's broken by id.
test "the order in which the nodes were added makes no difference" (seed: Int) {
  var tree = Tree(), rng = random.new(seed)
  _ = add_expr(edit tree, random_case(seed, most_inputs: 30))
  plan = regroup.for_earliest_finish(tree)
  other = regroup.for_earliest_finish(scrambled(tree, edit rng))
  expect expr_at(other.tree, other.root) == expr_at(plan.tree, plan.root)
  expect other.critical_path.map(id => expr_at(other.tree, id))
    == plan.critical_path.map(id => expr_at(plan.tree, id))
}

test "one tree, given as a block, gets the same nodes and path" (seed: Int) {
  var in_order = Tree(), rng = random.new(seed)
  _ = add_expr(edit in_order, random_case(seed, most_inputs: 60))
  tree = scrambled(in_order, edit rng)
  plan = regroup.for_earliest_finish(tree)
  block = regroup.block_for_earliest_finish(tree, [tree.nodes.size - 1])
  expect block.tree.nodes == plan.tree.nodes and block.results == [plan.root]
  expect block.finish == plan.finish and block.critical_path == plan.critical_path
}
