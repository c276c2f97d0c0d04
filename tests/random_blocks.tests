// Compares the call on whole blocks with the slow models, on random blocks.

import regroup { NodeId }
import ./generators { random_block }
import ./helpers { Block, plan_for }
import ./models/cutting { Change, changes, head_of, users }
import ./models/expressions { Expr, expr_at, finish }
import ./models/search { all_allowed }
import ./models/textbook { best_finish, normal_form }

test "each value of a small block becomes the earliest that its laws allow" (seed: Int) {
  block = random_block(seed, most_operations: 4)
  for change in changes(block, block.regrouped()) {
    allowed: List<Expr> = if change.is_fixed { [change.before] } else { all_allowed(change.before) }
    expect allowed.has(change.after)
    if head_of(block, change.id) == change.id {
      expect allowed.map(finish).min() == finish(change.after)
    }
  }
}

test "each value of a larger block keeps its meaning, and is regrouped as a tree is" (seed: Int) {
  block = random_block(seed, most_operations: 40)
  plan = block.regrouped()
  for Change { id, before, after, is_fixed } in changes(block, plan) {
    expect normal_form(after) == normal_form(before)
    expect finish(after) <= block.tree.nodes[id].ready
    if is_fixed {
      expect after == before
    } else if head_of(block, id) == id {
      as_tree = plan_for(before)
      expect after == expr_at(as_tree.tree, as_tree.root) and finish(after) == best_finish(before)
    }
  }
}

test "just the inner operations of a chain that could be faster lead nowhere" (seed: Int) {
  block = random_block(seed, most_operations: 40)
  plan = block.regrouped()
  expect plan.new_ids.size == block.tree.nodes.size

  // Each chain's operands stand in with their new times, and the chain stays as it was written.
  var stand_ins = Map<NodeId, Expr>(), could_be_faster = Set<NodeId>()
  for change in changes(block, plan) {
    if head_of(block, change.id) != change.id { continue }
    as_written = expr_at(block.tree, change.id, stand_ins)
    if not change.is_fixed and best_finish(as_written) < finish(as_written) {
      could_be_faster.add(change.id)
    }

    stand_ins[change.id] = :input("", finish(change.after))
  }

  for id in block.ids() {
    head = head_of(block, id)
    expect (plan.new_ids[id] is none) == (head != id and could_be_faster.has(head))
  }
}

test "no node is copied, merged or lost" (seed: Int) {
  block = random_block(seed, most_operations: 40)
  plan = block.regrouped()
  regrouped = Block { tree: plan.tree, results: plan.results }
  expect plan.tree.nodes.map(node => "{node.kind}").sorted()
    == block.tree.nodes.map(node => "{node.kind}").sorted()

  for new_id in regrouped.ids() {
    expect plan.new_ids.count(each => each == new_id) <= 1
    uses = if plan.new_ids.find(new_id) is some(id) { users(block, id).size } else { 1 }
    expect users(regrouped, new_id).size == uses
  }

  expect regrouped.regrouped().tree.nodes == plan.tree.nodes
}

test "the results keep their order, and the first of the latest has the path" (seed: Int) {
  block = random_block(seed, most_operations: 12)
  plan = block.regrouped()
  expect plan.results.size == block.results.size
  for at, id in block.results { expect plan.new_ids[id] == plan.results[at] }

  times = plan.results.map(id => finish(expr_at(plan.tree, id)))
  expect times.max() == plan.finish
  at = times.find(plan.finish) else panic("some result is the latest")
  expect plan.critical_path == plan.tree.critical_path(plan.results[at])
}
