// Compares the calls on blocks with what a user would do by hand: cut a random block into trees at
// its kept values, pass the times along, and give each tree to the slow models.

import random
import regroup { BlockPlan, NodeId, Operator, Tree }
import ./model { Expr, all_allowed, best_finish, expr_at, finish, normal_form, plan_for, text_of }

type Block { tree: Tree, results: List<NodeId> }

// Every input has a name of its own, so that one can't stand in for another.
fn random_block(seed: Int, most_operations: Int) -> Block {
  var rng = random.new(seed), tree = Tree(), unused = List<NodeId>()
  operators = model.random_operators(edit rng)
  sharing = rng.below(5)
  for _ in 0..most_operations - rng.below(most_operations / 2) {
    // Favoring one operator makes for long chains.
    (operator, arity) = match rng.below(20) {
      0 => (Operator { name: "neg", delay: 1 }, 1)
      1 => (Operator { name: "select", delay: 2 }, 3)
      2..=7 => (operators[rng.below(operators.size)], 2)
      else => (operators[0], 2)
    }

    var operands = List<NodeId>()
    for _ in 0..arity {
      operands.push(
        if tree.nodes.size > 0 and rng.below(10) < sharing {
          rng.below(tree.nodes.size)
        } else if unused.size > 0 and rng.below(3) > 0 {
          unused[rng.below(unused.size)]
        } else {
          tree.input("x{tree.nodes.size}", rng.below(16) - 4)
        }
      )
      unused.retain(id => not operands.has(id))
    }

    is_fixed = rng.below(25) == 0
    unused.push(
      if is_fixed { tree.apply_fixed(operator, operands) } else { tree.apply(operator, operands) }
    )
  }

  var results = unused + List.filled_by(rng.below(3), _ => NodeId(rng.below(tree.nodes.size)))
  rng.shuffle(edit results)
  Block { tree, results }
}

fn Block.regrouped(self) -> BlockPlan { regroup.block_for_earliest_finish(@tree, @results) }

fn Block.ids(self) -> List<NodeId> { List.filled_by(@tree.nodes.size, id => NodeId(id)) }

// A node is listed once for each time that it uses `id`.
fn Block.users(self, id: NodeId) -> List<NodeId> {
  @ids().flat_map(user => @tree.nodes[user].operands.filter(each => each == id).map(_ => user))
}

fn Block.is_kept(self, id: NodeId) -> Bool { @results.has(id) or @users(id).size > 1 }

fn Block.kept_operations(self) -> List<NodeId> {
  @ids().filter(id => @is_kept(id) and @tree.nodes[id].kind is not :input(_))
}

fn Block.fixed_ids(self) -> Set<NodeId> {
  var found = Set<NodeId>()
  for id in @ids().reversed() {
    if @tree.nodes[id].kind is :fixed(_) or @users(id).any(user => found.has(user)) {
      found.add(id)
    }
  }

  found
}

// The head of the chain that a node is in, or else the node itself.
fn Block.head_of(self, id: NodeId) -> NodeId {
  kind = @tree.nodes[id].kind
  :operation(operator) = kind else return id
  if not operator.is_associative or @is_kept(id) { return id }
  user = @users(id)[0]
  if @tree.nodes[user].kind == kind { @head_of(user) } else { id }
}

// The expression at a node, in which the given nodes below it are replaced.
fn cut_at(tree: Tree, id: NodeId, stand_ins: Map<NodeId, Expr>) -> Expr {
  operands = tree.nodes[id].operands.map(operand => match stand_ins.get(operand) {
    some(stand_in) => stand_in
    none => cut_at(tree, operand, stand_ins)
  })

  match tree.nodes[id].kind {
    :input(input) => :input(input.name, input.arrival)
    :operation(operator) => :operation(operator, operands)
    :fixed(operator) => :fixed(operator, operands)
  }
}

// What a node was, and what it became. A kept operand is an input there, ready at its new time.
type Change { id: NodeId, before: Expr, after: Expr, is_fixed: Bool }

fn changes(block: Block, plan: BlockPlan) -> List<Change> {
  var old_stand_ins = Map<NodeId, Expr>(), new_stand_ins = Map<NodeId, Expr>()
  for id in block.kept_operations() {
    new_id = plan.new_ids[id] else panic("kept value {id} was lost")
    old_stand_ins[id] = :input("%{id}", plan.tree.nodes[new_id].ready)
    new_stand_ins[new_id] = :input("%{id}", plan.tree.nodes[new_id].ready)
  }

  fixed = block.fixed_ids()
  block.ids().filter_map(id => Change {
    id,
    before: cut_at(block.tree, id, old_stand_ins),
    after: cut_at(plan.tree, try plan.new_ids[id], new_stand_ins),
    is_fixed: fixed.has(id),
  })
}

test "each value of a small block becomes the earliest that its laws allow" (seed: Int) {
  block = random_block(seed, most_operations: 4)
  for change in changes(block, block.regrouped()) {
    allowed: List<Expr> = if change.is_fixed { [change.before] } else { all_allowed(change.before) }
    expect allowed.has(change.after)
    if block.head_of(change.id) == change.id {
      expect allowed.map(finish).min() == finish(change.after)
    }
  }
}

test "each value of a larger block keeps its meaning, and is regrouped as a tree is" (seed: Int) {
  block = random_block(seed, most_operations: 40)
  plan = block.regrouped()
  for Change { id, before, after, is_fixed } in changes(block, plan) {
    expect normal_form(after) == normal_form(before)
    expect finish(after) <= block.tree.nodes[id].ready
    if is_fixed {
      expect after == before
    } else if block.head_of(id) == id {
      as_tree = plan_for(before)
      expect after == expr_at(as_tree.tree, as_tree.root) and finish(after) == best_finish(before)
    }
  }
}

test "just the inner operations of a chain that could be faster lead nowhere" (seed: Int) {
  block = random_block(seed, most_operations: 40)
  plan = block.regrouped()
  expect plan.new_ids.size == block.tree.nodes.size

  // Each chain's operands stand in with their new times, and the chain stays as it was written.
  var stand_ins = Map<NodeId, Expr>(), could_be_faster = Set<NodeId>()
  for change in changes(block, plan) {
    if block.head_of(change.id) != change.id { continue }
    as_written = cut_at(block.tree, change.id, stand_ins)
    if not change.is_fixed and best_finish(as_written) < finish(as_written) {
      could_be_faster.add(change.id)
    }

    stand_ins[change.id] = :input("", finish(change.after))
  }

  for id in block.ids() {
    head = block.head_of(id)
    expect (plan.new_ids[id] is none) == (head != id and could_be_faster.has(head))
  }
}

test "no node is copied, merged or lost" (seed: Int) {
  block = random_block(seed, most_operations: 40)
  plan = block.regrouped()
  regrouped = Block { tree: plan.tree, results: plan.results }
  expect plan.tree.nodes.map(node => "{node.kind}").sorted()
    == block.tree.nodes.map(node => "{node.kind}").sorted()

  for new_id in regrouped.ids() {
    expect plan.new_ids.count(each => each == new_id) <= 1
    uses = if plan.new_ids.find(new_id) is some(id) { block.users(id).size } else { 1 }
    expect regrouped.users(new_id).size == uses
  }

  expect regrouped.regrouped().tree.nodes == plan.tree.nodes
}

test "the results keep their order, and the first of the latest has the path" (seed: Int) {
  block = random_block(seed, most_operations: 12)
  plan = block.regrouped()
  expect plan.results.size == block.results.size
  for at, id in block.results { expect plan.new_ids[id] == plan.results[at] }

  times = plan.results.map(id => finish(expr_at(plan.tree, id)))
  expect times.max() == plan.finish
  at = times.find(plan.finish) else panic("some result is the latest")
  expect plan.critical_path == plan.tree.critical_path(plan.results[at])
}

fn Block.listing(self) -> Text {
  stand_ins = Map.of(@kept_operations(), id => (id, Expr.input("%{id}", 0)))
  @kept_operations().map(id => "%{id} = {text_of(cut_at(@tree, id, stand_ins))}").join("\n")
}

test "a listing has the formula of each kept operation, before and after" (seed: Int) {
  block = random_block(seed, most_operations: 30)
  BlockPlan { tree, results, .. } = block.regrouped()
  expect regroup.listing(block.tree, block.results) == block.listing()
  expect regroup.listing(tree, results) == Block { tree, results }.listing()
}

// The same nodes, with a few results drawn from anywhere, so that others are likely to be unneeded.
fn with_some_results(seed: Int, most_operations: Int) -> Block {
  tree = random_block(seed, most_operations).tree
  var rng = random.new(~seed)
  Block { tree, results: List.filled_by(1 + rng.below(4), _ => NodeId(rng.below(tree.nodes.size))) }
}

fn Block.needed_regrouped(self) -> BlockPlan { regroup.needed_for_earliest_finish(@tree, @results) }

fn Block.needed_ids(self) -> List<NodeId> {
  var found = Set<NodeId>(), pending = copy @results
  while pending.pop() is some(id) {
    if not found.has(id) { pending.extend(@tree.nodes[id].operands) }
    found.add(id)
  }

  found.keys().sorted()
}

fn position(id: NodeId, ids: [NodeId]) -> NodeId { ids.find(id) else panic("{id} isn't listed") }

fn Block.is_under(self, id: NodeId, top: NodeId) -> Bool {
  id != top and Block { tree: @tree, results: [top] }.needed_ids().has(id)
}

// Copies and renumbers the needed nodes. Of those that were in a fixed group, each operation that
// isn't under another is marked as fixed.
fn Block.trimmed_by_hand(self) -> Block {
  (needed, fixed) = (@needed_ids(), @fixed_ids())
  parts = needed.filter(id => fixed.has(id))
  outermost = parts.filter(id => not parts.any(other => @is_under(id, other)))
  var tree = Tree()
  for id in needed {
    operands = @tree.nodes[id].operands.map(operand => position(operand, needed))
    _ = match @tree.nodes[id].kind {
      :input(input) => tree.input(input.name, input.arrival)
      :operation(operator) if not outermost.has(id) => tree.apply(operator, operands)
      :operation(operator) | :fixed(operator) => tree.apply_fixed(operator, operands)
    }
  }

  Block { tree, results: @results.map(id => position(id, needed)) }
}

test "leaving out the unneeded nodes gives what trimming the block by hand does" (seed: Int) {
  block = with_some_results(seed, most_operations: 60)
  trimmed = block.trimmed_by_hand()
  (plan, by_hand) = (block.needed_regrouped(), trimmed.regrouped())
  expect plan.tree.nodes == by_hand.tree.nodes
  expect plan.results == by_hand.results and plan.finish == by_hand.finish
  expect plan.critical_path == by_hand.critical_path

  needed = block.needed_ids()
  expect plan.new_ids == block.ids().map(id => by_hand.new_ids[try needed.find(id)])
  expect plan.tree.nodes.map(node => "{node.kind}").sorted()
    == trimmed.tree.nodes.map(node => "{node.kind}").sorted()
}

test "leaving nodes out changes no value, and no part of a fixed group" (seed: Int) {
  block = with_some_results(seed, most_operations: 24)
  (plan, fixed) = (block.needed_regrouped(), block.fixed_ids())
  for at, id in block.results { expect plan.new_ids[id] == plan.results[at] }
  trimmed = block.trimmed_by_hand()
  for trimmed_id, id in block.needed_ids() {
    some(new_id) = plan.new_ids[id] else {
      expect not fixed.has(id)
      continue
    }

    (before, after) = (expr_at(trimmed.tree, trimmed_id), expr_at(plan.tree, new_id))
    expect normal_form(after) == normal_form(before) and finish(after) <= finish(before)
    if fixed.has(id) { expect after == before }
  }
}

test "just what I protected stays protected, however often the answer is regrouped" (seed: Int) {
  var rng = random.new(seed), block = with_some_results(seed, most_operations: 24)
  for pass in 0..4 {
    plan = if pass % 2 == 0 { block.needed_regrouped() } else { block.regrouped() }
    answer = Block { tree: plan.tree, results: plan.results }
    (was_fixed, is_fixed) = (block.fixed_ids(), answer.fixed_ids())
    for id in block.needed_ids() {
      if not was_fixed.has(id) or block.tree.nodes[id].kind is :input(_) { continue }
      expect plan.new_ids[id] is some(new_id)
        and is_fixed.has(new_id)
        and block.tree.nodes[id].operands.map(operand => plan.new_ids[operand])
          == plan.tree.nodes[new_id].operands.map(operand => some(operand))
    }

    for new_id in is_fixed {
      expect plan.new_ids.find(new_id) is some(id) and was_fixed.has(id)
    }

    // A pass that leaves nodes out asks for other results, so that more tops are lost.
    block = answer
    if pass % 2 == 1 {
      block.results = List.filled_by(2, _ => NodeId(rng.below(plan.tree.nodes.size)))
    }
  }
}

test "a block with no unneeded nodes gets the same answer from both calls" (seed: Int) {
  block = random_block(seed, most_operations: 40)
  (asked, plain) = (block.needed_regrouped(), block.regrouped())
  expect asked.tree.nodes == plain.tree.nodes and asked.new_ids == plain.new_ids
  expect asked.results == plain.results and asked.finish == plain.finish
  expect asked.critical_path == plain.critical_path
}
