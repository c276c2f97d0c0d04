// Regroups and lists blocks of about a million operations. Work that grew with the block for each
// result, or for each use of a shared value, would never finish here.

import regroup { BlockPlan, NodeId, Operator, Tree }

const plus = Operator { name: "+", delay: 1, is_associative: true, is_commutative: true }

fn regrouped(title: Str, tree: Tree, results: [NodeId], lines: Int) -> BlockPlan {
  started = Clock.monotonic()
  plan = regroup.block_for_earliest_finish(tree, results)
  before = regroup.listing(tree, results)
  after = regroup.listing(plan.tree, plan.results)
  Console.print("{title}: ready at {plan.finish}, in {Clock.monotonic() - started}")
  if plan.tree.nodes.size != tree.nodes.size { panic("{title}: the number of nodes changed") }
  if before.lines().size != lines or after.lines().size != lines {
    panic("{title}: a listing doesn't have {lines} lines")
  }

  plan
}

// s = s + a + b + c, again and again. Returns the nodes, and each s.
fn running_sums() -> (Tree, List<NodeId>) {
  var tree = Tree(), sum = tree.input("s"), sums = List<NodeId>()
  terms = [tree.input("a"), tree.input("b"), tree.input("c")]
  for _ in 0..300_000 {
    for term in terms { sum = tree.apply(plus, [sum, term]) }
    sums.push(sum)
  }

  (tree, sums)
}

fn all_running_sums() {
  (tree, sums) = running_sums()
  plan = regrouped("running sums", tree, sums, lines: 300_000)
  if tree.nodes[sums[299_999]].ready != 900_000 or plan.finish != 300_001 {
    panic("the finish is wrong")
  }

  for at, id in plan.results {
    if plan.tree.nodes[id].ready != at + 2 { panic("sum {at} isn't ready at {at + 2}") }
  }
}

// x = x + x, which has 2^1,000,000 paths.
fn doublings() {
  var tree = Tree(), x = tree.input("x")
  for _ in 0..1_000_000 { x = tree.apply(plus, [x, x]) }
  plan = regrouped("doublings", tree, [x], lines: 1_000_000)
  if plan.critical_path.size != 1_000_001 { panic("the path doesn't have every doubling") }
}

// A long sum is every operand of another, and both are listed as results many times.
fn shared_sum() {
  var tree = Tree(), shared = tree.input("x")
  for _ in 1..1 << 19 { shared = tree.apply(plus, [shared, 0]) }
  var total = shared
  for _ in 1..1 << 19 { total = tree.apply(plus, [total, shared]) }

  results = List.filled_by(1_000_000, at => if at % 2 == 0 { shared } else { total })
  if regrouped("a shared sum", tree, results, lines: 2).finish != 38 { panic("it isn't balanced") }
}

fn needed(title: Str, tree: Tree, results: [NodeId], nodes: Int, finish: Int) -> BlockPlan {
  started = Clock.monotonic()
  plan = regroup.needed_for_earliest_finish(tree, results)
  Console.print("{title}: ready at {plan.finish}, in {Clock.monotonic() - started}")
  if plan.tree.nodes.size != nodes { panic("{title}: there aren't {nodes} nodes") }
  if plan.finish != finish { panic("{title}: it isn't ready at {finish}") }
  plan
}

// Only the 100,000th of the running sums is wanted.
fn one_running_sum() {
  (tree, sums) = running_sums()
  plan = needed("one running sum", tree, [sums[99_999]], nodes: 300_004, finish: 19)
  if plan.tree.nodes.count(node => node.kind is :input(_)) != 4 { panic("there aren't 4 inputs") }
}

// A long sum, each step of which also starts a chain that isn't needed.
fn sum_with_dead_ends() {
  var tree = Tree(), sum = tree.input("x")
  for _ in 1..1 << 19 {
    sum = tree.apply(plus, [sum, 0])
    _ = tree.apply(plus, [sum, sum])
  }

  _ = needed("dead ends", tree, List.filled(1_000_000, sum), nodes: 1 << 19, finish: 19)
}

// The first half of a million doublings, which are all under one fixed mark.
fn half_of_fixed_doublings() {
  var tree = Tree(), x = tree.input("x")
  for _ in 1..1_000_000 { x = tree.apply(plus, [x, x]) }
  _ = tree.apply_fixed(plus, [x, x])
  plan = needed("half of the doublings", tree, [500_000], nodes: 500_001, finish: 500_000)
  if count_marks(plan.tree) != 1 { panic("there isn't just one mark") }
}

// Half a million sums, each of which is a result and is under a fixed mark that's left out.
fn many_lost_marks() {
  var tree = Tree(), sums = List<NodeId>()
  x = tree.input("x")
  for _ in 0..500_000 {
    sum = tree.apply(plus, [x, x])
    _ = tree.apply_fixed(plus, [sum, x])
    sums.push(sum)
  }

  plan = needed("many lost marks", tree, sums, nodes: 500_001, finish: 1)
  if count_marks(plan.tree) != sums.size { panic("a sum has no mark") }
}

fn count_marks(tree: Tree) -> Int { tree.nodes.count(node => node.kind is :fixed(_)) }

fn main() {
  all_running_sums()
  doublings()
  shared_sum()
  one_running_sum()
  sum_with_dead_ends()
  half_of_fixed_doublings()
  many_lost_marks()
}
