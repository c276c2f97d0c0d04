// The operators, small blocks and ways of reading an answer that several files of tests use.

import regroup { BlockPlan, NodeId, Operator, Plan, Tree, formula }
import ./models/expressions { Expr, add_expr }

pub const plus = Operator { name: "+", delay: 1, is_associative: true, is_commutative: true }
pub const times = Operator { ..plus, name: "*", delay: 3 }
pub const join = Operator { name: "++", delay: 1, is_associative: true }
pub const compose = Operator { name: ".", delay: 3, is_associative: true }
pub const negate = Operator { name: "neg", delay: 1 }
pub const select = Operator { name: "select", delay: 2 }

// Combines a node with a new input for each name, from left to right.
pub fn chain(edit tree: Tree, operator: Operator, first: NodeId, names: Str) -> NodeId {
  var head = first
  for name in names.words() { head = tree.apply(operator, [head, tree.input(name)]) }
  head
}

pub fn ready_at(tree: Tree, ids: [NodeId]) -> List<Int> { ids.map(id => tree.nodes[id].ready) }

pub fn path_of(plan: BlockPlan) -> List<Text> {
  plan.critical_path.map(id => formula(plan.tree, id))
}

pub fn formulas_of(plan: BlockPlan) -> List<Text> { plan.results.map(id => formula(plan.tree, id)) }

// Node 2 is a + b, and node 3 is its square.
pub fn squared_sum() -> Tree {
  var tree = Tree()
  sum = tree.apply(plus, [tree.input("a"), tree.input("b")])
  _ = tree.apply(times, [sum, sum])
  tree
}

// An input that's doubled 60 times, which makes node 60.
pub fn doublings() -> Tree {
  var tree = Tree(), x = tree.input("x")
  for _ in 0..60 { x = tree.apply(plus, [x, x]) }
  tree
}

pub data Block { tree: Tree, results: List<NodeId> }

pub fn Block.ids(self) -> List<NodeId> { List.filled_by(@tree.nodes.size, id => NodeId(id)) }

pub fn Block.regrouped(self) -> BlockPlan { regroup.block_for_earliest_finish(@tree, @results) }

pub fn Block.needed_regrouped(self) -> BlockPlan {
  regroup.needed_for_earliest_finish(@tree, @results)
}

pub fn plan_for(expr: Expr) -> Plan {
  var tree = Tree()
  _ = add_expr(edit tree, expr)
  regroup.for_earliest_finish(tree)
}
