// A slow model of a block, which does what a user would do by hand. It cuts the block into trees at
// its kept values and passes the times along, so that each tree can go to a model of trees.

import regroup { BlockPlan, NodeId }
import ../helpers { Block }
import ./expressions { Expr, expr_at, text_of }

// A node is listed once for each time that it uses `id`.
pub fn users(block: Block, id: NodeId) -> List<NodeId> {
  block.ids()
    .flat_map(user => block.tree.nodes[user].operands.filter(each => each == id).map(_ => user))
}

fn is_kept(block: Block, id: NodeId) -> Bool { block.results.has(id) or users(block, id).size > 1 }

fn kept_operations(block: Block) -> List<NodeId> {
  block.ids().filter(id => is_kept(block, id) and block.tree.nodes[id].kind is not :input(_))
}

pub fn fixed_ids(block: Block) -> Set<NodeId> {
  var found = Set<NodeId>()
  for id in block.ids().reversed() {
    if block.tree.nodes[id].kind is :fixed(_) or users(block, id).any(user => found.has(user)) {
      found.add(id)
    }
  }

  found
}

// The head of the chain that a node is in, or else the node itself.
pub fn head_of(block: Block, id: NodeId) -> NodeId {
  kind = block.tree.nodes[id].kind
  :operation(operator) = kind else return id
  if not operator.is_associative or is_kept(block, id) { return id }
  user = users(block, id)[0]
  if block.tree.nodes[user].kind == kind { head_of(block, user) } else { id }
}

// What a node was, and what it became. A kept operand is an input there, ready at its new time.
pub data Change { id: NodeId, before: Expr, after: Expr, is_fixed: Bool }

pub fn changes(block: Block, plan: BlockPlan) -> List<Change> {
  var old_stand_ins = Map<NodeId, Expr>(), new_stand_ins = Map<NodeId, Expr>()
  for id in kept_operations(block) {
    new_id = plan.new_ids[id] else panic("kept value {id} was lost")
    old_stand_ins[id] = :input("%{id}", plan.tree.nodes[new_id].ready)
    new_stand_ins[new_id] = :input("%{id}", plan.tree.nodes[new_id].ready)
  }

  fixed = fixed_ids(block)
  block.ids().filter_map(id => Change {
    id,
    before: expr_at(block.tree, id, old_stand_ins),
    after: expr_at(plan.tree, try plan.new_ids[id], new_stand_ins),
    is_fixed: fixed.has(id),
  })
}

pub fn listing_by_hand(block: Block) -> Text {
  stand_ins = Map.of(kept_operations(block), id => (id, Expr.input("%{id}", 0)))
  kept_operations(block)
    .map(id => "%{id} = {text_of(expr_at(block.tree, id, stand_ins))}")
    .join("\n")
}
