// A slow model of leaving nodes out, which trims and renumbers a block as a user would by hand.

import regroup { NodeId, Tree }
import ../helpers { Block }
import ./cutting { fixed_ids }

pub fn needed_ids(block: Block) -> List<NodeId> {
  var found = Set<NodeId>(), pending = copy block.results
  while pending.pop() is some(id) {
    if not found.has(id) { pending.extend(block.tree.nodes[id].operands) }
    found.add(id)
  }

  found.keys().sorted()
}

fn position(id: NodeId, ids: [NodeId]) -> NodeId { ids.find(id) else panic("{id} isn't listed") }

fn is_under(block: Block, id: NodeId, top: NodeId) -> Bool {
  id != top and needed_ids(Block { tree: block.tree, results: [top] }).has(id)
}

// Copies and renumbers the needed nodes. Of those that were in a fixed group, each operation that
// isn't under another is marked as fixed.
pub fn trimmed_by_hand(block: Block) -> Block {
  (needed, fixed) = (needed_ids(block), fixed_ids(block))
  parts = needed.filter(id => fixed.has(id))
  outermost = parts.filter(id => not parts.any(other => is_under(block, id, other)))
  var tree = Tree()
  for id in needed {
    operands = block.tree.nodes[id].operands.map(operand => position(operand, needed))
    _ = match block.tree.nodes[id].kind {
      :input(input) => tree.input(input.name, input.arrival)
      :operation(operator) if not outermost.has(id) => tree.apply(operator, operands)
      :operation(operator) | :fixed(operator) => tree.apply_fixed(operator, operands)
    }
  }

  Block { tree, results: block.results.map(id => position(id, needed)) }
}
