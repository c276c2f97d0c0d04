// Checks that some nodes and results are a block, and finds the values that it keeps.
//
// A value is *kept* if it's a result, or is an operand more than once.

import ./trees { NodeId, Tree }

// The ways in which nodes and results can fail to be a block, in the order that they're checked.
pub type NotABlock = no_results | unknown_result(NodeId) | unused(NodeId)

NotABlock is Shown {
  fn text(self) -> Text {
    match self {
      :no_results => "the block has no results"
      :unknown_result(id) => "the block has no node {id}, which is listed as a result"
      :unused(id) => "node {id} is neither a result nor an operand"
    }
  }
}

// Says of each node whether it's kept.
pub fn find_kept(tree: Tree, results: [NodeId]) -> List<Bool> fails NotABlock {
  if results.is_empty() { fail :no_results }
  if results.first_where(id => id >= tree.nodes.size) is some(id) { fail :unknown_result(id) }

  var is_kept = List.filled(tree.nodes.size, false)
  for id in results { is_kept[id] = true }

  var is_used = copy is_kept
  for node in tree.nodes {
    for operand in node.operands {
      if is_used[operand] { is_kept[operand] = true }
      is_used[operand] = true
    }
  }

  if is_used.find(false) is some(id) { fail :unused(id) }
  is_kept
}
