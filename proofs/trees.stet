// The lemmas about which nodes use which.

part of trees

pub proof fn has_one_user(tree: Tree, operand: NodeId, first: Int, second: Int) {
  require is_one_tree(tree), 0 <= first < second < tree.nodes.size
  require tree.nodes[first].operands.has(operand)
  claim not tree.nodes[second].operands.has(operand)

  prove use_count(tree.nodes[..first + 1], operand) >= 1
  prove use_count(tree.nodes[..second], operand) >= 1
  prove use_count(tree.nodes[..second + 1], operand) <= 1
}

pub spec fn has_no_two_users(nodes: [Node]) -> Bool {
  every second in 0..nodes.size {
    every first in 0..second {
      every operand in nodes[first].operands { not nodes[second].operands.has(operand) }
    }
  }
}

pub proof fn one_tree_has_no_two_users(tree: Tree) {
  require is_one_tree(tree)
  claim has_no_two_users(tree.nodes)

  prove every second in 0..tree.nodes.size {
    every first in 0..second {
      every operand in tree.nodes[first].operands { not tree.nodes[second].operands.has(operand) }
    }
  } by {
    has_one_user(tree, operand, first, second)
  }
}
