// The lemmas about which nodes use which.

part of trees

proof fn operand_is_used(nodes: [Node], user: Int, operand: NodeId) {
  require 0 <= user < nodes.size, nodes[user].operands.has(operand)
  claim use_count(nodes, operand) > use_count(nodes[..user], operand)

  prove use_count(nodes[..user + 1], operand) > use_count(nodes[..user], operand)
}

pub proof fn operands_are_used(tree: Tree) {
  claim every user, node in tree.nodes {
    every operand in node.operands { use_count(tree.nodes, operand) > 0 }
  } by {
    operand_is_used(tree.nodes, user, operand)
  }
}

proof fn two_users_are_two_uses(nodes: [Node], operand: NodeId, first: Int, second: Int) {
  require 0 <= first < second < nodes.size, nodes[first].operands.has(operand)
  claim if nodes[second].operands.has(operand) { use_count(nodes, operand) > 1 } by {
    operand_is_used(nodes[..second], first, operand)
    operand_is_used(nodes, second, operand)
  }
}

pub proof fn only_kept_have_two_users(tree: Tree, is_kept: [Bool]) {
  require keeps_all_shared(is_kept, tree)
  claim every second in 0..tree.nodes.size {
    every first in 0..second {
      every operand in tree.nodes[first].operands {
        is_kept[operand] or not tree.nodes[second].operands.has(operand)
      }
    }
  } by {
    two_users_are_two_uses(tree.nodes, operand, first, second)
  }
}

pub proof fn later_nodes_are_unused(tree: Tree, id: Int) {
  require id >= tree.nodes.size - 1
  claim use_count(tree.nodes, id) == 0

  prove every node in tree.nodes { node.operands.count(each => each == id) == 0 }
}
