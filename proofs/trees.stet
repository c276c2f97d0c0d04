// The lemmas about which nodes use which.

part of trees

pub proof fn only_kept_have_two_users(tree: Tree, is_kept: [Bool]) {
  require keeps_all_shared(is_kept, tree)
  claim every second in 0..tree.nodes.size {
    every first in 0..second {
      every operand in tree.nodes[first].operands {
        is_kept[operand] or not tree.nodes[second].operands.has(operand)
      }
    }
  }
}

pub proof fn later_nodes_are_unused(tree: Tree, id: Int) {
  require id >= tree.nodes.size - 1
  claim use_count(tree.nodes, id) == 0
}

// A user that puts a node in a fixed group, where the node has no mark of its own.
pub spec fn fixed_user(tree: Tree, id: Int) -> Int {
  opaque

  require 0 <= id < tree.nodes.size
  claim if is_in_fixed_group(tree.nodes, id) and tree.nodes[id].kind is not :fixed(_) {
    id < result < tree.nodes.size
      and tree.nodes[result].operands.has(id)
      and is_in_fixed_group(tree.nodes, result)
  }

  range_list(0, tree.nodes.size)
      .find_where(user => tree.nodes[user].operands.has(id) and is_in_fixed_group(tree.nodes, user))
    else id
}

pub proof fn operands_are_fixed(tree: Tree, id: Int) {
  require 0 <= id < tree.nodes.size, is_in_fixed_group(tree.nodes, id)
  claim every operand in tree.nodes[id].operands { is_in_fixed_group(tree.nodes, operand) }
}
