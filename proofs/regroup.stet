// The lemmas that lead from what's known of the rebuilt nodes to what the calls claim.

part of regroup

// A tree is a block with one result, which is its last node, and with no marks.
proof fn one_tree_stays_one(tree: Tree, regrouped: Tree, new_ids: [NodeId?]) {
  require is_one_tree(tree), blocks.has_same_nodes(regrouped, new_ids, tree)
  require new_ids[tree.nodes.size - 1] is not none

  spec marks = blocks.carried(terms.no_marks(), new_ids, regrouped)
  spec root = regrouped.nodes.size - 1

  claim is_one_tree(regrouped) and new_ids[tree.nodes.size - 1] is some(at) and at == root
  claim regrouped.terms(marks) == regrouped.terms(terms.no_marks())

  trees.later_nodes_are_unused(regrouped, root)
  prove blocks.old_id(new_ids, root) == tree.nodes.size - 1
  prove every id in 0..root { use_count(regrouped.nodes, id) == 1 } by {
    prove blocks.old_id(new_ids, id) != tree.nodes.size - 1
  }

  terms.terms_stay(regrouped.nodes, marks, regrouped.nodes, terms.no_marks())
}
